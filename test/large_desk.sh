#!/bin/sh
# Lends 2,000 items through the built server, and then closes the day on which they're all due. It
# then renews them all, at the end of a semester whose last day is deep in a closure.
PYTHONPATH=$(dirname "$0") exec python3 -B - <<'PYTHON'
import time
from built_server import date_of, running

ITEMS = 2000


def lend_everything_and_close(call):
    borrower = call("desk/borrowers")[0]["id"]
    day = call("desk/choices")["usual_due"]
    due = date_of(day)
    for number in range(ITEMS):
        item = call("inventory/add", details={"name": "Camera", "tag": f"C{number}", "price": 100})
        call("desk/check_out", item_id=item, borrower_id=borrower, due=due)

    started = time.monotonic()
    forecast = call("schedule/forecast", first=due)
    call("schedule/add_closure", name="Snow", first=due)
    loans = call("desk/board")["loans"]
    assert len(loans) == ITEMS and all(row["loan"]["due"] > day for row in loans)
    assert forecast["loan_count"] == ITEMS and all(row["loan"]["due"] == forecast["due"] for row in loans)
    assert len(call("catalog/list")["listings"]) == ITEMS
    print(f"Moved and listed {ITEMS} loans in {time.monotonic() - started:.2f} s.")


def renew_everything(call):
    loans = call("borrowing/mine")["loans"]
    last_open = loans[0]["due"] + 7
    call("schedule/add_closure", name="Summer", first=date_of(last_open + 1), last=date_of(last_open + 120))

    started = time.monotonic()
    call("schedule/set_last_day", change={"was": None, "now": date_of(last_open + 120)})
    for loan in loans:
        assert call("borrowing/renew", loan_id=loan["id"], seen_due=loan["due"]) == last_open
    assert sum(loan["renewal_refusal"] == "at_last_day" for loan in call("borrowing/mine")["loans"]) == ITEMS
    print(f"Renewed and listed {ITEMS} loans in {time.monotonic() - started:.2f} s.")


with running() as server:
    admin = server.signed_in("admin")
    lend_everything_and_close(admin)
    renew_everything(admin)
PYTHON
