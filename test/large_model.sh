#!/bin/sh
# Lends 2,000 copies of one model through the built server, and serves a line for it. Nothing that's
# done then may take time for each pair of copies.
PYTHONPATH=$(dirname "$0") exec python3 -B - <<'PYTHON'
from built_server import date_of, running

COPIES, STUDENTS = 2000, 4

with running() as server:
    staff = server.signed_in("admin")
    borrower = staff("desk/borrowers")[0]["id"]
    students = [server.invited(staff, f"s{number}") for number in range(STUDENTS)]
    due = date_of(staff("desk/choices")["usual_due"])
    items, loans = [], []
    for number in range(COPIES):
        items.append(staff("inventory/add", details={"name": "Camera", "tag": f"C{number}", "price": 100}))
        staff("inventory/group", id=items[-1], name="Camera")
        loans.append(staff("desk/check_out", item_id=items[-1], borrower_id=borrower, due=due)["loan_id"])

    for student in students:
        [listing] = student("catalog/list")["listings"]
        student("recalls/place", seen=listing["offer"])
    assert [row["loan"]["id"] for row in staff("desk/board")["loans"] if "recalled_by" in row] == loans[:STUDENTS]
    assert sum("renewal_refusal" not in loan for loan in staff("borrowing/mine")["loans"]) == COPIES - STUDENTS

    assert staff("desk/take_back", loan_id=loans[-1])["hold_for"]["name"] == "s0"
    staff("inventory/retire", id=items[-1], seen_line=staff("inventory/item_file", id=items[-1])["line"])
    staff("inventory/restore", id=items[-1])
    staff("inventory/add_copy", model_name="Camera", details={"name": "Camera", "tag": "NEW", "price": 100})
    staff("schedule/add_closure", name="Snow", first=due)
    assert [it["held"]["item"]["tag"] for it in staff("desk/board")["pickups"]] == [f"C{COPIES - 1}", "NEW"]
    assert len(staff("inventory/list")) == COPIES + 1
    assert students[-1]("borrowing/mine")["recalls"][0]["place"]["number"] == STUDENTS
    assert ["held" in student("catalog/list")["listings"][0]["my_place"] for student in students] == [True, True, False, False]

    staff("people/set_disabled", id=staff("people/list")[-1]["id"], is_disabled=True)
    assert students[0]("catalog/list")["listings"][0]["line_length"] == STUDENTS - 1
PYTHON
