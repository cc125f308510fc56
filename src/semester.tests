// The semester's last day. Days count from March 1, so April 16 is 47 and May 14 is 75.
import calls { Edit }
import test_tabs { css }
import time
import server/scenarios { TestClient, becomes_true }
import ../share/days { Day, date_of, march }
import ./main { play }
import ./scene { Campus, pass_days }
import ./schedule

with scenarios, test_tabs

fn last_day_seen_by(client: TestClient) -> Day? { client.send(Server.schedule.current()).last_day }

pub fn set_last_day(client: TestClient, day: Int?) {
  was = last_day_seen_by(client).map(date_of)
  _ = client.send(Server.schedule.set_last_day(Edit.of(was, day.map(it => date_of(march(it))))))
}

// ## Setting it

test "staff set, change and clear the last day, and a student sees it on the calendar" {
  play(() => {
    campus = Campus()
    (sam, ann) = (campus.sam.open_tab("/calendar"), campus.ann.client.open_tab("/calendar"))
    expect ann.is_visible("No last day is set.") and not sam.is_visible("Clear last day")
    for (date, name, cell) in [
      ("2027-03-19", "Fri, Mar 19", "19"), ("2027-03-23", "Tue, Mar 23", "23"),
    ] {
      sam.type("Semester's last day", date)
      sam.click("Save last day")
      words: Text = "The last day is {name}. No renewal goes past it."
      expect sam.is_visible(words) and becomes_true(15s, () => ann.is_visible(words))
      expect ann.texts(css(".last-day > *")) == [cell, "Last day"]
    }

    expect ann.count(css("main form")) == 0
    sam.click("Clear last day")
    expect becomes_true(15s, () => ann.is_visible("No last day is set."))
    expect ann.count(css(".last-day")) == 0 and sam.value("Semester's last day") == ""
  })
}

test "a student can't set or clear the last day" {
  play(() => {
    campus = Campus()
    set_last_day(campus.sam, 47)
    expect set_last_day(campus.ann.client, each(some(75), none)) fails e and e.kind is :forbidden
    expect last_day_seen_by(campus.ann.client) == march(47)
  })
}

test "the last day is from today up to two years ahead" {
  play(() => {
    tab = Campus().sam.open_tab("/calendar")
    (date, is_allowed) = each(
      ("2027-02-26", false),
      ("2027-02-28", false),
      ("2027-03-01", true),
      ("2029-03-01", true),
      ("2029-03-02", false),
      ("2030-03-01", false),
    )
    tab.type("Semester's last day", date)
    tab.click("Save last day")
    expect tab.is_visible("Choose a day from today up to two years ahead.") == not is_allowed
    expect tab.is_visible("No last day is set.") == not is_allowed
  })
}

test "an old screen doesn't undo a colleague's last day" {
  play(() => {
    sam = Campus().sam
    set_last_day(sam, 47)
    stale = Edit<time.Date?>.of(none, date_of(march(75)))
    expect sam.send(Server.schedule.set_last_day(stale)) fails _
    expect last_day_seen_by(sam) == march(47)
  })
}

test "a last day that has passed says so, and can still be cleared" {
  play(() => {
    sam = Campus().sam
    set_last_day(sam, 2)
    pass_days(2)
    tab = sam.open_tab("/calendar")
    expect tab.is_visible("The last day was Tue, Mar 2. It no longer limits renewals.")
    tab.click("Clear last day")
    expect last_day_seen_by(sam) is none
  })
}
