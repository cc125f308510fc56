// The semester's last day. Days count from March 1, so April 16 is 47 and May 14 is 75.
import calls { Edit }
import tasks
import test_tabs { BrowserTab, css }
import time
import server/scenarios { TestClient, becomes_true, checkpoint }
import ../share/days { date_of, march }
import ../share/equipment { ItemDetails }
import ../share/terms { Terms }
import ./inventory
import ./main { play, play_on }
import ./policy
import ./scene {
  Campus, Student, camera, closing, first_loan, last_day_seen_by, pass_days, recall, renew,
  renewing, set_last_day,
}
import ./scene_accounts { invited, signed_in }
import ./scene_mail { subjects }
import ./schedule

with scenarios, test_tabs

// ## Setting it

test "staff set, change and clear the last day, and a student sees it on the calendar" {
  play(() => {
    campus = Campus()
    (sam, ann) = (campus.sam.open_tab("/calendar"), campus.ann.client.open_tab("/calendar"))
    expect ann.is_visible("No last day is set.") and not sam.is_visible("Clear last day")
    for (date, name, cell) in [
      ("2027-03-19", "Fri, Mar 19", "19"), ("2027-03-23", "Tue, Mar 23", "23"),
    ] {
      sam.type("Semester's last day", date)
      sam.click("Save last day")
      words: Text = "The last day is {name}. No renewal goes past it."
      expect sam.is_visible(words) and becomes_true(15s, () => ann.is_visible(words))
      expect ann.texts(css(".last-day > *")) == [cell, "Last day"]
    }

    expect ann.count(css("main form")) == 0
    sam.click("Clear last day")
    expect becomes_true(15s, () => ann.is_visible("No last day is set."))
    expect ann.count(css(".last-day")) == 0 and sam.value("Semester's last day") == ""
  })
}

test "a student can't set or clear the last day" {
  play(() => {
    campus = Campus()
    set_last_day(campus.sam, 47)
    expect set_last_day(campus.ann.client, each(some(75), none)) fails e and e.kind is :forbidden
    expect last_day_seen_by(campus.ann.client) == march(47)
  })
}

test "the last day is from today up to two years ahead" {
  play(() => {
    tab = Campus().sam.open_tab("/calendar")
    (date, is_allowed) = each(
      ("2027-02-26", false),
      ("2027-02-28", false),
      ("2027-03-01", true),
      ("2029-03-01", true),
      ("2029-03-02", false),
      ("2030-03-01", false),
    )
    tab.type("Semester's last day", date)
    tab.click("Save last day")
    expect tab.is_visible("Choose a day from today up to two years ahead.") == not is_allowed
    expect tab.is_visible("No last day is set.") == not is_allowed
  })
}

test "an old screen doesn't undo a colleague's last day" {
  play(() => {
    sam = Campus().sam
    set_last_day(sam, 47)
    stale = Edit<time.Date?>.of(none, date_of(march(75)))
    expect sam.send(Server.schedule.set_last_day(stale)) fails _
    expect last_day_seen_by(sam) == march(47)
  })
}

test "a Clear that arrives late doesn't undo one either" {
  play(() => {
    sam = Campus().sam
    set_last_day(sam, 47)
    tab = sam.open_tab("/calendar")
    tab.set_network(:late_request(2s))
    tab.click("Clear last day")
    set_last_day(sam, 75)
    scenarios.wait(10s)
    expect last_day_seen_by(sam) == march(75) and tab.value(field) == "2027-05-14"
  })
}

test "a last day that has passed says so, and can still be cleared" {
  play(() => {
    sam = Campus().sam
    set_last_day(sam, 2)
    pass_days(2)
    tab = sam.open_tab("/calendar")
    expect tab.is_visible("The last day was Tue, Mar 2. It no longer limits renewals.")
    tab.click("Clear last day")
    expect last_day_seen_by(sam) is none
  })
}

const field = "Semester's last day"

// Staff open the calendar, with May 14 as the last day, and click the month in its field. Measuring
// that moves the test to Chromium, where a date's parts are edited one by one.
fn editing_last_day(sam: TestClient) -> BrowserTab {
  set_last_day(sam, 75)
  tab = sam.open_tab("/calendar")
  tab.point_at(field, 18, tab.bounding_box(field).height / 2)
  tab.click(field)
  tab
}

test "a last day that's half erased isn't saved, but one click clears it" {
  play(() => {
    sam = Campus().sam
    tab = editing_last_day(sam)
    tab.press("backspace")
    tab.click("Save last day")
    expect tab.count(css(".field-error")) == 1 and last_day_seen_by(sam) == march(75)

    tab.click("Clear last day")
    expect tab.is_visible("No last day is set.") and last_day_seen_by(sam) is none
    expect tab.value(field) == "" and tab.count(css(".field-error, input:invalid")) == 0
  })
}

table Key | label: Str {
  erase   | "backspace"
  next    | "right"
  up      | "up"
  zero    | "0"
  nine    | "9"
}

test "whatever has been typed in its field, one click clears the last day and empties that" (
  keys: [Key; 6],
) {
  set_time_limit(5m)
  play(() => {
    sam = invited("sam", :staff).0
    tab = editing_last_day(sam)
    for key in keys { tab.press(key.label) }
    tab.click("Clear last day")
    expect tab.is_visible("No last day is set.") and last_day_seen_by(sam) is none

    // A half-filled field has no value either, but it's invalid.
    expect tab.value(field) == "" and tab.count(css(".field-error, input:invalid")) == 0
    tab.type(field, "2027-04-16")
    tab.click("Save last day")
    expect last_day_seen_by(sam) == march(47)
  })
}

// ## Renewals

const why_not = "A later due date would be past the semester's last day, so it can't be renewed."

fn reasons_shown(student: Student) -> List<Text> {
  student.client.open_tab("/loans").texts(css(".moves p"))
}

fn allow_two_renewals(campus: Campus) {
  _ = campus.sam.send(Server.policy.set_terms(Edit.of(Terms {}, Terms { renewals: 2 })))
}

test "only a renewal that would end after the last day is cut short, and its reason says so" {
  play(() => {
    campus = Campus()
    set_last_day(campus.sam, 47)
    lens = campus.sam.send(Server.inventory.add(ItemDetails { ..camera, tag: "LENS" }))
    _ = campus.lend(campus.camera, campus.ann, until: 8)
    _ = campus.lend(campus.drill, campus.bo, until: 19)
    _ = campus.lend(lens, campus.cy, until: 29)

    students = [campus.ann, campus.bo, campus.cy]
    expect students.map(it => renew(it)) == [march(36), march(47), march(47)]
    expect students.flat_map(it => reasons_shown(it)) == [
      "Mar 8 → Apr 5. Renewed.",
      "Mar 19 → Apr 16. Renewed.",
      "Mar 29 → Apr 16. Renewed until the semester ends, on Fri, Apr 16.",
    ]
    expect students.map(it => it.client.open_tab("/loans").is_visible(why_not))
      == [false, true, true]
  })
}

test "the last day applies to a loan that's already out, and moves no date itself" {
  play(() => {
    campus = Campus()
    allow_two_renewals(campus)
    _ = campus.lend(campus.camera, campus.ann)
    scenarios.wait(10s)  // for the checkout's letter
    since = checkpoint()
    set_last_day(campus.sam, 47)
    expect first_loan(campus.ann).due == march(29) and subjects(since, "ann").is_empty()

    tab = campus.ann.client.open_tab("/loans")
    tab.click("Renew CAM-1")
    expect tab.is_visible("Renewed until Fri, Apr 16.")
    expect tab.is_visible(why_not) and not tab.is_visible("Renew CAM-1")
    expect renew(campus.ann) fails e and e.message == why_not

    set_last_day(campus.sam, none)
    tab.reload()
    expect tab.texts(css(".due strong")) == ["Fri, Apr 16"] and not tab.is_visible(why_not)
    expect renew(campus.ann) == march(75)
    expect renew(campus.ann) fails e and e.message == "It has no renewals left."
  })
}

test "a renewal doesn't run on through the summer's closure" {
  play(() => {
    campus = Campus()
    set_last_day(campus.sam, 75)
    campus.sam.send(closing(76, 175))
    _ = campus.lend(campus.camera, campus.ann, until: 50)
    expect renew(campus.ann) == march(75)
  })
}

test "a loan that's due after the last day isn't renewed until that has passed" {
  play(() => {
    campus = Campus()
    set_last_day(campus.sam, 19)
    due = each(22, 29)
    _ = campus.lend(campus.camera, campus.ann, until: due)
    for days in [0, 18] {
      pass_days(days)
      expect renew(campus.ann) fails e and e.message == why_not
      expect campus.ann.client.open_tab("/loans").is_visible(why_not)
    }

    pass_days(1)
    expect renew(campus.ann) == march(due + 28)
  })
}

test "if the desk is closed on the last day, a renewal ends on the open day before it" {
  play(() => {
    campus = Campus()
    allow_two_renewals(campus)
    set_last_day(campus.sam, 48)
    campus.sam.send(closing(47, 47))

    // From the 19th, the agreed length ends before the last day, but the next open day is after it.
    _ = campus.lend(campus.camera, campus.ann, until: each(19, 29))
    expect renew(campus.ann) == march(46)
    expect reasons_shown(campus.ann)[0].ends_with(
      "Apr 15. Renewed until the semester ends, on Sat, Apr 17. The desk is closed on Saturdays."
    )
    expect renew(campus.ann) fails e and e.message == why_not
  })
}

test "a loan that was renewed to the last day is recalled as usual" {
  play(() => {
    campus = Campus()
    allow_two_renewals(campus)
    set_last_day(campus.sam, 47)
    _ = campus.lend(campus.camera, campus.ann)
    expect renew(campus.ann) == march(47)
    pass_days(1)
    _ = recall(campus.bo.client, campus.camera)
    expect first_loan(campus.ann).due == march(8)

    set_last_day(campus.sam, 61)
    expect first_loan(campus.ann).due == march(8)
    expect renew(campus.ann) fails e and e.message.contains("has been recalled")
  })
}

test "a closure still puts a loan off past the last day" {
  play(() => {
    campus = Campus()
    set_last_day(campus.sam, 47)
    _ = campus.lend(campus.camera, campus.ann)
    _ = renew(campus.ann)
    campus.sam.send(closing(47, 47))
    expect first_loan(campus.ann).due == march(50)
  })
}

test "a renewal that's made just as the last day is set gets one date, with the matching reason" {
  play(() => {
    campus = Campus()
    renewal = renewing(campus.lend(campus.camera, campus.ann), 29)
    setting = Server.schedule.set_last_day(Edit<time.Date?>.of(none, date_of(march(47))))
    _ = simulate(only: [], () => tasks.map_index(2, i => {
      if i == 0 { campus.ann.client.post_call(renewal) } else { campus.sam.post_call(setting) }
    }))

    expect last_day_seen_by(campus.sam) == march(47)
    shown = reasons_shown(campus.ann)
    expect shown == ["Mar 29 → Apr 26. Renewed."]
      or shown == ["Mar 29 → Apr 16. Renewed until the semester ends, on Fri, Apr 16."]
  })
}

// ## The checkout form

fn suggested(campus: Campus) -> Text {
  tab = campus.sam.open_tab("/desk")
  tab.click("Check out")
  tab.value("Due back")
}

test "the checkout form suggests the last day until that's too soon, and staff may go past it" {
  play(() => {
    campus = Campus()
    set_last_day(campus.sam, 19)
    expect suggested(campus) == "2027-03-19"
    _ = campus.lend(campus.camera, campus.ann, until: 29)
    pass_days(14)
    expect suggested(campus) == "2027-03-22"
    pass_days(7)
    expect suggested(campus) == "2027-04-19" and renew(campus.ann) == march(57)
  })
}

test "the form only suggests a day when the desk is open" {
  play(() => {
    campus = Campus()
    campus.sam.send(closing(8, 9))
    (last_day, date) =
      each((1, "2027-03-10"), (9, "2027-03-10"), (21, "2027-03-19"), (30, "2027-03-29"))
    set_last_day(campus.sam, last_day)
    expect suggested(campus) == date
  })
}

// ## Older data

// The release before this one saved these in a scene, where Sam lent Ann the camera until March 29.
const old_state_0: [u8] = embed "old_desk/state.0"
const old_state_1: [u8] = embed "old_desk/state.1"
const old_state_end: [u8] = embed "old_desk/state.end"

test "a desk that was saved before there was a last day has none, and renews as usual" {
  files: [(Str, [u8])] = [
    ("data/state.0", old_state_0),
    ("data/state.1", old_state_1),
    ("data/state.end", old_state_end),
  ]
  play_on(files, () => {
    ann = signed_in("ann")
    expect last_day_seen_by(ann) is none
    tab = ann.open_tab("/loans")
    tab.click("Renew CAM-1")
    expect tab.texts(css(".moves p")) == ["Mar 29 → Apr 26. Renewed."]
  })
}
