// Wherever a screen or a letter gives a date that isn't in the present year, it has to say which.
import calls
import test_tabs { css }
import time
import server/scenarios { TestClient, checkpoint, wait }
import ../share/days { date_of, march }
import ../share/equipment { ItemDetails }
import ./desk
import ./inventory
import ./main { play }
import ./scene { Campus, camera, closing, pass_days, recall, renewing, set_last_day }
import ./scene_accounts { signed_in }
import ./scene_mail { last_mail_to }

with scenarios, test_tabs

// Each scene keeps some months for the other year. This expects the text to have a date in them.
fn expect_year(text: Str, months: [Str], year: Int) {
  words = text.replace("\n", " ").split(' ').list()
  dated =
    List.filled_by(words.size, at => at).filter(at => months.any(it => words[at].ends_with(it)))
  expect not dated.is_empty()
  for at in dated { expect words.get(at + 2)?.starts_with("{year}") == true }
}

// Opens a screen, and returns all that it shows before and after each click.
fn shown(client: TestClient, address: Str, clicks: [Str]) -> Text {
  tab = client.open_tab(address)
  var text = tab.screen()
  for label in clicks {
    tab.click(label)
    text.add(tab.screen())
  }

  text
}

test "a date in a later year is given with its year" {
  play(() => {
    campus = Campus()
    (sam, ann, bo) = (campus.sam, campus.ann.client, campus.bo.client)
    drill_loan = campus.lend(campus.drill, campus.cy)
    _ = campus.lend(campus.camera, campus.ann)
    _ = recall(bo, campus.drill)
    campus.take_back(drill_loan)
    wait(10s)

    // The desk is closed until January 3, 2028.
    since = checkpoint()
    for (first, last) in [(241, 309), (121, 240), (1, 120)] { sam.send(closing(first, last)) }
    wait(10s)
    text: Text = match each(0..9) {
      0 => shown(ann, "/loans", ["Renew CAM-1"])
      1 => shown(bo, "/loans", [])
      2 => shown(bo, "/equipment", ["Recall CAM-1"])
      3 => shown(bo, "/calendar", [])
      4 => shown(sam, "/desk", ["Why CAM-1's date moved"])
      5 => shown(sam, "/desk", ["Hand over KIT-1", "Record checkout"])
      6 => campus.lend(campus.drill, campus.bo, until: 309) catch e { "{e.message}" }
      7 => last_mail_to("ann", since).subject
      else => last_mail_to("bo", since).body
    }

    expect_year(text, ["Jan", "Feb"], 2028)
  })
}

test "a date in an earlier year is given with its year" {
  play(() => {
    campus = Campus()
    _ = campus.lend(campus.camera, campus.ann)
    _ = recall(campus.bo.client, campus.camera)
    pass_days(400)
    text = match each(0..3) {
      0 => shown(signed_in("ann"), "/loans", [])
      1 => shown(signed_in("cy"), "/equipment", ["Recall CAM-1"])
      else => shown(signed_in("sam"), "/inventory/{campus.camera}", ["Why CAM-1's date moved"])
    }

    expect_year(text, ["Mar"], 2027)
  })
}

// ## Reasons

// The reasons that a screen gives for one loan, without the two dates that each begins with.
fn reasons_read(name: Str, address: Str, tag: Str) -> List<Text> {
  tab = signed_in(name).open_tab(address)
  is_card = tab.count(css("article.loan")) > 0
  if not is_card { tab.click("Why {tag}'s date moved") }
  texts = tab.texts(css(if is_card { "article[aria-label*={tag}] .moves p" } else { ".moves p" }))
  texts.map(it => Text(it.cut_text(". ").1 else panic("a reason follows the dates")))
}

// December 1 is day 276, and January 3, 2028 is day 309.
test "a reason's date has its year unless that's the year in which it's read" {
  play(() => {
    (name, address) = each(("ann", "/loans"), ("sam", "/desk"))
    campus = Campus()
    campus.sam.send(closing(8, 8))
    set_last_day(campus.sam, 47)
    lens = campus.sam.send(Server.inventory.add(ItemDetails { ..camera, tag: "LENS" }))
    lens_loan = campus.lend(lens, campus.ann, until: 304)
    _ = campus.lend(campus.camera, campus.ann)
    _ = recall(campus.bo.client, campus.camera)
    _ = signed_in("ann").send(renewing(campus.lend(campus.drill, campus.ann), 29))
    (recalled, renewed) =
      ("Recalled, leaving the whole guaranteed period.", "Renewed until the semester ends, on")
    expect reasons_read(name, address, "CAM-1")
      == ["{recalled} The desk is closed on Mon, Mar 8 (Spring break)."]
    expect reasons_read(name, address, "KIT-1") == ["{renewed} Fri, Apr 16."]

    pass_days(275)
    set_last_day(signed_in("sam"), 320)
    _ = signed_in("ann").send(renewing(lens_loan, 304))
    expect reasons_read(name, address, "LENS") == ["{renewed} Fri, Jan 14, 2028."]

    pass_days(33)
    expect reasons_read(name, address, "CAM-1")
      == ["{recalled} The desk is closed on Mon, Mar 8, 2027 (Spring break)."]
    expect reasons_read(name, address, "KIT-1") == ["{renewed} Fri, Apr 16, 2027."]
    expect reasons_read(name, address, "LENS") == ["{renewed} Fri, Jan 14."]
  })
}

type Weeks = Int where 0 <= it <= 60

// This is only for Mondays, and doesn't call `day_name`, which is the code that it checks.
fn monday_as_read(day: Int, read_on: Int) -> Text {
  date = date_of(march(day))
  year: Text = if date.year == date_of(march(read_on)).year { "" } else { ", {date.year}" }
  "Mon, {time.month_names[date.month - 1].first_bytes(3)} {date.day}{year}"
}

test "that's so for every reason that has a date, on each screen, whenever it's written and read" (
  lent_after: Weeks,
  length: Weeks,
  read_after: Weeks,
) {
  set_time_limit(5m)
  play(() => {
    var campus = Campus()
    pass_days(7 * lent_after)
    campus.sam = signed_in("sam")
    today = 1 + 7 * lent_after
    (due, last_day, read_on) =
      (today + 14 + 7 * length, today + 28 + 7 * length, today + 7 * read_after)
    loan_id = campus.lend(campus.camera, campus.ann, until: due)
    set_last_day(campus.sam, last_day)
    for day in [today + 7, due, last_day] { campus.sam.send(closing(day, day)) }
    _ = signed_in("ann").send(renewing(loan_id, due + 1))
    _ = recall(signed_in("bo"), campus.camera)
    pass_days(read_on - today)

    [notice, first, last] = [today + 7, due, last_day].map(day => monday_as_read(day, read_on))
      else panic("there are three")
    wanted: List<Text> = [
      "The calendar changed. The desk is closed on {first} (Spring break).",
      "Renewed until the semester ends, on {last}. The desk is closed on {last} (Spring break).",
      "Recalled, leaving the whole guaranteed period. The desk is closed on {notice} (Spring break).",
    ]
    expect reasons_read("ann", "/loans", "CAM-1") == wanted
    expect reasons_read("sam", "/desk", "CAM-1") == wanted
    expect reasons_read("sam", "/inventory/{campus.camera}", "CAM-1") == wanted
    if read_on > today + 8 {}

    _ = signed_in("sam").send(Server.desk.take_back(loan_id))
    expect reasons_read("ann", "/loans", "CAM-1") == wanted
  })
}
