// The desk counts in whole days, so a date is kept as the number of days since January 1, 1970.
import time

pub type Day = time.DayNumber

// A date that's over two years away is taken for a slip in typing.
pub const furthest_ahead = 731

pub table Weekday | label: Str {
  monday          | "Monday"
  tuesday         | "Tuesday"
  wednesday       | "Wednesday"
  thursday        | "Thursday"
  friday          | "Friday"
  saturday        | "Saturday"
  sunday          | "Sunday"
}

pub fn weekday_of(day: Day) -> Weekday {
  match day.floor_mod(7) {
    0 => :thursday
    1 => :friday
    2 => :saturday
    3 => :sunday
    4 => :monday
    5 => :tuesday
    else => :wednesday
  }
}

pub fn date_of(day: Day) -> time.Date { time.Date.from_day_number(day) }

// As in "Mar 8", or "Mar 8, 2028" if that isn't this year.
pub fn short_date(day: Day, today: Day) -> Text {
  if date_of(day).year == date_of(today).year { month_and_day(day) } else { full_date(day) }
}

// As in "Mon, Mar 8", again with any other year.
pub fn day_name(day: Day, today: Day) -> Text {
  "{weekday_of(day).label.first_bytes(3)}, {short_date(day, today)}"
}

// As in "Mar 8, 2027".
pub fn full_date(day: Day) -> Text { "{month_and_day(day)}, {date_of(day).year}" }

fn month_and_day(day: Day) -> Text {
  date = date_of(day)
  "{time.month_names[date.month - 1].first_bytes(3)} {date.day}"
}

pub fn count_days(count: Int) -> Text { count.with_noun("day", "days") }
