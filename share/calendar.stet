// The days on which the desk is open.
import json { Json }
import ./days { Day, Weekday, day_name, weekday_of }

// With no open weekday, there would be no day for anything to fall due.
pub type OpenWeekdays = List<Weekday> where not it.is_empty(), "Choose at least one day."

pub type ClosureName = Text
  where not it.is_blank() and it.char_count() <= 60, "Give a reason of up to 60 characters."

// A holiday or a break, which includes its first and last days.
pub data Closure { name: ClosureName, first: Day, last: Day } where first <= last

// Staff can record a closure this many days after it began, as they would a snow day.
pub const furthest_back = 14

pub data Calendar {
  open_weekdays: OpenWeekdays = [:monday, :tuesday, :wednesday, :thursday, :friday],
  closures: List<Closure> = [],
}

// Everyone who is signed in may see all of it.
pub Calendar is Json

pub fn Calendar.closure_on(self, day: Day) -> Closure? {
  @closures.first_where(closure => closure.first <= day <= closure.last)
}

pub fn Calendar.is_open(self, day: Day) -> Bool {
  claim result
    == (@open_weekdays.has(weekday_of(day))
      and every closure in @closures { day < closure.first or day > closure.last })

  @open_weekdays.has(weekday_of(day)) and @closure_on(day) is none
}

// Returns the first open day that's on or after `day`.
pub fn Calendar.next_open(self, day: Day) -> Day {
  claim result >= day and @is_open(result)
  claim every skipped: Day {
    if day <= skipped < result { not @is_open(skipped) }
  }

  var candidate: Day = day
  while not @is_open(candidate) { candidate += 1 }
  candidate
}

// Returns the last open day that's on or before `day`.
pub fn Calendar.previous_open(self, day: Day) -> Day {
  claim result <= day and @is_open(result)
  claim every skipped: Day {
    if result < skipped <= day { not @is_open(skipped) }
  }

  var candidate: Day = day
  while not @is_open(candidate) { candidate -= 1 }
  candidate
}

// `closure` is none if the desk is never open on that day of the week.
pub data ClosedDay { day: Day, closure: Text? }

pub fn Calendar.why_closed(self, day: Day) -> ClosedDay? {
  if @is_open(day) { none } else { ClosedDay { day, closure: @closure_on(day)?.name } }
}

pub fn ClosedDay.sentence(self, today: Day) -> Text {
  if @closure is some(name) {
    return "The desk is closed on {day_name(@day, today)} ({name})."
  }

  "The desk is closed on {weekday_of(@day).label}s."
}
