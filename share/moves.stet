// The record of why a due date moved, and the words in which a borrower is told.
import ./calendar { ClosedDay }
import ./days { Day, count_days, day_name }

// What kept a recall from bringing the date further forward.
pub type Protection = guaranteed_period | notice(days: Int)

pub type Cause = recalled(Protection) | renewed | desk_closed | renewed_to_last_day(Day)

// `skipped` is the day that would have been the due date, had the desk been open.
pub data Move { on: Day, was: Day, due: Day, cause: Cause, skipped: ClosedDay? }

// `today` is the day on which it's read.
pub fn Move.reason(self, today: Day) -> Text {
  cause: Text = match @cause {
    :recalled(:guaranteed_period) => "Recalled, leaving the whole guaranteed period."
    :recalled(:notice(length)) => "Recalled, with {count_days(length)} of notice."
    :renewed => "Renewed."
    :renewed_to_last_day(last) => "Renewed until the semester ends, on {day_name(last, today)}."
    :desk_closed => "The calendar changed."
  }

  if @skipped is some(closed) { "{cause} {closed.sentence(today)}" } else { cause }
}
