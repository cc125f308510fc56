// The terms on which the desk lends. A form shows the message that follows each `where`.
import json { Json }

pub type DayCount = Int where 1 <= it <= 365, "Enter a number of days from 1 to 365."
pub type Renewals = Int where 0 <= it <= 10, "Enter a number from 0 to 10."
pub type RecallLimit = Int where 1 <= it <= 50, "Enter a number from 1 to 50."

pub data Terms {
  loan_days: DayCount = 28,
  guaranteed_days: DayCount = 7,
  notice_days: DayCount = 3,
  pickup_days: DayCount = 3,
  renewals: Renewals = 1,
  recall_limit: RecallLimit = 3,
} where guaranteed_days <= loan_days, "The guaranteed period can't be longer than the usual loan."

// Everyone who is signed in may see all of them.
pub Terms is Json
