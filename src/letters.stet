// What the desk writes to borrowers. A letter is made from rows that name nobody, so it can't say
// who holds an item or who recalled it.
import ../share/days { Day, day_name }
import ../share/money { dollars }
import ./loan { Loan }
import ./state { Hold, Item, Recall }

// What a letter tells its reader about an item. Mail can be held up, and letters can overtake each
// other, so one is only sent while this is still true.
pub type News =
  | due(item_id: Text, day: Day)
  | held(item_id: Text, until: Day)
  | out_of_line(model_id: Text)
  | hold_lost(recall_id: Text, item_id: Text)

pub data Letter { news: News, subject: Text, text: Text }

pub fn checked_out(item: Item, loan: Loan, today: Day) -> Letter {
  Letter {
    news: :due(loan.item_id, loan.due),
    subject: "You've borrowed {item.details.name}",
    text: "{due_line(item, loan, today)} {recall_line(loan, today)}",
  }
}

fn recall_line(loan: Loan, today: Day) -> Text {
  if loan.recalled_on is not none { return "Someone is already waiting for it." }
  "A recall could make that sooner, but not before {day_name(loan.agreed.guaranteed_until, today)}."
}

pub fn due_date_moved(item: Item, loan: Loan, today: Day) -> Letter {
  move = loan.moves.last() else panic("a due date only moves with a reason")
  Letter {
    news: :due(loan.item_id, loan.due),
    subject: "{item.details.name} is now due {day_name(loan.due, today)}",
    text: "{due_line(item, loan, today)} It had been due on {day_name(move.was, today)}.\n\n{move.reason(today)}",
  }
}

// For a loan that has just been recalled, which may not have moved its date.
pub fn recalled(item: Item, loan: Loan, today: Day) -> Letter {
  if loan.moves.last()?.cause is some(:recalled(_)) { return due_date_moved(item, loan, today) }

  Letter {
    news: :due(loan.item_id, loan.due),
    subject: "Someone is waiting for {item.details.name}",
    text: "{due_line(item, loan, today)} It has been recalled, which doesn't change that date.",
  }
}

pub fn reminder(item: Item, loan: Loan, today: Day) -> Letter {
  standing: Text = if today > loan.due { "overdue" } else { "due {day_name(loan.due, today)}" }
  fee =
    "{dollars(loan.agreed.daily_fee)} a day, up to {dollars(loan.fee_limit(item.details.price))}"
  Letter {
    news: :due(loan.item_id, loan.due),
    subject: "{item.details.name} is {standing}",
    text: "{due_line(item, loan, today)} After that, the late fee is {fee}.",
  }
}

pub fn held(item: Item, hold: Hold, today: Day) -> Letter {
  Letter {
    news: :held(hold.item_id, hold.until),
    subject: "{item.details.name} is ready for you",
    text: "We're holding {item.details.title()} at the desk until {day_name(hold.until, today)}.",
  }
}

pub fn hold_lost(item: Item, recall_id: Str, item_id: Str) -> Letter {
  Letter {
    news: :hold_lost(recall_id, item_id),
    subject: "{item.details.title()} is no longer held for you",
    text: "The desk has retired that copy. You keep your place in line for another.",
  }
}

pub fn recall_ended(item: Item, recall: Recall, why: Str) -> Letter {
  Letter {
    news: :out_of_line(recall.model_id),
    subject: "Your recall of {item.model?.name else item.details.name} has ended",
    text: why,
  }
}

fn due_line(item: Item, loan: Loan, today: Day) -> Text {
  "The due date for {item.details.title()} is {day_name(loan.due, today)}."
}
