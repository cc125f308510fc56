// One of a borrower's own loans: when it's due, why that has moved, and what it's costing them.
import calls
import widgets/toasts
import ../../share/calendar { Calendar }
import ../../share/days { Day, count_days, day_name, short_date }
import ../../share/money { dollars }
import ../../src/borrowing
import ../../src/summaries { LoanSummary }
import ./item_parts { ItemLabel }
import ./loan_parts { Moves, StandingBadge }
import ./timeline { Timeline }

pub view LoanCard(loan: LoanSummary, calendar: Calendar, today: Day) {
  <article class="card loan" aria-label={loan.item.title()}>
    <header>
      <ItemLabel item={loan.item}/>
      <StandingBadge loan={loan}/>
      <p class="due" class.alarming={loan.standing is :overdue}>
        <strong>{day_name(loan.due, today)}</strong>
        <small>{countdown(loan.due - today)}</small>
      </p>
    </header>
    <Timeline loan={loan} calendar={calendar} today={today}/>
    <Moves moves={loan.moves} today={today}/>
    if loan.fee > 0 { <FeeMeter loan={loan}/> }
    if loan.renewal_refusal is some(why) and why.is_on_card { <p>{why.sentence}</p> }
    if loan.standing is not :overdue {
      <footer>
        <p class="muted">{assurance(loan, today)}</p>
        if loan.renewal_refusal is none { <RenewButton loan={loan}/> }
      </footer>
    }
  </article>
}

view RenewButton(loan: LoanSummary) {
  live decision = calls.deciding_on(loan.due)

  <button
    aria-label="Renew {loan.item.tag}"
    on.click={
      due = await Server.borrowing.renew(loan.id, @decision.seen)
      toasts.show("Renewed until {day_name(due, loan.today)}.", kind: :success)
    }
  >
    "Renew"
  </button>
}

fn countdown(days_left: Int) -> Text {
  if days_left < 0 { return "Was due {count_days(-days_left)} ago" }
  match days_left {
    0 => "Due today"
    1 => "Due tomorrow"
    else => "Due in {days_left} days"
  }
}

// Says what a recall could still do to the loan.
fn assurance(loan: LoanSummary, today: Day) -> Text {
  if loan.recalled_on is some(day) {
    return "Someone recalled this on {short_date(day, today)}. No other recall can shorten it."
  }

  // A recall never gives extra time, so it can't leave more notice than there are days left.
  if loan.due - today < loan.notice_days {
    renewal: Str = if loan.renewal_refusal is none {
      ", but you couldn't renew after one"
    } else {
      ""
    }

    return "A recall wouldn't change this date{renewal}."
  }

  notice = "A recall would give you at least {count_days(loan.notice_days)} of notice."
  if today > loan.guaranteed_until { return notice }
  "It's yours until at least {day_name(loan.guaranteed_until, today)}. {notice}"
}

view FeeMeter(loan: LoanSummary) {
  <div class="fee">
    <p>
      <strong>"{dollars(loan.fee)} in late fees."</strong>
      if loan.fee == loan.fee_limit {
        " That's the item's price, so it won't grow any more."
      } else {
        " It grows by {dollars(loan.daily_fee)} a day, and stops at {dollars(loan.fee_limit)}."
      }
    </p>
    <div class="meter">
      <div style.width="{loan.fee.units * 100 / loan.fee_limit.units}%"></div>
    </div>
  </div>
}
