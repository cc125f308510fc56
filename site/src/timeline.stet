// A loan drawn as a strip of days, which shows what's guaranteed and what a recall has taken.
import ../../share/calendar { Calendar }
import ../../share/days { Day, day_name, short_date }
import ../../src/summaries { LoanSummary }

table Period | label: Str {
  guaranteed | "Guaranteed"
  lent       | "On loan"
  late       | "Late"
  recalled   | "Taken by the recall"
}

// With more days than this, there's no room for gaps between them.
const most_spaced_days = 60

pub view Timeline(loan: LoanSummary, calendar: Calendar, today: Day) {
  live last = last_day(loan, today)
  live periods =
    List.filled_by(@last - loan.out_on + 1, i => period_of(loan, loan.out_on + i, today))

  // The card says all of this in words too.
  <div class="timeline" aria-hidden="true">
    <div class="strip" class.dense={@periods.size > most_spaced_days}>
      for i, period in @periods key i {
        day: Day = loan.out_on + i
        is_closed = day >= today and not calendar.is_open(day)
        <span
          class="period-{period.name}"
          class.shut={is_closed}
          class.today={day == today}
          data-tip="{day_name(day, today)}: {period.label}{if is_closed { ", desk closed" } else { "" }}"
        ></span>
      }
    </div>
    <div class="legend">
      <small>"Out {short_date(loan.out_on, today)}"</small>
      <div>
        for period in Period.all if @periods.has(period) {
          <small><i class="period-{period.name}"></i>{period.label}</small>
        }
        if @last > today { <small><i class="shut"></i>"Desk closed"</small> }
      </div>
      <small>{short_date(@last, today)}</small>
    </div>
  </div>
}

fn last_day(loan: LoanSummary, today: Day) -> Day {
  max(max(loan.due, today), loan.moves.map(move => move.was).max() else today)
}

fn period_of(loan: LoanSummary, day: Day, today: Day) -> Period {
  if day <= loan.guaranteed_until { return :guaranteed }
  if day <= loan.due { return :lent }
  if day <= today { :late } else { :recalled }
}
