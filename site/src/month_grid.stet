// A month of the desk's calendar, with what's due on each day.
import icons { Icon }
import time
import ../../share/calendar { Calendar }
import ../../share/days { Day, Weekday, date_of }
import ../../src/schedule { DueDate }

pub view MonthGrid(calendar: Calendar, today: Day, last_day: Day?, due_dates: [DueDate]) {
  var months_ahead = 0
  live this_month = date_of(today).year_month()
  live month = @this_month.plus_months(@months_ahead) else @this_month

  <div class="row">
    <h2 aria-live="polite">"{time.month_names[@month.month - 1]} {@month.year}"</h2>
    <button
      class="icon end"
      aria-label="Previous month"
      disabled={@months_ahead == 0}
      on.click={@months_ahead -= 1}
    >
      <Icon name={icons.chevron_left}/>
    </button>
    <button class="icon" aria-label="Next month" on.click={@months_ahead += 1}>
      <Icon name={icons.chevron_right}/>
    </button>
  </div>
  <div class="month">
    for weekday in Weekday.all {
      <small class="weekday">{weekday.label.first_bytes(3)}</small>
    }
    for blank in 1..@month.first_day().weekday() key blank { <div></div> }
    for day in @month.first_day().day_number()..=@month.last_day().day_number() {
      <DayCell
        day={day}
        today={today}
        calendar={calendar}
        is_last={day == last_day}
        due={due_dates.filter(it => it.day == day)}
      />
    }
  </div>
}

// The desk's weekdays may have been different then, so a past day isn't shown as open or closed.
view DayCell(day: Day, today: Day, calendar: Calendar, is_last: Bool, due: [DueDate]) {
  live is_closed = day >= today and not calendar.is_open(day)

  <div
    class="day"
    class.past={day < today}
    class.closed={@is_closed}
    class.last-day={is_last}
    aria-current={if day == today { "date" }}
  >
    <b>"{date_of(day).day}"</b>
    if is_last { <small>"Last day"</small> }
    if @is_closed {
      <small>{calendar.closure_on(day)?.name else "Closed"}</small>
    }
    if not due.is_empty() {
      <span class="due-count" tabindex="0" data-tip={due.map(it => copy it.item).join(", ")}>
        "{due.size} due"
      </span>
    }
  </div>
}
