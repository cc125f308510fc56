// When the desk is open. Everyone sees this, and staff change it here.
import icons { Icon }
import locale
import widgets/dialog
import ../../share/calendar { Closure, OpenWeekdays, furthest_back }
import ../../share/days { Day, Weekday, date_of, day_name }
import ../../src/account
import ../../src/schedule
import ./calendar_forms { ClosureDialog, LastDayForm, WeekdaysForm }
import ./month_grid { MonthGrid }
import ./shell { Shell }

view CalendarScreen() at "/calendar" in Shell {
  live current = await Server.schedule.current()
  live due_dates = await Server.schedule.due_dates()
  live is_staff = await Server.account.is_staff()
  live calendar = @current.calendar
  live next_open = @calendar.next_open(@current.today)

  // Staff also see the recent ones, so that they can check or remove one that they've just
  // recorded.
  live listed_from: Int = @current.today - if @is_staff { furthest_back } else { 0 }
  live closures = @calendar.closures.filter(it => it.last >= @listed_from).sorted_by(it => it.first)
  var is_adding = false

  <title>"Calendar"</title>
  <header>
    <hgroup>
      <h1>"Calendar"</h1>
      if @next_open == @current.today {
        <p>"The desk is open today."</p>
      } else {
        <p>"The desk is closed today, and opens on {day_name(@next_open, @current.today)}."</p>
      }
    </hgroup>
    if @is_staff {
      <button class="primary" on.click={@is_adding = true}>
        <Icon name={icons.plus}/>"Add a closure"
      </button>
    }
  </header>
  <div class="beside">
    <div class="card stack">
      <MonthGrid
        calendar={@calendar}
        today={@current.today}
        last_day={@current.last_day}
        due_dates={@due_dates}
      />
    </div>
    <div class="stack">
      <div class="card stack">
        <h2>"Open every week"</h2>
        if @is_staff {
          <WeekdaysForm open_weekdays={@calendar.open_weekdays}/>
        } else {
          <p>{weekday_list(@calendar.open_weekdays)}</p>
        }
        <small class="muted">
          "Nothing falls due on a closed day. It moves to the next open one."
        </small>
      </div>
      <div class="card stack">
        <h2>"End of the semester"</h2>
        <p>{semester_end(@current.last_day, @current.today)}</p>
        if @is_staff { <LastDayForm last_day={@current.last_day.map(date_of)}/> }
      </div>
      <div class="card stack">
        <h2>"Closures"</h2>
        if @closures.is_empty() { <p class="muted">"None are planned."</p> }
        for closure in @closures key "{closure.first} {closure.last} {closure.name}" {
          <ClosureRow closure={closure} today={@current.today} may_remove={@is_staff}/>
        }
      </div>
    </div>
  </div>
  if @is_adding { <ClosureDialog on.close={@is_adding = false}/> }
}

fn weekday_list(open: OpenWeekdays) -> Text {
  locale.list(Weekday.all.filter(day => open.has(day)).map(day => Text(day.label)))
}

fn semester_end(last_day: Day?, today: Day) -> Text {
  day = last_day else return "No last day is set."
  if day < today {
    return "The last day was {day_name(day, today)}. It no longer limits renewals."
  }

  "The last day is {day_name(day, today)}. No renewal goes past it."
}

view ClosureRow(closure: Closure, today: Day, may_remove: Bool) {
  <div class="closure">
    <p>
      <strong>{closure.name}</strong>
      <small class="muted">
        {day_name(closure.first, today)}
        if closure.last != closure.first { " to {day_name(closure.last, today)}" }
      </small>
    </p>
    if may_remove {
      <button
        class="ghost small"
        aria-label="Remove {closure.name}"
        on.click={
          detail = "Any due dates that it put off stay where they are."
          if await dialog.confirm(
            "Open for {closure.name}?",
            detail: detail,
            accept: "Remove closure",
          ) {
            await Server.schedule.remove_closure(closure)
          }
        }
      >
        "Remove"
      </button>
    }
  </div>
}
