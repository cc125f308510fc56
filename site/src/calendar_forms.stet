// The forms in which staff say when the desk is open, and when the semester ends.
import calls { Edit }
import editing { Draft }
import time
import widgets/dialog
import widgets/toasts
import ../../share/calendar { OpenWeekdays }
import ../../share/days { Weekday, day_name }
import ../../src/schedule { Forecast }
import ./layout { Field }

pub view WeekdaysForm(open_weekdays: OpenWeekdays) {
  var draft = Draft.of(open_weekdays)

  <form
    edits={edit @draft}
    key={1}
    on.submit={
      await Server.schedule.set_weekdays(form)
      toasts.show("The open days are saved.", kind: :success)
    }
  >
    <div class="weekday-choices" role="group" aria-label="Open days">
      for weekday in Weekday.all {
        <label>
          <input type="checkbox" value={weekday.name} checked={edit @draft}/>{weekday.label}
        </label>
      }
    </div>
    <footer><button>"Save open days"</button></footer>
  </form>
}

pub view LastDayForm(last_day: time.Date?) {
  var draft = Draft.of(last_day)

  <form
    edits={edit @draft}
    key={1}
    on.submit={
      await Server.schedule.set_last_day(form)
      toasts.show("The semester's end is saved.", kind: :success)
    }
  >
    <Field label="Semester's last day" type="date" value={edit @draft}/>
    <footer>
      <button>"Save last day"</button>
      if last_day is not none {
        // This doesn't submit the form, which a half-erased date would stop.
        <button
          type="button"
          class="ghost"
          aria-label="Clear last day"
          on.click={
            _ = await Server.schedule.set_last_day(Edit.of(last_day, none))
            form.reset()
            toasts.show("The semester's end is saved.", kind: :success)
          }
        >
          "Clear"
        </button>
      }
    </footer>
  </form>
}

pub view ClosureDialog(on.close) {
  var first: time.Date? = none
  var last: time.Date? = none

  <dialog.Dialog aria-label="New closure" on.close={on.close()}>
    // allow(unchecked-edit): This adds a closure, and its dates start out blank.
    <form
      on.submit={
        await Server.schedule.add_closure(form)
        await on.close()
      }
    >
      <h2>"New closure"</h2>
      <Field label="Reason" name="name" placeholder="Spring break" required autofocus/>
      <div class="pair">
        <Field label="First day" name="first" type="date" value={edit @first} required/>
        <Field label="Last day (optional)" name="last" type="date" value={edit @last}/>
      </div>
      <p class="muted">
        "Anything that's due then moves to the next open day. It won't move back if you remove the closure, so check the dates."
      </p>
      if @first is some(day) {
        <ForecastFooter first={day} last={@last} on.close={on.close()}/>
      } else {
        <Buttons may_save={false} on.close={on.close()}/>
      }
    </form>
  </dialog.Dialog>
}

// What a closure moves can't be undone, so it isn't saved until staff have been told that.
view ForecastFooter(first: time.Date, last: time.Date?, on.close) {
  live forecast = Server.schedule.forecast(first, last)

  <p role="status">
    if @forecast is some(forecast) {
      <strong>{in_words(forecast)}</strong>
    } else if @forecast.failure is some(refusal) {
      <span class="alarming">{refusal.message}</span>
    } else {
      <span class="muted">"Checking what's due…"</span>
    }
  </p>
  <Buttons may_save={@forecast is not none} on.close={on.close()}/>
}

view Buttons(may_save: Bool, on.close) {
  <footer>
    <button type="button" on.click={on.close()}>"Cancel"</button>
    <button class="primary" disabled={not may_save}>"Close the desk"</button>
  </footer>
}

fn in_words(forecast: Forecast) -> Text {
  Forecast { today, loan_count, due } = forecast
  if loan_count == 0 { return "No loans would move." }
  "{loan_count.with_noun("loan", "loans")} would move to {day_name(due, today)}."
}
