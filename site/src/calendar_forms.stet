// The forms in which staff say when the desk is open.
import editing { Draft }
import widgets/dialog
import widgets/toasts
import ../../share/calendar { OpenWeekdays }
import ../../share/days { Weekday }
import ../../src/schedule
import ./layout { Field }

pub view WeekdaysForm(open_weekdays: OpenWeekdays) {
  var draft = Draft.of(open_weekdays)

  <form
    edits={edit @draft}
    key={1}
    on.submit={
      await Server.schedule.set_weekdays(form)
      toasts.show("The open days are saved.", kind: :success)
    }
  >
    <div class="weekday-choices" role="group" aria-label="Open days">
      for weekday in Weekday.all {
        <label>
          <input type="checkbox" value={weekday.name} checked={edit @draft}/>{weekday.label}
        </label>
      }
    </div>
    <footer><button>"Save open days"</button></footer>
  </form>
}

pub view ClosureDialog(on.close) {
  <dialog.Dialog aria-label="New closure" on.close={on.close()}>
    <form
      on.submit={
        await Server.schedule.add_closure(form)
        await on.close()
      }
    >
      <h2>"New closure"</h2>
      <Field label="Reason" name="name" placeholder="Spring break" required autofocus/>
      <div class="pair">
        <Field label="First day" name="first" type="date" required/>
        <Field label="Last day (optional)" name="last" type="date"/>
      </div>
      <p class="muted">
        "Anything that's due then moves to the next open day. It won't move back if you remove the closure, so check the dates."
      </p>
      <footer>
        <button type="button" on.click={on.close()}>"Cancel"</button>
        <button class="primary">"Close the desk"</button>
      </footer>
    </form>
  </dialog.Dialog>
}
