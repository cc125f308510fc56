// The dialog in which staff lend an item.
import text_search
import widgets/combobox { Option, SearchableSelect }
import widgets/dialog
import widgets/toasts
import ../../share/days { Day, date_of, day_name }
import ../../src/desk { Choice, Receipt }
import ./layout { Field }

// `item` and `person` fill in their fields, as when a held item is picked up.
pub view CheckoutDialog(item: Choice? = none, person: Choice? = none, on.close) {
  live choices = Server.desk.choices()
  live people = Server.desk.borrowers()

  if @choices is some(choices) and @people is some(people) {
    <dialog.Dialog aria-label="Check out an item" on.close={on.close()}>
      // allow(unchecked-edit): This only suggests a due date for a new checkout.
      <form
        on.submit={
          announce(await Server.desk.check_out(form), choices.today)
          await on.close()
        }
      >
        <h2>"Check out an item"</h2>
        <Picker
          label="Equipment"
          name="item_id"
          choices={choices.items}
          initial={item}
          placeholder="Name or tag"
        />
        <Picker
          label="Lend to"
          name="borrower_id"
          choices={people}
          initial={person}
          placeholder="Name or email"
        />
        <Field
          label="Due back"
          name="due"
          type="date"
          value="{date_of(choices.usual_due)}"
          required
        />
        <p class="muted">
          "No recall can make it due before {day_name(choices.guaranteed_until, choices.today)}."
        </p>
        <footer>
          <button type="button" on.click={on.close()}>"Cancel"</button>
          <button class="primary">"Record checkout"</button>
        </footer>
      </form>
    </dialog.Dialog>
  }
}

fn announce(receipt: Receipt, today: Day) {
  due = day_name(receipt.due, today)
  if receipt.is_recalled {
    toasts.show(
      "Checked out. Others are waiting, so it's due {due}.",
      kind: :warning,
      duration: 15s,
    )
  } else {
    toasts.show("Checked out until {due}.", kind: :success)
  }
}

// The list draws every option, and a college may have thousands of students.
const most_options = 50

view Picker(label: Str, name: HtmlName, choices: [Choice], initial: Choice?, placeholder: Str) {
  var search = ""
  live matches = choices.filter(choice => text_search.contains(choice.label, @search))
  live options = @matches[..min(@matches.size, most_options)].map(option_for)

  <div>
    <label>
      {label}
      <SearchableSelect
        name={name}
        options={@options}
        initial={initial.map(option_for)}
        on.search={@search = value}
        placeholder={placeholder}
        required
      />
    </label>
  </div>
}

fn option_for(choice: Choice) -> Option { Option { value: choice.id, label: choice.label } }
