// The dialog in which staff lend an item.
import text_search
import widgets/combobox { Option, SearchableSelect }
import widgets/dialog
import widgets/toasts
import ../../share/days { date_of, day_name }
import ../../src/desk { Choice, Choices }
import ./layout { Field }

pub view CheckoutDialog(on.close) {
  live choices = Server.desk.choices()
  live people = Server.desk.borrowers()

  if @choices is some(choices) and @people is some(people) {
    <dialog.Dialog aria-label="Check out an item" on.close={on.close()}>
      <CheckoutForm choices={choices} people={people} on.close={on.close()}/>
    </dialog.Dialog>
  }
}

view CheckoutForm(choices: Choices, people: [Choice], on.close) {
  <form
    on.submit={
      receipt = await Server.desk.check_out(form)
      toasts.show("Checked out until {day_name(receipt.due)}.", kind: :success)
      await on.close()
    }
  >
    <h2>"Check out an item"</h2>
    <Picker label="Equipment" name="item_id" choices={choices.items} placeholder="Name or tag"/>
    <Picker label="Lend to" name="borrower_id" choices={people} placeholder="Name or email"/>
    <Field label="Due back" name="due" type="date" value="{date_of(choices.usual_due)}" required/>
    <p class="muted">"No recall can make it due before {day_name(choices.guaranteed_until)}."</p>
    <footer>
      <button type="button" on.click={on.close()}>"Cancel"</button>
      <button class="primary">"Record checkout"</button>
    </footer>
  </form>
}

// The list draws every option, and a college may have thousands of students.
const most_options = 50

view Picker(label: Str, name: HtmlName, choices: [Choice], placeholder: Str) {
  var search = ""
  live matches = choices.filter(choice => text_search.contains(choice.label, @search))
  live options = @matches[..min(@matches.size, most_options)].map(option_for)

  <div>
    <label>
      {label}
      <SearchableSelect
        name={name}
        options={@options}
        on.search={@search = value}
        placeholder={placeholder}
        required
      />
    </label>
  </div>
}

fn option_for(choice: Choice) -> Option { Option { value: choice.id, label: choice.label } }
