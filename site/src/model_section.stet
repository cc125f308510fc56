// The part of an item's screen in which staff group it with its copies.
import text_search
import widgets/combobox
import widgets/dialog
import ../../src/inventory { StockRow }
import ./item_forms { NewCopyDialog }
import ./item_parts { ItemLabel, StockStatus }

pub view ModelSection(stock: StockRow, copies: List<StockRow>) {
  var is_grouping = false
  var is_adding = false

  <section>
    if stock.model is some(name) {
      <header>
        <h2>"Copies of {name}"</h2>
        <span class="buttons">
          <button on.click={await Server.inventory.ungroup(stock.id)}>
            "Ungroup {stock.details.tag}"
          </button>
          <button on.click={@is_adding = true}>"Add a copy"</button>
        </span>
      </header>
      <ul class="list copies">
        for other in copies {
          <li>
            <div>
              <a class="item-link" href="/inventory/{other.id}" aria-label={other.details.title()}>
                <ItemLabel item={other.details}/>
              </a>
            </div>
            <StockStatus status={other.status}/>
          </li>
        }
      </ul>
    } else {
      <header>
        <h2>"Copies"</h2>
        <button on.click={@is_grouping = true}>"Group as a copy"</button>
      </header>
      <p class="muted">"This item isn't grouped, so it has a card and a line of its own."</p>
    }
  </section>
  if @is_adding and stock.model is some(name) {
    <NewCopyDialog model_name={name} like={stock.details} on.close={@is_adding = false}/>
  }
  if @is_grouping {
    <GroupDialog stock={stock} on.close={@is_grouping = false}/>
  }
}

view GroupDialog(stock: StockRow, on.close) {
  live names = Server.inventory.model_names()
  var name = Text(stock.details.name)
  live matches = (@names else []).filter(it => text_search.contains(it, @name.trim()))

  <dialog.Dialog aria-label="Group as a copy" on.close={on.close()}>
    // allow(unchecked-edit): This only suggests the item's own name for a model.
    <form
      on.submit={
        await Server.inventory.group(stock.id, form)
        await on.close()
      }
    >
      <h2>"Group {stock.details.tag} as a copy"</h2>
      <div>
        <label>
          "Model"
          <combobox.Combobox
            name="name"
            text={@name}
            options={@matches}
            on.input={@name = value}
            on.pick={@name = value}
            required
          >
            view row(choice) { {choice} }
          </combobox.Combobox>
        </label>
      </div>
      <p class="muted">
        "Choose a model, or name a new one. Its copies share one card and one line, and each keeps its own tag, price, fee and history."
      </p>
      <footer>
        <button type="button" on.click={on.close()}>"Cancel"</button>
        <button class="primary">"Group it"</button>
      </footer>
    </form>
  </dialog.Dialog>
}
