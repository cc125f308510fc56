// The dialogs in which staff describe an item.
import editing { Draft }
import widgets/dialog
import widgets/toasts
import ../../share/contact { Contact }
import ../../share/equipment { Category, ItemDetails }
import ../../src/inventory
import ./item_parts { announce_hold }
import ./layout { Field }

pub view NewItemDialog(on.close) {
  var draft = Draft<ItemDetails>.blank()

  <dialog.Dialog aria-label="New item" on.close={on.close()}>
    <form
      edits={edit @draft}
      key={1}
      on.submit={
        _ = await Server.inventory.add(form)
        form.reset()
        toasts.show("The item is on the shelf.", kind: :success)
        await on.close()
      }
    >
      <h2>"New item"</h2>
      <ItemFields item={edit @draft}/>
      <footer>
        <button type="button" on.click={on.close()}>"Cancel"</button>
        <button class="primary">"Add"</button>
      </footer>
    </form>
  </dialog.Dialog>
}

// The form starts from one of the model's copies, apart from its tag.
pub view NewCopyDialog(model_name: Text, like: ItemDetails, on.close) {
  var draft = Draft<ItemDetails>.blank().preset(blank => {
    blank.name.set(like.name)
    blank.category.set(like.category)
    blank.description.set(like.description)
    blank.price.set(like.price)
    blank.daily_fee.set(like.daily_fee)
  })

  <dialog.Dialog aria-label="New copy" on.close={on.close()}>
    <form
      edits={edit @draft}
      key={model_name}
      on.submit={
        announce((await Server.inventory.add_copy(model_name, form)).hold_for)
        form.reset()
        await on.close()
      }
    >
      <h2>"New copy of {model_name}"</h2>
      <ItemFields item={edit @draft}/>
      <footer>
        <button type="button" on.click={on.close()}>"Cancel"</button>
        <button class="primary">"Add"</button>
      </footer>
    </form>
  </dialog.Dialog>
}

fn announce(hold_for: Contact?) {
  if hold_for is some(person) {
    announce_hold(person)
  } else {
    toasts.show("The copy is on the shelf.", kind: :success)
  }
}

pub view EditItemDialog(id: Text, details: ItemDetails, on.close) {
  var draft = Draft.of(details)

  <dialog.Dialog aria-label="Edit item" on.close={on.close()}>
    <form
      edits={edit @draft}
      key={id}
      on.submit={
        await Server.inventory.update(id, form)
        await on.close()
      }
    >
      <h2>"Edit item"</h2>
      <ItemFields item={edit @draft}/>
      <p class="muted">
        "A new fee or a higher price applies from the next checkout. A lower price also limits any fee that's still unpaid."
      </p>
      <footer>
        <button type="button" on.click={on.close()}>"Cancel"</button>
        <button class="primary">"Save"</button>
      </footer>
    </form>
  </dialog.Dialog>
}

view ItemFields(edit item: Draft<ItemDetails>) {
  <Field label="Name" value={edit @item.name} required autofocus/>
  <div class="pair">
    <Field label="Tag" value={edit @item.tag} placeholder="CAM-014" required/>
    <label>
      "Category"
      <select value={edit @item.category}>
        for category in Category.all {
          <option value={category.name}>{category.label}</option>
        }
      </select>
    </label>
    <Field label="Price ($)" value={edit @item.price} inputmode="decimal" required/>
    <Field label="Late fee a day ($)" value={edit @item.daily_fee} inputmode="decimal" required/>
  </div>
  <label>"What's included" <textarea value={edit @item.description}></textarea></label>
}
