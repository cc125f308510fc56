// The dialogs in which staff describe an item.
import editing { Draft }
import widgets/dialog
import widgets/toasts
import ../../share/equipment { Category, ItemDetails }
import ../../src/inventory
import ./layout { Field }

pub view NewItemDialog(on.close) {
  var draft = Draft<ItemDetails>.blank()

  <dialog.Dialog aria-label="New item" on.close={on.close()}>
    <form
      edits={edit @draft}
      key={1}
      on.submit={
        _ = await Server.inventory.add(form)
        form.reset()
        toasts.show("The item is on the shelf.", kind: :success)
        await on.close()
      }
    >
      <h2>"New item"</h2>
      <ItemFields item={edit @draft}/>
      <footer>
        <button type="button" on.click={on.close()}>"Cancel"</button>
        <button class="primary">"Add"</button>
      </footer>
    </form>
  </dialog.Dialog>
}

pub view EditItemDialog(id: Text, details: ItemDetails, on.close) {
  var draft = Draft.of(details)

  <dialog.Dialog aria-label="Edit item" on.close={on.close()}>
    <form
      edits={edit @draft}
      key={id}
      on.submit={
        await Server.inventory.update(id, form)
        await on.close()
      }
    >
      <h2>"Edit item"</h2>
      <ItemFields item={edit @draft}/>
      <p class="muted">
        "A new fee or a higher price applies from the next checkout. A lower price also limits any fee that's still unpaid."
      </p>
      <footer>
        <button type="button" on.click={on.close()}>"Cancel"</button>
        <button class="primary">"Save"</button>
      </footer>
    </form>
  </dialog.Dialog>
}

view ItemFields(edit item: Draft<ItemDetails>) {
  <Field label="Name" value={edit @item.name} required autofocus/>
  <div class="pair">
    <Field label="Tag" value={edit @item.tag} placeholder="CAM-014" required/>
    <label>
      "Category"
      <select value={edit @item.category}>
        for category in Category.all {
          <option value={category.name}>{category.label}</option>
        }
      </select>
    </label>
    <Field label="Price ($)" value={edit @item.price} inputmode="decimal" required/>
    <Field label="Late fee a day ($)" value={edit @item.daily_fee} inputmode="decimal" required/>
  </div>
  <label>"What's included" <textarea value={edit @item.description}></textarea></label>
}
