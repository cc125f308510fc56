// One item as staff see it: where it is, who is waiting for it and who has had it.
import calls
import extra/data_table { column }
import widgets/dialog
import ../../share/days { full_date }
import ../../share/money { dollars }
import ../../src/desk { Choice }
import ../../src/inventory { ItemFile, Waiter }
import ../../src/recalls
import ../../src/summaries { LoanRow }
import ./checkout_dialog { CheckoutDialog }
import ./desk_screen { ReturnButton }
import ./item_forms { EditItemDialog }
import ./item_parts { CategoryTile, StockStatus }
import ./layout { Stat }
import ./loan_parts { LoanRowCell }
import ./model_section { ModelSection }
import ./shell { Shell }

view ItemScreen(id: Text) at "/inventory/{id}" in Shell {
  live file = await Server.inventory.item_file(id)
  live details = @file.stock.details
  var is_editing = false
  var is_lending = false

  <title>{@details.title()}</title>
  <header class="item-header">
    <CategoryTile category={@details.category}/>
    <hgroup>
      <h1>{@details.name}</h1>
      <p class="row">
        <span class="tag">{@details.tag}</span><StockStatus status={@file.stock.status}/>
      </p>
    </hgroup>
    <RetireButton file={@file}/>
    <button on.click={@is_editing = true}>"Edit"</button>
    if @file.stock.status is :on_shelf {
      <button class="primary" on.click={@is_lending = true}>"Check out"</button>
    }
  </header>
  if not @details.description.is_blank() { <p class="description">{@details.description}</p> }
  <dl class="stats">
    <Stat label="Price" figure={dollars(@details.price)}/>
    <Stat label="Late fee a day" figure={dollars(@details.daily_fee)}/>
    <Stat label="Times lent" figure="{@file.loans.size}"/>
  </dl>
  if not @file.line.is_empty() {
    <section>
      <h2>"Waiting for {if @file.stock.model is none { "it" } else { "a copy" }}"</h2>
      <ol class="list holds">
        for waiter in @file.line { <WaiterRow waiter={waiter}/> }
      </ol>
    </section>
  }
  <ModelSection key={id} stock={@file.stock} copies={@file.copies}/>
  <History loans={@file.loans}/>
  if @is_editing {
    <EditItemDialog id={id} details={@details} on.close={@is_editing = false}/>
  }
  if @is_lending {
    <CheckoutDialog item={Choice { id, label: @details.title() }} on.close={@is_lending = false}/>
  }
}

view RetireButton(file: ItemFile) {
  live decision = calls.deciding_on(file.line)

  action retire() {
    skip if running

    recalls: Str = if file.stock.model is none {
      "any recalls of it are canceled"
    } else {
      "its line waits for another copy, or is canceled if this is the last"
    }

    detail = "It leaves the catalog, and {recalls}. Its history stays."
    if await dialog.confirm(
      "Retire this item?",
      detail: detail,
      accept: "Retire it",
      is_destructive: true,
    ) {
      await Server.inventory.retire(file.stock.id, @decision.seen)
    }
  }

  if file.stock.status is :retired {
    <button on.click={await Server.inventory.restore(file.stock.id)}>"Put back in service"</button>
  } else {
    <button class="ghost" on.click={retire()}>"Retire"</button>
  }
}

view WaiterRow(waiter: Waiter) {
  live person = waiter.person.label()

  <li>
    <div>{@person}<small>"Recalled it on {full_date(waiter.since)}"</small></div>
    if waiter.held is some(held) {
      <span class="status warning">"{held.tag} is held until {full_date(held.until)}"</span>
    }
    <button
      class="small"
      aria-label="Remove {@person}"
      on.click={
        if await dialog.confirm(
          "Take {@person} out of the line?",
          accept: "Take them out",
          is_destructive: true,
        ) {
          await Server.recalls.cancel(waiter.recall_id)
        }
      }
    >
      "Remove"
    </button>
  </li>
}

view History(loans: List<LoanRow>) {
  live columns = [
    column("borrower.name", "Borrower", also_shows: ["borrower.email"]),
    column("loan.out_on", "Out"),
    column("loan.due", "Due"),
    column("loan.returned_on", "Returned"),
    column("loan.fee", "Late fee"),
    column("recalled_by.name", "Recalled by", also_shows: ["recalled_by.email"]),
  ]
  live table = data_table.table(loans, row => row.loan.id, @columns)

  <section>
    <h2>"Checkouts"</h2>
    <data_table.Table table={@table} label="Checkouts" empty="Nobody has borrowed this yet.">
      view cell(row, field) {
        if field == "loan.returned_on" and row.loan.returned_on is none {
          <ReturnButton row={row}/>
        } else {
          <LoanRowCell row={row} field={field}/>
        }
      }
    </data_table.Table>
    if @table.page_count > 1 { <data_table.Footer table={@table}/> }
  </section>
}
