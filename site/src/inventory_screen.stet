// The staff's list of everything that the desk owns.
import icons { Icon }
import extra/data_table { DataTable, FilterOption, column }
import ../../share/equipment { Category }
import ../../share/money { dollars }
import ../../src/inventory { Status }
import ./item_forms { NewItemDialog }
import ./item_parts { ItemLabel, StockStatus, status_label }
import ./shell { Shell }

view InventoryScreen() at "/inventory" in Shell {
  live stock = await Server.inventory.list()
  live categories = Category.all.map(it => FilterOption { value: it.name, label: it.label })
  live statuses = Status.all.map(it => FilterOption { value: it.name, label: status_label(it) })
  live columns = [
    column("details.name", "Item", also_shows: ["details.tag"]),
    column("model", "Model"),
    column("details.category", "Category", options: @categories, cell_class: "wide-only"),
    column("status", "Status", options: @statuses),
    column("line_length", "In line"),
    column("details.price", "Price", cell_class: "price"),
    column("details.daily_fee", "Fee a day"),
  ]
  live table = data_table.table(@stock, row => row.id, @columns, default_sort: "details.name")
  var is_adding = false

  <title>"Inventory"</title>
  <header>
    <hgroup>
      <h1>"Inventory"</h1>
      <p>"Everything that the desk lends."</p>
    </hgroup>
    <button class="primary" on.click={@is_adding = true}>
      <Icon name={icons.plus}/>
      "Add an item"
    </button>
  </header>
  <DataTable table={@table} label="Items" empty="There's nothing to lend yet. Add the first item.">
    view cell(row, field) {
      match field {
        "details.name" => <a
          class="row-link"
          href="/inventory/{row.id}"
          aria-label={row.details.title()}
        >
          <ItemLabel item={row.details}/>
        </a>
        "model" => "{row.model else "–"}"
        "status" => <StockStatus status={row.status}/>
        "line_length" => "{row.line_length}"
        "details.category" => "{row.details.category.label}"
        "details.price" => "{dollars(row.details.price)}"
        else => "{dollars(row.details.daily_fee)}"
      }
    }
  </DataTable>
  if @is_adding { <NewItemDialog on.close={@is_adding = false}/> }
}
