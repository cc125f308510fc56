// How an item is shown wherever it's listed.
import icons { Icon }
import ../../share/days { Day, day_name }
import ../../share/equipment { Category, ItemDetails, Whereabouts }
import ../../src/inventory { Status }

table icon_of(category: Category) -> icons.Drawing {
  :camera   => icons.camera
  :lens     => icons.aperture
  :audio    => icons.mic
  :lighting => icons.lightbulb
  :tools    => icons.wrench
  :other    => icons.package
}

pub view CategoryTile(category: Category) {
  <span class="tile tile-{category.name}"><Icon name={icon_of(category)}/></span>
}

pub view ItemLabel(item: ItemDetails) {
  <span class="item-label">
    <CategoryTile category={item.category}/>
    <span>
      <span class="item-name">{item.name}</span>
      <small class="tag">{item.tag}</small>
    </span>
  </span>
}

pub view WhereaboutsStatus(whereabouts: Whereabouts, today: Day) {
  match whereabouts {
    :on_shelf => <span class="status success">"On the shelf"</span>
    :out(due) if due < today => <span class="status danger">"Was due {day_name(due, today)}"</span>
    :out(due) => <span class="status primary">"Due {day_name(due, today)}"</span>
    :held(until) => <span class="status warning">"Held until {day_name(until, today)}"</span>
  }
}

pub table status_label(status: Status) -> Str {
  :on_shelf => "On the shelf"
  :out      => "Checked out"
  :held     => "Held for pickup"
  :retired  => "Retired"
}

pub view StockStatus(status: Status) {
  <span
    class="status"
    class.success={status is :on_shelf}
    class.primary={status is :out}
    class.warning={status is :held}
  >
    {status_label(status)}
  </span>
}
