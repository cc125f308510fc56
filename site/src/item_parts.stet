// How an item is shown wherever it's listed.
import icons { Icon }
import widgets/toasts
import ../../share/contact { Contact }
import ../../share/days { Day, day_name }
import ../../share/equipment { Category, ItemDetails, Lineup, Whereabouts }
import ../../src/inventory { Status }

table icon_of(category: Category) -> icons.Drawing {
  :camera   => icons.camera
  :lens     => icons.aperture
  :audio    => icons.mic
  :lighting => icons.lightbulb
  :tools    => icons.wrench
  :other    => icons.package
}

pub view CategoryTile(category: Category) {
  <span class="tile tile-{category.name}"><Icon name={icon_of(category)}/></span>
}

pub view ItemLabel(item: ItemDetails) {
  <Label category={item.category} name={item.name} detail={item.tag}/>
}

pub view ModelLabel(lineup: Lineup) {
  if lineup.model_name is some(name) {
    <Label
      category={lineup.copies[0].item.category}
      name={name}
      detail={lineup.copies.size.with_noun("copy", "copies")}
    />
  } else {
    <ItemLabel item={lineup.copies[0].item}/>
  }
}

view Label(category: Category, name: Str, detail: Str) {
  <span class="item-label">
    <CategoryTile category={category}/>
    <span>
      <span class="item-name">{name}</span>
      <small class="tag">{detail}</small>
    </span>
  </span>
}

pub view WhereaboutsStatus(whereabouts: Whereabouts, today: Day) {
  match whereabouts {
    :on_shelf => <span class="status success">"On the shelf"</span>
    :out(due) if due < today => <span class="status danger">"Was due {day_name(due, today)}"</span>
    :out(due) => <span class="status primary">"Due {day_name(due, today)}"</span>
    :held(until) => <span class="status warning">"Held until {day_name(until, today)}"</span>
  }
}

pub view ReadyBadge(until: Day, today: Day) {
  <p class="badge success">"Ready! Pick it up by {day_name(until, today)}"</p>
}

pub table status_label(status: Status) -> Str {
  :on_shelf => "On the shelf"
  :out      => "Checked out"
  :held     => "Held for pickup"
  :retired  => "Retired"
}

pub view StockStatus(status: Status) {
  <span
    class="status"
    class.success={status is :on_shelf}
    class.primary={status is :out}
    class.warning={status is :held}
  >
    {status_label(status)}
  </span>
}

pub fn announce_hold(person: Contact) {
  toasts.show("Set it aside for {person.label()}, who recalled it.", kind: :warning, duration: 15s)
}
