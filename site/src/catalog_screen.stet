// Where a student looks for equipment, and recalls what's out.
import calls
import icons { Icon }
import locale
import text_search
import widgets/dialog
import widgets/tabs
import widgets/toasts
import ../../share/days { Day, day_name }
import ../../share/equipment { Category }
import ../../share/money { dollars }
import ../../src/catalog { Listing }
import ../../src/recalls
import ./item_parts { ItemLabel, WhereaboutsStatus }
import ./shell { Shell }

view CatalogScreen(
  edit search: Text = "",
  edit category: Category? = none,
) at "/equipment" in Shell {
  live stock = await Server.catalog.list()
  live shown = matching(@stock.listings, @search, @category)

  <title>"Equipment"</title>
  <header>
    <hgroup>
      <h1>"Equipment"</h1>
      <p>"Ask at the desk for anything on the shelf. If it's out, you can recall it."</p>
    </hgroup>
    <input
      type="search"
      class="search"
      aria-label="Search"
      placeholder="Search"
      value={edit @search}
    />
  </header>
  <tabs.Tabs
    id="categories"
    aria-label="Categories"
    items={categories_in(@stock.listings)}
    selected={@category}
    on.select={@category = value}
  >
    view label(choice) { {choice?.label else "All"} }
  </tabs.Tabs>
  <tabs.Panel id="categories">
    if @stock.listings.is_empty() {
      <p class="empty">"The desk hasn't listed any equipment yet."</p>
    } else if @shown.is_empty() {
      <p class="empty">"Nothing here matches that search."</p>
    }
    <ul class="listings">
      for listing in @shown { <ListingCard listing={listing} today={@stock.today}/> }
    </ul>
  </tabs.Panel>
}

// The first is none, which stands for all of them.
fn categories_in(listings: [Listing]) -> List<Category?> {
  var found: List<Category?> = [none]
  for category in Category.all {
    if listings.any(it => it.item.category == category) { found.push(category) }
  }

  found
}

fn matching(listings: [Listing], search: Str, category: Category?) -> List<Listing> {
  var found = listings.filter(it => {
    (category is none or it.item.category == category)
      and text_search.contains("{it.item.title()} {it.item.description}", search.trim())
  })

  locale.sort_by(edit found, it => it.item.title())
  found
}

view ListingCard(listing: Listing, today: Day) {
  live item = listing.item

  <li class="card listing">
    <ItemLabel item={@item}/>
    <p class="muted description">{@item.description}</p>
    <small class="muted">
      if @item.daily_fee == 0 {
        "No late fee"
      } else {
        "If late, {dollars(@item.daily_fee)} a day, up to {dollars(@item.price)}"
      }
    </small>
    <footer>
      <div>
        <WhereaboutsStatus whereabouts={listing.whereabouts} today={today}/>
        if listing.line_length > 0 { <small class="muted">"{listing.line_length} in line"</small> }
      </div>
      if listing.is_mine {
        <span class="badge primary">"You have it"</span>
      } else if listing.my_place is some(place) {
        <span class="badge primary">
          if place == 1 { "You're next" } else { "You're no. {place}" }
        </span>
      } else if listing.whereabouts is not :on_shelf {
        <RecallButton listing={listing} today={today}/>
      }
    </footer>
  </li>
}

view RecallButton(listing: Listing, today: Day) {
  live decision = calls.deciding_on(listing.offer)

  <button
    aria-label="Recall {listing.item.tag}"
    on.click={
      detail =
        "{outlook(listing, today)} We'll email you when it's your turn. Only staff see who asked."
      if await dialog.confirm("Recall {listing.item.name}?", detail: detail, accept: "Recall it") {
        _ = await Server.recalls.place(@decision.seen)
        toasts.show("Recalled. You can follow it in My loans.", kind: :success)
      }
    }
  >
    <Icon name={icons.undo_2}/>
    "Recall"
  </button>
}

// Says what a recall would do.
fn outlook(listing: Listing, today: Day) -> Text {
  ahead = "There's a line, with {listing.line_length.with_noun("person", "people")} ahead of you."
  due = listing.offer.due else return ahead
  effect: Text = if listing.whereabouts != :out(due) {
    "That brings its due date forward to {day_name(due, today)}."
  } else if due < today {
    "It was due on {day_name(due, today)}, and hasn't come back yet."
  } else {
    "It's due on {day_name(due, today)}, and a recall can't make that any sooner."
  }

  if listing.line_length > 0 { "{effect} {ahead}" } else { effect }
}
