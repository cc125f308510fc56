// Where a student looks for equipment, and recalls what's out.
import calls
import icons { Icon }
import locale
import text_search
import widgets/dialog
import widgets/tabs
import widgets/toasts
import ../../share/days { Day, day_name }
import ../../share/equipment { Category, Lineup }
import ../../share/money { dollars }
import ../../src/catalog { Listing }
import ../../src/recalls
import ./item_parts { ModelLabel, ReadyBadge, WhereaboutsStatus }
import ./shell { Shell }

view CatalogScreen(
  edit search: Text = "",
  edit category: Category? = none,
) at "/equipment" in Shell {
  live stock = await Server.catalog.list()
  live shown = matching(@stock.listings, @search, @category)

  <title>"Equipment"</title>
  <header>
    <hgroup>
      <h1>"Equipment"</h1>
      <p>"Ask at the desk for anything on the shelf. If it's out, you can recall it."</p>
    </hgroup>
    <input
      type="search"
      class="search"
      aria-label="Search"
      placeholder="Search"
      value={edit @search}
    />
  </header>
  <tabs.Tabs
    id="categories"
    aria-label="Categories"
    items={categories_in(@stock.listings)}
    selected={@category}
    on.select={@category = value}
  >
    view label(choice) { {choice?.label else "All"} }
  </tabs.Tabs>
  <tabs.Panel id="categories">
    if @stock.listings.is_empty() {
      <p class="empty">"The desk hasn't listed any equipment yet."</p>
    } else if @shown.is_empty() {
      <p class="empty">"Nothing here matches that search."</p>
    }
    <ul class="listings">
      for listing in @shown { <ListingCard listing={listing} today={@stock.today}/> }
    </ul>
  </tabs.Panel>
}

// The first is none, which stands for all of them.
fn categories_in(listings: [Listing]) -> List<Category?> {
  var found: List<Category?> = [none]
  for category in Category.all {
    if listings.any(it => is_in(it.lineup, category)) { found.push(category) }
  }

  found
}

fn is_in(lineup: Lineup, category: Category?) -> Bool {
  category is none or lineup.copies.any(it => it.item.category == category)
}

fn matching(listings: [Listing], search: Str, category: Category?) -> List<Listing> {
  var found = listings.filter(it => {
    is_in(it.lineup, category) and text_search.contains(words_of(it.lineup), search.trim())
  })

  locale.sort_by(edit found, it => it.lineup.model_name else it.lineup.copies[0].item.title())
  found
}

fn words_of(lineup: Lineup) -> Text {
  copies = lineup.copies.map(it => "{it.item.title()} {it.item.description}")
  "{lineup.model_name else ""} {copies.join(" ")}"
}

view ListingCard(listing: Listing, today: Day) {
  live lineup = listing.lineup
  live whereabouts = @lineup.whereabouts()

  <li class="card listing">
    <ModelLabel lineup={@lineup}/>
    <p class="muted description">{@lineup.copies[0].item.description}</p>
    if @lineup.model_name is not none { <p class="counts">{counts(@lineup)}</p> }
    <small class="muted">{late_fee(@lineup)}</small>
    <footer>
      <div>
        if listing.my_place?.held is some(held) {
          <ReadyBadge until={held.until} today={today}/>
        } else {
          <WhereaboutsStatus whereabouts={@whereabouts} today={today}/>
          if @whereabouts is :on_shelf and @lineup.soonest_due() is some(due) {
            <small class="muted">
              "Another {if due < today { "was" } else { "is" }} due {day_name(due, today)}"
            </small>
          }
        }
        if listing.line_length > 0 { <small class="muted">"{listing.line_length} in line"</small> }
      </div>
      if listing.is_mine {
        <span class="badge primary">"You have it"</span>
      } else if listing.my_place is some(place) {
        if place.held is none {
          <span class="badge primary">
            if place.number == 1 { "You're next" } else { "You're no. {place.number}" }
          </span>
        }
      } else if @whereabouts is not :on_shelf {
        <RecallButton listing={listing} today={today}/>
      }
    </footer>
  </li>
}

fn counts(lineup: Lineup) -> Text {
  on_shelf = lineup.copies.count(it => it.whereabouts is :on_shelf)
  out = lineup.copies.count(it => it.whereabouts is :out(_))
  "{on_shelf} on the shelf, {out} out, {lineup.copies.size - on_shelf - out} held"
}

// A student may get any of the copies, so this gives the most that one could cost.
fn late_fee(lineup: Lineup) -> Text {
  items = lineup.copies.map(it => copy it.item)
  (some(fee), some(price)) = (items.map(it => it.daily_fee).max(), items.map(it => it.price).max())
    else panic("a lineup has a copy")
  if fee == 0 { return "No late fee" }
  limit: Str = if items.all(it => it.daily_fee == fee) { "" } else { "at most " }
  "If late, {limit}{dollars(fee)} a day, up to {dollars(price)}"
}

view RecallButton(listing: Listing, today: Day) {
  live decision = calls.deciding_on(listing.offer)

  <button
    aria-label="Recall {listing.lineup.short_name()}"
    on.click={
      detail =
        "{outlook(listing, today)} We'll email you when it's your turn. Only staff see who asked."
      if await dialog.confirm(
        "Recall {listing.lineup.name()}?",
        detail: detail,
        accept: "Recall it",
      ) {
        _ = await Server.recalls.place(@decision.seen)
        toasts.show("Recalled. You can follow it in My loans.", kind: :success)
      }
    }
  >
    <Icon name={icons.undo_2}/>
    "Recall"
  </button>
}

// Says what a recall would do.
fn outlook(listing: Listing, today: Day) -> Text {
  ahead = listing.line_length.with_noun("person", "people")
  place: Text = if listing.line_length == 0 {
    "You'd be first in line."
  } else {
    "There's a line, with {ahead} ahead of you, so you'd be no. {listing.line_length + 1}."
  }

  due = listing.offer.due else return place
  is_grouped = listing.lineup.model_name is not none
  "{effect(is_grouped, listing.offer.shortens, due < today, day_name(due, today))} {place}"
}

table effect(is_grouped: Bool, shortens: Bool, is_late: Bool, day: Str) -> Text {
  false | true  | _     | _ => "That brings its due date forward to {day}."
  false | false | true  | _ => "It was due on {day}, and hasn't come back yet."
  false | false | false | _ => "It's due on {day}, and a recall can't make that any sooner."
  true  | true  | _     | _ => "That brings one copy's due date forward to {day}."
  true  | false | true  | _ => "A copy was due on {day}, and hasn't come back yet."
  true  | false | false | _ => "A copy is due on {day}, and your recall wouldn't shorten any loan."
}
