// What staff record about an item. A form shows the message that follows each `where`.
import fields
import ./days { Day }
import ./money { DailyFee, Price }

pub table Category | label: Str {
  camera           | "Cameras"
  lens             | "Lenses"
  audio            | "Audio"
  lighting         | "Lighting"
  tools            | "Tool kits"
  other            | "Other"
}

pub type ItemName = Text
  where not it.is_blank() and it.char_count() <= 80, "Enter a name of up to 80 characters."

// The code on an item's sticker, which tells two of the same model apart.
pub type Tag = Text
  where not it.is_blank() and it.char_count() <= 20, "Enter a tag of up to 20 characters."

pub type Description = Text where it.char_count() <= 500, "Keep this to 500 characters."

pub data ItemDetails {
  name: ItemName,
  tag: Tag,
  category: Category = :camera,
  description: Description = "",
  price: Price,
  daily_fee: DailyFee = 2,
}

pub ItemDetails is fields.Fields

pub fn ItemDetails.title(self) -> Text { "{@name} ({@tag})" }

pub type Whereabouts = on_shelf | out(due: Day) | held(until: Day)

pub data ModelCopy { item: ItemDetails, whereabouts: Whereabouts }

// A model as a student sees it, without its retired copies. An ungrouped item has no `model_name`.
pub data Lineup { model_name: Text?, copies: List<ModelCopy> } where not copies.is_empty()

pub fn Lineup.name(self) -> Text { @model_name else @copies[0].item.name }

// What a button calls it.
pub fn Lineup.short_name(self) -> Text { @model_name else @copies[0].item.tag }

pub fn Lineup.soonest_due(self) -> Day? {
  @copies.filter_map(it => if it.whereabouts is :out(due) { some(due) } else { none }).min()
}

// Where the copy is that someone could hope to get first.
pub fn Lineup.whereabouts(self) -> Whereabouts {
  if @copies.any(it => it.whereabouts is :on_shelf) { return :on_shelf }
  if @soonest_due() is some(due) { return :out(due) }
  last_days = @copies.filter_map(it => if it.whereabouts is :held(day) { some(day) } else { none })
  :held(last_days.min() else panic("a copy is on the shelf, out or held"))
}
