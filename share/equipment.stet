// What staff record about an item. A form shows the message that follows each `where`.
import fields
import ./days { Day }
import ./money { DailyFee, Price }

pub table Category | label: Str {
  camera           | "Cameras"
  lens             | "Lenses"
  audio            | "Audio"
  lighting         | "Lighting"
  tools            | "Tool kits"
  other            | "Other"
}

pub type ItemName = Text
  where not it.is_blank() and it.char_count() <= 80, "Enter a name of up to 80 characters."

// The code on an item's sticker, which tells two of the same model apart.
pub type Tag = Text
  where not it.is_blank() and it.char_count() <= 20, "Enter a tag of up to 20 characters."

pub type Description = Text where it.char_count() <= 500, "Keep this to 500 characters."

pub data ItemDetails {
  name: ItemName,
  tag: Tag,
  category: Category = :camera,
  description: Description = "",
  price: Price,
  daily_fee: DailyFee = 2,
}

pub ItemDetails is fields.Fields

pub fn ItemDetails.title(self) -> Text { "{@name} ({@tag})" }

pub const retired_refusal = "The desk no longer lends this item, so it can't be renewed."

pub type Whereabouts = on_shelf | out(due: Day) | held(until: Day)
