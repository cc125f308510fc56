// A hold and a place in line, as a screen shows them. What's saved is `Hold`, in src/state.stet.
import ./days { Day }
import ./equipment { ItemDetails }

// A copy that's set aside for someone, through the day `until`.
pub data HeldCopy { item_id: Text, item: ItemDetails, until: Day }

// The front of the line is number 1. `held` is the copy that's ready for whoever has this place.
pub data Place { number: Int, held: HeldCopy? }
