// Where each model's copies are, and whether its line is covered. A Stock only has the tables that
// name nobody, so nothing that's worked out from one can give a person away.
part stock_proofs

import ../share/calendar { Calendar }
import ../share/days { Day }
import ../share/equipment { Lineup, ModelCopy, Whereabouts }
import ../share/holds { HeldCopy, Place }
import ./loan { Loan, next_to_recall }
import ./state { Hold, Items, Loans, Recalls }

pub data Stock {
  calendar: read Calendar,
  items: read Items,
  loans: read Loans,
  recalls: read Recalls,
}

// ## Copies

pub fn Stock.models_in_service(self) -> List<Text> {
  items = @items.all().to_list().filter(((_, item)) => not item.is_retired)
  Set.of(items.map(((id, item)) => item.model_id(id))).keys()
}

pub fn Stock.copies_in_service(self, model_id: Str) -> List<Text> {
  claim every id: Text {
    result.has(id)
      == (@items.row(id) is some(item) and not item.is_retired and item.model_id(id) == model_id)
  }

  claim is_permutation(result, @ids_in_service(model_id))

  @items.all_with_key(it => it.in_service, model_id).keys()
}

pub fn Stock.whereabouts(self, item_id: Str) -> Whereabouts {
  if @loans.find(it => it.out, item_id) is some((_, current)) { return :out(current.due) }
  (_, recall) = @recalls.find(it => it.held, item_id) else return :on_shelf
  :held(recall.hold?.until else panic("only a recall with a hold is in that index"))
}

// The id of one of the model's copies that's on the shelf.
pub fn Stock.spare_copy(self, model_id: Str) -> Text? {
  @copies_in_service(model_id).first_where(id => @whereabouts(id) is :on_shelf)
}

// The model has to have a copy in service.
pub fn Stock.lineup(self, model_id: Str) -> Lineup {
  items = @items.all_with_key(it => it.in_service, model_id).to_list()
  copies = items.map(((id, it)) => ModelCopy { item: it.details, whereabouts: @whereabouts(id) })
  Lineup { model_name: items[0].1.model?.name, copies }
}

// The open loans of a model's copies, apart from any that are retired, with their ids.
pub fn Stock.open_loans_of(self, model_id: Str) -> List<(Text, Loan)> {
  claim every pair in result { @is_open_loan_of(model_id, pair.0, pair.1) }
  claim every id: Text {
    if @loans.row(id) is some(saved) and @is_open_loan_of(model_id, id, saved) {
      result.has((id, saved))
    }
  }

  @copies_in_service(model_id).filter_map(id => @open_loan_of(id))
}

fn Stock.open_loan_of(self, item_id: Str) -> (Text, Loan)? {
  claim if result is some((id, saved)) {
    identical(@loans.row(id), some(saved)) and saved.is_out() and saved.item_id == item_id
  }

  claim every id: Text {
    if @loans.row(id) is some(saved) and saved.is_out() and saved.item_id == item_id {
      identical(result, some((id, saved)))
    }
  }

  @loans.find(it => it.out, item_id)
}

// ## Places in line

// The copy that's held for a recall, if it has one.
pub fn Stock.held_copy(self, recall_id: Str) -> HeldCopy? {
  Hold { item_id, until } = try @recalls.get(recall_id)?.hold
  item = @items.get(item_id) else panic("an item is never deleted")
  HeldCopy { item_id, item: item.details, until }
}

pub fn Stock.place_of(self, recall_id: Str) -> Place {
  line = @recalls.all_with_key(it => it.model, @model_recalled(recall_id)).keys()
  ahead = line.find(recall_id) else panic("a recall is in its line")
  Place { number: ahead + 1, held: @held_copy(recall_id) }
}

// The places of one person's recalls, under their models' ids.
pub fn Stock.places_by_model(self, recall_ids: [Text]) -> Map<Text, Place> {
  Map.of(recall_ids, id => (@model_recalled(id), @place_of(id)))
}

pub fn Stock.model_recalled(self, recall_id: Str) -> Text {
  @recalls.get(recall_id)?.model_id else panic("a recall's id is checked before it's used")
}

// ## Cover

// The ids of the models that have a line.
pub fn Stock.models_in_demand(self) -> List<Text> {
  claim every model_id: Text {
    result.has(model_id) or @recalls.rows_with(it => it.waiting, model_id).is_empty()
  }

  model_ids = Set.of(@recalls.all().values().map(it => copy it.model_id)).keys()
  prove every id: Text {
    if @recalls.row(id) is some(recall) { model_ids.has(recall.model_id) }
  }

  prove every model_id: Text {
    every _ in @recalls.rows_with(it => it.waiting, model_id).keys() { model_ids.has(model_id) }
  }

  model_ids
}

// The ids of the recalls that have no hold, oldest first.
pub fn Stock.waiting_for(self, model_id: Str) -> List<Text> {
  claim every id: Text {
    result.has(id)
      == (@recalls.row(id) is some(recall) and recall.model_id == model_id and recall.hold is none)
  }

  claim result.size == @recalls.rows_with(it => it.waiting, Text(model_id)).size()

  @recalls.all_with_key(it => it.waiting, model_id).keys()
}

// How many people without a hold the model's recalled loans can serve.
pub fn Stock.cover(self, model_id: Str, today: Day) -> Int {
  claim result == @copies_in_service(model_id).count(id => has_covering_loan(@loans, id, today))
  claim result == @ids_in_service(model_id).count(id => has_covering_loan(@loans, id, today))

  @copies_in_service(model_id).count(id => @is_on_its_way(id, today))
}

fn Stock.is_on_its_way(self, item_id: Str, today: Day) -> Bool {
  claim result == has_covering_loan(@loans, item_id, today)

  (_, current) = @loans.find(it => it.out, item_id) else return false
  current.recalled_on is not none and current.due >= today
}

// The recall of the first person whom no loan covers. It's none if the line is covered.
pub fn Stock.first_uncovered(self, model_id: Str, today: Day) -> Text? {
  claim (result is none) == (@waiting_for(model_id).size <= @cover(model_id, today))
  claim if result is some(id) { @recalls.row(id)?.model_id == model_id }

  waiting = @waiting_for(model_id)
  if waiting.is_empty() { none } else { waiting.get(@cover(model_id, today)) }
}

// The loan to recall, with its id, if the line wouldn't be covered once that many more had joined.
pub fn Stock.loan_to_recall(self, model_id: Str, joining: Size, today: Day) -> (Text, Loan)? {
  claim if result is some((id, chosen)) {
    @is_open_loan_of(model_id, id, chosen)
      and chosen.recalled_on is none
      and @cover(model_id, today) < @waiting_for(model_id).size + joining
  }

  claim if result is not none { @shortfall(model_id, today) + joining > 0 }
  claim if @is_stalled(model_id, today) { result is some((_, chosen)) and chosen.due >= today }

  if @cover(model_id, today) >= @waiting_for(model_id).size + joining { return none }
  next_to_recall(@open_loans_of(model_id), @calendar, today)
}

// This is for rules.stet. Any such copy can serve anyone in line, so they can be matched if there
// are enough of them.
pub fn Stock.is_covered_without(self, model_id: Str, item_id: Str, today: Day) -> Bool {
  spec copies = @copies_in_service(model_id)
  claim result
    == (@waiting_for(model_id).size
      <= copies.count(id => id != item_id and has_covering_loan(@loans, id, today)))

  claim if copies.has(item_id) and has_covering_loan(@loans, item_id, today) {
    result == (@shortfall(model_id, today) < 0)
  }

  proof counts_once(@loans, copies, item_id, today)
  others = @copies_in_service(model_id).count(id => id != item_id and @is_on_its_way(id, today))
  @waiting_for(model_id).size <= others
}
