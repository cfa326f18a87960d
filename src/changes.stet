// Each thing that the clerk can do to the sheet, and what she's told about it.
import ./amounts { Weight, kg_text }
import ./sheet { Delivery, Refusal, Sheet, Source }

pub type Change =
  | add_delivery(Delivery)
  | add_lot
  | set_draw(lot: Size, source: Source, weight: Weight?)

pub fn Change.apply(self, edit depot: Sheet) {
  match self {
    :add_delivery(delivery) => depot.add_delivery(delivery)
    :add_lot => depot.add_lot()
    :set_draw(lot, source, weight) => depot.set_draw(lot, source, weight)
  }
}

// Says what the change did, given the sheet as it left it.
pub fn Change.describe(self, after: Sheet) -> Text {
  match self {
    :add_delivery(delivery) =>
      "D{after.deliveries.size} is {kg_text(delivery.weighing.weight)} kg from {delivery.farmer}."
    :add_lot => "L{after.lots.size} is ready to fill."
    :set_draw(lot, source, some(weight)) => "L{lot + 1} takes {kg_text(weight)} kg from {source}."
    :set_draw(lot, source, none) => "L{lot + 1} takes nothing from {source}."
  }
}

pub fn explain(refusal: Refusal) -> Text {
  match refusal {
    :too_much(source, available) => "{source} has only {kg_text(available)} kg to give."
    :already_given(source, given) => "{source} has already given {kg_text(given)} kg to lots."
    :not_weighed(lot) => "L{lot + 1} hasn't been weighed yet."
    :not_filling(lot) => "L{lot + 1} is closed. Reopen it to change what it takes."
    :empty(lot) => "L{lot + 1} has nothing in it."
  }
}
