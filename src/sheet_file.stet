// The sheet as JSON. A file may have been edited or damaged, so what it says is entered again under
// the sheet's own rules.
import json { Json }
import ./amounts { Weight }
import ./changes
import ./sheet { Delivery, Dispatch, FormerNames, Name, Payment, Sheet, Source, Weighing }

// Deliveries and payments are numbered by their position. Each lot comes after those that it takes
// from.
data SavedSheet {
  deliveries: List<Delivery>,
  lots: List<SavedLot>,
  payments: List<Payment> = [],
  renamings: List<List<SavedName>> = [],
}

data SavedLot { number: Int, draws: List<SavedDraw>, weighing: Weighing?, dispatch: Dispatch? }
data SavedDraw { source: Text, weight: Weight }
data SavedName { delivery: Int, was: Name }

SavedSheet is Json { is_saved = true }

pub data Damaged { reason: Text }

pub fn encode(depot: Sheet) -> Text {
  lots = depot.mixing_order().map(at => {
    lot = depot.lots[at]
    SavedLot {
      number: at + 1,
      draws: lot.draws_in_order()
        .map(((source, weight)) => SavedDraw { source: "{source}", weight }),
      weighing: lot.weighing(),
      dispatch: lot.dispatch(),
    }
  })

  renamings =
    depot.renamings.map(former => former.map((at, was) => SavedName { delivery: at + 1, was }))
  json.encode(SavedSheet {
    deliveries: depot.deliveries,
    lots,
    payments: depot.payments,
    renamings,
  })
}

pub fn decode(bytes: [u8]) -> Sheet {
  saved = json.decode_saved<SavedSheet>(bytes) catch e { fail Damaged { reason: "{e}" } }
  if not saved.lots.map(lot => lot.number).sorted()
      == List.filled_by(saved.lots.size, at => at + 1) {
    fail Damaged { reason: "its lots aren't numbered from 1, each once" }
  }

  enter(saved) catch sheet.Refusal(refusal) { fail Damaged { reason: changes.explain(refusal) } }
}

fn enter(saved: SavedSheet) -> Sheet {
  var depot = Sheet.new(saved.renamings.map(former => read_names(former, saved.deliveries.size)))
  for delivery in saved.deliveries { depot.add_delivery(delivery) }
  for _ in saved.lots { depot.add_lot() }
  for lot in saved.lots {
    at = lot.number - 1
    for draw in lot.draws {
      source = read_source(depot, draw.source)
        else fail Damaged { reason: "there's no {draw.source}" }
      if depot.lots[at].draws.has(source) {
        fail Damaged { reason: "L{lot.number} lists {source} twice" }
      }

      depot.set_draw(at, source, draw.weight)
    }

    if lot.weighing is some(weighing) { depot.weigh(at, weighing) }
  }

  // These come last, since nothing can be taken from a lot once it has gone.
  for lot in saved.lots {
    dispatch = lot.dispatch else continue
    if dispatch.renamings > depot.renamings.size {
      fail Damaged { reason: "L{lot.number} was sent after a renaming that's missing" }
    }

    depot.dispatch(lot.number - 1, dispatch)
  }

  // Each is held to what was owed at the time, since a premium may have been lowered afterwards.
  for payment in saved.payments { depot.pay(payment) }
  depot
}

fn read_names(saved: [SavedName], delivery_count: Size) -> FormerNames {
  var former = FormerNames()
  for name in saved {
    number = name.delivery
    if not 1 <= number <= delivery_count { fail Damaged { reason: "there's no D{number}" } }
    former[number - 1] = name.was
  }

  former
}

// Reads a code such as D12 or L3.
fn read_source(depot: Sheet, code: Str) -> Source? {
  number = try Size.of(try code.bytes.slice(1, code.size)?.parse_digits(10))
  at = try Size.of(number - 1)
  source: Source = match code[0] {
    'D' => :delivery(at)
    'L' => :lot(at)
    else => return none
  }

  if depot.has(source) { source } else { none }
}
