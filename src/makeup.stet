// Traces a lot back to its deliveries. Mixing is taken to be even, so any part of a lot has the
// same makeup, by dry weight, as the whole.
import decimal
import ./drying { Milligrams }
import ./sheet { Sheet, Source }

pub data Makeup {
  // Every delivery that reached the lot is here, even if its part is less than a milligram.
  by_delivery: Map<Size, Milligrams> = Map(),
  // What lots gained between filling and weighing, which no delivery is credited with.
  unexplained: Milligrams = 0,
}

// Divides some of a lot's dry weight among the deliveries that it came from.
pub fn of_part(depot: Sheet, lot: Size, dry: Milligrams) -> Makeup {
  // **No weight is dropped or counted twice on the way back.**
  claim result.by_delivery.values().sum() + result.unexplained == dry

  var by_delivery = Map<Size, Milligrams>(), unexplained: Milligrams = 0
  var pending = Map<Size, Milligrams>.of_pairs([(lot, dry)])

  // Taking the deepest lot first means that each is divided once, however many routes lead to it.
  while pending.keys().max_by(at => depot.lots[at].depth) is some(deepest) {
    invariant pending.values().sum() + by_delivery.values().sum() + unexplained == dry

    amount = pending.swap_remove(deepest) else never
    (parts, gained) = one_stage_back(depot, deepest, amount)
    unexplained += gained
    for done, (source, part) in parts {
      invariant pending.values().sum()
          + by_delivery.values().sum()
          + unexplained
          + parts[done..].sum(each_part => each_part.1)
        == dry

      match source {
        :delivery(at) => by_delivery.get_or_insert(at, 0) += part
        :lot(at) => pending.get_or_insert(at, 0) += part
      }
    }
  }

  Makeup { by_delivery, unexplained }
}

// The makeup of a lot as it was weighed, or of what it has taken in if it's still filling.
pub fn of_lot(depot: Sheet, lot: Size) -> Makeup {
  if depot.lots[lot].draws.is_empty() { return Makeup {} }
  of_part(depot, lot, drying.dry_held(depot, lot))
}

// The makeup of what was sent away, which leaves out what other lots took first.
pub fn of_dispatch(depot: Sheet, lot: Size) -> Makeup? {
  of_part(depot, lot, drying.dry_draw(depot, :lot(lot), try depot.dispatched_weight(lot)))
}

// Divides an amount among a lot's own sources, and returns their parts and the part that it gained.
// A loss makes every part smaller, but a gain makes none larger.
fn one_stage_back(
  depot: Sheet,
  lot: Size,
  amount: Milligrams,
) -> (List<(Source, Milligrams)>, Milligrams) {
  claim result.0.sum(part => part.1) + result.1 == amount

  draws = depot.lots[lot].draws_in_order()
  var weights: List<Int> = draws.map(((source, weight)) => drying.dry_draw(depot, source, weight))
  weights.push(max(drying.dry_held(depot, lot) - weights.sum(), 0))

  shares = decimal.split_by_weights(amount, weights) else panic("a lot that's traced isn't empty")
  var parts = List<(Source, Milligrams)>()
  for at, (source, _) in draws {
    invariant parts.sum(part => part.1) == shares[..at].sum()

    parts.push((source, shares[at]))
  }

  (parts, shares[draws.size])
}
