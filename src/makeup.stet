// Traces a lot back to its deliveries. Mixing is taken to be even, so any part of a lot has the
// same makeup, by dry weight, as the whole.
part proofs/makeup

import decimal
import ./drying { Milligrams }
import ./sheet { Sheet, Source }

pub data Makeup {
  // Every delivery that reached the lot is here, even if its part is less than a milligram.
  by_delivery: Map<Size, Milligrams> = Map(),
  // What lots gained between filling and weighing, which no delivery is credited with.
  unexplained: Milligrams = 0,
}

// Divides some of a lot's dry weight among the deliveries that it came from.
pub fn of_part(depot: Sheet, lot: Size, dry: Milligrams) -> Makeup {
  require lot < depot.lots.size
  proved require dry <= drying.exact_dry_held(depot, lot)

  claim is_makeup(depot, lot, dry, result)

  var by_delivery = Map<Size, Milligrams>(), unexplained: Milligrams = 0
  var pending = Map<Size, Milligrams>.of_pairs([(lot, dry)])
  spec var trail = Trail { splits: depot.lots.map(_ => no_split()) }

  // Taking the deepest lot first means that each is divided once, however many routes lead to it.
  while pending.keys().max_by(at => depot.lots[at].depth) is some(deepest) {
    invariant pending.values().sum() + by_delivery.values().sum() + unexplained == dry
    invariant is_partway(depot, lot, dry, trail, pending, by_delivery)

    spec (pending_before, credited_before) = (pending, by_delivery)
    amount = pending.swap_remove(deepest) else never
    (parts, gained) = one_stage_back(depot, deepest, amount)
    unexplained += gained
    hand_on(parts, edit pending, edit by_delivery)

    proof dividing_the_deepest(
      depot, lot, dry, trail, pending_before, credited_before, deepest, parts, pending, by_delivery,
    )
    spec trail = trail.with_split(deepest, parts)
  }

  proof nothing_pending(depot, lot, dry, trail, pending, by_delivery)
  Makeup { by_delivery, unexplained }
}

// What it takes for `traced` to be the makeup of `dry` milligrams of a lot.
pub spec fn is_makeup(depot: Sheet, lot: Size, dry: Int, traced: Makeup) -> Bool {
  // **No weight is dropped or counted twice on the way back.**
  traced.by_delivery.values().sum() + traced.unexplained == dry
    // **It lists just the deliveries that are in the lot,** and none with more than it brought.
    and (every at: Size {
      traced.by_delivery.has(at) == depot.contains(:lot(lot), :delivery(at))
    })
    and (every at, part in traced.by_delivery { part <= brought(depot, at) })
    // **Each delivery has what reaches it** when every lot on the way is divided evenly.
    and any trail: Trail { is_trail(depot, lot, dry, trail, traced.by_delivery) }
}

spec fn brought(depot: Sheet, at: Size) -> Int {
  delivery = depot.deliveries.get(at) else return 0
  if delivery.is_struck_out { return 0 }
  delivery.weighing.weight.units * drying.dry_per_unit(delivery.weighing.moisture)
}

// How each lot on the sheet was divided, or none for one that the tracing didn't reach.
spec data Trail { splits: List<Parts?> }

spec fn Trail.handed_to(self, source: Source) -> Int {
  @splits.sum(split => split?.get(source) else 0)
}

// What there is to divide in a lot, when `dry` milligrams of `top` are traced.
spec fn Trail.reaching(self, top: Size, dry: Int, lot: Size) -> Int {
  (if lot == top { dry } else { 0 }) + @handed_to(:lot(lot))
}

spec fn is_trail(
  depot: Sheet,
  top: Size,
  dry: Int,
  trail: Trail,
  credited: Map<Size, Milligrams>,
) -> Bool {
  trail.splits.size == depot.lots.size
    and (every lot in 0..depot.lots.size {
      if trail.splits[lot] is some(parts) {
        is_even_split(depot, lot, trail.reaching(top, dry, lot), parts)
      } else {
        trail.reaching(top, dry, lot) == 0
      }
    })
    and every at: Size { (credited.get(at) else 0) == trail.handed_to(:delivery(at)) }
}

// Adds each part to what its lot or its delivery has so far.
fn hand_on(parts: Parts, edit lots: Map<Size, Milligrams>, edit deliveries: Map<Size, Milligrams>) {
  claim lots.values().sum() + deliveries.values().sum()
    == old (lots.values().sum() + deliveries.values().sum()) + parts.values().sum()
  claim every at: Size {
    lots.get(at) == plus((old lots).get(at), parts.get(:lot(at)))
  }

  claim every at: Size {
    deliveries.get(at) == plus((old deliveries).get(at), parts.get(:delivery(at)))
  }

  for source, part in parts {
    invariant lots.values().sum()
        + deliveries.values().sum()
        + _rest.entry_list().sum(left => left.value)
      == old (lots.values().sum() + deliveries.values().sum()) + parts.values().sum()
    invariant every at: Size {
      lots.get(at)
        == plus((old lots).get(at), if _rest.has(:lot(at)) { none } else { parts.get(:lot(at)) })
    }

    invariant every at: Size {
      deliveries.get(at) == plus(
        (old deliveries).get(at),
        if _rest.has(:delivery(at)) { none } else { parts.get(:delivery(at)) },
      )
    }

    match source {
      :delivery(at) => deliveries.get_or_insert(at, 0) += part
      :lot(at) => lots.get_or_insert(at, 0) += part
    }
  }
}

spec fn plus(had: Int?, part: Int?) -> Int? {
  if part is some(more) { (had else 0) + more } else { had }
}

// The makeup of a lot as it was weighed, or of what it has taken in if it's still filling.
pub fn of_lot(depot: Sheet, lot: Size) -> Makeup {
  claim if depot.lots[lot].draws.is_empty() {
    result.by_delivery.is_empty() and result.unexplained == 0
  } else {
    is_makeup(depot, lot, drying.exact_dry_held(depot, lot), result)
  }

  if depot.lots[lot].draws.is_empty() { return Makeup {} }
  of_part(depot, lot, drying.dry_held(depot, lot))
}

// The makeup of what was sent away, which leaves out what other lots took first.
pub fn of_dispatch(depot: Sheet, lot: Size) -> Makeup? {
  claim (result is not none) == (depot.lots[lot].stage is :dispatched(_, _))
  claim if result is some(sent) { is_makeup(depot, lot, dry_sent(depot, lot), sent) }

  of_part(depot, lot, drying.dry_draw(depot, :lot(lot), try depot.dispatched_weight(lot)))
}

pub spec fn dry_sent(depot: Sheet, lot: Size) -> Int {
  combined = depot.lots.sum(taker => taker.kg_from(:lot(lot)))
  drying.exact_dry_held(depot, lot) - combined.units * drying.dryness(depot, :lot(lot))
}

// What each of a lot's own sources gets of some dry weight.
type Parts = Map<Source, Milligrams>

// Divides an amount among a lot's own sources, and returns their parts and the part that it gained.
// A loss makes every part smaller, but a gain makes none larger.
fn one_stage_back(depot: Sheet, lot: Size, amount: Milligrams) -> (Parts, Milligrams) {
  require lot < depot.lots.size

  claim result.0.values().sum() + result.1 == amount
  claim is_even_split(depot, lot, amount, result.0)

  // No source gets more than it put in, however much the lot gained.
  claim if amount <= drying.exact_dry_held(depot, lot) { is_within_draws(depot, lot, result.0) }

  draws = depot.lots[lot].draws_in_order()
  var weights: List<Int> = draws.map(((source, weight)) => drying.dry_draw(depot, source, weight))

  // The order of the draws makes no difference to their total.
  prove weights.sum() == drying.exact_dry_in(depot, lot) by {
    prove weights.sum() == draws.sum(draw => drying.exact_dry(depot, draw.0, draw.1))
    permutation_sum(
      draws,
      depot.lots[lot].draws.entry_list().map(draw => (draw.key, draw.value)),
      draw => drying.exact_dry(depot, draw.0, draw.1),
    )
  }

  weights.push(max(drying.dry_held(depot, lot) - weights.sum(), 0))

  shares = decimal.split_by_weights(amount, weights) else panic("a lot that's traced isn't empty")

  // The shares are fair to each draw, and to the gain.
  spec gain = max(drying.exact_gain(depot, lot), 0)
  spec whole = drying.exact_dry_in(depot, lot) + gain
  prove weights.sum() == whole and weights[draws.size] == gain
  prove every i in 0..weights.size { is_proportional(shares[i], amount, weights[i], whole) }
  prove every i, draw in draws { weights[i] == drying.exact_dry(depot, draw.0, draw.1) }

  var parts = Parts()
  for at, (source, _) in draws {
    invariant parts.values().sum() == shares[..at].sum()
    invariant every i in 0..at { parts.get(draws[i].0) == shares[i] }
    invariant every key, _ in parts {
      any i in 0..at { draws[i].0 == key }
    }

    parts[source] = shares[at]
  }

  prove amount - parts.values().sum() == shares[draws.size]
  proof even_split_is_within_draws(depot, lot, amount, parts)
  (parts, shares[draws.size])
}

// Each of the lot's sources has a part in proportion to the dry weight that it put in, and nothing
// else has one. What's left over is in proportion to the lot's gain, if it had any.
spec fn is_even_split(depot: Sheet, lot: Size, amount: Int, parts: Parts) -> Bool {
  taker = depot.lots.get(lot) else return false
  gain = max(drying.exact_gain(depot, lot), 0)
  whole = drying.exact_dry_in(depot, lot) + gain
  (every source, _ in parts { taker.draws.has(source) })
    and (every source, weight in taker.draws {
      parts.get(source) is some(part)
        and is_proportional(part, amount, drying.exact_dry(depot, source, weight), whole)
    })
    and is_proportional(amount - parts.values().sum(), amount, gain, whole)
}

// `part` is less than a milligram from `amount * weight / whole`.
spec fn is_proportional(part: Int, amount: Int, weight: Int, whole: Int) -> Bool {
  -whole < part * whole - amount * weight < whole
}

spec fn is_within_draws(depot: Sheet, lot: Size, parts: Parts) -> Bool {
  taker = depot.lots.get(lot) else return false
  every source, part in parts {
    part <= drying.exact_dry(depot, source, taker.kg_from(source))
  }
}
