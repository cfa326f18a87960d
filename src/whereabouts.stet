// Where one farmer's cocoa went, by dry weight.
import ./amounts { Kg }
import ./drying { Milligrams }
import ./makeup
import ./names
import ./positions
import ./sheet { Sheet, Source }

pub data Whereabouts {
  // Her deliveries that aren't struck out.
  deliveries: List<Size>,
  // Each dispatched lot with any of her cocoa, in order, and her weight as its papers have it.
  dispatched: List<(Size, Milligrams)>,
  at_depot: Milligrams,
  lost: Milligrams,
}

// The three parts are each worked out, since taking one as what's left over would make it show the
// rounding of the others, as a loss where there was none.
pub fn of_farmer(depot: Sheet, key: Str) -> Whereabouts {
  is_hers = depot.deliveries.map(
    delivery => not delivery.is_struck_out and names.key(delivery.farmer) == key
  )
  deliveries = positions.matching(is_hers, hers => hers)
  (held, lost) = follow(depot, deliveries)

  var at_depot: Milligrams = 0
  for source, dry in held {
    is_filling = depot.weighing(source) is none
    at_depot += if is_filling { dry } else { part_of(depot, source, dry, depot.left_in(source)) }
  }

  dispatched = depot.lot_positions().filter(lot => held.has(:lot(lot))).filter_map(lot => {
    var dry: Milligrams = 0
    for at, part in (try makeup.of_dispatch(depot, lot)).by_delivery {
      if is_hers[at] { dry += part }
    }

    (lot, dry)
  })

  Whereabouts { deliveries, dispatched, at_depot, lost }
}

// Returns how much of these deliveries was in each source that they reached, before it gave any
// away, and their part of all the unexplained losses. A gain adds nothing to them.
fn follow(depot: Sheet, deliveries: [Size]) -> (Map<Source, Milligrams>, Milligrams) {
  var held = Map<Source, Milligrams>(), lost: Milligrams = 0
  for at in deliveries {
    weighing = depot.deliveries[at].weighing
    held[:delivery(at)] = drying.dry_weight(weighing.weight, weighing.moisture)
  }

  for lot in depot.mixing_order() {
    parts = depot.lots[lot].draws.filter_map(
      (source, weight) => part_of(depot, source, try held.get(source), weight)
    )
    if parts.is_empty() { continue }
    dry_in = drying.dry_taken_in(depot, lot)
    kept = parts.sum().mul_div(min(drying.dry_held(depot, lot), dry_in), dry_in, :half_even)
      else panic("a lot with cocoa in it has a dry weight")
    held[:lot(lot)] = kept
    lost += parts.sum() - kept
  }

  (held, lost)
}

// How much of `dry`, which is mixed evenly through a source, is in some kilograms of it.
fn part_of(depot: Sheet, source: Source, dry: Milligrams, kg: Kg) -> Milligrams {
  whole = depot.weighing(source) else panic("a lot gives nothing until it has been weighed")
  dry.mul_div(kg.units, whole.weight.units, :half_even) else panic("a part is at most its whole")
}
