// How much of each lot is cocoa from nowhere, through all of its stages. Mixing is even, so that's
// one fraction of the lot's dry weight, which is the same in any part of it and after any loss. It
// follows from the fractions of the lot's own sources, with no need to trace each delivery.
part proofs/gain

import ./drying { tolerance_percent }
import ./sheet { Sheet, Source }

// A fraction is so many parts of this. It's a multiple of 101, so that the limit is a whole number.
const all_parts = 1_010_000_000_000_000_000

type Fraction = Int where it >= 0

// Says of each lot whether the gain that's traced to it is more than 1% of the dry weight that's
// traced to its deliveries.
pub fn over_the_limit(depot: Sheet) -> List<Bool> {
  claim result.size == depot.lots.size
  claim every lot in 0..depot.lots.size { result[lot] == is_too_much(depot, lot) }

  var fractions = List<Fraction>.filled(depot.lots.size, 0)
  order = depot.mixing_order()
  for done, lot in order {
    invariant every earlier in order[..done] { fractions[earlier] == rounded(depot, :lot(earlier)) }

    // A lot's own sources are less deep, and so have had their turn.
    prove every source, _ in depot.lots[lot].draws {
      if source is :lot(at) { order[..done].has(at) }
    } by {
      if source is :lot(at) {
        prove order.has(at) and depot.lots[at].depth < depot.lots[lot].depth
      }
    }

    fractions[lot] = fraction_of(depot, fractions, lot)
  }

  fractions.map(gain => gain > all_parts / (100 + tolerance_percent) * tolerance_percent)
}

// Rounds down, so that exactly 1% always passes.
fn fraction_of(depot: Sheet, fractions: [Fraction], lot: Size) -> Fraction {
  require fractions.size == depot.lots.size and lot < depot.lots.size
  proved require every source, _ in depot.lots[lot].draws {
    if source is :lot(at) { fractions[at] == rounded(depot, source) }
  }

  claim result == rounded(depot, :lot(lot))

  var carried: i128 = 0
  draws = depot.lots[lot].draws
  for source, weight in draws {
    invariant carried >= 0
      and carried + _rest.entry_list()
          .sum(draw => drying.exact_dry(depot, draw.key, draw.value) * rounded(depot, draw.key))
        == carried_in(depot, lot)

    if source is :lot(at) {
      carried += i128(drying.dry_draw(depot, source, weight)) * fractions[at]
    }
  }

  proof one_stage(depot, lot)
  taken_in = drying.dry_taken_in(depot, lot)
  mixed = max(drying.dry_held(depot, lot), taken_in)
  if mixed == 0 { return 0 }
  Int((carried + i128(mixed - taken_in) * all_parts) / mixed)
}

// The rule as the code applies it. The three proofs below say what that comes to.
pub spec fn is_too_much(depot: Sheet, lot: Size) -> Bool {
  gain = rounded(depot, :lot(lot))
  100 * gain > all_parts - gain
}

// `gains[lot] / whole` is the fraction of each lot that's gain, with no rounding at all. A lot has
// what each source brings with it, and whatever it weighs out above what went in.
pub spec fn are_exact(depot: Sheet, gains: [Int], whole: Int) -> Bool {
  whole > 0 and gains.size == depot.lots.size and every at, lot in depot.lots {
    brought = lot.draws.entry_list()
      .sum(draw => drying.exact_dry(depot, draw.key, draw.value) * gain_in(gains, draw.key))
    if dry_mixed(depot, at) == 0 {
      gains[at] == 0
    } else {
      gains[at] * dry_mixed(depot, at) == brought + own_gain(depot, at) * whole
    }
  }
}

spec fn gain_in(gains: [Int], source: Source) -> Int {
  if source is :lot(at) { gains.get(at) else 0 } else { 0 }
}

spec fn own_gain(depot: Sheet, lot: Size) -> Int { max(drying.exact_gain(depot, lot), 0) }

spec fn dry_mixed(depot: Sheet, lot: Size) -> Int {
  drying.exact_dry_in(depot, lot) + own_gain(depot, lot)
}

// **Up to 1% always passes, and more doesn't,** but for one part in 10^18 of the lot's dry weight
// for each stage. In the heaviest lot, that's a gram after a billion stages.
pub proof fn follows_the_exact_gain(depot: Sheet, gains: [Int], whole: Int, lot: Size) {
  require are_exact(depot, gains, whole) and lot < depot.lots.size

  // This is how far the gain is above its limit, in percent of the lot, times `whole`.
  spec excess = 100 * gains[lot] - (whole - gains[lot])
  claim if is_too_much(depot, lot) {
    excess > 0
  } else {
    excess * 10_000_000_000_000_000 <= (depot.lots[lot].depth + 1) * whole
  }

  rounding_is_slight(depot, gains, whole, lot)
}

// **Rounding never decides for a lot that's made of deliveries alone.**
pub proof fn is_exact_for_deliveries(depot: Sheet, lot: Size) {
  require lot < depot.lots.size
  require every source, _ in depot.lots[lot].draws { source is :delivery(_) }

  claim is_too_much(depot, lot)
    == (100 * drying.exact_gain(depot, lot) > drying.exact_dry_in(depot, lot))

  one_stage(depot, lot)
  prove carried_in(depot, lot) == 0
  if own_gain(depot, lot) > 0 {
    one_rounding_is_exact(drying.exact_dry_in(depot, lot), own_gain(depot, lot))
  }
}

// **Only a lot's own gain can take it over the limit,** however its sources are split and mixed.
pub proof fn mixing_alone_adds_nothing(depot: Sheet, lot: Size) {
  require lot < depot.lots.size and drying.exact_gain(depot, lot) <= 0
  require every source, _ in depot.lots[lot].draws {
    if source is :lot(at) { not is_too_much(depot, at) }
  }

  claim not is_too_much(depot, lot)

  within_its_sources(depot, lot, all_parts / 101)
}
