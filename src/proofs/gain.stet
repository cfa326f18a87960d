// Lemmas for the claims about gain.
part of gain

// The fraction of a source that's gain, if it's rounded down at each stage.
spec fn rounded(depot: Sheet, source: Source) -> Int {
  :lot(at) = source else return 0
  lot = depot.lots.get(at) else return 0
  with_own_gain(depot, at, carried_by_first(depot, at, lot.draws.size))
}

spec fn with_own_gain(depot: Sheet, lot: Size, carried: Int) -> Int {
  mixed = dry_mixed(depot, lot)
  if mixed == 0 {
    0
  } else {
    (carried + own_gain(depot, lot) * all_parts).floor_div(mixed)
  }
}

// `carried_in` for a lot's first few draws. The prover can't follow a recursion through a `sum`.
spec fn carried_by_first(depot: Sheet, lot: Size, count: Int) -> Int {
  decreases (depot.lots.get(lot)?.depth else 0, max(count, 0))

  taker = depot.lots.get(lot) else return 0
  draw = taker.draws.entry_list().get(count - 1) else return 0
  fraction = if draw.key is :lot(at) {
    with_own_gain(depot, at, carried_by_first(depot, at, depot.lots[at].draws.size))
  } else {
    0
  }

  carried_by_first(depot, lot, count - 1) + drying.exact_dry(depot, draw.key, draw.value) * fraction
}

spec fn carried_in(depot: Sheet, lot: Size) -> Int {
  taker = depot.lots.get(lot) else return 0
  taker.draws.entry_list()
    .sum(draw => drying.exact_dry(depot, draw.key, draw.value) * rounded(depot, draw.key))
}

proof fn one_stage(depot: Sheet, lot: Size) {
  require lot < depot.lots.size

  claim rounded(depot, :lot(lot)) == with_own_gain(depot, lot, carried_in(depot, lot))

  first_draws_add_up(depot, lot, depot.lots[lot].draws.size)
}

proof fn first_draws_add_up(depot: Sheet, lot: Size, count: Size) {
  require lot < depot.lots.size and count <= depot.lots[lot].draws.size

  claim carried_by_first(depot, lot, count) == depot.lots[lot].draws.entry_list()[..count]
    .sum(draw => drying.exact_dry(depot, draw.key, draw.value) * rounded(depot, draw.key))

  if count > 0 { first_draws_add_up(depot, lot, count - 1) }
}

// A lot that gains nothing has an average of its sources' fractions.
proof fn within_its_sources(depot: Sheet, lot: Size, most: Int) {
  require lot < depot.lots.size and own_gain(depot, lot) == 0 and most >= 0
  require every source, _ in depot.lots[lot].draws { rounded(depot, source) <= most }

  claim rounded(depot, :lot(lot)) <= most

  spec draws = depot.lots[lot].draws.entry_list()
  sum_le(
    draws,
    draw => drying.exact_dry(depot, draw.key, draw.value) * rounded(depot, draw.key),
    draw => drying.exact_dry(depot, draw.key, draw.value) * most,
  )
  sum_scaled(
    draws,
    most,
    draw => drying.exact_dry(depot, draw.key, draw.value),
    draw => drying.exact_dry(depot, draw.key, draw.value) * most,
  )
  one_stage(depot, lot)
  prove carried_in(depot, lot) <= most * dry_mixed(depot, lot)
  quotient_at_most(carried_in(depot, lot), dry_mixed(depot, lot), most)
}

proof fn quotient_at_most(total: Int, divisor: Int, most: Int) {
  claim if divisor > 0 and total <= most * divisor { total.floor_div(divisor) <= most }
}

// No lot that can be weighed is so heavy that a milligram is lost in rounding.
proof fn one_rounding_is_exact(taken_in: Int, gained: Int) {
  require taken_in >= 0 and gained > 0 and taken_in + gained <= 1_000_000_000_000

  claim (101 * (gained * all_parts).floor_div(taken_in + gained) > all_parts)
    == (100 * gained > taken_in)
}

// A lot's fraction is an average of its sources' and its own gain's, so it's no further out than
// the worst of those, until it's rounded once more.
proof fn rounding_is_slight(depot: Sheet, gains: [Int], whole: Int, lot: Size) {
  require are_exact(depot, gains, whole) and lot < depot.lots.size
  decreases depot.lots[lot].depth

  claim 0 <= shortfall(depot, gains, whole, :lot(lot)) <= (depot.lots[lot].depth + 1) * whole

  spec draws = depot.lots[lot].draws.entry_list()
  spec worst = depot.lots[lot].depth * whole
  prove every draw in draws { 0 <= shortfall(depot, gains, whole, draw.key) <= worst } by {
    if draw.key is :lot(at) { rounding_is_slight(depot, gains, whole, at) }
  }

  weighted_errors(
    draws,
    draw => drying.exact_dry(depot, draw.key, draw.value),
    draw => gain_in(gains, draw.key),
    draw => rounded(depot, draw.key),
    whole,
    worst,
  )
  spec brought =
    draws.sum(draw => drying.exact_dry(depot, draw.key, draw.value) * gain_in(gains, draw.key))
  one_stage(depot, lot)
  if dry_mixed(depot, lot) > 0 {
    rounding_once_more(
      drying.exact_dry_in(depot, lot),
      own_gain(depot, lot),
      brought,
      carried_in(depot, lot),
      gains[lot],
      whole,
      worst,
    )
  }
}

proof fn weighted_errors<T: Exact>(
  items: [T],
  weight: fn(T) -> Int,
  exact: fn(T) -> Int,
  near: fn(T) -> Int,
  whole: Int,
  worst: Int,
) {
  require every item in items {
    weight(item) >= 0 and 0 <= exact(item) * all_parts - near(item) * whole <= worst
  }

  claim 0
    <= items.sum(item => weight(item) * exact(item)) * all_parts
      - items.sum(item => weight(item) * near(item)) * whole
    <= items.sum(weight) * worst

  if items.last() is some(last) {
    weighted_errors(items[..items.size - 1], weight, exact, near, whole, worst)
  }
}

proof fn rounding_once_more(
  taken_in: Int,
  gained: Int,
  brought: Int,
  carried: Int,
  exact: Int,
  whole: Int,
  worst: Int,
) {
  spec mixed = taken_in + gained

  require gained >= 0 and mixed > 0 and whole > 0 and worst >= 0
  require exact * mixed == brought + gained * whole
  require 0 <= brought * all_parts - carried * whole <= taken_in * worst

  spec near = (carried + gained * all_parts).floor_div(mixed)
  claim 0 <= exact * all_parts - near * whole <= worst + whole

  spec dropped = carried + gained * all_parts - near * mixed
  prove 0 <= dropped * whole <= mixed * whole

  // The error is what the sources brought with them, and what this division dropped.
  prove (exact * all_parts - near * whole) * mixed
    == brought * all_parts - carried * whole + dropped * whole
  prove 0 <= (exact * all_parts - near * whole) * mixed <= (worst + whole) * mixed
}

spec fn shortfall(depot: Sheet, gains: [Int], whole: Int, source: Source) -> Int {
  gain_in(gains, source) * all_parts - rounded(depot, source) * whole
}
