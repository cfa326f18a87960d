// Lemmas for the claims about tracing.
part of makeup

proof fn even_split_is_within_draws(depot: Sheet, lot: Size, amount: Int, parts: Parts) {
  require is_even_split(depot, lot, amount, parts)

  claim if amount <= drying.exact_dry_held(depot, lot) { is_within_draws(depot, lot, parts) }

  spec whole = drying.exact_dry_in(depot, lot) + max(drying.exact_gain(depot, lot), 0)
  if amount <= whole {
    prove every source, part in parts {
      part <= drying.exact_dry(depot, source, depot.lots[lot].kg_from(source))
    } by {
      rounding_stays_within(
        part,
        amount,
        drying.exact_dry(depot, source, depot.lots[lot].kg_from(source)),
        whole,
      )
    }
  }
}

proof fn rounding_stays_within(part: Int, amount: Int, weight: Int, whole: Int) {
  require is_proportional(part, amount, weight, whole) and amount <= whole and weight >= 0

  claim part <= weight
}

spec fn no_split() -> Parts? { none }

spec fn Trail.with_split(self, lot: Size, parts: Parts) -> Trail {
  if lot < @splits.size { Trail { splits: @splits.with_item_at(lot, some(parts)) } } else { self }
}

spec fn Trail.is_divided(self, lot: Size) -> Bool {
  lot < @splits.size and @splits[lot] is not none
}

// What `of_part` knows each time around its loop.
spec fn is_partway(
  depot: Sheet,
  top: Size,
  dry: Int,
  trail: Trail,
  pending: Map<Size, Milligrams>,
  credited: Map<Size, Milligrams>,
) -> Bool {
  trail.splits.size == depot.lots.size
    and top < depot.lots.size
    and is_deepest_first(depot, trail, pending)
    and (every lot, _ in pending { depot.lots[lot].depth <= depot.lots[top].depth })
    and trail.reaching(top, dry, top) <= drying.exact_dry_held(depot, top)
    and stays_within_draws(depot, trail)
    and has_amounts(depot, top, dry, trail, pending, credited)
    and has_only_contents(depot, top, trail, pending, credited)
    and misses_nothing(depot, top, trail, pending, credited)
}

spec fn is_deepest_first(depot: Sheet, trail: Trail, pending: Map<Size, Milligrams>) -> Bool {
  every next, _ in pending {
    next < depot.lots.size and not trail.is_divided(next) and every lot in 0..depot.lots.size {
      if trail.is_divided(lot) { depot.lots[next].depth <= depot.lots[lot].depth }
    }
  }
}

spec fn stays_within_draws(depot: Sheet, trail: Trail) -> Bool {
  every lot in 0..trail.splits.size {
    if trail.splits[lot] is some(parts) { is_within_draws(depot, lot, parts) }
  }
}

spec fn has_amounts(
  depot: Sheet,
  top: Size,
  dry: Int,
  trail: Trail,
  pending: Map<Size, Milligrams>,
  credited: Map<Size, Milligrams>,
) -> Bool {
  (every lot in 0..trail.splits.size {
    if trail.splits[lot] is some(parts) {
      is_even_split(depot, lot, trail.reaching(top, dry, lot), parts)
    } else {
      trail.reaching(top, dry, lot) == (pending.get(lot) else 0)
    }
  }) and every at: Size { (credited.get(at) else 0) == trail.handed_to(:delivery(at)) }
}

spec fn is_reached(
  trail: Trail,
  pending: Map<Size, Milligrams>,
  credited: Map<Size, Milligrams>,
  source: Source,
) -> Bool {
  match source {
    :delivery(at) => credited.has(at)
    :lot(at) => pending.has(at) or trail.is_divided(at)
  }
}

spec fn has_only_contents(
  depot: Sheet,
  top: Size,
  trail: Trail,
  pending: Map<Size, Milligrams>,
  credited: Map<Size, Milligrams>,
) -> Bool {
  every source: Source {
    if is_reached(trail, pending, credited, source) { depot.contains(:lot(top), source) }
  }
}

spec fn misses_nothing(
  depot: Sheet,
  top: Size,
  trail: Trail,
  pending: Map<Size, Milligrams>,
  credited: Map<Size, Milligrams>,
) -> Bool {
  is_reached(trail, pending, credited, :lot(top)) and every lot in 0..depot.lots.size {
    if trail.is_divided(lot) {
      every source, _ in depot.lots[lot].draws { is_reached(trail, pending, credited, source) }
    }
  }
}

// Dividing the deepest pending lot, and handing its parts on, keeps all of that true.
proof fn dividing_the_deepest(
  depot: Sheet,
  top: Size,
  dry: Int,
  trail: Trail,
  pending: Map<Size, Milligrams>,
  credited: Map<Size, Milligrams>,
  deepest: Size,
  parts: Parts,
  next_pending: Map<Size, Milligrams>,
  next_credited: Map<Size, Milligrams>,
) {
  require is_partway(depot, top, dry, trail, pending, credited)
  require pending.has(deepest) and deepest < depot.lots.size
  require every lot, _ in pending { depot.lots[lot].depth <= depot.lots[deepest].depth }
  require is_even_split(depot, deepest, pending.get(deepest) else 0, parts)
  require every at: Size {
    next_pending.get(at)
      == plus(if at == deepest { none } else { pending.get(at) }, parts.get(:lot(at)))
  }

  require every at: Size {
    next_credited.get(at) == plus(credited.get(at), parts.get(:delivery(at)))
  }

  claim is_partway(depot, top, dry, trail.with_split(deepest, parts), next_pending, next_credited)

  spec next = trail.with_split(deepest, parts)
  prove every lot: Size {
    next.is_divided(lot) == (trail.is_divided(lot) or lot == deepest)
  }

  prove every lot: Size {
    if parts.has(:lot(lot)) {
      lot < depot.lots.size
        and depot.lots[lot].depth < depot.lots[deepest].depth
        and not next.is_divided(lot)
    }
  }

  prove every source: Source {
    next.handed_to(source) == trail.handed_to(source) + (parts.get(source) else 0)
  }

  prove every source: Source {
    is_reached(next, next_pending, next_credited, source)
      == (is_reached(trail, pending, credited, source) or parts.has(source))
  }

  prove is_deepest_first(depot, next, next_pending)
  handed_at_most_held(depot, trail, :lot(deepest))
  prove (pending.get(deepest) else 0) == trail.reaching(top, dry, deepest)
  even_split_is_within_draws(depot, deepest, pending.get(deepest) else 0, parts)
  prove has_amounts(depot, top, dry, next, next_pending, next_credited)
  prove every source, _ in parts { depot.contains(:lot(top), source) } by {
    contains_its_sources(depot, :lot(top), deepest, source)
  }

  prove misses_nothing(depot, top, next, next_pending, next_credited)
}

// This is less for a lot's sources than for the lot, so a recursion on them ends.
spec fn height(depot: Sheet, source: Source) -> Int {
  if source is :lot(at) and at < depot.lots.size { depot.lots[at].depth + 1 } else { 0 }
}

proof fn contains_its_sources(depot: Sheet, whole: Source, lot: Size, source: Source) {
  require lot < depot.lots.size and depot.lots[lot].draws.has(source)
  decreases height(depot, whole)

  claim if depot.contains(whole, :lot(lot)) { depot.contains(whole, source) }

  if whole is :lot(at) and at < depot.lots.size {
    prove every inner, _ in depot.lots[at].draws {
      if depot.contains(inner, :lot(lot)) { depot.contains(inner, source) }
    } by {
      contains_its_sources(depot, inner, lot, source)
    }
  }
}

proof fn nothing_pending(
  depot: Sheet,
  top: Size,
  dry: Int,
  trail: Trail,
  pending: Map<Size, Milligrams>,
  credited: Map<Size, Milligrams>,
) {
  require is_partway(depot, top, dry, trail, pending, credited) and pending.is_empty()

  claim is_trail(depot, top, dry, trail, credited)
  claim every at: Size { credited.has(at) == depot.contains(:lot(top), :delivery(at)) } by {
    contents_are_reached(depot, top, trail, pending, credited, :lot(top), at)
  }

  claim every at, part in credited { part <= brought(depot, at) }

  prove every at, part in credited { part <= brought(depot, at) } by {
    handed_at_most_held(depot, trail, :delivery(at))
  }
}

proof fn contents_are_reached(
  depot: Sheet,
  top: Size,
  trail: Trail,
  pending: Map<Size, Milligrams>,
  credited: Map<Size, Milligrams>,
  whole: Source,
  delivery: Size,
) {
  require misses_nothing(depot, top, trail, pending, credited) and pending.is_empty()
  require is_reached(trail, pending, credited, whole)
  decreases height(depot, whole)

  claim if depot.contains(whole, :delivery(delivery)) { credited.has(delivery) }

  if whole is :lot(at) and at < depot.lots.size {
    prove every inner, _ in depot.lots[at].draws {
      if depot.contains(inner, :delivery(delivery)) { credited.has(delivery) }
    } by {
      contents_are_reached(depot, top, trail, pending, credited, inner, delivery)
    }
  }
}

// Parts that are each within their lot's draw add up to no more than the source has given.
proof fn handed_at_most_given(depot: Sheet, trail: Trail, source: Source, count: Size) {
  require trail.splits.size == depot.lots.size and count <= depot.lots.size
  require every lot in 0..depot.lots.size {
    (trail.splits[lot]?.get(source) else 0)
      <= drying.exact_dry(depot, source, depot.lots[lot].kg_from(source))
  }

  claim trail.splits[..count].sum(split => split?.get(source) else 0)
    <= depot.lots[..count].sum(lot => lot.kg_from(source)).units * drying.dryness(depot, source)

  if count > 0 { handed_at_most_given(depot, trail, source, count - 1) }
}

proof fn handed_at_most_held(depot: Sheet, trail: Trail, source: Source) {
  require trail.splits.size == depot.lots.size and stays_within_draws(depot, trail)

  claim trail.handed_to(source) <= match source {
    :delivery(at) => brought(depot, at)
    :lot(at) => drying.exact_dry_held(depot, at)
  }

  handed_at_most_given(depot, trail, source, depot.lots.size)
}
