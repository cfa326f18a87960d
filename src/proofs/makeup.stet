// Lemmas for the claims about tracing.
part of makeup

proof fn even_split_is_within_draws(depot: Sheet, lot: Size, amount: Int, parts: Parts) {
  require is_even_split(depot, lot, amount, parts)

  claim if amount <= drying.exact_dry_held(depot, lot) { is_within_draws(depot, lot, parts) }

  spec whole = drying.exact_dry_in(depot, lot) + max(drying.exact_gain(depot, lot), 0)
  if amount <= whole {
    prove every source, part in parts {
      part <= drying.exact_dry(depot, source, depot.lots[lot].kg_from(source))
    } by {
      rounding_stays_within(
        part,
        amount,
        drying.exact_dry(depot, source, depot.lots[lot].kg_from(source)),
        whole,
      )
    }
  }
}

proof fn rounding_stays_within(part: Int, amount: Int, weight: Int, whole: Int) {
  require is_proportional(part, amount, weight, whole) and amount <= whole and weight >= 0

  claim part <= weight
}
