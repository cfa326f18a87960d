// Lemmas for the sheet's claims.
part of sheet

proof fn what_gave_nothing_is_in_nothing(depot: Sheet, source: Source) {
  claim if depot.given_by(source) == 0 {
    every lot in 0..depot.lots.size { source == :lot(lot) or not depot.contains(:lot(lot), source) }
  } by {
    prove every lot in 0..depot.lots.size {
      source == :lot(lot) or not depot.contains(:lot(lot), source)
    } by {
      what_gave_nothing_is_not_in(depot, source, lot)
    }
  }
}

proof fn what_gave_nothing_is_not_in(depot: Sheet, source: Source, lot: Size) {
  require lot < depot.lots.size and depot.given_by(source) == 0
  decreases depot.lots[lot].depth

  claim source == :lot(lot) or not depot.contains(:lot(lot), source)

  prove every inner, _ in depot.lots[lot].draws { not depot.contains(inner, source) } by {
    if inner is :lot(at) { what_gave_nothing_is_not_in(depot, source, at) }
  }
}

proof fn first_to_touch(renamings: [FormerNames], skipped: Size, at: Size) {
  claim (first_replaced(renamings, skipped, at) is none)
    == every i in skipped..renamings.size { not renamings[i].has(at) }
  claim every j in skipped..renamings.size {
    if renamings[j].has(at) and every i in skipped..j { not renamings[i].has(at) } {
      first_replaced(renamings, skipped, at) == renamings[j].get(at)
    }
  }

  if renamings.size > skipped { first_to_touch(renamings[..renamings.size - 1], skipped, at) }
}
