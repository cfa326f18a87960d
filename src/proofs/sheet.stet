// Lemmas for the sheet's claims.
part of sheet

proof fn what_gave_nothing_is_in_nothing(depot: Sheet, source: Source) {
  claim if depot.given_by(source) == 0 {
    every lot in 0..depot.lots.size { source == :lot(lot) or not depot.contains(:lot(lot), source) }
  } by {
    prove every lot in 0..depot.lots.size {
      source == :lot(lot) or not depot.contains(:lot(lot), source)
    } by {
      what_gave_nothing_is_not_in(depot, source, lot)
    }
  }
}

proof fn what_gave_nothing_is_not_in(depot: Sheet, source: Source, lot: Size) {
  require lot < depot.lots.size and depot.given_by(source) == 0
  decreases depot.lots[lot].depth

  claim source == :lot(lot) or not depot.contains(:lot(lot), source)

  prove every inner, _ in depot.lots[lot].draws { not depot.contains(inner, source) } by {
    if inner is :lot(at) { what_gave_nothing_is_not_in(depot, source, at) }
  }
}
