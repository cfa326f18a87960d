// Lemmas for the claims about certification.
part of certification

// A lot's verdict has no bearing on whether it qualifies, or any lot that's no deeper.
proof fn later_verdict_is_ignored(
  depot: Sheet,
  verdicts: [Verdict],
  lot: Size,
  later: Size,
  verdict: Verdict,
) {
  require verdicts.size == depot.lots.size and lot < verdicts.size and later < verdicts.size
  require depot.lots[lot].depth <= depot.lots[later].depth

  claim qualifies(depot, verdicts.with_item_at(later, verdict), lot)
    == qualifies(depot, verdicts, lot)

  // A lot takes only from lots that are less deep than itself.
  prove not depot.lots[lot].draws.has(:lot(later))
}
