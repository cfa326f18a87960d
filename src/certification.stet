// Which lots are certified, and why the others aren't.
part proofs/certification

import ./gain
import ./sheet { Sheet, Source }

pub type Verdict =
  | certified
  | empty
  // It weighed out with more cocoa than went in, and that took its gain from all stages over 1%.
  | gained
  // It takes from this source, which isn't certified.
  | mixed_with(Source)

pub fn is_certified(depot: Sheet, verdicts: [Verdict], source: Source) -> Bool {
  match source {
    :delivery(at) => depot.deliveries[at].is_certified
    :lot(at) => verdicts[at] is :certified
  }
}

// Returns a verdict for each lot.
pub fn judge(depot: Sheet) -> List<Verdict> {
  claim are_right(depot, result)

  var verdicts = List.filled(depot.lots.size, Verdict.empty)
  is_over = gain.over_the_limit(depot)
  order = depot.mixing_order()
  for at, lot in order {
    invariant every done in order[..at] { is_right(depot, verdicts, done) }

    verdict = judge_lot(depot, verdicts, lot, is_over[lot])

    // The lots that were judged earlier are no deeper, so this verdict leaves theirs right.
    prove every i in 0..=at {
      is_right(depot, verdicts.with_item_at(lot, verdict), order[i])
    } by {
      // None of them takes from this lot.
      later_verdict_is_ignored(depot, verdicts, order[i], lot, verdict)
    }

    verdicts[lot] = verdict
  }

  verdicts
}

// Needs the verdicts of the lots that this one takes from.
fn judge_lot(depot: Sheet, verdicts: [Verdict], lot: Size, has_too_much_gain: Bool) -> Verdict {
  require verdicts.size == depot.lots.size and lot < depot.lots.size
  proved require has_too_much_gain == gain.is_too_much(depot, lot)

  claim (result is :certified) == qualifies(depot, verdicts, lot)

  if depot.lots[lot].draws.is_empty() { return :empty }

  // A dispatch note names this source, so the choice mustn't depend on the order of typing.
  uncertified =
    depot.lots[lot].draws.keys().filter(source => not is_certified(depot, verdicts, source))
  if uncertified.min_by(source => source.rank()) is some(first) { return :mixed_with(first) }

  if has_too_much_gain { :gained } else { :certified }
}

// A lot is certified just when it holds something, all that it took is certified, and it hasn't
// too much cocoa from nowhere.
spec fn qualifies(depot: Sheet, verdicts: [Verdict], lot: Size) -> Bool {
  not depot.lots[lot].draws.is_empty()
    and not gain.is_too_much(depot, lot)
    and every source, _ in depot.lots[lot].draws {
      match source {
        :delivery(at) => depot.deliveries[at].is_certified
        :lot(at) => verdicts[at] is :certified
      }
    }
}

pub spec fn are_right(depot: Sheet, verdicts: [Verdict]) -> Bool {
  verdicts.size == depot.lots.size
    and every lot in 0..depot.lots.size { is_right(depot, verdicts, lot) }
}

spec fn is_right(depot: Sheet, verdicts: [Verdict], lot: Size) -> Bool {
  (verdicts[lot] is :certified) == qualifies(depot, verdicts, lot)
}

// **No amount of mixing certifies a delivery that wasn't.** `route` is any chain of lots, each of
// which takes from the one before.
pub proof fn mixing_never_certifies(depot: Sheet, delivery: Size, route: [Size]) {
  require delivery < depot.deliveries.size and not depot.deliveries[delivery].is_certified
  require route.size > 0, every lot in route { lot < depot.lots.size }
  require depot.lots[route[0]].draws.has(:delivery(delivery))
  require every i in 1..route.size { depot.lots[route[i]].draws.has(:lot(route[i - 1])) }

  claim judge(depot)[route[route.size - 1]] is not :certified

  if route.size > 1 {
    mixing_never_certifies(depot, delivery, route[..route.size - 1])
  }
}

// Says whether a lot is certified, and if not, why not.
pub fn explain(verdicts: [Verdict], lot: Size) -> Text {
  // **The papers call a lot certified just when it is.**
  claim if verdicts[lot] is :certified {
    result == "Certified"
  } else {
    result.starts_with("Not certified")
  }

  if verdicts[lot] is :certified { "Certified" } else { "Not certified: {cause(verdicts, lot)}" }
}

// Follows the mixing back from a lot that isn't certified.
fn cause(verdicts: [Verdict], lot: Size) -> Text {
  var at = lot
  while verdicts[at] is :mixed_with(:lot(earlier)) { at = earlier }
  match verdicts[at] {
    :certified => panic("only a source that isn't certified is blamed")
    :empty => "L{at + 1} is empty"
    :gained => "L{at + 1} weighed out with more cocoa than went into it"
    :mixed_with(source) => {
      by_way_of = if at == lot { "" } else { ", by way of L{at + 1}" }
      "it has uncertified cocoa from {source}{by_way_of}"
    }
  }
}
