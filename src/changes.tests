// Long runs of random changes are made to the sheet and to a plain model, which is written from the
// brief and NOTES.md, and uses none of the sheet's arithmetic.
import random
import ./amounts { Kg, Percent }
import ./certification
import ./makeup
import ./premium
import ./reports
import ./samples { today, to_tema }
import ./sheet_file

data ModelLot {
  takes: Map<Source, Weight> = Map(),
  out: Weighing? = none,
  is_sent: Bool = false,
  premium: Premium = 0,
}

data Model { deliveries: List<Delivery> = [], lots: List<ModelLot> = [] }

fn float(kg: Kg) -> F64 { F64(kg.units) / 100.0 }

fn Model.reading(self, source: Source) -> Weighing? {
  match source {
    :delivery(at) => if @deliveries[at].is_struck_out { none } else { @deliveries[at].weighing }
    :lot(at) => @lots[at].out
  }
}

fn Model.given(self, source: Source) -> Kg { @lots.sum(lot => Kg(lot.takes.get(source) else 0)) }

fn Model.left(self, source: Source) -> Kg { Kg(@reading(source)?.weight else 0) - @given(source) }

fn Model.dry(self, source: Source, kg: Kg) -> F64 {
  reading = @reading(source) else panic("it has been weighed")
  float(kg) * (1.0 - F64(reading.moisture.units) / 1000.0)
}

fn Model.dry_in(self, lot: Size) -> F64 {
  var total = 0.0
  for source, kg in @lots[lot].takes { total += @dry(source, kg) }
  total
}

fn Model.dry_out(self, lot: Size) -> F64 {
  if @lots[lot].out is some(out) { @dry(:lot(lot), out.weight) } else { @dry_in(lot) }
}

// How much of each dry kilogram in a source came from this delivery.
fn Model.fraction(self, source: Source, delivery: Size) -> F64 {
  :lot(lot) = source else return if source == :delivery(delivery) { 1.0 } else { 0.0 }
  var total = 0.0
  for inner, kg in @lots[lot].takes { total += @dry(inner, kg) * @fraction(inner, delivery) }
  if total == 0.0 { 0.0 } else { total / max(@dry_in(lot), @dry_out(lot)) }
}

fn Model.contains(self, whole: Source, part: Source) -> Bool {
  whole == part or (whole is :lot(at) and @lots[at].takes.any((inner, _) => @contains(inner, part)))
}

fn Model.was_sent(self, source: Source) -> Bool {
  for at, lot in @lots {
    if lot.is_sent and @contains(:lot(at), source) { return true }
  }

  false
}

fn Model.is_certified(self, source: Source) -> Bool {
  match source {
    :delivery(at) => @deliveries[at].is_certified
    :lot(at) => not @lots[at].takes.is_empty()
      and @lots[at].takes.all((inner, _) => @is_certified(inner))
      and @dry_out(at) <= @dry_in(at) * 1.01 + 1e-9
  }
}

fn Model.allows(self, change: Change) -> Bool {
  match change {
    :add_delivery(_) | :add_lot => true
    :correct_delivery(at, delivery) => not @was_sent(:delivery(at))
      and @given(:delivery(at))
        <= (if delivery.is_struck_out { 0 } else { delivery.weighing.weight })
    :set_draw(lot, source, kg) => @lots[lot].out is none
      and not (source is :lot(at) and (@lots[at].out is none or @lots[at].is_sent))
      and Kg(kg else 0) <= @left(source) + (@lots[lot].takes.get(source) else 0)
    :weigh(lot, out) => not @lots[lot].takes.is_empty()
      and not @was_sent(:lot(lot))
      and @given(:lot(lot)) <= out.weight
    :reopen(lot) => @lots[lot].out is not none and not @lots[lot].is_sent and @given(:lot(lot)) == 0
    :dispatch(lot, _) => not @lots[lot].is_sent and @left(:lot(lot)) > 0
    :cancel_dispatch(lot) => @lots[lot].is_sent and @lots[lot].premium == 0
    :set_premium(lot, _) => @lots[lot].is_sent
  }
}

fn Model.make(edit self, change: Change) {
  match change {
    :add_delivery(delivery) => @deliveries.push(delivery)
    :correct_delivery(at, delivery) => @deliveries[at] = delivery
    :add_lot => @lots.push(ModelLot {})
    :set_draw(lot, source, some(kg)) => @lots[lot].takes[source] = kg
    :set_draw(lot, source, none) => @lots[lot].takes.retain((other, _) => other != source)
    :weigh(lot, out) => @lots[lot].out = out
    :reopen(lot) => @lots[lot].out = none
    :dispatch(lot, _) => @lots[lot].is_sent = true
    :cancel_dispatch(lot) => @lots[lot].is_sent = false
    :set_premium(lot, amount) => @lots[lot].premium = amount
  }
}

const farmers: List<Text> = ["Ama", "AMA", "Kofi", "Yaw"]

fn weighing_near(edit rng: random.Rng, kg: F64) -> Weighing {
  hundredths = (kg * F64(85 + rng.below(18))).to_int_clamped(1, 100_000_000)
  Weighing { weight: Kg.units(hundredths), moisture: Percent.units(60 + rng.below(60)) }
}

fn any_delivery(edit rng: random.Rng) -> Delivery {
  Delivery {
    date: today(),
    farmer: farmers[rng.below(farmers.size)],
    weighing: weighing_near(edit rng, F64(1 + rng.below(200))),
    is_certified: rng.below(6) > 0,
    is_struck_out: rng.below(12) == 0,
  }
}

// Draws are often exactly what's left, or 0.01 kg more.
fn any_change(edit rng: random.Rng, model: Model) -> Change {
  if model.deliveries.is_empty() { return :add_delivery(any_delivery(edit rng)) }
  if model.lots.is_empty() { return :add_lot }

  lot: Size = rng.below(model.lots.size)
  delivery: Size = rng.below(model.deliveries.size)
  source: Source = if rng.below(2) == 0 {
    :delivery(delivery)
  } else {
    :lot(rng.below(model.lots.size))
  }

  match rng.below(30) {
    0 | 1 => :add_delivery(any_delivery(edit rng))
    2 => :add_lot
    3 | 4 => :correct_delivery(delivery, any_delivery(edit rng))
    5..=7 => :weigh(lot, weighing_near(edit rng, model.dry_in(lot) / 0.91))
    8 => :reopen(lot)
    9 => :dispatch(lot, to_tema())
    10 => :cancel_dispatch(lot)
    11 => :set_premium(lot, Premium.units(rng.below(2) * rng.below(1_000_000)))
    12 => :set_draw(lot, source, none)
    13..=15 => {
      available = model.left(source) + (model.lots[lot].takes.get(source) else 0)
      :set_draw(lot, source, Weight.of(available + Kg.units(rng.below(2))))
    }
    else => :set_draw(lot, source, Weight.of(model.left(source).div(2 + rng.below(4), :down)))
  }
}

fn expect_same_lot(depot: Sheet, model: Model, lot: Size) {
  expect (certification.judge(depot)[lot] is :certified) == model.is_certified(:lot(lot))

  traced = makeup.of_lot(depot, lot).by_delivery
  for at in 0..model.deliveries.size {
    expect traced.has(at) == model.contains(:lot(lot), :delivery(at))
    exact = model.dry_out(lot) * model.fraction(:lot(lot), at)
    expect (F64(traced.get(at) else 0) / 1e6 - exact).abs() < 0.00002
  }

  out = model.lots[lot].out else return
  losses = drying.losses(depot, lot) else panic("it has been weighed")
  missing = (model.dry_in(lot) - model.dry_out(lot)) / model.dry(:lot(lot), 1)
  expect (float(losses.unexplained) - missing).abs() < 0.00501
  expect losses.drying + losses.unexplained + out.weight
    == model.lots[lot].takes.values().sum(kg => Kg(kg))
}

fn expect_same_shares(depot: Sheet, model: Model, lot: Size) {
  var fractions = Map<Text, F64>(), whole = 0.0
  for at, delivery in model.deliveries {
    if not model.contains(:lot(lot), :delivery(at)) { continue }
    fractions.get_or_insert(delivery.farmer.lower_ascii(), 0.0) += model.fraction(:lot(lot), at)
    whole += model.fraction(:lot(lot), at)
  }

  shares = premium.shares(depot, lot) else panic("it has been sent")
  expect shares.size == fractions.size
    and shares.sum(share => share.amount) == model.lots[lot].premium

  // Tracing rounds to milligrams, which matters only if very little was sent.
  paid = F64(model.lots[lot].premium.units)
  slack = paid * 0.00002 / (whole * model.dry(:lot(lot), model.left(:lot(lot))))
  for share in shares {
    fraction =
      fractions.get(share.farmer.lower_ascii()) else panic("only those who contributed are paid")
    expect (F64(share.amount.units) - paid * fraction / whole).abs() < 1.0 + slack
  }
}

// All that has been sent of a delivery, in whatever lots, is no more than it brought.
fn expect_nothing_sent_twice(depot: Sheet, model: Model) {
  sent = depot.lot_positions().filter_map(lot => makeup.of_dispatch(depot, lot))
  for at, delivery in model.deliveries {
    brought = if delivery.is_struck_out {
      0.0
    } else {
      model.dry(:delivery(at), delivery.weighing.weight)
    }

    expect F64(sent.sum(traced => traced.by_delivery.get(at) else 0)) / 1e6 < brought + 0.00002
  }
}

fn notes(depot: Sheet) -> List<Text?> {
  verdicts = certification.judge(depot)
  depot.lot_positions().map(lot => reports.dispatch_note(depot, verdicts, lot))
}

// Returns whether the sheet accepted the change.
fn tries(edit depot: Sheet, change: Change) -> Bool {
  change.apply(edit depot) catch _ { return false }
  true
}

// Returns the most stages of mixing that a dispatched lot went through.
fn run_season(seed: Int) -> Int {
  var rng = random.new(u64.wrap(seed))
  var depot = Sheet.new()
  var model = Model {}
  var notes_before = notes(depot)
  for _ in 0..300 {
    change = any_change(edit rng, model)
    before = depot
    is_accepted = tries(edit depot, change)
    expect is_accepted == model.allows(change)
    if not is_accepted {
      expect depot == before
      continue
    }

    model.make(change)
    notes_now = notes(depot)
    for lot, note in notes_before {
      expect note is none or change == :cancel_dispatch(lot) or notes_now[lot] == note
    }

    notes_before = notes_now
  }

  for lot in 0..model.lots.size {
    expect_same_lot(depot, model, lot)
    if model.lots[lot].is_sent { expect_same_shares(depot, model, lot) }
  }

  expect_nothing_sent_twice(depot, model)
  reread = sheet_file.decode(sheet_file.encode(depot))
  expect reread.deliveries == depot.deliveries and notes(reread) == notes(depot)
  for at, lot in depot.lots {
    expect reread.lots[at].draws == lot.draws and reread.lots[at].stage == lot.stage
  }

  reread.lots.filter(lot => lot.stage is :dispatched(_, _)).map(lot => Int(lot.depth) + 1).max()
    else 0
}

test "the sheet agrees with the model, in seasons that reach deep blends" {
  set_time_limit(120s)
  depths = List.filled_by(300, seed => run_season(seed))
  expect depths.count(depth => depth >= 3) >= 30
}
