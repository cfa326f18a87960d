// A plain model of the sheet, and random changes to make to both. It's written from the brief and
// NOTES.md, and uses none of the sheet's arithmetic.
import random
import time { Date }
import ./amounts { Cedis, Kg, Percent, Premium, Weight }
import ./changes { Change }
import ./sheet { Delivery, Dispatch, Name, Payment, Source, Weighing }

pub data ModelLot {
  takes: Map<Source, Weight> = Map(),
  out: Weighing? = none,
  sent: Dispatch? = none,
  premium: Premium = 0,
  // Every delivery's name when the lot was last sent.
  names_sent: List<Name> = [],
}

pub fn ModelLot.is_sent(self) -> Bool { @sent is not none }

pub fn ModelLot.taken_in(self) -> Kg { @takes.values().sum(kg => Kg(kg)) }

pub data Model {
  deliveries: List<Delivery> = [],
  lots: List<ModelLot> = [],
  payments: List<Payment> = [],
  // Each payment's name when it was made.
  names_paid: List<Name> = [],
}

pub fn Model.names(self) -> List<Name> { @deliveries.map(delivery => delivery.farmer) }

pub fn float(kg: Kg) -> F64 { F64(kg.units) / 100.0 }

// The deliveries and then the lots, each in order.
pub fn Model.sources(self) -> List<Source> {
  List.filled_by(@deliveries.size, at => Source.delivery(at))
    + List.filled_by(@lots.size, at => Source.lot(at))
}

pub fn Model.reading(self, source: Source) -> Weighing? {
  match source {
    :delivery(at) => if @deliveries[at].is_struck_out { none } else { @deliveries[at].weighing }
    :lot(at) => @lots[at].out
  }
}

pub fn Model.given(self, source: Source) -> Kg {
  @lots.sum(lot => Kg(lot.takes.get(source) else 0))
}

pub fn Model.left(self, source: Source) -> Kg {
  Kg(@reading(source)?.weight else 0) - @given(source)
}

pub fn Model.dry(self, source: Source, kg: Kg) -> F64 {
  reading = @reading(source) else panic("it has been weighed")
  float(kg) * (1.0 - F64(reading.moisture.units) / 1000.0)
}

pub fn Model.dry_in(self, lot: Size) -> F64 {
  var total = 0.0
  for source, kg in @lots[lot].takes { total += @dry(source, kg) }
  total
}

pub fn Model.dry_out(self, lot: Size) -> F64 {
  if @lots[lot].out is some(out) { @dry(:lot(lot), out.weight) } else { @dry_in(lot) }
}

// How much of each dry kilogram in a source came from this delivery.
pub fn Model.fraction(self, source: Source, delivery: Size) -> F64 {
  :lot(lot) = source else return if source == :delivery(delivery) { 1.0 } else { 0.0 }
  var total = 0.0
  for inner, kg in @lots[lot].takes { total += @dry(inner, kg) * @fraction(inner, delivery) }
  if total == 0.0 { 0.0 } else { total / max(@dry_in(lot), @dry_out(lot)) }
}

// How much of it came from any delivery. The rest is gain.
pub fn Model.delivered_fraction(self, source: Source) -> F64 {
  :lot(lot) = source else return 1.0
  @delivered_in(lot) / max(@dry_in(lot), @dry_out(lot))
}

pub fn Model.delivered_in(self, lot: Size) -> F64 {
  var total = 0.0
  for inner, kg in @lots[lot].takes { total += @dry(inner, kg) * @delivered_fraction(inner) }
  total
}

pub fn Model.contains(self, whole: Source, part: Source) -> Bool {
  whole == part or (whole is :lot(at) and @lots[at].takes.any((inner, _) => @contains(inner, part)))
}

pub fn Model.was_sent(self, source: Source) -> Bool {
  for at, lot in @lots {
    if lot.is_sent() and @contains(:lot(at), source) { return true }
  }

  false
}

// What a lot's dry weight should come to at this moisture, to the nearest 0.01 kg. A half goes up.
pub fn Model.dried_to(self, lot: Size, moisture: Percent) -> Kg {
  kg = @dry_in(lot) / (1.0 - F64(moisture.units) / 1000.0)
  Kg.units((kg * 100.0 + 0.500001).floor().to_int() else panic("that's a weight"))
}

pub fn Model.forecast(self, lot: Size) -> Kg { min(@dried_to(lot, 7.5), @lots[lot].taken_in()) }

pub fn Model.is_certified(self, source: Source) -> Bool {
  match source {
    :delivery(at) => @deliveries[at].is_certified
    :lot(at) => not @lots[at].takes.is_empty()
      and @lots[at].takes.all((inner, _) => @is_certified(inner))
      and @dry_out(at) <= @dry_out(at) * @delivered_fraction(source) * 1.01 + 1e-9
  }
}

// The model knows a farmer by her name in small letters, which is enough for the names it uses.
pub fn Model.farmer_keys(self) -> List<Text> {
  named = @deliveries
      .filter(delivery => not delivery.is_struck_out)
      .map(delivery => delivery.farmer)
    + @payments.map(payment => payment.farmer)
  Set.of(named.map(farmer => farmer.lower_ascii())).keys().sorted()
}

pub fn Model.deliveries_of(self, key: Str) -> List<Size> {
  List<Size>
    .filled_by(@deliveries.size, at => at)
    .filter(at => not @deliveries[at].is_struck_out and @deliveries[at].farmer.lower_ascii() == key)
}

pub fn Model.spelling(self, key: Str) -> Name {
  if @deliveries_of(key).first() is some(at) { return @deliveries[at].farmer }
  @payments.first_where(payment => payment.farmer.lower_ascii() == key)?.farmer
    else panic("she has an account")
}

pub fn Model.paid_to(self, key: Str) -> Cedis {
  @payments
    .filter(payment => not payment.is_canceled and payment.farmer.lower_ascii() == key)
    .sum(payment => Cedis(payment.amount))
}

pub fn Model.delivered_dry(self, key: Str) -> F64 {
  @deliveries_of(key).sum(at => @dry(:delivery(at), @deliveries[at].weighing.weight))
}

pub fn Model.lots_sent_with(self, key: Str) -> List<Size> {
  List<Size>
    .filled_by(@lots.size, at => at)
    .filter(
      lot => @lots[lot].is_sent()
        and @deliveries_of(key).any(at => @contains(:lot(lot), :delivery(at)))
    )
}

fn Model.fraction_of(self, key: Str, source: Source) -> F64 {
  @deliveries_of(key).sum(at => @fraction(source, at))
}

// Her dry weight in what no lot has taken from a source.
pub fn Model.left_of(self, key: Str, source: Source) -> F64 {
  if @reading(source) is not none {
    return @dry(source, @left(source)) * @fraction_of(key, source)
  }

  if source is :lot(lot) { @dry_in(lot) * @fraction_of(key, source) } else { 0.0 }
}

pub fn Model.at_depot(self, key: Str) -> F64 {
  @sources()
    .filter(source => not (source is :lot(at) and @lots[at].is_sent()))
    .sum(source => @left_of(key, source))
}

pub fn Model.lost(self, key: Str) -> F64 {
  var total = 0.0
  for lot in 0..@lots.size {
    total += max(@dry_in(lot) - @dry_out(lot), 0.0) * @fraction_of(key, :lot(lot))
  }

  total
}

pub fn Model.would_join(self, from: Str, to: Str) -> Bool {
  from.lower_ascii() != to.lower_ascii() and @farmer_keys().has(to.lower_ascii())
}

pub fn Model.allows(self, change: Change) -> Bool {
  match change {
    :add_delivery(_) | :add_lot => true
    :correct_delivery(at, delivery) => not @was_sent(:delivery(at))
      and @given(:delivery(at))
        <= (if delivery.is_struck_out { 0 } else { delivery.weighing.weight })
    :set_draw(lot, source, kg) => @lots[lot].out is none
      and not (source is :lot(at) and (@lots[at].out is none or @lots[at].is_sent()))
      and Kg(kg else 0) <= @left(source) + (@lots[lot].takes.get(source) else 0)
    :weigh(lot, out) => not @lots[lot].takes.is_empty()
      and not @was_sent(:lot(lot))
      and @given(:lot(lot)) <= out.weight
    :reopen(lot) =>
      @lots[lot].out is not none and not @lots[lot].is_sent() and @given(:lot(lot)) == 0
    :dispatch(lot, _) => not @lots[lot].is_sent() and @left(:lot(lot)) > 0
    :cancel_dispatch(lot) => @lots[lot].is_sent() and @lots[lot].premium == 0
    :set_premium(lot, _) => @lots[lot].is_sent()
    :pay(payment) => payment.amount <= payment.was_owed
    :cancel_payment(at) => not @payments[at].is_canceled
    :rename(from, to, may_join) => may_join or not @would_join(from, to)
  }
}

pub fn Model.make(edit self, change: Change) {
  match change {
    :add_delivery(delivery) => @deliveries.push(delivery)
    :correct_delivery(at, delivery) => @deliveries[at] = delivery
    :add_lot => @lots.push(ModelLot {})
    :set_draw(lot, source, some(kg)) => @lots[lot].takes[source] = kg
    :set_draw(lot, source, none) => @lots[lot].takes.retain((other, _) => other != source)
    :weigh(lot, out) => @lots[lot].out = out
    :reopen(lot) => @lots[lot].out = none
    :dispatch(lot, details) => {
      @lots[lot].sent = details
      @lots[lot].names_sent = @names()
    }
    :cancel_dispatch(lot) => @lots[lot].sent = none
    :set_premium(lot, amount) => @lots[lot].premium = amount
    :pay(payment) => {
      @payments.push(payment)
      @names_paid.push(payment.farmer)
    }
    :cancel_payment(at) => @payments[at].is_canceled = true
    :rename(from, to, _) => {
      for edit delivery in @deliveries {
        if delivery.farmer.equals_no_case_ascii(from) { delivery.farmer = to }
      }

      for edit payment in @payments {
        if payment.farmer.equals_no_case_ascii(from) { payment.farmer = to }
      }
    }
  }
}

const farmers: List<Text> = ["Ama", "AMA", "Kofi", "Yaw"]

fn weighing_near(edit rng: random.Rng, kg: F64) -> Weighing {
  hundredths = (kg * F64(85 + rng.below(18))).to_int_clamped(1, 100_000_000)
  Weighing { weight: Kg.units(hundredths), moisture: Percent.units(60 + rng.below(60)) }
}

fn any_date(edit rng: random.Rng) -> Date {
  Date.of(2027, 1 + rng.below(12), 1 + rng.below(28)) else panic("that's a date")
}

fn any_dispatch(edit rng: random.Rng) -> Dispatch {
  Dispatch {
    date: any_date(edit rng),
    sender: "Depot {rng.below(9)}",
    buyer: "Buyer {rng.below(9)}",
    vehicle: if rng.below(3) == 0 { "" } else { "GT {rng.below(9999)}" },
  }
}

fn any_delivery(edit rng: random.Rng) -> Delivery {
  Delivery {
    date: any_date(edit rng),
    farmer: farmers[rng.below(farmers.size)],
    weighing: weighing_near(edit rng, F64(1 + rng.below(200))),
    is_certified: rng.below(6) > 0,
    is_struck_out: rng.below(12) == 0,
  }
}

// Draws are often exactly what's left, or 0.01 kg more.
pub fn any_change(edit rng: random.Rng, model: Model) -> Change {
  if model.deliveries.is_empty() { return :add_delivery(any_delivery(edit rng)) }
  if model.lots.is_empty() { return :add_lot }

  lot: Size = rng.below(model.lots.size)
  delivery: Size = rng.below(model.deliveries.size)
  source: Source = if rng.below(2) == 0 {
    :delivery(delivery)
  } else {
    :lot(rng.below(model.lots.size))
  }

  match rng.below(30) {
    0 | 1 => :add_delivery(any_delivery(edit rng))
    2 => :add_lot
    3 | 4 => :correct_delivery(delivery, any_delivery(edit rng))
    5..=7 => :weigh(lot, weighing_near(edit rng, model.dry_in(lot) / 0.91))
    8 => :reopen(lot)
    9 => :dispatch(lot, any_dispatch(edit rng))
    10 => :cancel_dispatch(lot)
    11 => :set_premium(lot, Premium.units(rng.below(2) * rng.below(1_000_000)))
    12 => :set_draw(lot, source, none)
    13..=15 => {
      available = model.left(source) + (model.lots[lot].takes.get(source) else 0)
      :set_draw(lot, source, Weight.of(available + Kg.units(rng.below(2))))
    }
    else => :set_draw(lot, source, Weight.of(model.left(source).div(2 + rng.below(4), :down)))
  }
}

// The changes that fill and weigh a new lot, from a new certified delivery or from earlier lots.
// It's often weighed with no gain, or within 0.01 kg of all the gain that it may have.
pub fn any_lot_near_the_limit(edit rng: random.Rng, model: Model) -> List<Change> {
  lot = model.lots.size
  moisture = Percent.units(if rng.below(3) > 0 { 75 } else { rng.below(200) })
  var changes: List<Change> = [:add_lot]
  for source in model.sources() {
    if rng.below(if model.is_certified(source) { 2 } else { 12 }) > 0 { continue }
    kg = Weight.of(model.left(source).div(1 + rng.below(3), :down)) else continue
    changes.push(:set_draw(lot, source, kg))
  }

  if changes.size == 1 or rng.below(3) == 0 {
    weighing = Weighing { weight: Kg.units((1 + rng.below(99)) * 10.pow(rng.below(6))), moisture }
    delivery = Delivery { date: any_date(edit rng), farmer: "Ama", weighing, is_certified: true }
    changes.push(:add_delivery(delivery))
    changes.push(:set_draw(lot, :delivery(model.deliveries.size), weighing.weight))
  }

  var filled = copy model
  for change in changes { filled.make(change) }
  dry = match rng.below(3) {
    0 => filled.dry_in(lot)
    1 => filled.dry_in(lot) * (0.99 + 0.02 * rng.float())
    else => filled.delivered_in(lot) * 1.01
  }

  hundredths = (dry * 100_000.0 / F64(1000 - moisture.units) + 1e-6).floor() + F64(rng.below(4) / 3)
  weight = Kg.units(hundredths.to_int_clamped(1, 100_000_000))
  changes + [:weigh(lot, Weighing { weight, moisture })]
}

// The changes that fill and weigh a new lot with the last one's remainder, and send and pay that
// one.
pub fn any_lot_with_a_remainder(edit rng: random.Rng, model: Model) -> List<Change> {
  lot = model.lots.size
  var changes: List<Change> = [:add_lot], kg = 0.0
  for at in model.deliveries.size..=model.deliveries.size + rng.below(3) {
    delivery = Delivery {
      ..any_delivery(edit rng),
      farmer: "F{rng.below(9)}",
      is_struck_out: false,
    }

    changes.push(:add_delivery(delivery))
    changes.push(:set_draw(lot, :delivery(at), delivery.weighing.weight))
    kg += float(delivery.weighing.weight)
  }

  if lot > 0 {
    changes.push(:set_draw(lot, :lot(lot - 1), Weight.units(1 + rng.below(50))))
    changes.push(:dispatch(lot - 1, any_dispatch(edit rng)))
    changes.push(:set_premium(lot - 1, Premium.units(1 + rng.below(10.pow(rng.below(8))))))
  }

  changes + [:weigh(lot, weighing_near(edit rng, kg))]
}
