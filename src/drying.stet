// Drying takes out water and leaves the dry weight as it was. So what drying explains of a lot's
// loss follows from the moisture, and whatever else is missing is unexplained.
import decimal
import ./amounts { Kg, Moisture, Weight }
import ./sheet { Sheet, Source, Weighing }

// Cocoa in Ghana is dried to this before it's sealed.
pub const standard_moisture: Moisture = 7.5

// The scale and the moisture meter may be out by this many percent of a lot's dry weight.
pub const tolerance_percent = 1

// A weight with no water at all. It's exact for any reading of the scale and the meter.
pub type Milligrams = Int where it >= 0

pub fn grams(dry: Milligrams) -> Int { (dry + 500) / 1000 }

// In kilograms, to the nearest gram.
pub fn dry_text(dry: Milligrams) -> Text { decimal.text(grams(dry), 3).with_commas() }

pub fn dry_weight(weight: Weight, moisture: Moisture) -> Milligrams {
  // The dry weight and the water make up the whole weight.
  spec whole = weight.units * 10_000
  claim result > 0 and result + whole * moisture.units / 1000 == whole

  weight.units * (1000 - moisture.units) * 10
}

// The dry weight of some kilograms that are taken from a source.
pub fn dry_draw(depot: Sheet, source: Source, weight: Weight) -> Milligrams {
  claim result == exact_dry(depot, source, weight)

  weighing = depot.weighing(source) else panic("a lot gives nothing until it has been weighed")
  dry_weight(weight, weighing.moisture)
}

pub fn dry_taken_in(depot: Sheet, lot: Size) -> Milligrams {
  claim result == exact_dry_in(depot, lot)

  var total: Milligrams = 0
  for source, weight in depot.lots[lot].draws { total += dry_draw(depot, source, weight) }
  total
}

// The dry weight of a lot as it was weighed, or of what it has taken in if it's still filling.
pub fn dry_held(depot: Sheet, lot: Size) -> Milligrams {
  claim result == exact_dry_held(depot, lot)

  out = depot.lots[lot].weighing() else return dry_taken_in(depot, lot)
  dry_weight(out.weight, out.moisture)
}

// What a dry weight comes to at some moisture, to the nearest 0.01 kg.
pub fn weight_at(dry: Milligrams, moisture: Moisture) -> Kg {
  Kg.units(dry.mul_div(1, (1000 - moisture.units) * 10, :half_up) else never)
}

// A negative loss is a gain.
pub data Losses { drying: Kg, unexplained: Kg }

pub fn split_loss(taken_in: Kg, dry_in: Milligrams, out: Weighing) -> Losses {
  claim result.drying + result.unexplained == taken_in - out.weight

  // Drying never hides missing cocoa, and water that dried off is never called missing: the dry
  // weight of the unexplained loss is the dry weight that went, give or take 0.005 kg of cocoa.
  spec dry_missing = dry_in - out.weight.units * dry_per_unit(out.moisture)
  claim is_nearest(result.unexplained, out.moisture, dry_missing)

  expected = weight_at(dry_in, out.moisture)
  Losses { drying: taken_in - expected, unexplained: expected - out.weight }
}

// Returns none for a lot that's still filling.
pub fn losses(depot: Sheet, lot: Size) -> Losses? {
  spec weighed = depot.lots[lot].weighing()
  claim (result is none) == (depot.lots[lot].stage is :filling)

  // **The two losses are exactly what the lot lost,** and the unexplained one is the missing cocoa.
  claim if result is some(lost) and weighed is some(out) {
    lost.drying + lost.unexplained + out.weight
        == depot.lots[lot].draws.values().sum(weight => Kg(weight))
      and is_nearest(lost.unexplained, out.moisture, -exact_gain(depot, lot))
  }

  out = try depot.lots[lot].weighing()
  split_loss(depot.lots[lot].taken_in(), dry_taken_in(depot, lot), out)
}

// What a lot should weigh once it's dried to the standard. One that's drier is left as it is.
pub fn forecast(depot: Sheet, lot: Size) -> Kg {
  spec went_in = exact_dry_in(depot, lot)
  spec taken_in = depot.lots[lot].draws.values().sum(weight => Kg(weight))
  claim if went_in < taken_in.units * dry_per_unit(7.5) {
    is_nearest(result, 7.5, went_in)
  } else {
    result == taken_in
  }

  min(weight_at(dry_taken_in(depot, lot), standard_moisture), depot.lots[lot].taken_in())
}

// How a lot's dry weight when it was weighed compares with what it took in.
pub type Finding = within_tolerance | large_loss | large_gain

pub fn finding(depot: Sheet, lot: Size) -> Finding? {
  spec went_in = exact_dry_in(depot, lot)
  claim (result is none) == (depot.lots[lot].stage is :filling)
  claim (result == :large_gain) == (100 * exact_gain(depot, lot) > went_in)
  claim (result == :large_loss) == (100 * exact_gain(depot, lot) < -went_in)

  out = try depot.lots[lot].weighing()
  dry_in = dry_taken_in(depot, lot)
  gain = dry_weight(out.weight, out.moisture) - dry_in
  if gain.abs() <= dry_in * tolerance_percent / 100 { return :within_tolerance }
  if gain > 0 { :large_gain } else { :large_loss }
}

// What the claims mean by dry weight. These use none of the code's helpers or constants.

// The milligrams of cocoa in 0.01 kg, which is 10,000 mg with its water.
pub spec fn dry_per_unit(moisture: Moisture) -> Int { 10_000 - 10 * moisture.units }

// The same for a source, at the moisture that was recorded for it.
pub spec fn dryness(depot: Sheet, source: Source) -> Int {
  match source {
    :delivery(at) => {
      delivery = depot.deliveries.get(at) else return 0
      dry_per_unit(delivery.weighing.moisture)
    }
    :lot(at) => match depot.lots.get(at)?.stage else :filling {
      :filling => 0
      :weighed(out) | :dispatched(out, _) => dry_per_unit(out.moisture)
    }
  }
}

pub spec fn exact_dry(depot: Sheet, source: Source, kg: Kg) -> Int {
  kg.units * dryness(depot, source)
}

pub spec fn exact_dry_in(depot: Sheet, lot: Size) -> Int {
  taker = depot.lots.get(lot) else return 0
  taker.draws.entry_list().sum(draw => exact_dry(depot, draw.key, draw.value))
}

pub spec fn exact_dry_held(depot: Sheet, lot: Size) -> Int {
  match depot.lots.get(lot)?.stage else :filling {
    :filling => exact_dry_in(depot, lot)
    :weighed(out) | :dispatched(out, _) => out.weight.units * dry_per_unit(out.moisture)
  }
}

pub spec fn exact_gain(depot: Sheet, lot: Size) -> Int {
  exact_dry_held(depot, lot) - exact_dry_in(depot, lot)
}

// `kg` at this moisture has this dry weight, to the nearest 0.01 kg.
spec fn is_nearest(kg: Kg, moisture: Moisture, dry: Int) -> Bool {
  unit = dry_per_unit(moisture)
  -unit <= 2 * (kg.units * unit - dry) <= unit
}
