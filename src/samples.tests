// Sheets for the tests to start from.
import random
import time { Date }
import ./amounts { Cash, Cedis, Moisture, Weight }
import ./model { Model, any_change, any_lot_with_a_remainder }
import ./sheet { Delivery, Dispatch, Name, Payment, Sheet, Source, Weighing }

pub fn today() -> Date { Date.of(2027, 1, 8) else panic("that's a date") }

pub fn delivery(
  farmer: Name,
  weight: Weight,
  moisture: Moisture,
  is_certified: Bool = true,
) -> Delivery {
  Delivery { date: today(), farmer, weighing: Weighing { weight, moisture }, is_certified }
}

pub fn add_filled_lot(edit depot: Sheet, draws: [(Source, Weight)]) {
  depot.add_lot()
  for (source, weight) in draws { depot.set_draw(depot.lots.size - 1, source, weight) }
}

// The lot weighs out at 7.5% moisture.
pub fn add_weighed_lot(edit depot: Sheet, draws: [(Source, Weight)], weight: Weight) {
  add_filled_lot(edit depot, draws)
  depot.weigh(depot.lots.size - 1, Weighing { weight, moisture: 7.5 })
}

// A delivery of 1,000 kg goes through a lot for each weight, and each takes all of the one before.
pub fn passed_through(weights: [Weight]) -> Sheet {
  var depot = Sheet.new()
  depot.add_delivery(delivery("Ama", 1000, 7.5))
  var draw: (Source, Weight) = (:delivery(0), 1000)
  for at, weight in weights {
    add_weighed_lot(edit depot, [draw], weight)
    draw = (:lot(at), weight)
  }

  depot
}

// L1 is dried from D1 and D2. L2 is filling, with part of L1 and all of D3, which isn't certified.
pub fn two_stages() -> Sheet {
  var depot = Sheet.new()
  depot.add_delivery(delivery("Ama Mensah", 120, 10))
  depot.add_delivery(delivery("Kofi Boateng", 100, 12.5))
  depot.add_delivery(delivery("Yaw Owusu", 50, 8, is_certified: false))
  add_filled_lot(edit depot, [(:delivery(0), 120), (:delivery(1), 80)])
  depot.weigh(0, Weighing { weight: 190, moisture: 7.5 })
  add_filled_lot(edit depot, [(:lot(0), 100), (:delivery(2), 50)])
  depot
}

pub fn to_tema() -> Dispatch {
  Dispatch { date: today(), sender: "Sefwi depot", buyer: "Tema warehouse", vehicle: "GT 4821-26" }
}

// The same as `two_stages`, once L2 has been weighed and sent.
pub fn dispatched() -> Sheet {
  var depot = two_stages()
  depot.weigh(1, Weighing { weight: 148, moisture: 7 })
  depot.dispatch(1, to_tema())
  depot
}

// Each lot takes the last one's remainder, so L3 is sent with under half a gram each of D1 and D2.
pub fn remainders(is_esi_certified: Bool = true) -> Sheet {
  var depot = Sheet.new()
  depot.add_delivery(delivery("Ama", 600, 7.5))
  depot.add_delivery(delivery("Esi", 400, 7.5, is_esi_certified))
  depot.add_delivery(delivery("Kofi", 999, 7.5))
  depot.add_delivery(delivery("Yaw", 999.20, 7.5))
  add_weighed_lot(edit depot, [(:delivery(0), 600), (:delivery(1), 400)], 1000)
  add_weighed_lot(edit depot, [(:lot(0), 1), (:delivery(2), 999)], 1000)
  add_weighed_lot(edit depot, [(:lot(1), 0.80), (:delivery(3), 999.20)], 1000)
  depot.dispatch(2, to_tema())
  depot
}

// Ama and Kofi have 100 kg each in L1, which is sent with a premium of 1,000.00.
pub fn one_premium() -> Sheet {
  var depot = Sheet.new()
  depot.add_delivery(delivery("Ama", 100, 7.5))
  depot.add_delivery(delivery("Kofi", 100, 7.5))
  add_weighed_lot(edit depot, [(:delivery(0), 100), (:delivery(1), 100)], 200)
  depot.dispatch(0, Dispatch { ..to_tema(), premium: 1000 })
  depot
}

// Ama has earned 1,190.00 from two lots and Kofi 310.00. Esi's cocoa is still at the depot, and
// Yaw's only delivery is struck out.
pub fn two_premiums() -> Sheet {
  var depot = Sheet.new()
  depot.add_delivery(delivery("Ama Mensah", 300, 7.5))
  depot.add_delivery(delivery("Kofi Boateng", 100, 7.5))
  depot.add_delivery(delivery("ama MENSAH", 150, 7.5))
  depot.add_delivery(delivery("Esi", 50, 7.5))
  depot.add_delivery(Delivery { ..delivery("Yaw", 70, 7.5), is_struck_out: true })
  add_weighed_lot(edit depot, [(:delivery(0), 300), (:delivery(1), 100)], 396)
  add_weighed_lot(edit depot, [(:lot(0), 96), (:delivery(2), 104)], 200)
  depot.dispatch(0, Dispatch { ..to_tema(), premium: 1000 })
  depot.dispatch(1, Dispatch { ..to_tema(), buyer: "Takoradi port", premium: 500 })
  depot
}

pub fn payment(farmer: Name, amount: Cash, was_owed: Cedis) -> Payment {
  Payment { date: today(), farmer, amount, was_owed }
}

// The same as `two_premiums`, once Ama has had 1,000.00 as P1, and Kofi all of his as P2.
pub fn partly_paid() -> Sheet {
  var depot = two_premiums()
  depot.pay(payment("Ama Mensah", 1000, 1190))
  depot.pay(payment("Kofi Boateng", 310, 310))
  depot
}

// L1 makes 1,000,000 kg of Ama's 0.01, and L2 is sent with 0.01 kg of that, which is all gain.
pub fn all_gain() -> Sheet {
  var depot = Sheet.new()
  depot.add_delivery(delivery("Ama", 0.01, 7.5))
  add_weighed_lot(edit depot, [(:delivery(0), 0.01)], 1_000_000)
  add_weighed_lot(edit depot, [(:lot(0), 0.01)], 0.01)
  depot.dispatch(1, to_tema())
  depot
}

// Makes those of 300 random changes that are allowed, to a sheet and to the plain model.
pub fn random_season(edit rng: random.Rng) -> (Sheet, Model) {
  var depot = Sheet.new(), model = Model {}
  for _ in 0..300 {
    change = any_change(edit rng, model)
    if not model.allows(change) { continue }
    change.apply(edit depot)
    model.make(change)
  }

  (depot, model)
}

// The same for seven random lots that each take the last one's remainder.
pub fn random_remainders(edit rng: random.Rng) -> (Sheet, Model) {
  var depot = Sheet.new(), model = Model {}
  for _ in 0..7 {
    for change in any_lot_with_a_remainder(edit rng, model) {
      change.apply(edit depot)
      model.make(change)
    }
  }

  (depot, model)
}
