import random
import ./model { Model }
import ./samples { add_filled_lot, passed_through, random_remainders, random_season, two_premiums }
import ./sheet { Weighing }

test "her cocoa is dispatched, at the depot or lost, and moving it into a lot changes none of those" {
  expected = Whereabouts {
    deliveries: [0, 2],
    dispatched: [(0, 208_125_000), (1, 162_800_000)],
    at_depot: 42_550_000,
    lost: 2_775_000,
  }

  var depot = two_premiums()
  expect of_farmer(depot, "ama mensah") == expected
  add_filled_lot(edit depot, [(:delivery(2), 46)])
  expect of_farmer(depot, "ama mensah") == expected
  depot.weigh(2, Weighing { weight: 46, moisture: 7.5 })
  expect of_farmer(depot, "ama mensah") == expected
}

test "a gain makes up for no loss, and a later loss falls on the gain too" {
  regained = of_farmer(passed_through([900, 1000]), "ama")
  expect (regained.at_depot, regained.lost) == (832_500_000, 92_500_000)
  shrunk = of_farmer(passed_through([1250, 1000]), "ama")
  expect (shrunk.at_depot, shrunk.lost) == (740_000_000, 185_000_000)
}

// Tracing rounds to milligrams at each stage, and the model doesn't.
fn is_near(dry: Milligrams, kg: F64) -> Bool { (F64(dry) - kg * 1e6).abs() < 20.0 }

fn expect_same(depot: Sheet, model: Model, key: Str) {
  found = of_farmer(depot, key)
  expect found.deliveries == model.deliveries_of(key)
  expect found.dispatched.map(((lot, _)) => lot) == model.lots_sent_with(key)
  for (lot, dry) in found.dispatched { expect is_near(dry, model.left_of(key, :lot(lot))) }
  expect is_near(found.at_depot, model.at_depot(key)) and is_near(found.lost, model.lost(key))
  expect is_near(
    found.dispatched.sum(((_, dry)) => dry) + found.at_depot + found.lost,
    model.delivered_dry(key),
  )
}

test "the three parts are what the model works out, and add up to what she delivered" {
  set_time_limit(120s)
  for seed in 0..150 {
    var rng = random.new(u64.wrap(seed))
    (depot, model) = if seed % 3 == 0 {
      random_remainders(edit rng)
    } else {
      random_season(edit rng)
    }

    for key in model.farmer_keys() { expect_same(depot, model, key) }
  }
}
