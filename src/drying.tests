import ./samples { add_filled_lot, delivery, two_stages }

fn one_lot(moisture: Moisture) -> Sheet {
  var depot = Sheet.new()
  depot.add_delivery(delivery("Ama", 100, moisture))
  add_filled_lot(edit depot, [(:delivery(0), 100)])
  depot
}

test "a loss is split into drying and the rest" {
  // 108 kg and 70 kg of dry cocoa weigh 192.43 kg at 7.5%.
  expect losses(two_stages(), 0) == Losses { drying: 7.57, unexplained: 2.43 }
  expect losses(two_stages(), 1) is none
}

test "a lot that's combined comes in at the moisture that it was dried to" {
  expect dry_taken_in(two_stages(), 1) == 92_500_000 + 46_000_000
}

test "cocoa that takes up water has a drying gain, and nothing unexplained" {
  var depot = one_lot(5.5)
  depot.weigh(0, Weighing { weight: 105, moisture: 10 })
  expect losses(depot, 0) == Losses { drying: -5, unexplained: 0 }
}

test "the forecast allows for drying, and never for wetting" {
  expect forecast(one_lot(26), 0) == 80 and forecast(one_lot(6), 0) == 100
}

test "a loss or a gain is large from just over 1%" {
  cases: List<(Weight, Finding)> = [
    (98.99, :large_loss),
    (99, :within_tolerance),
    (101, :within_tolerance),
    (101.01, :large_gain),
  ]

  (weight, expected) = each(cases)
  var depot = one_lot(8)
  depot.weigh(0, Weighing { weight, moisture: 8 })
  expect finding(depot, 0) == expected
}
