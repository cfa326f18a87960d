import ./samples { add_filled_lot, delivery, two_stages }
import ./sheet { Weighing }

fn parts(pairs: [(Size, Milligrams)]) -> Map<Size, Milligrams> { Map.of_pairs(pairs) }

test "a lot is traced through the lots that it was combined from" {
  // L2 has 92.5 kg dry from L1, which is D1 and D2 as 108 to 70, and 46 kg dry from D3.
  expect of_lot(two_stages(), 1).by_delivery
    == parts([(0, 56_123_596), (1, 36_376_404), (2, 46_000_000)])
}

test "a delivery that arrives by several routes is listed once" {
  var depot = Sheet.new()
  depot.add_delivery(delivery("Ama", 100, 0))
  add_filled_lot(edit depot, [(:delivery(0), 60)])
  depot.weigh(0, Weighing { weight: 60, moisture: 0 })
  add_filled_lot(edit depot, [(:delivery(0), 10), (:lot(0), 20)])
  depot.weigh(1, Weighing { weight: 30, moisture: 0 })
  add_filled_lot(edit depot, [(:delivery(0), 30), (:lot(0), 40), (:lot(1), 30)])
  expect of_lot(depot, 2) == Makeup { by_delivery: parts([(0, 100_000_000)]) }
}

test "a gain is credited to no delivery, in that lot or a later one" {
  var depot = Sheet.new()
  depot.add_delivery(delivery("Ama", 100, 0))
  add_filled_lot(edit depot, [(:delivery(0), 100)])
  depot.weigh(0, Weighing { weight: 400, moisture: 0 })
  add_filled_lot(edit depot, [(:lot(0), 200)])
  expect of_lot(depot, 0)
    == Makeup { by_delivery: parts([(0, 100_000_000)]), unexplained: 300_000_000 }
  expect of_lot(depot, 1)
    == Makeup { by_delivery: parts([(0, 50_000_000)]), unexplained: 150_000_000 }
}

test "lots that are split and joined again and again are traced quickly" {
  var depot = Sheet.new()
  depot.add_delivery(delivery("Ama", 200, 0))
  for lot in 0..200 {
    pair = lot / 2 * 2
    add_filled_lot(
      edit depot,
      if pair == 0 { [(:delivery(0), 100)] } else { [(:lot(pair - 2), 50), (:lot(pair - 1), 50)] },
    )
    depot.weigh(lot, Weighing { weight: 100, moisture: 0 })
  }

  expect of_lot(depot, 199).by_delivery == parts([(0, 100_000_000)])
}
