import ./samples { add_filled_lot, delivery, two_stages }
import ./sheet { Weighing }

test "one uncertified delivery is enough, until it's taken out again" {
  var depot = two_stages()
  depot.set_draw(1, :delivery(2), 0.01)
  expect judge(depot) == [:certified, :mixed_with(:delivery(2))]
  depot.set_draw(1, :delivery(2), none)
  expect judge(depot) == [:certified, :certified]
}

test "a trace of uncertified cocoa is followed through many stages, in any order of lots" {
  var depot = Sheet.new()
  depot.add_delivery(delivery("Yaw", 1, 7, is_certified: false))
  depot.add_delivery(delivery("Ama", 10_000, 7))
  for _ in 0..20 { depot.add_lot() }
  for lot in reverse 0..20 {
    depot.set_draw(lot, :delivery(1), 100)
    depot.set_draw(lot, if lot == 19 { :delivery(0) } else { :lot(lot + 1) }, 0.01)
    depot.weigh(lot, Weighing { weight: 100, moisture: 7 })
  }

  expect not judge(depot).has(:certified)
  expect explain(judge(depot), 0)
    == "Not certified: it has uncertified cocoa from D1, by way of L20"
}

test "cocoa from nowhere isn't certified, and nor is an empty lot" {
  var depot = two_stages()
  depot.weigh(0, Weighing { weight: 250, moisture: 7.5 })
  add_filled_lot(edit depot, [(:lot(0), 150)])
  depot.add_lot()
  verdicts = judge(depot)
  expect explain(verdicts, 2) == "Not certified: L1 weighed out with more cocoa than went into it"
  expect explain(verdicts, 3) == "Not certified: L4 is empty"
}

test "the cause that's named doesn't depend on the order of typing" {
  var depot = Sheet.new()
  for _ in 0..2 {
    depot.add_delivery(delivery("Yaw", 10, 7, is_certified: false))
  }

  add_filled_lot(edit depot, [(:delivery(1), 1), (:delivery(0), 1)])
  expect judge(depot) == [:mixed_with(:delivery(0))]
}
