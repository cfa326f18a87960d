import ./amounts { Weight }
import ./reports
import ./samples { add_filled_lot, add_weighed_lot, delivery, passed_through, to_tema, two_stages }
import ./sheet { Weighing }

test "one uncertified delivery is enough, until it's taken out again" {
  var depot = two_stages()
  depot.set_draw(1, :delivery(2), 0.01)
  expect judge(depot) == [:certified, :mixed_with(:delivery(2))]
  depot.set_draw(1, :delivery(2), none)
  expect judge(depot) == [:certified, :certified]
}

test "a trace of uncertified cocoa is followed through many stages, in any order of lots" {
  var depot = Sheet.new()
  depot.add_delivery(delivery("Yaw", 1, 7, is_certified: false))
  depot.add_delivery(delivery("Ama", 10_000, 7))
  for _ in 0..20 { depot.add_lot() }
  for lot in reverse 0..20 {
    depot.set_draw(lot, :delivery(1), 100)
    depot.set_draw(lot, if lot == 19 { :delivery(0) } else { :lot(lot + 1) }, 0.01)
    depot.weigh(lot, Weighing { weight: 100, moisture: 7 })
  }

  expect not judge(depot).has(:certified)
  expect explain(judge(depot), 0)
    == "Not certified: it has uncertified cocoa from D1, by way of L20"
}

test "cocoa from nowhere isn't certified, and nor is an empty lot" {
  var depot = two_stages()
  depot.weigh(0, Weighing { weight: 250, moisture: 7.5 })
  add_filled_lot(edit depot, [(:lot(0), 150)])
  depot.add_lot()
  verdicts = judge(depot)
  expect explain(verdicts, 2) == "Not certified: L1 weighed out with more cocoa than went into it"
  expect explain(verdicts, 3) == "Not certified: L4 is empty"
}

test "the cause that's named doesn't depend on the order of typing" {
  var depot = Sheet.new()
  for _ in 0..2 {
    depot.add_delivery(delivery("Yaw", 10, 7, is_certified: false))
  }

  add_filled_lot(edit depot, [(:delivery(1), 1), (:delivery(0), 1)])
  expect judge(depot) == [:mixed_with(:delivery(0))]
}

test "gains add up through the stages, and the note names the lot where they passed 1%" {
  var depot = passed_through([1010, 1020.10, 1030.30, 1040.60])
  depot.dispatch(3, to_tema())
  expect judge(depot) == [:certified, :gained, :mixed_with(:lot(1)), :mixed_with(:lot(2))]
  expect reports.dispatch_note(depot, judge(depot), 3) is some(note)
    and note.contains("Not certified: L2 weighed out with more cocoa than went into it")
}

test "gains that add up to exactly 1% pass" {
  expect judge(passed_through([1006, 1010])) == [:certified, :certified]
  expect judge(passed_through([1006, 1010.01])) == [:certified, :gained]
}

test "a part of a lot carries its part of the gain" {
  var depot = passed_through([1010])
  depot.add_delivery(delivery("Esi", 1000, 7.5))
  add_weighed_lot(edit depot, [(:lot(0), 505), (:delivery(1), 1000)], 1515)
  add_weighed_lot(edit depot, [(:lot(0), 333.33)], 333.33)
  add_filled_lot(edit depot, [(:lot(2), 0.01)])
  expect judge(depot) == [:certified, :certified, :certified, :certified]
  depot.weigh(1, Weighing { weight: 1515.01, moisture: 7.5 })
  expect judge(depot) == [:certified, :gained, :certified, :certified]
}

test "a loss shrinks an earlier gain in proportion, and doesn't cancel it" {
  depot = passed_through([1008, 1000, 1008])
  expect judge(depot) == [:certified, :certified, :gained]
  page = reports.pages(depot, judge(depot), 2)[0].text.words().list().join(" ")
  expect page.contains("yes 917.659 98.42% Unexplained gain 14.741 1.58%")
}

test "no mixing or loss wins certification back" {
  var depot = passed_through([1006, 1010.01])
  depot.add_delivery(delivery("Esi", 100_000, 7.5))
  add_weighed_lot(edit depot, [(:lot(1), 0.01), (:delivery(1), 100_000)], 99_000)
  expect explain(judge(depot), 2)
    == "Not certified: L2 weighed out with more cocoa than went into it"
}

test "a thousand of the smallest gains are counted exactly" {
  verdicts = judge(passed_through(List.filled_by(1001, at => Weight.units(100_001 + at))))
  expect verdicts == List.filled(1000, Verdict.certified) + [:gained]
}

test "the heaviest lots can be all gain, and still be combined" {
  var depot = passed_through([])
  for _ in 0..20 {
    add_weighed_lot(edit depot, [(:delivery(0), 0.01)], 1_000_000)
  }

  add_filled_lot(edit depot, List<(Source, Weight)>.filled_by(20, at => (:lot(at), 1_000_000)))
  expect judge(depot) == List.filled(20, Verdict.gained) + [:mixed_with(:lot(0))]
}
