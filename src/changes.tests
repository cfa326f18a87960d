// Long runs of random changes are made to the sheet and to the plain model.
import random
import ./amounts { Kg }
import ./certification
import ./makeup
import ./model { Model, any_change, any_lot_near_the_limit, float }
import ./premium
import ./reports
import ./samples { passed_through }
import ./sheet_file

fn expect_same_lot(depot: Sheet, model: Model, lot: Size) {
  expect (certification.judge(depot)[lot] is :certified) == model.is_certified(:lot(lot))

  traced = makeup.of_lot(depot, lot).by_delivery
  for at in 0..model.deliveries.size {
    expect traced.has(at) == model.contains(:lot(lot), :delivery(at))
    exact = model.dry_out(lot) * model.fraction(:lot(lot), at)
    expect (F64(traced.get(at) else 0) / 1e6 - exact).abs() < 0.00002
  }

  out = model.lots[lot].out else return
  losses = drying.losses(depot, lot) else panic("it has been weighed")
  missing = (model.dry_in(lot) - model.dry_out(lot)) / model.dry(:lot(lot), 1)
  expect (float(losses.unexplained) - missing).abs() < 0.00501
  expect losses.drying + losses.unexplained + out.weight
    == model.lots[lot].takes.values().sum(kg => Kg(kg))
}

fn expect_same_shares(depot: Sheet, model: Model, lot: Size) {
  var fractions = Map<Text, F64>(), whole = 0.0
  for at, delivery in model.deliveries {
    if not model.contains(:lot(lot), :delivery(at)) { continue }
    fractions.get_or_insert(delivery.farmer.lower_ascii(), 0.0) += model.fraction(:lot(lot), at)
    whole += model.fraction(:lot(lot), at)
  }

  shares = premium.shares(depot, lot) else panic("it has been sent")
  expect shares.size == fractions.size
    and shares.sum(share => share.amount) == model.lots[lot].premium

  // Tracing rounds to milligrams, which matters only if very little was sent.
  paid = F64(model.lots[lot].premium.units)
  slack = paid * 0.00002 / (whole * model.dry(:lot(lot), model.left(:lot(lot))))
  for share in shares {
    fraction =
      fractions.get(share.farmer.lower_ascii()) else panic("only those who contributed are paid")
    expect (F64(share.amount.units) - paid * fraction / whole).abs() < 1.0 + slack
  }
}

// All that has been sent of a delivery, in whatever lots, is no more than it brought.
fn expect_nothing_sent_twice(depot: Sheet, model: Model) {
  sent = depot.lot_positions().filter_map(lot => makeup.of_dispatch(depot, lot))
  for at, delivery in model.deliveries {
    brought = if delivery.is_struck_out {
      0.0
    } else {
      model.dry(:delivery(at), delivery.weighing.weight)
    }

    expect F64(sent.sum(traced => traced.by_delivery.get(at) else 0)) / 1e6 < brought + 0.00002
  }
}

// Checks what the clerk is told of a weighing that has just been made.
fn expect_weighing_message(depot: Sheet, model: Model, change: Change) {
  :weigh(lot, out) = change else return
  dried = model.dried_to(lot, out.moisture)
  gain = "L{lot + 1} has an unexplained gain of {(out.weight - dried).text().with_commas()} kg"
  would_be_certified = model.lots[lot].takes.all((source, _) => model.is_certified(source))
  expected = if would_be_certified and not model.is_certified(:lot(lot)) {
    "{gain}, so it isn't certified."
  } else if out.weight > dried {
    "{gain}."
  } else if dried > model.lots[lot].taken_in() {
    "L{lot + 1} took up {(dried - model.lots[lot].taken_in()).text().with_commas()} kg of water,"
      + " and its unexplained loss is {(dried - out.weight).text().with_commas()} kg."
  } else {
    "L{lot + 1} lost {(model.lots[lot].taken_in() - dried).text().with_commas()} kg in drying,"
      + " and {(dried - out.weight).text().with_commas()} kg is unexplained."
  }

  // Whatever the model says, the clerk is never told of a weight below zero.
  message = change.describe(depot)
  expect not message.contains("-")
  expect message == expected
}

fn notes(depot: Sheet) -> List<Text?> {
  verdicts = certification.judge(depot)
  depot.lot_positions().map(lot => reports.dispatch_note(depot, verdicts, lot))
}

// Returns whether the sheet accepted the change.
fn tries(edit depot: Sheet, change: Change) -> Bool {
  change.apply(edit depot) catch _ { return false }
  true
}

// Returns the most stages of mixing that a dispatched lot went through.
fn run_season(seed: Int) -> Int {
  var rng = random.new(u64.wrap(seed))
  var depot = Sheet.new()
  var model = Model {}
  var notes_before = notes(depot)
  for _ in 0..300 {
    change = any_change(edit rng, model)
    before = depot
    is_accepted = tries(edit depot, change)
    expect is_accepted == model.allows(change)
    if not is_accepted {
      expect depot == before
      continue
    }

    model.make(change)
    expect_weighing_message(depot, model, change)
    notes_now = notes(depot)
    for lot, note in notes_before {
      expect note is none or change == :cancel_dispatch(lot) or notes_now[lot] == note
    }

    notes_before = notes_now
  }

  for lot in 0..model.lots.size {
    expect_same_lot(depot, model, lot)
    if model.lots[lot].is_sent() { expect_same_shares(depot, model, lot) }
  }

  expect_nothing_sent_twice(depot, model)
  reread = sheet_file.decode(sheet_file.encode(depot))
  expect reread.deliveries == depot.deliveries and notes(reread) == notes(depot)
  for at, lot in depot.lots {
    expect reread.lots[at].draws == lot.draws and reread.lots[at].stage == lot.stage
  }

  reread.lots.filter(lot => lot.stage is :dispatched(_, _)).map(lot => Int(lot.depth) + 1).max()
    else 0
}

test "the sheet agrees with the model, in seasons that reach deep blends" {
  set_time_limit(120s)
  depths = List.filled_by(300, seed => run_season(seed))
  expect depths.count(depth => depth >= 3) >= 30
}

test "a lot of certified deliveries is certified just while it's within 1% of them, at any stage" {
  var certified_with_gain = 0, stopped_by_earlier_gain = 0
  for seed in 0..300 {
    var rng = random.new(u64.wrap(seed)), depot = Sheet.new(), model = Model {}
    for _ in 0..10 {
      for change in any_lot_near_the_limit(edit rng, model) {
        change.apply(edit depot)
        model.make(change)
        expect_weighing_message(depot, model, change)
      }
    }

    for lot, verdict in certification.judge(depot) {
      // Whatever the model says, no paper has Certified above a gain that's a gram too large.
      traced = makeup.of_lot(depot, lot)
      if verdict is :certified {
        expect traced.unexplained < traced.by_delivery.values().sum() / 100 + 1000
        if traced.unexplained > 0 { certified_with_gain += 1 }
      }

      expect (verdict is :certified) == model.is_certified(:lot(lot))
      if verdict is :gained and drying.finding(depot, lot) == :within_tolerance {
        stopped_by_earlier_gain += 1
      }
    }
  }

  expect certified_with_gain >= 500 and stopped_by_earlier_gain >= 100
}

test "the clerk is told of a gain that costs certification, even if it's under 0.005 kg" {
  // L1 is at the limit, with 934.250 kg dry, and this comes to 934.251 kg.
  var depot = passed_through([1010, 1010])
  change = Change.weigh(1, Weighing { weight: 1012.19, moisture: 7.7 })
  change.apply(edit depot)
  expect change.describe(depot) == "L2 has an unexplained gain of 0.00 kg, so it isn't certified."
}
