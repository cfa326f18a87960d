import ./samples { add_filled_lot, dispatched, partly_paid, to_tema, two_stages }

test "a sheet reads back as it was saved" {
  var depot = dispatched()
  depot.set_premium(1, 1000)
  depot.dispatch(0, to_tema())
  expect decode(encode(depot)) == depot
}

test "a lot that takes from a later one reads back" {
  var depot = two_stages()
  add_filled_lot(edit depot, [(:delivery(1), 20)])
  depot.weigh(2, Weighing { weight: 19, moisture: 7.5 })
  depot.set_draw(1, :lot(2), 19)
  expect decode(encode(depot)) == depot
}

test "a file that breaks a rule is refused" {
  (before, after, reason) = each(
    (`"D2","weight":80.00`, `"D2","weight":100.01`, "D2 has only 100.00 kg to give."),
    (`"source":"L1"`, `"source":"L2"`, "L2 hasn't been weighed yet."),
    (`"source":"D2"`, `"source":"D1"`, "L1 lists D1 twice"),
    (`"source":"D2"`, `"source":"D4"`, "there's no D4"),
    (`"source":"D2"`, `"source":"D0"`, "there's no D0"),
    (`"source":"D2"`, `"source":""`, "there's no "),
    (`"number":2`, `"number":1`, "its lots aren't numbered from 1, each once"),
  )

  expect decode(encode(dispatched()).replace(before, after)) fails Damaged { reason: found }
    and found == reason
}

test "a file with a number out of range, or a field that a save would drop, is refused" {
  (before, after) =
    each(("12.5", "100.0"), ("120.00", "-1"), (`"farmer"`, `"village":"X","farmer"`))
  expect decode(encode(dispatched()).replace(before, after)) fails Damaged { .. }
}

test "payments read back, even one that's canceled or whose premium has been taken away" {
  var depot = partly_paid()
  depot.cancel_payment(0)
  for lot in 0..2 { depot.set_premium(lot, 0) }
  expect decode(encode(depot)) == depot
}

test "a file with a payment of nothing, or of more than was owed, is refused" {
  edited = encode(partly_paid()).replace(`"amount":310.00`, `"amount":` + each("0", "310.01"))
  expect decode(edited) fails Damaged { .. }
}

// L2 is sent before Kofi's name is corrected, and L1 after.
fn renamed() -> Sheet {
  var depot = dispatched()
  depot.pay(samples.payment("Kofi Boateng", 5, 5))
  depot.rename("Kofi Boateng", "Kofi Badu", may_join: false)
  changes.Change.dispatch(0, to_tema()).apply(edit depot)
  depot
}

test "the names that notes and receipts were written with read back" {
  expect decode(encode(renamed())) == renamed()
}

test "a file whose renamings don't fit its deliveries or its dispatches is refused" {
  (before, after, reason) = each(
    (`"delivery":2`, `"delivery":4`, "there's no D4"),
    (`"delivery":2`, `"delivery":0`, "there's no D0"),
    (`"renamings":1`, `"renamings":2`, "L1 was sent after a renaming that's missing"),
  )

  expect decode(encode(renamed()).replace(before, after)) fails Damaged { reason: found }
    and found == reason
}
