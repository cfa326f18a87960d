import ./samples { add_weighed_lot, delivery, partly_paid, to_tema, today }

fn statement_of(depot: Sheet, key: Str) -> Text {
  earned = Earnings.new(depot)
  account = accounts.list(depot, earned).first_where(each_one => each_one.key == key)
    else panic("she has an account")
  "{about_cocoa(depot, earned, account, today())}\n{about_money(depot, account)}"
}

fn lot_lines(text: Str) -> List<Text> {
  section = text.cut_text("Share (GHS)\n").1 else panic("it has lots")
  section.cut_text("\n\n").0.lines().map(line => line.words().list().join(" "))
}

test "a statement has her deliveries, lots, dry weight, payments and balance" {
  var depot = partly_paid()
  depot.pay(samples.payment("Ama Mensah", 90, 190))
  depot.cancel_payment(2)
  expect statement_of(depot, "ama mensah") == """
    FARMER'S STATEMENT
    Farmer  Ama Mensah
    Date    2027-01-08

    Delivery  Date            Kg   Dry kg
    D1        2027-01-08  300.00  277.500
    D3        2027-01-08  150.00  138.750
    Total                 450.00  416.250

    Lot and buyer       Dry kg  Share (GHS)
    L1 Tema warehouse  208.125       750.00
    L2 Takoradi port   162.800       440.00

    Her dry weight       Dry kg
    Dispatched          370.925
    Still at the depot   42.550
    Lost (unexplained)    2.775

    Payment  Date             GHS
    P1       2027-01-08  1,000.00
    P3       2027-01-08     90.00  canceled

    Her balance       GHS
    Earned       1,190.00
    Paid         1,000.00
    Owed           190.00

    """
}

test "a statement says when she's overpaid, and when a part of it is empty" {
  var depot = partly_paid()
  depot.pay(samples.payment("Abena", 25, 25))
  abena = statement_of(depot, "abena")
  expect abena.contains("No deliveries.") and abena.ends_with("Overpaid     25.00\n")
  esi = statement_of(depot, "esi")
  expect esi.contains("None of her cocoa has been dispatched.") and esi.contains("No payments.")
}

test "two lots with no weight or money to show share a line, and one with a pesewa keeps its own" {
  var depot = Sheet.new()
  depot.add_delivery(delivery("Ama", 1, 7.5))
  depot.add_delivery(delivery("Kofi", 999, 7.5))
  add_weighed_lot(edit depot, [(:delivery(0), 1), (:delivery(1), 999)], 1000)
  for _ in 0..2 { add_weighed_lot(edit depot, [(:lot(0), 0.10)], 0.10) }
  for lot in 0..3 { depot.dispatch(lot, to_tema()) }
  summed: List<Text> = ["L1 Tema warehouse 0.925 no premium", "Traces in 2 lots 0.000"]
  expect lot_lines(statement_of(depot, "ama")) == summed

  depot.set_premium(1, 1)
  expect lot_lines(statement_of(depot, "ama")) == summed

  depot.set_premium(1, 10)
  text = statement_of(depot, "ama")
  expect lot_lines(text) == [
    "L1 Tema warehouse 0.925 no premium",
    "L2 Tema warehouse 0.000 0.01",
    "L3 Tema warehouse 0.000 no premium",
  ]
  expect text.ends_with("Owed         0.01\n")
}
