import ./samples { two_premiums }

fn earned(earnings: Earnings) -> List<Text> {
  earnings.by_farmer.map((key, pesewas) => "{key} {pesewas}").sorted()
}

test "a farmer earns her shares of every lot, however her name was capitalized" {
  expect earned(Earnings.new(two_premiums())) == ["ama mensah 119000", "kofi boateng 31000"]
}

test "a premium that's replaced counts in place of the old one" {
  var depot = two_premiums()
  before = Earnings.new(depot)
  depot.set_premium(1, 800)
  raised = before.after(depot)
  expect earned(raised) == ["ama mensah 145400", "kofi boateng 34600"]
  depot.set_premium(0, 0)
  expect earned(raised.after(depot)) == ["ama mensah 70400", "kofi boateng 9600"]
}
