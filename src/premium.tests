import unicode
import ./amounts { Moisture, Weight }
import ./changes { Change }
import ./samples { add_filled_lot, delivery, dispatched, to_tema }
import ./sheet { Weighing }

fn payments(depot: Sheet, lot: Size) -> List<Text> {
  (shares(depot, lot) else panic("it can be divided")).map(share => "{share.farmer} {share.amount}")
}

// Sends these deliveries as one lot, which loses a little, and divides the premium.
fn paid_for(deliveries: [(Name, Weight, Moisture)], amount: Premium) -> List<Text> {
  var depot = Sheet.new()
  depot.add_lot()
  for at, (farmer, weight, moisture) in deliveries {
    depot.add_delivery(delivery(farmer, weight, moisture))
    depot.set_draw(0, :delivery(at), weight)
  }

  depot.weigh(0, Weighing { weight: 150, moisture: 0 })
  depot.dispatch(0, to_tema())
  depot.set_premium(0, amount)
  payments(depot, 0)
}

test "water earns no premium" {
  expect paid_for([("Ama", 100, 20), ("Kofi", 80, 0)], 500) == ["Ama 250.00", "Kofi 250.00"]
}

test "an odd pesewa goes to the earliest of equals" {
  expect paid_for([("Yaw", 60, 8), ("Ama", 60, 8), ("Esi", 60, 8)], 100)
    == ["Yaw 33.34", "Ama 33.33", "Esi 33.33"]
}

test "a farmer's deliveries are paid as one, however the name was capitalized" {
  expect paid_for([("Ɛsi", 50, 8), ("Ama", 100, 8), ("ɛSI", 50, 8)], 0.02)
    == ["Ɛsi 0.01", "Ama 0.01"]
}

test "a name with a doubled space or an invisible mark is the same farmer's" {
  other = each("Ama  Mensah", "\u{200e}Ama Mensah")
  expect paid_for([("Ama Mensah", 100, 8), (other, 100, 8)], 100) == ["Ama Mensah 100.00"]
}

// The premium list and the warning about a new name have to agree on this.
fn are_one_farmer(first: Name, second: Name) -> Bool {
  var depot = Sheet.new()
  for farmer in [first, second] { depot.add_delivery(delivery(farmer, 100, 8)) }
  is_called_new = Change.add_delivery(depot.deliveries[1]).describe(depot).contains("who is new")
  is_paid_once = paid_for([(first, 100, 8), (second, 100, 8)], 100).size == 1
  expect is_called_new != is_paid_once
  is_paid_once
}

test "no space or invisible character, anywhere in a name, makes another farmer" {
  for code in 0..0x110000 {
    char = Char.of(u32(code)) else continue
    if char.is_space() {
      expect are_one_farmer("Adé Ofori", "ADÉ{char}ofori")
      expect are_one_farmer("Adé Ofori", "{char}Adé {char}Ofori{char}")
    } else if unicode.is_default_ignorable(char) {
      expect are_one_farmer("Adé Ofori", "{char} Ade{char}\u{301} {char} Of{char}ori{char}")
    }
  }
}

test "names that look different are different farmers'" {
  expect not are_one_farmer("Adé Ofori", each("Ade Ofori", "AdéOfori", "Adé Ɔfori", "Adé Ofori 2"))
}

test "a premium reaches the farmers of a lot that was combined" {
  var depot = dispatched()
  depot.set_premium(1, 1000)
  expect payments(depot, 1) == ["Ama Mensah 405.22", "Kofi Boateng 262.65", "Yaw Owusu 332.13"]
  expect shares(depot, 0) is none
}

test "the largest premium that can be typed still adds up" {
  expect paid_for([("Ama", 100, 0), ("Kofi", 100, 0)], Cedis.units(Int.max_value()))
    == ["Ama 46116860184273879.04", "Kofi 46116860184273879.03"]
}

test "a lot that's all gain has no farmer to pay" {
  var depot = Sheet.new()
  depot.add_delivery(delivery("Ama", 0.01, 8))
  add_filled_lot(edit depot, [(:delivery(0), 0.01)])
  depot.weigh(0, Weighing { weight: 1_000_000, moisture: 8 })
  add_filled_lot(edit depot, [(:lot(0), 0.01)])
  depot.weigh(1, Weighing { weight: 0.01, moisture: 8 })
  depot.dispatch(1, to_tema())
  expect shares(depot, 1) is none
}
