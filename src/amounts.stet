// Weights, moisture and money, and how the clerk types and reads them.
import decimal

pub type Kg = Decimal(2)

// One reading of a scale. The upper limit is far above any real lot, and keeps dry weights in an
// Int.
pub type Weight = Kg where 0 < it <= 1_000_000

pub type Percent = Decimal(1)

// The part of a weight that's water.
pub type Moisture = Percent where 0 <= it < 100

pub type Cedis = Decimal(2)

// A premium of 0 means that none was paid.
pub type Premium = Cedis where it >= 0

// What's handed to a farmer in one payment.
pub type Cash = Cedis where it > 0

// A sum of money. Any number of premiums fit in it, however large each one is.
pub type Pesewas = i128

// Reads digits with at most one point. A comma is refused, since 62,500 could mean two things.
fn read_units(typed: Str, places: Int) -> Int? {
  text = typed.trim()
  if not text.bytes.all(byte => byte.is_digit() or byte == '.') { return none }
  decimal.read_entered(text, places)
}

pub fn read_weight(typed: Str) -> Weight? { Weight.of(Kg.units(try read_units(typed, 2))) }

pub fn is_zero(typed: Str) -> Bool { read_units(typed, 2) == 0 }

pub fn read_moisture(typed: Str) -> Moisture? {
  Moisture.of(Percent.units(try read_units(typed.trim().trim_suffix("%"), 1)))
}

pub fn read_premium(typed: Str) -> Premium? { Premium.of(Cedis.units(try read_units(typed, 2))) }

pub fn read_cash(typed: Str) -> Cash? { Cash.of(Cedis.units(try read_units(typed, 2))) }

pub fn cedis_text(cedis: Cedis) -> Text { cedis.text().with_commas() }

pub fn kg_text(kg: Kg) -> Text { kg.text().with_commas() }

pub fn pesewas_text(sum: Pesewas) -> Text { decimal.text(sum, 2).with_commas() }
