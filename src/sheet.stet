// What the depot has recorded, and the rules for changing it.
import time { Date }
import ./amounts { Moisture, Weight }

pub type Name = Text where not it.is_blank()

pub data Delivery {
  date: Date,
  farmer: Name,
  weight: Weight,
  moisture: Moisture,
  is_certified: Bool,
}

pub type Sheet { pub readonly deliveries: List<Delivery> = [] }

pub fn Sheet.new() -> Sheet { Sheet {} }

pub fn Sheet.add_delivery(edit self, take delivery: Delivery) { @deliveries.push(delivery) }
