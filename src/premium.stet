// Divides a quality premium among the farmers whose cocoa was in a lot.
import unicode
import ./amounts { Cedis, Premium }
import ./drying { Milligrams }
import ./makeup
import ./sheet { Name, Sheet }

// One delivery's part of a lot. `key` is the same for every spelling of the farmer's name.
pub data Part { key: Text, farmer: Name, dry: Milligrams }

pub data Share { key: Text, farmer: Name, dry: Milligrams, amount: Cedis = 0 }

// Returns none if the lot hasn't been dispatched, or if nothing in it can be traced to a farmer.
pub fn shares(depot: Sheet, lot: Size) -> List<Share>? {
  claim (result is not none)
    == (makeup.of_dispatch(depot, lot) is some(sent) and sent.by_delivery.any((_, dry) => dry > 0))
  claim if result is some(paid) {
    depot.lots[lot].stage is :dispatched(_, dispatch)
      and paid.sum(share => share.amount) == dispatch.premium
  }

  :dispatched(_, dispatch) = depot.lots[lot].stage else return none
  traced = (try makeup.of_dispatch(depot, lot)).by_delivery
  parts = traced.keys().sorted().map(at => {
    farmer = depot.deliveries[at].farmer
    Part { key: unicode.name_key(farmer), farmer, dry: traced.get(at) else never }
  })

  prove every at, dry in traced {
    any part in parts { part.dry == dry }
  } by {
    prove traced.keys().sorted().has(at)
  }

  divide(dispatch.premium, parts)
}

// Pesewas that are left over go to those who lost most by rounding, and in a tie to the farmer who
// comes first in `parts`.
pub fn divide(premium: Premium, parts: [Part]) -> List<Share>? {
  spec whole = parts.sum(part => part.dry)
  claim (result is none) == (whole == 0)
  claim if result is some(paid) { has_each_farmer_once(paid, parts) }

  // **The shares add up exactly,** and each is less than a pesewa from its exact proportion.
  claim if result is some(paid) { paid.sum(share => share.amount) == premium }
  claim if result is some(paid) {
    every share in paid {
      -whole < share.amount.units * whole - premium.units * share.dry < whole
    }
  }

  // Nobody is asked for money, or is paid for nothing.
  claim if result is some(paid) {
    every share in paid { share.amount >= 0 and (share.dry > 0 or share.amount == 0) }
  }

  farmers = by_farmer(parts)
  amounts = try premium.split_by_weights(farmers.map(farmer => Int(farmer.dry)))
  var paid = List<Share>()
  for at, farmer in farmers {
    invariant paid.size == at
      and paid.sum(share => share.amount.units) == amounts[..at].sum(amount => amount.units)
    invariant every i in 0..at { paid[i] == Share { ..farmers[i], amount: amounts[i] } }

    paid.push(Share { ..farmer, amount: amounts[at] })
  }

  paid
}

// Adds up each farmer's deliveries first, so that bringing many small ones wins no odd pesewas.
fn by_farmer(parts: [Part]) -> List<Share> {
  claim has_each_farmer_once(result, parts)
  claim result.sum(farmer => farmer.dry) == parts.sum(part => part.dry)

  var farmers = List<Share>()
  for done, part in parts {
    invariant has_each_farmer_once(farmers, parts[..done])

    if farmers.find_where(farmer => farmer.key == part.key) is some(at) {
      farmers[at].dry += part.dry
    } else {
      farmers.push(Share { key: part.key, farmer: part.farmer, dry: part.dry })
    }
  }

  farmers
}

// Each farmer who contributed has one share, with the dry weight of all of their deliveries.
spec fn has_each_farmer_once(paid: [Share], parts: [Part]) -> Bool {
  (every part in parts {
    any share in paid { share.key == part.key }
  })
    and (every j in 0..paid.size {
      every i in 0..j { paid[i].key != paid[j].key }
    })
    and every share in paid { share.dry == dry_from(parts, share.key) }
}

spec fn dry_from(parts: [Part], key: Str) -> Int {
  parts.sum(part => if part.key == key { part.dry } else { 0 })
}
