// Divides a quality premium among the farmers whose cocoa was in a lot.
import ./amounts { Cedis, Premium }
import ./drying { Milligrams }
import ./makeup
import ./names { key_of }
import ./sheet { Name, Sheet }

// One delivery's part of a lot. `key` is the same for every spelling of the farmer's name.
pub data Part { key: Text, farmer: Name, dry: Milligrams }

pub data Share { key: Text, farmer: Name, dry: Milligrams, amount: Cedis = 0 }

// Returns none if the lot hasn't been dispatched, or if nothing in it can be traced to a farmer.
pub fn shares(depot: Sheet, lot: Size) -> List<Share>? {
  claim (result is not none)
    == (makeup.of_dispatch(depot, lot) is some(sent) and sent.by_delivery.any((_, dry) => dry > 0))
  claim if result is some(paid) {
    depot.lots[lot].stage is :dispatched(_, dispatch)
      and paid.sum(share => share.amount) == dispatch.premium
  }

  // **Each farmer in the lot is paid once, by the dry weight that's traced to their deliveries.**
  claim if result is some(paid) {
    makeup.of_dispatch(depot, lot) is some(sent)
      and depot.lots[lot].stage is :dispatched(_, dispatch)
      and lists_each_farmer(depot, sent.by_delivery, paid)
      and follows_dry_weight(paid, dispatch.premium, sent.by_delivery.values().sum())
  }

  // Nobody is listed who has no cocoa in the lot, and nobody who has is left out.
  claim if result is some(paid) {
    every share in paid {
      any at, delivery in depot.deliveries {
        depot.contains(:lot(lot), :delivery(at)) and delivery.farmer == share.farmer
      }
    }
  }

  claim if result is some(paid) {
    every at in 0..depot.deliveries.size {
      if depot.contains(:lot(lot), :delivery(at)) {
        any share in paid { is_farmers(depot, at, share.key) }
      }
    }
  }

  :dispatched(_, dispatch) = depot.lots[lot].stage else return none
  traced = (try makeup.of_dispatch(depot, lot)).by_delivery
  parts = parts_of(depot, traced)
  prove every at in 0..depot.deliveries.size {
    if depot.contains(:lot(lot), :delivery(at)) {
      any part in parts { is_farmers(depot, at, part.key) }
    }
  } by {
    prove traced.has(at) == depot.contains(:lot(lot), :delivery(at))
  }

  divide(dispatch.premium, parts)
}

// Lists the deliveries' parts in the order that they were recorded.
fn parts_of(depot: Sheet, traced: Map<Size, Milligrams>) -> List<Part> {
  claim result.sum(part => part.dry) == traced.values().sum()
  claim every key: Text { dry_from(result, key) == dry_traced_to(depot, traced, key) }
  claim every part in result {
    any at, _ in traced { is_from(depot, at, part.key, part.farmer) }
  }

  claim every at, dry in traced {
    any part in result { is_farmers(depot, at, part.key) and part.dry == dry }
  }

  entries = traced.entry_list().sorted_by(entry => entry.key)
  parts = entries.map(entry => {
    farmer = depot.deliveries[entry.key].farmer
    Part { key: names.key(farmer), farmer, dry: entry.value }
  })

  prove every i, entry in entries {
    is_from(depot, entry.key, parts[i].key, parts[i].farmer) and parts[i].dry == entry.value
  }

  prove parts.sum(part => part.dry) == entries.sum(entry => entry.value)
  prove entries.sum(entry => entry.value) == traced.entry_list().sum(entry => entry.value)
  prove every key: Text { dry_from(parts, key) == dry_traced_to(depot, traced, key) } by {
    prove dry_from(parts, key)
      == entries.sum(entry => if is_farmers(depot, entry.key, key) { entry.value } else { 0 })
  }

  parts
}

// The delivery was brought by the farmer who has this key.
spec fn is_farmers(depot: Sheet, at: Size, key: Str) -> Bool {
  at < depot.deliveries.size and key_of(depot.deliveries[at].farmer) is some(found) and found == key
}

spec fn is_from(depot: Sheet, at: Size, key: Str, farmer: Str) -> Bool {
  is_farmers(depot, at, key) and depot.deliveries[at].farmer == farmer
}

spec fn dry_traced_to(depot: Sheet, traced: Map<Size, Milligrams>, key: Str) -> Int {
  traced.entry_list().sum(entry => if is_farmers(depot, entry.key, key) { entry.value } else { 0 })
}

// Each share is in the name on one of that farmer's deliveries, and has the dry weight of them all.
spec fn lists_each_farmer(depot: Sheet, traced: Map<Size, Milligrams>, paid: [Share]) -> Bool {
  (every j in 0..paid.size {
    every i in 0..j { paid[i].key != paid[j].key }
  })
    and every share in paid {
      share.dry == dry_traced_to(depot, traced, share.key)
        and any at, _ in traced { is_from(depot, at, share.key, share.farmer) }
    }
}

// Each share is less than a pesewa from its exact proportion.
spec fn follows_dry_weight(paid: [Share], premium: Premium, whole: Int) -> Bool {
  every share in paid {
    -whole < share.amount.units * whole - premium.units * share.dry < whole
  }
}

// Pesewas that are left over go to those who lost most by rounding, and in a tie to the farmer who
// comes first in `parts`.
pub fn divide(premium: Premium, parts: [Part]) -> List<Share>? {
  spec whole = parts.sum(part => part.dry)
  claim (result is none) == (whole == 0)
  claim if result is some(paid) { has_each_farmer_once(paid, parts) }

  // **The shares add up exactly,** and each is less than a pesewa from its exact proportion.
  claim if result is some(paid) { paid.sum(share => share.amount) == premium }
  claim if result is some(paid) { follows_dry_weight(paid, premium, whole) }

  // Nobody is asked for money, or is paid for nothing.
  claim if result is some(paid) {
    every share in paid { share.amount >= 0 and (share.dry > 0 or share.amount == 0) }
  }

  farmers = by_farmer(parts)
  amounts = try premium.split_by_weights(farmers.map(farmer => Int(farmer.dry)))
  var paid = List<Share>()
  for at, farmer in farmers {
    invariant paid.size == at
      and paid.sum(share => share.amount.units) == amounts[..at].sum(amount => amount.units)
    invariant every i in 0..at { paid[i] == Share { ..farmers[i], amount: amounts[i] } }

    paid.push(Share { ..farmer, amount: amounts[at] })
  }

  paid
}

// Adds up each farmer's deliveries first, so that bringing many small ones wins no odd pesewas.
fn by_farmer(parts: [Part]) -> List<Share> {
  claim has_each_farmer_once(result, parts)
  claim result.sum(farmer => farmer.dry) == parts.sum(part => part.dry)

  var farmers = List<Share>(), positions = Map<Text, Size>()
  for done, part in parts {
    invariant has_each_farmer_once(farmers, parts[..done])
    invariant every at, farmer in farmers { positions.get(farmer.key) == at }
    invariant every key, at in positions { at < farmers.size and farmers[at].key == key }

    if positions.get(part.key) is some(at) {
      farmers[at].dry += part.dry
    } else {
      positions[part.key] = farmers.size
      farmers.push(Share { key: part.key, farmer: part.farmer, dry: part.dry })
    }
  }

  farmers
}

// Each farmer who contributed has one share, in their own name, with the dry weight of all of their
// deliveries.
spec fn has_each_farmer_once(paid: [Share], parts: [Part]) -> Bool {
  (every part in parts {
    any share in paid { share.key == part.key }
  })
    and (every j in 0..paid.size {
      every i in 0..j { paid[i].key != paid[j].key }
    })
    and (every share in paid { share.dry == dry_from(parts, share.key) })
    and every share in paid {
      any part in parts { part.key == share.key and part.farmer == share.farmer }
    }
}

spec fn dry_from(parts: [Part], key: Str) -> Int {
  parts.sum(part => if part.key == key { part.dry } else { 0 })
}
