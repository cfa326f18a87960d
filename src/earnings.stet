// What each farmer has earned from all the premiums. Dividing one means tracing its lot, which is
// too slow to do for a whole season at each entry, so every lot's payout is kept.
import ./amounts { Cedis, Pesewas, Premium }
import ./drying { Milligrams }
import ./layout { set_tiny_apart }
import ./premium { Share }
import ./sheet { Sheet }

// A lot's premium, as its list gives it.
pub type Payout {
  pub readonly premium: Premium = 0,
  // The shares that get a line to sign, in order of name.
  pub readonly listed: List<Share> = [],
  // The farmers with nothing due, who share one line.
  pub readonly unpaid_count: Size = 0,
  pub readonly unpaid_dry: Milligrams = 0,
}
  claim @listed.is_empty() or shared_out(@listed) == @premium.units

pub spec fn shared_out(shares: [Share]) -> Int { shares.sum(share => share.amount.units) }

spec fn shared_to(shares: [Share], key: Str) -> Int {
  shares.sum(share => if share.key == key { share.amount.units } else { 0 })
}

// Returns none if the lot has no premium.
pub fn Payout.share_of(self, key: Str) -> Cedis? {
  if @premium == 0 { return none }
  @listed.first_where(share => share.key == key)?.amount else 0
}

// It lists nobody if the lot has no premium, or if nothing in it can be traced to a farmer.
pub fn payout(depot: Sheet, lot: Size) -> Payout {
  claim result.premium == depot.premium_on(lot)
  claim if result.premium > 0 and premium.shares(depot, lot) is some(shares) {
    not result.listed.is_empty()
      and (every share in result.listed { shares.has(share) })
      and every share in shares { share.amount == 0 or result.listed.has(share) }
  }

  amount = depot.premium_on(lot)
  if amount == 0 { return Payout {} }
  shares = premium.shares(depot, lot) else return Payout { premium: amount }
  in_order = shares.sorted_by(share => share.key[..])
  (listed, unpaid) = set_unpaid_apart(in_order)
  Payout {
    premium: amount,
    listed,
    unpaid_count: unpaid.size,
    unpaid_dry: unpaid.sum(share => share.dry),
  }
}

// Returns the shares that get a line to sign, and those of 0.00 that are summed up in one.
fn set_unpaid_apart(shares: [Share]) -> (List<Share>, List<Share>) {
  // **Everyone who's owed a pesewa has a line to sign,** and no money or weight is left out.
  claim every share in shares { share.amount == 0 or result.0.has(share) }
  claim every share in result.0 { shares.has(share) }
  claim result.0.sum(share => share.amount) == shares.sum(share => share.amount)
  claim result.0.sum(share => share.dry) + result.1.sum(share => share.dry)
    == shares.sum(share => share.dry)

  set_tiny_apart(shares, share => share.amount == 0)
}

pub type Earnings {
  // One for each lot, and an empty one for a lot that undo has taken back.
  pub readonly payouts: List<Frozen<Payout>> = [],
  // A running total for each farmer, by the key of her name.
  pub readonly by_farmer: Map<Text, Pesewas> = Map(),
}
  // **A farmer has earned the sum of her shares on the premium lists.**
  claim every key: Text {
    (@by_farmer.get(key) else 0) == @payouts.sum(each_lot => shared_to(each_lot.listed, key))
  }
  claim @by_farmer.values().sum() == @payouts.sum(each_lot => shared_out(each_lot.listed))

pub spec fn Earnings.follows(self, depot: Sheet) -> Bool {
  @payouts.size >= depot.lots.size
    and every lot, each_lot in @payouts { each_lot.premium == depot.premium_on(lot) }
}

pub fn Earnings.new(depot: Sheet) -> Earnings {
  claim result.follows(depot)

  Earnings {}.after(depot)
}

pub fn Earnings.earned_by(self, key: Str) -> Pesewas { @by_farmer.get(key) else 0 }

// Divides again just the premiums that differ, and those of the lots where a name has changed. The
// others' shares stand, since nothing else in a lot can change while it has a premium. So this has
// to see the sheet after every change.
pub fn Earnings.after(self, depot: Sheet, renamed: [Size] = []) -> Earnings {
  claim result.follows(depot)

  var next = copy self
  while next.payouts.size < depot.lots.size { next.payouts.push(Frozen.of(Payout {})) }
  for lot in 0..next.payouts.size {
    if next.payouts[lot].premium != depot.premium_on(lot) or renamed.has(lot) {
      next.replace(lot, payout(depot, lot))
    }
  }

  next
}

fn Earnings.replace(edit self, lot: Size, take divided: Payout) {
  require lot < @payouts.size

  add_shares(edit @by_farmer, @payouts[lot].listed, -1)
  add_shares(edit @by_farmer, divided.listed, 1)
  @payouts[lot] = Frozen.of(divided)
}

fn add_shares(edit totals: Map<Text, Pesewas>, shares: [Share], sign: Pesewas) {
  claim every key: Text {
    (totals.get(key) else 0) == ((old totals).get(key) else 0) + sign * shared_to(shares, key)
  }

  claim totals.values().sum() == (old totals).values().sum() + sign * shared_out(shares)

  for done, share in shares {
    invariant every key: Text {
      (totals.get(key) else 0)
        == ((old totals).get(key) else 0) + sign * shared_to(shares[..done], key)
    }

    invariant totals.values().sum()
      == (old totals).values().sum() + sign * shared_out(shares[..done])

    totals.get_or_insert(share.key, 0) += sign * share.amount.units
  }
}
