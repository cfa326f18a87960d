// Lemmas for the claims about the accounts.
part of accounts

proof fn first_payouts_add_up(depot: Sheet, earnings: Earnings, count: Size) {
  require earnings.follows(depot) and count <= earnings.payouts.size
  require every payout in earnings.payouts { payout.premium == 0 or not payout.listed.is_empty() }

  claim earnings.payouts[..count].sum(payout => shared_out(payout.listed))
    == range_list(0, min(count, depot.lots.size)).sum(lot => depot.premium_on(lot).units)

  if count > 0 { first_payouts_add_up(depot, earnings, count - 1) }
}
