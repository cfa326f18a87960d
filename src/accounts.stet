// What each farmer has delivered, earned and been paid.
part proofs/accounts

import ./amounts { Kg, Pesewas }
import ./earnings { Earnings, shared_out }
import ./names { key_of }
import ./positions
import ./sheet { Delivery, Name, Payment, Sheet }

// `key` is the same for every spelling of the farmer's name.
pub data Account {
  key: Text,
  farmer: Name,
  delivered: Kg = 0,
  earned: Pesewas = 0,
  paid: Pesewas = 0,
}

pub fn Account.owed(self) -> Pesewas { max(@earned - @paid, 0) }

pub fn Account.overpaid(self) -> Pesewas { max(@paid - @earned, 0) }

// Lists the farmers in order of name.
pub fn list(depot: Sheet, earnings: Earnings) -> List<Account> {
  // **Each farmer has one account,** with her shares and her payments that stand.
  claim every j in 0..result.size {
    every i in 0..j { result[i].key != result[j].key }
  }

  claim every account in result {
    account.earned == earnings.earned_by(account.key)
      and account.paid == paid_to(depot.payments, account.key)
  }

  // No share or payment is left out.
  claim result.sum(account => account.earned) == earnings.by_farmer.values().sum()
  claim result.sum(account => account.paid) == depot.payments.sum(payment => counted(payment))

  var found = by_deliveries(depot.deliveries)
  add_earnings(edit found, earnings.by_farmer)
  add_payments(edit found, depot.payments)
  found.values().sorted_by(account => account.key[..])
}

type ByKey = Map<Text, Account>

spec fn is_by_key(found: ByKey) -> Bool {
  every key, account in found { account.key == key }
}

fn by_deliveries(deliveries: [Delivery]) -> ByKey {
  claim is_by_key(result)
    and every _, account in result { account.earned == 0 and account.paid == 0 }

  var found = ByKey()
  for delivery in deliveries {
    if delivery.is_struck_out { continue }
    key = names.key(delivery.farmer)
    edit account = found.get_or_insert(key, Account { key, farmer: delivery.farmer })
    account.delivered += delivery.weighing.weight
  }

  found
}

fn add_earnings(edit found: ByKey, by_farmer: Map<Text, Pesewas>) {
  proved require is_by_key(found)
    and every _, account in found { account.earned == 0 and account.paid == 0 }

  claim is_by_key(found) and every _, account in found { account.paid == 0 }
  claim every key: Text {
    (found.get(key)?.earned else 0) == (by_farmer.get(key) else 0)
  }

  claim found.values().sum(account => account.earned) == by_farmer.values().sum()

  for key, earned in by_farmer {
    invariant is_by_key(found) and every _, account in found { account.paid == 0 }
    invariant every other: Text {
      (found.get(other)?.earned else 0)
        == if _rest.has(other) { 0 } else { by_farmer.get(other) else 0 }
    }

    invariant found.values().sum(account => account.earned)
        + _rest.entry_list().sum(left => left.value)
      == by_farmer.values().sum()

    if earned == 0 { continue }
    edit account = found.get(key) else panic("a farmer who has a share has a delivery")
    account.earned = earned
  }
}

spec fn counted(payment: Payment) -> Int {
  if payment.is_canceled { 0 } else { payment.amount.units }
}

spec fn paid_to(payments: [Payment], key: Str) -> Int {
  payments.sum(payment => if key_of(payment.farmer) is some(found) and found == key {
    counted(payment)
  } else {
    0
  })
}

// A payment gives its farmer an account, even if no delivery has her name any more.
fn add_payments(edit found: ByKey, payments: [Payment]) {
  proved require is_by_key(found) and every _, account in found { account.paid == 0 }

  claim has_added(old found, found, payments)

  for done, payment in payments {
    invariant has_added(old found, found, payments[..done])

    key = names.key(payment.farmer)
    edit account = found.get_or_insert(key, Account { key, farmer: payment.farmer })
    if not payment.is_canceled { account.paid += payment.amount.units }
  }
}

spec fn has_added(before: ByKey, after: ByKey, payments: [Payment]) -> Bool {
  is_by_key(after)
    and (every key: Text { (after.get(key)?.paid else 0) == paid_to(payments, key) })
    and (every key: Text {
      (after.get(key)?.earned else 0) == (before.get(key)?.earned else 0)
    })
    and after.values().sum(account => account.paid) == payments.sum(payment => counted(payment))
    and after.values().sum(account => account.earned)
      == before.values().sum(account => account.earned)
}

// Returns the positions of a farmer's payments, including those that are canceled.
pub fn payments_to(depot: Sheet, key: Str) -> List<Size> {
  positions.matching(depot.payments, payment => names.key(payment.farmer) == key)
}

// The overpaid are apart from the owed, so that one farmer's excess never hides another's due.
pub data Totals { delivered: Kg, earned: Pesewas, paid: Pesewas, owed: Pesewas, overpaid: Pesewas }

pub fn totals(accounts: [Account]) -> Totals {
  claim result.earned == accounts.sum(account => account.earned)
  claim result.paid == accounts.sum(account => account.paid)
  claim result.earned == result.paid + result.owed - result.overpaid
  claim every account in accounts { result.owed >= account.earned - account.paid }
  claim result.owed == accounts.sum(account => if account.earned > account.paid {
    account.earned - account.paid
  } else {
    0
  })

  Totals {
    delivered: accounts.sum(account => account.delivered),
    earned: accounts.sum(account => account.earned),
    paid: accounts.sum(account => account.paid),
    owed: accounts.sum(account => account.owed()),
    overpaid: accounts.sum(account => account.overpaid()),
  }
}

// **The premiums add up exactly to what's paid, plus what's owed, less what's overpaid.** A premium
// has no list only if an edited file puts it on a lot with nothing traced to a farmer.
pub proof fn premiums_add_up(depot: Sheet, earnings: Earnings) {
  require earnings.follows(depot)
  require every payout in earnings.payouts { payout.premium == 0 or not payout.listed.is_empty() }

  spec premiums = range_list(0, depot.lots.size).sum(lot => depot.premium_on(lot).units)
  claim if list(depot, earnings) returns everyone {
    if totals(everyone) returns total {
      total.paid == depot.payments.sum(payment => counted(payment))
        and premiums == total.paid + total.owed - total.overpaid
    }
  }

  first_payouts_add_up(depot, earnings, earnings.payouts.size)
}

// How many farmers are overpaid, and by how much in all.
pub data Excess { farmers: Size, total: Pesewas }

// Returns none unless a change of shares or of names leaves someone more overpaid than she was. A
// farmer is followed by her payments, since her name may be what changed.
pub fn new_excess(
  before: Sheet,
  earned_before: Earnings,
  after: Sheet,
  earned: Earnings,
) -> Excess? {
  payees = List.filled_by(
    min(before.payments.size, after.payments.size),
    at => (before.payments[at].farmer[..], after.payments[at].farmer[..]),
  )
  if earned_before.by_farmer == earned.by_farmer and payees.all(((was, now)) => was == now) {
    return none
  }

  had = excesses(before.payments, earned_before)
  has = excesses(after.payments, earned)
  if not payees.any(
    ((was, now)) => (has.get(names.key(now)) else 0) > (had.get(names.key(was)) else 0)
  ) {
    return none
  }

  Excess { farmers: has.size, total: has.values().sum() }
}

// What each overpaid farmer has had too much, by the key of her name.
fn excesses(payments: [Payment], earnings: Earnings) -> Map<Text, Pesewas> {
  var found = ByKey()
  add_payments(edit found, payments)
  overpaid = found
    .map((key, account) => Account { ..account, earned: earnings.earned_by(key) })
    .filter(account => account.overpaid() > 0)
  Map.of(overpaid, account => (account.key, account.overpaid()))
}
