// What each farmer has delivered, earned and been paid.
import ./amounts { Kg, Pesewas }
import ./earnings { Earnings }
import ./names
import ./sheet { Name, Payment, Sheet }

// `key` is the same for every spelling of the farmer's name.
pub data Account {
  key: Text,
  farmer: Name,
  delivered: Kg = 0,
  earned: Pesewas = 0,
  paid: Pesewas = 0,
}

pub fn Account.owed(self) -> Pesewas { max(@earned - @paid, 0) }

pub fn Account.overpaid(self) -> Pesewas { max(@paid - @earned, 0) }

// Lists the farmers in order of name.
pub fn list(depot: Sheet, earnings: Earnings) -> List<Account> {
  var found = Map<Text, Account>()
  for delivery in depot.deliveries {
    if delivery.is_struck_out { continue }
    key = names.key(delivery.farmer)
    edit account = found.get_or_insert(key, Account { key, farmer: delivery.farmer })
    account.delivered += delivery.weighing.weight
  }

  for key, earned in earnings.by_farmer {
    if earned == 0 { continue }
    edit account = found.get(key) else panic("a farmer who has a share has a delivery")
    account.earned = earned
  }

  add_payments(edit found, depot.payments)
  found.values().sorted_by(account => account.key[..])
}

// A payment stays with the name that it was made to, even if no delivery has that name any more.
fn add_payments(edit found: Map<Text, Account>, payments: [Payment]) {
  for payment in payments {
    key = names.key(payment.farmer)
    edit account = found.get_or_insert(key, Account { key, farmer: payment.farmer })
    if not payment.is_canceled { account.paid += payment.amount.units }
  }
}

// Returns the positions of a farmer's payments, including those that are canceled.
pub fn payments_to(depot: Sheet, key: Str) -> List<Size> {
  List<Size>
    .filled_by(depot.payments.size, at => at)
    .filter(at => names.key(depot.payments[at].farmer) == key)
}

// The overpaid are apart from the owed, so that one farmer's excess never hides another's due.
pub data Totals { delivered: Kg, earned: Pesewas, paid: Pesewas, owed: Pesewas, overpaid: Pesewas }

pub fn totals(accounts: [Account]) -> Totals {
  Totals {
    delivered: accounts.sum(account => account.delivered),
    earned: accounts.sum(account => account.earned),
    paid: accounts.sum(account => account.paid),
    owed: accounts.sum(account => account.owed()),
    overpaid: accounts.sum(account => account.overpaid()),
  }
}

// How many farmers are overpaid, and by how much in all.
pub data Excess { farmers: Size, total: Pesewas }

// Returns none unless the change from `before` to `after` leaves someone more overpaid than she
// was.
pub fn new_excess(payments: [Payment], before: Earnings, after: Earnings) -> Excess? {
  if before.by_farmer == after.by_farmer { return none }

  var found = Map<Text, Account>()
  add_payments(edit found, payments)
  overpaid = found
    .map((key, account) => Account { ..account, earned: after.earned_by(key) })
    .filter(account => account.overpaid() > 0)
  if not overpaid.any(account => account.earned < before.earned_by(account.key)) { return none }
  Excess { farmers: overpaid.size, total: totals(overpaid).overpaid }
}
