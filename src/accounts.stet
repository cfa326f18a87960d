// What each farmer has delivered, earned and been paid.
import ./amounts { Kg, Pesewas }
import ./earnings { Earnings }
import ./names
import ./sheet { Name, Sheet }

// `key` is the same for every spelling of the farmer's name.
pub data Account { key: Text, farmer: Name, delivered: Kg = 0, earned: Pesewas = 0 }

// Lists the farmers in order of name.
pub fn list(depot: Sheet, earnings: Earnings) -> List<Account> {
  var found = Map<Text, Account>()
  for delivery in depot.deliveries {
    if delivery.is_struck_out { continue }
    key = names.key(delivery.farmer)
    found.get_or_insert(key, Account {
      key,
      farmer: delivery.farmer,
    }).delivered += delivery.weighing.weight
  }

  for key, earned in earnings.by_farmer {
    if earned == 0 { continue }
    edit account = found.get(key) else panic("a farmer who has a share has a delivery")
    account.earned = earned
  }

  found.values().sorted_by(account => account.key[..])
}

pub data Totals { delivered: Kg, earned: Pesewas }

pub fn totals(accounts: [Account]) -> Totals {
  Totals {
    delivered: accounts.sum(account => account.delivered),
    earned: accounts.sum(account => account.earned),
  }
}
