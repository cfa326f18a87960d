// The papers about paying farmers, as plain text.
import time { Date }
import unicode { format_table }
import ./accounts { Account }
import ./amounts { cedis_text, pesewas_text }
import ./layout { wrap_names }
import ./sheet { Payment }

// Returns none for a payment that's canceled. It's given nothing but the payment, so no other
// change to the sheet can alter it.
pub fn receipt(at: Size, payment: Payment) -> Text? {
  if payment.is_canceled { return none }
  details = payment_details(payment)
  "RECEIPT FOR PAYMENT P{at + 1}\n\n{format_table(details, [])}\nReceived by ______________________\n"
}

pub fn payment_details(payment: Payment) -> List<List<Text>> {
  [
    ["Date", "{payment.date}"],
    ["Paid to", payment.name_on_receipt()],
    ["Amount", "GHS {cedis_text(payment.amount)}"],
    ["Still owed", "GHS {cedis_text(payment.was_owed - payment.amount)}"],
  ]
}

pub fn payday_list(everyone: [Account], today: Date) -> Text {
  due = those_owed(everyone)
  var rows: List<List<Text>> = [["Farmer", "GHS", "Received"]]
  for account in due {
    rows.push([account.farmer, pesewas_text(account.owed()), "____________"])
  }

  rows = wrap_names(rows)
  rows.push(["Total cash needed", pesewas_text(accounts.totals(due).owed)])
  "PAYDAY LIST FOR {today}\n\n{format_table(rows, [:left, :right])}"
}

fn those_owed(everyone: [Account]) -> List<Account> {
  // **Everyone who's owed a pesewa has a line to sign,** and nobody else has.
  claim every account in everyone { account.earned <= account.paid or result.has(account) }
  claim every account in result { account.earned > account.paid and everyone.has(account) }

  everyone.filter(account => account.owed() > 0)
}
