// The papers about paying farmers, as plain text.
import unicode { format_table }
import ./amounts { cedis_text }
import ./sheet { Payment }

// Returns none for a payment that's canceled. It's given nothing but the payment, so no other
// change to the sheet can alter it.
pub fn receipt(at: Size, payment: Payment) -> Text? {
  if payment.is_canceled { return none }
  details: List<List<Text>> = [
    ["Date", "{payment.date}"],
    ["Paid to", payment.farmer],
    ["Amount", "GHS {cedis_text(payment.amount)}"],
    ["Still owed", "GHS {cedis_text(payment.was_owed - payment.amount)}"],
  ]

  "RECEIPT FOR PAYMENT P{at + 1}\n\n{format_table(details, [])}\nReceived by ______________________\n"
}
