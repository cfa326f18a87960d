// A farmer's statement, as plain text that fits a screen or a sheet of paper.
import time { Date }
import unicode { format_table }
import ./accounts { Account }
import ./amounts { Cedis, Kg, cedis_text, kg_text, pesewas_text }
import ./drying { Milligrams, dry_text, grams }
import ./earnings { Earnings }
import ./layout { set_tiny_apart, wrap_names }
import ./sheet { Sheet, Source }
import ./whereabouts

// The first half traces every lot that she's in. It's apart so that a payment needn't wait for
// that.
pub fn about_cocoa(depot: Sheet, earnings: Earnings, account: Account, today: Date) -> Text {
  found = whereabouts.of_farmer(depot, account.key)
  lots = found.dispatched.map(((lot, dry)) => Sent {
    lot,
    dry,
    share: earnings.payouts[lot].share_of(account.key),
  })

  sections: List<Text> = [
    "FARMER'S STATEMENT\n" + format_table([["Farmer", account.farmer], ["Date", "{today}"]], []),
    deliveries_table(depot, found.deliveries),
    lots_table(depot, lots),
    format_table(
      [
        ["Her dry weight", "Dry kg"],
        ["Dispatched", dry_text(lots.sum(sent => sent.dry))],
        ["Still at the depot", dry_text(found.at_depot)],
        ["Lost (unexplained)", dry_text(found.lost)],
      ],
      [:left, :right],
    ),
  ]

  sections.join("\n")
}

pub fn about_money(depot: Sheet, account: Account) -> Text {
  balance: List<Text> = if account.overpaid() > 0 {
    ["Overpaid", pesewas_text(account.overpaid())]
  } else {
    ["Owed", pesewas_text(account.owed())]
  }

  rows: List<List<Text>> = [
    ["Her balance", "GHS"],
    ["Earned", pesewas_text(account.earned)],
    ["Paid", pesewas_text(account.paid)],
    balance,
  ]

  "{payments_table(depot, account.key)}\n{format_table(rows, [:left, :right])}"
}

fn deliveries_table(depot: Sheet, deliveries: [Size]) -> Text {
  if deliveries.is_empty() { return "No deliveries.\n" }
  var rows: List<List<Text>> = [["Delivery", "Date", "Kg", "Dry kg"]]
  var total: Kg = 0, total_dry: Milligrams = 0
  for at in deliveries {
    delivery = depot.deliveries[at]
    weight = delivery.weighing.weight
    dry = drying.dry_weight(weight, delivery.weighing.moisture)
    rows.push(["{Source.delivery(at)}", "{delivery.date}", kg_text(weight), dry_text(dry)])
    total += weight
    total_dry += dry
  }

  rows.push(["Total", "", kg_text(total), dry_text(total_dry)])
  format_table(rows, [:left, :left, :right, :right])
}

// Her part of a dispatched lot. `share` is none if the lot has no premium.
data Sent { lot: Size, dry: Milligrams, share: Cedis? }

fn lots_table(depot: Sheet, lots: [Sent]) -> Text {
  if lots.is_empty() { return "None of her cocoa has been dispatched.\n" }
  (listed, traces) = set_traces_apart(lots)
  var rows: List<List<Text>> = [["Lot and buyer", "Dry kg", "Share (GHS)"]]
  for sent in listed {
    dispatch = depot.lots[sent.lot].dispatch() else panic("it has been dispatched")
    share: Text = if sent.share is some(amount) { cedis_text(amount) } else { "no premium" }
    rows.push(["L{sent.lot + 1} {dispatch.buyer}", dry_text(sent.dry), share])
  }

  rows = wrap_names(rows)
  if not traces.is_empty() {
    rows.push(["Traces in {traces.size} lots", dry_text(traces.sum(sent => sent.dry))])
  }

  format_table(rows, [:left, :right, :right])
}

// Returns the lots that get a line each, and those with 0.000 kg and no money, which share one.
fn set_traces_apart(lots: [Sent]) -> (List<Sent>, List<Sent>) {
  // **No weight is dropped or counted twice,** and a lot with weight or money to show keeps its
  // line.
  claim result.0.sum(sent => sent.dry) + result.1.sum(sent => sent.dry)
    == lots.sum(sent => sent.dry)
  claim every sent in lots {
    result.0.has(sent) or (sent.dry < 500 and (sent.share else 0) == 0 and result.1.has(sent))
  }

  set_tiny_apart(lots, sent => grams(sent.dry) == 0 and (sent.share else 0) == 0)
}

fn payments_table(depot: Sheet, key: Str) -> Text {
  hers = accounts.payments_to(depot, key)
  if hers.is_empty() { return "No payments.\n" }
  var rows: List<List<Text>> = [["Payment", "Date", "GHS"]]
  for at in hers {
    payment = depot.payments[at]
    var row: List<Text> = ["P{at + 1}", "{payment.date}", cedis_text(payment.amount)]
    if payment.is_canceled { row.push("canceled") }
    rows.push(row)
  }

  format_table(rows, [:left, :left, :right])
}
