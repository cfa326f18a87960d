// The pages about one lot, as plain text that fits a screen or a sheet of paper.
import decimal
import printf
import unicode { format_table }
import ./amounts { Kg, cedis_text, kg_text }
import ./certification { Verdict }
import ./drying { Milligrams, dry_text, grams }
import ./earnings { Payout }
import ./layout { set_tiny_apart, wrap_names }
import ./makeup { Makeup }
import ./sheet { Sheet, Source }

pub const nobody_to_pay = "Nothing in this lot can be traced to a farmer."

pub data Page { title: Text, text: Text }

pub fn pages(depot: Sheet, verdicts: [Verdict], lot: Size) -> List<Page> {
  var found: List<Page> = [Page { title: "Makeup", text: makeup_page(depot, verdicts, lot) }]
  if dispatch_note(depot, verdicts, lot) is some(text) {
    found.push(Page { title: "Dispatch note", text })
  }

  if premium_list(depot, lot, earnings.payout(depot, lot)) is some(text) {
    found.push(Page { title: "Premium", text })
  }

  found
}

// Returns none for a lot that hasn't been dispatched.
pub fn dispatch_note(depot: Sheet, verdicts: [Verdict], lot: Size) -> Text? {
  dispatch = try depot.lots[lot].dispatch()
  var details = try dispatch_details(depot, lot)
  details.push(["Status", certification.explain(verdicts, lot)])
  sections: List<Text> = [
    "DISPATCH NOTE FOR LOT L{lot + 1}\n",
    format_table(details, []),
    deliveries_table(
      depot,
      try makeup.of_dispatch(depot, lot),
      dispatch.renamings,
      sums_traces: true,
    ),
    "Sent by ______________________    Received by ______________________\n",
  ]

  sections.join("\n")
}

pub fn dispatch_details(depot: Sheet, lot: Size) -> List<List<Text>>? {
  :dispatched(weighing, dispatch) = depot.lots[lot].stage else return none
  [
    ["Date", "{dispatch.date}"],
    ["From", dispatch.sender],
    ["To", dispatch.buyer],
    ["Vehicle", dispatch.vehicle],
    ["Net weight", "{kg_text(try depot.dispatched_weight(lot))} kg"],
    ["Moisture", "{weighing.moisture}%"],
  ]
}

// Returns none for a lot with no premium.
pub fn premium_list(depot: Sheet, lot: Size, payout: Payout) -> Text? {
  dispatch = try depot.lots[lot].dispatch()
  if dispatch.premium == 0 { return none }
  buyer = printf.replace_control_chars(dispatch.buyer)
  heading = "PREMIUM FOR LOT L{lot + 1}\nGHS {cedis_text(dispatch.premium)} from {buyer}\n\n"
  if payout.listed.is_empty() { return "{heading}{nobody_to_pay}\n" }

  total = payout.listed.sum(share => share.dry) + payout.unpaid_dry
  var rows: List<List<Text>> = [["Farmer", "Dry kg", "Share", "GHS", "Received"]]
  for share in payout.listed {
    rows.push([
      share.farmer,
      dry_text(share.dry),
      percent_text(share.dry, total),
      cedis_text(share.amount),
      "____________",
    ])
  }

  rows = wrap_names(rows)
  if payout.unpaid_count > 0 {
    rows.push([
      "{payout.unpaid_count} farmers with nothing due",
      dry_text(payout.unpaid_dry),
      percent_text(payout.unpaid_dry, total),
      cedis_text(0),
    ])
  }

  rows.push(["Total", dry_text(total), "", cedis_text(payout.listed.sum(share => share.amount))])
  heading + format_table(rows, [:left, :right, :right, :right])
}

fn makeup_page(depot: Sheet, verdicts: [Verdict], lot: Size) -> Text {
  heading = "LOT L{lot + 1}\n{certification.explain(verdicts, lot)}\n"
  if depot.lots[lot].draws.is_empty() { return heading }
  sections = [
    heading,
    weights_table(depot, lot),
    draws_table(depot, lot),
    deliveries_table(depot, makeup.of_lot(depot, lot), depot.renamings.size, sums_traces: false),
  ]

  sections.join("\n")
}

fn weights_table(depot: Sheet, at: Size) -> Text {
  lot = depot.lots[at]
  var rows: List<List<Text>> = [weight_row("Taken in", lot.taken_in())]
  if lot.weighing() is some(out) {
    losses = drying.losses(depot, at) else panic("it has been weighed")
    rows.push(loss_row("Drying", losses.drying))
    rows.push(loss_row("Unexplained", losses.unexplained))
    rows.push(weight_row("Weighed out at {out.moisture}% moisture", out.weight))
    for later, taker in depot.lots {
      if taker.draws.get(:lot(at)) is some(weight) {
        rows.push(weight_row("Combined into L{later + 1}", weight))
      }
    }

    if depot.dispatched_weight(at) is some(weight) { rows.push(weight_row("Dispatched", weight)) }
  } else {
    forecast = drying.forecast(depot, at)
    rows.push(
      weight_row(
        "Expected loss in drying to {drying.standard_moisture}%",
        lot.taken_in() - forecast,
      )
    )
    rows.push(weight_row("Expected weight", forecast))
  }

  format_table(rows, [:left, :right])
}

fn weight_row(label: Str, kg: Kg) -> List<Text> { [label, "{kg_text(kg)} kg"] }

fn loss_row(kind: Str, loss: Kg) -> List<Text> {
  weight_row(if loss < 0 { "{kind} gain" } else { "{kind} loss" }, loss.abs())
}

fn draws_table(depot: Sheet, lot: Size) -> Text {
  var rows: List<List<Text>> = [["Taken from", "Kg", "Moisture", "Dry kg"]]
  for (source, weight) in depot.lots[lot].draws_in_order() {
    weighing = depot.weighing(source) else panic("a lot gives nothing until it has been weighed")
    name = if source is :delivery(at) {
      "{source} {depot.deliveries[at].farmer}"
    } else {
      "{source}"
    }

    rows.push([
      name,
      kg_text(weight),
      "{weighing.moisture}%",
      dry_text(drying.dry_draw(depot, source, weight)),
    ])
  }

  format_table(wrap_names(rows), [:left, :right, :right, :right])
}

// A delivery, and the dry weight that's traced to it.
type TracedDelivery = (Size, Milligrams)

fn deliveries_table(depot: Sheet, traced: Makeup, renamings: Size, sums_traces: Bool) -> Text {
  total = traced.by_delivery.values().sum() + traced.unexplained
  parts: List<TracedDelivery> = traced.by_delivery.map((at, dry) => (at, dry)).sorted()
  (listed, traces) = if sums_traces {
    set_traces_apart(parts)
  } else {
    (parts, List<TracedDelivery>())
  }

  var rows: List<List<Text>> = [["Traced to", "Delivered", "Certified", "Dry kg", "Share"]]
  for (at, dry) in listed {
    delivery = depot.deliveries[at]
    rows.push([
      "{Source.delivery(at)} {depot.farmer_as_of(at, renamings)}",
      "{delivery.date}",
      certified_text(delivery.is_certified),
      dry_text(dry),
      percent_text(dry, total),
    ])
  }

  rows = wrap_names(rows)
  if not traces.is_empty() {
    dry = traces.sum(part => part.1)
    rows.push([
      "Traces of {traces.size} deliveries",
      "",
      certified_text(traces.all(((at, _)) => depot.deliveries[at].is_certified)),
      dry_text(dry),
      percent_text(dry, total),
    ])
  }

  if traced.unexplained > 0 {
    rows.push([
      "Unexplained gain",
      "",
      "",
      dry_text(traced.unexplained),
      percent_text(traced.unexplained, total),
    ])
  }

  rows.push(["Total", "", "", dry_text(total), ""])
  format_table(rows, [:left, :left, :left, :right, :right])
}

// Returns the parts that get a line each, and those that would print as 0.000 kg and share one.
fn set_traces_apart(parts: [TracedDelivery]) -> (List<TracedDelivery>, List<TracedDelivery>) {
  // **No weight is dropped or counted twice,** and a delivery that would show keeps its line.
  claim result.0.sum(part => part.1) + result.1.sum(part => part.1) == parts.sum(part => part.1)
  claim every part in parts { result.0.has(part) or (part.1 < 500 and result.1.has(part)) }

  set_tiny_apart(parts, ((_, dry)) => grams(dry) == 0)
}

fn certified_text(is_certified: Bool) -> Text {
  if is_certified { "yes" } else { "NO" }
}

fn percent_text(part: Milligrams, whole: Milligrams) -> Text {
  hundredths = part.mul_div(10_000, whole, :half_up) else panic("a part is at most its whole")
  "{decimal.text(hundredths, 2)}%"
}
