// Compares every word and figure of a lot's pages with what the plain model says.
import ./amounts { Kg }
import ./cabinet { paper_if_filed }
import ./certification
import ./model { Model }
import ./reports
import ./sheet { Name, Sheet, Source }

// Tracing rounds to milligrams at each stage, and the model doesn't. This is in kilograms.
const rounding = 0.00002

// Stands in an expected line for any number that's this close.
fn about(value: F64, slack: F64) -> Text { "<{value - slack}|{value + slack}>" }

fn grams(dry: F64) -> Text { about(dry, 0.0005 + rounding) }

fn percent(part: F64, whole: F64) -> Text {
  "{about(100.0 * part / whole, 0.005 + 100.0 * rounding / whole)}%"
}

fn kg(weight: Kg) -> Text { "{weight.text().with_commas()} kg" }

fn is_match(word: Str, expected: Str) -> Bool {
  (range, some(unit)) = expected.cut('>') else return word == expected
  (low, some(high)) = range.trim_prefix("<").cut('|') else panic("`about` wrote it")
  number = word.strip_suffix(unit)?.replace(",", "").to_float() else return false
  (low.to_float() else never) <= number <= (high.to_float() else never)
}

// Leaves out the layout, which the examples in reports.tests check.
fn expect_lines(text: Str, expected: [Text]) {
  lines = text.lines().filter(line => not line.is_blank())
  for at, line in lines.first_items(expected.size) {
    words = line.words().list()
    var wanted: List<Text> = expected[at].words().map(word => Text(word))
    for i, word in words.first_items(wanted.size) {
      if is_match(word, wanted[i]) { wanted[i] = word }
    }

    expect words.join(" ") == wanted.join(" ")
  }

  expect lines.size == expected.size
}

fn sources_of(model: Model, lot: Size) -> List<Source> {
  model.sources().filter(source => model.lots[lot].takes.has(source))
}

fn deliveries_in(model: Model, lot: Size) -> List<Size> {
  List<Size>
    .filled_by(model.deliveries.size, at => at)
    .filter(at => model.contains(:lot(lot), :delivery(at)))
}

// Follows the first uncertified source at each stage, from `lot` back to `at`.
fn status(model: Model, lot: Size, at: Size) -> Text {
  if model.is_certified(:lot(at)) { return "Certified" }
  if model.lots[at].takes.is_empty() { return "Not certified: L{at + 1} is empty" }
  match sources_of(model, at).filter(source => not model.is_certified(source)).first() {
    none => "Not certified: L{at + 1} weighed out with more cocoa than went into it"
    some(:lot(earlier)) => status(model, lot, earlier)
    some(:delivery(cause)) => "Not certified: it has uncertified cocoa from D{cause + 1}"
      + (if at == lot { "" } else { ", by way of L{at + 1}" })
  }
}

// The deliveries that share a line on a note. Close to half a gram, the note may go either way.
fn traces_in(model: Model, lot: Size, dry: F64, text: Str) -> List<Size> {
  traces = deliveries_in(model, lot).filter(at => {
    slack = if text.contains("\nD{at + 1} ") { -rounding } else { rounding }
    dry * model.fraction(:lot(lot), at) < 0.0005 + slack
  })

  if traces.size >= 2 { traces } else { [] }
}

fn traced_lines(
  model: Model,
  lot: Size,
  dry: F64,
  text: Str,
  traces: [Size],
  names: [Name],
) -> List<Text> {
  var lines: List<Text> = ["Traced to Delivered Certified Dry kg Share"], gain = dry
  var in_traces = 0.0
  for at in deliveries_in(model, lot) {
    delivery = model.deliveries[at]
    part = dry * model.fraction(:lot(lot), at)
    gain -= part
    if traces.has(at) {
      in_traces += part
      continue
    }

    certified = if delivery.is_certified { "yes" } else { "NO" }
    lines.push(
      "D{at + 1} {names[at]} {delivery.date} {certified} {grams(part)} {percent(part, dry)}"
    )
  }

  if not traces.is_empty() {
    certified = if traces.any(at => not model.deliveries[at].is_certified) { "NO" } else { "yes" }
    lines.push(
      "Traces of {traces.size} deliveries {certified} {grams(in_traces)} {percent(in_traces, dry)}"
    )
  }

  // A gain of a few milligrams may have been rounded away.
  is_listed = text.lines().any(line => line.starts_with("Unexplained gain") and line.ends_with("%"))
  if gain > rounding or (gain > 1e-11 and is_listed) {
    lines.push("Unexplained gain {grams(gain)} {percent(gain, dry)}")
  }

  lines + ["Total {grams(dry)}"]
}

fn loss_line(kind: Str, loss: Kg) -> Text {
  if loss >= 0 { "{kind} loss {kg(loss)}" } else { "{kind} gain {kg(-loss)}" }
}

fn weight_lines(model: Model, at: Size) -> List<Text> {
  lot = model.lots[at]
  var lines: List<Text> = ["Taken in {kg(lot.taken_in())}"]
  out = lot.out else {
    lines.push("Expected loss in drying to 7.5% {kg(lot.taken_in() - model.forecast(at))}")
    return lines + ["Expected weight {kg(model.forecast(at))}"]
  }

  dried = model.dried_to(at, out.moisture)
  lines.push(loss_line("Drying", lot.taken_in() - dried))
  lines.push(loss_line("Unexplained", dried - out.weight))
  lines.push("Weighed out at {out.moisture}% moisture {kg(out.weight)}")
  for later, taker in model.lots {
    if taker.takes.get(:lot(at)) is some(weight) {
      lines.push("Combined into L{later + 1} {kg(weight)}")
    }
  }

  if lot.is_sent() { lines.push("Dispatched {kg(model.left(:lot(at)))}") }
  lines
}

fn expect_makeup(text: Str, model: Model, lot: Size) {
  var lines: List<Text> = ["LOT L{lot + 1}", status(model, lot, lot)]
  if model.lots[lot].takes.is_empty() { return expect_lines(text, lines) }

  lines += weight_lines(model, lot) + ["Taken from Kg Moisture Dry kg"]
  for source in sources_of(model, lot) {
    weight = model.lots[lot].takes.get(source) else never
    moisture = model.reading(source)?.moisture else panic("it has been weighed")
    name: Text = match source {
      :delivery(at) => "D{at + 1} {model.deliveries[at].farmer}"
      :lot(at) => "L{at + 1}"
    }

    lines.push(
      "{name} {weight.text().with_commas()} {moisture}% {grams(model.dry(source, weight))}"
    )
  }

  expect_lines(text, lines + traced_lines(model, lot, model.dry_out(lot), text, [], model.names()))
}

fn expect_dispatch_note(note: Text?, model: Model, lot: Size) {
  expect (note is not none) == model.lots[lot].is_sent()
  (some(text), some(sent), some(out)) =
    (note, model.lots[lot].sent, model.lots[lot].out) else return
  weight = model.left(:lot(lot))
  details: List<Text> = [
    "DISPATCH NOTE FOR LOT L{lot + 1}",
    "Date {sent.date}",
    "From {sent.sender}",
    "To {sent.buyer}",
    "Vehicle {sent.vehicle}",
    "Net weight {kg(weight)}",
    "Moisture {out.moisture}%",
    "Status {status(model, lot, lot)}",
  ]

  dry = model.dry(:lot(lot), weight)
  traced = traced_lines(
    model,
    lot,
    dry,
    text,
    traces_in(model, lot, dry, text),
    model.lots[lot].names_sent,
  )
  expect_lines(text, details + traced + ["Sent by {"_".repeat(22)} Received by {"_".repeat(22)}"])
}

fn expect_premium_list(list: Text?, model: Model, lot: Size) {
  paid = model.lots[lot].premium
  expect (list is not none) == (paid > 0)
  (some(text), some(sent)) = (list, model.lots[lot].sent) else return

  // A farmer is listed as the earliest of their deliveries spells the name.
  var names = Map<Text, Text>(), weights = Map<Text, F64>(), whole = 0.0
  for at in deliveries_in(model, lot) {
    farmer = model.deliveries[at].farmer
    part = model.dry(:lot(lot), model.left(:lot(lot))) * model.fraction(:lot(lot), at)
    _ = names.get_or_insert(farmer.lower_ascii(), farmer)
    weights.get_or_insert(farmer.lower_ascii(), 0.0) += part
    whole += part
  }

  cedis = F64(paid.units) / 100.0
  total = paid.text().with_commas()
  var lines: List<Text> = [
    "PREMIUM FOR LOT L{lot + 1}",
    "GHS {total} from {sent.buyer}",
    "Farmer Dry kg Share GHS Received",
  ]

  // Only a farmer whose exact share is under a pesewa can get nothing.
  signed = text.lines().filter(line => line.ends_with("_")).map(line => line.words().list())
  var unpaid = copy weights
  unpaid.retain(
    (key, dry) => cedis * (dry - rounding) / whole < 0.01
      and not signed.any(words => words[0].lower_ascii() == key and words[3] != "0.00")
  )
  if unpaid.size < 2 { unpaid.clear() }

  for key in names.keys().sorted().filter(key => not unpaid.has(key)) {
    (name, dry) = (names.get(key) else never, weights.get(key) else never)
    amount = about(cedis * dry / whole, 0.01 + cedis * rounding / whole)
    lines.push("{name} {grams(dry)} {percent(dry, whole)} {amount} ____________")
  }

  if not unpaid.is_empty() {
    dry = unpaid.values().sum()
    lines.push("{unpaid.size} farmers with nothing due {grams(dry)} {percent(dry, whole)} 0.00")
  }

  expect_lines(text, lines + ["Total {grams(whole)} {total}"])

  // What the farmers sign for adds up to the pesewa.
  expect signed.sum(words => pesewas(words[words.size - 2])) == paid.units
}

fn pesewas(cedis: Str) -> Int {
  cedis.replace(",", "").replace(".", "").to_int() else panic("that's an amount")
}

// Returns the text of every page.
pub fn expect_pages(depot: Sheet, model: Model) -> List<Text> {
  verdicts = certification.judge(depot)
  depot.lot_positions().flat_map(lot => {
    pages = Map.of(reports.pages(depot, verdicts, lot), page => (page.title, page.text))
    expect_makeup(pages.get("Makeup") else panic("every lot has a makeup"), model, lot)
    expect_dispatch_note(pages.get("Dispatch note"), model, lot)
    expect_premium_list(pages.get("Premium"), model, lot)
    pages.values()
  })
}

// Checks the notes and the premium lists that are filed.
pub fn expect_papers(path: Path, model: Model) {
  for lot in 0..model.lots.size {
    expect_dispatch_note(paper_if_filed("L{lot + 1}-dispatch-note", path), model, lot)
    expect_premium_list(paper_if_filed("L{lot + 1}-premium", path), model, lot)
  }
}
