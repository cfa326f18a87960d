// Draws the table, which has a row for each source and a column for each lot.
import unicode
import extra/term_ui as ui
import extra/tui { Run, Style }
import ./amounts { Kg, kg_text }
import ./app { App }
import ./certification
import ./drying
import ./layout { fit_name, min_name_width }
import ./sheet { Sheet, Source }

const faint = Style { dim: true }
const strong = Style { bold: true }
const alarming = Style { bold: true, color: :red }
const max_name_width = 30

// The lines below the rows, which sum up each lot.
table Footer       | label: Str {
  stage            | "Stage"
  certified        | "Certified"
  taken_in         | "Taken in"
  drying_loss      | "Drying loss"
  unexplained_loss | "Unexplained loss"
  weighed_out      | "Weighed out"
}

// Numbers get all the room that they need. Only names are cut short.
data Widths { code: Int, name: Int, kg: Int, lot: Int }

fn Widths.left_side(self) -> Int { source_line(self, "", "", "", "", "", "").size }

fn source_line(
  widths: Widths,
  code: Str,
  name: Str,
  weight: Str,
  moisture: Str,
  certified: Str,
  left: Str,
) -> Text {
  " {code.pad_end(widths.code)} {fit_name(name, widths.name)} {weight.pad_start(widths.kg)}"
    + " {moisture.pad_start(5)} {certified.pad_start(4)} {left.pad_start(widths.kg)} "
}

// Returns the widths, and how many lots fit beside the sources.
fn measure(state: App, screen_width: Int) -> (Widths, Size) {
  depot = state.sheet.value
  var heaviest: Kg = 100
  for delivery in depot.deliveries { heaviest = max(heaviest, delivery.weighing.weight) }
  for lot in depot.lots { heaviest = max(heaviest, lot.weighing()?.weight else 0) }

  // No cell of a lot is wider than its total.
  var widest_total = 0
  for lot in 0..depot.lots.size {
    for footer in Footer.all {
      widest_total = max(widest_total, footer_cell(state, footer, lot).text.size)
    }
  }

  kg = kg_text(heaviest).size
  code = "D{max(depot.deliveries.size, depot.lots.size)}".size
  narrow = Widths { code, name: min_name_width, kg, lot: max(widest_total + 2, 10) }
  room = screen_width - narrow.left_side() - 1
  lots = max(room / narrow.lot, 1)
  spare = max(room - min(lots, max(depot.lots.size, 1)) * narrow.lot, 0)
  (Widths { ..narrow, name: min(min_name_width + spare, max_name_width) }, lots)
}

pub fn show(edit state: App) {
  ui.with_size((width, height) => {
    (widths, lot_room) = measure(state, width)
    row_room = max(height - Footer.all.size - 2, 1)
    (first_row, end_row) = state.rows.scroll(row_room)
    (first_lot, end_lot) = state.columns.scroll(lot_room)
    lots = state.columns.items[first_lot..end_lot]

    heading = source_line(widths, "", "From", "Kg", "Moist", "Cert", "Left")
    line(Run { text: heading, style: strong }, lots.map(lot => lot_heading(state, lot)), widths)
    for source in state.rows.items[first_row..end_row] {
      line(source_run(state, source, widths), lots.map(lot => cell(state, source, lot)), widths)
    }

    if state.rows.items.is_empty() { ui.label(" No deliveries to show. Press n to record one.") }
    ui.spacer()
    ui.separator()
    for at, footer in Footer.all {
      position = match at {
        0 => window_text("Rows", first_row, end_row, state.rows.items.size)
        1 => window_text("Lots", first_lot, end_lot, state.columns.items.size)
        else => ""
      }

      label = position + "{footer.label} ".pad_start(widths.left_side() - position.size)
      cells = lots.map(lot => footer_cell(state, footer, lot))
      line(Run { text: label, style: faint }, cells, widths)
    }
  })
}

fn line(left_side: Run, cells: [Run], widths: Widths) {
  padded = cells.map(cell => Run { ..cell, text: unicode.pad_start("{cell.text} ", widths.lot) })
  ui.styled_text([left_side, Run { text: "│", style: faint }] + padded, wraps: false)
}

// Says which part is on the screen, if some of it isn't.
fn window_text(noun: Str, first: Size, end: Size, count: Size) -> Text {
  if end - first == count { "" } else { " {noun} {first + 1}-{end} of {count}" }
}

fn lot_heading(state: App, lot: Size) -> Run {
  color: tui.Color = if state.columns.selected() == lot { :cyan } else { :usual }
  Run { text: "L{lot + 1}", style: Style { bold: true, color } }
}

fn source_run(state: App, source: Source, widths: Widths) -> Run {
  weighing = state.sheet.weighing(source) else panic("only a lot that's been weighed has a row")
  name: Str = if source is :delivery(at) { state.sheet.deliveries[at].farmer } else { "(lot)" }
  certified =
    yes_or_no(certification.is_certified(state.sheet.value, state.figures.verdicts, source))
  strike = source is :delivery(at) and state.sheet.deliveries[at].is_struck_out
  left = state.sheet.left_in(source)
  text = source_line(
    widths,
    "{source}",
    name,
    kg_text(weighing.weight),
    "{weighing.moisture}%",
    certified,
    if strike { "struck" } else { kg_text(left) },
  )
  style = if state.rows.selected() == source {
    Style { bold: true, color: :cyan, strike }
  } else {
    Style { dim: left == 0, strike }
  }

  Run { text, style }
}

fn yes_or_no(answer: Bool) -> Str {
  if answer { "yes" } else { "no" }
}

fn cell(state: App, source: Source, lot: Size) -> Run {
  reverse = state.rows.selected() == source and state.columns.selected() == lot
  if reverse and state.mode is :typing(typed) {
    return Run { text: "{typed}_", style: Style { reverse, color: :yellow } }
  }

  weight = state.sheet.lots[lot].draws.get(source)
    else return Run { text: "·", style: Style { reverse, dim: not reverse } }
  Run { text: kg_text(weight), style: Style { reverse } }
}

fn footer_cell(state: App, footer: Footer, at: Size) -> Run {
  depot = state.sheet.value
  lot = depot.lots[at]
  if lot.draws.is_empty() {
    return Run { text: if footer is :stage { "empty" } else { "" } }
  }

  match footer {
    :stage => Run { text: stage_text(depot, at) }
    :certified => {
      is_certified = state.figures.verdicts[at] is :certified
      Run {
        text: yes_or_no(is_certified),
        style: Style { color: if is_certified { :green } else { :usual } },
      }
    }
    :taken_in => Run { text: kg_text(lot.taken_in()) }
    :drying_loss => {
      losses =
        drying.losses(depot, at) else return estimate(lot.taken_in() - drying.forecast(depot, at))
      Run { text: kg_text(losses.drying) }
    }
    :unexplained_loss => {
      losses = drying.losses(depot, at) else return Run { text: "" }
      is_large = drying.finding(depot, at) != :within_tolerance
      Run { text: kg_text(losses.unexplained), style: if is_large { alarming } else { Style {} } }
    }
    :weighed_out => {
      out = lot.weighing() else return estimate(drying.forecast(depot, at))
      Run { text: kg_text(out.weight), style: strong }
    }
  }
}

fn stage_text(depot: Sheet, lot: Size) -> Str {
  match depot.lots[lot].stage {
    :filling => "filling"
    :weighed(_) => if depot.left_in(:lot(lot)) == 0 { "combined" } else { "weighed" }
    :dispatched(_, _) => "sent"
  }
}

fn estimate(kg: Kg) -> Run { Run { text: "~{kg_text(kg)}", style: faint } }
