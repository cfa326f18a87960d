// Random seasons are typed in at the keyboard, with undo, restarts and a return to a backup. After
// each entry, the table and the filed papers are compared with what the plain model says.
import io
import random
import system { FakeDisk }
import ./amounts { Kg }
import ./cabinet { all_papers, last_canceled }
import ./desk { Desk, put_back, restarted }
import ./model { Model, any_change }
import ./model_pages { expect_papers }
import ./sheet { Delivery, Sheet, Source }
import ./typist { pick, typable, type_in }

with Fs, Disk, FileInfo, FileControl = FakeDisk.new()

fn figure(kg: Kg) -> Text { kg.text().with_commas() }

fn answer(is_yes: Bool) -> Text {
  if is_yes { "yes" } else { "no" }
}

// What a source's row says before the lots begin.
fn expected_row(model: Model, source: Source) -> Text {
  certified = answer(model.is_certified(source))
  match source {
    :delivery(at) => {
      Delivery { farmer, weighing, is_struck_out, .. } = model.deliveries[at]
      left: Text = if is_struck_out { "struck" } else { figure(model.left(source)) }
      "D{at + 1} {farmer} {figure(weighing.weight)} {weighing.moisture}% {certified} {left}"
    }
    :lot(at) => {
      out = model.lots[at].out else panic("only a lot that's been weighed has a row")
      left: Kg = if model.lots[at].is_sent() { 0 } else { model.left(source) }
      "L{at + 1} (lot) {figure(out.weight)} {out.moisture}% {certified} {figure(left)}"
    }
  }
}

const footer_labels: List<Text> = [
  "Stage", "Certified", "Taken in", "Drying loss", "Unexplained loss", "Weighed out",
]

// What a lot's column says beside each of those labels.
fn expected_footer(model: Model, at: Size) -> List<Text> {
  lot = model.lots[at]
  if lot.takes.is_empty() { return ["empty", "", "", "", "", ""] }

  (certified, taken_in) = (answer(model.is_certified(:lot(at))), lot.taken_in())
  out = lot.out else {
    forecast = model.forecast(at)
    return [
      "filling",
      certified,
      figure(taken_in),
      "~{figure(taken_in - forecast)}",
      "",
      "~{figure(forecast)}",
    ]
  }

  dried = model.dried_to(at, out.moisture)
  stage = if lot.is_sent() {
    "sent"
  } else if model.left(:lot(at)) == 0 {
    "combined"
  } else {
    "weighed"
  }

  [
    stage,
    certified,
    figure(taken_in),
    figure(taken_in - dried),
    figure(dried - out.weight),
    figure(out.weight),
  ]
}

// A line of the table, cut where the screen's own headings end, so a cell has to be under its lot.
data Line { left_side: Text, cells: List<Text> }

fn read_table(screen: Str) -> List<Line> {
  halves = screen.lines().filter(line => line.contains("│")).map(line => line.cut_text("│"))
  headings = "{halves[0].1 else ""} ".char_list()
  var ends: List<Int> = [0]
  for at in 1..headings.size {
    if headings[at] == ' ' and headings[at - 1] != ' ' { ends.push(at) }
  }

  halves.map(((left_side, right_side)) => {
    chars = (right_side else "").pad_end(headings.size).char_list()
    cells = List.filled_by(
      ends.size - 1,
      at => Text(chars[ends[at]..ends[at + 1]].map(char => "{char}").join("").trim()),
    )
    Line { left_side: left_side.words().list().join(" "), cells }
  })
}

// Checks the part of the table that's on the screen, and returns its rows and its lots.
fn expect_table(edit desk: Desk, model: Model) -> (List<Source>, List<Size>) {
  frame = desk.frame()
  lines = read_table(frame.text())
  lots: List<Size> =
    lines[0].cells.map(code => Size((code.trim_prefix("L").to_int() else never) - 1))
  footer_start = lines.size - footer_labels.size
  var rows = List<Source>()
  for line in lines[1..footer_start] {
    source = model.sources().first_where(source => line.left_side.starts_with("{source} "))
      else panic("{line.left_side} isn't on the sheet")
    expect line.left_side == expected_row(model, source)
    expect line.cells
      == lots.map(lot => model.lots[lot].takes.get(source).map(kg => figure(kg)) else "·")
    rows.push(source)
  }

  footers = lots.map(lot => expected_footer(model, lot))
  for at, line in lines[footer_start..] {
    expect line.left_side.ends_with(footer_labels[at])
      and line.cells == footers.map(footer => footer[at])
  }

  // An unexplained loss or gain is red just when it's over 1% of the dry weight.
  unexplained =
    frame.runs().first_where(runs => runs.any(run => run.text.contains("Unexplained loss")))
  red = (unexplained else never)
    .filter(run => run.style.color == :red)
    .map(run => run.text)
    .join(" ")
  large = lots.filter(
    lot => (model.dry_out(lot) - model.dry_in(lot)).abs() > model.dry_in(lot) * 0.01 + 1e-9
  )
  expect red.words().list().join(" ") == large.map(lot => expected_footer(model, lot)[4]).join(" ")
  (rows, lots)
}

// A paper may have been sent or paid from, so each is as it was, or has just been kept as canceled.
fn expect_none_lost(before: Map<Text, Text>, after: Map<Text, Text>) {
  for name, text in before {
    expect after.get(name) == text or after.get(last_canceled(after.keys(), name)) == text
  }
}

type Action = restart | undo | change_table

const weighted_actions: List<(Action, Size)> = [(:restart, 1), (:undo, 3), (:change_table, 56)]

// The sheet is copied at one step of a season, and put back at a later one.
const backup_step = 20
const restoring_step = 200

// Returns the model as the season left it.
fn type_season(seed: Int) -> Model {
  path: Path = "./season-{seed}"
  io.make_folders(path)
  var rng = random.new(u64.wrap(seed))
  var desk = restarted(path)
  var model = Model {}
  var earlier = List<Model>()
  var backup = (Sheet.new(), model)
  var in_folder = all_papers(path)
  for step in 0..600 {
    if step == backup_step { backup = (desk.state.sheet.value, model) }
    restores = step == restoring_step
    action: Action = if restores { :restart } else { pick(edit rng, weighted_actions) }
    match action {
      :restart => {
        if restores {
          put_back(backup.0, path)
          model = backup.1
        }

        desk = restarted(path)
        if step >= restoring_step and desk.state.mode is :filling(_) { _ = desk.press("y\r") }
        earlier.clear()
      }
      :undo => {
        _ = desk.press("u")
        if earlier.pop() is some(previous) { model = previous }
      }
      :change_table => {
        change = typable(any_change(edit rng, model), model) else continue
        type_in(edit desk, change, model)
        before = model
        if model.allows(change) { model.make(change) }

        // An entry that changes nothing leaves nothing to undo.
        if model != before { earlier.push(before) }
      }
    }

    _ = expect_table(edit desk, model)
    expect_papers(path, model)
    was_in_folder = replace(edit in_folder, all_papers(path))
    expect_none_lost(was_in_folder, in_folder)
  }

  desk.session.resize((400, 100))
  (rows, lots) = expect_table(edit desk, model)
  expect rows
    == model.sources().filter(source => source is not :lot(at) or model.lots[at].out is not none)
  expect lots == List<Size>.filled_by(model.lots.size, at => at)
  model
}

test "the table and the filed papers say what the model works out, after every entry" {
  set_time_limit(480s)
  var lots = List<model.ModelLot>()
  for seed in 0..12 { lots += type_season(seed).lots }

  expect lots.count(lot => lot.premium > 0) >= 5
  expect lots.count(lot => lot.is_sent() and lot.takes.any((source, _) => source is :lot(_))) >= 5
}
