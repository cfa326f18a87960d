// Random seasons go on at the keyboard, with payments, premiums, corrections, changes of name, undo
// and restarts. After each entry, the accounts and the papers are compared with the plain model and
// the premium lists.
import io
import random
import system { FakeDisk }
import ./amounts { Cedis, Kg, Premium }
import ./cabinet { last_canceled, paper_if_filed }
import ./changes { Change }
import ./desk {
  Desk, cancel_payment, clear, desk_with, escape, pay, rename, restarted, shows, write_out,
}
import ./earnings
import ./model { Model, any_change }
import ./model_pages { expect_papers }
import ./reports
import ./samples { payment, random_season, to_tema, today }
import ./sheet { Name, Sheet }
import ./typist { pick, typable, type_in }

with Fs, Disk, FileInfo, FileControl = FakeDisk.new()

fn cedis(amount: Cedis) -> Text { amount.text().with_commas() }

// Adds up the lines to sign, as the clerk did by hand. Each list has to be what a fresh division
// gives.
fn earned_on_lists(path: Path, depot: Sheet) -> Map<Text, Cedis> {
  var earned = Map<Text, Cedis>()
  for lot in 0..depot.lots.size {
    list = paper_if_filed("L{lot + 1}-premium", path)
    expect list == reports.premium_list(depot, lot, earnings.payout(depot, lot))
    for line in (list else "").lines().filter(line => line.ends_with("_")) {
      words = line.words().list()
      share = Cedis.read(words[3].replace(",", "")) else panic("that's an amount")
      earned.get_or_insert(words[0].lower_ascii(), 0) += share
    }
  }

  earned
}

// What she's owed, or below zero if she's overpaid.
fn balance(model: Model, earned: Map<Text, Cedis>, key: Str) -> Cedis {
  (earned.get(key) else 0) - model.paid_to(key)
}

fn expect_accounts(edit desk: Desk, path: Path, model: Model, earned: Map<Text, Cedis>) {
  screen = desk.press("f{write_out}")
  payday = io.read_text("{path}/payday-{today()}.txt")
  keys = model.farmer_keys()
  lines = screen.lines()[3..=3 + keys.size].map(line => line.words().list().join(" "))
  var owed: Cedis = 0, overpaid: Cedis = 0
  for at, key in keys {
    kg = model.deliveries_of(key).sum(each_one => Kg(model.deliveries[each_one].weighing.weight))
    due = balance(model, earned, key)
    expect lines[at]
      == "{model.spelling(key)} {kg.text().with_commas()} {cedis(earned.get(key) else 0)} {cedis(model.paid_to(key))} "
        + (if due < 0 { "overpaid {cedis(-due)}" } else { cedis(due) })
    expect shows(payday, "{model.spelling(key)} {cedis(due)} ____________") == (due > 0)
    if due < 0 { overpaid -= due } else { owed += due }
  }

  premiums = model.lots.sum(lot => Cedis(lot.premium))
  paid = keys.sum(key => model.paid_to(key))
  expect premiums == paid + owed - overpaid and lines[keys.size].is_empty()
  totals = screen.cut_text("Total for everyone").1 else panic("it has totals")
  expect shows(totals, "{cedis(premiums)} {cedis(paid)} {cedis(owed)}")
  expect shows(totals, "overpaid {cedis(overpaid)}") == (overpaid > 0)
  expect shows(payday, "Total cash needed {cedis(owed)}")
  _ = desk.press(escape)
}

fn expect_receipts(path: Path, model: Model) {
  names = io.list_names(path)
  for at, made in model.payments {
    var name = "P{at + 1}-receipt.txt"
    if made.is_canceled { name = last_canceled(names, name) }
    expect io.read_text("{path}/{name}").words().list().join(" ")
      == "RECEIPT FOR PAYMENT P{at + 1} Date {made.date} Paid to {model.names_paid[at]} Amount GHS {cedis(made.amount)}"
        + " Still owed GHS {cedis(made.was_owed - made.amount)} Received by {"_".repeat(22)}"
  }

  expect names.count(name => name.starts_with("P"))
    == model.payments.count(made => not made.is_canceled)
}

// Returns whether the clerk had to be told of the overpaid.
fn expect_warning(
  screen: Str,
  was: Model,
  model: Model,
  before: Map<Text, Cedis>,
  after: Map<Text, Cedis>,
) -> Bool {
  overpaid = model.farmer_keys().filter(key => balance(model, after, key) < 0)
  is_worse = if was.payments.size == model.payments.size
      and was.farmer_keys() != model.farmer_keys() {
    // Names may have changed, so each farmer is followed by her payments.
    List
      .filled_by(
        was.payments.size,
        at => balance(model, after, model.payments[at].farmer.lower_ascii())
          < min(balance(was, before, was.payments[at].farmer.lower_ascii()), 0),
      )
      .has(true)
  } else {
    overpaid.any(key => balance(model, after, key) < balance(model, before, key))
  }

  total = cedis(-overpaid.sum(key => balance(model, after, key)))
  expect screen.contains("overpaid, by") == is_worse
  expect not is_worse
    or shows(screen, "1 farmer is overpaid, by GHS {total}.") == (overpaid.size == 1)
      and shows(screen, "{overpaid.size} farmers are overpaid, by GHS {total} in all.")
        == (overpaid.size > 1)
  is_worse
}

// Tries all that she's owed, a pesewa more, or some of it.
fn try_paying(edit desk: Desk, edit model: Model, edit rng: random.Rng, earned: Map<Text, Cedis>) {
  key = rng.choice(model.farmer_keys()) else return
  due = balance(model, earned, key)
  amount = Cedis.units(max([due.units, due.units + 1, due.units / 3][rng.below(3)], 0))
  _ = desk.press("f{key}{pay}")
  expect (desk.state.mode is :filling(_)) == (due > 0)
  if due > 0 { _ = desk.press("{clear}{amount}\r\r") }
  if 0 < amount <= due { model.make(:pay(payment(model.spelling(key), amount, due))) }
}

fn try_canceling(edit desk: Desk, edit model: Model, edit rng: random.Rng) {
  if model.payments.is_empty() { return }
  at: Size = rng.below(model.payments.size)
  _ = desk.press("f{model.payments[at].farmer}{cancel_payment}")
  if desk.state.mode is :filling(_) { _ = desk.press("{clear}P{at + 1}\r") }
  model.make(:cancel_payment(at))
}

const new_names: List<Name> = ["Ama", "KOFI", "Yaw", "Esi", "ESI", "Adwoa", "Kwame", "Abena"]

// Returns whether two farmers were joined.
fn try_renaming(edit desk: Desk, edit model: Model, edit rng: random.Rng) -> Bool {
  key = rng.choice(model.farmer_keys()) else return false
  (from, to) = (model.spelling(key), new_names[rng.below(new_names.size)])
  screen = desk.press("f{key}{rename}{clear}{to}\r")
  is_asked = model.would_join(from, to)
  expect (desk.state.mode is :filling(_)) == is_asked
  says_yes = is_asked and rng.below(2) == 0
  if is_asked {
    expect screen.contains("Join {from} to {model.spelling(to.lower_ascii())}?")
    _ = desk.press(if says_yes { "y\r" } else { "n\r" })
  }

  change = Change.rename(from, to, says_yes)
  if model.allows(change) { model.make(change) }
  says_yes
}

// Sends a lot or cancels that, so that notes get written between the changes of name.
fn try_dispatching(edit desk: Desk, edit model: Model, edit rng: random.Rng) {
  changes = List.filled_by(model.lots.size, lot => if model.lots[lot].is_sent() {
    Change.cancel_dispatch(lot)
  } else {
    Change.dispatch(lot, to_tema())
  })

  change = rng.choice(changes.filter(each_one => model.allows(each_one))) else return
  type_in(edit desk, change, model)
  model.make(change)
}

// Half of these are about a dispatched lot, so that premiums come and go.
fn any_table_change(edit rng: random.Rng, model: Model) -> Change? {
  sent = List<Size>.filled_by(model.lots.size, at => at).filter(lot => model.lots[lot].is_sent())
  if rng.below(2) == 0 and rng.choice(sent) is some(lot) {
    if model.lots[lot].premium == 0 and rng.below(4) == 0 { return :cancel_dispatch(lot) }
    return :set_premium(lot, Premium.units(rng.below(10.pow(rng.below(7)))))
  }

  typable(any_change(edit rng, model), model)
}

type Action = restart | undo | pay | cancel_payment | change_table | rename | dispatch

fn any_action(edit rng: random.Rng, renames: Bool) -> Action {
  var weighted: List<(Action, Size)> = [
    (:restart, 1),
    (:undo, 2),
    (:pay, 6),
    (:cancel_payment, 1),
    (:change_table, 10),
  ]
  if renames { weighted += [(:rename, 2), (:dispatch, 2)] }
  pick(edit rng, weighted)
}

// How a season ended, and how often the clerk was told of the overpaid, or joined two farmers.
data Season { depot: Sheet, warnings: Int, joins: Int }

fn pay_season(seed: Int, renames: Bool = false) -> Season {
  path: Path = "./season-{seed}"
  io.make_folders(path)
  var rng = random.new(u64.wrap(seed))
  (depot, at_first) = random_season(edit rng)
  var desk = desk_with(depot, path), model = at_first
  var earlier = List<Model>(), earned = earned_on_lists(path, depot), warnings = 0, joins = 0
  for _ in 0..120 {
    before = model
    action = any_action(edit rng, renames)
    match action {
      :restart => {
        desk = restarted(path)
        earlier.clear()
      }
      :undo => {
        is_asked = desk.press("u").contains("Take back P{model.payments.size},")
        if earlier.pop() is some(previous) { model = previous }
        expect is_asked == (model.payments.size < before.payments.size)
        if is_asked { _ = desk.press("y\r") }
      }
      :pay => try_paying(edit desk, edit model, edit rng, earned)
      :cancel_payment => try_canceling(edit desk, edit model, edit rng)
      :rename => if try_renaming(edit desk, edit model, edit rng) { joins += 1 }
      :dispatch => try_dispatching(edit desk, edit model, edit rng)
      :change_table => {
        change = any_table_change(edit rng, model) else continue
        type_in(edit desk, change, model)
        if model.allows(change) { model.make(change) }
      }
    }

    if action is not :restart | :undo and model != before { earlier.push(before) }
    earned_before = replace(edit earned, earned_on_lists(path, desk.state.sheet.value))
    if expect_warning(desk.press(""), before, model, earned_before, earned) { warnings += 1 }
    desk.leave_accounts()
    expect_accounts(edit desk, path, model, earned)
    expect_receipts(path, model)
    if renames {
      expect desk.state.sheet.deliveries == model.deliveries
      expect_papers(path, model)
    }
  }

  Season { depot: desk.state.sheet.value, warnings, joins }
}

test "the accounts, receipts and payday list say what the model works out, after every entry" {
  set_time_limit(120s)
  seasons = List.filled_by(20, seed => pay_season(seed))
  payments = seasons.flat_map(season => season.depot.payments)
  expect payments.size >= 100 and payments.count(made => made.is_canceled) >= 20
  expect seasons.sum(season => season.warnings) >= 50
}

test "the accounts and every paper say what the model works out, when names are corrected too" {
  set_time_limit(480s)
  seasons = List.filled_by(20, seed => pay_season(seed, renames: true))
  payments = seasons.flat_map(season => season.depot.payments)
  dispatches = seasons.flat_map(season => season.depot.lots.filter_map(lot => lot.dispatch()))
  expect payments.count(made => made.made_to is not none) >= 50
  expect dispatches.count(sent => sent.renamings > 0) >= 10
  expect seasons.sum(season => season.joins) >= 15
}
