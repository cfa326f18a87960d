// The state of the interface, and what the clerk can do to it.
import io
import time { Date }
import ./accounts { Account }
import ./amounts { Cedis, Weight, pesewas_text }
import ./axis { Axis }
import ./book { Book }
import ./certification
import ./changes { Change }
import ./figures { Figures }
import ./filing { Outdated }
import ./folder { Known }
import ./forms { Field, Form, Request }
import ./names
import ./premium
import ./reports { Page }
import ./sheet { Delivery, Refusal, Sheet, Source }
import ./slips
import ./strays

const help: Str = embed "help.txt"

pub type Mode =
  | browsing
  | typing(Text)
  // What was typed in a cell has been refused. The clerk may be looking at her book and typing on.
  | stopped(reason: Text)
  | filling(Form)
  | reading(Reader)
  | quitting

// Some pages that cover the table, each with a title and its lines.
pub data Reader { pages: Frozen<List<(Text, List<Text>)>>, tab: Size = 0 }

// What the last action did, or why it was refused.
pub type Notice = nothing | done(Text) | problem(Text)

fn Notice.add_line(edit self, line: Str) {
  self = match self {
    :nothing => :done(line)
    :done(message) => :done("{message}\n{line}")
    :problem(message) => :problem("{message}\n{line}")
  }
}

pub data Step { change: Change, description: Text }

pub type App {
  folder: Path,
  known: Known,
  // The whole state is copied at each key, and a Frozen makes that cheap.
  pub readonly sheet: Frozen<Sheet>,
  // The sheet as this run found it, and the changes since then.
  opened: Frozen<Sheet>,
  steps: List<Frozen<Step>> = [],
  pub readonly figures: Frozen<Figures>,
  pub rows: Axis<Source> = Axis.new(),
  pub columns: Axis<Size> = Axis.new(),
  pub readonly hides_finished: Bool = false,
  // The accounts take the table's place while they're open.
  pub book: Book? = none,
  pub mode: Mode = :browsing,
  pub readonly notice: Notice = :nothing,
  // Whether the key that's being handled is what brought it.
  is_notice_new: Bool = false,
}
  // The verdicts that the table and the papers are given are never out of date.
  claim certification.are_right(@sheet.value, @figures.verdicts)
  claim @figures.earnings.follows(@sheet.value)

  // **What the sheet shows has been saved.** A change that wasn't saved isn't made.
  claim every method {
    if not identical(@sheet.value, old @sheet.value) {
      last folder.save(_, saved) returned _ and identical(saved, @sheet.value)
    }
  }

pub data Problem { message: Text }

fn refused(refusal: Refusal) -> Problem { Problem { message: changes.explain(refusal) } }

pub fn App.open(path: Path) -> App {
  folder.Loaded { sheet: depot, known } = folder.load(path)
  stray_papers = strays.find(path, depot)
  opened = Frozen.of(depot)
  var app = App {
    folder: path,
    known,
    sheet: opened,
    opened,
    figures: Frozen.of(Figures.new(opened.value)),
  }

  app.list_rows_and_columns()
  if stray_papers.is_empty() {
    app.file_everything()
  } else {
    app.mode = :filling(forms.start_despite(stray_papers, app.known.is_missing()))
  }

  app
}

// The last run may have been stopped between saving the sheet and writing its papers.
fn App.file_everything(edit self) { @file_papers(Outdated.all(@sheet.value)) }

// The rows are what a lot can take from: the deliveries, and then the lots that have been weighed.
fn App.list_rows_and_columns(edit self) {
  var lots = @sheet.lot_positions()
  var sources = List.filled_by(@sheet.deliveries.size, at => Source.delivery(at))
    + lots.filter(at => @sheet.lots[at].stage is not :filling).map(at => Source.lot(at))
  if @hides_finished {
    // A source that's used up stays while it's in a lot that's filling, as that cell can still
    // change.
    var editable = Set<Source>()
    for lot in @sheet.lots {
      if lot.stage is :filling { editable.extend(lot.draws.keys()) }
    }

    sources.retain(source => @sheet.left_in(source) > 0 or editable.has(source))
    lots.retain(at => @sheet.lots[at].stage is :filling or @sheet.left_in(:lot(at)) > 0)
  }

  @rows.replace_items(sources)
  @columns.replace_items(lots)
}

pub fn App.tell(edit self, take notice: Notice) {
  @notice = notice
  @is_notice_new = true
}

// A message outlasts the key that brought it, and goes when the clerk next moves on.
pub fn App.age_notice(edit self, has_moved_on: Bool) {
  if has_moved_on and not @is_notice_new { @notice = :nothing }
  @is_notice_new = false
}

pub fn App.toggle_finished(edit self) {
  @hides_finished = not @hides_finished
  @list_rows_and_columns()
}

fn App.commit(edit self, change: Change) {
  var next = copy @sheet.value
  change.apply(edit next) catch refusal { fail refused(refusal) }
  if next == @sheet.value { return }

  description = change.describe(next)
  @replace_sheet(next, description)
  @steps.push(Frozen.of(Step { change, description }))
  if change is :add_delivery(_) { @rows.select(:delivery(@sheet.deliveries.size - 1)) }
  if change is :add_lot { @columns.select(@sheet.lots.size - 1) }
  if change is :rename(_, to, _) and edit @book is some(open) { open.go_to(to) }
}

// This is for a letter, which may have been meant as part of a name.
pub fn App.undo_or_ask(edit self) {
  some(:pay(payment)) = @steps.last()?.change else return @undo()
  @mode = :filling(forms.undo_payment(@sheet.payments.size, payment))
}

// Takes back the last change by making the others again, which needs no copy of the sheet for each.
pub fn App.undo(edit self) {
  last = @steps.last() else fail Problem { message: "There's nothing to undo." }
  var earlier = copy @opened.value
  for step in @steps[..@steps.size - 1] {
    step.change.apply(edit earlier) catch _ { panic("each step was accepted the first time") }
  }

  was_on = @book?.selected()?.key
  @replace_sheet(earlier, "Undone: {last.description}")
  if last.change is :rename(from, to, _) and was_on == names.key(to) and edit @book is some(open) {
    open.go_to(from)
  }

  _ = @steps.pop()
}

// Every change to the sheet goes through here, and is shown only once it has been saved.
fn App.replace_sheet(edit self, take next: Sheet, message: Str) {
  folder.save_or_roll_back(@folder, next, @sheet.value, edit @known) catch trouble {
    fail Problem { message: trouble.explain() }
  }

  outdated = Outdated.between(@sheet.value, next)
  fresh = @figures.value.after(next, outdated.renamed_lots)
  excess = accounts.new_excess(@sheet.value, @figures.earnings, next, fresh.earnings)
  if edit @book is some(open) { open.refresh(@sheet.value, next, fresh.earnings) }
  @sheet = Frozen.of(next)
  @figures = Frozen.of(fresh)
  @list_rows_and_columns()

  @tell(:done(message))
  @file_papers(outdated)
  if excess is some(found) { @notice.add_line(changes.describe_excess(found)) }
}

// No paper is written from a sheet that has been replaced, as farmers could be paid from it.
fn App.check_not_replaced(edit self) {
  folder.check_not_replaced(@folder, edit @known) catch trouble {
    fail Problem { message: trouble.explain() }
  }
}

fn App.file_papers(edit self, outdated: Outdated) {
  unfiled = filing.bring_up_to_date(@folder, outdated, @sheet.value, @figures.value)
  if unfiled.last() is some(latest) { @tell(:problem(latest.explain())) }
}

pub fn App.begin_delivery(edit self, today: Date) { @mode = :filling(forms.new_delivery(today)) }

pub fn App.begin_correction(edit self) {
  at = @selected_delivery()
  if @sheet.deliveries[at].is_struck_out {
    fail Problem { message: "D{at + 1} is struck out. Press x to bring it back." }
  }

  @sheet.check_not_on_a_note(:delivery(at)) catch refusal { fail refused(refusal) }
  @mode = :filling(forms.correct_delivery(at, @sheet.deliveries[at]))
}

// Strikes out the selected delivery, or brings it back.
pub fn App.toggle_struck_out(edit self) {
  at = @selected_delivery()
  delivery = @sheet.deliveries[at]
  @commit(:correct_delivery(at, Delivery { ..delivery, is_struck_out: not delivery.is_struck_out }))
}

pub fn App.add_lot(edit self) { @commit(:add_lot) }

pub fn App.begin_weighing(edit self) {
  lot = @selected_lot()
  if @sheet.lots[lot].draws.is_empty() { fail refused(:empty(lot)) }
  @sheet.check_not_on_a_note(:lot(lot)) catch refusal { fail refused(refusal) }
  @mode = :filling(forms.weigh(@sheet.value, lot))
}

pub fn App.begin_dispatch(edit self, today: Date) {
  lot = @selected_lot()
  @sheet.check_can_dispatch(lot) catch refusal { fail refused(refusal) }
  @mode = :filling(forms.dispatch(@sheet.value, lot, today))
}

pub fn App.cancel_dispatch(edit self) { @commit(:cancel_dispatch(@selected_lot())) }

pub fn App.begin_premium(edit self) {
  lot = @selected_lot()
  dispatch = @sheet.lots[lot].dispatch() else fail refused(:not_dispatched(lot))
  if premium.shares(@sheet.value, lot) is none { fail Problem { message: reports.nobody_to_pay } }
  @mode = :filling(forms.premium(lot, dispatch.premium))
}

pub fn App.open_report(edit self) {
  @read(reports.pages(@sheet.value, @figures.verdicts, @selected_lot()))
}

pub fn App.open_accounts(edit self) { @book = Book.new(@sheet.value, @figures.earnings) }

pub fn App.open_statement(edit self, today: Date) {
  if edit @book is some(open) { open.open_statement(@sheet.value, @figures.earnings, today) }
}

// Goes from a statement to the accounts, or from those to the table.
pub fn App.go_back(edit self) {
  if edit @book is some(open) and open.statement.take() is not none { return }
  @book = none
}

pub fn App.begin_payment(edit self, today: Date) {
  account = @selected_account()
  if account.overpaid() > 0 {
    fail Problem {
      message: "{account.farmer} is overpaid by GHS {pesewas_text(account.overpaid())}, and can't be paid.",
    }
  }

  if account.owed() == 0 {
    fail Problem { message: "{account.farmer} isn't owed anything." }
  }

  owed = Int.of(account.owed())
    else fail Problem { message: "That's more than a receipt can hold. Check the premiums." }
  @mode = :filling(forms.pay(account.farmer, Cedis.units(owed), today))
}

pub fn App.begin_canceling_payment(edit self) {
  account = @selected_account()
  hers = accounts.payments_to(@sheet.value, account.key)
  latest = hers.last_where(at => not @sheet.payments[at].is_canceled)
    else fail Problem { message: "{account.farmer} has no payment to cancel." }
  @mode = :filling(forms.cancel_payment(@sheet.value, hers, latest))
}

pub fn App.begin_renaming(edit self) { @mode = :filling(forms.rename(@selected_account().farmer)) }

// Writes out the statement that's open, or else the payday list.
pub fn App.write_out(edit self, today: Date) {
  @check_not_replaced()
  open = @book else return
  name = (if open.statement is some(shown) {
    filing.write_out(@folder, "statement", @selected_account().farmer, "{shown.lines.join("\n")}\n")
  } else {
    filing.write_out(@folder, "payday", "{today}", slips.payday_list(open.accounts.value, today))
  }) catch io.Error(e) {
    fail Problem { message: "It can't be written: {e}" }
  }

  @tell(:done("Print {name}."))
}

pub fn App.open_help(edit self) { @read([Page { title: "Help", text: help }]) }

fn App.read(edit self, pages: [Page]) {
  split: List<(Text, List<Text>)> =
    pages.map(page => (page.title, page.text.lines().map(line => Text(line))))
  @mode = :reading(Reader { pages: Frozen.of(split) })
}

pub fn App.reopen(edit self) { @commit(:reopen(@selected_lot())) }

// Records what the open form says, or leaves the form open with the reason why not. Returns the
// field to go back to, if one is wrong.
pub fn App.submit(edit self) -> Field? {
  :filling(form) = copy @mode else return none
  request = form.request() catch mistake {
    @mode = :filling(Form { ..form, problem: mistake.field.advice })
    return mistake.field
  }

  @mode = :browsing
  @carry_out(request) catch problem { @mode = :filling(Form { ..form, problem: problem.message }) }
  none
}

fn App.carry_out(edit self, request: Request) {
  match request {
    :nothing => {}
    :change(:rename(from, to, false)) if @sheet.namesake(from, to) is some(other) =>
      @mode = :filling(forms.join(from, to, other))
    :change(change) => @commit(change)
    :undo => @undo()
    :start => {
      // The question may have led the clerk to put back another sheet.
      @check_not_replaced()
      @file_everything()
    }
    :quit => @mode = :quitting
  }
}

pub fn App.cancel_form(edit self) {
  @mode = if @mode is :filling(form) and form.purpose is :start { :quitting } else { :browsing }
}

fn App.selected_source(self) -> Source {
  @rows.selected()
    else fail Problem { message: "There's no delivery to work on. Press n to record one." }
}

fn App.selected_delivery(self) -> Size {
  :delivery(at) = @selected_source()
    else fail Problem { message: "That row is a lot, not a delivery." }
  at
}

fn App.selected_lot(self) -> Size {
  @columns.selected()
    else fail Problem { message: "There's no lot to work on. Press l to begin one." }
}

fn App.selected_account(self) -> Account {
  @book?.selected() else fail Problem { message: "There's no farmer to work on." }
}

// Starts to type kilograms into the selected cell.
pub fn App.begin_typing(edit self, first: Char) {
  _ = (@selected_source(), @selected_lot())
  @mode = :typing("{first}")
}

pub fn App.finish_typing(edit self) {
  :typing(typed) = replace(edit @mode, :browsing) else return
  if typed.is_blank() { return }
  if amounts.is_zero(typed) { return @set_cell(none) }
  @set_cell(amounts.read_weight(typed) else fail Problem { message: Field.weight.advice })
}

pub fn App.set_cell(edit self, weight: Weight?) {
  source = @selected_source()
  @commit(:set_draw(@selected_lot(), source, weight))
}

// Has the selected lot take all that the selected source has left.
pub fn App.take_all(edit self) {
  source = @selected_source()
  available = @sheet.left_in(source) + @sheet.lots[@selected_lot()].kg_from(source)
  @set_cell(Weight.of(available) else fail Problem { message: "{source} has nothing left." })
  @rows.move_by(1)
}
