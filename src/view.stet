// What the screen shows, and what each key does.
import time { Date }
import extra/term_ui as ui
import extra/tui { Key, Style }
import ./app { App, Reader }
import ./book_view
import ./forms { Form }
import ./grid

const movement_keys: List<Key> = [:up, :down, :left, :right, :page_up, :page_down, :home, :end]
const problem_style = Style { color: :red, bold: true }

// This runs again after every key, so it changes the state only inside a handler.
pub fn show(edit state: App, today: Date) {
  hidden = if state.hides_finished { " (hiding what's used up or sent)" } else { "" }
  ui.label(" Cocoa lot blending sheet{hidden}", style: Style { reverse: true, bold: true })
  if edit state.mode is :reading(reader) {
    show_pages(edit reader)
  } else if edit state.book is some(book) {
    if book_view.show(edit book) { state.open_statement(today) }
  } else {
    grid.show(edit state)
  }

  notice_line(state)
  ui.key_help()

  var is_key_pressed = false
  ui.intercept_keys(event => {
    is_key_pressed = event is :key(_, :plain)
    false
  })

  was_at = Place.of(state)
  handle_keys(edit state, today) catch problem { state.tell(:problem(problem.message)) }
  state.age_notice(has_moved_on(was_at, Place.of(state), is_key_pressed))
}

// All that a key in the table can change without a message.
data Place { is_in_table: Bool, hides_finished: Bool, row: Size, column: Size }

fn Place.of(state: App) -> Place {
  Place {
    is_in_table: state.mode is :browsing and state.book is none,
    hides_finished: state.hides_finished,
    row: state.rows.cursor,
    column: state.columns.cursor,
  }
}

// In the table, a key that does nothing leaves the last message showing. Elsewhere any key counts.
fn has_moved_on(before: Place, after: Place, is_key_pressed: Bool) -> Bool {
  if before.is_in_table { after != before } else { is_key_pressed }
}

fn show_pages(edit reader: Reader) {
  ui.column(gap: 1, padding: (1, 0), () => {
    ui.tabs(
      "pages",
      reader.pages.value.map(page => page.0[..]),
      edit reader.tab,
      takes_focus: false,
    )
    (title, lines) = reader.pages.value[reader.tab]
    ui.scroll_list(title, lines.size, at => ui.text(lines[at]))
  })
}

fn notice_line(state: App) {
  if state.mode is :stopped(reason) {
    return ui.text(
      "{reason}\nPress Esc to go on. Until then, what you type is ignored.",
      style: problem_style,
    )
  }

  match state.notice {
    :nothing => ui.label(hint(state), style: Style { dim: true })
    :done(message) => ui.text(message, style: Style { color: :green })
    :problem(message) => ui.text(message, style: problem_style)
  }
}

fn hint(state: App) -> Str {
  match state.mode {
    :browsing if state.book?.statement is not none => "Up and Down scroll. End goes to her balance."
    :browsing if state.book is not none =>
      "Type to narrow the list, and Ctrl-U for everyone. Enter opens her statement."
    :browsing => "Move with the arrows, and type the kilograms that a lot takes. Press ? for help."
    :reading(_) => "Up and Down scroll. Left and Right turn the page."
    :typing(_) | :stopped(_) | :filling(_) | :quitting => ""
  }
}

fn handle_keys(edit state: App, today: Date) {
  match edit state.mode {
    :browsing if state.book is not none => account_keys(edit state, today)
    :browsing => browsing_keys(edit state, today)
    :typing(_) => typing_keys(edit state)
    :stopped(_) => if ui.is_pressed(:escape, help: "go on") { state.mode = :browsing }
    :reading(_) => {
      if ui.is_pressed(:escape, help: "back")
          or ui.is_pressed(:enter)
          or ui.is_pressed(:char('q')) {
        state.mode = :browsing
      }
    }
    :filling(form) => match form_dialog(edit form) {
      :submitted => if state.submit() is some(wrong) { ui.focus(wrong.name) }
      :canceled => state.cancel_form()
      :open => {}
    }
    :quitting => ui.quit()
  }
}

fn browsing_keys(edit state: App, today: Date) {
  for key in movement_keys {
    if ui.is_pressed(key) { move(edit state, key) }
  }

  // A sign or a comma starts an entry too, so that "-5" is refused and isn't taken as 5.
  for char in "0123456789.,-".chars {
    if ui.is_pressed(:char(char)) { state.begin_typing(char) }
  }

  if ui.is_pressed(:char('a'), help: "take all") { state.take_all() }
  if ui.is_pressed(:delete) or ui.is_pressed(:backspace) { state.set_cell(none) }
  if ui.is_pressed(:char('n'), help: "new delivery") { state.begin_delivery(today) }
  if ui.is_pressed(:char('e'), help: "edit") { state.begin_correction() }
  if ui.is_pressed(:char('x'), help: "strike out") { state.toggle_struck_out() }
  if ui.is_pressed(:char('l'), help: "new lot") { state.add_lot() }
  if ui.is_pressed(:char('w'), help: "weigh") { state.begin_weighing() }
  if ui.is_pressed(:char('o'), help: "reopen") { state.reopen() }
  if ui.is_pressed(:char('d'), help: "dispatch") { state.begin_dispatch(today) }
  if ui.is_pressed(:char('c'), help: "cancel") { state.cancel_dispatch() }
  if ui.is_pressed(:char('p'), help: "premium") { state.begin_premium() }
  if ui.is_pressed(:enter, help: "makeup") { state.open_report() }
  if ui.is_pressed(:char('f'), help: "farmers") { state.open_accounts() }
  if ui.is_pressed(:char('?')) { state.open_help() }
  if ui.is_pressed(:char('h'), help: "hide") { state.toggle_finished() }
  if ui.is_pressed(:char('u'), help: "undo") { state.undo_or_ask() }
  if ui.is_pressed(:char('q'), help: "quit") { ui.quit() }
}

// These aren't letters, which go into the name that narrows the list.
fn account_keys(edit state: App, today: Date) {
  if ui.is_pressed(:function(2), help: "pay") { state.begin_payment(today) }
  if ui.is_pressed(:function(3), help: "cancel payment") { state.begin_canceling_payment() }
  paper = if state.book?.statement is none { "payday list" } else { "write out" }
  if ui.is_pressed(:function(4), help: paper) { state.write_out(today) }
  if ui.is_pressed(:function(5), help: "undo") { state.undo() }
  if ui.is_pressed(:function(6), help: "correct name") { state.begin_renaming() }
  if ui.is_pressed(:function(1), help: "help") { state.open_help() }
  if ui.is_pressed(:escape, help: "back") { state.go_back() }
}

fn move(edit state: App, key: Key) {
  match key {
    :up => state.rows.move_by(-1)
    :down => state.rows.move_by(1)
    :left => state.columns.move_by(-1)
    :right => state.columns.move_by(1)
    :page_up => state.rows.move_by(-state.rows.page_size)
    :page_down => state.rows.move_by(state.rows.page_size)
    :home => state.rows.move_by(-state.rows.items.size)
    :end => state.rows.move_by(state.rows.items.size)
    else => panic("that isn't a movement key")
  }
}

// Every character goes into the cell, so a slip such as "6o" is refused whole, and runs no command.
fn typing_keys(edit state: App) {
  ui.intercept_keys(event => {
    :typing(typed) = edit state.mode else return false
    match event {
      :key(:char(char), :plain) => typed.push_char(char)
      :key(:backspace, _) => _ = typed.pop()
      else => return false
    }

    true
  })

  if ui.is_pressed(:enter, help: "record these kilograms") { leave_cell(edit state, :down) }
  if ui.is_pressed(:tab) { leave_cell(edit state, :right) }
  for key in movement_keys {
    if ui.is_pressed(key) { leave_cell(edit state, key) }
  }

  if ui.is_pressed(:escape, help: "cancel") { state.mode = :browsing }
}

fn leave_cell(edit state: App, direction: Key) {
  state.finish_typing() catch problem {
    state.mode = :stopped(problem.message)
    return
  }

  move(edit state, direction)
}

type Outcome = open | submitted | canceled

// Enter moves to the next field, and submits the form from the last one.
fn form_dialog(edit form: Form) -> Outcome {
  var outcome = Outcome.open
  ui.dialog("form", form.title, width: :fixed(60), () => {
    if form.question is some(question) { ui.text(question) }
    for at in 0..form.answers.size {
      field = form.answers[at].field
      ui.row(() => {
        ui.label(field.label, width: :fixed(19))
        if ui.text_input(field.name, edit form.answers[at].text) {
          if form.answers.get(at + 1) is some(next) {
            ui.focus(next.field.name)
          } else {
            outcome = :submitted
          }
        }
      })
    }

    ui.label("")
    if form.problem.is_empty() {
      ui.text(form.hint)
    } else {
      ui.text(form.problem, style: problem_style)
    }

    ui.label("Enter next, then record   Tab move   Esc cancel", style: Style { dim: true })
    if ui.is_pressed(:escape) { outcome = :canceled }
  })

  outcome
}
