// What the screen shows, and what each key does.
import time { Date }
import extra/term_ui as ui
import extra/tui { Style }
import ./app { App, Notice }
import ./forms { Form }
import ./grid

const problem_style = Style { color: :red, bold: true }

// This runs again after every key, so it changes the state only inside a handler.
pub fn show(edit state: App, today: Date) {
  ui.label(" Cocoa lot blending sheet", style: Style { reverse: true, bold: true })
  grid.show(edit state)
  notice_line(state.notice)
  ui.key_help()

  handle_keys(edit state, today) catch problem { state.notice = :problem(problem.message) }
}

fn notice_line(notice: Notice) {
  match notice {
    :nothing => ui.label("")
    :done(message) => ui.text(message, style: Style { color: :green })
    :problem(message) => ui.text(message, style: problem_style)
  }
}

fn handle_keys(edit state: App, today: Date) {
  match edit state.mode {
    :browsing => browsing_keys(edit state, today)
    :filling(form) => match form_dialog(edit form) {
      :submitted => submit(edit state)
      :canceled => state.mode = :browsing
      :open => {}
    }
  }
}

fn browsing_keys(edit state: App, today: Date) {
  if ui.is_pressed(:up) { state.rows.move_by(-1) }
  if ui.is_pressed(:down) { state.rows.move_by(1) }
  if ui.is_pressed(:home) { state.rows.move_by(-state.rows.items.size) }
  if ui.is_pressed(:end) { state.rows.move_by(state.rows.items.size) }
  if ui.is_pressed(:left) { state.columns.move_by(-1) }
  if ui.is_pressed(:right) { state.columns.move_by(1) }

  if ui.is_pressed(:char('n'), help: "new delivery") { state.begin_delivery(today) }
  if ui.is_pressed(:char('l'), help: "new lot") { state.add_lot() }
  if ui.is_pressed(:char('q'), help: "quit") { ui.quit() }
}

type Outcome = open | submitted | canceled

// Enter moves to the next field, and submits the form from the last one.
fn form_dialog(edit form: Form) -> Outcome {
  var outcome = Outcome.open
  ui.dialog("form", form.title, width: :fixed(60), () => {
    for at in 0..form.answers.size {
      field = form.answers[at].field
      ui.row(() => {
        ui.label(field.label, width: :fixed(17))
        if ui.text_input(field.name, edit form.answers[at].text) {
          if form.answers.get(at + 1) is some(next) {
            ui.focus(next.field.name)
          } else {
            outcome = :submitted
          }
        }
      })
    }

    ui.text(form.problem, style: problem_style)
    ui.label("Enter next, then record   Tab move   Esc cancel", style: Style { dim: true })
    if ui.is_pressed(:escape) { outcome = :canceled }
  })

  outcome
}

fn submit(edit state: App) {
  state.submit()
  if state.mode is :filling(form) and form.wrong_field is some(field) { ui.focus(field.name) }
}
