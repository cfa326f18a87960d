// What the screen shows, and what each key does.
import time { Date }
import extra/term_ui as ui
import extra/tui { Style }
import ./amounts { kg_text }
import ./app { App }
import ./forms { Form }

const problem_style = Style { color: :red, bold: true }

// This runs again after every key, so it changes the state only inside a handler.
pub fn show(edit state: App, today: Date) {
  ui.scroll_list("deliveries", state.sheet.deliveries.size, at => {
    delivery = state.sheet.deliveries[at]
    ui.label(
      "D{at + 1} {delivery.farmer} {kg_text(delivery.weighing.weight)} kg {delivery.weighing.moisture}%"
    )
  })

  if ui.is_pressed(:char('n'), help: "new delivery") { state.begin_delivery(today) }
  if ui.is_pressed(:char('q'), help: "quit") { ui.quit() }
  ui.key_help()

  if edit state.mode is :filling(form) {
    match form_dialog(edit form) {
      :submitted => submit(edit state)
      :canceled => state.mode = :browsing
      :open => {}
    }
  }
}

type Outcome = open | submitted | canceled

// Enter moves to the next field, and submits the form from the last one.
fn form_dialog(edit form: Form) -> Outcome {
  var outcome = Outcome.open
  ui.dialog("form", form.title, width: :fixed(60), () => {
    for at in 0..form.answers.size {
      field = form.answers[at].field
      ui.row(() => {
        ui.label(field.label, width: :fixed(17))
        if ui.text_input(field.name, edit form.answers[at].text) {
          if form.answers.get(at + 1) is some(next) {
            ui.focus(next.field.name)
          } else {
            outcome = :submitted
          }
        }
      })
    }

    ui.text(form.problem, style: problem_style)
    ui.label("Enter next, then record   Tab move   Esc cancel", style: Style { dim: true })
    if ui.is_pressed(:escape) { outcome = :canceled }
  })

  outcome
}

fn submit(edit state: App) {
  state.submit()
  if state.mode is :filling(form) and form.wrong_field is some(field) { ui.focus(field.name) }
}
