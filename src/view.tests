// A Session runs the view with no terminal.

const escape = "\x1b"

type Desk { state: App = App {}, session: ui.Session = ui.Session.new((80, 24)) }

// Types the keys, and returns the text on the screen.
fn Desk.press(edit self, keys: Str) -> Text {
  today = Date.of(2027, 1, 8) else panic("that's a date")
  @session.send_keys(keys)
  @session
    .render((edit provider) => with ui.View = edit provider { show(edit @state, today) })
    .text()
}

test "a delivery is recorded, dated today" {
  var desk = Desk {}
  expect desk.press("n Ama   Mensah \r62.5\r9\ry\r\r").contains("D1 Ama Mensah 62.50 kg 9.0%")
  delivery = desk.state.sheet.deliveries[0]
  expect delivery.is_certified and "{delivery.date}" == "2027-01-08"
}

test "a form returns to the field that's wrong, and Esc records nothing" {
  var desk = Desk {}
  expect desk.press("nAma\r62,5\r9\ry\r\r").contains("Type a weight such as 62.5")
  expect desk.session.focused_name() == "weight"
  expect not desk.press(escape).contains("New delivery") and desk.state.sheet.deliveries.is_empty()
}

test "certification has to be answered" {
  var desk = Desk {}
  expect desk.press("nAma\r62.5\r9\r\r\r").contains("Type y or n.")
}
