// What the random tests type: any change to the sheet, or any keys at all.
import random
import ./amounts { Kg }
import ./changes { Change }
import ./desk {
  Desk, backspace, cancel_payment, clear, down, escape, home, left, page_down, pay, rename, right,
  undo, up, write_out,
}
import ./model { Model }
import ./sheet { Delivery, Weighing }

// Returns the nearest change that the keys can ask for. Striking out has a key of its own, and a
// lot has no row until it's weighed.
pub fn typable(change: Change, model: Model) -> Change? {
  match change {
    :add_delivery(delivery) => :add_delivery(Delivery { ..delivery, is_struck_out: false })
    :correct_delivery(at, delivery) => {
      was = model.deliveries[at]
      if not was.is_struck_out and not delivery.is_struck_out { return change }
      :correct_delivery(at, Delivery { ..was, is_struck_out: not was.is_struck_out })
    }
    :set_draw(_, :lot(at), _) if model.lots[at].out is none => none
    else => change
  }
}

pub fn type_in(edit desk: Desk, change: Change, model: Model) {
  if change is :weigh(lot, _)
      | :reopen(lot)
      | :dispatch(lot, _)
      | :cancel_dispatch(lot)
      | :set_premium(lot, _)
      | :set_draw(lot, _, _) {
    desk.state.columns.select(lot)
  }

  match change {
    :add_delivery(delivery) => fill_in(edit desk, "n", delivery_answers(delivery))
    :correct_delivery(at, delivery) => {
      desk.state.rows.select(:delivery(at))
      if delivery.is_struck_out == model.deliveries[at].is_struck_out {
        fill_in(edit desk, "e", delivery_answers(delivery))
      } else {
        _ = desk.press("x")
      }
    }
    :add_lot => _ = desk.press("l")
    :set_draw(_, source, weight) => {
      desk.state.rows.select(source)
      is_stopped = desk.press("{Kg(weight else 0)}\r").contains("Press Esc")
      expect is_stopped == not model.allows(change)
      if is_stopped { _ = desk.press(escape) }
    }
    :weigh(_, out) => fill_in(edit desk, "w", weighing_answers(out))
    :reopen(_) => _ = desk.press("o")
    :dispatch(_, sent) =>
      fill_in(edit desk, "d", [sent.sender, sent.buyer, sent.vehicle, "{sent.date}"])
    :cancel_dispatch(_) => _ = desk.press("c")
    :set_premium(_, paid) => fill_in(edit desk, "p", ["{paid}"])
    :pay(_) | :cancel_payment(_) | :rename(_, _, _) => panic("that isn't typed in the table")
  }
}

// Opens a form, answers it, and gives up if either is refused.
fn fill_in(edit desk: Desk, key: Str, answers: [Text]) {
  _ = desk.press(key)
  if desk.state.mode is not :filling(_) { return }
  _ = desk.press(answers.map(answer => "{clear}{answer}\r").join(""))
  if desk.state.mode is :filling(_) { _ = desk.press(escape) }
}

fn weighing_answers(weighing: Weighing) -> List<Text> {
  ["{weighing.weight}", "{weighing.moisture}"]
}

fn delivery_answers(delivery: Delivery) -> List<Text> {
  [Text(delivery.farmer)]
    + weighing_answers(delivery.weighing)
    + [if delivery.is_certified { "y" } else { "n" }, "{delivery.date}"]
}

// The keys for something that files, replaces or withdraws a paper.
pub fn any_entry(edit rng: random.Rng) -> Text {
  number = rng.below(1000) + 1
  match rng.below(8) {
    0 => "p{clear}{number}\r"
    1 => "p{clear}0\rcdSefwi\rBuyer {number}\r\r\rp{number}\r"
    2 | 3 => "f{rename}{clear}Ama {number}\r"
    4 => "f{pay}\r\r"
    5 => "f{cancel_payment}\r"
    else => "f{undo}"
  }
}

// Keys and whole entries, to be typed in any order.
pub const any_keys: List<Text> = [
  up,
  down,
  left,
  right,
  home,
  page_down,
  escape,
  "\r",
  backspace,
  "\t",
  clear,
  "a",
  "c",
  "d",
  "e",
  "h",
  "l",
  "n",
  "o",
  "p",
  "u",
  "w",
  "x",
  "?",
  "ɛ",
  "0",
  "7",
  "0.01\r",
  "1000000\r",
  "99.9\r",
  "nEsi\r1000000\r0\ry\r\r",
  "w{clear}1000000\r{clear}99.9\r",
  "w{clear}0.01\r{clear}0\r",
  "dA\rB\r\r\r",
  "f",
  pay,
  cancel_payment,
  write_out,
  undo,
  "f{rename}h\r",
  "dA\rB\r\r\rp100\rf{pay}\r\r",
]

// Picks one of the choices, each as often as its weight says.
pub fn pick<T: Copy>(edit rng: random.Rng, weighted: [(T, Size)]) -> T {
  tickets = weighted.flat_map(((choice, weight)) => List.filled(weight, choice))
  tickets[rng.below(tickets.size)]
}
