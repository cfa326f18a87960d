// The forms that the clerk fills in, and what their answers mean.
import time { Date }
import unicode
import ./amounts { Cash, Cedis, Premium, cedis_text, kg_text }
import ./changes { Change }
import ./drying
import ./names
import ./paper { Paper }
import ./sheet { Delivery, Dispatch, Name, Payment, Sheet, Weighing }

pub table Field | label: Str           | advice: Str {
  farmer        | "Farmer"             | "Type the farmer's name."
  weight        | "Weight (kg)"        | "Type a weight such as 62.5, from 0.01 to 1000000."
  moisture      | "Moisture (%)"       | "Type a moisture such as 7.5, from 0 to 99.9."
  certified     | "Certified (y/n)"    | "Type y or n."
  date          | "Date"               | "Type a date such as 2027-01-31."
  sender        | "From (depot)"       | "Type this depot's name."
  buyer         | "To (buyer)"         | "Type who the lot is going to."
  vehicle       | "Vehicle, if known"  | "Type the vehicle's number."
  premium       | "Paid (GHS)"         | "Type an amount such as 1250.50, or 0 for none."
  amount        | "Amount (GHS)"       | "Type an amount above 0, such as 1250.50."
  payment       | "Payment number"     | "Type the number of one of her payments, such as P12."
  join          | "Join them (y/n)"    | "Type y or n."
  take_back     | "Take it back (y/n)" | "Type y or n."
  go_on         | "Go on (y/n)"        | "Type y or n."
}

// What a form is for.
pub type Purpose =
  | new_delivery
  | correct_delivery(at: Size)
  | weigh(lot: Size)
  | dispatch(lot: Size)
  | premium(lot: Size)
  | pay(farmer: Name, owed: Cedis)
  | cancel_payment(choices: List<Size>)
  | rename(from: Name)
  | join(from: Name, to: Name)
  | undo_payment
  | start

// What a form's answers ask for.
pub type Request = nothing | change(Change) | undo | start | quit

pub data Answer { field: Field, text: Text = "" }

pub data Form {
  purpose: Purpose,
  title: Text,
  // Unlike the hint, this stays in sight when there's a problem.
  question: Text? = none,
  answers: List<Answer>,
  hint: Text = "",
  problem: Text = "",
}

pub data Mistake { field: Field }

pub fn new_delivery(today: Date) -> Form {
  Form {
    purpose: :new_delivery,
    title: "New delivery",
    answers: [Answer { field: :farmer }]
      + weighing_answers(none)
      + [Answer { field: :certified }, Answer { field: :date, text: "{today}" }],
  }
}

pub fn correct_delivery(at: Size, delivery: Delivery) -> Form {
  Form {
    purpose: :correct_delivery(at),
    title: "Correct D{at + 1}",
    answers: [Answer { field: :farmer, text: delivery.farmer }]
      + weighing_answers(delivery.weighing)
      + [
        Answer { field: :certified, text: if delivery.is_certified { "y" } else { "n" } },
        Answer { field: :date, text: "{delivery.date}" },
      ],
  }
}

// The forecast is only a hint. If it were filled in, it could be recorded with no weighing done.
pub fn weigh(depot: Sheet, lot: Size) -> Form {
  Form {
    purpose: :weigh(lot),
    title: "Weigh L{lot + 1} after drying",
    answers: weighing_answers(depot.lots[lot].weighing()),
    hint: "It took in {kg_text(depot.lots[lot].taken_in())} kg, and should dry to {kg_text(drying.forecast(depot, lot))} kg.",
  }
}

pub fn dispatch(depot: Sheet, lot: Size, today: Date) -> Form {
  earlier = depot.lots.filter_map(other => other.dispatch())
  Form {
    purpose: :dispatch(lot),
    title: "Dispatch L{lot + 1}",
    answers: [
      Answer { field: :sender, text: if earlier.last() is some(last) { last.sender } else { "" } },
      Answer { field: :buyer },
      Answer { field: :vehicle },
      Answer { field: :date, text: "{today}" },
    ],
    hint: "This sends the {kg_text(depot.left_in(:lot(lot)))} kg that are left in the lot.",
  }
}

pub fn premium(lot: Size, recorded: Premium) -> Form {
  Form {
    purpose: :premium(lot),
    title: "Quality premium on L{lot + 1}",
    answers: [Answer { field: :premium, text: if recorded == 0 { "" } else { recorded.text() } }],
    hint: "Type all that the buyer has paid as a premium on it.",
  }
}

// The sheet can't change while the form is open, so she's still owed this when it's recorded.
pub fn pay(farmer: Name, owed: Cedis, today: Date) -> Form {
  Form {
    purpose: :pay(farmer, owed),
    title: "Pay a farmer",
    answers: [
      Answer { field: :amount, text: owed.text() },
      Answer { field: :date, text: "{today}" },
    ],
    hint: "{farmer} is owed GHS {cedis_text(owed)}.",
  }
}

// Only one farmer's payments can be chosen, so that a slip never cancels another's.
pub fn cancel_payment(depot: Sheet, choices: [Size], latest: Size) -> Form {
  payment = depot.payments[latest]
  Form {
    purpose: :cancel_payment(choices),
    title: "Cancel a payment",
    answers: [Answer { field: :payment, text: "P{latest + 1}" }],
    hint: "P{latest + 1} is GHS {cedis_text(payment.amount)} to {payment.farmer}. Her statement lists any others.",
  }
}

pub fn rename(farmer: Name) -> Form {
  Form {
    purpose: :rename(farmer),
    title: "Correct a farmer's name",
    answers: [Answer { field: :farmer, text: farmer }],
    hint: "Her premium lists will be written again. Dispatch notes and receipts keep the name that they have.",
  }
}

pub fn join(from: Name, to: Name, other: Name) -> Form {
  Form {
    purpose: :join(from, to),
    title: "Another farmer has that name",
    question: "Join {from} to {other}?",
    answers: [Answer { field: :join }],
    hint: "They'd be one farmer, with one statement and one balance.",
  }
}

pub fn undo_payment(number: Size, payment: Payment) -> Form {
  Form {
    purpose: :undo_payment,
    title: "Undo a payment",
    question: "Take back P{number}, of GHS {cedis_text(payment.amount)} to {payment.farmer}?",
    answers: [Answer { field: :take_back }],
    hint: "She'd be owed it again, and its receipt would be canceled.",
  }
}

pub fn start_despite(papers: [Paper], is_missing: Bool) -> Form {
  var lines = papers.first_items(3).map(paper => "  {paper}")
  if papers.size > lines.size { lines.push("  and {papers.size - lines.size} more") }
  Form {
    purpose: :start,
    title: if is_missing {
      "The sheet is missing"
    } else {
      "The sheet may be older than its papers"
    },
    question: "The folder has {papers.size.with_noun("paper", "papers")} whose payment or dispatch isn't on the sheet:\n{lines.join("\n")}",
    answers: [Answer { field: :go_on }],
    hint: "If you go on, a farmer could be paid twice. No or Esc quits, so that you can put back a newer sheet.json.",
  }
}

fn weighing_answers(recorded: Weighing?) -> List<Answer> {
  weighing = recorded else return [Answer { field: :weight }, Answer { field: :moisture }]
  [
    Answer { field: :weight, text: weighing.weight.text() },
    Answer { field: :moisture, text: weighing.moisture.text() },
  ]
}

// Fails at the first answer that's wrong.
pub fn Form.request(self) -> Request {
  // **Only a yes gives leave to join two farmers,** to take back a payment, or to start on a sheet
  // that may be older than its papers.
  claim if succeeds and result is :change(:rename(from, to, true)) {
    @purpose == :join(from, to) and @answer(:join).lower_ascii() is "y" | "yes"
  }

  claim if succeeds and result is :undo { @answer(:take_back).lower_ascii() is "y" | "yes" }
  claim if succeeds and result is :start { @answer(:go_on).lower_ascii() is "y" | "yes" }

  match @purpose {
    :new_delivery => :change(:add_delivery(@delivery()))
    :correct_delivery(at) => :change(:correct_delivery(at, @delivery()))
    :weigh(lot) => :change(:weigh(lot, @weighing()))
    :dispatch(lot) => :change(:dispatch(lot, @dispatch()))
    :premium(lot) => :change(:set_premium(lot, @premium()))
    :pay(farmer, was_owed) =>
      :change(:pay(Payment { farmer, amount: @amount(), date: @date(), was_owed }))
    :cancel_payment(choices) => :change(:cancel_payment(@payment(choices)))
    :rename(from) => :change(:rename(from, @visible_name(), false))
    :join(from, to) => if @is_yes(:join) { :change(:rename(from, to, true)) } else { :nothing }
    :undo_payment => if @is_yes(:take_back) { :undo } else { :nothing }
    :start => if @is_yes(:go_on) { :start } else { :quit }
  }
}

fn Form.delivery(self) -> Delivery {
  Delivery {
    farmer: @name(:farmer),
    weighing: @weighing(),
    is_certified: @is_yes(:certified),
    date: @date(),
  }
}

fn Form.dispatch(self) -> Dispatch {
  Dispatch {
    sender: @name(:sender),
    buyer: @name(:buyer),
    vehicle: @answer(:vehicle),
    date: @date(),
  }
}

// Returns an answer with single spaces between its words.
fn Form.answer(self, field: Field) -> Text {
  answer =
    @answers.first_where(answer => answer.field == field) else panic("the form has that field")
  unicode.words(answer.text).join(" ")
}

fn Form.name(self, field: Field) -> Name { Name.of(@answer(field)) else fail Mistake { field } }

fn Form.visible_name(self) -> Name {
  if names.key(@answer(:farmer)).is_empty() { fail Mistake { field: :farmer } }
  @name(:farmer)
}

fn Form.weighing(self) -> Weighing {
  weight = amounts.read_weight(@answer(:weight)) else fail Mistake { field: :weight }
  moisture = amounts.read_moisture(@answer(:moisture)) else fail Mistake { field: :moisture }
  Weighing { weight, moisture }
}

fn Form.premium(self) -> Premium {
  amounts.read_premium(@answer(:premium)) else fail Mistake { field: :premium }
}

fn Form.amount(self) -> Cash {
  amounts.read_cash(@answer(:amount)) else fail Mistake { field: :amount }
}

fn Form.payment(self, choices: [Size]) -> Size {
  number = @answer(:payment).lower_ascii().trim_prefix("p").to_int()
  choices.first_where(at => number == at + 1) else fail Mistake { field: :payment }
}

// There's no default, so no cocoa is certified, or farmer joined, by a key that wasn't pressed.
fn Form.is_yes(self, field: Field) -> Bool {
  match @answer(field).lower_ascii() {
    "y" | "yes" => true
    "n" | "no" => false
    else => fail Mistake { field }
  }
}

fn Form.date(self) -> Date { Date.read(@answer(:date)) else fail Mistake { field: :date } }
