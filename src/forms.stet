// The forms that the clerk fills in, and what their answers mean.
import time { Date }
import unicode
import ./amounts
import ./sheet { Delivery, Name, Weighing }

pub table Field | label: Str        | advice: Str {
  farmer        | "Farmer"          | "Type the farmer's name."
  weight        | "Weight (kg)"     | "Type a weight such as 62.5, from 0.01 to 1000000."
  moisture      | "Moisture (%)"    | "Type a moisture such as 7.5, from 0 to 99.9."
  certified     | "Certified (y/n)" | "Type y or n."
  date          | "Date"            | "Type a date such as 2027-01-31."
}

pub data Answer { field: Field, text: Text = "" }
pub data Form { title: Text, answers: List<Answer>, problem: Text = "", wrong_field: Field? = none }
pub data Mistake { field: Field }

pub fn new_delivery(today: Date) -> Form {
  Form {
    title: "New delivery",
    answers: [
      Answer { field: :farmer },
      Answer { field: :weight },
      Answer { field: :moisture },
      Answer { field: :certified },
      Answer { field: :date, text: "{today}" },
    ],
  }
}

pub fn Form.delivery(self) -> Delivery {
  Delivery {
    farmer: @name(:farmer),
    weighing: @weighing(),
    is_certified: @is_certified(),
    date: @date(),
  }
}

pub fn Form.point_out(edit self, mistake: Mistake) {
  @problem = mistake.field.advice
  @wrong_field = mistake.field
}

// Returns an answer with single spaces between its words.
fn Form.answer(self, field: Field) -> Text {
  answer =
    @answers.first_where(answer => answer.field == field) else panic("the form has that field")
  unicode.words(answer.text).join(" ")
}

fn Form.name(self, field: Field) -> Name { Name.of(@answer(field)) else fail Mistake { field } }

fn Form.weighing(self) -> Weighing {
  weight = amounts.read_weight(@answer(:weight)) else fail Mistake { field: :weight }
  moisture = amounts.read_moisture(@answer(:moisture)) else fail Mistake { field: :moisture }
  Weighing { weight, moisture }
}

// There's no default, so cocoa is never certified by a key that wasn't pressed.
fn Form.is_certified(self) -> Bool {
  match @answer(:certified).lower_ascii() {
    "y" | "yes" => true
    "n" | "no" => false
    else => fail Mistake { field: :certified }
  }
}

fn Form.date(self) -> Date { Date.read(@answer(:date)) else fail Mistake { field: :date } }
