// The state of the interface, and what the clerk can do to it.
import time { Date }
import ./forms { Form }
import ./sheet { Sheet }

pub type Mode = browsing | filling(Form)

pub data App { sheet: Sheet = Sheet.new(), mode: Mode = :browsing }

pub fn App.begin_delivery(edit self, today: Date) { @mode = :filling(forms.new_delivery(today)) }

// Records what the open form says, or leaves the form open with the reason why not.
pub fn App.submit(edit self) {
  :filling(form) = edit @mode else return
  delivery = form.delivery() catch mistake { return form.point_out(mistake) }
  @sheet.add_delivery(delivery)
  @mode = :browsing
}
