// The state of the interface, and what the clerk can do to it.
import time { Date }
import ./axis { Axis }
import ./changes { Change }
import ./forms { Form }
import ./sheet { Sheet, Source }

pub type Mode = browsing | filling(Form)

// What the last action did, or why it was refused.
pub type Notice = nothing | done(Text) | problem(Text)

pub data App {
  // The whole state is copied at each key, and a Frozen makes that cheap.
  sheet: Frozen<Sheet>,
  rows: Axis<Source> = Axis.new(),
  columns: Axis<Size> = Axis.new(),
  mode: Mode = :browsing,
  notice: Notice = :nothing,
}

pub data Problem { message: Text }

pub fn App.new(take depot: Sheet) -> App {
  var app = App { sheet: Frozen.of(depot) }
  app.list_rows_and_columns()
  app
}

// The rows are what a lot can take from: the deliveries, and then the lots that have been weighed.
fn App.list_rows_and_columns(edit self) {
  lots: List<Size> = List.filled_by(@sheet.lots.size, at => at)
  deliveries = List.filled_by(@sheet.deliveries.size, at => Source.delivery(at))
  weighed = lots.filter(at => @sheet.lots[at].stage is not :filling).map(at => Source.lot(at))
  @rows.replace_items(deliveries + weighed)
  @columns.replace_items(lots)
}

// Every change to the sheet goes through here.
fn App.commit(edit self, change: Change) {
  var next = copy @sheet.value
  change.apply(edit next) catch refusal { fail Problem { message: changes.explain(refusal) } }
  @notice = :done(change.describe(next))
  @sheet = Frozen.of(next)
  @list_rows_and_columns()

  if change is :add_delivery(_) { @rows.select(:delivery(@sheet.deliveries.size - 1)) }
  if change is :add_lot { @columns.select(@sheet.lots.size - 1) }
}

pub fn App.begin_delivery(edit self, today: Date) { @mode = :filling(forms.new_delivery(today)) }

pub fn App.add_lot(edit self) { @commit(:add_lot) }

// Records what the open form says, or leaves the form open with the reason why not.
pub fn App.submit(edit self) {
  :filling(form) = edit @mode else return
  delivery = form.delivery() catch mistake { return form.point_out(mistake) }
  @commit(:add_delivery(delivery))
  @mode = :browsing
}
