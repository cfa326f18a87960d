// Each thing that the clerk can do to the sheet, and what she's told about it.
import ./accounts { Excess }
import ./amounts { Premium, Weight, cedis_text, kg_text, pesewas_text }
import ./certification
import ./drying
import ./names
import ./paper { Paper }
import ./sheet { Delivery, Dispatch, Name, Payment, Refusal, Sheet, Source, Weighing }

pub type Change =
  | add_delivery(Delivery)
  | correct_delivery(at: Size, Delivery)
  | add_lot
  | set_draw(lot: Size, source: Source, weight: Weight?)
  | weigh(lot: Size, Weighing)
  | reopen(lot: Size)
  | dispatch(lot: Size, Dispatch)
  | cancel_dispatch(lot: Size)
  | set_premium(lot: Size, Premium)
  | pay(Payment)
  | cancel_payment(at: Size)
  | rename(from: Name, to: Name, may_join: Bool)

pub fn Change.apply(self, edit depot: Sheet) {
  match self {
    :add_delivery(delivery) => depot.add_delivery(delivery)
    :correct_delivery(at, delivery) => depot.correct_delivery(at, delivery)
    :add_lot => depot.add_lot()
    :set_draw(lot, source, weight) => depot.set_draw(lot, source, weight)
    :weigh(lot, weighing) => depot.weigh(lot, weighing)
    :reopen(lot) => depot.reopen(lot)
    :dispatch(lot, dispatch) =>
      depot.dispatch(lot, Dispatch { ..dispatch, renamings: depot.renamings.size })
    :cancel_dispatch(lot) => depot.cancel_dispatch(lot)
    :set_premium(lot, premium) => depot.set_premium(lot, premium)
    :pay(payment) => depot.pay(payment)
    :cancel_payment(at) => depot.cancel_payment(at)
    :rename(from, to, may_join) => depot.rename(from, to, may_join)
  }
}

// Says what the change did, given the sheet as it left it.
pub fn Change.describe(self, after: Sheet) -> Text {
  match self {
    :add_delivery(_) => describe_delivery(after, after.deliveries.size - 1)
    :correct_delivery(at, _) => describe_delivery(after, at)
    :add_lot => "L{after.lots.size} is ready to fill."
    :set_draw(lot, source, some(weight)) => "L{lot + 1} takes {kg_text(weight)} kg from {source}."
    :set_draw(lot, source, none) => "L{lot + 1} takes nothing from {source}."
    :weigh(lot, _) => describe_weighing(after, lot)
    :reopen(lot) => "L{lot + 1} is open again, and will have to be weighed."
    :dispatch(lot, dispatch) =>
      "L{lot + 1} is dispatched to {dispatch.buyer}. {ask_to_print(:note(lot))}"
    :cancel_dispatch(lot) => "The dispatch of L{lot + 1} is canceled."
    :set_premium(lot, premium) if premium == 0 => "L{lot + 1} has no premium."
    :set_premium(lot, premium) =>
      "GHS {cedis_text(premium)} is divided among the farmers. {ask_to_print(:premium_list(lot))}"
    :pay(payment) => {
      receipt = Paper.receipt(after.payments.size - 1)
      "{payment.farmer} is paid GHS {cedis_text(payment.amount)}. {ask_to_print(receipt)}"
    }
    :cancel_payment(at) => {
      payment = after.payments[at]
      "P{at + 1}, of GHS {cedis_text(payment.amount)} to {payment.farmer}, is canceled."
    }
    :rename(from, to, _) => "{from} is now {to}."
  }
}

fn ask_to_print(paper: Paper) -> Text { "Print {paper.file_name()}." }

// A name that's misspelled would be paid as another farmer, so this points out a new one.
fn describe_delivery(depot: Sheet, at: Size) -> Text {
  delivery = depot.deliveries[at]
  if delivery.is_struck_out { return "D{at + 1} is struck out." }

  key = names.key(delivery.farmer)
  is_new = depot.deliveries.count(other => names.key(other.farmer) == key) == 1
  remark = if is_new { ", who is new to this sheet" } else { "" }
  "D{at + 1} is {kg_text(delivery.weighing.weight)} kg from {delivery.farmer}{remark}."
}

// A gain that costs the lot its certification is reported even if it rounds to 0.00 kg.
fn describe_weighing(depot: Sheet, lot: Size) -> Text {
  losses = drying.losses(depot, lot) else panic("it has just been weighed")
  gain = "L{lot + 1} has an unexplained gain of {kg_text(-losses.unexplained)} kg"
  if certification.judge(depot)[lot] is :gained { return "{gain}, so it isn't certified." }
  if losses.unexplained < 0 { return "{gain}." }
  if losses.drying < 0 {
    return "L{lot + 1} took up {kg_text(-losses.drying)} kg of water, and its unexplained loss is {kg_text(losses.unexplained)} kg."
  }

  "L{lot + 1} lost {kg_text(losses.drying)} kg in drying, and {kg_text(losses.unexplained)} kg is unexplained."
}

pub fn describe_excess(excess: Excess) -> Text {
  total = pesewas_text(excess.total)
  if excess.farmers == 1 { return "1 farmer is overpaid, by GHS {total}." }
  "{excess.farmers} farmers are overpaid, by GHS {total} in all."
}

pub fn explain(refusal: Refusal) -> Text {
  match refusal {
    :too_much(source, available) => "{source} has only {kg_text(available)} kg to give."
    :already_given(source, given) => "{source} has already given {kg_text(given)} kg to lots."
    :not_weighed(lot) => "L{lot + 1} hasn't been weighed yet."
    :not_filling(lot) => "L{lot + 1} is closed. Reopen it to change what it takes."
    :empty(lot) => "L{lot + 1} has nothing in it."
    :has_premium(lot) => "L{lot + 1} has a premium. Set that to 0 first."
    :used_up(lot) => "All of L{lot + 1} has gone into other lots."
    :not_dispatched(lot) => "L{lot + 1} hasn't been dispatched yet."
    :more_than_owed(owed) => "That's more than the GHS {cedis_text(owed)} that she's owed."
    :already_canceled(at) => "P{at + 1} is already canceled."
    :name_taken(other) => "{other} already has an account."
    :on_dispatch_note(source, lot) => if source == :lot(lot) {
      "{source} has been dispatched. Cancel that first."
    } else {
      "{source} was dispatched in L{lot + 1}. Cancel that dispatch first."
    }
  }
}
