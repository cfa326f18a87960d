// What the depot has recorded, and the rules for changing it.
part proofs/sheet

import time { Date }
import ./amounts { Cash, Cedis, Kg, Moisture, Premium, Weight }
import ./names { key_of }
import ./positions

pub type Name = Text where not it.is_blank()

// What the scale and the moisture meter said.
pub data Weighing { weight: Weight, moisture: Moisture }

pub data Delivery {
  date: Date,
  farmer: Name,
  weighing: Weighing,
  is_certified: Bool,
  // A delivery that was recorded by mistake keeps its number, as it would in a paper ledger.
  is_struck_out: Bool = false,
}

pub fn Delivery.holds(self) -> Kg {
  if @is_struck_out { 0 } else { @weighing.weight }
}

// Something that a lot can take from, by its position in the sheet's deliveries or lots.
pub type Source = delivery(Size) | lot(Size)

// Sorts the deliveries before the lots, and each by number.
pub fn Source.rank(self) -> (Int, Size) {
  match self {
    :delivery(at) => (0, at)
    :lot(at) => (1, at)
  }
}

pub Source is Shown {
  fn text(self) -> Text {
    match self {
      :delivery(at) => "D{at + 1}"
      :lot(at) => "L{at + 1}"
    }
  }
}

pub data Dispatch {
  date: Date,
  sender: Name,
  buyer: Name,
  vehicle: Text,
  premium: Premium = 0,
  // How many of the sheet's renamings came before it. Its note shows none of the later ones.
  renamings: Size = 0,
}

// A lot takes cocoa in while it's filling, and gives it out only once it has been weighed. A
// dispatch sends away whatever other lots haven't taken.
pub type Stage = filling | weighed(Weighing) | dispatched(Weighing, Dispatch)

pub data Lot {
  draws: Map<Source, Weight> = Map(),
  stage: Stage = :filling,
  // How many stages of mixing come before this one.
  depth: Size = 0,
}

pub fn Lot.weighing(self) -> Weighing? {
  match @stage {
    :filling => none
    :weighed(weighing) | :dispatched(weighing, _) => weighing
  }
}

pub fn Lot.dispatch(self) -> Dispatch? {
  if @stage is :dispatched(_, dispatch) { dispatch } else { none }
}

pub fn Lot.kg_from(self, source: Source) -> Kg { @draws.get(source) else 0 }

pub fn Lot.taken_in(self) -> Kg { @draws.values().sum(weight => Kg(weight)) }

// Lists the draws in the same order, whatever order they were typed in.
pub fn Lot.draws_in_order(self) -> List<(Source, Weight)> {
  claim is_permutation(result, @draws.entry_list().map(draw => (draw.key, draw.value)))
  claim every draw in result { @draws.get(draw.0) == draw.1 }
  claim every source, _ in @draws {
    any draw in result { draw.0 == source }
  }

  claim every j in 0..result.size {
    every i in 0..j { result[i].0 != result[j].0 }
  }

  @draws.map((source, weight) => (source, weight)).sorted_by(((source, _)) => source.rank())
}

// It holds all that its receipt says, so that no later change can reach that.
pub data Payment {
  date: Date,
  // Whose account it's in.
  farmer: Name,
  amount: Cash,
  // What she was owed just before it.
  was_owed: Cedis,
  is_canceled: Bool = false,
  // The name that it was made to, if hers has been corrected since.
  made_to: Name? = none,
}

pub fn Payment.name_on_receipt(self) -> Name { @made_to else @farmer }

// The names that one renaming replaced, by the positions of their deliveries.
pub type FormerNames = Map<Size, Name>

pub type Refusal =
  | too_much(source: Source, available: Kg)
  | already_given(source: Source, given: Kg)
  | not_weighed(lot: Size)
  | not_filling(lot: Size)
  | empty(lot: Size)
  | used_up(lot: Size)
  | not_dispatched(lot: Size)
  | has_premium(lot: Size)
  | on_dispatch_note(source: Source, lot: Size)
  | more_than_owed(owed: Cedis)
  | already_canceled(payment: Size)
  | name_taken(by: Name)

pub type Sheet {
  pub readonly deliveries: List<Delivery> = [],
  pub readonly lots: List<Lot> = [],
  pub readonly payments: List<Payment> = [],
  // The oldest is first. They're kept for the notes that were written before them.
  pub readonly renamings: List<FormerNames> = [],
  // A running total for each source, so that a season's sheet is quick to draw.
  given: Map<Source, Kg> = Map(),
}
  claim every source: Source { (@given.get(source) else 0) == total_taken(@lots, source) }

  // **Nothing gives more than it holds,** and a lot that hasn't been weighed gives nothing.
  claim every at, delivery in @deliveries {
    total_taken(@lots, :delivery(at))
      <= (if delivery.is_struck_out { 0 } else { delivery.weighing.weight })
  }
  claim every at, lot in @lots {
    total_taken(@lots, :lot(at)) <= (lot.weighing()?.weight else 0)
  }

  // A lot that has been weighed isn't empty, and one that has been dispatched sent something.
  claim every lot in @lots { lot.stage is :filling or not lot.draws.is_empty() }
  claim every at, lot in @lots {
    if lot.stage is :dispatched(out, _) { total_taken(@lots, :lot(at)) < out.weight }
  }

  claim every lot in @lots {
    if lot.stage is :dispatched(_, sent) { sent.renamings <= @renamings.size }
  }

  // Every source exists, and no lot is ever mixed into itself, by however long a way round.
  claim every lot in @lots {
    every source, _ in lot.draws {
      match source {
        :delivery(at) => at < @deliveries.size
        :lot(at) => at < @lots.size and @lots[at].depth < lot.depth
      }
    }
  }

  // **What a dispatch note is printed from can't change,** unless that dispatch is canceled.
  claim every method except [cancel_dispatch] {
    every lot in 0..(old @lots).size { keeps_note(old self, self, lot) }
  }

  // **No payment is more than was owed,** and only these three touch the payments.
  claim every payment in @payments { payment.amount <= payment.was_owed }
  claim every method except [pay, cancel_payment, rename] { identical(@payments, old @payments) }
  claim every method except [rename] { identical(@renamings, old @renamings) }

  // **What a receipt is printed from never changes.**
  claim every method {
    every at, was in old @payments {
      @payments.get(at) is some(now)
        and (now.date, now.amount, now.was_owed) == (was.date, was.amount, was.was_owed)
        and now.name_on_receipt() == was.name_on_receipt()
    }
  }

spec fn total_taken(lots: [Lot], source: Source) -> Kg {
  lots.sum(lot => Kg(lot.draws.get(source) else 0))
}

// Some of `part` is in `whole`, through any number of stages, or they're the same.
pub spec fn Sheet.contains(self, whole: Source, part: Source) -> Bool {
  decreases if whole is :lot(at) and at < @lots.size { @lots[at].depth + 1 } else { 0 }

  // Whatever has been mixed in is on the sheet, and had been weighed.
  claim if result and whole != part {
    match part {
      :delivery(at) => at < @deliveries.size
      :lot(at) => at < @lots.size and @lots[at].stage is not :filling
    }
  }

  whole == part
    or (whole is :lot(at)
      and at < @lots.size
      and any inner, _ in @lots[at].draws { @contains(inner, part) })
}

spec fn Sheet.is_on_a_note(self, source: Source) -> Bool {
  any at, lot in @lots {
    lot.stage is :dispatched(_, _) and @contains(:lot(at), source)
  }
}

// If the lot had been dispatched it still is, with the same details and weight, and nothing that's
// in it has changed. The premium isn't on the note, and nor is a name that was given later.
spec fn keeps_note(before: Sheet, after: Sheet, lot: Size) -> Bool {
  if before.lots.get(lot)?.stage is some(:dispatched(_, sent)) {
    after.lots.get(lot)?.stage is some(:dispatched(_, now))
      and Dispatch { ..now, premium: sent.premium } == sent
      and total_taken(after.lots, :lot(lot)) == total_taken(before.lots, :lot(lot))
      and every source: Source {
        if before.contains(:lot(lot), source) {
          keeps_record(before, after, source, sent.renamings)
        }
      }
  } else {
    true
  }
}

spec fn keeps_record(before: Sheet, after: Sheet, source: Source, renamings: Size) -> Bool {
  match source {
    :delivery(at) => after.delivery_as_of(at, renamings) == before.delivery_as_of(at, renamings)
    :lot(at) => before.lots.get(at) is some(was)
      and after.lots.get(at) is some(now)
      and identical(now.draws, was.draws)
      and now.weighing() == was.weighing()
  }
}

spec fn Sheet.delivery_as_of(self, at: Size, renamings: Size) -> Delivery? {
  delivery = try @deliveries.get(at)
  Delivery { ..delivery, farmer: first_replaced(@renamings, renamings, at) else delivery.farmer }
}

// The name that a delivery lost in the first renaming to touch it, after those that are `skipped`.
spec fn first_replaced(renamings: [FormerNames], skipped: Size, at: Size) -> Name? {
  if renamings.size <= skipped { return none }
  first_replaced(renamings[..renamings.size - 1], skipped, at)
    else renamings[renamings.size - 1].get(at)
}

spec fn Sheet.has_account(self, farmer: Name) -> Bool {
  (any delivery in @deliveries {
    not delivery.is_struck_out and key_of(delivery.farmer) == key_of(farmer)
  }) or any payment in @payments { key_of(payment.farmer) == key_of(farmer) }
}

spec fn name_after(name: Name, from: Name, to: Name) -> Name {
  if key_of(name) == key_of(from) { to } else { name }
}

spec fn only_sets_stage(before: Sheet, after: Sheet, lot: Size, stage: Stage) -> Bool {
  lot < before.lots.size
    and identical(after.lots, before.lots.with_item_at(lot, Lot { ..before.lots[lot], stage }))
    and identical(after.deliveries, before.deliveries)
}

pub fn Sheet.new(take renamings: List<FormerNames> = []) -> Sheet { Sheet { renamings } }

pub fn Sheet.has(self, source: Source) -> Bool {
  match source {
    :delivery(at) => at < @deliveries.size
    :lot(at) => at < @lots.size
  }
}

// Returns none for a lot that's still filling.
pub fn Sheet.weighing(self, source: Source) -> Weighing? {
  match source {
    :delivery(at) => @deliveries[at].weighing
    :lot(at) => @lots[at].weighing()
  }
}

// The kilograms that lots have taken from a source.
pub fn Sheet.given_by(self, source: Source) -> Kg { @given.get(source) else 0 }

// The kilograms that lots can still take from a source.
pub fn Sheet.left_in(self, source: Source) -> Kg {
  spec taken = total_taken(@lots, source)
  claim result == match source {
    :delivery(at) => if @deliveries[at].is_struck_out {
      0
    } else {
      @deliveries[at].weighing.weight - taken
    }
    :lot(at) => if @lots[at].stage is :weighed(out) { out.weight - taken } else { 0 }
  }

  match source {
    :delivery(at) => @deliveries[at].holds() - @given_by(source)
    :lot(at) => if @lots[at].stage is :weighed(out) { out.weight - @given_by(source) } else { 0 }
  }
}

pub fn Sheet.is_dispatched(self, source: Source) -> Bool {
  source is :lot(at) and @lots[at].stage is :dispatched(_, _)
}

// Returns none for a lot that hasn't been dispatched.
pub fn Sheet.dispatched_weight(self, lot: Size) -> Weight? {
  claim match @lots[lot].stage {
    :dispatched(out, _) =>
      result is some(sent) and sent + total_taken(@lots, :lot(lot)) == out.weight
    else => result is none
  }

  :dispatched(weighing, _) = @lots[lot].stage else return none
  Weight.of(weighing.weight - @given_by(:lot(lot)))
    else panic("a lot that's used up can't be dispatched")
}

// Returns 0 for a lot that hasn't been dispatched, or isn't on the sheet.
pub fn Sheet.premium_on(self, lot: Size) -> Premium {
  if @lots.get(lot)?.stage is some(:dispatched(_, dispatch)) { dispatch.premium } else { 0 }
}

// The name on a delivery, leaving out all but the first `renamings` of the sheet's renamings.
pub fn Sheet.farmer_as_of(self, at: Size, renamings: Size) -> Name {
  require at < @deliveries.size and renamings <= @renamings.size

  claim result == @delivery_as_of(at, renamings)?.farmer

  proof first_to_touch(@renamings, renamings, at)
  @renamings[renamings..].first_where(former => former.has(at))?.get(at) else @deliveries[at].farmer
}

// The farmer in the accounts whom `from` would be joined to by taking the name `to`.
pub fn Sheet.namesake(self, from: Name, to: Name) -> Name? {
  key = names.key(to)
  if key == names.key(from) { return none }
  @deliveries.first_where(
    other => not other.is_struck_out and names.key(other.farmer) == key
  )?.farmer else @payments.first_where(other => names.key(other.farmer) == key)?.farmer
}

pub fn Sheet.lot_positions(self) -> List<Size> { positions.up_to(@lots.size) }

// Lists every lot, each after all those that it takes from.
pub fn Sheet.mixing_order(self) -> List<Size> {
  claim every lot in result { lot < @lots.size }
  claim every lot in 0..@lots.size { result.has(lot) }
  claim every j in 0..result.size {
    every i in 0..j { @lots[result[i]].depth <= @lots[result[j]].depth }
  }

  @lot_positions().sorted_by(lot => @lots[lot].depth)
}

// The lots with any cocoa from a delivery that has another name on the `other` sheet.
pub fn Sheet.lots_named_unlike(self, other: Sheet) -> List<Size> {
  var reached = Set<Source>()
  for at, delivery in @deliveries {
    if other.deliveries.get(at) is some(was) and was.farmer != delivery.farmer {
      reached.add(:delivery(at))
    }
  }

  if reached.is_empty() { return [] }
  for lot in @mixing_order() {
    if @lots[lot].draws.any((source, _) => reached.has(source)) { reached.add(:lot(lot)) }
  }

  @lot_positions().filter(lot => reached.has(:lot(lot)))
}

pub fn Sheet.differs_only_in_payments(self, other: Sheet) -> Bool {
  @payments != other.payments and @deliveries == other.deliveries and @lots == other.lots
}

pub fn Sheet.add_delivery(edit self, take delivery: Delivery) {
  claim identical(@deliveries, old @deliveries + [delivery]) and identical(@lots, old @lots)

  @deliveries.push(delivery)
}

pub fn Sheet.correct_delivery(edit self, at: Size, take delivery: Delivery) {
  require at < @deliveries.size

  claim succeeds
    == old (not @is_on_a_note(:delivery(at))
      and total_taken(@lots, :delivery(at))
        <= (if delivery.is_struck_out { 0 } else { delivery.weighing.weight }))
  claim if succeeds {
    identical(@deliveries, (old @deliveries).with_item_at(at, delivery))
      and identical(@lots, old @lots)
  }

  claim if fails { identical(self, old self) }

  @check_not_on_a_note(:delivery(at))
  @check_covers(:delivery(at), delivery.holds())
  @deliveries[at] = delivery
}

pub fn Sheet.add_lot(edit self) {
  claim identical(@deliveries, old @deliveries) and @lots.size == old @lots.size + 1
  claim identical(@lots[..@lots.size - 1], old @lots)
  claim @lots.last() is some(added) and added.draws.is_empty() and added.stage is :filling

  @lots.push(Lot {})
}

// Sets the kilograms that a lot takes from a source, in place of what it took before.
pub fn Sheet.set_draw(edit self, lot: Size, source: Source, weight: Weight?) {
  require lot < @lots.size and @has(source)

  claim succeeds
    == old (@lots[lot].stage is :filling
      and (source is not :lot(at) or @lots[at].stage is :weighed(_))
      and (weight else 0) <= @left_in(source) + @lots[lot].kg_from(source))
  claim if succeeds { @lots[lot].draws.get(source) == weight }
  claim every at in 0..@lots.size {
    every other: Source {
      (at == lot and other == source)
        or @lots[at].draws.get(other) == (old @lots)[at].draws.get(other)
    }
  }

  claim identical(@deliveries, old @deliveries) and @lots.size == old @lots.size
  claim every at, each_lot in @lots { identical(each_lot.stage, (old @lots)[at].stage) }
  claim if fails { identical(self, old self) }

  if @lots[lot].stage is not :filling { fail Refusal.not_filling(lot) }
  if source is :lot(at) and @lots[at].stage is :filling { fail Refusal.not_weighed(at) }
  if source is :lot(at) and @is_dispatched(source) { fail Refusal.on_dispatch_note(source, at) }
  before = @lots[lot].kg_from(source)
  after: Kg = weight else 0
  available = @left_in(source) + before
  if after > available { fail Refusal.too_much(source, available) }

  // Storing a total of 0 would look like a change, and so be a step to undo.
  if after == before { return }

  @given[source] = @given_by(source) - before + after
  if weight is some(kg) {
    @lots[lot].draws[source] = kg
    if source is :lot(at) {
      @lots[lot].depth = max(@lots[lot].depth, @lots[at].depth + 1)
    }
  } else {
    _ = @lots[lot].draws.swap_remove(source)
  }
}

// Closes a lot with what it weighs after drying, or corrects that.
pub fn Sheet.weigh(edit self, lot: Size, weighing: Weighing) {
  require lot < @lots.size

  claim succeeds
    == old (not @lots[lot].draws.is_empty()
      and not @is_on_a_note(:lot(lot))
      and total_taken(@lots, :lot(lot)) <= weighing.weight)
  claim if succeeds { only_sets_stage(old self, self, lot, :weighed(weighing)) }
  claim if fails { identical(self, old self) }

  if @lots[lot].draws.is_empty() { fail Refusal.empty(lot) }
  @check_not_on_a_note(:lot(lot))
  @check_covers(:lot(lot), weighing.weight)
  @lots[lot].stage = :weighed(weighing)
}

// Forgets a lot's weighing, so that what it takes can be changed again.
pub fn Sheet.reopen(edit self, lot: Size) {
  require lot < @lots.size

  claim succeeds == old (@lots[lot].stage is :weighed(_) and total_taken(@lots, :lot(lot)) == 0)
  claim if succeeds { only_sets_stage(old self, self, lot, :filling) }
  claim if fails { identical(self, old self) }

  proof what_gave_nothing_is_in_nothing(self, :lot(lot))
  if @lots[lot].stage is :filling { fail Refusal.not_weighed(lot) }
  @check_not_on_a_note(:lot(lot))
  @check_covers(:lot(lot), 0)
  @lots[lot].stage = :filling
}

// Sends away all that's left of a lot.
pub fn Sheet.dispatch(edit self, lot: Size, take dispatch: Dispatch) {
  require lot < @lots.size and dispatch.renamings <= @renamings.size

  claim succeeds
    == old (@lots[lot].stage is :weighed(out) and total_taken(@lots, :lot(lot)) < out.weight)
  claim if succeeds and (old @lots)[lot].stage is :weighed(out) {
    only_sets_stage(old self, self, lot, :dispatched(out, dispatch))
  }

  claim if fails { identical(self, old self) }

  @check_can_dispatch(lot)
  weighing = @lots[lot].weighing() else never
  @lots[lot].stage = :dispatched(weighing, dispatch)
}

pub fn Sheet.check_can_dispatch(self, lot: Size) {
  match @lots[lot].stage {
    :filling => fail Refusal.not_weighed(lot)
    :weighed(_) => if @left_in(:lot(lot)) == 0 { fail Refusal.used_up(lot) }
    :dispatched(_, _) => fail Refusal.on_dispatch_note(:lot(lot), lot)
  }
}

pub fn Sheet.cancel_dispatch(edit self, lot: Size) {
  require lot < @lots.size

  claim succeeds == old (@lots[lot].stage is :dispatched(_, sent) and sent.premium == 0)
  claim if succeeds and (old @lots)[lot].stage is :dispatched(out, _) {
    only_sets_stage(old self, self, lot, :weighed(out))
  }

  claim every other in 0..@lots.size { other == lot or keeps_note(old self, self, other) }
  claim if fails { identical(self, old self) }

  :dispatched(weighing, dispatch) = @lots[lot].stage else fail Refusal.not_dispatched(lot)
  if dispatch.premium > 0 { fail Refusal.has_premium(lot) }
  @lots[lot].stage = :weighed(weighing)
}

// Records all that the buyer has paid as a premium on a lot, in place of any earlier amount.
pub fn Sheet.set_premium(edit self, lot: Size, premium: Premium) {
  require lot < @lots.size

  claim succeeds == old (@lots[lot].stage is :dispatched(_, _))
  claim if succeeds and (old @lots)[lot].stage is :dispatched(out, sent) {
    only_sets_stage(old self, self, lot, :dispatched(out, Dispatch { ..sent, premium }))
  }

  claim if fails { identical(self, old self) }

  :dispatched(weighing, dispatch) = @lots[lot].stage else fail Refusal.not_dispatched(lot)
  @lots[lot].stage = :dispatched(weighing, Dispatch { ..dispatch, premium })
}

pub fn Sheet.pay(edit self, take payment: Payment) {
  claim succeeds == (payment.amount <= payment.was_owed)
  claim if succeeds {
    identical(@payments, old @payments + [payment])
      and identical(@deliveries, old @deliveries)
      and identical(@lots, old @lots)
  }

  claim if fails { identical(self, old self) }

  if payment.amount > payment.was_owed { fail Refusal.more_than_owed(payment.was_owed) }
  @payments.push(payment)
}

// The payment keeps its number and its details.
pub fn Sheet.cancel_payment(edit self, at: Size) {
  require at < @payments.size

  spec made = (old @payments)[at]
  claim succeeds == not made.is_canceled
  claim if succeeds {
    identical(@payments, (old @payments).with_item_at(at, Payment { ..made, is_canceled: true }))
      and identical(@deliveries, old @deliveries)
      and identical(@lots, old @lots)
  }

  claim if fails { identical(self, old self) }

  if @payments[at].is_canceled { fail Refusal.already_canceled(at) }
  @payments[at].is_canceled = true
}

// Gives a farmer's deliveries and payments another name. Notes and receipts keep the one they have.
pub fn Sheet.rename(edit self, from: Name, to: Name, may_join: Bool) {
  // **Two farmers are never joined without leave,** and nothing else is refused.
  claim fails == (not may_join and key_of(to) != key_of(from) and (old self).has_account(to))
  claim if fails { identical(self, old self) }

  // **All that's hers takes the name, and no weight or amount changes.**
  claim identical(@lots, old @lots)
  claim @deliveries.size == old @deliveries.size and @payments.size == old @payments.size
  claim if succeeds {
    every at, was in old @deliveries {
      @deliveries[at] == Delivery { ..was, farmer: name_after(was.farmer, from, to) }
    }
  }

  claim if succeeds {
    every at, was in old @payments {
      @payments[at] == Payment {
        ..was,
        farmer: name_after(was.farmer, from, to),
        made_to: @payments[at].made_to,
      }
    }
  }

  if not may_join and @namesake(from, to) is some(other) { fail Refusal.name_taken(other) }

  key = names.key(from)
  var former = FormerNames()
  for at, edit delivery in @deliveries {
    invariant every i, was in old @deliveries {
      @deliveries[i]
        == if i < at { Delivery { ..was, farmer: name_after(was.farmer, from, to) } } else { was }
    }

    invariant every i, was in old @deliveries {
      (former.get(i) else @deliveries[i].farmer) == was.farmer
    }

    if delivery.farmer != to and names.key(delivery.farmer) == key {
      former[at] = replace(edit delivery.farmer, to)
    }
  }

  // Storing an empty one would look like a change, and so be a step to undo.
  if not former.is_empty() { @renamings.push(former) }

  for edit payment in @payments {
    if payment.farmer != to and names.key(payment.farmer) == key {
      payment.made_to = payment.name_on_receipt()
      payment.farmer = to
    }
  }

  prove every skipped in 0..=(old @renamings).size {
    every at: Size {
      @delivery_as_of(at, skipped) == (old self).delivery_as_of(at, skipped)
    }
  }
}

// Refuses to change a source that has been dispatched, whether by itself or mixed into another lot.
pub fn Sheet.check_not_on_a_note(self, source: Source) {
  require @has(source)

  claim fails == @is_on_a_note(source)

  if source is :lot(at) and @is_dispatched(source) { fail Refusal.on_dispatch_note(source, at) }
  if @given_by(source) == 0 {
    proof what_gave_nothing_is_in_nothing(self, source)
    return
  }

  var reached = Set.of([source])
  order = @mixing_order()
  for done, lot in order {
    invariant reached.has(source)
    invariant every found in reached { @contains(found, source) }
    invariant every earlier in order[..done] {
      if @contains(:lot(earlier), source) {
        reached.has(:lot(earlier)) and @lots[earlier].stage is not :dispatched(_, _)
      }
    }

    // A lot's own sources are less deep, and so have had their turn.
    prove every inner, _ in @lots[lot].draws {
      if inner is :lot(at) { order[..done].has(at) }
    } by {
      if inner is :lot(at) { prove order.has(at) and @lots[at].depth < @lots[lot].depth }
    }

    prove every inner, _ in @lots[lot].draws {
      if @contains(inner, source) { reached.has(inner) }
    }

    if not @lots[lot].draws.any((taken_from, _) => reached.has(taken_from)) { continue }
    if @is_dispatched(:lot(lot)) { fail Refusal.on_dispatch_note(source, lot) }
    reached.add(:lot(lot))
  }
}

// Refuses to have a source hold less than it has already given.
fn Sheet.check_covers(self, source: Source, holds: Kg) {
  given = @given_by(source)
  if holds < given { fail Refusal.already_given(source, given) }
}
