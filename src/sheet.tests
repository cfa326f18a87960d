import ./samples { add_filled_lot, delivery, dispatched, partly_paid, payment, to_tema, two_stages }

test "a delivery can be split to its last gram, and no further" {
  var depot = two_stages()
  expect depot.set_draw(1, :delivery(1), 20.01) fails :too_much(:delivery(1), 20)
  depot.set_draw(1, :delivery(1), 20)
  expect depot.left_in(:delivery(1)) == 0
}

test "a draw replaces the one before it, and clearing it gives the cocoa back" {
  var depot = two_stages()
  depot.set_draw(1, :delivery(2), 45)
  expect depot.left_in(:delivery(2)) == 5
  depot.set_draw(1, :delivery(2), none)
  expect depot.left_in(:delivery(2)) == 50 and depot.lots[1].draws.keys() == [:lot(0)]
}

test "a lot gives what it weighed out, and not what it took in" {
  var depot = two_stages()
  expect depot.set_draw(1, :lot(0), 200) fails :too_much(:lot(0), 190)
}

test "a lot can't be mixed into itself" {
  var depot = two_stages()
  expect depot.set_draw(1, :lot(1), 1) fails :not_weighed(1)
  depot.weigh(1, Weighing { weight: 150, moisture: 7.5 })
  expect depot.set_draw(0, :lot(1), 1) fails :not_filling(0)
  expect depot.reopen(0) fails :already_given(:lot(0), 100)
}

test "a lot can take from one that was begun after it" {
  var depot = two_stages()
  add_filled_lot(edit depot, [(:delivery(1), 20)])
  depot.weigh(2, Weighing { weight: 19, moisture: 7.5 })
  depot.set_draw(1, :lot(2), 19)
  expect depot.left_in(:lot(2)) == 0
}

test "a weighing can be corrected, but not to less than the lot has given" {
  var depot = two_stages()
  expect depot.weigh(0, Weighing { weight: 99.99, moisture: 7 }) fails :already_given(:lot(0), 100)
  depot.weigh(0, Weighing { weight: 100, moisture: 7 })
  expect depot.left_in(:lot(0)) == 0
}

test "a lot that has given nothing can be reopened, and an empty one can't be weighed" {
  var depot = two_stages()
  depot.set_draw(1, :lot(0), none)
  depot.reopen(0)
  depot.set_draw(0, :delivery(0), none)
  depot.set_draw(0, :delivery(1), none)
  expect depot.weigh(0, Weighing { weight: 1, moisture: 7 }) fails :empty(0)
}

test "a dispatch sends what other lots haven't taken, and then nothing more is given or returned" {
  var depot = two_stages()
  depot.dispatch(0, to_tema())
  expect depot.dispatched_weight(0) == 90 and depot.left_in(:lot(0)) == 0
  expect depot.set_draw(1, :lot(0), each(99, 101)) fails :on_dispatch_note(:lot(0), 0)
  expect depot.dispatch(0, to_tema()) fails :on_dispatch_note(:lot(0), 0)
  expect depot.reopen(0) fails :on_dispatch_note(:lot(0), 0)
}

test "only a weighed lot with something left can be dispatched" {
  var depot = two_stages()
  depot.set_draw(1, :lot(0), 190)
  expect depot.dispatch(0, to_tema()) fails :used_up(0)
  expect depot.dispatch(1, to_tema()) fails :not_weighed(1)
  expect depot.cancel_dispatch(0) fails :not_dispatched(0)
}

test "a lot inside a dispatched one can't be weighed again until that's canceled" {
  var depot = dispatched()
  again = Weighing { weight: 191, moisture: 7.5 }
  expect depot.weigh(0, again) fails :on_dispatch_note(:lot(0), 1)
  depot.cancel_dispatch(1)
  depot.weigh(0, again)
}

test "a delivery can be corrected, but not to less than it has given" {
  var depot = two_stages()
  expect depot.correct_delivery(1, delivery("Kofi", 79.99, 9)) fails :already_given(
    :delivery(1),
    80,
  )
  struck = Delivery { ..depot.deliveries[1], is_struck_out: true }
  expect depot.correct_delivery(1, struck) fails :already_given(:delivery(1), 80)
  depot.correct_delivery(1, delivery("Kofi", 80, 9))
  expect depot.left_in(:delivery(1)) == 0
}

test "a delivery that was dispatched, two stages on, can't be corrected" {
  var depot = dispatched()
  expect depot.correct_delivery(0, delivery("Esi", 120, 10)) fails :on_dispatch_note(
    :delivery(0),
    1,
  )
}

test "a farmer can be paid to the last pesewa, and no further" {
  var depot = partly_paid()
  expect depot.pay(payment("Ama Mensah", 190.01, 190)) fails :more_than_owed(190)
  depot.pay(payment("Ama Mensah", 190, 190))
  expect depot.payments.size == 3
}

test "a payment is canceled once, and keeps its place" {
  var depot = partly_paid()
  depot.cancel_payment(0)
  expect depot.cancel_payment(0) fails :already_canceled(0)
  expect depot.payments.map(made => made.is_canceled) == [true, false]
}

test "a farmer takes another's name only if they may be joined" {
  var depot = partly_paid()
  expect depot.rename("Esi", "AMA mensah", may_join: false) fails :name_taken("Ama Mensah")
  expect depot == partly_paid()
  depot.rename("Esi", "AMA mensah", may_join: true)
  expect depot.deliveries.map(brought => Text(brought.farmer))
    == ["Ama Mensah", "Kofi Boateng", "ama MENSAH", "AMA mensah", "Yaw"]
}

test "the earlier names of a delivery and a payment are kept through each renaming" {
  var depot = partly_paid()
  depot.rename("Ama Mensah", "Ama Badu", may_join: false)
  depot.rename("Esi", "Yaw", may_join: false)
  depot.rename("Ama Badu", "Yaa Badu", may_join: false)
  expect List.filled_by(4, renamings => Text(depot.farmer_as_of(2, renamings)))
    == ["ama MENSAH", "Ama Badu", "Ama Badu", "Yaa Badu"]
  expect depot.payments[0].farmer == "Yaa Badu"
    and depot.payments[0].name_on_receipt() == "Ama Mensah"
}
