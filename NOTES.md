# Notes

## Rules that must always hold
1. No delivery gives more kilograms than it holds, and no lot does either.
2. A lot is certified only if everything in it is certified, through every stage of mixing.
3. No certified lot holds more than 1% of cocoa from nowhere, however many stages it went through.
4. Drying loss and unexplained loss together are exactly what the lot lost.
5. Each lot, taken by itself, traces back to its deliveries, and credits none with more than it brought.
6. Farmers' premium shares follow their dry weight, and add up exactly to the amount paid.
7. The premiums add up exactly to what's paid, plus what's owed, less what's overpaid.
8. No payment is more than the farmer is owed when it's made.
9. Correcting a name changes no weight, and neither the total earned nor the total paid.
10. Unless the clerk has said yes, F6 never joins two farmers, and nothing typed in the table takes back
    a payment.
11. What a dispatch note or a receipt says, names included, can't change unless its dispatch or payment
    is canceled or undone. The one exception is a note that an older version worded differently as to
    gain or traces, which is replaced at the next start.
12. A paper accounts for all of its weight and money, and everyone who's owed a pesewa has a line to sign.
13. No dispatch note, premium list or receipt that was filed whole is ever lost.
14. What the sheet shows has been saved.
15. A sheet that was put back before an entry is never written over by it.

## Other rules

### Typing
- Weights are from 0.01 to 1,000,000 kg, moisture is from 0 to 99.9%, and money is in cedis and
  pesewas. A number with a comma or with too many places is refused, and is never rounded.
- A date starts as today's in Ghana. Dates are only printed, and no rule depends on them.
- No question that takes a yes or a no has a default, not even a delivery's certification.
- While a cell is being typed in, Tab acts as Right. If what's typed is refused, the reason stays
  showing, and only Esc and Ctrl-C do anything. A refused `a` or Delete needs no Esc.
- In the table, a key that does nothing leaves the last message showing. That includes an arrow at the
  table's edge, and Delete in an empty cell.
- Undo goes back as far as the start of the run, and skips an entry that changed nothing. It takes a
  payment off the sheet, and the next one takes its number. `u` asks first, with the payment's number,
  farmer and amount, but F5 doesn't. Undo closes an open statement, unless it changes only payments. If
  the cursor is on a farmer whose new name is undone, it goes back to her old one.

### Deliveries and lots
- A lot has to be weighed before it's combined or dispatched, and then what it takes is fixed. It can
  be reopened only while no lot takes from it and it hasn't been dispatched.
- A dispatch sends all that's left of a lot. To send a part, take that part into a new lot.
- A delivery or a weighing can be corrected, and later lots follow. That's refused if it would hold
  less than it has given, or while any of it is dispatched, even if only its certificate is to change.
- A delivery is struck out and never removed, and only while no lot takes from it.
- Drying loss is what the change in moisture explains. After a weighing, one below zero is told as water
  that the lot took up, unless there's an unexplained gain to tell of. Until a lot is weighed, the
  forecast assumes 7.5% moisture, or no drying if it's drier than that.
- Mixing is taken to be even, and dry weight is traced in whole milligrams at each stage. Each lot is
  rounded by itself, so that no note depends on another. Papers print whole grams, so a delivery's
  figures on several notes can add up to half a gram too much for each.
- A gain is recorded as it's weighed, and is credited to no farmer. A later loss shrinks it in
  proportion. Rounding may decide the limit on gain only in the lot's favor, and never for a lot made of
  deliveries alone. The status names the lot where the limit was passed.

### Premiums and payments
- A premium is one amount for each dispatched lot, and typing another replaces it. The dispatch can't
  be canceled until the premium is set to 0.
- A loss before lots are combined falls on that lot's farmers, in proportion. So a farmer's dry weight
  is what reached the lot that's paid for, and not what she delivered.
- Odd pesewas go to the farmers who lost most by rounding, and in a tie to the one whose delivery was
  recorded first. A tie is of traced weights, so an odd milligram can decide between equal deliveries.
- A premium that an edited file puts on a lot with nothing traced to a farmer is nobody's, and is in no
  account or total.
- The accounts list each farmer with a delivery that isn't struck out, or a payment, even a canceled
  one. They're in the order of the premium lists. A name is spelled as on her first such delivery, or
  else her first payment. Narrowing the list changes neither the totals nor the payday list.
- A payment is above zero, and starts as all that she's owed. It's never edited, but can be canceled
  from her own line or statement. It then counts for nothing, keeps its number, and is marked.
- A payment blocks no correction, so a farmer can be overpaid. She then can't be paid until later shares
  make it good. If a change of premium or a join, or undoing either, leaves anyone with a payment more
  overpaid than before, the clerk is told how many farmers are now overpaid, and by how much in all.
- A farmer who's owed more than the largest premium that can be typed, some 92 quadrillion cedis, can't
  be paid until the premiums are corrected.

### Names
- A farmer is known by name, whatever its capitals, spacing and invisible characters. Two farmers with
  one name have to be told apart in it, as by a passbook number.
- The table cuts a name that doesn't fit in its middle, and keeps at least its last five columns.
- F6, from her line or her statement, gives the name that's typed to all of a farmer's payments and
  deliveries, even those struck out, as one change. Capitals count, and a name with nothing to see in it
  is blank. The old name is then free, and everyone is listed, with the cursor on her. When `e` gives a
  delivery another name, no payment goes with it.
- In a join, the other farmer keeps her own spellings. A name that's only on struck-out deliveries has
  no account, so F6 doesn't ask about it. Her lots' premiums are divided again, so that she has one
  share of each, and an odd pesewa may move, even to or from a third farmer who has been paid.

### Papers
- Two or more tiny amounts become one line after the others, with their summed dry weight:
  - On a dispatch note, deliveries that would print as 0.000 kg become "Traces of 183 deliveries". That
    has their share, no date, and NO under Certified if any is uncertified. The makeup page lists each.
  - On a premium list, farmers who get 0.00 become "108 farmers with nothing due". That has their share,
    0.00, and no place to sign.
  - On a statement, lots where she'd show 0.000 kg and no money become "Traces in 12 lots".
- A statement has her deliveries that aren't struck out, and each dispatched lot with any of her cocoa.
  Her dry weight is dispatched, at the depot or lost, and those add up to what she delivered, apart from
  rounding. Lost is her part of each lot's unexplained loss, and no gain makes up for it.
- F4 writes over the last paper of the same name. A statement's file is named for the words of her name,
  without punctuation, or their last 100 bytes.
- Notes, premium lists and receipts are written from the sheet, and again at each start if they differ,
  as after an edit by hand. The old one takes the lowest `canceled-` number that's free, even if an
  earlier one says the same. A premium list that's only cut short, as a power cut just after F6 can
  leave it, is written over.

### The folder
- Only one copy of the program can have a folder open. It won't start on a damaged `sheet.json`, and
  leaves that as it is.
- A change that can't be saved is refused, and is taken out of the file if it got that far. If the
  disk fails at that too, the clerk is told to check it at the next start.
- A sheet counts as replaced while `sheet.json` isn't byte for byte what this run last read or wrote, and
  no paper is touched then. One that can't be read isn't written over either, but one that's merely
  missing is written again.
- The question at the start comes before any file changes, and No or Esc quits. It says that the sheet
  may be older than its papers, or is missing, counts them, and names the first three: receipts, then
  notes, each by number. A paper counts if it isn't canceled, and its number isn't on the sheet or a
  detail at its top differs, such as its date, farmer, amount, buyer or weight, but not its status. So
  editing one of those by hand brings the question too, and other edits don't. A canceled payment is
  still on the sheet.
- After a yes, the papers of lots and payments that aren't on the sheet stay until a new one takes their
  number, and are then kept as canceled. So does a receipt that undo was stopped from renaming, and if
  the disk was the cause, the clerk is told.
