# Notes

## Rules that must always hold
1. No delivery gives more kilograms than it holds, and no lot does either.
2. A lot is certified only if everything in it is certified, through every stage of mixing.
3. Farmers' premium shares follow their dry weight, and add up exactly to the amount paid.
4. Drying loss and unexplained loss together are exactly what the lot lost.
5. Each lot traces back to its deliveries, and credits none with more than it brought. This is about
   each lot by itself, and not about several together.
6. What a dispatch note says can't change unless the dispatch is canceled. The one exception is a paper
   that was filed before the rules below on gain, traces and nothing due. If they word it differently,
   it's replaced at the next start, and the old one is kept as canceled.
7. What the sheet shows has been saved.
8. No certified lot holds more than 1% of cocoa from nowhere, however many stages it went through.
9. A paper accounts for all of its weight and money, and everyone who's owed a pesewa has a line to sign.
10. The premiums add up exactly to what's paid, plus what's owed, less what's overpaid.
11. No payment is more than the farmer is owed when it's made.
12. What a receipt says never changes unless its payment is canceled, or taken back by undo.
13. Correcting a name changes no weight, and neither the total earned nor the total paid.
14. Two farmers are never joined by F6 unless the clerk has said yes.
15. No dispatch note, premium list or receipt that was filed whole is ever lost.
16. Nothing typed in the table takes back a payment unless the clerk has said yes.
17. A sheet that was put back before an entry is never written over by it.

## Other rules
- Weights are from 0.01 to 1,000,000 kg, moisture is from 0 to 99.9%, and money is in cedis and
  pesewas. A number with a comma or with too many places is refused, and is never rounded.
- When what's typed in a cell is refused, for any reason, the reason stays showing, and no key records,
  runs a command or moves the cursor until Esc. Ctrl-C still quits. A refused `a` or Delete stops nothing.
- While a cell is being typed in, Tab acts as Right.
- A lot has to be weighed before it's combined or dispatched, and then what it takes is fixed. It can
  be reopened only while no lot takes from it and it hasn't been dispatched.
- Drying loss is what the change in moisture explains. Until a lot is weighed, the forecast assumes
  7.5% moisture, or no drying if it's drier than that.
- After a weighing, a drying loss below zero is told as water that the lot took up, unless there's an
  unexplained gain to tell of.
- Mixing is taken to be even. Dry weight is traced in whole milligrams at each stage.
- Each lot is rounded by itself, so that no note depends on another. Papers print whole grams, so a
  delivery's figures on several notes can add up to half a gram too much for each.
- A loss before lots are combined falls on that lot's farmers, in proportion. So a farmer's dry weight
  is what reached the lot that's paid for, and not what she delivered.
- A weighing with a gain is recorded as it is, and the gain is credited to no farmer.
- A lot isn't certified if the gain traced to it is more than 1% of the dry weight traced to its
  deliveries. Exactly 1% passes, and a loss shrinks both in proportion. Rounding may decide only within
  a gram of the limit, in the lot's favor, and never for a lot made of deliveries alone.
- A lot that takes only from certified sources, and gains nothing itself, stays certified. No mixing
  wins certification back. The status names the lot where the limit was passed.
- An empty lot isn't certified. A delivery's certification has to be answered, and has no default.
- A dispatch sends all that's left of a lot. To send a part, take that part into a new lot.
- On a dispatch note, two or more deliveries that would print as 0.000 kg become one line after the
  others, as in "Traces of 183 deliveries". It has their summed dry weight and share, no date, and NO
  under Certified if any of them is uncertified. The makeup page lists every delivery.
- A delivery or a weighing can be corrected, and later lots follow. That's refused if it would hold
  less than it has given, or if any of it has been dispatched.
- A delivery that's partly sent loses its certificate only after that dispatch is canceled, since its
  note was wrong too.
- A delivery is struck out and never removed, and only while no lot takes from it.
- A premium is one amount for each dispatched lot, and typing another replaces it. The dispatch can't
  be canceled until the premium is set to 0.
- On a premium list, two or more farmers who get 0.00 become one line before the total, as in "108
  farmers with nothing due". It has their summed dry weight and share, 0.00, and no place to sign.
- A farmer is known by name, whatever its capitals, spacing and invisible characters. Two farmers with
  one name have to be told apart in it, as by a passbook number.
- The table cuts a name that doesn't fit in its middle, and keeps at least its last five columns.
- Odd pesewas go to the farmers who lost most by rounding, and in a tie to the one whose delivery was
  recorded first. A tie is of traced weights, so an odd milligram can decide between equal deliveries.
- A change that can't be saved is refused, and is taken out of the file if it got that far. If the
  disk fails at that too, the clerk is told to check it at the next start.
- While `sheet.json` isn't byte for byte what this run last read or wrote, every change and undo is
  refused, and the clerk is told to start again. No paper is touched, so F4 is refused too. A sheet that
  can't be read isn't written over either, but one that's merely missing is written again.
- Undo goes back as far as the start of the run, and skips an entry that changed nothing.
- The papers are written from the sheet, and again at each start if they differ. One that's withdrawn,
  replaced or edited by hand is renamed `canceled-…`, or else `canceled-2-…`, `canceled-3-…` and so on,
  with the lowest number that's free, even if an earlier one says the same. A premium list that's only
  cut short, as a power cut just after F6 can leave it, is written over.
- Every start looks for uncanceled receipts and dispatch notes whose payment or dispatch isn't on the
  sheet. If there are any, it says that the sheet may be older than its papers, or is missing, counts
  them, and names the first three: receipts, then notes, each by number. It asks whether to go on, with
  no default, before any file changes. No or Esc quits.
- A canceled payment is on the sheet. One that only shares a paper's number isn't that paper's: a paper
  counts if a detail at its top differs, such as its date, farmer, amount, buyer or weight, but not its
  status. So editing one of those by hand brings the question too, and other edits don't.
- After a yes, the papers of lots and payments that aren't on the sheet stay until a new one takes their
  number, and are then renamed in the same way. So does a receipt that undo was stopped from renaming,
  and if the disk was the cause, the clerk is told.
- Only one copy of the program can have a folder open. It won't start on a damaged `sheet.json`, and
  leaves that as it is.
- A date starts as today's in Ghana. Dates are only printed, and no rule depends on them.
- The accounts list each farmer with a delivery that isn't struck out, or a payment, even a canceled
  one. They're in the order of the premium lists. A name is spelled as on her first such delivery, or
  else her first payment. Narrowing the list changes neither the totals nor the payday list.
- A farmer has earned the sum of her shares on the premium lists. A premium that an edited file puts on
  a lot with nothing traced to a farmer is nobody's, and is in no account or total.
- A payment is above zero, and starts as all that she's owed. It's never edited, but can be canceled
  from her own line or statement. It then counts for nothing, keeps its number, and is marked.
- Undo takes a payment off the sheet. Its receipt is kept as canceled, and the next takes its number.
  `u` asks first, with its number, farmer and amount, and the answer has no default. F5 doesn't ask.
- In the table, a key that does nothing leaves the last message showing. That includes an arrow at the
  table's edge, and Delete in an empty cell.
- A payment blocks no correction. It goes with her when F6 corrects her name, but not when `e` gives a
  delivery another name. A farmer who's overpaid can't be paid until later shares make it good, and the
  overpaid are totaled apart from the owed.
- If a change of premium or a join, or undoing either, leaves anyone with a payment more overpaid than
  before, the clerk is told how many farmers are now overpaid, and by how much in all.
- F6 gives the name that's typed to all of a farmer's payments and deliveries, even those struck out, as
  one change. Capitals count, and a name with nothing to see in it is blank. The old name is then free.
- F6 works from her statement too. Afterwards everyone is listed, with the cursor on her. If it's still
  on her at an undo, it goes back to her old name.
- F6 asks before joining her to another farmer in the accounts, and the answer has no default. The other
  keeps her own spellings. A name that's only on struck-out deliveries has no account, so isn't asked about.
- A join divides her lots' premiums again, so that she has one share of each. An odd pesewa may move,
  even to or from a third farmer who has been paid.
- Filed dispatch notes and receipts keep the names that they were written with: a note names each farmer
  as she was when the lot was dispatched, and a receipt as she was when paid. Everything else has her
  present name, so her premium lists are replaced when it changes.
- A statement has her deliveries that aren't struck out, and each dispatched lot with any of her cocoa.
  Two or more lots where she'd show 0.000 kg and no money become one line after the others, as in
  "Traces in 12 lots".
- Her dry weight is dispatched, at the depot or lost, and those add up to what she delivered, apart from
  rounding. Lost is her part of each lot's unexplained loss, and no gain makes up for it.
- A statement or a payday list is written only on request, over the last one of that name, and isn't
  kept up to date. The payday list has a line to sign for each farmer who's owed anything.
- A statement's file is named for the words of her name, without punctuation, or their last 100 bytes.
- Undo works from the accounts too. It closes an open statement, unless it changes only a payment.
- A farmer who's owed more than the largest premium that can be typed, some 92 quadrillion cedis, can't
  be paid until the premiums are corrected.
