# Cocoa lot blending sheet

A full-screen terminal table for a cocoa depot's clerk. She records farmers' deliveries and types the
kilograms that each lot takes from them, or from other lots. The sheet separates drying loss from
unexplained loss, traces each lot to its deliveries, writes dispatch notes and divides premiums. It
keeps an account for each farmer, and records what she's paid.

```
    From                               Kg Moist Cert   Left │       L1        L2
 D1 Ama Mensah                     120.00 10.0%  yes   0.00 │   120.00         ·
 D2 Kofi Boateng                    80.00 12.5%  yes   0.00 │    80.00         ·
 D3 Yaw Owusu                       50.00  8.0%   no   0.00 │        ·     50.00
 L1 (lot)                          190.00  7.5%  yes  90.00 │        ·    100.00
────────────────────────────────────────────────────────────────────────────────
                                                      Stage │  weighed   filling
                                                  Certified │      yes        no
                                                   Taken in │   200.00    150.00
                                                Drying loss │     7.57     ~0.27
                                           Unexplained loss │     2.43
                                                Weighed out │   190.00   ~149.73
```

## Running it

    stet build
    tmp/main            # keeps its records in ./depot
    tmp/main 2027-main  # or in a folder that you name

It needs a terminal of at least 80 columns. `?` explains every key. To try it:

1. Press `n` and record a delivery, with Enter after each answer: `Ama Mensah`, `120`, `10`, `y` and
   today's date.
2. Press `l` to begin a lot, and type `100` and Enter to put 100 kg in it.
3. Press `w` and type what it weighs after drying: `96` and `7.5`. Of the 4 kg that it lost, drying
   explains 2.70. The lot now has a row too, so other lots can take from it.
4. Press `d` to dispatch it, and `p` to record a premium.
5. Press Enter for its makeup, and Right for its dispatch note and the farmers' shares.
6. Press Esc, and `f` for the farmers' accounts. Type any part of a name to narrow the list, and press
   Enter for her statement. F2 pays her, F3 cancels a payment, and F4 writes out the payday list, or
   the statement that's open. Letters go into the name here, so F5 is undo and F1 is help.
7. Press F6 to correct her name, on all of her deliveries and her account. If another farmer has that
   name, you're asked whether to join them. Her premium lists are written again, but dispatch notes
   and receipts keep the name that they have.

Each change is saved at once in the folder's `sheet.json`, and `u` undoes it. The papers to print are
beside that, as `L1-dispatch-note.txt`, `L1-premium.txt` and `P1-receipt.txt`. Those that F4 writes,
such as `payday-2027-01-08.txt` and `statement-Ama-Mensah.txt`, aren't kept up to date. A note, list
or receipt that's withdrawn or replaced is kept, as `canceled-L1-premium.txt`, and then
`canceled-2-L1-premium.txt` and so on.

`u` asks before it takes back a payment. If what you type in a cell is refused, the table ignores your
keys until you press Esc.

## Putting back an earlier sheet
Quit first, and then copy it over `sheet.json`. If the program is open, it refuses every change, undo
and F4 until you start it again. It looks just before each save, so a sheet that's replaced at the very
moment of saving can still be written over.

If the folder has a receipt or a dispatch note whose payment or dispatch isn't on the sheet, each start
says so, and asks whether to go on. Those papers are all that it goes by, so it can't notice an older
or missing sheet when:
- It lacks only other things: deliveries, lots, weighings, premiums, or corrections of those or of names.
- It still has a payment or a dispatch that was later canceled or undone. That paper is filed again.
- It has a payment as canceled, which undo later brought back. That receipt is canceled again.
- The later receipts and notes have left the folder, as when the whole folder is put back.

## What's proved
The proofs cover the records, and the figures that are worked out from them. They don't rule out a
panic. These are only tested, whichever rule they touch:
- How an entry is typed in, and how figures reach the screen and the papers.
- Which spellings count as one farmer's name.
- Undo. It puts back an earlier sheet, so it can take back a payment or a dispatch, and isn't one of
  the changes that the rules below speak of.

The rules:
- **Giving.** Lots never take more kilograms from a delivery, or from another lot, than it holds. No
  lot is ever mixed into itself. This holds for a sheet that's read from an edited file too.
- **Changes.** Each change to the sheet is accepted just when its rules allow, and then records what
  it was given and nothing else. One that's refused changes nothing.
- **Certification.** A lot is certified just when it holds something, every delivery or lot that it
  takes from is certified, and its gain is within the limit. So no mixing wins certification back.
  This is up to date after every change, and a lot's status says "Certified" just when it is.
- **Gain.** A gain is dry weight that a lot weighs out above what went in. The limit, for all of a lot's
  stages together, is 1% of the dry weight from its deliveries. Exactly 1% passes. More doesn't, apart
  from rounding of far less than a gram, and never in a lot made of deliveries alone. A lot that gains
  nothing is within the limit if its sources are. That its makeup shows the same gain is only tested.
- **Losses.** A lot's drying loss and unexplained loss add up to what it lost. The unexplained loss is
  the cocoa that's missing, to the nearest 0.01 kg, and counts as large just when it's over 1% of the
  dry weight. The forecast of a lot's weight after drying is right to the same 0.01 kg.
- **Tracing.** A lot's makeup lists just the deliveries that are in it, none with more than it
  brought. Their parts and any unexplained gain add up to its dry weight. At each stage, each source's
  part is less than a milligram from its exact proportion. This is about one lot at a time: a
  delivery's total over several lots is only tested.
- **Premiums.** When a premium is divided, the shares add up exactly to it. Each farmer with cocoa in
  the lot has one share, and nobody else has any. Each share is less than a pesewa from her exact
  proportion of the dry weight that's traced to farmers. It can be divided unless there's no such weight.
  The program remembers the shares, for the premium lists and the accounts. They're always for the
  lot's present premium, but that they stay right after other changes, such as F6, is only tested.
- **Accounts.** A farmer has at most one account. It has the sum of her remembered shares, and of her
  payments that aren't canceled, and no share or payment is left out. As long as every premium has been
  divided, the premiums add up exactly to what's paid, plus what's owed, less what's overpaid.
  Overpaying one farmer never lessens the total that's owed. That the open accounts are worked out
  again after each change is only tested. That a farmer with a share has a delivery is checked on
  every call.
- **Payments.** Each payment records what she was owed, and is never more than that. That this figure
  is her real balance is only tested. A payment can be canceled, or follow her corrected name, but the
  name, date and figures for its receipt never change. The payday list is made from just the farmers
  who are owed anything.
- **Correcting a name.** All of her deliveries and payments take the name, and nobody else's do. No
  weight, amount paid or lot's premium changes. Taking the name of another farmer in the accounts needs
  a yes. That her earnings follow her, and that the total earned by everyone stays the same, is only
  tested. Shares themselves can change: a join divides her lots' premiums again, which can move an odd
  pesewa to or from anyone in those lots.
- **Dispatch notes.** Until a dispatch is canceled, nothing that its note is written from can change:
  its details, the weight that was sent, and the deliveries and lots that are in it. If a farmer's name
  is corrected, the old one is kept for the note. That the note's text stays the same is only tested.
- **Lines that sum up.** Papers put tiny amounts together on one line, such as "Traces of 183
  deliveries", and that drops no weight or money. A delivery or a lot with half a gram or more keeps
  its own line, and so does a share of a pesewa or more. That the rest are put together is only tested.
- **Saving.** A changed sheet is shown only after a save has been written and synced without an
  error. A save goes ahead only after a read that found no file, or bytes that the run remembers. That
  those are what it last read or wrote is only tested, as is what a save writes, and where.
- **Filing.** A note, premium list or receipt is written only after finding none there, renaming the
  one there, or judging it to be cut short. No paper is removed, or renamed over another file. The
  files' names, that judgment, and what survives a power cut are only tested.
- **Questions.** Only y or yes counts as agreeing to take back a payment, or to start on a sheet that may
  be older than its papers. That those questions are asked when they should be is only tested.

## What's only tested
These are compared with a plain model (src/model.tests) over random seasons:
- Every word and figure of the makeup page, the dispatch note and the premium list, including the
  cause that's named for a lot that isn't certified, and seasons where each lot takes the last one's
  remainder.
- The table and the filed papers after every entry, when a season is typed at the keyboard with undo,
  restarts and a return to a backup. Every paper that's replaced has to stay, as canceled.
- That a note's text doesn't change, that a saved sheet reads back, and that names match whatever
  their capitals.
- The message after a weighing.
- The accounts, the receipts, the payday list and the message about the overpaid after every entry,
  when payments, premiums and corrections are typed with undo and restarts. Some of those seasons
  correct names and join farmers, and check every dispatch note and premium list too.
- A farmer's dry weight in each dispatched lot, at the depot and lost, and that those add up to what
  she delivered, for which the test allows 20 mg.
- That no certified lot's makeup has a gain that's a gram over 1%, in blends that are close to it.
- That all the dispatches together credit a delivery with no more than it brought, apart from rounding,
  for which the test allows 20 mg.

These are tested in other ways:
- The built program's shares are compared with exact fractions, for a season of 20,000 deliveries.
- The built program takes entries with 800 lots that each have the last one's remainder, and the last
  lot's papers have to count every delivery, farmer and pesewa. Its times are printed, and not judged.
- With a premium on each of 800 such lots, the built program opens the accounts and a statement within
  two seconds, and its payday list has to agree with all the premium lists. It then corrects a name,
  joins farmers and undoes that, and the quickest of those has to take no longer than starting.
- A statement's wording, narrowing the accounts and the names of written files have examples.
- A name is tried with every kind of space and invisible character, and in the table at every width.
- An older version's folder opens, and just the papers that are now worded differently are replaced.
- Layout, moving about, hiding, messages and who gets an odd pesewa have examples.
- Typed kilograms go only into the cell where they began, whichever two keys follow. After each kind
  of refusal there, every key of the table is tried, and has to do nothing.
- Random keys in the table take back no payment without a yes, and touch neither a sheet that was put
  back nor its papers.
- Over random entries and power cuts, every paper that was ever filed has to stay in the folder.
- Every earlier sheet of a random day is put back, and the start has to count just the payments and
  dispatches that it lacks.
- Saving is tried with a kill, a failing disk and a second copy of the program. A change that's refused
  has to be out of the file, or the clerk warned that it may not be. After a crash while paying, the
  payment has a receipt just if it's on the sheet. After a power cut that follows correcting a name,
  the next start has her new premium list, and the old one as canceled.

The range of each number is checked at run time, when it's typed or read from the file.
