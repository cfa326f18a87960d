# Cocoa lot blending sheet

A full-screen terminal table for a cocoa depot's clerk. She records farmers' deliveries and types the
kilograms that each lot takes from them, or from other lots. The sheet separates drying loss from
unexplained loss, traces each lot to its deliveries, writes dispatch notes and divides premiums. It
keeps an account for each farmer, and records what she's paid.

```
    From                               Kg Moist Cert   Left │       L1        L2
 D1 Ama Mensah                     120.00 10.0%  yes   0.00 │   120.00         ·
 D2 Kofi Boateng                    80.00 12.5%  yes   0.00 │    80.00         ·
 D3 Yaw Owusu                       50.00  8.0%   no   0.00 │        ·     50.00
 L1 (lot)                          190.00  7.5%  yes  90.00 │        ·    100.00
────────────────────────────────────────────────────────────────────────────────
                                                      Stage │  weighed   filling
                                                  Certified │      yes        no
                                                   Taken in │   200.00    150.00
                                                Drying loss │     7.57     ~0.27
                                           Unexplained loss │     2.43
                                                Weighed out │   190.00   ~149.73
```

## Running it

    stet build
    tmp/main            # keeps its records in ./depot
    tmp/main 2027-main  # or in a folder that you name

It needs a terminal of at least 80 columns. `?` explains every key. To try it:

1. Press `n` and record a delivery, with Enter after each answer: `Ama Mensah`, `120`, `10`, `y` and
   today's date.
2. Press `l` to begin a lot, and type `100` and Enter to put 100 kg in it.
3. Press `w` and type what it weighs after drying: `96` and `7.5`. Of the 4 kg that it lost, drying
   explains 2.70. The lot now has a row too, so other lots can take from it.
4. Press `d` to dispatch it, and `p` to record a premium.
5. Press Enter for its makeup, and Right for its dispatch note and the farmers' shares.
6. Press Esc, and `f` for the farmers' accounts. Type any part of a name to narrow the list, and press
   Enter for her statement. F2 pays her, F3 cancels a payment, and F4 writes out the payday list, or
   the statement that's open. Letters go into the name here, so F5 is undo and F1 is help.
7. Press F6 to correct her name, on all of her deliveries and her account. If another farmer has that
   name, you're asked whether to join them. Her premium lists are written again, but dispatch notes
   and receipts keep the name that they have.

Each change is saved at once in the folder's `sheet.json`, and `u` undoes it. The papers to print are
beside that, as `L1-dispatch-note.txt`, `L1-premium.txt` and `P1-receipt.txt`. Those that F4 writes,
such as `payday-2027-01-08.txt` and `statement-Ama-Mensah.txt`, aren't kept up to date.

## What's proved
- **Giving.** Lots never take more kilograms from a delivery, or from another lot, than it holds. No
  lot is ever mixed into itself. This holds for a sheet that's read from an edited file too.
- **Changes.** Each change to the sheet is accepted just when its rules allow, and then records what
  it was given and nothing else. One that's refused changes nothing.
- **Certification.** A lot is certified just when it holds something, every delivery or lot that it
  takes from is certified, and its gain is within the limit. So no mixing wins certification back. The
  verdicts that the program keeps are never out of date, and the status that's worded for the papers
  says "Certified" just when the verdict does.
- **Gain.** A lot is within the limit just when the exact gain from all its stages is at most 1% of
  the dry weight from its deliveries, apart from rounding. That only favors the lot, by at most one
  part in 10^18 of its dry weight for each stage, and never decides for a lot made of deliveries
  alone. A lot that gains nothing is within the limit if its sources are. That its makeup shows the
  same gain is only tested.
- **Losses.** A lot's drying loss and unexplained loss add up to what it lost, and the unexplained
  loss is the cocoa that's missing, to the nearest 0.01 kg. The forecast is right to the same 0.01 kg,
  and a loss is found to be large just when it's over 1% of the dry weight.
- **Tracing.** A lot's makeup lists just the deliveries that are in it, none with more than it
  brought, and accounts for all of the dry weight, as their parts or as unexplained gain. At each
  stage, each source's part is less than a milligram from its exact proportion. This is of one makeup
  at a time: a delivery's total over several lots is only tested.
- **Premiums.** The shares add up exactly to the amount paid. Each farmer with cocoa in the lot has
  one share, nobody else has any, and each is less than a pesewa from its exact proportion of the
  traced dry weight. A dispatched lot's premium can be divided unless no weight is traced to a farmer.
  Which names are one farmer's is only tested.
- **Accounts.** The premiums add up exactly to what's paid, plus what's owed, less what's overpaid, if
  each of them can be divided. A farmer has at most one account, with the sum of her shares on the
  kept premium lists and of her payments that aren't canceled, and no share or payment is left out.
  No farmer's excess lessens the total that's owed. A kept list is always for its lot's present
  premium, but that its shares are still what a fresh division gives is only tested. That a farmer with
  a share has a delivery is checked on every call.
- **Payments.** No payment is more than what it records that she was owed. That this is her balance
  when it's made is only tested. No change touches a payment, except to mark it as canceled or to
  correct its farmer's name, and none changes the name, date or figures that its receipt is written
  from. Undo can take one back. The farmers who are chosen for the payday list are just those who are
  owed anything.
- **Correcting a name.** All of her deliveries and payments take the name, and nobody else's do. No
  weight, lot, premium or amount paid changes. It's refused just when the name is another farmer's in
  the accounts and there's no leave to join them, and no form gives that leave without a yes. That
  her earnings go with her, with their total unchanged, and that undo puts it all back, is only tested.
- **Dispatch notes.** Until a dispatch is canceled, no change touches its details, the weight that was
  sent, or the record of any delivery or lot that's in it, except to correct a farmer's name. The name
  that the note has for a delivery never changes. That its text then stays the same is only
  tested. Undo isn't such a change: it puts back an earlier sheet, and can take back a dispatch.
- **Lines that sum up.** Setting apart the traces on a note or a statement, or the farmers with nothing
  due, drops no weight or money. A delivery or a lot with half a gram or more is never set apart, nor
  is a share of a pesewa or more. That the others are set apart, and how each line is printed, is only tested.
- **Saving.** A changed sheet is shown only after a save has been written and synced without an
  error. What that save writes, and where, is only tested.

The proofs are about calls that return, so they don't rule out a panic. They stop at the figures that
are worked out, and don't cover how those are typed in or printed.

## What's only tested
These are compared with a plain model (src/model.tests) over random seasons:
- Every word and figure of the makeup page, the dispatch note and the premium list, including the
  cause that's named for a lot that isn't certified, and seasons where each lot takes the last one's
  remainder.
- The table and the filed papers after every entry, when a season is typed at the keyboard with undo,
  restarts and a return to a backup. A paper that's replaced has to be kept as canceled.
- That a note's text doesn't change, that a saved sheet reads back, and that names match whatever
  their capitals.
- The message after a weighing.
- The accounts, the receipts, the payday list and the message about the overpaid after every entry,
  when payments, premiums and corrections are typed with undo and restarts. Some of those seasons
  correct names and join farmers, and check every dispatch note and premium list too.
- A farmer's dry weight in each dispatched lot, at the depot and lost, and that those add up to what
  she delivered, for which the test allows 20 mg.
- That no certified lot's makeup has a gain that's a gram over 1%, in blends that are close to it.
- That all the dispatches together credit a delivery with no more than it brought, apart from rounding,
  for which the test allows 20 mg.

These are tested in other ways:
- The built program's shares are compared with exact fractions, for a season of 20,000 deliveries.
- The built program takes entries with 800 lots that each have the last one's remainder, and the last
  lot's papers have to count every delivery, farmer and pesewa. Its times are printed, and not judged.
- With a premium on each of 800 such lots, the built program opens the accounts and a statement within
  two seconds, and its payday list has to agree with all the premium lists. It then corrects a name,
  joins farmers and undoes that, and the quickest of those has to take no longer than starting.
- A statement's wording, narrowing the accounts and the names of written files have examples.
- A name is tried with every kind of space and invisible character, and in the table at every width.
- An older version's folder opens, and just the papers that are now worded differently are replaced.
- Layout, moving about, hiding, messages and who gets an odd pesewa have examples.
- Typed kilograms go only into the cell where they began, whichever two keys follow.
- Saving is tried with a kill, a failing disk and a second copy of the program. A change that's refused
  has to be out of the file, or the clerk warned that it may not be. After a crash while paying, the
  payment has a receipt just if it's on the sheet. After a power cut that follows correcting a name,
  the next start has her new premium list, and the old one as canceled.

The range of each number is checked at run time, when it's typed or read from the file.
