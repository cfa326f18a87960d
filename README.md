# Cocoa lot blending sheet

This is a full-screen terminal program for the clerk of a cocoa depot. She records farmers' deliveries,
and types the kilograms that each lot takes from them, or from other lots. The program separates drying
loss from unexplained loss, traces each lot to its deliveries, and writes dispatch notes. It divides each
lot's premium among its farmers by dry weight, and keeps an account of what each has earned and been paid.

## From a delivery to a paid farmer
Build the program, and start it on a new folder, in a terminal of at least 80 columns. If you name no
folder, it uses `depot`.

    stet build
    tmp/main tmp/practice

In a form, press Enter after each answer. The date is filled in as today's, so Enter alone accepts it.

1. Press `n` to record a delivery, and answer `Ama Mensah`, `120`, `10`, `y` and the date. Press `n`
   again, and answer `Kofi Boateng`, `80`, `12.5`, `y` and the date.
2. Press `l` to begin a lot, and Home to go to Ama's row. Type `120` and Enter, and then `80` and Enter.
3. Press `w` to weigh the lot after drying, and answer `190` and `7.5`. The lot now has a row too, so
   that other lots could take from it. Without its blank lines, the table looks like this:

```
    From                               Kg Moist Cert   Left │       L1
 D1 Ama Mensah                     120.00 10.0%  yes   0.00 │   120.00
 D2 Kofi Boateng                    80.00 12.5%  yes   0.00 │    80.00
 L1 (lot)                          190.00  7.5%  yes 190.00 │        ·
────────────────────────────────────────────────────────────────────────────────
                                                      Stage │  weighed
                                                  Certified │      yes
                                                   Taken in │   200.00
                                                Drying loss │     7.57
                                           Unexplained loss │     2.43
                                                Weighed out │   190.00
```

4. Press `d` to dispatch the lot, and answer `Sefwi depot`, `Tema warehouse`, `GT 4821-26` and the date.
5. Press `p` to record its premium, and answer `1000`.
6. Press `f` to open the farmers' accounts. Ama is owed GHS 606.74, and Kofi GHS 393.26.
7. Press F2 to pay Ama, and press Enter twice to accept the amount and the date. The screen says "Ama
   Mensah is paid GHS 606.74. Print P1-receipt.txt."
8. Press Esc to go back to the table, and `q` to quit.

The folder now has the records in `sheet.json`, and three papers to print: `L1-dispatch-note.txt`,
`L1-premium.txt` and `P1-receipt.txt`.

## What a clerk should know
- In the table, `?` explains every key, Enter shows a lot's makeup and papers, and `u` undoes the last
  change. Each change is saved at once.
- If what you type in a cell is refused, the table ignores your keys until you press Esc. Shift-Tab does
  nothing in a cell.
- In the accounts, letters narrow the list to a name, so F1 is help and F5 is undo. Enter opens a
  farmer's statement, and F3 cancels a payment.
- F4 writes out the statement that's open, or else the payday list of everyone who's owed anything, as
  `statement-Ama-Mensah.txt` or `payday-2027-01-08.txt`. Those two papers aren't kept up to date.
- F6 corrects a farmer's name everywhere, and writes her premium lists again. Only dispatch notes and
  receipts keep the name that she had when the lot was sent or she was paid.
- If another farmer has that name, F6 asks whether to join them. A join can't be undone after a restart.
- A note, premium list or receipt that's withdrawn or replaced is kept, as `canceled-L1-premium.txt`,
  and then `canceled-2-L1-premium.txt` and so on.
- Each season is best kept in its own folder. With 2,400 lots that each took the last one's remainder, a
  start took 28 seconds.

## Putting back an earlier sheet
Quit first, and then copy it over `sheet.json`. If the program is open, it refuses every change, undo
and F4 until you start it again. It looks just before each save, so a sheet that's replaced at the very
moment of saving can still be written over.

If the folder has a receipt or a dispatch note whose payment or dispatch isn't on the sheet, each start
says so, and asks whether to go on. Those papers are all that it goes by, so it can't notice an older
or missing sheet when:
- It lacks only other things: deliveries, lots, weighings, premiums, or corrections of those or of names.
- It still has a payment or a dispatch that was later canceled or undone. That paper is filed again.
- It has a payment as canceled, which undo later brought back. That receipt is canceled again.
- The later receipts and notes have left the folder, as when the whole folder is put back.

## What's proved
`stet prove --thorough` proves these rules of the records and the figures, for every change but undo.
It doesn't rule out a panic.
- No delivery or lot gives more kilograms than it holds, and no lot is mixed into itself.
- A change is accepted just when its rules allow, and one that's refused changes nothing.
- A lot is certified just when it holds something, all that it takes from is certified, and its gain
  over all stages is at most 1% of the dry weight from its deliveries, apart from rounding of far less
  than a gram. A lot that gains nothing is within that limit if its sources are.
- A lot's two losses add up to what it lost, and the unexplained one is the missing cocoa, to 0.01 kg.
- A lot's makeup has just the deliveries that are in it, and none with more than it brought. Their
  parts and any gain add up to its dry weight.
- When a premium is divided, each farmer in the lot has one share, which is within a pesewa of her part
  of the farmers' dry weight. The shares add up exactly to the premium.
- A farmer's account has the sum of the shares that the program remembers for her, and of her payments
  that aren't canceled. If every premium has been divided, the premiums add up to what's paid, plus
  what's owed, less what's overpaid. Overpaying one farmer never lessens the total that's owed.
- No payment is more than the amount that it records as owed.
- Correcting a name changes no weight, payment's amount or lot's premium, and joins two farmers only
  after a yes.
- The records that a receipt is written from never change, and nor do a note's while its dispatch stands.
- Setting tiny amounts apart, to share a line on a paper, drops no weight and sets no money apart.
- A changed sheet is shown only after a save has succeeded. A save goes ahead only after finding no
  file, or one that the run remembers.
- Filing a paper never removes another or writes over it, except a premium list that's judged cut short.

## What's only tested
`stet test --thorough --scripts` checks the rest. Most of it is compared with a plain model over random
seasons, and some is tried with a failing disk, a power cut, or 20,000 deliveries in the built program.
- Keys, forms, undo and messages are only tested, and so is when a question is asked.
- The words and figures that reach the screen and the papers are only tested. That includes a farmer's
  statement, and that the text of a note or a receipt stays the same.
- Which spellings are one farmer's name, and who gets an odd pesewa, are only tested.
- It's only tested that the remembered shares and the open accounts follow each change, that a corrected
  name keeps its earnings, and that the amount a payment records as owed is her real balance.
- It's only tested that all the lots together credit a delivery with no more than it brought, apart
  from rounding.
- What a save writes, what the run remembers of it, the files' names, judging a list to be cut short,
  surviving a crash and noticing an older sheet are only tested.

The range of each number is checked when it's typed or read from the file. That a farmer with a share
has a delivery is checked each time that the accounts are worked out.
