# Cocoa lot blending sheet

A full-screen terminal table for a cocoa depot's clerk. She records farmers' deliveries and types the
kilograms that each lot takes from them, or from other lots. The sheet separates drying loss from
unexplained loss, traces each lot to its deliveries, writes dispatch notes and divides premiums.

```
    From                               Kg Moist Cert   Left │       L1        L2
 D1 Ama Mensah                     120.00 10.0%  yes   0.00 │   120.00         ·
 D2 Kofi Boateng                    80.00 12.5%  yes   0.00 │    80.00         ·
 D3 Yaw Owusu                       50.00  8.0%   no   0.00 │        ·     50.00
 L1 (lot)                          190.00  7.5%  yes  90.00 │        ·    100.00
────────────────────────────────────────────────────────────────────────────────
                                                      Stage │  weighed   filling
                                                  Certified │      yes        no
                                                   Taken in │   200.00    150.00
                                                Drying loss │     7.57     ~0.27
                                           Unexplained loss │     2.43
                                                Weighed out │   190.00   ~149.73
```

## Running it

    stet build
    tmp/main            # keeps its records in ./depot
    tmp/main 2027-main  # or in a folder that you name

It needs a terminal of at least 80 columns. `?` explains every key. To try it:

1. Press `n` and record a delivery, with Enter after each answer: `Ama Mensah`, `120`, `10`, `y` and
   today's date.
2. Press `l` to begin a lot, and type `100` and Enter to put 100 kg in it.
3. Press `w` and type what it weighs after drying: `96` and `7.5`. Of the 4 kg that it lost, drying
   explains 2.70. The lot now has a row too, so other lots can take from it.
4. Press `d` to dispatch it, and `p` to record a premium.
5. Press Enter for its makeup, and Right for its dispatch note and the farmers' shares.

Each change is saved at once in the folder's `sheet.json`, and `u` undoes it. The papers to print are
beside that, as `L1-dispatch-note.txt` and `L1-premium.txt`.

## What's proved
- Lots never take more kilograms from a delivery, or from another lot, than it holds. No lot is ever
  mixed into itself. This holds for a sheet that's read from an edited file too.
- A lot that has any uncertified delivery in it, through any number of stages, isn't certified. One
  that holds only certified cocoa is, unless it or a lot in it was found to have gained too much.
  Finding such a gain is only tested.
- Premium shares add up exactly to the amount paid. Given each delivery's traced dry weight, each
  farmer has one share, which is less than a pesewa from their exact proportion.
- Given the weight and dry weight that a lot took in, its drying loss and unexplained loss add up to
  what it lost, and the unexplained loss is the cocoa that's missing, to the nearest 0.01 kg.
- Tracing a lot accounts for all of its dry weight, as deliveries' parts or as unexplained gain.
  Which of them gets each part is only tested.

## What's only tested
- Adding up a lot's intake, tracing it, matching farmers' names, that no delivery is credited with
  more than it brought, and that a dispatch note doesn't change. These are compared with a plain
  model over random seasons. The built program's shares are also compared with exact fractions, for a
  season of 20,000 deliveries.
- The screen, the keys, undo and the text of the papers.
- Saving, including a kill, a failing disk and a second copy of the program.

The range of each number is checked at run time, when it's typed or read from the file.
