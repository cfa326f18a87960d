# Notes

## Open questions
- **Who bears a loss that happens before lots are combined?** A farmer's "dry weight" is taken to be
  the dry weight that reached the lot being paid for. So an unexplained loss in an earlier lot falls
  on that lot's farmers, in proportion. The other reading is the dry weight as delivered. If two
  farmers bring the same, and a fifth of one's is lost on the way, they get 44% and 56%, not half each.
- **What if a lot weighs more than its deliveries explain?** The brief speaks only of loss. The
  weighing is recorded as it is, and the gain is credited to no farmer. A gain of up to 1% of the dry
  weight is put down to the scale and the moisture meter. A larger one is cocoa from nowhere, so the
  lot isn't certified. The 1% is our figure, and the certifier may have another. It's allowed afresh
  at each stage, so ten stages can turn 100 kg into 110.45 kg that's certified. The alternative is to
  limit all the gain that's traced to a lot.
- **Can a delivery lose its certificate after part of it has been sent?** Today the correction is
  refused until that dispatch is canceled, so the lots that hold the rest stay certified. The
  alternative is a withdrawal that reaches only what's still in the depot.
- **Should the papers list deliveries of which only a trace is left?** They list every one. If each
  lot takes the last one's remainder, that's the whole season so far, mostly as 0.000 kg. With 20,000
  deliveries in 800 such lots, the last note has 20,000 lines, the papers fill 570 MB and a start takes
  8 s. The alternative is one line for all the traces.
- **Does rule 5 have to hold to the milligram over several lots together?** It does for each lot. But
  each is rounded by itself, so that no dispatch note depends on another, and a delivery that's split
  among several can be credited with a few milligrams more than it brought. Papers print whole grams,
  so their figures can add up to half a gram more for each lot.

## Rules that must always hold
1. No delivery gives more kilograms than it holds, and no lot does either.
2. A lot is certified only if everything in it is certified, through every stage of mixing.
3. Farmers' premium shares follow their dry weight, and add up exactly to the amount paid.
4. Drying loss and unexplained loss together are exactly what the lot lost.
5. Every lot traces back to its deliveries, and none is credited with more than it brought.
6. What a dispatch note says can't change unless the dispatch is canceled.
7. What the sheet shows has been saved.

## Other rules
- Weights are from 0.01 to 1,000,000 kg, moisture is from 0 to 99.9%, and money is in cedis and
  pesewas. A number with a comma or with too many places is refused, and is never rounded.
- A lot has to be weighed before it's combined or dispatched, and then what it takes is fixed. It can
  be reopened only while no lot takes from it and it hasn't been dispatched.
- Drying loss is what the change in moisture explains. Until a lot is weighed, the forecast assumes
  7.5% moisture, or no drying if it's drier than that.
- Mixing is taken to be even. Dry weight is traced in whole milligrams at each stage.
- An empty lot isn't certified. A delivery's certification has to be answered, and has no default.
- A dispatch sends all that's left of a lot. To send a part, take that part into a new lot.
- A delivery or a weighing can be corrected, and later lots follow. That's refused if it would hold
  less than it has given, or if any of it has been dispatched.
- A delivery is struck out and never removed, and only while no lot takes from it.
- A premium is one amount for each dispatched lot, and typing another replaces it. The dispatch can't
  be canceled until the premium is set to 0.
- A farmer is known by name, whatever its capitals, spacing and invisible characters. Two farmers with
  one name have to be told apart in it, as by a passbook number.
- Odd pesewas go to the farmers who lost most by rounding, and in a tie to the one whose delivery was
  recorded first. A tie is of traced weights, so an odd milligram can decide between equal deliveries.
- A change that can't be saved is refused, and is taken out of the file if it got that far. If the
  disk fails at that too, the clerk is told to check it at the next start.
- Undo goes back as far as the start of the run, and skips an entry that changed nothing.
- The papers are written from the sheet, and again at each start if they differ. One that's withdrawn,
  replaced or edited by hand is renamed `canceled-…`, in place of an earlier one for that lot.
- If an older `sheet.json` is put back, or it's missing, the papers of lots that aren't on the sheet
  stay until a new lot takes their number, and are then renamed in the same way.
- Only one copy of the program can have a folder open. It won't start on a damaged `sheet.json`, and
  leaves that as it is.
- A date starts as today's in Ghana. Dates are only printed, and no rule depends on them.
