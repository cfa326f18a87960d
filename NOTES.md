# Notes

## Open questions
- **Who bears a loss that happens before lots are combined?** A farmer's "dry weight" is taken to be
  the dry weight that reached the lot being paid for. So an unexplained loss in an earlier lot falls
  on that lot's farmers, in proportion. The other reading is the dry weight as delivered.
- **What if a lot weighs more than its deliveries explain?** The brief speaks only of loss. The
  weighing is recorded as it is, and the gain is credited to no farmer. A gain of up to 1% of the dry
  weight is put down to the scale and the moisture meter. A larger one is cocoa from nowhere, so the
  lot isn't certified. The 1% is our figure, and the certifier may have another.

## Rules that must always hold
1. No delivery gives more kilograms than it holds, and no lot does either.
2. A lot is certified only if everything in it is certified, through every stage of mixing.
3. Farmers' premium shares follow their dry weight, and add up exactly to the amount paid.
4. Drying loss and unexplained loss together are exactly what the lot lost.
5. Every lot traces back to its deliveries, and none is credited with more than it brought.
6. What a dispatch note says can't change unless the dispatch is canceled.
7. What the sheet shows has been saved.
