# Notes

## Open questions about the spec
- **Which logger?** The spec doesn't give its arithmetic. We assume unsigned 16-bit counts, signed
  16-bit values, and `v0 + (v1 - v0) * (count - c0) / (c1 - c0)` in signed 32 bits, with the division
  rounding toward zero, as in C. If yours rounds another way, the reported errors don't hold for it.
- **Who goes short when the entries run out?** We meet as many accuracies as we can, so the channel
  that needs the most entries goes short first, and may be left with only two. The other choice is
  to let every channel miss by the same factor.
- **Are the converter's lowest and highest counts readings?** We make them faults even if the bench
  covers them, since a broken or shorted wire gives the same count.

## Rules that must always hold
1. The worst error on the sheet is the worst that the logger makes at any count in range, in its
   own integer arithmetic.
2. A table's counts strictly increase, and nothing overflows, in the table or in the logger.
3. A count beyond the calibrated range is a fault, and never a reading.
4. Every channel that misses its accuracy is named, and no other is.
5. A car's tables never take more entries than its logger has.
6. No channel goes short of entries if the logger has enough for what they all need.
