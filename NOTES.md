# Notes

## Open questions about the spec
- **Which logger?** The spec doesn't give its arithmetic. We assume unsigned 16-bit counts, signed
  16-bit values, and `v0 + (v1 - v0) * (count - c0) / (c1 - c0)` in signed 32 bits, with the division
  rounding toward zero, as in C. If yours rounds another way, the reported errors don't hold for it.
- **Who goes short when the entries run out?** We meet as many accuracies as we can, so the channel
  that needs the most entries goes short first, and may be left with only two. The other choice is
  to let every channel miss by the same factor. A channel whose accuracy no table can meet is only
  sure of two entries as well, but it may also take most of the spare ones from one that went short.
- **Should the curve go through every measurement?** Ours does, so noise is followed, and two close
  rows that noise has put out of order are refused. A best fit would take a noisy log as it is, but
  someone would have to say how much smoothing is right.
- **Should a wide gap between measurements count against the accuracy?** It doesn't, and the sheet
  doesn't warn of one. A Pt200 measured at just 0, 25 and 1000 degC is 41 degC off, and still "ok".
- **Is one entry too many acceptable?** The search is quick but not exhaustive. In about one trial in
  25 it asked for more entries than the best table has, nearly always one more. So with no entry to
  spare, a channel can narrowly miss where some table wouldn't. An exhaustive search is far slower.
- **Are the converter's lowest and highest counts readings?** We make them faults even if the bench
  covers them, since a broken or shorted wire gives the same count.

## Rules that must always hold
1. The worst error on the sheet is the worst that the logger makes at any count in range, in its
   own integer arithmetic.
2. A table's counts strictly increase, and nothing overflows, in the table or in the logger.
3. A count beyond the calibrated range is a fault, and never a reading.
4. Every channel that misses its accuracy is named, and no other is.
5. A car's tables never take more entries than its logger has.
6. No channel goes short of entries if the logger has enough for what they all need.
7. A table never changes direction.
8. The sheet says that no table can meet an accuracy only if that's so.

## Other rules
- Count n stands for n × `reference_volts` / 2^`adc_bits`. A converter has 2 to 16 bits.
- Values run from -32,767 to 32,767 steps. A channel that goes beyond is refused, and not rescaled.
- An accuracy has at most six decimal places, and an error that equals it meets it.
- The curve is a monotone cubic through the measurements, drawn as 1/T against ln R for `ntc_ohms`.
  Its bend between two measurements ignores any others within a 16th of that gap, since the slope to
  those is mostly noise. If that leaves no others, it's straight there.
- Repeated measurements of one value are averaged, on those axes. A signal that stalls or turns back
  from one value to the next is refused, even if only one repeat does.
- A bench row with a number of 1e9 or more, of either sign, is refused. That covers a meter's usual
  overload codes. A smaller stand-in, such as 9999, is taken as a measurement if it's in order.
- A channel is refused if floating point makes its curve change direction, which takes a nearly level
  curve and measurements of wildly different sizes, such as 4 beside 9e8.
- A bench range that reaches an end of the converter's is cut there. The sheet notes it, and it isn't
  a miss.
- Entries may sit off the curve, even at its ends, where that lowers the worst error.
- Every channel gets at least two entries, and a logger with fewer than that is refused. Between
  channels that need equally many, the one that's listed later goes short.
- Spare entries go to whichever channel has the most error for its accuracy. Those that would help
  no channel are left unused.
- "Needs N entries" is the fewest that the search found.
- A car needs at least one channel, and its channels need different names. Unknown fields are refused.
- Only the first mistake in the input is reported. Sensors that no car uses aren't read, and nor are
  files in cars/ that are hidden or don't end in .json.
- A link that leads out of the team's folder isn't followed, so sensors/ can't link to a shared one.
- A car's error sheet is written last, so if it's missing, run the command again. Files of cars that
  have since been removed are left where they are.
