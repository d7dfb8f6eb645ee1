# Notes

## Rules that must always hold
1. The worst error on the sheet is the worst that the logger makes at any count in range, in its
   own integer arithmetic.
2. A table's counts strictly increase, its values never change direction, and nothing overflows, in
   the table or in the logger.
3. A count beyond the calibrated range is a fault, and never a reading. Without a range, one that's
   exactly on its end gives a reading, unless it's the converter's lowest or highest.
4. A range only chooses which counts give readings, and its channel's table, thresholds, worst error
   and share of the entries go by those. They're the shortest run whose values on the curve, to the
   nearest millionth, reach both of its ends, stopping at the last calibrated count on a side where
   none does. The curve, the scatter, any gap and any refusal of the channel are the whole bench's.
5. A channel is named as a miss exactly when its worst error plus its scatter is above its accuracy.
6. The scatter on the sheet is the largest difference, over every row of the bench, from the curve
   that the channel's table was made for.
7. The order of a bench's rows changes no table, threshold or scatter.
8. Every channel whose bench has a wide gap is named, with the whole of that gap, and no other is.
9. A bench in `degC`, `degF` or `K` that's headed `ohms` is refused if every row at its highest
   temperature has fewer ohms than every row at its lowest, with or without a fit.
10. A car's tables never take more entries than its logger has.
11. No channel misses for want of entries if the logger has enough for what they all need, or while
    enough to meet its own "needs" are unused.
12. The sheet says that no table can meet an accuracy only if that's so, and changing such an accuracy
    to another such changes none of the car's tables.

## Other rules
### The logger
- A converter has 2 to 16 bits, and count n stands for n × `reference_volts` / 2^`adc_bits`.
- Counts are unsigned 16-bit numbers, and values run from -32,767 to 32,767 steps. A channel that goes
  beyond that is refused, and not rescaled.
- A bench that reaches an end of the converter's is cut there. That isn't a miss. The sheet notes it,
  unless the channel has a `range`, of which nothing is ever cut.

### Curves
- Without a fit, the curve is a monotone cubic, drawn as 1/T against ln R for `ntc_ohms`. Its bend
  between two measurements ignores any others within a 16th of that gap, since the slope to those is
  mostly noise. If that leaves no others, it's straight there.
- Repeats are averaged on those axes, after their order is checked. So without a fit, a bench is
  refused even if only one repeat stalls or turns back.
- A curve is refused for changing direction just if its values at the channel's counts do, to the
  nearest millionth. So a fit may be level, or turn beyond the converter's reach. Without a fit, only
  floating point can do it, on a nearly level curve with rows such as 4 beside 9e8.
- A channel is refused if its curve has no finite value at a row, or is over 9e12 from it, as
  when a thermistor's fit reaches a 1/T of zero there.

### Rounding
- A count is on a bench's end if only floating point parts them: about a part in 1e12 of the signal,
  or 4 in 1e15 of the pin's voltage plus any amplifier's offset.
- A bench's values are rounded to the nearest millionth before they're compared with a range's ends
  or searched for a gap, and those that then match count as one.
- Floating point never tips a tie. Signals exactly 5% apart are too close for a fit, and a gap of
  exactly 55% isn't wide.

### Entries
- Entries may sit off the curve, even at its ends, where that lowers the worst error.
- In a shortage, as many accuracies as possible are met. So the channel that needs the most entries
  goes short first, and may be left with two. Between equals, the one that's listed later goes short.
- Unused entries, including any that a channel turns out not to need, go first to a miss whose "needs"
  then fit: the one that lacks the fewest, and between equals the one that's listed earlier.
- The rest go to whichever channel, even one that's ok, has the most error for what the scatter leaves
  of its accuracy. If that's zero, any error puts it first. Between equals, the one that's listed
  earlier is first. Entries that would help no channel are left unused.
- A channel whose accuracy no table can meet is only sure of two entries. For the rest, its error is
  weighed against half a step of its decimals or its scatter, whichever is larger.

### Files
- A car needs at least one channel, and its channels need different names.
- An accuracy has at most six decimal places. Unknown fields are refused, and so is a `fit` or a
  `range` of `null`, or a `fit` of `"none"`.
- Only the first mistake in the input is reported, and sensors that no car uses aren't read.
- A folder in cars/ that's named like a car is refused.
- A link that leads out of the team's folder isn't followed, so sensors/ can't link to a shared one.
- A car's error sheet is written last, so if it's missing, run the command again.
