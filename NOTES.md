# Notes

## Rules that must always hold
1. The worst error on the sheet is the worst that the logger makes at any count in range, in its
   own integer arithmetic.
2. A table's counts strictly increase, and nothing overflows, in the table or in the logger.
3. A count beyond the calibrated range is a fault, and never a reading. Without a range, one that's
   exactly on its end gives a reading, unless it's the converter's lowest or highest.
4. A channel is named as a miss exactly when its worst error plus its scatter is above its accuracy.
5. A car's tables never take more entries than its logger has.
6. No channel goes short of entries if the logger has enough for what they all need.
7. A table never changes direction.
8. The sheet says that no table can meet an accuracy only if that's so.
9. Every channel whose bench has a wide gap is named, and no other is.
10. Changing a channel's accuracy from one that no table can meet to another such changes none of the
    car's tables.
11. The scatter on the sheet is the largest difference, over every row of the bench, from the curve
    that the channel's table was made for.
12. The order of a bench's rows changes no table, threshold or scatter.
13. A channel with a range gives no reading outside its run of counts. That's the shortest run whose
    values on the curve, to the nearest millionth, reach from the low end or below to the high end
    or above. Where no count reaches an end, it stops at the last calibrated count on that side. Its
    table, thresholds, worst error and share of the entries all go by that run.
14. A range never changes the curve's value at a count, the scatter or a GAP line.
15. A channel that's refused without a range is refused with one too.
16. A bench in `degC`, `degF` or `K` that's headed `ohms` is refused if every row at its highest
    temperature has fewer ohms than every row at its lowest, with or without a fit.
17. No channel misses while enough entries to meet its "needs" are unused.

## Other rules
- The logger has unsigned 16-bit counts and signed 16-bit values, and the arithmetic in README.md.
- Count n stands for n × `reference_volts` / 2^`adc_bits`. A converter has 2 to 16 bits.
- The converter's lowest and highest counts are faults even if the bench covers them, since a broken
  or shorted wire gives the same count.
- A count is on a bench's end if only floating point parts them: about a part in 1e12 of the signal,
  or 4 in 1e15 of the pin's voltage plus any amplifier's offset.
- Values run from -32,767 to 32,767 steps. A channel that goes beyond is refused, and not rescaled.
- An accuracy has at most six decimal places, and a worst error plus scatter that equals it meets it.
- Without a fit, the curve is a monotone cubic through the measurements, drawn as 1/T against ln R for
  `ntc_ohms`. Its bend between two measurements ignores any others within a 16th of that gap, since
  the slope to those is mostly noise. If that leaves no others, it's straight there.
- Without a fit, repeated measurements of one value are averaged, on those axes. A signal that stalls
  or turns back from one value to the next is refused, even if only one repeat does.
- A `fit` of `null` or `"none"` is refused like any other that isn't one of the three.
- Signals that are exactly 5% of the range apart are too close for a fit, whatever floating point
  makes of them.
- A fitted curve is only refused for changing direction if its values at the channel's counts do, to
  the nearest millionth. It may be level, or turn beyond the converter's reach.
- Each difference between a row and the curve is rounded to the nearest millionth before they're
  compared, and between equals the earliest row is named.
- A channel is refused if its curve has no finite value at a row, or is over 9e12 from it, as
  when a thermistor's fit reaches a 1/T of zero there.
- A bench row with a number of 1e9 or more, of either sign, is refused. That covers a meter's usual
  overload codes. A smaller stand-in, such as 9999, is taken as a measurement if it's in order,
  or the channel has a fit.
- A channel is refused if floating point makes its curve change direction, which takes a nearly level
  curve and measurements of wildly different sizes, such as 4 beside 9e8.
- A bench range that reaches an end of the converter's is cut there. That isn't a miss. The sheet
  notes it, unless the channel has a `range`, of which nothing is ever cut.
- A `range` of `null` is refused like anything else that isn't two numbers.
- A range's end is compared with the bench's values after they're rounded to the nearest millionth.
- To look for a wide gap, each of a bench's values is first rounded to the nearest millionth of its
  unit, and those that then match count as one. The comparison with 55% is exact from there.
- A gap is the bench's, so it's named in full even if the channel's range is cut short of it.
- Entries may sit off the curve, even at its ends, where that lowers the worst error.
- Every channel gets at least two entries, and a logger with fewer than that is refused.
- In a shortage, as many accuracies as possible are met. So the channel that needs the most entries
  goes short first, and may be left with two. Between equals, the one that's listed later goes short.
- A channel whose accuracy no table can meet is a miss, and is only sure of two entries.
- Spare entries go to whichever channel has the most error for what the scatter leaves of its
  accuracy. If that's zero, any error puts it first, and between equals the one that's listed earlier
  is first. Entries that would help no channel are left unused. Here, an accuracy that no table can
  meet counts as half a step of the channel's decimals or the scatter, whichever is larger, and the
  scatter isn't taken off that. Its MISS line and the sheet still show what was asked for.
- An entry that a channel turns out not to need is open to all the others, even those that are ok. It
  goes first to a miss whose "needs" then fit: the one that lacks the fewest, and between equals the
  one that's listed earlier. Otherwise it's a spare entry like any other.
- "Needs N entries" is the fewest that the search found, which may be a little above the least. So
  with no entry to spare, a channel can miss where some table wouldn't.
- A car needs at least one channel, and its channels need different names. Unknown fields are refused.
- Only the first mistake in the input is reported. Sensors that no car uses aren't read, and nor are
  files in cars/ that are hidden or don't end in .json, with or without capitals. Only the name
  counts, so a folder there that's named like a car is refused.
- A link that leads out of the team's folder isn't followed, so sensors/ can't link to a shared one.
- A car's error sheet is written last, so if it's missing, run the command again. Files of cars that
  have since been removed are left where they are.
