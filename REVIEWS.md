# Reviews

## 2027-01-09, after working ranges (b561585)
**No bug found.**

### What I tried, on the built program
- 8,000 random cars against my own model of the circuits, spline, fits, ranges and logger. On all
  7,467 that were accepted, the thresholds, worst errors, scatter, misses and budget agree. None
  panicked.
- 7,906 channels against an exhaustive search. 7,698 met their accuracy with the least entries
  possible. The others asked for one more (164), or two to five more (44). See 4 below.
- About 130 odd inputs: ranges and accuracies with exponents, huge or tiny; repeated and unknown
  fields; byte-order marks, CR LF, blank lines and -0; files cut short or doubled; strange names.
- Links in the team and the output, output inside the team, a team inside cars/, six runs at once,
  and a full standard output.
- Size, at 16 bits: 64 channels with ranges take 8 s, and 8 on a bench of a million rows take 2 s.
  The slowest was 47 s, for 64 channels with impossible accuracies and 4,096 entries.

### For the owner to decide
README.md or NOTES.md names each of these, so none counts as a bug, but each could hurt a user. Unless
it says otherwise, the logger has 12 bits, 5 V and 16 entries, and the channel is `direct`, with 2
decimals and an accuracy of 0.05. "The straight bench" is `bar,volts` with the rows `0,0.5`,
`2.5,1.5`, `5,2.5`, `7.5,3.5` and `10,4.5`.

1. **A bad last row passes as "ok", with no scatter.** Add a meter's stand-in, `12.5,9999`, to the
   straight bench. Count 3413 then reads 9.54 bar for 9.17, and count 4094 reads 10.00 where it was a
   fault. The only sign is the sheet's note that the range is cut. Or cut the file short, so that it
   ends `10,4.`: count 3072 reads 8.60 for 8.13, with no sign at all. Should a sudden change of slope
   be warned of?
2. **A bent sensor with few rows passes as "ok", with no GAP line.** Take a Pt200 under a 1,000 ohm
   pull-up to 5 V, with 1 decimal, 32 entries and an accuracy of 2. Measured at just 0 and 1000 degC, it
   reads 44 degC wrong near 518, and the sheet says 0.1. With 500 degC as well, it's 2.9 wrong. Should
   a bench of two values be named?
3. **An accuracy finer than one count passes as "ok".** At 8 bits, with the rows `0,0.5`, `50,2.51` and
   `100,4.52`, 8 entries and an accuracy of 0.01, the counts on either side of the 50 bar row read 49.75
   and 50.24. Should the sheet show the width of a count?
4. **Loosening an accuracy can turn "ok" into a miss, and a miss isn't always narrow.** Take `degC,ohms`
   with `-20,183.76`, `-2,198.69`, `218.8,366.27` and `300,423.93`, a 220 ohm pull-up to 5 V, 14 bits,
   4 entries and `"range": [58.08, 68.15]`. An accuracy of 0.008 is met. 0.009 exits with 1: "off by up
   to 0.009294 ... needs 5 entries, and has 4". So does 0.007, which 4 entries can meet. That's 33% over,
   the worst that I saw, where NOTES.md says "narrowly". Is a wider search worth its time?
5. **A range can't start where the bench does.** On the straight bench, `[0, 8]` is refused, since the
   counts reach only 0.001221 bar. A gauge that was measured from 0 will often meet this. It's the open
   question in NOTES.md.
6. **A bad row far outside a range makes the channel miss.** Add `7.5,3.6` to the straight bench, and
   give it 8 entries and `[1, 4]`. It misses on a scatter of 0.125 at 7.5 bar. The ticket asks for this.
7. **A stray repeat at a bench's end is left out of the scatter.** Add `0,0.5` three times and `0,0.3`
   once to the straight bench. The stray row is 0.5 bar from the line through the others, but the
   scatter is 0.094, at a good row's line, and an accuracy of 0.11 is met.
8. **Old tables stay in the output, looking current.** Rename car-7.json to car-8.json and run again:
   car-7's three files are still there, and nothing says so.
