# Reviews
Since these were written, the bug has been fixed, and so have gap 2 of the second look and gaps 5 and 7
of the first. The owner chose to leave the others, which README.md gives as limits.

## 2027-01-09, a second look (fbbbcaa)
**One bug found.**

### Bug: a channel misses for want of one entry, while one is left unused
The team has example/sensors/ntc-2k5.csv, this sensors/oil.csv, and this cars/blue.json:

    bar,milliamps
    0,3.983
    7.5,8.005
    15,11.933
    22.5,16.007
    30,20.047

    {"logger": {"adc_bits": 10, "reference_volts": 5, "table_entries": 12}, "channels": [
      {"name": "coolant", "sensor": "ntc-2k5", "decimals": 1, "accuracy": 0.5,
       "circuit": {"type": "pull_up", "ohms": 1000, "supply_volts": 5}},
      {"name": "oil", "sensor": "oil", "decimals": 1, "accuracy": 0.1,
       "circuit": {"type": "shunt", "ohms": 250}}]}

**The right answer** is exit code 0, with both channels within accuracy and 12 of 12 entries used. The
program's own table for oil is "ok" with 3 entries. That leaves 9, and coolant alone with 9 is "ok" too,
at 0.450726. NOTES.md says that spare entries go to the channel with the most error for its accuracy,
and leaves unused only those that would help no channel. It excuses a miss by the search only "with no
entry to spare".

**The program** exits with 1, and writes the worse table for coolant:

    blue: 1 of 2 channels within accuracy, 11 of 12 entries used
      MISS coolant: off by up to 0.564352 degC, where 0.5 is allowed; needs 9 entries, and has 8

The channels' order makes no difference. Tightening oil's accuracy to 0.091 gets the right answer. The
miss is named and its error is true, and it's rare: 21 of 22,306 two-channel cars that were given one
entry less than the sum of their "needs". It happens at 12 bits too. In one other car, the unused entry
would have halved the error of a channel that was already "ok".

### What I tried, on the built program
- Sharing: those 22,306 cars, and 6,000 of two to eight channels, of which 2,269 were short of entries.
  One more entry never met fewer accuracies, and shuffling the rows changed no table. Five of the 6,000
  used every entry but met fewer accuracies than they could have, which is 4 in the review below.
- The tables of channels that miss: 5,750, each against the program's own at other accuracies with the
  same entries. All but six were within 10% of the best. See 1 below.
- 485 runs that were killed, interrupted, or given a full or failing disk, at each open, read, write,
  sync, rename, removal and lock in turn, and 100 races of four runs on two different teams. No car had
  files from two runs, no failed save exited with 0 or 1, and running again mended everything.
- About 150 odd inputs: names and benches that aren't UTF-8, paths as sensor names, pipes, links and
  folders in the way, stray fields in circuits, lone CRs, and cells that look like numbers. Each was
  read rightly or refused, and the line numbers were right.

### For the owner to decide
These are in addition to the eight below, and none counts as a bug.

1. **A miss's table can be much worse than its entries allow.** Take `L,ohms` with `30,95.4`, `35,105`,
   `40,108.2`, `45,132`, `50,148.2` and `55,167.1`, a 1,000 ohm pull-up to 5 V, 8 bits, 5 V, 3 entries, no
   decimals and `"range": [39.25, 51.76]`. An accuracy of 0.9 is met. With 0.8, 1.1 or even 1.3, it's
   "off by up to 1.389506 L". README.md doesn't promise a good table for a miss. Should it?
2. **A thermistor that's headed `ohms` passes as "ok".** Change `ntc_ohms` to `ohms` in ntc-2k5.csv, and
   give the coolant channel above 12 bits and 32 entries. Count 3782 reads -16.8 degC for -15.0, where
   the sheet says 0.086, with no scatter or GAP line. Should a temperature whose resistance falls that
   steeply be warned of?
3. **A large team at 16 bits is slow, and silent until it's done.** Twenty cars, each with car-7's five
   channels eight times over and 512 entries, took 105 s. No single channel took over a second. Is a team
   of that size expected?

## 2027-01-09, after working ranges (b561585)
**No bug found.**

### What I tried, on the built program
- 8,000 random cars against my own model of the circuits, spline, fits, ranges and logger. On all
  7,467 that were accepted, the thresholds, worst errors, scatter, misses and budget agree. None
  panicked.
- 7,906 channels against an exhaustive search. 7,698 met their accuracy with the least entries
  possible. The others asked for one more (164), or two to five more (44). See 4 below.
- About 130 odd inputs: ranges and accuracies with exponents, huge or tiny; repeated and unknown
  fields; byte-order marks, CR LF, blank lines and -0; files cut short or doubled; strange names.
- Links in the team and the output, output inside the team, a team inside cars/, six runs at once,
  and a full standard output.
- Size, at 16 bits: 64 channels with ranges take 8 s, and 8 on a bench of a million rows take 2 s.
  The slowest was 47 s, for 64 channels with impossible accuracies and 4,096 entries.

### For the owner to decide
README.md or NOTES.md names each of these, so none counts as a bug, but each could hurt a user. Unless
it says otherwise, the logger has 12 bits, 5 V and 16 entries, and the channel is `direct`, with 2
decimals and an accuracy of 0.05. "The straight bench" is `bar,volts` with the rows `0,0.5`,
`2.5,1.5`, `5,2.5`, `7.5,3.5` and `10,4.5`.

1. **A bad last row passes as "ok", with no scatter.** Add a meter's stand-in, `12.5,9999`, to the
   straight bench. Count 3413 then reads 9.54 bar for 9.17, and count 4094 reads 10.00 where it was a
   fault. The only sign is the sheet's note that the range is cut. Or cut the file short, so that it
   ends `10,4.`: count 3072 reads 8.60 for 8.13, with no sign at all. Should a sudden change of slope
   be warned of?
2. **A bent sensor with few rows passes as "ok", with no GAP line.** Take a Pt200 under a 1,000 ohm
   pull-up to 5 V, with 1 decimal, 32 entries and an accuracy of 2. Measured at just 0 and 1000 degC, it
   reads 44 degC wrong near 518, and the sheet says 0.1. With 500 degC as well, it's 2.9 wrong. Should
   a bench of two values be named?
3. **An accuracy finer than one count passes as "ok".** At 8 bits, with the rows `0,0.5`, `50,2.51` and
   `100,4.52`, 8 entries and an accuracy of 0.01, the counts on either side of the 50 bar row read 49.75
   and 50.24. Should the sheet show the width of a count?
4. **Loosening an accuracy can turn "ok" into a miss, and a miss isn't always narrow.** Take `degC,ohms`
   with `-20,183.76`, `-2,198.69`, `218.8,366.27` and `300,423.93`, a 220 ohm pull-up to 5 V, 14 bits,
   4 entries and `"range": [58.08, 68.15]`. An accuracy of 0.008 is met. 0.009 exits with 1: "off by up
   to 0.009294 ... needs 5 entries, and has 4". So does 0.007, which 4 entries can meet. That's 33% over,
   the worst that I saw, where NOTES.md says "narrowly". Is a wider search worth its time?
5. **A range can't start where the bench does.** On the straight bench, `[0, 8]` is refused, since the
   counts reach only 0.001221 bar. A gauge that was measured from 0 will often meet this. It's the open
   question in NOTES.md.
6. **A bad row far outside a range makes the channel miss.** Add `7.5,3.6` to the straight bench, and
   give it 8 entries and `[1, 4]`. It misses on a scatter of 0.125 at 7.5 bar. The ticket asks for this.
7. **A stray repeat at a bench's end is left out of the scatter.** Add `0,0.5` three times and `0,0.3`
   once to the straight bench. The stray row is 0.5 bar from the line through the others, but the
   scatter is 0.094, at a good row's line, and an accuracy of 0.11 is met.
8. **Old tables stay in the output, looking current.** Rename car-7.json to car-8.json and run again:
   car-7's three files are still there, and nothing says so.
