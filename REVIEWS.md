# Reviews

## 2027-01-08, of 5b37c67, after `--faults`
**No bug found.**

### What was tried
- The 23 given cases, which all match.
- 10,000 made-up sessions, against a second-by-second model that was written for this review, after
  reading the code. They had uneven parts, fractions, offsets, a new year, halts, gaps around 600 s,
  chains of delays, missing logs, and faults that overlap, tie, repeat and reopen. Every table of the
  totals matched. VEX and CSV gave the same report, and `--faults` added only its table.
- 30,000 copies of those files, each damaged or cut short. None caused a panic.
- By hand: byte order marks, CR LF and lone CR, wide and keyword-like names, keywords in notes, a file
  given twice or joined to another, empty logs, links, pipes, a full disk, a leap second, and the years 0
  and 9999.
- Large inputs: a month of VEX on one line, 1,000 stations, 500,000 observations with a stuck dish,
  faults that flap ten times a second, and a log whose clock has frozen. Each took under 7 s. A month of
  30 stations, with a new fault at every dish in each observation, took 14 s if none was cleared and
  29 s if each was, with `--faults` and the whole report. README.md says 10 to 15 s.

### For the owner to decide
Each of these follows the written rules, but could mislead staff. All exit with 0 and no warning.

1. **A fault that's hidden by an older one isn't in the table** (NOTES.md's open question). In a 60 s
   observation of Ho and Ht, Ho has `wind` throughout, and Ht has `receiver` for all but the first second.
   The report shows 59 s of "fault at both", but the table's only row is `Ho wind 60`. Staff wouldn't
   learn from it that the receiver needs mending.
2. **A chain of delays runs through a long stow.** Ht is 1 s late for observation 1, and carries that
   second into 2. It then stands idle for 59 s, takes 40 s to turn, and stays on 2 for 40 s too long.
   Observation 3's 40 carried-over seconds "began at" 1, though a long halt ends a delay. Should it
   start a new chain too?
3. **A fault that's logged again with a comma is another fault.** After `fault wind` at 17:00:01,
   `fault wind, gusting` at 17:00:02 and `clear wind` at 17:00:10, `wind,` stays open until the log ends.
   The pair loses 59 s of 60, and not 9. Nothing points out a fault that's never cleared.
4. **Part of a schedule can go unread.**
   - A stray line such as `$ second half` between two VEX scans ends `$SCHED`, so the later scans vanish.
   - So does Yg in `mode=SX` followed by `station Yg:0 sec:60 sec;`, which lack a `;` and a `=`.
   - Ditto marks (`"`) in two rows of a last CSV column swallow the second row if its start is mistyped
     too, as `2027-01-05T17:02:00`. Two stray quotes also do if that row is a cell short.
5. **Silence inside a log counts as observing.** A log with `track A` and `record on` on January 4, and
   then only `note rebooted` on January 9, makes an observation of A on January 5 100.0% usable.
6. **A fault within a leap second costs the next one.** One from 23:59:60.2 to 23:59:60.5 loses
   00:00:00, and is charged with it, though it was over by then.
