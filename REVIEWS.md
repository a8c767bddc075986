# Reviews

## 2027-01-08, of 5b37c67, after `--faults`
**No bug found.**

### What was tried
- The 23 given cases, which all match.
- 10,000 made-up sessions, against a second-by-second model that was written for this review, after
  reading the code. They had uneven parts, fractions, offsets, a new year, halts, gaps around 600 s,
  chains of delays, missing logs, and faults that overlap, tie, repeat and reopen. Every table of the
  totals matched. VEX and CSV gave the same report, and `--faults` added only its table.
- 30,000 copies of those files, each damaged or cut short. None caused a panic.
- By hand: byte order marks, CR LF and lone CR, wide and keyword-like names, keywords in notes, a file
  given twice or joined to another, empty logs, links, pipes, a full disk, a leap second, and the years 0
  and 9999.
- Large inputs: a month of VEX on one line, 1,000 stations, 500,000 observations with a stuck dish,
  faults that flap ten times a second, and a log whose clock has frozen. Each took under 7 s. A month of
  30 stations, with a new fault at every dish in each observation, took 14 s if none was cleared and
  29 s if each was, with `--faults` and the whole report. README.md says 10 to 15 s.

### For the owner to decide
Each of these follows the written rules, but could mislead staff. All exit with 0 and no warning.

1. **A fault that's hidden by an older one isn't in the table** (NOTES.md's open question). In a 60 s
   observation of Ho and Ht, Ho has `wind` throughout, and Ht has `receiver` for all but the first second.
   The report shows 59 s of "fault at both", but the table's only row is `Ho wind 60`. Staff wouldn't
   learn from it that the receiver needs mending.
2. **A chain of delays runs through a long stow.** Ht is 1 s late for observation 1, and carries that
   second into 2. It then stands idle for 59 s, takes 40 s to turn, and stays on 2 for 40 s too long.
   Observation 3's 40 carried-over seconds "began at" 1, though a long halt ends a delay. Should it
   start a new chain too?
3. **A fault that's logged again with a comma is another fault.** After `fault wind` at 17:00:01,
   `fault wind, gusting` at 17:00:02 and `clear wind` at 17:00:10, `wind,` stays open until the log ends.
   The pair loses 59 s of 60, and not 9. Nothing points out a fault that's never cleared.
4. **Part of a schedule can go unread.**
   - A stray line such as `$ second half` between two VEX scans ends `$SCHED`, so the later scans vanish.
   - So does Yg in `mode=SX` followed by `station Yg:0 sec:60 sec;`, which lack a `;` and a `=`.
   - Ditto marks (`"`) in two rows of a last CSV column swallow the second row if its start is mistyped
     too, as `2027-01-05T17:02:00`. Two stray quotes also do if that row is a cell short.
5. **Silence inside a log counts as observing.** A log with `track A` and `record on` on January 4, and
   then only `note rebooted` on January 9, makes an observation of A on January 5 100.0% usable.
6. **A fault within a leap second costs the next one.** One from 23:59:60.2 to 23:59:60.5 loses
   00:00:00, and is charged with it, though it was over by then.

## 2027-01-08, of 311e549, where the review above didn't look
**No bug found.**

### What was tried
- 5,000 made-up sessions, against builds from before the last three tickets. Each gave the report that
  it did before `--faults`. The 2,444 with one length for each observation also gave the one from before
  parts, and the usable and lost seconds from before the new rules for delays.
- The same sessions with rows and logs shuffled, stations renamed, `--summary`, entries that only repeat
  the state, and times moved across 1970, a leap day, 2038, 2100 and 2262. Nothing changed that
  shouldn't. The table by station matched the printed stretches, and "began at" held along each chain.
- CSV: UTF-16, `;` for commas, inch marks, NULs, odd offsets, huge parts, and a spreadsheet's 16,384
  columns and million empty rows. VEX: literal blocks, split headings and a scan named `endscan`.
- The command line: options repeated or among the files, `--`, files in the wrong order, the report as
  input, a file's name that isn't UTF-8, closed outputs, another time zone, and 300 logs with a limit of
  32 open files.
- Large inputs: a dish that recovers after 200,000 observations, 400,000 faults open at once and then
  cleared, and 15 dishes that lose their source every 8 s for a day. Each took under 3 s.

### For the owner to decide
The written rules allow each of these. All but the last exit with 0 and no warning. Unless it says
otherwise, Ho and Ht observe A for 60 s from 17:00:00.

1. **A torn line in a log can hide the next entry.** If a logger dies partway through a `note`, and
   carries on in the same file, it leaves a line like
   `2027-01-05T17:00:10Z note rebo2027-01-05T17:00:20Z record off`. That's all one note, so the pair has
   60 s usable, and not 20.
2. **Two troubles under one name end at the first `clear`.** After `fault receiver warm` at 17:00:10,
   `fault receiver unlocked` at 17:00:15 and `clear receiver warm` at 17:00:20, the last 40 s are usable.
   If `clear receiver unlocked` is logged later, the whole log is refused.
3. **A late dish that skips an observation to catch up is "off source".** B follows at 17:01:10 for 30 s,
   and C at 17:02:00. Ht is 20 s late for A, stays until 17:01:20, and turns straight to C. B has 10 s
   carried over and 20 s off source, so its lost pair is listed under "off source", and not the delay.
4. **A schedule can say other than was meant.**
   - A CSV row that's commented out as in a log, `#2,A,2027-01-05T17:02:00Z,60,Ho Ht`, still counts, as
     the observation `#2`.
   - If `seconds` is the last column, a file that's cut short in `60` has an observation of 6 s.
   - Ditto marks (`"`) in two rows of a last column swallow the second row if a lone CR parts them.
     That's another of the double mistakes that README.md warns of.
5. **Two likely VEX files are refused, with 1.** One has `PI_name = Müller;` in Latin-1 in `$EXPER`, a
   block that isn't read, and README.md doesn't say that files have to be UTF-8. The other has a `*`
   comment above `VEX_rev`, and is told "the header has no column 'observation'".
