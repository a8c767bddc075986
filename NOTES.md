# Notes

## Open questions
None.

## Rules that must always hold
1. A second is usable only when both dishes were tracking the observation's source and recording,
   with no fault, for the whole of that second. Every such scheduled second is usable.
2. A pair's usable and lost seconds are exactly those that both its stations were scheduled for, each
   counted once, in every total too.
3. A second that both stations lost is counted once, under one cause.
4. Time that a station's log doesn't cover is never usable.
5. A delay is only called carried over if the dish really was late for its previous observation, and
   no more carries over than it was late by. Time with no log, idle or off source is never passed on.
6. A schedule or a log that can't be understood is refused, with its file and line. No line that
   says anything is skipped, and nothing is guessed.
7. A VEX schedule and a CSV one that say the same give the same report.
8. A CSV schedule with one length for each observation gives the report that it did before parts.
9. A fault is only charged with seconds that it spoiled at its own station.
10. Each second that a pair lost under the cause "fault" is charged to just one fault, and no other is.
11. Apart from the table by fault, the report is the same with `--faults` as without.
12. A file with one of these slips is refused with its line, and no report is printed:
    - a log's entry that holds another time, and then the first word of an event
    - a `scan NAME;` outside the `$SCHED` block
    - a CSV cell with both a comma and a line break
    - the word `station` in a scan's ignored text
13. Adding `,`, `;`, `:` or `.` to the end of a fault's name never changes the report.

## Other rules
- A second in which both dishes recorded the same source, but not the scheduled one, is lost. Time
  outside a station's part is never in the report's columns.
- Only README.md's formats are read. Sked schedules and Field System logs have to be converted first.
- If both stations lose a second for different reasons, the cause that's first in README.md's table
  counts. The report still shows both.
- A dish that reached the source early, and left it by the first second's end, hasn't arrived. It's
  "late" until it's back, and can pass that on.
- A schedule's length doesn't count a leap second, so 60 s from 23:59:30 ends at 00:00:30.
- A schedule's row whose cells are all empty, however many, is a blank line, even above the header. A
  cell with only spaces is empty.
- A `turn`, `idle`, `record off` or `fault` spoils the second that it's stamped in, even if it's undone
  at the same time.
- Standing idle or aiming at a wrong source for any part of a second counts for all of it.
- A halt is brief if it makes at most 5 seconds in a row idle, even during a fault. It ends no delay,
  stay or count of lateness, and adds to none. A longer halt, straying or a missing log ends a delay.
- If a brief halt covers an observation's last second, the second before the halt stands in for it.
  If that's before the start, it counts as late if the dish was on its way, and as carried over if any
  delay reached the start. So a delay can come "from" an observation that was all lost to "idle".
- A brief halt doesn't excuse a move in the same second. A dish that aims at a wrong source for part of
  an idle second has strayed, which ends its delay, though the second is lost to "idle". One that turns
  to its next source in such a second has ended its stay and its count of lateness.
- Nothing carries over a gap of more than 600 s between a station's observations. A dish that's still on
  the earlier source after such a gap is "late", and not "off source".
- Names are single words, and are compared exactly, so `Ht` and `HT` differ. Only a fault's loses the
  punctuation at its end.
- An observation starts on a whole second, and each station has its own part of it. In the rules for
  causes and delays, an observation's start, end and seconds are those of the station's part.
- Two stations whose parts share no second aren't a pair. A station with no partner in an observation
  is still followed through its part, so it can be late there and pass that on.
- A station is booked from an observation's start, even if its part starts later, to its part's end.
- Observations that start together are reported in the order of their rows.
- A scheduled station with no log gets a warning, and its pairs are lost to "no log".
- These are refused: a log of a station that isn't scheduled, a second log of one station, an entry
  that's earlier than the one before it, and clearing a fault that isn't open.
- So is a log or a `$SCHED` block with a lone CR, or any other line break but LF or CR LF, inside a line,
  even a comment.
- So are a schedule with no observations, two observations with one name, an observation with no
  pair or with a station listed twice, and a station that's booked for two observations at once.
- A line break of any kind is an LF, a CR, a vertical tab, a form feed, U+0085, U+2028 or U+2029. Only
  LF counts toward a line's number.
- `VEX_rev` and `$SCHED` are whole words, which end at a space, `;`, `=` or `*`. So a CSV schedule that
  begins `VEX_revision,` or `VEX_rev,` is still CSV. VEX's keywords are compared exactly.
- In VEX these are refused too: an empty statement (`;;`), a source with a `:`, `60sec` or `60.0 sec`, and
  a start with a fraction or with other widths than `2027y005d17h00m00s`. Quotes protect no `;` or `*`.
- A scan's second `start` or `source` is refused at its own line. A missing one, a missing `endscan` or
  a station listed twice is refused at the `scan` line, and a missing or empty `$SCHED` block at line 1.
- A missing or second `$SCHED` block is reported ahead of any scan outside the block, and such a scan
  ahead of an empty block. Text with an `=`, such as `scan =2;`, isn't a scan.
- In looking for a stray scan or a hidden `station`, any Unicode space is a space, even a no-break one.
  A comment's start is the line's edge.
- A time only marks an entry as torn if an entry could begin with it, and it ends its word. So one with
  a comma after it, with no zone, or with a space for its `T` doesn't.
- Which fault was opened first goes by the logs' times, with their fractions. Logging an open fault again
  doesn't make it newer, but opening it after a `clear` does. A tie goes to the earlier line of one log,
  and between two stations to the one that's first in the pair's name.
- An earlier source keeps a dish "late", and not "off source", only if it's that of its previous
  observation, or of one before that which the dish hadn't got past by the previous one's end. It
  had got past them all unless it was aimed at one of them, and not its own source, in that last second.
- A dish is late by the number of an observation's own seconds in which it was late. If it's still late
  in the last one, the count goes on while it keeps turning to that source, or is busy with an earlier
  one that it hadn't got past. Anything else but a brief halt stops the count for good.
- Lateness during a fault counts as the fault, but the delay can still carry over.
- If two causes cost a pair equally, it's counted under the one that's first in README.md's table.
- Shares are rounded down, so 100.0% means that nothing was lost.
- A dish only stayed on an observation if it was already aimed at its source in its last second, or
  that second was carried over, even behind a fault. The stay lasts while it keeps aiming at that
  source, or at earlier ones that it hadn't got past.
- A chain of delays goes on through an observation whose carried-over seconds were all hidden by a
  fault or a brief halt.
- If two observations in a row are of one source, a dish that arrived for the first has caught up.
- A leap second is never counted. Its entries keep their order, and take effect as the next second
  starts, which they can spoil like those that are stamped in it. A start in it moves to the next too.
