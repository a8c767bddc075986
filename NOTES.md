# Notes

## Open questions
None.

## Rules that must always hold
1. A scheduled second is usable just when both dishes' logs cover it, and show them tracking the
   observation's source and recording, with no fault, for the whole of it.
2. A pair's usable and lost seconds are exactly those that both its stations were scheduled for. Each is
   counted once, in every total too, and a lost one has one cause, even if both stations lost it.
3. A delay is only called carried over if the dish really was late for its previous observation, and
   no more carries over than it was late by. Time with no log, idle or off source is never passed on.
4. Each second that a pair lost under the cause "fault" is charged to just one fault, which spoiled it at
   that fault's own station. No other second is charged.
5. No line that says anything is skipped, and nothing is guessed. A schedule or a log is refused with its
   file and line, and no report is printed, if it can't be understood or has one of these slips:
   - a log's entry that holds another time, and then the first word of an event
   - a `scan NAME;` outside the `$SCHED` block
   - a CSV cell with both a comma and a line break
   - the word `station` in a scan's ignored text
6. A VEX schedule and a CSV one that say the same give the same report.
7. `--faults` adds the table by fault, and changes nothing else in the report.
8. Adding `,`, `;`, `:` or `.` to the end of a fault's name never changes the report.

## Other rules
These add to those in SPEC.md and README.md.

### All files
- Sked schedules and Field System logs aren't read, and have to be converted first.
- The name of a station, a source or an observation is a single word. It's compared exactly, so `Ht` and
  `HT` differ, and it keeps any punctuation at its end.
- A line break of any kind is an LF, a CR, a vertical tab, a form feed, U+0085, U+2028 or U+2029. Only
  LF counts toward a line's number. A log or a `$SCHED` block is refused if it has any break but LF or
  CR LF inside a line, even a comment.
- A leap second is never counted, so 60 s from 23:59:30 ends at 00:00:30, and a start in it moves to the
  next second. Its entries keep their order, and take effect as the next second starts, which they can
  spoil like those that are stamped in it.

### The schedule
- An observation starts on a whole second. Those that start together are reported in the file's order.
- A schedule is refused if it has no observations, two with one name, or one that lists a station twice.
- In CSV, a cell with only spaces is empty. A blank row may have any number of cells, and may be above
  the header.

### VEX
- `VEX_rev` and `$SCHED` are whole words, which end at a space, `;`, `=` or `*`. So a CSV schedule that
  begins `VEX_revision,` or `VEX_rev,` is still CSV. VEX's keywords are compared exactly.
- These are refused: an empty statement (`;;`), a source with a `:`, `60sec` or `60.0 sec`, and a start
  with a fraction or with other widths than `2027y005d17h00m00s`. Quotes protect no `;` or `*`.
- A scan's second `start` or `source` is refused at its own line. A missing one, a missing `endscan` or
  a station listed twice is refused at the `scan` line, and a missing or empty `$SCHED` block at line 1.
- A missing or second `$SCHED` block is reported ahead of any scan outside the block, and such a scan
  ahead of an empty block. Text with an `=`, such as `scan =2;`, isn't a scan.
- In looking for a stray scan or a hidden `station`, any Unicode space is a space, even a no-break one.
  A comment's start is the line's edge.

### Logs
- A scheduled station with no log gets a warning, and its pairs are lost to "no log".
- These are refused: a log of a station that isn't scheduled, a second log of one station, an entry
  that's earlier than the one before it, and clearing a fault that isn't open.
- A time only marks an entry as torn if an entry could begin with it, and it ends its word. So one with
  a comma after it, with no zone, or with a space for its `T` doesn't.
- A `turn`, `idle` or `record off` spoils the second that it's stamped in, even if it's undone at the
  same time. Standing idle or aiming at a wrong source for any part of a second counts for all of it.

### Lateness and delays
- A dish that reached the source early, and left it by the first second's end, is "late" until it's back,
  and can pass that on.
- An earlier source keeps a dish "late", and not "off source", only if it's that of its previous
  observation, however long ago, or of one before that which the dish hadn't got past by the previous
  one's end. It had got past them all unless it was aimed at one of them, and not its own source, in that
  last second.
- A dish is late by the number of an observation's own seconds in which it was late, even those that are
  lost to a fault, so a delay that a fault hides can still carry over. Once a count that runs past the
  observation's end has stopped, it never starts again.
- A station with no partner in an observation can still be late there, and pass that on.
- A chain of delays goes on through an observation whose carried-over seconds were all hidden by a
  fault or a brief halt.

### Brief halts
- A halt's length counts its idle seconds even during a fault.
- If the second that stands in for an observation's last is before its start, it counts as late if the
  dish was on its way, and as carried over if any delay reached the start. So a delay can come "from" an
  observation that was all lost to "idle".
- A brief halt doesn't excuse a move in the same second. A dish that aims at a wrong source for part of
  an idle second has strayed, which ends its delay, though the second is lost to "idle". One that turns
  to its next source in such a second has ended its stay and its count of lateness.

### Totals and faults
- If two causes cost a pair equally, it's counted under the one that's first in README.md's table.
- Which fault was opened first goes by the logs' times, with their fractions. Logging an open fault again
  doesn't make it newer, but opening it after a `clear` does. A tie goes to the earlier line of one log,
  and between two stations to the one that's first in the pair's name.
