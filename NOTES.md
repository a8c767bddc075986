# Notes

## Open questions
1. **Is a second usable if both dishes recorded the same source, but not the scheduled one?** SPEC.md
   says "only when both dishes were tracking the same source". We count it as lost, since the
   scheduled observation didn't get it. Nor is time outside an observation's schedule ever counted.
2. **Which file formats do the stations use?** SPEC.md names none, so the program has its own two.
   VEX or sked schedules and Field System logs have to be converted first.
3. **When has a late arrival "carried over"?** We say so only when a dish was late for one
   observation, stayed on it past its scheduled end, and was then late for its next. A dish that gives
   up on time and is late again has two separate late arrivals. So a dish that's stuck on one source
   through several observations carries its delay into the next one only. After that it's just "late",
   since it never aimed at the observations in between. So is a dish that follows the whole schedule,
   but more than an observation's length behind. Should those count as carried over too?
4. **Whose cause counts when both stations lose a second for different reasons?** The one that comes
   first in a fixed order of causes. The report still shows both.
5. **Should a long gap end a delay?** It doesn't. A dish that's 3 s late, is left tracking that source
   for an hour, and is then 2 s late for its next observation has those 2 s carried over. Ending it
   would take a limit on the gap, or each dish's turning times.
6. **Has a dish arrived if it reached the source early, and left it by the first second's end?** We say
   no, so it's "late" until it's back, and can pass that on. It could be "off source" instead.
7. **Should a brief halt end a delay?** Any `idle` does. So a station that always logs `idle` just before
   `turn` never has a delay carried over.
8. **Does a schedule's length count a leap second?** We say no, so 60 s from 23:59:30 ends at 00:00:30.
   A dish that stops after 60 real seconds loses the last one.

## Rules that must always hold
1. A second is usable only when both dishes were tracking the observation's source and recording,
   with no fault, for the whole of that second. Every such scheduled second is usable.
2. Usable and lost seconds add up to the scheduled seconds, for every pair and in every total.
3. A second that both stations lost is counted once, under one cause.
4. Time that a station's log doesn't cover is never usable.
5. A delay is only called carried over if the dish really was late for its previous observation, and
   no more carries over than it was late by.
6. A schedule or a log that can't be understood is refused, with its file and line. No line is
   skipped, and nothing is guessed.

## Other rules
- A `turn`, `idle`, `record off` or `fault` spoils the second that it's stamped in, even if it's undone
  at the same time.
- Standing idle or aiming at a wrong source for any part of a second counts for all of it, and so ends
  a delay.
- Names are single words, and are compared exactly, so `Ht` and `HT` differ.
- All of an observation's stations are scheduled for the same seconds, which start on a whole second.
- Observations that start together are reported in the order of their rows.
- A scheduled station with no log gets a warning, and its pairs are lost to "no log".
- These are refused: a log of a station that isn't scheduled, a second log of one station, an entry
  that's earlier than the one before it, and clearing a fault that isn't open.
- So is a log with a lone CR, or any other line break but LF or CR LF, inside a line, even a comment.
- So are a schedule with no observations, two observations with one name, an observation with fewer
  than two stations or with one listed twice, and a station that's in two observations at once.
- So is a quoted cell that has swallowed a row, as two ditto marks would: one with a line break, five or
  more commas, and a time that stands alone among them. Other cells may have several lines.
- One `clear` ends a fault, however many times it was logged.
- An earlier source keeps a dish "late", and not "off source", only if it's that of its previous
  observation, or of one before that which the dish hadn't got past by the previous one's end.
- A dish is late by the number of an observation's own seconds in which it was late. Time with no log,
  idle or off source doesn't count, and nor does time after the observation's end.
- Lateness during a fault counts as the fault, but the delay can still carry over.
- If two causes cost a pair equally, it's counted under the one that's first in README.md's table.
- Shares are rounded down, so 100.0% means that nothing was lost.
- A dish only stayed on an observation if it was already aimed at its source in its last second.
- If two observations in a row are of one source, a dish that arrived for the first has caught up.
- A leap second is never counted. Its entries keep their order, and take effect as the next second
  starts, which they can spoil like those that are stamped in it. A start in it moves to the next too.
