# Time on the Same Star

Radio dishes that are far apart can measure the Earth by recording the same distant source at the same
moment. `samestar` is for the staff who check such a session afterward. It reads the session's schedule
and each station's log, finds the seconds in which two dishes were really recording the source together,
and says why the rest were lost.

- A **station** is a site with one dish. It has a short name, such as `Ht`, and keeps a log of its
  turning, tracking, recording and faults.
- An **observation** is one item of the schedule: two or more stations are to record one source, from a
  given start and for so many seconds. A **session** is all the observations of one schedule.
- A **pair** is two stations that are scheduled for some of the same seconds of one observation. So an
  observation by Ho, Ht and Yg has the three pairs Ho/Ht, Ho/Yg and Ht/Yg.
- A pair's second is **usable** if, for all of it, both dishes tracked the observation's source and
  recorded with no fault. Otherwise it's **lost**, and is counted once, under one [cause](#causes).

## Running it
From the top of this project, build the program, and then give it a schedule and one log for each station:

    stet release -o out/samestar
    out/samestar example/schedule.csv example/*.log

That prints [example/report.txt](example/report.txt), which has each observation and then the totals.
The option `--summary` prints only the totals, and `--faults` adds [a table by fault](#faults) to them:

    out/samestar --summary example/schedule.csv example/*.log
    out/samestar --faults example/schedule.csv example/*.log

The program exits with 0 once it has printed a report, whatever was lost, with 1 for a mistake in a file,
and with 2 for a wrong command line, a file that can't be read or a report that can't be written. A closed
pipe ends it quietly with 141.

## Reading the report
The example's report begins with its first observation, and the first of that one's pairs:

    Observation 001: 0537-441 at 2027-01-05T17:00:00Z for 60 s
      Ho/Ht: 30 s usable, 30 s lost
        17:00:00-17:00:10  10 s  late at Ht
        17:00:10-17:00:20  10 s  fault at Ho (also late at Ht)
        17:00:20-17:00:30  10 s  fault at Ho
        17:00:30-17:01:00  30 s  usable

Ht reached the source 20 s late, and Ho had a fault for 20 s, but the two overlapped, so the pair lost
30 s. If both stations lose a second for different reasons, the report shows both, and only the one
that's shown first is counted.

The report ends with these totals:

    Seconds that stations lost by arriving late
      station  observation  late  carried over  from  began at
      Ht       001            20             0
      Ht       002             5            20  001   001
      Ht       003             0            10  002   001

    Pairs with nothing usable
      cause          observation  pairs
      not recording  003          Ho/Ht Ho/Yg

    Seconds by pair
      pair   scheduled  usable  share  lost  fault  carried over  late  not recording
      Ho/Ht        180      65  36.1%   115     20            30    15             50
      Ho/Yg        180     100  55.5%    80     20             0     0             60
      Ht/Yg        220     165  75.0%    55      0            30    25              0

    Seconds that pairs lost, by station
      station         lost  fault  carried over  late  not recording
      Ho               140     30             0     0            110
      Ht                90      0            50    40              0
      both of a pair    20     10            10     0              0

    Losses by cause
      cause          seconds  pairs lost  pairs cut short
      fault               40           0                2
      carried over        60           0                3
      late                40           0                1
      not recording      110           2                0

    Pairs: 10 scheduled, 2 complete, 6 cut short, 2 lost
    Seconds: 580 scheduled, 330 usable (56.8%), 250 lost

**Start with the last two lines,** which sum up the session. They count a pair once in each of its
observations, so three observations by three stations and one by two make 10 pairs. A pair is *complete*
if it lost nothing, *lost* if it has no usable second, and otherwise *cut short*. The seconds are those of
pairs, so a minute of three stations is 180 s. Shares are rounded down, so 100.0% means that nothing was
lost.

The tables above those lines say where the time went:

- **Seconds that stations lost by arriving late** has a row for each late arrival, and is the only table
  that counts a station's own seconds and not its pairs'. Ht was 25 s late for 002. Of those, 20 s were
  [carried over](#delays) *from* 001, and 5 s were new. The delay went on into 003, but *began at* 001.
- **Pairs with nothing usable** names the lost pairs. Ho didn't record 003, which cost both its pairs.
- **Seconds by pair** adds up all the observations that two stations share. The usable and lost seconds
  add up to those scheduled, and the columns after "lost" divide that number by cause.
- **Seconds that pairs lost, by station** says whose loss each second was. A second that both stations
  lost is only in the row "both of a pair", so the rows add up to the 250 s that were lost.
- **Losses by cause** gives the seconds of each cause. It counts each pair that was lost or cut short
  under the one cause that cost it the most.

A table with no rows is left out, and the last three leave out any cause that cost no pair anything.

## The files
Every file has to be UTF-8.

The **schedule** is CSV or VEX. It gives each station a *part* of an observation: `10-60` runs from
10 s after the start until 60 s after it. Both numbers are whole, the first at least 0 and the second
greater.

- An observation lasts from its start to its latest part's end. If any part is shorter than that, the
  report has a line like `Parts: Ho 0-40, Ht 0-60, Yg 10-60` under its heading.
- A pair is scheduled for the seconds that its two parts share. Two stations that share none aren't a
  pair, and an observation needs at least one pair.
- A station is booked from the observation's start to the end of its own part. Its next observation
  may start then, while the others carry on, but no sooner.

In **CSV**, `seconds` has one part for all stations, or one for each in the row's order, and `40` means
`0-40`. Rows and columns may be in any order, and other columns are ignored. A row of empty cells, such
as `,,,,`, is a blank line. A `#` starts no comment, so a row that begins with one still counts.

    observation,source,start,seconds,stations
    001,0537-441,2027-01-05T17:00:00Z,10-60 60 40,Yg Ht Ho
    002,OJ287,2027-01-05T17:02:00Z,30,Ht Yg

A schedule whose first non-blank text is `VEX_rev` is **VEX**, whatever its name. No text may come
before that, not even a comment. This one says the same as the CSV above, and gives the same report:

    VEX_rev = 1.5;
    $SCHED;
    scan 001;
      start = 2027y005d17h00m00s; mode = SX; source = 0537-441;
      station = Yg : 10 sec : 60 sec : 0 ft : 1A : &n : 1;  * slow to turn
      station = Ht :  0 sec : 60 sec;
      station = Ho :  0 sec : 40 sec;
    endscan;
    scan 002;
      start = 2027y005d17h02m00s; source = OJ287;
      station = Ht : 0 sec : 30 sec; station = Yg : 0 sec : 30 sec;
    endscan;

Only its one `$SCHED;` block is read, up to the next line that begins with `$`. Statements end with `;`
and may share or span lines, and `*` starts a comment. A scan holds, in any order, one `start` (in UTC,
by day of the year), one `source` and each `station` with its part. A station's further fields are
ignored, as are a scan's `mode`, `intent` and `data_transfer`. Anything else in the block is refused,
with the line where the statement begins, or the `scan` line for a mistake of the whole scan.

Each station has one **log**. It begins with a line like `station Ht`, and then has an entry on each
line, in order of time, such as `2027-01-05T17:00:20Z track 0537-441`. A line that starts with `#` is
a comment.

| Entry | From then on |
|-|-|
| `turn SOURCE` | the dish is turning to that source |
| `track SOURCE` | it's tracking that source |
| `idle` | it's stopped or stowed |
| `record on`, `record off` | the recorder is running, or isn't |
| `fault NAME …`, `clear NAME …` | that fault is open, or is over. Any words may follow |
| `note …` | nothing changes |

Times are RFC 3339, with `Z` or an offset such as `+02:00`, and a log's may have fractions. The
report is in UTC. A dish starts idle, not recording and with no fault. **A log covers only the time
from its first entry to its last,** so end it with a `note` if the last real entry is too early.

- **Between two entries a dish's state is unchanged,** however long the silence. If the logger died while
  the dish was recording, it counts as recording until an entry says otherwise.
- **One `clear` ends a fault,** however often it was logged, so two troubles need two names. After
  `fault receiver warm` and `fault receiver unlocked`, `clear receiver warm` ends both.

## Causes
A second is usable if, for all of it, both dishes tracked the observation's source and recorded with
no fault. Otherwise it's counted once, under the first of these that applies to either station.
A dish has *arrived* once it has tracked the source for a whole second of the observation.

In these rules and those for [delays](#delays), an observation's start, end and seconds are always those
of **the station's own part**. The table of late arrivals counts the whole part, even seconds that no
partner shares.

| Cause | The dish |
|-|-|
| no log | has no log for that second |
| fault | had an open fault |
| idle | was stopped |
| off source | was aimed at the wrong source, or had left the right one after arriving |
| carried over | was late, because of a delay from its previous observation |
| late | hadn't arrived yet: it was turning to the source, or was still busy with an earlier one |
| not recording | was on the source, with its recorder off |

## Faults
`--faults`, with or without `--summary`, prints one more table after "Losses by cause". This one is from
a session of three stations that had three faults:

    Seconds that pairs lost, by fault
      station  fault     seconds
      Ht       wind           40
      Ho       receiver       12
      Yg       wind            6

- There's a row for each station and exact name of a fault, however often it was opened. Rows go from
  most seconds to fewest, and then by station and by fault. A row of 0 is left out, as is an empty table.
- The seconds are those of pairs, so 20 s of wind at a dish with two partners is 40.
- Only seconds lost under the cause "fault" count. `fault at Ho (also late at Ht)` does, and
  `no log at Ht (also fault at Ho)` doesn't.
- A fault spoils any second that it's stamped in or open for part of. One that's never cleared lasts
  until the log ends.
- **If several faults spoil a pair's second,** at one station or at both, only the one that was opened
  first is charged. So the rows add up to the seconds of "fault" in "Losses by cause".
- **That can hide a fault.** If Ho has `wind` throughout, and its only partner opens `receiver` a second
  later, `receiver` has no row. Yet those seconds would have been lost without the wind too.

## Delays
A delay **carries over** when a dish is late for one observation, stays on it past its scheduled end,
and is then late for its next. It's over once the dish catches up, stands idle for long, goes off source
or has no log after that end. To stay on an observation is to be aimed at its source in its last second,
and to keep turning to it or tracking it. To catch up is to track the next one's source for a whole
second, and if both are of one source, arriving for the first counts.

The dish passes on the time that it stayed, but no more than it was late by, and those seconds run by
the clock from the next observation's start. In the example, Ht is 20 s late for 001 and stays 20 s
longer, so of its 25 s of lateness for 002, the first 20 are carried over. The report traces each chain
of delays to the observation where it began.

- **Lateness runs past an observation's end.** If a dish is still late in the last second, the count
  goes on while it keeps turning to that source, or is busy with an earlier one that it hadn't got past.
  So one that arrives 60 s after a 20 s observation starts can pass on 60 s. The report's columns count
  only scheduled seconds.
- **A delay passes through an observation that it swallows.** If the last second was itself carried
  over, even behind a fault, the dish stays on that observation while it keeps aiming at its source, or
  at earlier ones that it hadn't got past.
- **A brief halt is passed over.** One that makes at most **5 s** in a row idle, counting a part of a
  second as a whole one, ends no delay, stay or count of lateness, and adds to none. If it covers an
  observation's last second, the second before the halt stands in. Its own seconds are still lost to
  "idle".
- **A long gap ends a delay.** Nothing carries over if more than **600 s** lie between the end of a
  station's observation and the start of its next.

## Slips
Five rules keep a slip in a file from silently changing the report. A refusal gives the file and line,
and no report is printed.

1. **A torn log line,** such as `… note rebo2027-01-05T17:00:20Z record off`. An entry is refused if it
   holds another time, even one joined to the word before it, and the next word is `turn`, `track`,
   `idle`, `record`, `fault`, `clear` or `note`. Other times in its free words are allowed. Comments
   aren't checked, so an entry can be commented out.

   It misses an entry that's written after a torn comment, and one whose own time or first word is damaged.
2. **Punctuation after a fault's name,** as in `fault wind, gusting`. In `fault` and `clear`, any run of
   `,`, `;`, `:` or `.` at a name's end isn't part of it, and a name with nothing else is refused.

   Otherwise names are compared exactly, so `clear wind` leaves `Wind`, `wind!` and `wind,gusting` open.
3. **A scan outside `$SCHED`,** as after a stray `$ second half` or `$SHED;`. Outside the block, a line is
   refused if it has `scan NAME;` at its start or after a `;`, with any spacing, unless that's in a
   comment. Other text there is ignored.

   It misses a `scan NAME;` that's misspelled, is split over lines, lacks its `;`, or follows other text
   on its line with no `;` between them.
4. **Two stray quotes in CSV,** such as ditto marks, which make one cell of the rows between them. Any
   cell that has both a comma and a line break of any kind is refused, in the header too, with the line
   where its row begins. That includes an honest note, which may have commas or line breaks but not both.

   It misses quotes that enclose no comma, or two rows that have lost the line break between them too.
5. **A missing `;` before a VEX station.** A scan's statement is refused, with the line where it begins,
   if it has a second `=`, or if its ignored text has `station` as a word, with only a space, a line's
   edge, `:`, `=` or `;` on each side. That text is the value of `mode`, `intent` or `data_transfer`, and a
   station's further fields, but not a comment.

   It misses a station that lacks its `=`, if the word is also misspelled or joined to another, as in
   `Station Yg` or `stationYg`.

## What's proved, and what's tested
A rule that's *proved* has been checked by Stet's prover for every input. One that's only *tested* has
been tried on examples and on made-up sessions.

In short, the counting is proved: which seconds are usable, which cause a station lost each other second
to, and that each of a pair's scheduled seconds is counted once. Reading the files' words and times, and
laying out the report, are only tested. The lists below give the details.

The proofs start from the schedule's rows or scans and the logs' lines, and end at the numbers that are
handed over to be printed. They cover the runs that finish. Two links between proved steps are only
tested: passing the schedule, the logs and their faults on to be counted, and passing the sorted rows by
fault on to be printed. Each rule in these lists is proved, unless it's said to be only tested.

**Logs**
- No line is skipped: apart from blank lines and comments, one names the station, and each of the
  others becomes an entry. Lines end at LF or CR LF. Refusing other line breaks is only tested, and so
  are refusing a torn line, reading a line's time and words, and placing a leap second.
- The name that's read for a `fault` or a `clear` is the word after it, without the `,`, `;`, `:` and `.`
  at its end, and is never empty. That adding those leaves the whole report the same is only tested.
- A dish's state in each second is the one that its log's entries give it. It counts as observing just
  when they show it tracking the source and recording without a fault for all of that second, and
  never before the first entry or after the last.
- Each log is kept under the station that it names, and each station is judged by its own. One with no
  log observes nothing.

**The schedule**
- Each row or scan that was read becomes just one observation, and they're in order of their starts.
- No station is booked for two observations at once or listed twice in one. A schedule is only refused
  for a double booking if it really has one.
- Each station keeps the part that was read for it, and an observation ends when its latest part does.
- Every observation has a pair, and none that has one is refused for lacking it.
- Reading the text of CSV and VEX is only tested, as is getting the same report from both. So are the
  checks for [slips](#slips) that would hide a row, a scan or a station.

**Pairs**
- Every two stations whose parts share a second are worked out as a pair exactly once, and no others are.
- A pair's usable and lost seconds are exactly those that its two parts share, each counted once. The
  usable ones are those in which both dishes were observing the observation's source.
- Each second that a pair lost is counted under just one cause, which one of its stations had, even if
  both lost it. That two stations' causes rank as in the table of causes is only tested.

**Causes**
- Each second of its part that a station lost has the cause that [the table of causes](#causes) gives it.
  NOTES.md says which earlier sources make a dish late and not off source.
- A delay carries over when [the rules for delays](#delays) say so, and only then.
- No more seconds carry over than the previous observation lost to lateness or a fault, plus those
  after its end in which the dish had yet to reach its source and was still on its way.
- None do if the dish wasn't aimed at that source in the last second, or the one that stands in for it,
  unless that second was itself carried over. Nor do any after a gap of more than 600 s, or once the
  dish has caught up, strayed, had no log or stood idle for more than 5 s since that observation ended.
- The observation that a delay came from is the station's previous one. Where a chain of delays began
  is only tested.

**Totals**
- The scheduled seconds, in all and in each pair's row, are the schedule's. A row's usable seconds are
  those of them that both its dishes observed, and the rest are lost.
- The rows by pair add up to the totals. The rows by station, with "both of a pair", add up to the
  seconds lost. Both hold for each cause too.
- Which station's row and which cause's column a lost second is added to is only tested. So are the
  counts of complete, cut short and lost pairs, the shares, and the lists of late arrivals and of lost
  pairs.

**Faults**
- A fault is only charged with seconds that it spoiled at its own station.
- Each second that a pair lost under "fault" is charged once, and no other second is. It goes to the
  fault that was opened first, of those that spoiled it at either station.
- The rows add up to the session's seconds of "fault". They go from most seconds to fewest, and then by
  station and by fault. No row is repeated or has 0 seconds.
- That `--faults` changes nothing else in the report is only tested.

**The tests** alone check that good files are accepted, and that every observation and table is printed
correctly. They compare the whole report, apart from its spacing, with that of a slow model that works
out each second on its own. Their made-up sessions have up to six stations, uneven parts, observations
at once, overlapping faults and missing logs. Each is run from both CSV and VEX, with and without
`--faults`, and again with punctuation after its faults' names. The spacing, the exit codes and the
messages for bad input are tested by examples.

**At run time,** indexes and sums that the compiler hasn't proved safe are checked, and one that failed
would stop the program. So would a second lost under "fault" for which no fault was found.

## Time and memory
These figures are for a month in which 30 stations make a 30 s observation every minute, which is
19 million pairs. They were measured on a machine with four cores, with the report thrown away, and vary
by a few seconds from run to run. The memory is about the same with `--summary` as without.

| The session | Other options | With `--summary` | The whole report | Memory |
|-|-|-|-|-|
| One dish is sometimes late. The schedule is CSV or VEX | none | 5 s | 5 s | 0.5 GB |
| No dish records, so every pair is lost | none | 5 s | 8 s | 1.7 GB |
| Every dish carries a 10 s delay through the whole month | none | 7 s | 12 s | 1.3 GB |
| Every dish carries a delay that loses every pair | none | 8 s | 11 s | 2.3 GB |
| Every dish has a new fault in each observation, and clears none | `--faults` | 7 s | 9 s | 1.7 GB |
| Every dish has a new fault in each observation, and clears it 10 s later | `--faults` | 18 s | 26 s | 1.2 GB |
