# Time on the Same Star

`samestar` rebuilds a radio astronomy session from its schedule and its stations' logs. For every
observation it finds the seconds in which each pair of dishes was really recording the source
together, and says why the rest were lost.

    stet release -o out/samestar
    out/samestar example/schedule.csv example/*.log
    out/samestar --summary example/schedule.csv example/*.log

The first run prints [example/report.txt](example/report.txt), which has each observation and then
the totals. `--summary` prints only the totals. Here is one pair of one observation:

    Observation 001: 0537-441 at 2027-01-05T17:00:00Z for 60 s
      Ho/Ht: 30 s usable, 30 s lost
        17:00:00-17:00:10  10 s  late at Ht
        17:00:10-17:00:20  10 s  fault at Ho (also late at Ht)
        17:00:20-17:00:30  10 s  fault at Ho
        17:00:30-17:01:00  30 s  usable

It exits with 0 once it has printed a report, whatever was lost, with 1 for a mistake in a file, and
with 2 for a wrong command line or a file that can't be read.

## The files
The **schedule** is CSV. Its rows and columns may be in any order, and other columns are ignored.
Observations may overlap if they share no station.

    observation,source,start,seconds,stations
    001,0537-441,2027-01-05T17:00:00Z,60,Ht Ho Yg

Each station has one **log**. It begins with a line like `station Ht`, and then has an entry on each
line, in order of time, such as `2027-01-05T17:00:20Z track 0537-441`. A line that starts with `#` is
a comment.

| Entry | From then on |
|-|-|
| `turn SOURCE` | the dish is turning to that source |
| `track SOURCE` | it's tracking that source |
| `idle` | it's stopped or stowed |
| `record on`, `record off` | the recorder is running, or isn't |
| `fault NAME …`, `clear NAME …` | that fault is open, or is over. Any words may follow |
| `note …` | nothing changes |

Times are RFC 3339, with `Z` or an offset such as `+02:00`, and a log's may have fractions. The
report is in UTC. A dish starts idle, not recording and with no fault. **A log covers only the time
from its first entry to its last,** so end it with a `note` if the last real entry is too early.

## Causes
A second is usable if, for all of it, both dishes tracked the observation's source and recorded with
no fault. Otherwise it's counted once, under the first of these that applies to either station.

| Cause | The dish |
|-|-|
| no log | has no log for that second |
| fault | had an open fault |
| idle | was stopped |
| off source | was aimed at the wrong source, or had left the right one after arriving |
| carried over | was late, because of a delay from its previous observation |
| late | hadn't arrived yet: it was turning to the source, or was still busy with an earlier one |
| not recording | was on the source, with its recorder off |

A delay **carries over** when a dish is late for one observation, stays on it past its scheduled end,
and is then late for its next, without catching up or standing idle in between. It passes on the time
that it stayed, but no more than it was late by. In the example, Ht is 20 s late for 001 and stays 20 s
longer, so of its 25 s of lateness for 002, the first 20 are carried over. The report traces each chain
of delays to the observation where it began.

In the totals, a *pair* is two dishes in one observation. It's *complete* if it lost nothing, *lost* if
it has no usable second, and otherwise *cut short*. It's counted under the cause that cost it the most.

## What's proved, and what's tested
Given the state of each dish in each second, these are proved:
- Every pair of an observation's stations is worked out exactly once.
- A pair's usable seconds are exactly those in which both dishes were tracking the observation's
  source and recording without a fault, in time that both logs cover.
- A pair's usable and lost seconds add up to the observation's length, and any total of them adds up
  too.
- Each second that a pair lost is counted under just one cause, even if both stations lost it.
- A second is only called carried over if the dish had missed the start of its previous observation,
  and no more seconds carry over than it had missed.

The rest is only tested: reading the files into those states, which cause a station's lost second
gets, gathering the totals, and printing. On made-up sessions, the report is compared with a slow model
that works out each second on its own. The lists of late arrivals and of lost pairs, and the messages
for bad input, are tested by examples. A month of 30 stations, which is 19 million pairs, takes about
3 s and 400 MB.
