Observation 001: 0537-441 at 2027-01-05T17:00:00Z for 60 s
  Ho/Ht: 30 s usable, 30 s lost
    17:00:00-17:00:10  10 s  late at Ht
    17:00:10-17:00:20  10 s  fault at Ho (also late at Ht)
    17:00:20-17:00:30  10 s  fault at Ho
    17:00:30-17:01:00  30 s  usable
  Ho/Yg: 40 s usable, 20 s lost
    17:00:00-17:00:10  10 s  usable
    17:00:10-17:00:30  20 s  fault at Ho
    17:00:30-17:01:00  30 s  usable
  Ht/Yg: 40 s usable, 20 s lost
    17:00:00-17:00:20  20 s  late at Ht
    17:00:20-17:01:00  40 s  usable

Observation 002: 1921-293 at 2027-01-05T17:01:30Z for 60 s
  Ho/Ht: 35 s usable, 25 s lost
    17:01:30-17:01:50  20 s  carried over at Ht
    17:01:50-17:01:55   5 s  late at Ht
    17:01:55-17:02:30  35 s  usable
  Ho/Yg: 60 s usable, 0 s lost
  Ht/Yg: 35 s usable, 25 s lost
    17:01:30-17:01:50  20 s  carried over at Ht
    17:01:50-17:01:55   5 s  late at Ht
    17:01:55-17:02:30  35 s  usable

Observation 003: 0454-234 at 2027-01-05T17:03:00Z for 60 s
  Ho/Ht: 0 s usable, 60 s lost
    17:03:00-17:03:10  10 s  carried over at Ht (also not recording at Ho)
    17:03:10-17:04:00  50 s  not recording at Ho
  Ho/Yg: 0 s usable, 60 s lost
    17:03:00-17:04:00  60 s  not recording at Ho
  Ht/Yg: 50 s usable, 10 s lost
    17:03:00-17:03:10  10 s  carried over at Ht
    17:03:10-17:04:00  50 s  usable

Observation 004: OJ287 at 2027-01-05T17:05:00Z for 40 s
  Ht/Yg: 40 s usable, 0 s lost

Seconds that stations lost by arriving late
  station  observation  late  carried over  from  began at
  Ht       001            20             0
  Ht       002             5            20  001   001
  Ht       003             0            10  002   001

Pairs with nothing usable
  cause          observation  pairs
  not recording  003          Ho/Ht Ho/Yg

Seconds by pair
  pair   scheduled  usable  share  lost  fault  carried over  late  not recording
  Ho/Ht        180      65  36.1%   115     20            30    15             50
  Ho/Yg        180     100  55.5%    80     20             0     0             60
  Ht/Yg        220     165  75.0%    55      0            30    25              0

Seconds that pairs lost, by station
  station         lost  fault  carried over  late  not recording
  Ho               140     30             0     0            110
  Ht                90      0            50    40              0
  both of a pair    20     10            10     0              0

Losses by cause
  cause          seconds  pairs lost  pairs cut short
  fault               40           0                2
  carried over        60           0                3
  late                40           0                1
  not recording      110           2                0

Pairs: 10 scheduled, 2 complete, 6 cut short, 2 lost
Seconds: 580 scheduled, 330 usable (56.8%), 250 lost
