// Runs main on sessions in which a dish is late, and may pass its delay on.
import server/scenarios
import ./main { csv, log, log_on_time, printed, run_on, vex }

test "a delay carries over a gap of 600 s, and no longer" with scenarios {
  rows = """
    001,A,2027-01-05T17:00:00Z,60,Ht Yg
    002,B,2027-01-05T17:11:00Z,60,Ht Yg
    003,C,2027-01-05T17:22:01Z,60,Ht Yg
    """
  ht = """
    2027-01-05T16:58:20Z record on
    2027-01-05T16:58:20Z turn A
    2027-01-05T17:00:03Z track A
    2027-01-05T17:10:40Z turn B
    2027-01-05T17:11:02Z track B
    2027-01-05T17:21:41Z turn C
    2027-01-05T17:22:03Z track C
    2027-01-05T17:23:01Z note end
    """
  report = """
    Seconds that stations lost by arriving late
      station  observation  late  carried over  from  began at
      Ht       001             3             0
      Ht       002             0             2  001   001
      Ht       003             2             0

    Seconds by pair
      pair   scheduled  usable  share  lost  carried over  late
      Ht/Yg        180     173  96.1%     7             2     5

    Seconds that pairs lost, by station
      station  lost  carried over  late
      Ht          7             2     5

    Losses by cause
      cause         seconds  pairs lost  pairs cut short
      carried over        2           0                1
      late                5           0                2

    Pairs: 3 scheduled, 0 complete, 3 cut short, 0 lost
    Seconds: 180 scheduled, 173 usable (96.1%), 7 lost

    """
  expect run_on([csv(rows), log("Ht", ht), log_on_time("Yg", rows)], "--summary") == printed(report)
}

test "the 600 s gap lies between a station's own parts" with scenarios {
  scans = """
    scan 001;
      start = 2027y005d17h00m00s; mode = SX; source = A;
      station = Ht : 0 sec : 60 sec : 0 ft : 1A : &n : 1;
      station = Yg : 0 sec : 59 sec : 0 ft : 1A : &n : 1;
    endscan;
    scan 002;
      start = 2027y005d17h10m50s; mode = SX; source = B;
      station = Ht : 10 sec : 70 sec : 0 ft : 1A : &n : 1;
      station = Yg : 10 sec : 70 sec : 0 ft : 1A : &n : 1;
    endscan;
    """
  both = """
    2027-01-05T16:59:50Z turn A
    2027-01-05T17:00:00Z record on
    2027-01-05T17:00:10Z track A
    2027-01-05T17:10:40Z turn B
    2027-01-05T17:11:06Z track B
    2027-01-05T17:12:00Z record off
    """
  report = """
    Seconds that stations lost by arriving late
      station  observation  late  carried over  from  began at
      Ht       001            10             0
      Ht       002             0             6  001   001
      Yg       001            10             0
      Yg       002             6             0

    Seconds by pair
      pair   scheduled  usable  share  lost  carried over  late
      Ht/Yg        119     103  86.5%    16             6    10

    Seconds that pairs lost, by station
      station         lost  carried over  late
      both of a pair    16             6    10

    Losses by cause
      cause         seconds  pairs lost  pairs cut short
      carried over        6           0                1
      late               10           0                1

    Pairs: 2 scheduled, 0 complete, 2 cut short, 0 lost
    Seconds: 119 scheduled, 103 usable (86.5%), 16 lost

    """
  expect run_on([vex(scans), log("Ht", both), log("Yg", both)], "--summary") == printed(report)
}

test "a dish that arrives 60 s into a 20 s observation passes on 60 s" with scenarios {
  rows = """
    001,A,2027-01-05T17:00:00Z,20,Ht Yg
    002,B,2027-01-05T17:00:50Z,200,Ht Yg
    """
  ht = """
    2027-01-05T16:58:20Z record on
    2027-01-05T16:58:20Z turn A
    2027-01-05T17:01:00Z track A
    2027-01-05T17:01:30Z turn B
    2027-01-05T17:02:00Z track B
    2027-01-05T17:04:10Z note end
    """
  report = """
    Observation 001: A at 2027-01-05T17:00:00Z for 20 s
      Ht/Yg: 0 s usable, 20 s lost
        17:00:00-17:00:20  20 s  late at Ht

    Observation 002: B at 2027-01-05T17:00:50Z for 200 s
      Ht/Yg: 130 s usable, 70 s lost
        17:00:50-17:01:50   60 s  carried over at Ht
        17:01:50-17:02:00   10 s  late at Ht
        17:02:00-17:04:10  130 s  usable

    Seconds that stations lost by arriving late
      station  observation  late  carried over  from  began at
      Ht       001            20             0
      Ht       002            10            60  001   001

    Pairs with nothing usable
      cause  observation  pairs
      late   001          Ht/Yg

    Seconds by pair
      pair   scheduled  usable  share  lost  carried over  late
      Ht/Yg        220     130  59.0%    90            60    30

    Seconds that pairs lost, by station
      station  lost  carried over  late
      Ht         90            60    30

    Losses by cause
      cause         seconds  pairs lost  pairs cut short
      carried over       60           0                1
      late               30           1                0

    Pairs: 2 scheduled, 0 complete, 1 cut short, 1 lost
    Seconds: 220 scheduled, 130 usable (59.0%), 90 lost

    """
  expect run_on([csv(rows), log("Ht", ht), log_on_time("Yg", rows)]) == printed(report)
}

test "time with no log isn't passed on" with scenarios {
  rows = """
    001,A,2027-01-05T17:00:00Z,60,Ht Yg
    002,B,2027-01-05T17:01:40Z,60,Ht Yg
    """
  ht = """
    2027-01-05T17:00:50Z turn A
    2027-01-05T17:00:50Z record on
    2027-01-05T17:00:51Z track A
    2027-01-05T17:02:00Z turn B
    2027-01-05T17:02:35Z track B
    2027-01-05T17:02:40Z note end
    """
  report = """
    Observation 001: A at 2027-01-05T17:00:00Z for 60 s
      Ht/Yg: 9 s usable, 51 s lost
        17:00:00-17:00:50  50 s  no log at Ht
        17:00:50-17:00:51   1 s  late at Ht
        17:00:51-17:01:00   9 s  usable

    Observation 002: B at 2027-01-05T17:01:40Z for 60 s
      Ht/Yg: 5 s usable, 55 s lost
        17:01:40-17:01:41   1 s  carried over at Ht
        17:01:41-17:02:35  54 s  late at Ht
        17:02:35-17:02:40   5 s  usable

    Seconds that stations lost by arriving late
      station  observation  late  carried over  from  began at
      Ht       001             1             0
      Ht       002            54             1  001   001

    Seconds by pair
      pair   scheduled  usable  share  lost  no log  carried over  late
      Ht/Yg        120      14  11.6%   106      50             1    55

    Seconds that pairs lost, by station
      station  lost  no log  carried over  late
      Ht        106      50             1    55

    Losses by cause
      cause         seconds  pairs lost  pairs cut short
      no log             50           0                1
      carried over        1           0                0
      late               55           0                1

    Pairs: 2 scheduled, 0 complete, 2 cut short, 0 lost
    Seconds: 120 scheduled, 14 usable (11.6%), 106 lost

    """
  expect run_on([csv(rows), log("Ht", ht), log_on_time("Yg", rows)]) == printed(report)
}

test "a dish that runs 90 s behind through 30 s observations has one chain" with scenarios {
  rows = """
    001,A,2027-01-05T17:00:00Z,30,Ht Yg
    002,B,2027-01-05T17:01:00Z,30,Ht Yg
    003,C,2027-01-05T17:02:00Z,30,Ht Yg
    004,D,2027-01-05T17:03:00Z,30,Ht Yg
    005,E,2027-01-05T17:04:00Z,30,Ht Yg
    """
  ht = """
    2027-01-05T16:58:20Z record on
    2027-01-05T16:58:20Z turn A
    2027-01-05T17:01:30Z track A
    2027-01-05T17:02:00Z turn B
    2027-01-05T17:02:30Z track B
    2027-01-05T17:03:00Z turn C
    2027-01-05T17:03:30Z track C
    2027-01-05T17:04:00Z turn D
    2027-01-05T17:04:30Z track D
    2027-01-05T17:05:00Z turn E
    2027-01-05T17:05:30Z track E
    2027-01-05T17:05:30Z note end
    """
  report = """
    Seconds that stations lost by arriving late
      station  observation  late  carried over  from  began at
      Ht       001            30             0
      Ht       002             0            30  001   001
      Ht       003             0            30  002   001
      Ht       004             0            30  003   001
      Ht       005             0            30  004   001

    Pairs with nothing usable
      cause         observation  pairs
      carried over  002          Ht/Yg
      carried over  003          Ht/Yg
      carried over  004          Ht/Yg
      carried over  005          Ht/Yg
      late          001          Ht/Yg

    Seconds by pair
      pair   scheduled  usable  share  lost  carried over  late
      Ht/Yg        150       0   0.0%   150           120    30

    Seconds that pairs lost, by station
      station  lost  carried over  late
      Ht        150           120    30

    Losses by cause
      cause         seconds  pairs lost  pairs cut short
      carried over      120           4                0
      late               30           1                0

    Pairs: 5 scheduled, 0 complete, 0 cut short, 5 lost
    Seconds: 150 scheduled, 0 usable (0.0%), 150 lost

    """
  expect run_on([csv(rows), log("Ht", ht), log_on_time("Yg", rows)], "--summary") == printed(report)
}

test "one long turn through several observations has one chain" with scenarios {
  rows = """
    001,A,2027-01-05T17:00:00Z,30,Ht Yg
    002,B,2027-01-05T17:01:00Z,30,Ht Yg
    003,C,2027-01-05T17:02:00Z,30,Ht Yg
    004,D,2027-01-05T17:03:00Z,30,Ht Yg
    """
  ht = """
    2027-01-05T16:58:20Z record on
    2027-01-05T16:58:20Z turn A
    2027-01-05T17:02:35Z turn D
    2027-01-05T17:03:10Z track D
    2027-01-05T17:03:30Z note end
    """
  report = """
    Observation 001: A at 2027-01-05T17:00:00Z for 30 s
      Ht/Yg: 0 s usable, 30 s lost
        17:00:00-17:00:30  30 s  late at Ht

    Observation 002: B at 2027-01-05T17:01:00Z for 30 s
      Ht/Yg: 0 s usable, 30 s lost
        17:01:00-17:01:30  30 s  carried over at Ht

    Observation 003: C at 2027-01-05T17:02:00Z for 30 s
      Ht/Yg: 0 s usable, 30 s lost
        17:02:00-17:02:30  30 s  carried over at Ht

    Observation 004: D at 2027-01-05T17:03:00Z for 30 s
      Ht/Yg: 20 s usable, 10 s lost
        17:03:00-17:03:05   5 s  carried over at Ht
        17:03:05-17:03:10   5 s  late at Ht
        17:03:10-17:03:30  20 s  usable

    Seconds that stations lost by arriving late
      station  observation  late  carried over  from  began at
      Ht       001            30             0
      Ht       002             0            30  001   001
      Ht       003             0            30  002   001
      Ht       004             5             5  003   001

    Pairs with nothing usable
      cause         observation  pairs
      carried over  002          Ht/Yg
      carried over  003          Ht/Yg
      late          001          Ht/Yg

    Seconds by pair
      pair   scheduled  usable  share  lost  carried over  late
      Ht/Yg        120      20  16.6%   100            65    35

    Seconds that pairs lost, by station
      station  lost  carried over  late
      Ht        100            65    35

    Losses by cause
      cause         seconds  pairs lost  pairs cut short
      carried over       65           2                1
      late               35           1                0

    Pairs: 4 scheduled, 0 complete, 1 cut short, 3 lost
    Seconds: 120 scheduled, 20 usable (16.6%), 100 lost

    """
  expect run_on([csv(rows), log("Ht", ht), log_on_time("Yg", rows)]) == printed(report)
}

test "a dish that's on an earlier source with no delay has no chain" with scenarios {
  rows = """
    001,A,2027-01-05T17:00:00Z,60,Ht Yg
    002,B,2027-01-05T17:01:40Z,40,Ht Yg
    003,C,2027-01-05T17:03:20Z,180,Ht Yg
    004,A,2027-01-05T17:06:40Z,60,Ht Yg
    """
  ht = """
    2027-01-05T17:02:10Z turn A
    2027-01-05T17:02:10Z record on
    2027-01-05T17:02:30Z track A
    2027-01-05T17:07:40Z note end
    """
  report = """
    Seconds that stations lost by arriving late
      station  observation  late  carried over  from  began at
      Ht       002            10             0
      Ht       003           180             0

    Pairs with nothing usable
      cause   observation  pairs
      no log  001          Ht/Yg
      no log  002          Ht/Yg
      late    003          Ht/Yg

    Seconds by pair
      pair   scheduled  usable  share  lost  no log  late
      Ht/Yg        340      60  17.6%   280      90   190

    Seconds that pairs lost, by station
      station  lost  no log  late
      Ht        280      90   190

    Losses by cause
      cause   seconds  pairs lost  pairs cut short
      no log       90           2                0
      late        190           1                0

    Pairs: 4 scheduled, 1 complete, 0 cut short, 3 lost
    Seconds: 340 scheduled, 60 usable (17.6%), 280 lost

    """
  expect run_on([csv(rows), log("Ht", ht), log_on_time("Yg", rows)], "--summary") == printed(report)
}

test "a halt of up to 5 s before a turn ends no delay, and one of 6 s does" with scenarios {
  rows = """
    001,A,2027-01-05T17:00:00Z,60,Ht Yg
    002,B,2027-01-05T17:01:30Z,60,Ht Yg
    003,C,2027-01-05T17:03:00Z,60,Ht Yg
    004,D,2027-01-05T17:04:30Z,60,Ht Yg
    """
  ht = """
    2027-01-05T16:58:20Z record on
    2027-01-05T16:58:20Z turn A
    2027-01-05T17:00:20Z track A
    2027-01-05T17:01:20Z idle
    2027-01-05T17:01:20Z turn B
    2027-01-05T17:01:55Z track B
    2027-01-05T17:02:45Z idle
    2027-01-05T17:02:50Z turn C
    2027-01-05T17:03:20Z track C
    2027-01-05T17:04:20Z idle
    2027-01-05T17:04:26Z turn D
    2027-01-05T17:04:40Z track D
    2027-01-05T17:05:30Z note end
    """
  report = """
    Observation 001: A at 2027-01-05T17:00:00Z for 60 s
      Ht/Yg: 40 s usable, 20 s lost
        17:00:00-17:00:20  20 s  late at Ht
        17:00:20-17:01:00  40 s  usable

    Observation 002: B at 2027-01-05T17:01:30Z for 60 s
      Ht/Yg: 35 s usable, 25 s lost
        17:01:30-17:01:50  20 s  carried over at Ht
        17:01:50-17:01:55   5 s  late at Ht
        17:01:55-17:02:30  35 s  usable

    Observation 003: C at 2027-01-05T17:03:00Z for 60 s
      Ht/Yg: 40 s usable, 20 s lost
        17:03:00-17:03:15  15 s  carried over at Ht
        17:03:15-17:03:20   5 s  late at Ht
        17:03:20-17:04:00  40 s  usable

    Observation 004: D at 2027-01-05T17:04:30Z for 60 s
      Ht/Yg: 50 s usable, 10 s lost
        17:04:30-17:04:40  10 s  late at Ht
        17:04:40-17:05:30  50 s  usable

    Seconds that stations lost by arriving late
      station  observation  late  carried over  from  began at
      Ht       001            20             0
      Ht       002             5            20  001   001
      Ht       003             5            15  002   001
      Ht       004            10             0

    Seconds by pair
      pair   scheduled  usable  share  lost  carried over  late
      Ht/Yg        240     165  68.7%    75            35    40

    Seconds that pairs lost, by station
      station  lost  carried over  late
      Ht         75            35    40

    Losses by cause
      cause         seconds  pairs lost  pairs cut short
      carried over       35           0                2
      late               40           0                2

    Pairs: 4 scheduled, 0 complete, 4 cut short, 0 lost
    Seconds: 240 scheduled, 165 usable (68.7%), 75 lost

    """
  expect run_on([csv(rows), log("Ht", ht), log_on_time("Yg", rows)]) == printed(report)
}

test "the example's report is the same if Ht logs idle before each turn" with scenarios {
  var ht = ""
  for line in main.example_ht.text().lines() {
    if line.words().list() is [time, "turn", _] { ht.add("{time} idle\n") }
    ht.add("{line}\n")
  }

  expect run_on([main.example_csv, main.file("ht.log", ht), main.example_ho, main.example_yg])
    == printed(main.example_report)
}
