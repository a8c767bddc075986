// Runs main with --faults, which adds the table of what each fault cost.
import server/scenarios
import ./main { csv, example, example_report, log, log_on_a, one_minute, printed, run_on, vex }

test "--faults adds its table to the example, and is in the help" with scenarios {
  by_fault = """
    Seconds that pairs lost, by fault
      station  fault     seconds
      Ho       receiver       40
    """
  report = example_report.utf8_lossy().replace("\nPairs: ", "\n{by_fault}\n\nPairs: ")
  expect run_on(example, "--faults") == printed(report)
  expect run_on([], "--help").stdout.contains("--faults")
}

test "a fault is charged for each of its station's pairs, and only with --faults" with scenarios {
  rows = "001,A,2027-01-05T17:00:00Z,60,Ho Ht Yg"
  ho = """
    2027-01-05T17:00:00Z fault receiver too warm
    2027-01-05T17:00:06Z clear receiver
    """
  ht = """
    2027-01-05T17:00:20Z fault wind
    2027-01-05T17:00:40Z clear wind
    """
  yg = """
    2027-01-05T17:00:50Z fault wind
    2027-01-05T17:00:53Z clear wind
    """
  report = """
    Observation 001: A at 2027-01-05T17:00:00Z for 60 s
      Ho/Ht: 34 s usable, 26 s lost
        17:00:00-17:00:06   6 s  fault at Ho
        17:00:06-17:00:20  14 s  usable
        17:00:20-17:00:40  20 s  fault at Ht
        17:00:40-17:01:00  20 s  usable
      Ho/Yg: 51 s usable, 9 s lost
        17:00:00-17:00:06   6 s  fault at Ho
        17:00:06-17:00:50  44 s  usable
        17:00:50-17:00:53   3 s  fault at Yg
        17:00:53-17:01:00   7 s  usable
      Ht/Yg: 37 s usable, 23 s lost
        17:00:00-17:00:20  20 s  usable
        17:00:20-17:00:40  20 s  fault at Ht
        17:00:40-17:00:50  10 s  usable
        17:00:50-17:00:53   3 s  fault at Yg
        17:00:53-17:01:00   7 s  usable

    Seconds by pair
      pair   scheduled  usable  share  lost  fault
      Ho/Ht         60      34  56.6%    26     26
      Ho/Yg         60      51  85.0%     9      9
      Ht/Yg         60      37  61.6%    23     23

    Seconds that pairs lost, by station
      station  lost  fault
      Ho         12     12
      Ht         40     40
      Yg          6      6

    Losses by cause
      cause  seconds  pairs lost  pairs cut short
      fault       58           0                3

    Seconds that pairs lost, by fault
      station  fault     seconds
      Ht       wind           40
      Ho       receiver       12
      Yg       wind            6

    Pairs: 3 scheduled, 0 complete, 3 cut short, 0 lost
    Seconds: 180 scheduled, 122 usable (67.7%), 58 lost

    """
  files = [csv(rows), log_on_a("Ho", ho), log_on_a("Ht", ht), log_on_a("Yg", yg)]
  expect run_on(files, "--faults") == printed(report)

  summary = """
    Seconds by pair
      pair   scheduled  usable  share  lost  fault
      Ho/Ht         60      34  56.6%    26     26
      Ho/Yg         60      51  85.0%     9      9
      Ht/Yg         60      37  61.6%    23     23

    Seconds that pairs lost, by station
      station  lost  fault
      Ho         12     12
      Ht         40     40
      Yg          6      6

    Losses by cause
      cause  seconds  pairs lost  pairs cut short
      fault       58           0                3

    Pairs: 3 scheduled, 0 complete, 3 cut short, 0 lost
    Seconds: 180 scheduled, 122 usable (67.7%), 58 lost

    """
  expect run_on(files, "--summary") == printed(summary)
}

test "a fault has one row however often it was opened, and lasts until the log ends"
    with scenarios {
  rows = """
    001,A,2027-01-05T17:00:00Z,60,Ht Yg
    002,A,2027-01-05T17:01:40Z,60,Ht Yg
    """
  ht = """
    2027-01-05T17:00:10Z fault wind 60 km/h
    2027-01-05T17:00:15Z clear wind
    2027-01-05T17:00:50Z fault wind gusts
    2027-01-05T17:01:44Z clear wind calm again
    """
  yg = """
    2027-01-05T16:59:50Z track A
    2027-01-05T16:59:55Z record on
    2027-01-05T17:01:10Z fault maser
    2027-01-05T17:01:20Z clear maser
    2027-01-05T17:02:00Z fault disk full
    2027-01-05T17:02:25Z note end
    """
  report = """
    Seconds by pair
      pair   scheduled  usable  share  lost  no log  fault
      Ht/Yg        120      61  50.8%    59      15     44

    Seconds that pairs lost, by station
      station  lost  no log  fault
      Ht         19       0     19
      Yg         40      15     25

    Losses by cause
      cause   seconds  pairs lost  pairs cut short
      no log       15           0                0
      fault        44           0                2

    Seconds that pairs lost, by fault
      station  fault  seconds
      Yg       disk        25
      Ht       wind        19

    Pairs: 2 scheduled, 0 complete, 2 cut short, 0 lost
    Seconds: 120 scheduled, 61 usable (50.8%), 59 lost

    """
  files = [csv(rows), log_on_a("Ht", ht), log("Yg", yg)]
  expect run_on(files, "--summary --faults") == printed(report)
}

test "a fault is charged beside a late partner, but not beside one with no log" with scenarios {
  rows = "001,A,2027-01-05T17:00:00Z,60,Ho Ht Yg"
  ho = """
    2027-01-05T17:00:10Z fault receiver
    2027-01-05T17:00:20Z clear receiver
    """
  ht = """
    2027-01-05T16:59:50Z turn A
    2027-01-05T16:59:55Z record on
    2027-01-05T17:00:15Z track A
    """
  yg = """
    2027-01-05T17:00:30Z track A
    2027-01-05T17:00:30Z record on
    2027-01-05T17:01:00Z record off
    """
  report = """
    Observation 001: A at 2027-01-05T17:00:00Z for 60 s
      Ho/Ht: 0 s usable, 60 s lost
        17:00:00-17:00:10  10 s  late at Ht
        17:00:10-17:00:15   5 s  fault at Ho (also late at Ht)
        17:00:15-17:00:20   5 s  no log at Ht (also fault at Ho)
        17:00:20-17:01:00  40 s  no log at Ht
      Ho/Yg: 30 s usable, 30 s lost
        17:00:00-17:00:10  10 s  no log at Yg
        17:00:10-17:00:20  10 s  no log at Yg (also fault at Ho)
        17:00:20-17:00:30  10 s  no log at Yg
        17:00:30-17:01:00  30 s  usable
      Ht/Yg: 0 s usable, 60 s lost
        17:00:00-17:00:15  15 s  no log at Yg (also late at Ht)
        17:00:15-17:00:30  15 s  no log at both
        17:00:30-17:01:00  30 s  no log at Ht

    Seconds that stations lost by arriving late
      station  observation  late  carried over  from  began at
      Ht       001            15             0

    Pairs with nothing usable
      cause   observation  pairs
      no log  001          Ho/Ht Ht/Yg

    Seconds by pair
      pair   scheduled  usable  share  lost  no log  fault  late
      Ho/Ht         60       0   0.0%    60      45      5    10
      Ho/Yg         60      30  50.0%    30      30      0     0
      Ht/Yg         60       0   0.0%    60      60      0     0

    Seconds that pairs lost, by station
      station         lost  no log  fault  late
      Ht                80      70      0    10
      Yg                20      20      0     0
      both of a pair    50      45      5     0

    Losses by cause
      cause   seconds  pairs lost  pairs cut short
      no log      135           2                1
      fault         5           0                0
      late         10           0                0

    Seconds that pairs lost, by fault
      station  fault     seconds
      Ho       receiver        5

    Pairs: 3 scheduled, 0 complete, 1 cut short, 2 lost
    Seconds: 180 scheduled, 30 usable (16.6%), 150 lost

    """
  files = [csv(rows), log_on_a("Ho", ho), log("Ht", ht), log("Yg", yg)]
  expect run_on(files, "--faults") == printed(report)
}

test "a fault is only charged in seconds that a partner shares" with scenarios {
  scans = """
    scan 001;
      start = 2027y005d17h00m00s; mode = SX; source = A;
      station = Ho : 0 sec : 40 sec : 0 ft : 1A : &n : 1;
      station = Ht : 0 sec : 80 sec : 0 ft : 1A : &n : 1;
      station = Yg : 10 sec : 60 sec : 0 ft : 1A : &n : 1;
    endscan;
    """
  ho = """
    2027-01-05T17:00:52Z fault power
    2027-01-05T17:00:58Z clear power
    """
  ht = """
    2027-01-05T17:00:30Z fault wind
    2027-01-05T17:00:50Z clear wind
    2027-01-05T17:01:05Z fault power
    2027-01-05T17:01:15Z clear power
    """
  yg = """
    2027-01-05T17:00:05Z fault drive
    2027-01-05T17:00:12Z clear drive
    """
  report = """
    Observation 001: A at 2027-01-05T17:00:00Z for 80 s
      Parts: Ho 0-40, Ht 0-80, Yg 10-60
      Ho/Ht: 30 s usable, 10 s lost
        17:00:00-17:00:30  30 s  usable
        17:00:30-17:00:40  10 s  fault at Ht
      Ho/Yg: 28 s usable, 2 s lost
        17:00:10-17:00:12   2 s  fault at Yg
        17:00:12-17:00:40  28 s  usable
      Ht/Yg: 28 s usable, 22 s lost
        17:00:10-17:00:12   2 s  fault at Yg
        17:00:12-17:00:30  18 s  usable
        17:00:30-17:00:50  20 s  fault at Ht
        17:00:50-17:01:00  10 s  usable

    Seconds by pair
      pair   scheduled  usable  share  lost  fault
      Ho/Ht         40      30  75.0%    10     10
      Ho/Yg         30      28  93.3%     2      2
      Ht/Yg         50      28  56.0%    22     22

    Seconds that pairs lost, by station
      station  lost  fault
      Ht         30     30
      Yg          4      4

    Losses by cause
      cause  seconds  pairs lost  pairs cut short
      fault       34           0                3

    Seconds that pairs lost, by fault
      station  fault  seconds
      Ht       wind        30
      Yg       drive        4

    Pairs: 3 scheduled, 0 complete, 3 cut short, 0 lost
    Seconds: 120 scheduled, 86 usable (71.6%), 34 lost

    """
  files = [vex(scans), log_on_a("Ho", ho), log_on_a("Ht", ht), log_on_a("Yg", yg)]
  expect run_on(files, "--faults") == printed(report)
}

test "a fault is charged whole seconds, and ties go by station and by exact name" with scenarios {
  rows = """
    001,A,2027-01-05T17:00:00Z,60,Ht Yg
    002,A,2027-01-05T17:01:40Z,60,Ht Yg
    """
  yg = """
    2027-01-05T17:00:00Z fault drive
    2027-01-05T17:00:03Z clear drive
    2027-01-05T17:02:10Z fault clock
    2027-01-05T17:02:10Z clear clock
    """
  ht = """
    2027-01-05T17:00:10.900Z fault wind
    2027-01-05T17:00:12.100Z clear wind
    2027-01-05T17:00:20Z fault power
    2027-01-05T17:00:23Z clear power
    2027-01-05T17:01:50Z fault Wind
    2027-01-05T17:01:53Z clear Wind
    """
  report = """
    Seconds by pair
      pair   scheduled  usable  share  lost  fault
      Ht/Yg        120     107  89.1%    13     13

    Seconds that pairs lost, by station
      station  lost  fault
      Ht          9      9
      Yg          4      4

    Losses by cause
      cause  seconds  pairs lost  pairs cut short
      fault       13           0                2

    Seconds that pairs lost, by fault
      station  fault  seconds
      Ht       Wind         3
      Ht       power        3
      Ht       wind         3
      Yg       drive        3
      Yg       clock        1

    Pairs: 2 scheduled, 0 complete, 2 cut short, 0 lost
    Seconds: 120 scheduled, 107 usable (89.1%), 13 lost

    """
  files = [csv(rows), log_on_a("Yg", yg), log_on_a("Ht", ht)]
  expect run_on(files, "--faults --summary") == printed(report)
}

test "there's no table of faults that cost nothing" with scenarios {
  rows = """
    001,A,2027-01-05T17:00:00Z,60,Ht Yg
    002,A,2027-01-05T17:01:40Z,60,Ht Yg
    """
  ht = """
    2027-01-05T17:01:00Z fault wind
    2027-01-05T17:01:40Z clear wind
    """
  yg = """
    2027-01-05T16:59:50Z track A
    2027-01-05T17:00:04Z record on
    2027-01-05T17:02:40Z record off
    """
  report = """
    Seconds by pair
      pair   scheduled  usable  share  lost  not recording
      Ht/Yg        120     116  96.6%     4              4

    Seconds that pairs lost, by station
      station  lost  not recording
      Yg          4              4

    Losses by cause
      cause          seconds  pairs lost  pairs cut short
      not recording        4           0                1

    Pairs: 2 scheduled, 1 complete, 1 cut short, 0 lost
    Seconds: 120 scheduled, 116 usable (96.6%), 4 lost

    """
  files = [csv(rows), log_on_a("Ht", ht), log("Yg", yg)]
  expect run_on(files, "--summary --faults") == printed(report)
}

test "faults that overlap are charged in the order that they were opened" with scenarios {
  ho = """
    2027-01-05T17:00:10Z fault wind
    2027-01-05T17:00:20Z fault power
    2027-01-05T17:00:30Z clear wind
    2027-01-05T17:00:50Z clear power
    """
  ht = """
    2027-01-05T17:00:15Z fault receiver
    2027-01-05T17:00:45Z clear receiver
    """
  report = """
    Observation 1: A at 2027-01-05T17:00:00Z for 60 s
      Ho/Ht: 20 s usable, 40 s lost
        17:00:00-17:00:10  10 s  usable
        17:00:10-17:00:15   5 s  fault at Ho
        17:00:15-17:00:45  30 s  fault at both
        17:00:45-17:00:50   5 s  fault at Ho
        17:00:50-17:01:00  10 s  usable

    Seconds by pair
      pair   scheduled  usable  share  lost  fault
      Ho/Ht         60      20  33.3%    40     40

    Seconds that pairs lost, by station
      station         lost  fault
      Ho                10     10
      both of a pair    30     30

    Losses by cause
      cause  seconds  pairs lost  pairs cut short
      fault       40           0                1

    Seconds that pairs lost, by fault
      station  fault     seconds
      Ho       wind           20
      Ht       receiver       15
      Ho       power           5

    Pairs: 1 scheduled, 0 complete, 1 cut short, 0 lost
    Seconds: 60 scheduled, 20 usable (33.3%), 40 lost

    """
  expect run_on([one_minute, log_on_a("Ho", ho), log_on_a("Ht", ht)], "--faults") == printed(report)
}
