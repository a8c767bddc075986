// Runs main on sessions that lose nothing, or that lose time to causes other than delays and
// faults.
import server/scenarios { CommandResult }
import ./main {
  csv, example_csv, example_ho, example_ht, example_yg, file, log_on_a, one_minute, printed, run_on,
  warning_of_no_log,
}

test "a session that lost nothing has no tables of losses" with scenarios {
  plan = "observation,source,start,seconds,stations\n4,OJ287,2027-01-05T17:05:00Z,40,Ht Yg"
  report = """
    Seconds by pair
      pair   scheduled  usable   share  lost
      Ht/Yg         40      40  100.0%     0

    Pairs: 1 scheduled, 1 complete, 0 cut short, 0 lost
    Seconds: 40 scheduled, 40 usable (100.0%), 0 lost

    """
  expect run_on([file("one.csv", plan), example_ht, example_yg], "--summary") == printed(report)
}

test "a dish is idle and then off source, which outranks its partner's not recording"
    with scenarios {
  ho = """
    2027-01-05T17:00:35Z record off
    2027-01-05T17:00:50Z record on
    """
  ht = """
    2027-01-05T17:00:10Z idle
    2027-01-05T17:00:20Z track X
    2027-01-05T17:00:40Z track A
    """
  report = """
    Observation 1: A at 2027-01-05T17:00:00Z for 60 s
      Ho/Ht: 20 s usable, 40 s lost
        17:00:00-17:00:10  10 s  usable
        17:00:10-17:00:20  10 s  idle at Ht
        17:00:20-17:00:35  15 s  off source at Ht
        17:00:35-17:00:40   5 s  off source at Ht (also not recording at Ho)
        17:00:40-17:00:50  10 s  not recording at Ho
        17:00:50-17:01:00  10 s  usable

    Seconds by pair
      pair   scheduled  usable  share  lost  idle  off source  not recording
      Ho/Ht         60      20  33.3%    40    10          20             10

    Seconds that pairs lost, by station
      station         lost  idle  off source  not recording
      Ho                10     0           0             10
      Ht                25    10          15              0
      both of a pair     5     0           5              0

    Losses by cause
      cause          seconds  pairs lost  pairs cut short
      idle                10           0                0
      off source          20           0                1
      not recording       10           0                0

    Pairs: 1 scheduled, 0 complete, 1 cut short, 0 lost
    Seconds: 60 scheduled, 20 usable (33.3%), 40 lost

    """
  expect run_on([one_minute, log_on_a("Ho", ho), log_on_a("Ht", ht)]) == printed(report)
}

test "a station with no log gets a warning, and loses its pairs" with scenarios {
  outcome = run_on([example_csv, example_ht, example_ho])
  expect (outcome.exit_code, outcome.stderr) == (0, warning_of_no_log("Yg"))
  expect outcome.stdout.contains(
    "  Ht/Yg: 0 s usable, 40 s lost\n    17:05:00-17:05:40  40 s  no log at Yg\n"
  )
}

test "a station with no log costs the pair of the other two nothing" with scenarios {
  rows = "1,A,2027-01-05T17:00:00Z,60,Ho Ht Yg"
  report = """
    Observation 1: A at 2027-01-05T17:00:00Z for 60 s
      Ho/Ht: 60 s usable, 0 s lost
      Ho/Yg: 0 s usable, 60 s lost
        17:00:00-17:01:00  60 s  no log at Yg
      Ht/Yg: 0 s usable, 60 s lost
        17:00:00-17:01:00  60 s  no log at Yg

    Pairs with nothing usable
      cause   observation  pairs
      no log  1            Ho/Yg Ht/Yg

    Seconds by pair
      pair   scheduled  usable   share  lost  no log
      Ho/Ht         60      60  100.0%     0       0
      Ho/Yg         60       0    0.0%    60      60
      Ht/Yg         60       0    0.0%    60      60

    Seconds that pairs lost, by station
      station  lost  no log
      Yg        120     120

    Losses by cause
      cause   seconds  pairs lost  pairs cut short
      no log      120           2                0

    Pairs: 3 scheduled, 1 complete, 0 cut short, 2 lost
    Seconds: 180 scheduled, 60 usable (33.3%), 120 lost

    """
  expect run_on([csv(rows), log_on_a("Ho"), log_on_a("Ht")])
    == CommandResult { stdout: report, stderr: warning_of_no_log("Yg") }
}
