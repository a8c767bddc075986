// Runs main on observations in which the stations have parts that differ.
import server/scenarios
import ./main { File, csv, log, log_on_a, printed, run_on }

// A session in which Ho leaves the first observation early, and Yg joins it late.
pub fn expect_report_of_parts(plan: File) {
  ho = """
    2027-01-05T16:59:50Z track 0537-441
    2027-01-05T17:00:00Z record on
    2027-01-05T17:00:40Z record off
    """
  ht = """
    2027-01-05T16:59:50Z track 0537-441
    2027-01-05T17:00:00Z record on
    2027-01-05T17:00:35Z fault wind
    2027-01-05T17:00:50Z clear wind
    2027-01-05T17:01:00Z turn OJ287
    2027-01-05T17:01:40Z track OJ287
    2027-01-05T17:02:30Z record off
    """
  yg = """
    2027-01-05T16:59:50Z turn 0537-441
    2027-01-05T17:00:10Z record on
    2027-01-05T17:00:14Z track 0537-441
    2027-01-05T17:01:00Z turn OJ287
    2027-01-05T17:01:40Z track OJ287
    2027-01-05T17:02:30Z record off
    """
  report = """
    Observation 005-1700: 0537-441 at 2027-01-05T17:00:00Z for 60 s
      Parts: Ho 0-40, Ht 0-60, Yg 10-60
      Ho/Ht: 35 s usable, 5 s lost
        17:00:00-17:00:35  35 s  usable
        17:00:35-17:00:40   5 s  fault at Ht
      Ho/Yg: 26 s usable, 4 s lost
        17:00:10-17:00:14   4 s  late at Yg
        17:00:14-17:00:40  26 s  usable
      Ht/Yg: 31 s usable, 19 s lost
        17:00:10-17:00:14   4 s  late at Yg
        17:00:14-17:00:35  21 s  usable
        17:00:35-17:00:50  15 s  fault at Ht
        17:00:50-17:01:00  10 s  usable

    Observation 005-1702: OJ287 at 2027-01-05T17:02:00Z for 30 s
      Ht/Yg: 30 s usable, 0 s lost

    Seconds that stations lost by arriving late
      station  observation  late  carried over  from  began at
      Yg       005-1700        4             0

    Seconds by pair
      pair   scheduled  usable  share  lost  fault  late
      Ho/Ht         40      35  87.5%     5      5     0
      Ho/Yg         30      26  86.6%     4      0     4
      Ht/Yg         80      61  76.2%    19     15     4

    Seconds that pairs lost, by station
      station  lost  fault  late
      Ht         20     20     0
      Yg          8      0     8

    Losses by cause
      cause  seconds  pairs lost  pairs cut short
      fault       20           0                2
      late         8           0                1

    Pairs: 4 scheduled, 1 complete, 3 cut short, 0 lost
    Seconds: 150 scheduled, 122 usable (81.3%), 28 lost

    """
  expect run_on([plan, log("Ho", ho), log("Ht", ht), log("Yg", yg)]) == printed(report)
}

test "a pair is reported for the seconds that its parts share" with scenarios {
  rows = """
    005-1700,0537-441,2027-01-05T17:00:00Z,10-60 60 40,Yg Ht Ho
    005-1702,OJ287,2027-01-05T17:02:00Z,30,Ht Yg
    """
  expect_report_of_parts(csv(rows))
}

test "a dish stays on from the end of its own part, while the others carry on" with scenarios {
  rows = """
    001,A,2027-01-05T17:00:00Z,40 150 150,Ht Ho Yg
    002,B,2027-01-05T17:00:40Z,20-60 60,Ht Wz
    """
  ht = """
    2027-01-05T16:59:50Z turn A
    2027-01-05T17:00:00Z record on
    2027-01-05T17:00:15Z track A
    2027-01-05T17:00:52Z turn B
    2027-01-05T17:01:20Z track B
    2027-01-05T17:01:40Z record off
    """
  wz = """
    2027-01-05T16:59:50Z track B
    2027-01-05T17:00:40Z record on
    2027-01-05T17:01:40Z record off
    """
  report = """
    Observation 001: A at 2027-01-05T17:00:00Z for 150 s
      Parts: Ho 0-150, Ht 0-40, Yg 0-150
      Ho/Ht: 25 s usable, 15 s lost
        17:00:00-17:00:15   15 s  late at Ht
        17:00:15-17:00:40   25 s  usable
      Ho/Yg: 150 s usable, 0 s lost
      Ht/Yg: 25 s usable, 15 s lost
        17:00:00-17:00:15   15 s  late at Ht
        17:00:15-17:00:40   25 s  usable

    Observation 002: B at 2027-01-05T17:00:40Z for 60 s
      Parts: Ht 20-60, Wz 0-60
      Ht/Wz: 20 s usable, 20 s lost
        17:01:00-17:01:12  12 s  carried over at Ht
        17:01:12-17:01:20   8 s  late at Ht
        17:01:20-17:01:40  20 s  usable

    Seconds that stations lost by arriving late
      station  observation  late  carried over  from  began at
      Ht       001            15             0
      Ht       002             8            12  001   001

    Seconds by pair
      pair   scheduled  usable   share  lost  carried over  late
      Ho/Ht         40      25   62.5%    15             0    15
      Ho/Yg        150     150  100.0%     0             0     0
      Ht/Wz         40      20   50.0%    20            12     8
      Ht/Yg         40      25   62.5%    15             0    15

    Seconds that pairs lost, by station
      station  lost  carried over  late
      Ht         50            12    38

    Losses by cause
      cause         seconds  pairs lost  pairs cut short
      carried over       12           0                1
      late               38           0                2

    Pairs: 4 scheduled, 1 complete, 3 cut short, 0 lost
    Seconds: 270 scheduled, 220 usable (81.4%), 50 lost

    """
  expect run_on([csv(rows), log_on_a("Ho"), log_on_a("Yg"), log("Ht", ht), log("Wz", wz)])
    == printed(report)
}

test "lateness counts in seconds that no partner shares" with scenarios {
  rows = """
    001,A,2027-01-05T17:00:00Z,30 60 30-60,Ho Ht Yg
    002,B,2027-01-05T17:01:40Z,0-60 20-60,Ht Yg
    003,B,2027-01-05T17:03:20Z,5-25,Ht Yg
    """
  ht = """
    2027-01-05T16:59:50Z track A
    2027-01-05T17:00:00Z record on
    2027-01-05T17:01:00Z turn B
    2027-01-05T17:01:48Z track B
    2027-01-05T17:03:45Z record off
    """
  yg = """
    2027-01-05T16:59:50Z track A
    2027-01-05T17:00:00Z record on
    2027-01-05T17:01:00Z turn B
    2027-01-05T17:01:55Z track B
    2027-01-05T17:03:45Z record off
    """
  report = """
    Observation 001: A at 2027-01-05T17:00:00Z for 60 s
      Parts: Ho 0-30, Ht 0-60, Yg 30-60
      Ho/Ht: 30 s usable, 0 s lost
      Ht/Yg: 30 s usable, 0 s lost

    Observation 002: B at 2027-01-05T17:01:40Z for 60 s
      Parts: Ht 0-60, Yg 20-60
      Ht/Yg: 40 s usable, 0 s lost

    Observation 003: B at 2027-01-05T17:03:20Z for 25 s
      Parts: Ht 5-25, Yg 5-25
      Ht/Yg: 20 s usable, 0 s lost

    Seconds that stations lost by arriving late
      station  observation  late  carried over  from  began at
      Ht       002             8             0

    Seconds by pair
      pair   scheduled  usable   share  lost
      Ho/Ht         30      30  100.0%     0
      Ht/Yg         90      90  100.0%     0

    Pairs: 4 scheduled, 4 complete, 0 cut short, 0 lost
    Seconds: 120 scheduled, 120 usable (100.0%), 0 lost

    """
  expect run_on([csv(rows), log_on_a("Ho"), log("Ht", ht), log("Yg", yg)]) == printed(report)
}
