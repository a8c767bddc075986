// Runs main on README.md's five slips, each of which could silently change the report.
import server/scenarios
import ./main { file, log_on_a, one_minute, printed, refused, run_on, vex }

const two_scans = """
  scan 1;
    start = 2027y005d17h00m00s; mode = SX; source = A;
    station = Ho : 0 sec : 60 sec : 0 ft : 1A : &n : 1;
    station = Ht : 0 sec : 60 sec : 0 ft : 1A : &n : 1;
  endscan;
  scan 2;
    start = 2027y005d17h02m00s; mode = SX; source = A;
    station = Ho : 0 sec : 60 sec : 0 ft : 1A : &n : 1;
    station = Ht : 0 sec : 60 sec : 0 ft : 1A : &n : 1;
  endscan;
  """

test "a torn line doesn't hide the entry that's written after it" with scenarios {
  ht = "2027-01-05T17:00:10Z note rebo2027-01-05T17:00:20Z record off"
  expect run_on([one_minute, log_on_a("Ho"), log_on_a("Ht", ht)])
    == refused("Ht.log:4: the entry has another entry in it, so a line break may be missing")
}

test "a comma after a fault's name doesn't make it last for good" with scenarios {
  plan = """
    observation,source,start,seconds,stations,notes,more
    1,A,2027-01-05T17:00:00Z,60,"Ho
    Ht","low, faint, windy","two
    lines"
    """
  ho = """
    2027-01-05T17:00:20Z fault receiver: too warm
    2027-01-05T17:00:25Z clear receiver...
    2027-01-05T17:00:40Z fault rx.1, no lock
    2027-01-05T17:00:42Z clear rx.1
    """
  ht = """
    2027-01-05T17:00:01Z fault wind
    2027-01-05T17:00:02Z fault wind, gusting
    2027-01-05T17:00:10Z clear wind
    """
  report = """
    Observation 1: A at 2027-01-05T17:00:00Z for 60 s
      Ho/Ht: 44 s usable, 16 s lost
        17:00:00-17:00:01   1 s  usable
        17:00:01-17:00:10   9 s  fault at Ht
        17:00:10-17:00:20  10 s  usable
        17:00:20-17:00:25   5 s  fault at Ho
        17:00:25-17:00:40  15 s  usable
        17:00:40-17:00:42   2 s  fault at Ho
        17:00:42-17:01:00  18 s  usable

    Seconds by pair
      pair   scheduled  usable  share  lost  fault
      Ho/Ht         60      44  73.3%    16     16

    Seconds that pairs lost, by station
      station  lost  fault
      Ho          7      7
      Ht          9      9

    Losses by cause
      cause  seconds  pairs lost  pairs cut short
      fault       16           0                1

    Seconds that pairs lost, by fault
      station  fault     seconds
      Ht       wind            9
      Ho       receiver        5
      Ho       rx.1            2

    Pairs: 1 scheduled, 0 complete, 1 cut short, 0 lost
    Seconds: 60 scheduled, 44 usable (73.3%), 16 lost

    """
  expect run_on([file("s.csv", "{plan}\n"), log_on_a("Ho", ho), log_on_a("Ht", ht)], "--faults")
    == printed(report)
}

test "a stray $ line doesn't drop the scans after it" with scenarios {
  (stray, line) = each(("$ second half\nscan 2;", 9), ("$SHED;  scan 2 ;", 8))
  expect run_on([vex(two_scans.replace("scan 2;", stray)), log_on_a("Ho"), log_on_a("Ht")])
    == refused(
      "s.vex:{line}: the scan is outside the $SCHED block, which ends at the next '$' line"
    )
}

test "two stray quotes don't hide a row" with scenarios {
  plan = each(
    """
      observation,source,start,seconds,stations
      1,A,2027-01-05T17:00:00Z,60,"Ht Yg
      2,A,2027-01-05T17:02:00Z,60,Ht Ho"
      """,
    """
      observation,source,start,seconds,stations,notes
      1,A,2027-01-05T17:00:00Z,60,Ho Ht,"\r2,A,2027-01-05T17:02:00,60,Ho Ht,"
      """,
  )
  expect run_on([file("s.csv", "{plan}\n"), log_on_a("Ho"), log_on_a("Ht"), log_on_a("Yg")])
    == refused("s.csv:2: a cell has both a comma and a line break, so its quotes may hide a row")
}

test "a missing ; doesn't hide a station" with scenarios {
  scans = """
    scan 001;
      start = 2027y005d17h00m00s; mode = SX; source = A;
      station = Ht : 0 sec : 60 sec : 0 ft : 1A : &n : 1;
      station = Yg : 0 sec : 60 sec : 0 ft : 1A : &n : 1
      station = Ho : 0 sec : 60 sec : 0 ft : 1A : &n : 1;
    endscan;
    """
  expect run_on([vex(scans), log_on_a("Ht"), log_on_a("Yg")])
    == refused("s.vex:6: the statement has a second '=', so a ';' may be missing")
}

test "a missing ; doesn't hide a station that lacks its = too" with scenarios {
  scans = two_scans.replace_first("endscan;", "  mode=SX\n  station Yg:0 sec:60 sec;\nendscan;")
  expect run_on([vex(scans), log_on_a("Ho"), log_on_a("Ht")])
    == refused("s.vex:7: the statement runs on into 'station', so a ';' may be missing")
}

test "text that only looks like a hidden entry, scan or station is ignored" with scenarios {
  scans = """
    {two_scans.replace("mode = SX;", "mode = two_station; * no station Yg\n ")}
    $EXPER;
      def R1; exper_description = a scan test; enddef;
    * dropped; scan 3;
    """
  ho = "# 2027-01-05T17:00:20Z record off"
  ht = """
    2027-01-05T17:00:10Z note restart at 2027-01-05T18:00:00Z
    2027-01-05T17:00:30Z fault wind until 2027-01-05T17:00:34Z tracking poorly
    2027-01-05T17:00:34Z clear wind
    """
  report = """
    Seconds by pair
      pair   scheduled  usable  share  lost  fault
      Ho/Ht        120     116  96.6%     4      4

    Seconds that pairs lost, by station
      station  lost  fault
      Ht          4      4

    Losses by cause
      cause  seconds  pairs lost  pairs cut short
      fault        4           0                1

    Seconds that pairs lost, by fault
      station  fault  seconds
      Ht       wind         4

    Pairs: 2 scheduled, 1 complete, 1 cut short, 0 lost
    Seconds: 120 scheduled, 116 usable (96.6%), 4 lost

    """
  expect run_on([vex(scans), log_on_a("Ho", ho), log_on_a("Ht", ht)], "--summary --faults")
    == printed(report)
}
