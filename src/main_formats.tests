// Runs main on schedules as other programs write them: a spreadsheet's CSV, and VEX.
import server/scenarios
import ./main { csv, file, log, log_on_time, printed, run_on }
import ./main_parts { expect_report_of_parts }

test "a spreadsheet's empty rows are left out of the report" with scenarios {
  rows = """
    001,A,2027-01-05T17:00:00Z,30,Ht Yg
    ,,,,
    002,B,2027-01-05T17:01:00Z,30,Ht Yg
    ,,,,
    """
  ht = """
    2027-01-05T16:58:20Z record on
    2027-01-05T16:58:20Z track A
    2027-01-05T17:00:30Z turn B
    2027-01-05T17:00:50Z track B
    2027-01-05T17:01:30Z note end
    """
  report = """
    Seconds by pair
      pair   scheduled  usable   share  lost
      Ht/Yg         60      60  100.0%     0

    Pairs: 2 scheduled, 2 complete, 0 cut short, 0 lost
    Seconds: 60 scheduled, 60 usable (100.0%), 0 lost

    """
  expect run_on([csv(rows), log("Ht", ht), log_on_time("Yg", rows)], "--summary") == printed(report)
}

test "a spreadsheet's export is read, though it runs past midnight in two time zones"
    with scenarios {
  plan = "\u{feff}Stations,Start,Note,Seconds,Source,Observation,Note\r\n"
    + "Ht Ho,2027-01-06T01:59:40+02:00,,40,B,b,\r\n"
    + "Ho Ht,2027-01-05T23:58:00Z,clear,60,A,a,cold\r\n"
  ho = """
    2027-01-05T23:57:50Z track A
    2027-01-05T23:57:55Z record on
    2027-01-05T23:59:00Z turn B
    2027-01-05T23:59:30Z track B
    2027-01-06T00:00:20Z record off
    """
  ht = """
    2027-01-06T01:57:50+02:00 track A
    2027-01-06T01:57:55+02:00 record on
    2027-01-06T01:59:00+02:00 turn B
    2027-01-06T02:00:04.500+02:00 track B
    2027-01-06T02:00:20+02:00 record off
    """
  report = """
    Observation a: A at 2027-01-05T23:58:00Z for 60 s
      Ho/Ht: 60 s usable, 0 s lost

    Observation b: B at 2027-01-05T23:59:40Z for 40 s
      Ho/Ht: 15 s usable, 25 s lost
        23:59:40-00:00:05  25 s  late at Ht
        00:00:05-00:00:20  15 s  usable

    Seconds that stations lost by arriving late
      station  observation  late  carried over  from  began at
      Ht       b              25             0

    Seconds by pair
      pair   scheduled  usable  share  lost  late
      Ho/Ht        100      75  75.0%    25    25

    Seconds that pairs lost, by station
      station  lost  late
      Ht         25    25

    Losses by cause
      cause  seconds  pairs lost  pairs cut short
      late        25           0                1

    Pairs: 2 scheduled, 1 complete, 1 cut short, 0 lost
    Seconds: 100 scheduled, 75 usable (75.0%), 25 lost

    """
  expect run_on([file("s.csv", plan), log("Ho", ho), log("Ht", ht)]) == printed(report)
}

test "a VEX schedule gives the same report, whatever its file's name" with scenarios {
  plan = """
    VEX_rev = 1.5;
    * Only the $SCHED; block matters.
    $EXPER;
      def R1999; exper_description = "a short test; two scans"; enddef;
    $SCHED;
      scan 005-1700;
        start = 2027y005d17h00m00s;
        mode = GEOSX.SX;
        source = 0537-441;
        station = Yg :   10 sec :    60 sec :     0 ft : 1A : &n : 1; * slow; slew = 70 sec
        station = Ht :    0 sec :    60 sec :     0 ft : 1A :    : 1;
    *   station = Wz :    0 sec :    60 sec :     0 ft : 1A : &n : 1;
        station = Ho :    0 sec :
                         40 sec :     0 ft : 1A :    : 1;
      endscan;
      scan 005-1702; station=Ht:0 sec:30 sec; station=Yg:0 sec:30 sec;
        source=OJ287; start=2027y005d17h02m00s; endscan;
    $SCHEDULING_PARAMS;
      def SKED_PARAMS;
      start_literal(sked);
    $PARAM
    DESCRIPTION a scan of 12" dishes
      end_literal(sked);
      enddef;
    """
  expect_report_of_parts(file("r1999.txt", "{plan}\n"))
}
