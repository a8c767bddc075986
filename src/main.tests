// Runs the real main on a simulated machine. This file tests the command line, and has the helpers
// for the files named main_SUBJECT.tests, which each test one subject in the same way.
import server/scenarios { CommandResult, run_command, start_command, write_file }
import ./seconds { timestamp }

pub data File { name: Text, contents: List<u8> }

pub fn file(name: Str, contents: [u8]) -> File { File { name, contents } }

pub fn File.text(self) -> Text { @contents.utf8_lossy() }

// Runs `scene` on a machine that has the program and these files.
pub fn with_files(files: [File], scene: fn()) {
  scenarios.run(main, autostart: false, () => {
    for each in files { write_file(each.name, each.contents) }
    scene()
  })
}

// Runs the program once, with the options and then each file's name as its arguments.
pub fn run_on(files: [File], options: Str = "") -> CommandResult {
  var outcome = CommandResult {}
  with_files(files, () => { outcome = run_command("{options} {names_of(files)}") })
  outcome
}

fn names_of(files: [File]) -> Text { files.map(each => each.name).join(" ") }

pub fn printed(report: [u8]) -> CommandResult { CommandResult { stdout: report.utf8_lossy() } }

pub fn refused(message: Str) -> CommandResult {
  CommandResult { exit_code: 1, stderr: "samestar: {message}\n" }
}

pub fn warning_of_no_log(station: Str) -> Text {
  "samestar: warning: there's no log of {station}, so all its pairs are lost\n"
}

// A CSV schedule of these rows, which begin at line 2.
pub fn csv(rows: Str) -> File {
  file("s.csv", "observation,source,start,seconds,stations\n{rows}\n")
}

// A VEX schedule of these scans, which begin at line 3.
pub fn vex(scans: Str) -> File { file("s.vex", "VEX_rev = 1.5;\n$SCHED;\n{scans}\n") }

// A log of these entries, which begin at line 2.
pub fn log(station: Str, entries: Str) -> File {
  file("{station}.log", "station {station}\n{entries}\n")
}

// The log of a dish that records A from before 17:00:00 until 17:03:20. The entries that it logs
// meanwhile begin at line 4.
pub fn log_on_a(station: Str, meanwhile: Str = "") -> File {
  entries = """
    2027-01-05T16:59:50Z track A
    2027-01-05T16:59:55Z record on
    {meanwhile}
    2027-01-05T17:03:20Z record off
    """
  log(station, entries)
}

// The log of a dish that's on time for each of these CSV rows, and is always recording.
pub fn log_on_time(station: Str, rows: Str) -> File {
  var entries = "2027-01-05T16:58:20Z record on"
  for observation in schedule.read(csv(rows).text()).observations {
    entries.add("\n{timestamp(observation.span.from - 5)} track {observation.source}")
    entries.add("\n{timestamp(observation.span.to)} note end")
  }

  log(station, entries)
}

const csv_bytes: [u8] = embed "../example/schedule.csv"
const ht_bytes: [u8] = embed "../example/ht.log"
const ho_bytes: [u8] = embed "../example/ho.log"
const yg_bytes: [u8] = embed "../example/yg.log"
pub const example_report: [u8] = embed "../example/report.txt"

pub const example_csv = file("schedule.csv", csv_bytes)
pub const example_ht = file("ht.log", ht_bytes)
pub const example_ho = file("ho.log", ho_bytes)
pub const example_yg = file("yg.log", yg_bytes)
pub const example: List<File> = [example_csv, example_ht, example_ho, example_yg]

test "the example is reported, whatever the order of its logs" with scenarios {
  with_files(example, () => {
    expect run_command("schedule.csv ht.log ho.log yg.log") == printed(example_report)
    expect run_command("schedule.csv yg.log ho.log ht.log") == printed(example_report)
  })
}

test "--summary leaves out the observations" with scenarios {
  summary = run_on(example, "--summary").stdout
  expect example_report.ends_with("  Ht/Yg: 40 s usable, 0 s lost\n\n{summary}")
}

test "a session that lost nothing has no tables of losses" with scenarios {
  with_files(example, () => {
    write_file(
      "one.csv",
      "observation,source,start,seconds,stations\n4,OJ287,2027-01-05T17:05:00Z,40,Ht Yg",
    )
    expect run_command("--summary one.csv ht.log yg.log").stdout == """
      Seconds by pair
        pair   scheduled  usable   share  lost
        Ht/Yg         40      40  100.0%     0

      Pairs: 1 scheduled, 1 complete, 0 cut short, 0 lost
      Seconds: 40 scheduled, 40 usable (100.0%), 0 lost

      """
  })
}

test "a station with no log gets a warning, and loses its pairs" with scenarios {
  with_files(example, () => {
    outcome = run_command("schedule.csv ht.log ho.log")
    expect outcome.exit_code == 0
    expect outcome.stderr == warning_of_no_log("Yg")
    expect outcome.stdout.contains(
      "  Ht/Yg: 0 s usable, 40 s lost\n    17:05:00-17:05:40  40 s  no log at Yg\n"
    )
  })
}

test "a file that can't be used is named, and no report is printed" with scenarios {
  with_files(example, () => {
    write_file("stray.log", "station HT\n")
    write_file("bad.log", "station Ho\n\n\u{1b}[2J idle\n")
    write_file("latin.log", concat(["station Ho\n# ", [0xe9]]))
    expect run_command("ht.log ho.log")
      == refused("ht.log:1: the header has no column 'observation'")
    expect run_command("schedule.csv stray.log") == refused("stray.log: HT isn't in the schedule")
    expect run_command("schedule.csv ht.log ht.log")
      == refused("ht.log: there's already a log of Ht")
    expect run_command("schedule.csv latin.log") == refused("latin.log:2: the line isn't UTF-8")
    expect run_command("schedule.csv ht.log bad.log")
      == refused(`bad.log:3: '\x1b[2J' isn't a time like 2027-01-05T17:00:00Z`)
  })
}

test "a wrong command line or a missing file exits with 2" with scenarios {
  with_files(example, () => {
    expect run_command("schedule.csv x")
      == CommandResult { exit_code: 2, stderr: "samestar: \"x\": no such file or folder\n" }
    expect run_command("schedule.csv").exit_code == 2
    expect run_command("--help").stdout.contains("usage")
  })
}

test "a reader that goes away ends the tool with 141" with scenarios {
  with_files(example, () => {
    process = start_command("schedule.csv ht.log ho.log yg.log")
    process.close_output()
    expect process.wait_for_exit(1m) == 141
  })
}

// The report for a schedule of these rows, if Ht logs these entries and Yg is always on time.
fn report_of(rows: Str, entries: Str, options: Str = "") -> Text {
  plan = "observation,source,start,seconds,stations\n{rows}\n"
  var on_time = "station Yg\n2027-01-05T16:58:20Z record on\n", report = ""
  for observation in schedule.read(plan).observations {
    on_time.add("{timestamp(observation.span.from - 5)} track {observation.source}\n")
    on_time.add("{timestamp(observation.span.to)} note end\n")
  }

  scenarios.run(main, autostart: false, () => {
    write_file("s.csv", plan)
    write_file("Ht.log", "station Ht\n{entries}\n")
    write_file("Yg.log", on_time)
    outcome = run_command("{options} s.csv Ht.log Yg.log")
    expect (outcome.exit_code, outcome.stderr) == (0, "")
    report = outcome.stdout
  })

  report
}

test "a spreadsheet's empty rows are left out of the report" with scenarios {
  rows = """
    001,A,2027-01-05T17:00:00Z,30,Ht Yg
    ,,,,
    002,B,2027-01-05T17:01:00Z,30,Ht Yg
    ,,,,
    """
  entries = """
    2027-01-05T16:58:20Z record on
    2027-01-05T16:58:20Z track A
    2027-01-05T17:00:30Z turn B
    2027-01-05T17:00:50Z track B
    2027-01-05T17:01:30Z note end
    """
  expect report_of(rows, entries, "--summary") == """
    Seconds by pair
      pair   scheduled  usable   share  lost
      Ht/Yg         60      60  100.0%     0

    Pairs: 2 scheduled, 2 complete, 0 cut short, 0 lost
    Seconds: 60 scheduled, 60 usable (100.0%), 0 lost

    """
}

// Runs the program on a schedule in a file called `name`, and on each station's entries.
fn run_on_named(name: Str, plan: Str, logs: [(Str, Str)], options: Str = "") -> CommandResult {
  var outcome = CommandResult {}
  scenarios.run(main, autostart: false, () => {
    write_file(name, "{plan}\n")
    var command = "{options} {name}"
    for (station, entries) in logs {
      write_file("{station}.log", "station {station}\n{entries}\n")
      command.add(" {station}.log")
    }

    outcome = run_command(command)
  })

  outcome
}

// A session in which Ho leaves the first observation early, and Yg joins it late.
fn expect_report_of_parts(name: Str, plan: Str) {
  ho = """
    2027-01-05T16:59:50Z track 0537-441
    2027-01-05T17:00:00Z record on
    2027-01-05T17:00:40Z record off
    """
  ht = """
    2027-01-05T16:59:50Z track 0537-441
    2027-01-05T17:00:00Z record on
    2027-01-05T17:00:35Z fault wind
    2027-01-05T17:00:50Z clear wind
    2027-01-05T17:01:00Z turn OJ287
    2027-01-05T17:01:40Z track OJ287
    2027-01-05T17:02:30Z record off
    """
  yg = """
    2027-01-05T16:59:50Z turn 0537-441
    2027-01-05T17:00:10Z record on
    2027-01-05T17:00:14Z track 0537-441
    2027-01-05T17:01:00Z turn OJ287
    2027-01-05T17:01:40Z track OJ287
    2027-01-05T17:02:30Z record off
    """
  report = """
    Observation 005-1700: 0537-441 at 2027-01-05T17:00:00Z for 60 s
      Parts: Ho 0-40, Ht 0-60, Yg 10-60
      Ho/Ht: 35 s usable, 5 s lost
        17:00:00-17:00:35  35 s  usable
        17:00:35-17:00:40   5 s  fault at Ht
      Ho/Yg: 26 s usable, 4 s lost
        17:00:10-17:00:14   4 s  late at Yg
        17:00:14-17:00:40  26 s  usable
      Ht/Yg: 31 s usable, 19 s lost
        17:00:10-17:00:14   4 s  late at Yg
        17:00:14-17:00:35  21 s  usable
        17:00:35-17:00:50  15 s  fault at Ht
        17:00:50-17:01:00  10 s  usable

    Observation 005-1702: OJ287 at 2027-01-05T17:02:00Z for 30 s
      Ht/Yg: 30 s usable, 0 s lost

    Seconds that stations lost by arriving late
      station  observation  late  carried over  from  began at
      Yg       005-1700        4             0

    Seconds by pair
      pair   scheduled  usable  share  lost  fault  late
      Ho/Ht         40      35  87.5%     5      5     0
      Ho/Yg         30      26  86.6%     4      0     4
      Ht/Yg         80      61  76.2%    19     15     4

    Seconds that pairs lost, by station
      station  lost  fault  late
      Ht         20     20     0
      Yg          8      0     8

    Losses by cause
      cause  seconds  pairs lost  pairs cut short
      fault       20           0                2
      late         8           0                1

    Pairs: 4 scheduled, 1 complete, 3 cut short, 0 lost
    Seconds: 150 scheduled, 122 usable (81.3%), 28 lost

    """
  expect run_on_named(name, plan, [("Ho", ho), ("Ht", ht), ("Yg", yg)])
    == CommandResult { stdout: report }
}

test "a pair is reported for the seconds that its parts share" with scenarios {
  plan = """
    observation,source,start,seconds,stations
    005-1700,0537-441,2027-01-05T17:00:00Z,10-60 60 40,Yg Ht Ho
    005-1702,OJ287,2027-01-05T17:02:00Z,30,Ht Yg
    """
  expect_report_of_parts("s.csv", plan)
}

test "a dish stays on from the end of its own part, while the others carry on" with scenarios {
  plan = """
    observation,source,start,seconds,stations
    001,A,2027-01-05T17:00:00Z,40 150 150,Ht Ho Yg
    002,B,2027-01-05T17:00:40Z,20-60 60,Ht Wz
    """
  ho = """
    2027-01-05T16:59:50Z track A
    2027-01-05T17:00:00Z record on
    2027-01-05T17:02:30Z record off
    """
  yg = """
    2027-01-05T16:59:50Z track A
    2027-01-05T17:00:00Z record on
    2027-01-05T17:02:30Z record off
    """
  ht = """
    2027-01-05T16:59:50Z turn A
    2027-01-05T17:00:00Z record on
    2027-01-05T17:00:15Z track A
    2027-01-05T17:00:52Z turn B
    2027-01-05T17:01:20Z track B
    2027-01-05T17:01:40Z record off
    """
  wz = """
    2027-01-05T16:59:50Z track B
    2027-01-05T17:00:40Z record on
    2027-01-05T17:01:40Z record off
    """
  outcome = run_on_named("s.csv", plan, [("Ho", ho), ("Yg", yg), ("Ht", ht), ("Wz", wz)])
  report = """
    Observation 001: A at 2027-01-05T17:00:00Z for 150 s
      Parts: Ho 0-150, Ht 0-40, Yg 0-150
      Ho/Ht: 25 s usable, 15 s lost
        17:00:00-17:00:15   15 s  late at Ht
        17:00:15-17:00:40   25 s  usable
      Ho/Yg: 150 s usable, 0 s lost
      Ht/Yg: 25 s usable, 15 s lost
        17:00:00-17:00:15   15 s  late at Ht
        17:00:15-17:00:40   25 s  usable

    Observation 002: B at 2027-01-05T17:00:40Z for 60 s
      Parts: Ht 20-60, Wz 0-60
      Ht/Wz: 20 s usable, 20 s lost
        17:01:00-17:01:12  12 s  carried over at Ht
        17:01:12-17:01:20   8 s  late at Ht
        17:01:20-17:01:40  20 s  usable

    Seconds that stations lost by arriving late
      station  observation  late  carried over  from  began at
      Ht       001            15             0
      Ht       002             8            12  001   001

    Seconds by pair
      pair   scheduled  usable   share  lost  carried over  late
      Ho/Ht         40      25   62.5%    15             0    15
      Ho/Yg        150     150  100.0%     0             0     0
      Ht/Wz         40      20   50.0%    20            12     8
      Ht/Yg         40      25   62.5%    15             0    15

    Seconds that pairs lost, by station
      station  lost  carried over  late
      Ht         50            12    38

    Losses by cause
      cause         seconds  pairs lost  pairs cut short
      carried over       12           0                1
      late               38           0                2

    Pairs: 4 scheduled, 1 complete, 3 cut short, 0 lost
    Seconds: 270 scheduled, 220 usable (81.4%), 50 lost

    """
  expect outcome == CommandResult { stdout: report }
}

test "lateness counts in seconds that no partner shares" with scenarios {
  plan = """
    observation,source,start,seconds,stations
    001,A,2027-01-05T17:00:00Z,30 60 30-60,Ho Ht Yg
    002,B,2027-01-05T17:01:40Z,0-60 20-60,Ht Yg
    003,B,2027-01-05T17:03:20Z,5-25,Ht Yg
    """
  ho = """
    2027-01-05T16:59:50Z track A
    2027-01-05T17:00:00Z record on
    2027-01-05T17:01:00Z record off
    """
  ht = """
    2027-01-05T16:59:50Z track A
    2027-01-05T17:00:00Z record on
    2027-01-05T17:01:00Z turn B
    2027-01-05T17:01:48Z track B
    2027-01-05T17:03:45Z record off
    """
  yg = """
    2027-01-05T16:59:50Z track A
    2027-01-05T17:00:00Z record on
    2027-01-05T17:01:00Z turn B
    2027-01-05T17:01:55Z track B
    2027-01-05T17:03:45Z record off
    """
  outcome = run_on_named("s.csv", plan, [("Ho", ho), ("Ht", ht), ("Yg", yg)])
  report = """
    Observation 001: A at 2027-01-05T17:00:00Z for 60 s
      Parts: Ho 0-30, Ht 0-60, Yg 30-60
      Ho/Ht: 30 s usable, 0 s lost
      Ht/Yg: 30 s usable, 0 s lost

    Observation 002: B at 2027-01-05T17:01:40Z for 60 s
      Parts: Ht 0-60, Yg 20-60
      Ht/Yg: 40 s usable, 0 s lost

    Observation 003: B at 2027-01-05T17:03:20Z for 25 s
      Parts: Ht 5-25, Yg 5-25
      Ht/Yg: 20 s usable, 0 s lost

    Seconds that stations lost by arriving late
      station  observation  late  carried over  from  began at
      Ht       002             8             0

    Seconds by pair
      pair   scheduled  usable   share  lost
      Ho/Ht         30      30  100.0%     0
      Ht/Yg         90      90  100.0%     0

    Pairs: 4 scheduled, 4 complete, 0 cut short, 0 lost
    Seconds: 120 scheduled, 120 usable (100.0%), 0 lost

    """
  expect outcome == CommandResult { stdout: report }
}

const on_a = """
  2027-01-05T16:59:50Z track A
  2027-01-05T17:00:00Z record on
  2027-01-05T17:03:20Z record off
  """

test "an observation with no pair is refused" with scenarios {
  plan = """
    observation,source,start,seconds,stations
    001,A,2027-01-05T17:00:00Z,40 30,Ht Yg
    002,A,2027-01-05T17:01:40Z,30 30-60,Ht Yg
    """
  outcome = run_on_named("s.csv", plan, [("Ht", on_a), ("Yg", on_a)])
  expect outcome == refused("s.csv:3: no two of the observation's stations share a second")
}

test "a VEX schedule gives the same report, whatever its file's name" with scenarios {
  plan = """
    VEX_rev = 1.5;
    * Only the $SCHED; block matters.
    $EXPER;
      def R1999; exper_description = "a short test; two scans"; enddef;
    $SCHED;
      scan 005-1700;
        start = 2027y005d17h00m00s;
        mode = GEOSX.SX;
        source = 0537-441;
        station = Yg :   10 sec :    60 sec :     0 ft : 1A : &n : 1; * slow; slew = 70 sec
        station = Ht :    0 sec :    60 sec :     0 ft : 1A :    : 1;
    *   station = Wz :    0 sec :    60 sec :     0 ft : 1A : &n : 1;
        station = Ho :    0 sec :
                         40 sec :     0 ft : 1A :    : 1;
      endscan;
      scan 005-1702; station=Ht:0 sec:30 sec; station=Yg:0 sec:30 sec;
        source=OJ287; start=2027y005d17h02m00s; endscan;
    $SCHEDULING_PARAMS;
      def SKED_PARAMS;
      start_literal(sked);
    $PARAM
    DESCRIPTION a scan of 12" dishes
      end_literal(sked);
      enddef;
    """
  expect_report_of_parts("r1999.txt", plan)
}

test "a missing ; doesn't hide a station" with scenarios {
  plan = """
    VEX_rev = 1.5;
    $SCHED;
    scan 001;
      start = 2027y005d17h00m00s; mode = SX; source = A;
      station = Ht : 0 sec : 60 sec : 0 ft : 1A : &n : 1;
      station = Yg : 0 sec : 60 sec : 0 ft : 1A : &n : 1
      station = Ho : 0 sec : 60 sec : 0 ft : 1A : &n : 1;
    endscan;
    """
  outcome = run_on_named("s.vex", plan, [("Ht", on_a), ("Yg", on_a)])
  expect outcome == refused("s.vex:6: the statement has a second '=', so a ';' may be missing")
}

test "a station is booked from a scan's start, even if its part starts later" with scenarios {
  plan = """
    VEX_rev = 1.5;
    $SCHED;
    scan 001;
      start = 2027y005d17h00m00s; mode = SX; source = A;
      station = Ht : 0 sec : 40 sec : 0 ft : 1A : &n : 1;
      station = Yg : 0 sec : 30 sec : 0 ft : 1A : &n : 1;
    endscan;
    scan 002;
      start = 2027y005d17h00m39s; mode = SX; source = A;
      station = Ht : 20 sec : 60 sec : 0 ft : 1A : &n : 1;
      station = Yg : 0 sec : 60 sec : 0 ft : 1A : &n : 1;
    endscan;
    """
  outcome = run_on_named("s.vex", plan, [("Ht", on_a), ("Yg", on_a)])
  expect outcome == refused("s.vex:8: Ht is still in 001 then")
}

const one_minute = """
  observation,source,start,seconds,stations
  1,A,2027-01-05T17:00:00Z,60,Ho Ht
  """

// The entries of a dish that records A throughout, and logs these lines meanwhile.
fn on_a_with(lines: [Str]) -> Text {
  """
    2027-01-05T16:59:50Z track A
    2027-01-05T16:59:55Z record on
    {lines.join("\n")}
    2027-01-05T17:03:20Z record off
    """
}

test "a torn line doesn't hide the entry that's written after it" with scenarios {
  ht = on_a_with(["2027-01-05T17:00:10Z note rebo2027-01-05T17:00:20Z record off"])
  expect run_on_named("s.csv", one_minute, [("Ho", on_a_with([])), ("Ht", ht)])
    == refused("Ht.log:4: the entry has another entry in it, so a line break may be missing")
}

test "a comma after a fault's name doesn't make it last for good" with scenarios {
  plan = """
    observation,source,start,seconds,stations,notes,more
    1,A,2027-01-05T17:00:00Z,60,"Ho
    Ht","low, faint, windy","two
    lines"
    """
  ho = on_a_with([
    "2027-01-05T17:00:20Z fault receiver: too warm",
    "2027-01-05T17:00:25Z clear receiver...",
    "2027-01-05T17:00:40Z fault rx.1, no lock",
    "2027-01-05T17:00:42Z clear rx.1",
  ])
  ht = on_a_with([
    "2027-01-05T17:00:01Z fault wind",
    "2027-01-05T17:00:02Z fault wind, gusting",
    "2027-01-05T17:00:10Z clear wind",
  ])
  report = """
    Observation 1: A at 2027-01-05T17:00:00Z for 60 s
      Ho/Ht: 44 s usable, 16 s lost
        17:00:00-17:00:01   1 s  usable
        17:00:01-17:00:10   9 s  fault at Ht
        17:00:10-17:00:20  10 s  usable
        17:00:20-17:00:25   5 s  fault at Ho
        17:00:25-17:00:40  15 s  usable
        17:00:40-17:00:42   2 s  fault at Ho
        17:00:42-17:01:00  18 s  usable

    Seconds by pair
      pair   scheduled  usable  share  lost  fault
      Ho/Ht         60      44  73.3%    16     16

    Seconds that pairs lost, by station
      station  lost  fault
      Ho          7      7
      Ht          9      9

    Losses by cause
      cause  seconds  pairs lost  pairs cut short
      fault       16           0                1

    Seconds that pairs lost, by fault
      station  fault     seconds
      Ht       wind            9
      Ho       receiver        5
      Ho       rx.1            2

    Pairs: 1 scheduled, 0 complete, 1 cut short, 0 lost
    Seconds: 60 scheduled, 44 usable (73.3%), 16 lost

    """
  expect run_on_named("s.csv", plan, [("Ho", ho), ("Ht", ht)], "--faults")
    == CommandResult { stdout: report }
}

const two_scans = """
  VEX_rev = 1.5;
  $SCHED;
  scan 1;
    start = 2027y005d17h00m00s; mode = SX; source = A;
    station = Ho : 0 sec : 60 sec : 0 ft : 1A : &n : 1;
    station = Ht : 0 sec : 60 sec : 0 ft : 1A : &n : 1;
  endscan;
  scan 2;
    start = 2027y005d17h02m00s; mode = SX; source = A;
    station = Ho : 0 sec : 60 sec : 0 ft : 1A : &n : 1;
    station = Ht : 0 sec : 60 sec : 0 ft : 1A : &n : 1;
  endscan;
  """

test "a stray $ line doesn't drop the scans after it" with scenarios {
  (stray, line) = each(("$ second half\nscan 2;", 9), ("$SHED;  scan 2 ;", 8))
  expect run_on_named("s.vex", two_scans.replace("scan 2;", stray), [("Ho", on_a), ("Ht", on_a)])
    == refused(
      "s.vex:{line}: the scan is outside the $SCHED block, which ends at the next '$' line"
    )
}

test "two stray quotes don't hide a row" with scenarios {
  plan = each(
    """
      observation,source,start,seconds,stations
      1,A,2027-01-05T17:00:00Z,60,"Ht Yg
      2,A,2027-01-05T17:02:00Z,60,Ht Ho"
      """,
    """
      observation,source,start,seconds,stations,notes
      1,A,2027-01-05T17:00:00Z,60,Ho Ht,"\r2,A,2027-01-05T17:02:00,60,Ho Ht,"
      """,
  )
  expect run_on_named("s.csv", plan, [("Ho", on_a), ("Ht", on_a), ("Yg", on_a)])
    == refused("s.csv:2: a cell has both a comma and a line break, so its quotes may hide a row")
}

test "a missing ; doesn't hide a station that lacks its = too" with scenarios {
  plan = two_scans.replace_first("endscan;", "  mode=SX\n  station Yg:0 sec:60 sec;\nendscan;")
  expect run_on_named("s.vex", plan, [("Ho", on_a), ("Ht", on_a)])
    == refused("s.vex:7: the statement runs on into 'station', so a ';' may be missing")
}

test "text that only looks like a hidden entry, scan or station is ignored" with scenarios {
  plan = """
    {two_scans.replace("mode = SX;", "mode = two_station; * no station Yg\n ")}
    $EXPER;
      def R1; exper_description = a scan test; enddef;
    * dropped; scan 3;
    """
  ho = on_a_with(["# 2027-01-05T17:00:20Z record off"])
  ht = on_a_with([
    "2027-01-05T17:00:10Z note restart at 2027-01-05T18:00:00Z",
    "2027-01-05T17:00:30Z fault wind until 2027-01-05T17:00:34Z tracking poorly",
    "2027-01-05T17:00:34Z clear wind",
  ])
  report = """
    Seconds by pair
      pair   scheduled  usable  share  lost  fault
      Ho/Ht        120     116  96.6%     4      4

    Seconds that pairs lost, by station
      station  lost  fault
      Ht          4      4

    Losses by cause
      cause  seconds  pairs lost  pairs cut short
      fault        4           0                1

    Seconds that pairs lost, by fault
      station  fault  seconds
      Ht       wind         4

    Pairs: 2 scheduled, 1 complete, 1 cut short, 0 lost
    Seconds: 120 scheduled, 116 usable (96.6%), 4 lost

    """
  expect run_on_named("s.vex", plan, [("Ho", ho), ("Ht", ht)], "--summary --faults")
    == CommandResult { stdout: report }
}
