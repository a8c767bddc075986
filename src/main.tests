// Runs the real main on a simulated machine. This file tests the command line, and has the helpers
// for the files named main_SUBJECT.tests, which each test one subject in the same way.
import server/scenarios { CommandResult, run_command, start_command, write_file }
import ./seconds { timestamp }

pub data File { name: Text, contents: List<u8> }

pub fn file(name: Str, contents: [u8]) -> File { File { name, contents } }

pub fn File.text(self) -> Text { @contents.utf8_lossy() }

// Runs `scene` on a machine that has the program and these files.
pub fn with_files(files: [File], scene: fn()) {
  scenarios.run(main, autostart: false, () => {
    for each in files { write_file(each.name, each.contents) }
    scene()
  })
}

// Runs the program once, with the options and then each file's name as its arguments.
pub fn run_on(files: [File], options: Str = "") -> CommandResult {
  var outcome = CommandResult {}
  with_files(files, () => { outcome = run_command("{options} {names_of(files)}") })
  outcome
}

fn names_of(files: [File]) -> Text { files.map(each => each.name).join(" ") }

pub fn printed(report: [u8]) -> CommandResult { CommandResult { stdout: report.utf8_lossy() } }

pub fn refused(message: Str) -> CommandResult {
  CommandResult { exit_code: 1, stderr: "samestar: {message}\n" }
}

pub fn warning_of_no_log(station: Str) -> Text {
  "samestar: warning: there's no log of {station}, so all its pairs are lost\n"
}

// A CSV schedule of these rows, which begin at line 2.
pub fn csv(rows: Str) -> File {
  file("s.csv", "observation,source,start,seconds,stations\n{rows}\n")
}

// A VEX schedule of these scans, which begin at line 3.
pub fn vex(scans: Str) -> File { file("s.vex", "VEX_rev = 1.5;\n$SCHED;\n{scans}\n") }

// A log of these entries, which begin at line 2.
pub fn log(station: Str, entries: Str) -> File {
  file("{station}.log", "station {station}\n{entries}\n")
}

// The log of a dish that records A from before 17:00:00 until 17:03:20. The entries that it logs
// meanwhile begin at line 4.
pub fn log_on_a(station: Str, meanwhile: Str = "") -> File {
  entries = """
    2027-01-05T16:59:50Z track A
    2027-01-05T16:59:55Z record on
    {meanwhile}
    2027-01-05T17:03:20Z record off
    """
  log(station, entries)
}

// The log of a dish that's on time for each of these CSV rows, and is always recording.
pub fn log_on_time(station: Str, rows: Str) -> File {
  var entries = "2027-01-05T16:58:20Z record on"
  for observation in schedule.read(csv(rows).text()).observations {
    entries.add("\n{timestamp(observation.span.from - 5)} track {observation.source}")
    entries.add("\n{timestamp(observation.span.to)} note end")
  }

  log(station, entries)
}

const csv_bytes: [u8] = embed "../example/schedule.csv"
const ht_bytes: [u8] = embed "../example/ht.log"
const ho_bytes: [u8] = embed "../example/ho.log"
const yg_bytes: [u8] = embed "../example/yg.log"
pub const example_report: [u8] = embed "../example/report.txt"

pub const example_csv = file("schedule.csv", csv_bytes)
pub const example_ht = file("ht.log", ht_bytes)
pub const example_ho = file("ho.log", ho_bytes)
pub const example_yg = file("yg.log", yg_bytes)
pub const example: List<File> = [example_csv, example_ht, example_ho, example_yg]

test "the example is reported, whatever the order of its logs" with scenarios {
  with_files(example, () => {
    expect run_command("schedule.csv ht.log ho.log yg.log") == printed(example_report)
    expect run_command("schedule.csv yg.log ho.log ht.log") == printed(example_report)
  })
}

test "--summary leaves out the observations" with scenarios {
  summary = run_on(example, "--summary").stdout
  expect example_report.ends_with("  Ht/Yg: 40 s usable, 0 s lost\n\n{summary}")
}

test "a session that lost nothing has no tables of losses" with scenarios {
  with_files(example, () => {
    write_file(
      "one.csv",
      "observation,source,start,seconds,stations\n4,OJ287,2027-01-05T17:05:00Z,40,Ht Yg",
    )
    expect run_command("--summary one.csv ht.log yg.log").stdout == """
      Seconds by pair
        pair   scheduled  usable   share  lost
        Ht/Yg         40      40  100.0%     0

      Pairs: 1 scheduled, 1 complete, 0 cut short, 0 lost
      Seconds: 40 scheduled, 40 usable (100.0%), 0 lost

      """
  })
}

test "a station with no log gets a warning, and loses its pairs" with scenarios {
  with_files(example, () => {
    outcome = run_command("schedule.csv ht.log ho.log")
    expect outcome.exit_code == 0
    expect outcome.stderr == warning_of_no_log("Yg")
    expect outcome.stdout.contains(
      "  Ht/Yg: 0 s usable, 40 s lost\n    17:05:00-17:05:40  40 s  no log at Yg\n"
    )
  })
}

test "a file that can't be used is named, and no report is printed" with scenarios {
  with_files(example, () => {
    write_file("stray.log", "station HT\n")
    write_file("bad.log", "station Ho\n\n\u{1b}[2J idle\n")
    write_file("latin.log", concat(["station Ho\n# ", [0xe9]]))
    expect run_command("ht.log ho.log")
      == refused("ht.log:1: the header has no column 'observation'")
    expect run_command("schedule.csv stray.log") == refused("stray.log: HT isn't in the schedule")
    expect run_command("schedule.csv ht.log ht.log")
      == refused("ht.log: there's already a log of Ht")
    expect run_command("schedule.csv latin.log") == refused("latin.log:2: the line isn't UTF-8")
    expect run_command("schedule.csv ht.log bad.log")
      == refused(`bad.log:3: '\x1b[2J' isn't a time like 2027-01-05T17:00:00Z`)
  })
}

test "a wrong command line or a missing file exits with 2" with scenarios {
  with_files(example, () => {
    expect run_command("schedule.csv x")
      == CommandResult { exit_code: 2, stderr: "samestar: \"x\": no such file or folder\n" }
    expect run_command("schedule.csv").exit_code == 2
    expect run_command("--help").stdout.contains("usage")
  })
}

test "a reader that goes away ends the tool with 141" with scenarios {
  with_files(example, () => {
    process = start_command("schedule.csv ht.log ho.log yg.log")
    process.close_output()
    expect process.wait_for_exit(1m) == 141
  })
}

// Runs the program on a schedule in a file called `name`, and on each station's entries.
fn run_on_named(name: Str, plan: Str, logs: [(Str, Str)], options: Str = "") -> CommandResult {
  var outcome = CommandResult {}
  scenarios.run(main, autostart: false, () => {
    write_file(name, "{plan}\n")
    var command = "{options} {name}"
    for (station, entries) in logs {
      write_file("{station}.log", "station {station}\n{entries}\n")
      command.add(" {station}.log")
    }

    outcome = run_command(command)
  })

  outcome
}

const on_a = """
  2027-01-05T16:59:50Z track A
  2027-01-05T17:00:00Z record on
  2027-01-05T17:03:20Z record off
  """

test "an observation with no pair is refused" with scenarios {
  plan = """
    observation,source,start,seconds,stations
    001,A,2027-01-05T17:00:00Z,40 30,Ht Yg
    002,A,2027-01-05T17:01:40Z,30 30-60,Ht Yg
    """
  outcome = run_on_named("s.csv", plan, [("Ht", on_a), ("Yg", on_a)])
  expect outcome == refused("s.csv:3: no two of the observation's stations share a second")
}

test "a missing ; doesn't hide a station" with scenarios {
  plan = """
    VEX_rev = 1.5;
    $SCHED;
    scan 001;
      start = 2027y005d17h00m00s; mode = SX; source = A;
      station = Ht : 0 sec : 60 sec : 0 ft : 1A : &n : 1;
      station = Yg : 0 sec : 60 sec : 0 ft : 1A : &n : 1
      station = Ho : 0 sec : 60 sec : 0 ft : 1A : &n : 1;
    endscan;
    """
  outcome = run_on_named("s.vex", plan, [("Ht", on_a), ("Yg", on_a)])
  expect outcome == refused("s.vex:6: the statement has a second '=', so a ';' may be missing")
}

test "a station is booked from a scan's start, even if its part starts later" with scenarios {
  plan = """
    VEX_rev = 1.5;
    $SCHED;
    scan 001;
      start = 2027y005d17h00m00s; mode = SX; source = A;
      station = Ht : 0 sec : 40 sec : 0 ft : 1A : &n : 1;
      station = Yg : 0 sec : 30 sec : 0 ft : 1A : &n : 1;
    endscan;
    scan 002;
      start = 2027y005d17h00m39s; mode = SX; source = A;
      station = Ht : 20 sec : 60 sec : 0 ft : 1A : &n : 1;
      station = Yg : 0 sec : 60 sec : 0 ft : 1A : &n : 1;
    endscan;
    """
  outcome = run_on_named("s.vex", plan, [("Ht", on_a), ("Yg", on_a)])
  expect outcome == refused("s.vex:8: Ht is still in 001 then")
}

const one_minute = """
  observation,source,start,seconds,stations
  1,A,2027-01-05T17:00:00Z,60,Ho Ht
  """

// The entries of a dish that records A throughout, and logs these lines meanwhile.
fn on_a_with(lines: [Str]) -> Text {
  """
    2027-01-05T16:59:50Z track A
    2027-01-05T16:59:55Z record on
    {lines.join("\n")}
    2027-01-05T17:03:20Z record off
    """
}

test "a torn line doesn't hide the entry that's written after it" with scenarios {
  ht = on_a_with(["2027-01-05T17:00:10Z note rebo2027-01-05T17:00:20Z record off"])
  expect run_on_named("s.csv", one_minute, [("Ho", on_a_with([])), ("Ht", ht)])
    == refused("Ht.log:4: the entry has another entry in it, so a line break may be missing")
}

test "a comma after a fault's name doesn't make it last for good" with scenarios {
  plan = """
    observation,source,start,seconds,stations,notes,more
    1,A,2027-01-05T17:00:00Z,60,"Ho
    Ht","low, faint, windy","two
    lines"
    """
  ho = on_a_with([
    "2027-01-05T17:00:20Z fault receiver: too warm",
    "2027-01-05T17:00:25Z clear receiver...",
    "2027-01-05T17:00:40Z fault rx.1, no lock",
    "2027-01-05T17:00:42Z clear rx.1",
  ])
  ht = on_a_with([
    "2027-01-05T17:00:01Z fault wind",
    "2027-01-05T17:00:02Z fault wind, gusting",
    "2027-01-05T17:00:10Z clear wind",
  ])
  report = """
    Observation 1: A at 2027-01-05T17:00:00Z for 60 s
      Ho/Ht: 44 s usable, 16 s lost
        17:00:00-17:00:01   1 s  usable
        17:00:01-17:00:10   9 s  fault at Ht
        17:00:10-17:00:20  10 s  usable
        17:00:20-17:00:25   5 s  fault at Ho
        17:00:25-17:00:40  15 s  usable
        17:00:40-17:00:42   2 s  fault at Ho
        17:00:42-17:01:00  18 s  usable

    Seconds by pair
      pair   scheduled  usable  share  lost  fault
      Ho/Ht         60      44  73.3%    16     16

    Seconds that pairs lost, by station
      station  lost  fault
      Ho          7      7
      Ht          9      9

    Losses by cause
      cause  seconds  pairs lost  pairs cut short
      fault       16           0                1

    Seconds that pairs lost, by fault
      station  fault     seconds
      Ht       wind            9
      Ho       receiver        5
      Ho       rx.1            2

    Pairs: 1 scheduled, 0 complete, 1 cut short, 0 lost
    Seconds: 60 scheduled, 44 usable (73.3%), 16 lost

    """
  expect run_on_named("s.csv", plan, [("Ho", ho), ("Ht", ht)], "--faults")
    == CommandResult { stdout: report }
}

const two_scans = """
  VEX_rev = 1.5;
  $SCHED;
  scan 1;
    start = 2027y005d17h00m00s; mode = SX; source = A;
    station = Ho : 0 sec : 60 sec : 0 ft : 1A : &n : 1;
    station = Ht : 0 sec : 60 sec : 0 ft : 1A : &n : 1;
  endscan;
  scan 2;
    start = 2027y005d17h02m00s; mode = SX; source = A;
    station = Ho : 0 sec : 60 sec : 0 ft : 1A : &n : 1;
    station = Ht : 0 sec : 60 sec : 0 ft : 1A : &n : 1;
  endscan;
  """

test "a stray $ line doesn't drop the scans after it" with scenarios {
  (stray, line) = each(("$ second half\nscan 2;", 9), ("$SHED;  scan 2 ;", 8))
  expect run_on_named("s.vex", two_scans.replace("scan 2;", stray), [("Ho", on_a), ("Ht", on_a)])
    == refused(
      "s.vex:{line}: the scan is outside the $SCHED block, which ends at the next '$' line"
    )
}

test "two stray quotes don't hide a row" with scenarios {
  plan = each(
    """
      observation,source,start,seconds,stations
      1,A,2027-01-05T17:00:00Z,60,"Ht Yg
      2,A,2027-01-05T17:02:00Z,60,Ht Ho"
      """,
    """
      observation,source,start,seconds,stations,notes
      1,A,2027-01-05T17:00:00Z,60,Ho Ht,"\r2,A,2027-01-05T17:02:00,60,Ho Ht,"
      """,
  )
  expect run_on_named("s.csv", plan, [("Ho", on_a), ("Ht", on_a), ("Yg", on_a)])
    == refused("s.csv:2: a cell has both a comma and a line break, so its quotes may hide a row")
}

test "a missing ; doesn't hide a station that lacks its = too" with scenarios {
  plan = two_scans.replace_first("endscan;", "  mode=SX\n  station Yg:0 sec:60 sec;\nendscan;")
  expect run_on_named("s.vex", plan, [("Ho", on_a), ("Ht", on_a)])
    == refused("s.vex:7: the statement runs on into 'station', so a ';' may be missing")
}

test "text that only looks like a hidden entry, scan or station is ignored" with scenarios {
  plan = """
    {two_scans.replace("mode = SX;", "mode = two_station; * no station Yg\n ")}
    $EXPER;
      def R1; exper_description = a scan test; enddef;
    * dropped; scan 3;
    """
  ho = on_a_with(["# 2027-01-05T17:00:20Z record off"])
  ht = on_a_with([
    "2027-01-05T17:00:10Z note restart at 2027-01-05T18:00:00Z",
    "2027-01-05T17:00:30Z fault wind until 2027-01-05T17:00:34Z tracking poorly",
    "2027-01-05T17:00:34Z clear wind",
  ])
  report = """
    Seconds by pair
      pair   scheduled  usable  share  lost  fault
      Ho/Ht        120     116  96.6%     4      4

    Seconds that pairs lost, by station
      station  lost  fault
      Ht          4      4

    Losses by cause
      cause  seconds  pairs lost  pairs cut short
      fault        4           0                1

    Seconds that pairs lost, by fault
      station  fault  seconds
      Ht       wind         4

    Pairs: 2 scheduled, 1 complete, 1 cut short, 0 lost
    Seconds: 120 scheduled, 116 usable (96.6%), 4 lost

    """
  expect run_on_named("s.vex", plan, [("Ho", ho), ("Ht", ht)], "--summary --faults")
    == CommandResult { stdout: report }
}
