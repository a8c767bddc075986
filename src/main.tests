// Runs the real main on a simulated machine. This file tests the command line, and has the helpers
// for the files named main_SUBJECT.tests, which each test one subject in the same way.
import server/scenarios { CommandResult, run_command, start_command, write_file }
import ./seconds { timestamp }

pub data File { name: Text, contents: List<u8> }

pub fn file(name: Str, contents: [u8]) -> File { File { name, contents } }

pub fn File.text(self) -> Text { @contents.utf8_lossy() }

// Runs `scene` on a machine that has the program and these files.
fn with_files(files: [File], scene: fn()) {
  scenarios.run(main, autostart: false, () => {
    for each in files { write_file(each.name, each.contents) }
    scene()
  })
}

// Runs the program once, with the options and then each file's name as its arguments.
pub fn run_on(files: [File], options: Str = "") -> CommandResult {
  var outcome = CommandResult {}
  with_files(files, () => { outcome = run_command("{options} {names_of(files)}") })
  outcome
}

fn names_of(files: [File]) -> Text { files.map(each => each.name).join(" ") }

pub fn printed(report: [u8]) -> CommandResult { CommandResult { stdout: report.utf8_lossy() } }

pub fn refused(message: Str) -> CommandResult {
  CommandResult { exit_code: 1, stderr: "samestar: {message}\n" }
}

pub fn warning_of_no_log(station: Str) -> Text {
  "samestar: warning: there's no log of {station}, so all its pairs are lost\n"
}

// A CSV schedule of these rows, which begin at line 2.
pub fn csv(rows: Str) -> File {
  file("s.csv", "observation,source,start,seconds,stations\n{rows}\n")
}

// Ho and Ht observe A for a minute.
pub const one_minute = csv("1,A,2027-01-05T17:00:00Z,60,Ho Ht")

// A VEX schedule of these scans, which begin at line 3.
pub fn vex(scans: Str) -> File { file("s.vex", "VEX_rev = 1.5;\n$SCHED;\n{scans}\n") }

// A log of these entries, which begin at line 2.
pub fn log(station: Str, entries: Str) -> File {
  file("{station}.log", "station {station}\n{entries}\n")
}

// The log of a dish that records A from before 17:00:00 until 17:03:20. The entries that it logs
// meanwhile begin at line 4.
pub fn log_on_a(station: Str, meanwhile: Str = "") -> File {
  entries = """
    2027-01-05T16:59:50Z track A
    2027-01-05T16:59:55Z record on
    {meanwhile}
    2027-01-05T17:03:20Z record off
    """
  log(station, entries)
}

// The log of a dish that's on time for each of these CSV rows, and is always recording.
pub fn log_on_time(station: Str, rows: Str) -> File {
  var entries = "2027-01-05T16:58:20Z record on"
  for observation in schedule.read(csv(rows).text()).observations {
    entries.add("\n{timestamp(observation.span.from - 5)} track {observation.source}")
    entries.add("\n{timestamp(observation.span.to)} note end")
  }

  log(station, entries)
}

const csv_bytes: [u8] = embed "../example/schedule.csv"
const ht_bytes: [u8] = embed "../example/ht.log"
const ho_bytes: [u8] = embed "../example/ho.log"
const yg_bytes: [u8] = embed "../example/yg.log"
pub const example_report: [u8] = embed "../example/report.txt"

pub const example_csv = file("schedule.csv", csv_bytes)
pub const example_ht = file("ht.log", ht_bytes)
pub const example_ho = file("ho.log", ho_bytes)
pub const example_yg = file("yg.log", yg_bytes)
pub const example: List<File> = [example_csv, example_ht, example_ho, example_yg]

test "the example is reported, whatever the order of its logs" with scenarios {
  with_files(example, () => {
    expect run_command("schedule.csv ht.log ho.log yg.log") == printed(example_report)
    expect run_command("schedule.csv yg.log ho.log ht.log") == printed(example_report)
  })
}

test "--summary leaves out the observations" with scenarios {
  summary = run_on(example, "--summary").stdout
  expect example_report.ends_with("  Ht/Yg: 40 s usable, 0 s lost\n\n{summary}")
}

test "a wrong command line or a missing file exits with 2" with scenarios {
  with_files(example, () => {
    expect run_command("schedule.csv x")
      == CommandResult { exit_code: 2, stderr: "samestar: \"x\": no such file or folder\n" }
    expect run_command("schedule.csv").exit_code == 2
    expect run_command("--help").stdout.contains("usage")
  })
}

test "a log that isn't there exits with 2, even if every station has another" with scenarios {
  with_files([one_minute, log_on_a("Ho"), log_on_a("Ht")], () => {
    expect run_command("s.csv Ho.log Ht.log Yg.log")
      == CommandResult { exit_code: 2, stderr: "samestar: \"Yg.log\": no such file or folder\n" }
  })
}

test "a reader that goes away ends the tool with 141" with scenarios {
  with_files(example, () => {
    process = start_command("schedule.csv ht.log ho.log yg.log")
    process.close_output()
    expect process.wait_for_exit(1m) == 141
  })
}
