// Runs main on made-up sessions, and compares each whole report with the slow model's.
import server/scenarios { CommandResult }
import ./main { File, file, run_on, warning_of_no_log }
import ./model { Line }
import ./model_report
import ./made_up

fn single_spaced(text: Str) -> Text {
  text.lines().map(line => line.words().list().join(" ") + "\n").join("")
}

fn without_fault_table(report: Str) -> Text {
  report.split_text("\n\n")
    .filter(part => not part.starts_with("Seconds that pairs lost, by fault\n"))
    .join("\n\n")
}

fn log_files(logs: Map<Text, List<Line>>) -> List<File> {
  logs.map((station, lines) => file(station, made_up.log_file(station, lines)))
}

// `seed` chooses how the VEX schedule is laid out, and which punctuation follows the faults' names.
fn expect_report_of_model(made: made_up.MadeUp, seed: u64) {
  made_up.MadeUp { rows, scans, logs, missing } = made
  as_csv = [file("plan", made_up.schedule_file(rows))] + log_files(logs).reversed()
  plain = run_on(as_csv)
  expect (plain.exit_code, plain.stderr) == (0, missing.map(warning_of_no_log).join(""))
  expect single_spaced(plain.stdout) == model_report.expected(scans, logs)

  by_fault = run_on(as_csv, "--faults")
  expect single_spaced(by_fault.stdout) == model_report.expected(scans, logs, with_faults: true)
  expect CommandResult { ..by_fault, stdout: without_fault_table(by_fault.stdout) } == plain

  vex = file("plan", made_up.vex_file(rows, seed))
  expect run_on([vex] + log_files(logs)) == plain
  expect run_on([vex] + log_files(logs), "--faults") == by_fault

  punctuated = logs.map((station, lines) => (copy station, made_up.punctuated(lines, seed)))
  expect run_on([vex] + log_files(Map.of_pairs(punctuated)), "--faults") == by_fault
}

test "a made-up session has the model's report" (seed: u64) with scenarios {
  expect_report_of_model(made_up.make(seed), seed)
}

test "a session with many faults at once has the model's report" (seed: u64) with scenarios {
  expect_report_of_model(made_up.make_faulty(seed), seed)
}

// Few made-up sessions have a delay that's passed on twice, so this looks for some.
test "a session with a chain of delays has the model's report" with scenarios {
  var seed: u64 = 100_000 * u64(each(0..4))
  while not has_chain(made_up.make(seed)) { seed += 1 }
  expect_report_of_model(made_up.make(seed), seed)
}

fn has_chain(made: made_up.MadeUp) -> Bool {
  made.logs.any((station, log) => {
    arrivals = model.Dish.new(log, made.scans, station).late_arrivals()
    arrivals.any(line => line.words().list() is [_, _, _, from, began_at] and from != began_at)
  })
}
