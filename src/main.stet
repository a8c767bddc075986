// samestar SCHEDULE LOG...
//
// Reads the files, and prints the report. No other module uses a port.
import cli
import io
import system
import ./charges { Faults }
import ./input { Mistake }
import ./schedule { Schedule }
import ./session { Logs }
import ./report
import ./station_log

// Finds when each pair of dishes was really recording the same source, and why the rest was lost.
data Options {
  schedule: cli.File,  // VEX, or CSV with the columns observation, source, start, seconds, stations
  logs: LogFiles,      // one log for each station
  summary: Bool,       // print only the totals, and not each observation
  faults: Bool,        // also print the seconds that pairs lost to each fault
}

type LogFiles = List<cli.File> where it.size > 0, "name at least one log"

Options is cli.Cli { schedule as "SCHEDULE", logs as "LOG" }

// A file that was read, but can't be used.
data Refusal { message: Text }

fn refusal(file: cli.File, mistake: Mistake) -> Refusal {
  Refusal { message: "{file.setting()}:{mistake.line}: {mistake.message}" }
}

fn read_text(file: cli.File) -> Text {
  bytes = io.reader(file.path()).read_all()
  input.decode(bytes) catch mistake { fail refusal(file, mistake) }
}

fn read_schedule(file: cli.File) -> Schedule {
  text = read_text(file)
  schedule.read(text) catch mistake { fail refusal(file, mistake) }
}

fn read_logs(files: [cli.File], stations: [Text]) -> (Logs, Faults) {
  // Each log that's read is kept under the station that it names, and nothing else is kept.
  claim if succeeds {
    every station_log.read(_) returned log {
      identical(result.0.get(log.station), log.states)
        and identical(result.1.get(log.station), log.faults)
    }
  }

  claim if succeeds {
    every station, _ in result.0 {
      any station_log.read(_) returned log { log.station == station }
    }
  }

  claim if succeeds {
    result.0.size == files.size and result.1.keys() == result.0.keys()
  }

  var logs: Logs = Map(), faults: Faults = Map()
  for file in files {
    text = read_text(file)
    log = station_log.read(text) catch mistake { fail refusal(file, mistake) }
    if not stations.has(log.station) {
      fail Refusal { message: "{file.setting()}: {log.station} isn't in the schedule" }
    }

    if logs.has(log.station) {
      fail Refusal { message: "{file.setting()}: there's already a log of {log.station}" }
    }

    logs[log.station] = log.states
    faults[log.station] = log.faults
  }

  (logs, faults)
}

fn run(options: Options) {
  plan = read_schedule(options.schedule)
  var (logs, faults) = read_logs(options.logs, plan.stations)
  for station in plan.stations {
    if logs.has(station) { continue }
    io.print_error("samestar: warning: there's no log of {station}, so all its pairs are lost")
  }

  to_charge = if options.faults { faults } else { none }
  io.with_stdout(print => {
    // A plain `logs` would be copied here, which takes half as much memory again.
    report.write(plan, replace(edit logs, Map()), to_charge, options.summary, text => print(text))
  })
}

fn main() -> u8 {
  options = cli.read<Options>("samestar") catch e { return cli.report(e) }
  run(options) catch e {
    return match e {
      Refusal(refused) => io.report(1, "samestar: {system.unquoted_line(refused.message)}")
      io.Error(reason) => io.report(2, "samestar: {reason}")
    }
  }

  0
}
