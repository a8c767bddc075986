// Reads a station's log, and rebuilds what its dish was doing in each second.
part station_log_terms

import ./dish { Event, State }
import ./fault { Fault }
import ./input { Mistake, read_instant, read_name }
import ./log_entry {
  Entry, events_in, filter_is_slice, gives, is_in_order, is_open_after, shows_observing, spoils,
}
import ./replay
import ./seconds { Second }
import ./timeline { Timeline }

pub type StationLog {
  pub readonly station: Text,
  pub readonly states: Timeline<State>,
  pub readonly faults: Timeline<Fault?>,
  pub readonly entries: ProofOnly<List<Entry>>,
}
  // Each second has the state that the entries give it.
  claim every second: Second { gives(@entries, second, @states.at(second)) }
  // So the dish counts as observing just when they show that it was, in time that they cover.
  claim every second: Second {
    every source: Text {
      @states.at(second).is_observing(source) == shows_observing(@entries, source, second)
    }
  }
  // Each second has the fault that was opened first, of those that spoiled it.
  claim every second: Second { fault.is_first(@faults.at(second), @entries, second) }
  // So no fault has a second that it didn't spoil, and no spoiled second is left without one.
  claim every second: Second {
    if @faults.at(second) is some(first) { spoils(@entries, first.name, second) }
  }
  claim every second: Second {
    (@faults.at(second) is not none) == @states.at(second).has_fault
  }

pub fn read(text: Str) -> StationLog {
  // No line is skipped. Apart from blank lines and comments, one names the station, and each of
  // the others is an entry.
  claim if succeeds { is_reading_of(text.lines(), result.station, result.entries) }

  var station: Text? = none, entries = List<Entry>()
  lines = text.lines()
  for index, whole_line in lines {
    invariant if station is some(name) {
      is_reading_of(lines[..index], name, entries)
    } else {
      entries.is_empty() and lines[..index].count(each => has_content(each)) == 0
    }

    // Each entry is only compared with the one before, but the replay relies on the whole order.
    invariant is_in_order(entries)

    line = index + 1
    content = whole_line.trim()
    input.check_no_breaks(content, line)
    if content.is_empty() or content.starts_with("#") { continue }
    if station is none {
      station = read_station(whole_line, line)
      continue
    }

    entry = read_entry(whole_line, line)
    if entries.last() is some(previous) and entry.at < previous.at {
      fail Mistake { line, message: "the time is earlier than that of line {previous.line}" }
    }

    entries.push(entry)
  }

  states = replay.states_of(entries)
  faults = fault.by_second(entries)
  prove every second: Second {
    (if faults.at(second) is some(first) { spoils(entries, first.name, second) })
      and (faults.at(second) is not none) == states.at(second).has_fault
  } by {
    faults_agree(entries, second, states.at(second), faults.at(second))
  }

  StationLog {
    station: station else fail Mistake { line: 1, message: no_station },
    states,
    faults,
    entries: proof_only(entries),
  }
}

const no_station = "a log has to begin with a line like 'station Ht'"

fn read_station(text: Str, line: Int) -> Text {
  ["station", name] = text.words().list() else fail Mistake { line, message: no_station }
  read_name(name, "station", line)
}

fn read_entry(text: Str, line: Int) -> Entry {
  words = text.words().list()
  check_not_torn(words[1..], line)
  Entry { line, at: read_instant(words[0], line), event: read_event(words[1..], line) }
}

// A logger that restarts partway through a line writes its next entry there, where it could pass
// for free words.
fn check_not_torn(words: [Str], line: Int) {
  for i in 1..words.size {
    if begins_event(words[i]) and input.ends_with_time(words[i - 1]) {
      fail Mistake {
        line,
        message: "the entry has another entry in it, so a line break may be missing",
      }
    }
  }
}

fn begins_event(word: Str) -> Bool {
  word is "turn" | "track" | "idle" | "record" | "fault" | "clear" | "note"
}

fn read_event(words: [Str], line: Int) -> Event {
  // A fault has the same name, whatever punctuation follows it.
  claim if succeeds and words is ["fault", word, ..] {
    result is :fault(name) and names_fault(word, name)
  }

  claim if succeeds and words is ["clear", word, ..] {
    result is :clear(name) and names_fault(word, name)
  }

  match words {
    ["turn", source] => :turn(read_name(source, "source", line))
    ["track", source] => :track(read_name(source, "source", line))
    ["idle"] => :idle
    ["record", "on"] => :record_on
    ["record", "off"] => :record_off
    ["fault", name, ..] => :fault(read_fault_name(name, line))
    ["clear", name, ..] => :clear(read_fault_name(name, line))
    ["note", ..] => :note
    else => fail Mistake {
      line,
      message: "expected turn SOURCE, track SOURCE, idle, record on, record off, fault NAME, "
        + "clear NAME or note after the time",
    }
  }
}

const punctuation = ascii_set(",;:.")

fn read_fault_name(word: Str, line: Int) -> Text {
  read_name(word.trim_end_chars(punctuation), "fault", line)
}
