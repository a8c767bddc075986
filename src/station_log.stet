// Reads a station's log, and rebuilds what its dish was doing in each second.
part station_log_terms

import ./dish { Event, Pointing, State }
import ./fault { Fault }
import ./input { Mistake, read_instant, read_name }
import ./log_entry {
  Entry, events_in, filter_is_slice, gives, is_in_order, is_open_after, is_recording_after,
  pointing_after, shows_observing, spoils, state_after,
}
import ./seconds { Second }
import ./timeline { Timeline }

pub type StationLog {
  pub readonly station: Text,
  pub readonly states: Timeline<State>,
  pub readonly faults: Timeline<Fault?>,
  pub readonly entries: ProofOnly<List<Entry>>,
}
  // Each second has the state that the entries give it.
  claim every second: Second { gives(@entries, second, @states.at(second)) }
  // So the dish counts as observing just when they show that it was, in time that they cover.
  claim every second: Second {
    every source: Text {
      @states.at(second).is_observing(source) == shows_observing(@entries, source, second)
    }
  }
  // Each second has the fault that was opened first, of those that spoiled it.
  claim every second: Second { fault.is_first(@faults.at(second), @entries, second) }
  // So no fault has a second that it didn't spoil, and no spoiled second is left without one.
  claim every second: Second {
    if @faults.at(second) is some(first) { spoils(@entries, first.name, second) }
  }
  claim every second: Second {
    (@faults.at(second) is not none) == @states.at(second).has_fault
  }

pub fn read(text: Str) -> StationLog {
  // No line is skipped. Apart from blank lines and comments, one names the station, and each of
  // the others is an entry.
  claim if succeeds { is_reading_of(text.lines(), result.station, result.entries) }

  var station: Text? = none, entries = List<Entry>()
  lines = text.lines()
  for index, whole_line in lines {
    invariant if station is some(name) {
      is_reading_of(lines[..index], name, entries)
    } else {
      entries.is_empty() and lines[..index].count(each => has_content(each)) == 0
    }

    // Each entry is only compared with the one before, but the replay relies on the whole order.
    invariant is_in_order(entries)

    line = index + 1
    content = whole_line.trim()
    input.check_no_breaks(content, line)
    if content.is_empty() or content.starts_with("#") { continue }
    if station is none {
      station = read_station(whole_line, line)
      continue
    }

    entry = read_entry(whole_line, line)
    if entries.last() is some(previous) and entry.at < previous.at {
      fail Mistake { line, message: "the time is earlier than that of line {previous.line}" }
    }

    entries.push(entry)
  }

  states = replay(entries)
  faults = fault.by_second(entries)
  prove every second: Second {
    (if faults.at(second) is some(first) { spoils(entries, first.name, second) })
      and (faults.at(second) is not none) == states.at(second).has_fault
  } by {
    faults_agree(entries, second, states.at(second), faults.at(second))
  }

  StationLog {
    station: station else fail Mistake { line: 1, message: no_station },
    states,
    faults,
    entries: proof_only(entries),
  }
}

const no_station = "a log has to begin with a line like 'station Ht'"

fn read_station(text: Str, line: Int) -> Text {
  ["station", name] = text.words().list() else fail Mistake { line, message: no_station }
  read_name(name, "station", line)
}

fn read_entry(text: Str, line: Int) -> Entry {
  words = text.words().list()
  check_not_torn(words[1..], line)
  Entry { line, at: read_instant(words[0], line), event: read_event(words[1..], line) }
}

// A logger that restarts partway through a line writes its next entry there, where it could pass
// for free words.
fn check_not_torn(words: [Str], line: Int) {
  for i in 1..words.size {
    if begins_event(words[i]) and input.ends_with_time(words[i - 1]) {
      fail Mistake {
        line,
        message: "the entry has another entry in it, so a line break may be missing",
      }
    }
  }
}

fn begins_event(word: Str) -> Bool {
  word is "turn" | "track" | "idle" | "record" | "fault" | "clear" | "note"
}

fn read_event(words: [Str], line: Int) -> Event {
  // A fault has the same name, whatever punctuation follows it.
  claim if succeeds and words is ["fault", word, ..] {
    result is :fault(name) and names_fault(word, name)
  }

  claim if succeeds and words is ["clear", word, ..] {
    result is :clear(name) and names_fault(word, name)
  }

  match words {
    ["turn", source] => :turn(read_name(source, "source", line))
    ["track", source] => :track(read_name(source, "source", line))
    ["idle"] => :idle
    ["record", "on"] => :record_on
    ["record", "off"] => :record_off
    ["fault", name, ..] => :fault(read_fault_name(name, line))
    ["clear", name, ..] => :clear(read_fault_name(name, line))
    ["note", ..] => :note
    else => fail Mistake {
      line,
      message: "expected turn SOURCE, track SOURCE, idle, record on, record off, fault NAME, "
        + "clear NAME or note after the time",
    }
  }
}

const punctuation = ascii_set(",;:.")

fn read_fault_name(word: Str, line: Int) -> Text {
  read_name(word.trim_end_chars(punctuation), "fault", line)
}

// The station at one instant, as its log is replayed.
type Station {
  has_logged: Bool = false,
  pointing: Pointing = :idle,
  is_recording: Bool = false,
  faults: Set<Text> = Set(),
}
  claim @has_logged or @pointing is :idle

fn Station.apply(edit self, entry: Entry) {
  @has_logged = true
  match entry.event {
    :turn(source) => @pointing = :turning(source)
    :track(source) => @pointing = :tracking(source)
    :idle => @pointing = :idle
    :record_on => @is_recording = true
    :record_off => @is_recording = false
    :fault(name) => @faults.add(name)
    :clear(name) => {
      // If this were let through, the seconds of a fault whose start is missing would be usable.
      if not @faults.has(name) {
        fail Mistake { line: entry.line, message: "there's no open fault {name} to clear" }
      }

      _ = @faults.swap_remove(name)
    }
    :note => {}
  }
}

fn Station.state(self) -> State {
  State {
    is_logged: @has_logged,
    pointing: @pointing,
    is_recording: @is_recording,
    has_fault: not @faults.is_empty(),
  }
}

// Applies the entries `from..to`, which are those of one second, and returns the state that this
// second counts as.
fn Station.play_second(edit self, entries: [Entry], from: Size, to: Size) -> State {
  proved require from < to <= entries.size and is_in_order(entries)
  proved require is_run_of(entries, from, to, entries[from].at.second)
  proved require @has_played(entries[..from])
  claim if succeeds { @has_played(entries[..to]) }
  claim if succeeds and to < entries.size { gives(entries, entries[from].at.second, result) }

  var opening = @state()
  spec second = entries[from].at.second
  spec var opened: Int = from
  for index in from..to {
    invariant @has_played(entries[..index])
    invariant from <= opened <= index and opening == state_after(entries[..opened])
    invariant every i in 0..index { entries[i].is_by_start_of(second) == (i < opened) }

    @apply(entries[index])
    if entries[index].at.nanos <= 0 {
      // Without this step, the search for the proof takes most of a minute.
      prove @state() == state_after(entries[..index + 1])
      opening = @state()
      spec opened = index + 1
    }
  }

  proof filter_is_slice(entries, 0, opened, entry => entry.is_by_start_of(second))
  proof filter_is_slice(entries, from, to, entry => entry.at.second == second)
  dish.whole_second(opening, entries[from..to].map(entry => entry.event))
}

fn replay(entries: [Entry]) -> Timeline<State> {
  proved require is_in_order(entries)
  claim if succeeds {
    every second: Second { gives(entries, second, result.at(second)) }
  }

  var states = Timeline.new(dish.unlogged), station = Station {}, from: Size = 0
  while from < entries.size {
    invariant from <= entries.size and station.has_played(entries[..from])
    invariant if 0 < from < entries.size { entries[from - 1].at.second < entries[from].at.second }
    invariant every done: Second {
      if from == entries.size or done < entries[from].at.second {
        gives(entries, done, states.at(done))
      }
    }

    second = entries[from].at.second
    to = end_of_second(entries, from)
    during = station.play_second(entries, from, to)
    if entries.get(to) is some(next) {
      prove station.state() == state_after(entries[..to])
      prove every quiet in second + 1..next.at.second {
        gives(entries, quiet, station.state())
      } by {
        quiet_second(entries, to, quiet)
      }

      states.set_from(second, during)
      if second + 1 < next.at.second { states.set_from(second + 1, station.state()) }
    } else {
      // A log that was cut short mustn't leave its dish recording forever.
      states.set_from(second, dish.unlogged)
    }

    from = to
  }

  states
}

// Returns where the entries that share a second with the one at `from` end.
fn end_of_second(entries: [Entry], from: Size) -> Size {
  require from < entries.size
  claim from < result <= entries.size
  claim entries[result - 1].at.second == entries[from].at.second
  claim result == entries.size or entries[result].at.second != entries[from].at.second

  var to = from + 1
  while to < entries.size and entries[to].at.second == entries[from].at.second { to += 1 }
  to
}
