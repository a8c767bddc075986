// Reads a station's log, and rebuilds what its dish was doing in each second.
import ./dish { Event, Pointing, State }
import ./input { Instant, Mistake, read_instant, read_name }
import ./timeline { Timeline }

pub data StationLog { station: Text, states: Timeline<State> }

data Entry { line: Int, at: Instant, event: Event }

pub fn read(text: Str) -> StationLog {
  var station: Text? = none, entries = List<Entry>()
  for index, whole_line in text.trim_prefix("\u{feff}").lines() {
    line = index + 1
    content = whole_line.trim()

    // Otherwise an entry that follows such a break would pass for part of a note or a comment.
    if content.chars.any(is_line_break) {
      fail Mistake { line, message: "the line has a break in it that isn't LF or CR LF" }
    }

    if content.is_empty() or content.starts_with("#") { continue }
    words = content.words().list()
    if station is none {
      ["station", name] = words else fail Mistake { line, message: no_station }
      station = read_name(name, "station", line)
      continue
    }

    entry = Entry { line, at: read_instant(words[0], line), event: read_event(words[1..], line) }
    if entries.last() is some(previous) and entry.at < previous.at {
      fail Mistake { line, message: "the time is earlier than that of line {previous.line}" }
    }

    entries.push(entry)
  }

  StationLog {
    station: station else fail Mistake { line: 1, message: no_station },
    states: replay(entries),
  }
}

const no_station = "a log has to begin with a line like 'station Ht'"

// The characters besides LF at which an editor or a terminal may start a new line.
fn is_line_break(char: Char) -> Bool {
  char is '\r' | '\u{b}' | '\u{c}' | '\u{85}' | '\u{2028}' | '\u{2029}'
}

fn read_event(words: [Str], line: Int) -> Event {
  match words {
    ["turn", source] => :turn(read_name(source, "source", line))
    ["track", source] => :track(read_name(source, "source", line))
    ["idle"] => :idle
    ["record", "on"] => :record_on
    ["record", "off"] => :record_off
    ["fault", name, ..] => :fault(read_name(name, "fault", line))
    ["clear", name, ..] => :clear(read_name(name, "fault", line))
    ["note", ..] => :note
    else => fail Mistake {
      line,
      message: "expected turn SOURCE, track SOURCE, idle, record on, record off, fault NAME, "
        + "clear NAME or note after the time",
    }
  }
}

// The station at one instant, as its log is replayed.
type Station {
  has_logged: Bool = false,
  pointing: Pointing = :idle,
  is_recording: Bool = false,
  faults: Set<Text> = Set(),
}
  claim @has_logged or @pointing is :idle

fn Station.apply(edit self, entry: Entry) {
  @has_logged = true
  match entry.event {
    :turn(source) => @pointing = :turning(source)
    :track(source) => @pointing = :tracking(source)
    :idle => @pointing = :idle
    :record_on => @is_recording = true
    :record_off => @is_recording = false
    :fault(name) => @faults.add(name)
    :clear(name) => {
      // If this were let through, the seconds of a fault whose start is missing would be usable.
      if not @faults.has(name) {
        fail Mistake { line: entry.line, message: "there's no open fault {name} to clear" }
      }

      _ = @faults.swap_remove(name)
    }
    :note => {}
  }
}

fn Station.state(self) -> State {
  State {
    is_logged: @has_logged,
    pointing: @pointing,
    is_recording: @is_recording,
    has_fault: not @faults.is_empty(),
  }
}

// Applies the entries of one second, and returns the state that this second counts as.
fn Station.play_second(edit self, entries: [Entry]) -> State {
  var opening = @state()
  for entry in entries {
    @apply(entry)
    if entry.at.nanos == 0 { opening = @state() }
  }

  dish.whole_second(opening, entries.map(entry => entry.event))
}

fn replay(entries: [Entry]) -> Timeline<State> {
  var states = Timeline.new(dish.unlogged), station = Station {}
  groups = entries.chunks_by(entry => entry.at.second).list()
  for index, group in groups {
    second = group[0].at.second
    during = station.play_second(group)
    if groups.get(index + 1) is some(next) {
      states.set_from(second, during)
      if second + 1 < next[0].at.second { states.set_from(second + 1, station.state()) }
    } else {
      // A log that was cut short mustn't leave its dish recording forever.
      states.set_from(second, dish.unlogged)
    }
  }

  states
}
