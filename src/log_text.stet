// Reads the text of a station's log.
part log_text_terms

import ./dish { Event }
import ./input { Mistake, read_instant, read_name }
import ./log_entry { Entry, is_in_order }

// Returns the name of the log's station, and its entries.
pub fn read(text: Str) -> (Text, List<Entry>) {
  claim if succeeds {
    is_reading_of(text.lines(), result.0, result.1) and is_in_order(result.1)
  }

  var station: Text? = none, entries = List<Entry>()
  lines = text.lines()
  for index, whole_line in lines {
    invariant if station is some(name) {
      is_reading_of(lines[..index], name, entries)
    } else {
      entries.is_empty() and lines[..index].count(each => has_content(each)) == 0
    }

    // Each entry is only compared with the one before, but the replay relies on the whole order.
    invariant is_in_order(entries)

    line = index + 1
    content = whole_line.trim()
    input.check_no_breaks(content, line)
    if content.is_empty() or content.starts_with("#") { continue }
    if station is none {
      station = read_station(whole_line, line)
      continue
    }

    entry = read_entry(whole_line, line)
    if entries.last() is some(previous) and entry.at < previous.at {
      fail Mistake { line, message: "the time is earlier than that of line {previous.line}" }
    }

    entries.push(entry)
  }

  name = station else fail Mistake { line: 1, message: no_station }
  (name, entries)
}

const no_station = "a log has to begin with a line like 'station Ht'"

fn read_station(text: Str, line: Int) -> Text {
  ["station", name] = text.words().list() else fail Mistake { line, message: no_station }
  read_name(name, "station", line)
}

// The first word of an event. Reading an event and finding a torn line both go by this one list, so
// that no event can be read that could hide in a torn line.
type Verb = turn | track | idle | record | fault | clear | note

fn read_entry(text: Str, line: Int) -> Entry {
  words = text.words().list()
  check_not_torn(words[1..], line)
  Entry { line, at: read_instant(words[0], line), event: read_event(words[1..], line) }
}

// A logger that restarts partway through a line writes its next entry there, where it could pass
// for free words.
fn check_not_torn(words: [Str], line: Int) {
  for i in 1..words.size {
    if Verb.from_name(words[i]) is not none and input.ends_with_time(words[i - 1]) {
      fail Mistake {
        line,
        message: "the entry has another entry in it, so a line break may be missing",
      }
    }
  }
}

fn read_event(words: [Str], line: Int) -> Event {
  // A fault has the same name, whatever punctuation follows it.
  claim if succeeds and words is ["fault", word, ..] {
    result is :fault(name) and names_fault(word, name)
  }

  claim if succeeds and words is ["clear", word, ..] {
    result is :clear(name) and names_fault(word, name)
  }

  [first, ..] = words else fail unknown_event(line)
  verb = Verb.from_name(first) else fail unknown_event(line)
  match (verb, words[1..]) {
    (:turn, [source]) => :turn(read_name(source, "source", line))
    (:track, [source]) => :track(read_name(source, "source", line))
    (:idle, []) => :idle
    (:record, ["on"]) => :record_on
    (:record, ["off"]) => :record_off
    (:fault, [name, ..]) => :fault(read_fault_name(name, line))
    (:clear, [name, ..]) => :clear(read_fault_name(name, line))
    (:note, _) => :note
    else => fail unknown_event(line)
  }
}

fn unknown_event(line: Int) -> Mistake {
  Mistake {
    line,
    message: "expected turn SOURCE, track SOURCE, idle, record on, record off, fault NAME, "
      + "clear NAME or note after the time",
  }
}

const punctuation = ascii_set(",;:.")

fn read_fault_name(word: Str, line: Int) -> Text {
  read_name(word.trim_end_chars(punctuation), "fault", line)
}
