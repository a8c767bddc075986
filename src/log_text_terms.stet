// What it is to read a log's text, for log_text.stet's claims. None of this is built.
part of log_text

// Whether one line names the station, and each other that says anything is one of the entries.
pub spec fn is_reading_of(lines: [Str], station: Text, entries: [Entry]) -> Bool {
  lines.count(line => has_content(line)) == 1 + entries.size
    and (any index, line in lines {
      read_station(line, index + 1) returns name and name == station
    })
    and (every i in 1..entries.size { entries[i - 1].line < entries[i].line })
    and every entry in entries {
      1 <= entry.line <= lines.size
        and has_content(lines[entry.line - 1])
        and read_entry(lines[entry.line - 1], entry.line) returns found
        and found == entry
    }
}

spec fn has_content(line: Str) -> Bool { line.trim().size > 0 and line.trim()[0] != '#' }

// Whether a word is a fault's name and then only punctuation, which the name doesn't end with.
spec fn names_fault(word: Str, name: Str) -> Bool {
  name.size > 0
    and word.starts_with(name)
    and not is_punctuation(name[name.size - 1])
    and every i in name.size..word.size { is_punctuation(word[i]) }
}

spec fn is_punctuation(byte: u8) -> Bool { byte is ',' | ';' | ':' | '.' }
