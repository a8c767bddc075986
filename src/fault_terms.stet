// Which fault a log's entries give each second, for fault.stet's claims. None of this is built.
part of fault

// Whether `found` is from the first entry whose fault spoils a second, or is none if there's none.
pub spec fn is_first(found: Fault?, entries: [Entry], second: Second) -> Bool {
  first = found else return every i in 0..entries.size { not lasts_into(entries, i, second) }
  any index, entry in entries {
    entry.event == :fault(first.name)
      and entry.at == first.opened
      and lasts_into(entries, index, second)
      and every i in 0..index { not lasts_into(entries, i, second) }
  }
}

// Whether an entry logs a fault that spoils this second before it's cleared.
pub spec fn lasts_into(entries: [Entry], index: Int, second: Second) -> Bool {
  log_entry.covers(entries, second)
    and entries.get(index) is some(entry)
    and entry.event is :fault(name)
    and entry.at.second <= second
    and reaches(entries, index, name, second)
}

// Whether a fault that's open at an entry is cleared after `second` starts, if at all, or is first
// stamped in that second or later.
pub spec fn reaches(entries: [Entry], index: Int, name: Text, second: Second) -> Bool {
  decreases entries.size - index

  entry = entries.get(index) else return true
  if entry.event == :clear(name) { return not entry.is_by_start_of(second) }
  if entry.event == :fault(name) and entry.at.second >= second { return true }
  reaches(entries, index + 1, name, second)
}

spec fn is_end_of(end: Int, entries: [Entry], index: Int, log_end: Int) -> Bool {
  if entries.get(index)?.event is some(:fault(name)) {
    ends_at(end, entries, index, name, log_end)
  } else {
    true
  }
}

spec fn ends_at(end: Int, entries: [Entry], index: Int, name: Text, log_end: Int) -> Bool {
  every second: Second {
    if second < log_end { reaches(entries, index, name, second) == (second < end) }
  }
}
