// The lemmas that show that a log's states and its faults agree. None of this is built.
part of station_log

// The fault that a second is given spoiled it, and every second that one spoiled is given one.
proof fn faults_agree(entries: [Entry], second: Second, state: State, found: Fault?) {
  require is_in_order(entries),
    gives(entries, second, state),
    fault.is_first(found, entries, second)
  claim if found is some(first) { spoils(entries, first.name, second) }
  claim (found is not none) == state.has_fault

  prove every name: Text {
    spoils(entries, name, second) == any i, entry in entries {
      entry.event == :fault(name) and fault.lasts_into(entries, i, second)
    }
  } by {
    spoils_if_it_lasts(entries, name, second)
  }
}

proof fn spoils_if_it_lasts(entries: [Entry], name: Text, second: Second) {
  require is_in_order(entries)
  claim spoils(entries, name, second) == any i, entry in entries {
    entry.event == :fault(name) and fault.lasts_into(entries, i, second)
  }

  start = entries.find_where(entry => not entry.is_by_start_of(second)) else entries.size
  filter_is_slice(entries, 0, start, entry => entry.is_by_start_of(second))
  prove events_in(entries, second).has(:fault(name))
    == any entry in entries { entry.event == :fault(name) and entry.at.second == second }
  later_entries_reach(entries, start, name, second)
  open_fault_reaches(entries, start, name, second)
}

proof fn later_entries_reach(entries: [Entry], from: Int, name: Text, second: Second) {
  require 0 <= from <= entries.size
  require every i in from..entries.size { not entries[i].is_by_start_of(second) }
  decreases entries.size - from
  claim fault.reaches(entries, from, name, second)

  if from < entries.size { later_entries_reach(entries, from + 1, name, second) }
}

proof fn open_fault_reaches(entries: [Entry], count: Int, name: Text, second: Second) {
  require 0 <= count <= entries.size, every i in 0..count { entries[i].is_by_start_of(second) }
  decreases count

  spec goes_on =
    is_open_after(entries[..count], name) and fault.reaches(entries, count, name, second)
  claim if goes_on {
    any i in 0..count {
      entries[i].event == :fault(name) and fault.reaches(entries, i, name, second)
    }
  }

  claim every i in 0..count {
    if entries[i].event == :fault(name) and fault.reaches(entries, i, name, second) {
      goes_on or any j in 0..count {
        entries[j].event == :fault(name) and entries[j].at.second >= second
      }
    }
  }

  if count > 0 { open_fault_reaches(entries, count - 1, name, second) }
}
