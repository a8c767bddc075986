// Finds which of a station's faults spoiled each second.
part fault_terms

import ./input { Instant }
import ./log_entry { Entry }
import ./seconds { Second }
import ./timeline { Timeline }

pub data Fault { name: Text, opened: Instant }

// Gives each second that a log covers the fault that was opened first, of those that spoiled it.
pub fn by_second(entries: [Entry]) -> Timeline<Fault?> {
  proved require log_entry.is_in_order(entries)
  claim every second: Second { is_first(result.at(second), entries, second) }

  var faults = Timeline.new<Fault?>(none)
  if entries.is_empty() { return faults }
  log_end = entries[entries.size - 1].at.second
  ends = ends_of_faults(entries, log_end)

  // Faults come in the order that they were logged, and each spoils an unbroken run of seconds. So
  // an older fault keeps all of its run, and a newer one gets only what's left after that. Keeping
  // just where the last run ended makes this one pass, however many faults are open at once.
  var settled_until = min(entries[0].at.rounded_up(), log_end)
  for index, entry in entries {
    invariant min(entries[0].at.rounded_up(), log_end) <= settled_until <= log_end
    invariant every second: Second {
      if second < settled_until {
        is_first(faults.at(second), entries, second)
      } else {
        every i in 0..index { not lasts_into(entries, i, second) }
      }
    }

    :fault(name) = entry.event else continue
    from = max(entry.at.second, settled_until)
    to = min(ends[index], log_end)
    if from >= to { continue }
    if settled_until < from { faults.set_from(settled_until, none) }
    faults.set_from(from, Fault { name, opened: entry.at })
    settled_until = to
  }

  faults.set_from(settled_until, none)
  faults
}

// For each entry that logs a fault, the second after the last one that it spoils.
fn ends_of_faults(entries: [Entry], log_end: Int) -> List<Int> {
  claim result.size == entries.size
  claim every i in 0..entries.size { is_end_of(result[i], entries, i, log_end) }

  var ends = List.filled(entries.size, 0), end_by_name = Map<Text, Int>()
  for index, entry in reverse entries {
    invariant every i in index..entries.size { is_end_of(ends[i], entries, i, log_end) }
    invariant every name: Text {
      ends_at(end_by_name.get(name) else log_end, entries, index, name, log_end)
    }

    match entry.event {
      :clear(name) => end_by_name[name] = entry.at.rounded_up()
      :fault(name) => {
        // If the fault was open already, the entry that opened it reaches at least as far.
        ends[index] = max(end_by_name.get(name) else log_end, entry.at.second + 1)
        end_by_name[name] = ends[index]
      }
      else => {}
    }
  }

  ends
}
