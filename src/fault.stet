// Finds which of a station's faults spoiled each second.
import ./input { Instant }
import ./station_log { Entry }
import ./timeline { Timeline }

pub data Fault { name: Text, opened: Instant }

// Gives each second that a log covers the fault that was opened first, of those that spoiled it.
pub fn by_second(entries: [Entry]) -> Timeline<Fault?> {
  var faults = Timeline.new<Fault?>(none)
  if entries.is_empty() { return faults }
  log_end = entries[entries.size - 1].at.second
  ends = ends_of_faults(entries, log_end)
  var done = min(entries[0].at.rounded_up(), log_end)
  for index, entry in entries {
    :fault(name) = entry.event else continue
    from = max(entry.at.second, done)
    to = min(ends[index], log_end)
    if from >= to { continue }
    if done < from { faults.set_from(done, none) }
    faults.set_from(from, Fault { name, opened: entry.at })
    done = to
  }

  faults.set_from(done, none)
  faults
}

// For each entry that logs a fault, the second after the last one that it spoils.
fn ends_of_faults(entries: [Entry], log_end: Int) -> List<Int> {
  var ends = List.filled(entries.size, 0), end_by_name = Map<Text, Int>()
  for index, entry in reverse entries {
    match entry.event {
      :clear(name) => end_by_name[name] = entry.at.rounded_up()
      :fault(name) => {
        // If the fault was open already, the entry that opened it reaches at least as far.
        ends[index] = max(end_by_name.get(name) else log_end, entry.at.second + 1)
        end_by_name[name] = ends[index]
      }
      else => {}
    }
  }

  ends
}
