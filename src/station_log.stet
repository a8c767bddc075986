// A station's log, as its dish's state and its fault in each second.
part station_log_terms

import ./dish { State }
import ./fault { Fault }
import ./log_entry {
  Entry, events_in, filter_is_slice, gives, is_in_order, is_open_after, shows_observing, spoils,
}
import ./log_text
import ./replay
import ./seconds { Second }
import ./timeline { Timeline }

pub type StationLog {
  pub readonly station: Text,
  pub readonly states: Timeline<State>,
  pub readonly faults: Timeline<Fault?>,
  pub readonly entries: ProofOnly<List<Entry>>,
}
  // Each second has the state that the entries give it.
  claim every second: Second { gives(@entries, second, @states.at(second)) }
  // So the dish counts as observing just when they show that it was, in time that they cover.
  claim every second: Second {
    every source: Text {
      @states.at(second).is_observing(source) == shows_observing(@entries, source, second)
    }
  }
  // Each second has the fault that was opened first, of those that spoiled it.
  claim every second: Second { fault.is_first(@faults.at(second), @entries, second) }
  // So no fault has a second that it didn't spoil, and no spoiled second is left without one.
  claim every second: Second {
    if @faults.at(second) is some(first) { spoils(@entries, first.name, second) }
  }
  claim every second: Second {
    (@faults.at(second) is not none) == @states.at(second).has_fault
  }

pub fn read(text: Str) -> StationLog {
  // No line is skipped. Apart from blank lines and comments, one names the station, and each of
  // the others is an entry.
  claim if succeeds {
    log_text.is_reading_of(text.lines(), result.station, result.entries)
  }

  (station, entries) = log_text.read(text)
  states = replay.states_of(entries)
  faults = fault.by_second(entries)
  prove every second: Second {
    (if faults.at(second) is some(first) { spoils(entries, first.name, second) })
      and (faults.at(second) is not none) == states.at(second).has_fault
  } by {
    faults_agree(entries, second, states.at(second), faults.at(second))
  }

  StationLog { station, states, faults, entries: proof_only(entries) }
}
