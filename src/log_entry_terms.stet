// What a log's entries say of each second, for the claims about logs. None of this is built.
part of log_entry

pub spec fn is_in_order(entries: [Entry]) -> Bool {
  every j in 0..entries.size {
    every i in 0..j { entries[i].at <= entries[j].at }
  }
}

// Whether the dish was tracking the source and recording with no fault, for all of a second.
pub spec fn shows_observing(entries: [Entry], source: Text, second: Second) -> Bool {
  before = by_start_of(entries, second)
  covers(entries, second)
    and pointing_after(before) == :tracking(source)
    and is_recording_after(before)
    and not has_fault_after(before)
    and every event in events_in(entries, second) { not dish.interrupts(event, source) }
}

// Whether a fault is stamped in a second that the log covers, or is open for part of it.
pub spec fn spoils(entries: [Entry], name: Text, second: Second) -> Bool {
  covers(entries, second)
    and (is_open_after(by_start_of(entries, second), name)
      or events_in(entries, second).has(:fault(name)))
}

// Whether `state` is the one that the entries give a second.
pub spec fn gives(entries: [Entry], second: Second, state: State) -> Bool {
  if not covers(entries, second) { return state == dish.unlogged }
  state.sums_up(state_after(by_start_of(entries, second)), events_in(entries, second))
}

// Whether all of a second is between the first entry and the last.
pub spec fn covers(entries: [Entry], second: Second) -> Bool {
  entries.size > 0
    and entries[0].is_by_start_of(second)
    and second < entries[entries.size - 1].at.second
}

pub spec fn Entry.is_by_start_of(self, second: Second) -> Bool {
  @at.second < second or (@at.second == second and @at.nanos <= 0)
}

spec fn by_start_of(entries: [Entry], second: Second) -> [Entry] {
  entries.filter(entry => entry.is_by_start_of(second))
}

pub spec fn events_in(entries: [Entry], second: Second) -> [Event] {
  entries.filter(entry => entry.at.second == second).map(entry => entry.event)
}

pub spec fn pointing_after(entries: [Entry]) -> Pointing {
  last = entries.last() else return :idle
  match last.event {
    :turn(source) => :turning(source)
    :track(source) => :tracking(source)
    :idle => :idle
    else => pointing_after(entries[..entries.size - 1])
  }
}

pub spec fn is_recording_after(entries: [Entry]) -> Bool {
  last = entries.last() else return false
  if last.event is :record_on | :record_off { return last.event is :record_on }
  is_recording_after(entries[..entries.size - 1])
}

pub spec fn is_open_after(entries: [Entry], name: Text) -> Bool {
  last = entries.last() else return false
  if last.event == :fault(name) { return true }
  last.event != :clear(name) and is_open_after(entries[..entries.size - 1], name)
}

spec fn has_fault_after(entries: [Entry]) -> Bool {
  any name: Text { is_open_after(entries, name) }
}

pub spec fn state_after(entries: [Entry]) -> State {
  State {
    is_logged: entries.size > 0,
    pointing: pointing_after(entries),
    is_recording: is_recording_after(entries),
    has_fault: has_fault_after(entries),
  }
}

pub proof fn filter_is_slice(entries: [Entry], from: Int, to: Int, passes: fn(Entry) -> Bool) {
  require 0 <= from <= to <= entries.size
  require every i, entry in entries { passes(entry) == (from <= i < to) }
  claim identical(entries.filter(passes), entries[from..to])

  rest = entries.size - 1
  if rest >= 0 {
    filter_is_slice(entries[..rest], min(from, rest), min(to, rest), passes)
  }
}
