// The terms and the lemma for replay.stet's claims. None of this is built.
part of replay

spec fn DishNow.has_played(self, entries: [Entry]) -> Bool {
  @has_logged == (entries.size > 0)
    and @pointing == pointing_after(entries)
    and @is_recording == is_recording_after(entries)
    and every name: Text { @faults.has(name) == is_open_after(entries, name) }
}

// Whether `from..to` are just the entries that are stamped in a second.
spec fn is_run_of(entries: [Entry], from: Int, to: Int, second: Second) -> Bool {
  0 <= from <= to <= entries.size and every i, entry in entries {
    (entry.at.second < second) == (i < from) and (entry.at.second <= second) == (i < to)
  }
}

// A second with no entries has the state that the earlier ones left.
proof fn quiet_second(entries: [Entry], done: Int, second: Second) {
  require 0 < done < entries.size, is_run_of(entries, done, done, second)
  claim gives(entries, second, state_after(entries[..done]))

  filter_is_slice(entries, 0, done, entry => entry.is_by_start_of(second))
}
