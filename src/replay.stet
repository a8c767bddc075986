// Replays a log's entries, to find what its dish was doing in each second.
part replay_terms

import ./dish { Pointing, State }
import ./input { Mistake }
import ./log_entry {
  Entry, filter_is_slice, gives, is_in_order, is_open_after, is_recording_after, pointing_after,
  state_after,
}
import ./seconds { Second }
import ./timeline { Timeline }

// Gives each second the state that it counts as. Clearing a fault that isn't open is a mistake.
pub fn states_of(entries: [Entry]) -> Timeline<State> {
  proved require is_in_order(entries)
  claim if succeeds {
    every second: Second { gives(entries, second, result.at(second)) }
  }

  var states = Timeline.new(dish.unlogged), now = DishNow {}, from: Size = 0
  while from < entries.size {
    invariant from <= entries.size and now.has_played(entries[..from])
    invariant if 0 < from < entries.size { entries[from - 1].at.second < entries[from].at.second }
    invariant every done: Second {
      if from == entries.size or done < entries[from].at.second {
        gives(entries, done, states.at(done))
      }
    }

    second = entries[from].at.second
    to = end_of_second(entries, from)
    during = now.play_second(entries, from, to)
    if entries.get(to) is some(next) {
      prove now.state() == state_after(entries[..to])
      prove every quiet in second + 1..next.at.second { gives(entries, quiet, now.state()) } by {
        quiet_second(entries, to, quiet)
      }

      states.set_from(second, during)
      if second + 1 < next.at.second { states.set_from(second + 1, now.state()) }
    } else {
      // A log that was cut short mustn't leave its dish recording forever.
      states.set_from(second, dish.unlogged)
    }

    from = to
  }

  states
}

// Returns where the entries that share a second with the one at `from` end.
fn end_of_second(entries: [Entry], from: Size) -> Size {
  require from < entries.size
  claim from < result <= entries.size
  claim entries[result - 1].at.second == entries[from].at.second
  claim result == entries.size or entries[result].at.second != entries[from].at.second

  var to = from + 1
  while to < entries.size and entries[to].at.second == entries[from].at.second { to += 1 }
  to
}

// What the dish is doing at one instant of the replay. A `State` sums up a whole second.
type DishNow {
  has_logged: Bool = false,
  pointing: Pointing = :idle,
  is_recording: Bool = false,
  faults: Set<Text> = Set(),
}
  claim @has_logged or @pointing is :idle

fn DishNow.apply(edit self, entry: Entry) {
  @has_logged = true
  match entry.event {
    :turn(source) => @pointing = :turning(source)
    :track(source) => @pointing = :tracking(source)
    :idle => @pointing = :idle
    :record_on => @is_recording = true
    :record_off => @is_recording = false
    :fault(name) => @faults.add(name)
    :clear(name) => {
      // If this were let through, the seconds of a fault whose start is missing would be usable.
      if not @faults.has(name) {
        fail Mistake { line: entry.line, message: "there's no open fault {name} to clear" }
      }

      _ = @faults.swap_remove(name)
    }
    :note => {}
  }
}

fn DishNow.state(self) -> State {
  State {
    is_logged: @has_logged,
    pointing: @pointing,
    is_recording: @is_recording,
    has_fault: not @faults.is_empty(),
  }
}

// Applies the entries `from..to`, which are those of one second, and returns the state that this
// second counts as.
fn DishNow.play_second(edit self, entries: [Entry], from: Size, to: Size) -> State {
  proved require from < to <= entries.size and is_in_order(entries)
  proved require is_run_of(entries, from, to, entries[from].at.second)
  proved require @has_played(entries[..from])
  claim if succeeds { @has_played(entries[..to]) }
  claim if succeeds and to < entries.size { gives(entries, entries[from].at.second, result) }

  var opening = @state()
  spec second = entries[from].at.second
  spec var opened: Int = from
  for index in from..to {
    invariant @has_played(entries[..index])
    invariant from <= opened <= index and opening == state_after(entries[..opened])
    invariant every i in 0..index { entries[i].is_by_start_of(second) == (i < opened) }

    @apply(entries[index])
    if entries[index].at.nanos <= 0 {
      // Without this step, the search for the proof takes most of a minute.
      prove @state() == state_after(entries[..index + 1])
      opening = @state()
      spec opened = index + 1
    }
  }

  proof filter_is_slice(entries, 0, opened, entry => entry.is_by_start_of(second))
  proof filter_is_slice(entries, from, to, entry => entry.at.second == second)
  dish.whole_second(opening, entries[from..to].map(entry => entry.event))
}
