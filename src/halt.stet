// Finds the halts that are too brief to end a delay.
part halt_terms

import ./dish { State }
import ./seconds { Second, earliest, latest }
import ./timeline { Timeline }

const max_seconds = 5

// Whether a brief halt covers this second.
pub fn is_brief(states: Timeline<State>, second: Second) -> Bool {
  claim result == halts_briefly(states, second)

  if not is_idle(states, second) { return false }
  var from: Int = second, to = second + 1
  while to - from <= max_seconds and is_idle(states, from - 1) {
    invariant stands_idle(states, from, to)

    from -= 1
  }

  while to - from <= max_seconds and is_idle(states, to) { to += 1 }

  to - from <= max_seconds
}

// Returns the second before the halt if a brief one covers `second`, and otherwise `second` itself.
pub fn stand_in(states: Timeline<State>, second: Second) -> Second {
  claim result == before_halt(states, second)

  var found = second
  while found > earliest and is_brief(states, found) { found -= 1 }

  found
}

fn is_idle(states: Timeline<State>, second: Int) -> Bool {
  at = Second.of(second) else return false
  state = states.at(at)
  state.is_logged and state.pointing is :idle
}
