// README.md's rule for brief halts, for the claims here and in visit.stet. None of this is built.
part of halt

// Whether the log shows the dish idle in each of the seconds `from..to`.
pub spec fn stands_idle(states: Timeline<State>, from: Int, to: Int) -> Bool {
  earliest <= from and to <= latest + 1 and every second in from..to {
    states.at(second).is_logged and states.at(second).pointing is :idle
  }
}

// Whether the second is idle, but isn't one of six in a row that are.
pub spec fn halts_briefly(states: Timeline<State>, second: Second) -> Bool {
  opaque

  claim if result {
    states.at(second).is_logged and states.at(second).pointing is :idle
  }

  stands_idle(states, second, second + 1)
    and every from in second - 5..=second { not stands_idle(states, from, from + 6) }
}

// The latest second, up to this one, that's no part of a brief halt.
pub spec fn before_halt(states: Timeline<State>, second: Second) -> Second {
  decreases second - earliest
  claim result <= second
  claim every since in result + 1..=second { halts_briefly(states, since) }

  if second > earliest and halts_briefly(states, second) {
    before_halt(states, second - 1)
  } else {
    second
  }
}
