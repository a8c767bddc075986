// README.md's rules for a station's causes, a second at a time, for visit.stet's claims. Due's
// rules call none of the code that they judge, and none of this is built.
part of visit

// A dish that's due at an observation. `earlier` has its observations before that one, in order.
pub spec data Due { states: Timeline<State>, earlier: List<Observation>, observation: Observation }

pub spec fn Due.is_explained_by(self, causes: Timeline<Cause?>) -> Bool {
  every second in @observation.span.from..@observation.span.to {
    causes.at(second) == @cause(second)
  }
}

spec fn Due.cause(self, second: Second) -> Cause? {
  state = @states.at(second)
  if not state.is_logged { return :no_log }
  if state.has_fault { return :fault }
  if state.pointing is :idle { return :idle }
  if not tracks(state, @observation.source) and not @is_late(second) { return :off_source }
  if @is_carried(second) { return :carried_over }
  if @is_late(second) { return :late }
  if not state.is_recording { return :not_recording }
  none
}

spec fn tracks(state: State, source: Text) -> Bool { state.pointing == :tracking(source) }

spec fn aims_at(state: State, source: Text) -> Bool {
  state.pointing == :turning(source) or state.pointing == :tracking(source)
}

// Whether a dish may still be busy with `source` after these observations.
spec fn owes(states: Timeline<State>, observations: [Observation], source: Text) -> Bool {
  last = observations.last() else return false
  before = observations[..observations.size - 1]
  source == last.source
    or (states.at(last.span.to - 1).pointing is :turning(target) | :tracking(target)
      and target != last.source
      and owes(states, before, target)
      and owes(states, before, source))
}

// Whether it's turning to the source, or is still busy with an earlier one, for all of a second.
spec fn Due.is_coming(self, second: Second) -> Bool {
  has_strayed = any left in @states.at(second).also_aimed_at {
    left != @observation.source and not owes(@states, @earlier, left)
  }

  if has_strayed { return false }
  match @states.at(second).pointing {
    :idle => false
    :turning(target) => target == @observation.source or owes(@states, @earlier, target)
    :tracking(target) => target != @observation.source and owes(@states, @earlier, target)
  }
}

spec fn Due.is_late(self, second: Second) -> Bool {
  @is_coming(second) and every before in @observation.span.from..second {
    not tracks(@states.at(before), @observation.source)
  }
}

spec fn Due.late_by(self) -> Int {
  range_list(@observation.span.from, @observation.span.to).count(second => @is_late(second))
}

spec fn Due.never_arrives(self) -> Bool {
  every second in @observation.span.from..@observation.span.to {
    not tracks(@states.at(second), @observation.source)
  }
}

spec fn last_due(states: Timeline<State>, observations: [Observation]) -> Due? {
  observation = try observations.last()
  Due { states, earlier: observations[..observations.size - 1], observation }
}

// Whether it was aimed at the source in the observation's last second, and this many after it.
spec fn Due.stays_for(self, seconds: Int) -> Bool {
  every second: Second {
    if @observation.span.to - 1 <= second < @observation.span.to + seconds {
      aims_at(@states.at(second), @observation.source)
    }
  }
}

// The nth second is carried over if the dish was at least n seconds late for its previous
// observation, stayed on it that long, and has been on its way ever since. If both are of one
// source, it mustn't have arrived for the first. Nothing carries over a long gap.
spec fn Due.is_carried(self, second: Second) -> Bool {
  previous = last_due(@states, @earlier) else return false
  n = second + 1 - @observation.span.from
  n <= previous.late_by()
    and previous.stays_for(n)
    and @observation.span.from <= previous.observation.span.to + 600
    and (previous.observation.source != @observation.source or previous.never_arrives())
    and every since in previous.observation.span.to..=second { @is_coming(since) }
}

// A report never passes on more seconds than it shows as late, carried over or lost to a fault in
// the previous observation.
pub proof fn only_lateness_is_passed_on(due: Due, second: Second) {
  require due.cause(second) == :carried_over
  claim last_due(due.states, due.earlier) is some(previous)
    and second - due.observation.span.from
      < range_list(previous.observation.span.from, previous.observation.span.to)
        .count(at => previous.cause(at) is some(:late | :carried_over | :fault))
}

spec fn Follower.due_at(self, observation: Observation) -> Due {
  Due { states: @states, earlier: @attended, observation }
}

// Whether what a follower keeps of its previous observation is true of it.
spec fn is_record_of(kept: LateArrival?, previous: Due?) -> Bool {
  due = previous else return kept is none
  late = kept else return due.late_by() == 0
  late.name == due.observation.name
    and late.source == due.observation.source
    and late.span == due.observation.span
    and late.seconds == due.late_by()
}

// Whether the observation starts after the last one that the dish attended has ended.
pub spec fn Follower.is_free_for(self, observation: Observation) -> Bool {
  if @attended.last() is some(last) { last.span.to <= observation.span.from } else { true }
}

// A step of the proof: the code's cause for a second, if the first `carried` are carried over.
spec fn Follower.cause_if_carried(
  self,
  observation: Observation,
  carried: Int,
  second: Second,
) -> Cause? {
  is_late = @due_at(observation).is_late(second)
  is_carried = second < observation.span.from + carried
  cause_of(@states.at(second), observation.source, reason_away(is_late, is_carried))
}
