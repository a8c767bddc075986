// README.md's rules for a station's causes, a second at a time, for visit.stet's claims. Due's
// rules call none of the code that they judge, and none of this is built.
part of visit

// A dish that's due at an observation. `earlier` has its observations before that one, in order.
pub spec data Due { states: Timeline<State>, earlier: List<Assignment>, assignment: Assignment }

pub spec fn Due.is_explained_by(self, causes: Timeline<Cause?>) -> Bool {
  every second in @assignment.span.from..@assignment.span.to { causes.at(second) == @cause(second) }
}

// Whether the seconds with no cause are just those in which the dish was observing the source.
pub spec fn is_faithful(
  causes: Timeline<Cause?>,
  states: Timeline<State>,
  assignment: Assignment,
) -> Bool {
  every second in assignment.span.from..assignment.span.to {
    (causes.at(second) is none) == states.at(second).is_observing(assignment.source)
  }
}

spec fn Due.cause(self, second: Second) -> Cause? {
  state = @states.at(second)
  if not state.is_logged { return :no_log }
  if state.has_fault { return :fault }
  if state.pointing is :idle { return :idle }
  if not tracks(state, @assignment.source) and not @is_late(second) { return :off_source }
  if @is_carried(second) { return :carried_over }
  if @is_late(second) { return :late }
  if not state.is_recording { return :not_recording }
  none
}

spec fn tracks(state: State, source: Text) -> Bool { state.pointing == :tracking(source) }

spec fn aims_at(state: State, source: Text) -> Bool {
  state.pointing == :turning(source) or state.pointing == :tracking(source)
}

// An observation's last second, or the one that stands in for it.
spec fn last_second(states: Timeline<State>, assignment: Assignment) -> Second {
  halt.before_halt(states, assignment.span.to - 1)
}

// Whether a dish may still be busy with `source` after these observations.
spec fn owes(states: Timeline<State>, assignments: [Assignment], source: Text) -> Bool {
  last = assignments.last() else return false
  before = assignments[..assignments.size - 1]
  source == last.source
    or (states.at(last_second(states, last)).pointing is :turning(target) | :tracking(target)
      and target != last.source
      and owes(states, before, target)
      and owes(states, before, source))
}

spec fn Due.strays(self, second: Second) -> Bool {
  any other in @states.at(second).also_aimed_at {
    other != @assignment.source and not owes(@states, @earlier, other)
  }
}

spec fn Due.pauses(self, second: Second) -> Bool {
  halt.halts_briefly(@states, second) and not @strays(second)
}

// Whether it's turning to the source, or is still busy with an earlier one, for all of a second.
spec fn Due.is_coming(self, second: Second) -> Bool {
  if @strays(second) { return false }
  match @states.at(second).pointing {
    :idle => false
    :turning(target) => target == @assignment.source or owes(@states, @earlier, target)
    :tracking(target) => target != @assignment.source and owes(@states, @earlier, target)
  }
}

spec fn Due.is_late(self, second: Second) -> Bool {
  @is_coming(second) and every before in @assignment.span.from..second {
    not tracks(@states.at(before), @assignment.source)
  }
}

spec fn Due.late_seconds(self) -> Int {
  range_list(@assignment.span.from, @assignment.span.to).count(second => @is_late(second))
}

spec fn Due.never_arrives(self) -> Bool {
  every second in @assignment.span.from..@assignment.span.to {
    not tracks(@states.at(second), @assignment.source)
  }
}

spec fn last_due(states: Timeline<State>, assignments: [Assignment]) -> Due? {
  assignment = try assignments.last()
  Due { states, earlier: assignments[..assignments.size - 1], assignment }
}

// The same dish once the observation has ended, and has settled which sources it had got past.
spec fn Due.ended(self) -> Due { Due { ..self, earlier: @earlier + [@assignment] } }

spec fn Due.keeps_up(self, kind: Overrun, second: Second) -> Bool {
  match kind {
    :lateness => @is_coming(second)
    :stay => @states.at(second).pointing is :turning(target) | :tracking(target)
      and owes(@states, @earlier, target)
  }
}

// How many seconds it keeps this up for, from `second` on. A pause adds none, and ends nothing.
spec fn Due.kept_up(self, kind: Overrun, second: Second) -> Int {
  decreases latest - second
  claim result >= 0

  if second == latest { return 0 }
  if @keeps_up(kind, second) { return 1 + @kept_up(kind, second + 1) }
  if @pauses(second) { @kept_up(kind, second + 1) } else { 0 }
}

spec fn Due.is_still_late(self) -> Bool { @is_late(last_second(@states, @assignment)) }

spec fn Due.late_by(self) -> Int {
  @late_seconds()
    + if @is_still_late() { @ended().kept_up(:lateness, @assignment.span.to) } else { 0 }
}

// Whether the last second was carried over. One that stands in from before the start counts as the
// first.
spec fn Due.is_swallowed(self) -> Bool {
  decreases 3 * @earlier.size + 1

  @is_carried(max(last_second(@states, @assignment), @assignment.span.from))
}

spec fn Due.can_stay(self) -> Bool {
  decreases 3 * @earlier.size + 2

  aims_at(@states.at(last_second(@states, @assignment)), @assignment.source) or @is_swallowed()
}

// The nth second is carried over if the dish was at least n seconds late for its previous
// observation, stayed on it that long, and has been on its way ever since, apart from brief halts.
// If both are of one source, it mustn't have arrived for the first. Nothing carries over a long
// gap.
spec fn Due.is_carried(self, second: Second) -> Bool {
  decreases 3 * @earlier.size

  previous = last_due(@states, @earlier) else return false
  end = previous.assignment.span.to
  n = second + 1 - @assignment.span.from
  n <= previous.late_by()
    and previous.can_stay()
    and n <= previous.ended().kept_up(:stay, end)
    and @assignment.span.from <= end + 600
    and (previous.assignment.source != @assignment.source or previous.never_arrives())
    and every since in end..=second { @is_coming(since) or @pauses(since) }
}

// Whether the dish wasn't tracking an observation's source for this many seconds from its start.
spec fn has_missed(states: Timeline<State>, assignment: Assignment, seconds: Int) -> Bool {
  every second: Second {
    if assignment.span.from <= second < assignment.span.from + seconds {
      not states.at(second).is_tracking(assignment.source)
    }
  }
}

// The next four are what `Follower.attend` claims of a second that's carried over, of the follower
// as it was before the call. They name the harms, and don't restate `Due.is_carried`.

// The nth second can only be carried over if the dish missed the first n of its previous
// observation.
spec fn Follower.had_missed_as_much(self, assignment: Assignment, second: Second) -> Bool {
  @previous is some(previous)
    and has_missed(@states, previous.assignment, second + 1 - assignment.span.from)
}

// The delay is from the previous observation. It outlasts no long gap or long halt, and no second
// in which the dish had no log, strayed or had caught up.
spec fn Follower.delay_lasts_until(
  self,
  assignment: Assignment,
  second: Second,
  delay: CarryOver?,
) -> Bool {
  @attended.last() is some(blamed)
    and delay?.from == blamed.name
    and assignment.span.from - blamed.span.to <= 600
    and every since in blamed.span.to..=second {
      @states.at(since).is_logged
        and (@states.at(since).pointing is not :idle or halt.halts_briefly(@states, since))
        and not @due_at(assignment).strays(since)
        and not tracks(@states.at(since), assignment.source)
    }
}

// No delay is blamed on an observation that the dish had left by its end, unless it swallowed that
// one.
spec fn Follower.had_not_left_previous(self) -> Bool {
  blamed = last_due(@states, @attended) else return true
  aims_at(@states.at(blamed.assignment.span.to), blamed.assignment.source)
    or halt.halts_briefly(@states, blamed.assignment.span.to)
    or blamed.is_swallowed()
}

// No delay is blamed on an observation that had already brought the dish to this one's source.
spec fn Follower.had_not_caught_up(self, assignment: Assignment) -> Bool {
  blamed = @attended.last() else return true
  every during in blamed.span.from..blamed.span.to {
    if tracks(@states.at(during), blamed.source) { blamed.source != assignment.source }
  }
}

// A report never passes on more seconds than it shows as late, carried over or lost to a fault in
// the previous observation, plus those after its end in which the dish was on its way and had yet
// to arrive.
pub proof fn only_lateness_is_passed_on(due: Due, second: Second) {
  require due.cause(second) == :carried_over
  claim last_due(due.states, due.earlier) is some(previous)
    and second - due.assignment.span.from
      < range_list(previous.assignment.span.from, previous.assignment.span.to)
          .count(at => previous.cause(at) is some(:late | :carried_over | :fault))
        + range_list(previous.assignment.span.to, latest).count(at => previous.is_late(at))

  if last_due(due.states, due.earlier) is some(previous) and previous.is_still_late() {
    overrun_is_lateness(previous, previous.assignment.span.to)
  }
}

proof fn overrun_is_lateness(due: Due, from: Second) {
  require every before in due.assignment.span.from..from {
    not tracks(due.states.at(before), due.assignment.source)
  }

  decreases latest - from
  claim due.ended().kept_up(:lateness, from)
    <= range_list(from, latest).count(at => due.is_late(at))

  if from < latest and not tracks(due.states.at(from), due.assignment.source) {
    overrun_is_lateness(due, from + 1)
  }
}

// A count of lateness can't run past a second in which the dish tracks the source.
proof fn arrival_ends_lateness(due: Due, from: Second) {
  decreases latest - from
  claim every second in from..=latest {
    if tracks(due.states.at(second), due.assignment.source) {
      due.kept_up(:lateness, from) <= second - from
    }
  }

  if from < latest { arrival_ends_lateness(due, from + 1) }
}

proof fn count_stretch(due: Due, kind: Overrun, from: Second, to: Second) {
  require from <= to, every second in from..to { due.keeps_up(kind, second) }
  decreases to - from
  claim due.kept_up(kind, from) == to - from + due.kept_up(kind, to)

  if from < to { count_stretch(due, kind, from + 1, to) }
}

spec fn Follower.due_at(self, assignment: Assignment) -> Due {
  Due { states: @states, earlier: @attended, assignment }
}

// Whether what a follower keeps of its previous observation is true of it.
spec fn is_record_of(kept: LateArrival?, previous: Due?) -> Bool {
  due = previous else return kept is none
  late = kept else return due.late_seconds() == 0 and not due.is_still_late()
  late.assignment == due.assignment
    and late.seconds == due.late_seconds()
    and late.is_still_late == due.is_still_late()
    and late.can_stay == due.can_stay()
}

// Whether the observation starts after the last one that the dish attended has ended.
pub spec fn Follower.is_free_for(self, assignment: Assignment) -> Bool {
  if @attended.last() is some(last) { last.span.to <= assignment.span.from } else { true }
}

// A step of the proof: the code's cause for a second, if the first `carried` are carried over.
spec fn Follower.cause_if_carried(
  self,
  assignment: Assignment,
  carried: Int,
  second: Second,
) -> Cause? {
  is_late = @due_at(assignment).is_late(second)
  is_carried = second < assignment.span.from + carried
  cause_of(@states.at(second), assignment.source, reason_away(is_late, is_carried))
}
