// Follows one station through its observations, and says why it lost each second that it lost.
// Here an observation's start, end and seconds are always those of the station's own part.
part visit_terms

import ./dish { State }
import ./halt
import ./schedule { Assignment }
import ./seconds { Second, Span, latest }
import ./timeline { Timeline }

// No delay outlasts more seconds than this between two of a station's observations.
const max_gap = 600

// If several causes apply to a second, the first of them in this table is the one that counts.
pub table Cause | label: Str {
  no_log        | "no log"
  fault         | "fault"
  idle          | "idle"
  off_source    | "off source"
  carried_over  | "carried over"
  late          | "late"
  not_recording | "not recording"
}

// A delay that one observation left to the next.
pub data CarryOver {
  seconds: Size,   // The dish's lateness is carried over in this many seconds from the start.
  from: Text,      // The station's previous observation.
  began_at: Text,  // The first of the observations that have passed this delay on.
}

// One station's part in one observation. A second with no cause is one that the station got.
pub data Visit { causes: Timeline<Cause?>, carry_over: CarryOver? }

// What the next observation needs to know of one that the dish was late for.
data LateArrival {
  assignment: Assignment,
  seconds: Size,        // How many of the observation's own seconds the dish was late in.
  is_still_late: Bool,  // Whether it was late in the last of them, so that the count goes on.
  can_stay: Bool,       // Whether it was then aimed at the source, or that second was carried over.
  began_at: Text,
}

// What a dish can keep up past the end of an observation.
type Overrun = lateness | stay

pub type Follower {
  pub readonly states: Timeline<State>,
  pub readonly attended: ProofOnly<List<Assignment>> = proof_only([]),
  // The sources that the dish may still be busy with: that of its previous observation, and those
  // of the ones before if it hadn't got past them by then.
  backlog: Set<Text> = Set(),
  previous: LateArrival? = none,  // This is none unless it was late for its previous observation.
}
  claim if @previous is some(late) { has_missed(@states, late.assignment, late.seconds) }
  claim every source: Text { @backlog.has(source) == owes(@states, @attended, source) }
  claim is_record_of(@previous, last_due(@states, @attended))

pub fn Follower.new(take states: Timeline<State>) -> Follower {
  claim identical(result.states, old states) and result.previous is none
  claim result.attended.is_empty()

  Follower { states }
}

// Call this for each of the station's observations, in order.
pub fn Follower.attend(edit self, assignment: Assignment) -> Visit {
  proved require @is_free_for(assignment)
  claim identical(@states, old @states)
  claim @attended == old @attended + [assignment]
  claim is_faithful(result.causes, @states, assignment)

  // Each second has just the cause that README.md gives it.
  claim (old self).due_at(assignment).is_explained_by(result.causes)

  // No observation is blamed for a delay that it didn't cause.
  claim every second in assignment.span.from..assignment.span.to {
    if result.causes.at(second) == :carried_over {
      (old self).had_missed_as_much(assignment, second)
        and (old self).delay_lasts_until(assignment, second, result.carry_over)
        and (old self).had_not_left_previous()
        and (old self).had_not_caught_up(assignment)
    }
  }

  carry_over = @carry_over(assignment)
  causes = @causes_during(assignment, carry_over?.seconds else 0)
  last = halt.stand_in(@states, assignment.span.to - 1)
  late = @late_arrival(assignment, carry_over, last)

  // The dish has got past all its earlier sources, unless it ended on one that isn't this one's.
  ending = @states.at(last)
  if not @aims_at_backlog(ending) or ending.target() == assignment.source { @backlog.clear() }
  @backlog.add(assignment.source)
  @attended = proof_only(@attended + [assignment])
  @previous = late
  Visit { causes, carry_over }
}

// Returns none if the dish wasn't late. `last` is the observation's last second, or its stand-in.
fn Follower.late_arrival(
  self,
  assignment: Assignment,
  carry_over: CarryOver?,
  last: Second,
) -> LateArrival? {
  seconds = @seconds_late(assignment)
  is_still_late = @is_late(assignment, last)
  if seconds == 0 and not is_still_late { return none }

  // If a brief halt covers the whole observation, `last` is before its start.
  is_swallowed = max(last - assignment.span.from, 0) < (carry_over?.seconds else 0)
  LateArrival {
    assignment,
    seconds,
    is_still_late,
    can_stay: is_swallowed or @states.at(last).target() == assignment.source,
    began_at: carry_over?.began_at else assignment.name,
  }
}

// This looks only at where the dish pointed, so a delay that a fault hides can still carry over.
fn Follower.seconds_late(self, assignment: Assignment) -> Size {
  claim result == @due_at(assignment).late_seconds()
  claim every second in assignment.span.from..assignment.span.from + result {
    not tracks(@states.at(second), assignment.source)
  }

  approach = Span { from: assignment.span.from, to: @arrival(assignment) }
  spec due = @due_at(assignment)
  proof count_same(
    range_list(approach.from, approach.to),
    second => @is_on_its_way(@states.at(second), assignment.source),
    second => due.is_late(second),
  )
  prove range_list(approach.to, assignment.span.to).count(second => due.is_late(second)) == 0
  @states.count_seconds(approach, state => @is_on_its_way(state, assignment.source))
}

// A dish that was late for its previous observation passes on the time for which it stayed past
// that one's end, but no more than it was late by.
fn Follower.carry_over(self, assignment: Assignment) -> CarryOver? {
  claim if result is some(carry) {
    @previous is some(previous) and has_missed(@states, previous.assignment, carry.seconds)
  }

  claim if @is_free_for(assignment) {
    every second in assignment.span.from..assignment.span.to {
      @due_at(assignment).is_carried(second)
        == (second < assignment.span.from + (result?.seconds else 0))
    }
  }

  previous = try @previous
  blamed = previous.assignment
  if not previous.can_stay or assignment.span.from - blamed.span.to > max_gap { return none }

  // If both are of one source, a dish that arrived for the first has already caught up.
  if blamed.source == assignment.source {
    arrival = @states.first_second(blamed.span, state => state.is_tracking(blamed.source))
    if arrival < blamed.span.to { return none }
  }

  spec ended = @due_at(@attended[@attended.size - 1])
  prove last_due(@states, @attended) is some(due) and identical(due.ended(), ended)
  proof arrival_ends_lateness(ended, blamed.span.to)

  most = @end_of_delay(blamed.span.to, assignment) - assignment.span.from
  if most <= 0 { return none }
  late_after = if previous.is_still_late { @overrun(:lateness, blamed, most) } else { 0 }
  seconds = min(previous.seconds + late_after, @overrun(:stay, blamed, most))
  if seconds == 0 { return none }
  CarryOver { seconds, from: blamed.name, began_at: previous.began_at }
}

// The first second since `from` in which the dish had caught up, strayed, stopped for long or had
// no log, or else the observation's end.
fn Follower.end_of_delay(self, from: Second, assignment: Assignment) -> Second {
  spec due = @due_at(assignment)
  claim from <= result <= max(from, assignment.span.to)
  claim every since in from..result { due.is_coming(since) or due.pauses(since) }
  claim result >= assignment.span.to or not (due.is_coming(result) or due.pauses(result))

  var second = from
  while second < assignment.span.to {
    invariant every since in from..second { due.is_coming(since) or due.pauses(since) }

    if @is_on_its_way(@states.at(second), assignment.source) {
      second = @states.next_change(second, assignment.span.to)
    } else if @is_paused(second, assignment.source) {
      second += 1
    } else {
      break
    }
  }

  second
}

// How many seconds the dish kept this up for after its previous observation's end, up to `most`.
// Brief halts don't count, so those seconds can reach past the end of its next observation.
fn Follower.overrun(self, kind: Overrun, previous: Assignment, most: Size) -> Size {
  proved require @attended.last() is some(last) and last.source == previous.source

  spec due = @due_at(@attended[@attended.size - 1])
  claim result == min(due.kept_up(kind, previous.span.to), most)

  var count = 0, second = previous.span.to
  while count < most and second < latest {
    invariant count + due.kept_up(kind, second) == due.kept_up(kind, previous.span.to)

    state = @states.at(second)
    keeps_on = match kind {
      :lateness => @is_on_its_way(state, previous.source)
      :stay => @aims_at_backlog(state)
    }

    if keeps_on {
      next = @states.next_change(second, latest)
      proof count_stretch(due, kind, second, next)
      count += next - second
      second = next
    } else if @is_paused(second, previous.source) {
      second += 1
    } else {
      break
    }
  }

  min(count, most)
}

fn Follower.causes_during(self, assignment: Assignment, carried: Size) -> Timeline<Cause?> {
  claim is_faithful(result, @states, assignment)
  claim every second in assignment.span.from..assignment.span.to {
    if result.at(second) == :carried_over { second < assignment.span.from + carried }
  }

  claim every second in assignment.span.from..assignment.span.to {
    result.at(second) == @cause_if_carried(assignment, carried, second)
  }

  span = assignment.span
  arrival = @arrival(assignment)
  carried_until = min(span.from + carried, span.to)
  var causes = Timeline.new<Cause?>(none), second = span.from
  while second < span.to {
    invariant every done in span.from..second {
      (causes.at(done) is none) == @states.at(done).is_observing(assignment.source)
    }

    invariant every done in span.from..second {
      causes.at(done) == @cause_if_carried(assignment, carried, done)
    }

    state = @states.at(second)
    is_late = second < arrival and @is_on_its_way(state, assignment.source)
    is_carried = second < carried_until
    causes.set_from(second, cause_of(state, assignment.source, reason_away(is_late, is_carried)))
    second = @states.next_change(second, if is_carried { carried_until } else { span.to })
  }

  causes
}

table reason_away(is_late: Bool, is_carried: Bool) -> Cause {
  false | _     => :off_source
  true  | true  => :carried_over
  true  | false => :late
}

// `if_away` is the cause to give if the dish is moving, or is tracking some other source.
fn cause_of(state: State, source: Str, if_away: Cause) -> Cause? {
  if not state.is_logged { return :no_log }
  if state.has_fault { return :fault }
  if state.pointing is :idle { return :idle }
  if not state.is_tracking(source) { return if_away }
  if not state.is_recording { return :not_recording }
  none
}

// The first second of the observation in which the dish tracked its source, or else its end.
fn Follower.arrival(self, assignment: Assignment) -> Second {
  @states.first_second(assignment.span, state => state.is_tracking(assignment.source))
}

// Whether the dish is on its way in this second, and has yet to arrive for the observation.
fn Follower.is_late(self, assignment: Assignment, second: Second) -> Bool {
  @is_on_its_way(@states.at(second), assignment.source) and second < @arrival(assignment)
}

// Whether the dish is following the schedule but isn't on `source`: it's turning to that source, or
// is still busy with an earlier one.
fn Follower.is_on_its_way(self, state: State, source: Str) -> Bool {
  if @has_strayed(state, source) or state.is_tracking(source) { return false }
  state.target() == source or @aims_at_backlog(state)
}

// Whether the dish is turning to or tracking a source that it may still be busy with.
fn Follower.aims_at_backlog(self, state: State) -> Bool {
  state.target() is some(target) and @backlog.has(target)
}

// Whether the second is passed over. A brief halt doesn't excuse straying in the same second.
fn Follower.is_paused(self, second: Second, source: Str) -> Bool {
  halt.is_brief(@states, second) and not @has_strayed(@states.at(second), source)
}

// Whether part of a second went to something other than `source` or an earlier observation's.
fn Follower.has_strayed(self, state: State, source: Str) -> Bool {
  state.also_aimed_at.any(other => other != source and not @backlog.has(other))
}
