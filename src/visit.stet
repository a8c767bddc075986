// Follows one station through its observations, and says why it lost each second that it lost.
import ./dish { State }
import ./schedule { Observation }
import ./seconds { Second }
import ./timeline { Timeline }

// If several causes apply to a second, the first of them in this table is the one that counts.
pub table Cause | label: Str {
  no_log        | "no log"
  fault         | "fault"
  idle          | "idle"
  off_source    | "off source"
  late          | "late"
  not_recording | "not recording"
}

// One station's part in one observation. A second with no cause is one that the station got.
pub data Visit { causes: Timeline<Cause?> }

pub type Follower {
  states: Timeline<State>,
  // The sources that the dish may still be busy with: that of its previous observation, and those
  // of the ones before if it hadn't got past them by then.
  backlog: Set<Text> = Set(),
}

pub fn Follower.new(take states: Timeline<State>) -> Follower { Follower { states } }

// Call this for each of the station's observations, in order.
pub fn Follower.attend(edit self, observation: Observation) -> Visit {
  causes = @causes_during(observation)
  @extend_backlog(observation)
  Visit { causes }
}

fn Follower.causes_during(self, observation: Observation) -> Timeline<Cause?> {
  span = observation.span
  arrival = @arrival(observation)
  var causes = Timeline.new<Cause?>(none), second = span.from
  while second < span.to {
    state = @states.at(second)
    is_late = second < arrival and @is_behind(state, observation.source)
    causes.set_from(
      second,
      cause_of(state, observation.source, if is_late { :late } else { :off_source }),
    )
    second = @states.next_change(second, span.to)
  }

  causes
}

// `if_away` is the cause to give if the dish is moving, or is tracking some other source.
fn cause_of(state: State, source: Str, if_away: Cause) -> Cause? {
  if not state.is_logged { return :no_log }
  if state.has_fault { return :fault }
  if state.pointing is :idle { return :idle }
  if not state.is_tracking(source) { return if_away }
  if not state.is_recording { return :not_recording }
  none
}

// The first second of the observation in which the dish tracked its source, or else its end.
fn Follower.arrival(self, observation: Observation) -> Second {
  @states.first_second(observation.span, state => state.is_tracking(observation.source))
}

// Whether the dish is following the schedule but isn't on `source` yet.
fn Follower.is_behind(self, state: State, source: Str) -> Bool {
  @is_held_up(state, source) or (state.target() == source and not state.is_tracking(source))
}

// Whether an earlier observation is keeping the dish from `source`.
fn Follower.is_held_up(self, state: State, source: Str) -> Bool {
  state.target() is some(target) and @backlog.has(target) and not state.is_tracking(source)
}

fn Follower.extend_backlog(edit self, observation: Observation) {
  last = @states.at(observation.span.to - 1)
  is_stuck = @is_held_up(last, observation.source) and last.target() != observation.source
  if not is_stuck { @backlog.clear() }
  @backlog.add(observation.source)
}
