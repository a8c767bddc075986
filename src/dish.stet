// What a dish was doing during one second.

pub type Pointing = idle | turning(source: Text) | tracking(source: Text)

pub data State {
  is_logged: Bool = true,
  pointing: Pointing = :idle,
  also_aimed_at: List<Text> = [],  // Its other sources in this second, even if that counts as idle.
  is_recording: Bool = false,
  has_fault: Bool = false,
} where is_logged or pointing is :idle

pub const unlogged = State { is_logged: false }

pub type Event =
  | turn(source: Text)
  | track(source: Text)
  | idle
  | record_on
  | record_off
  | fault(name: Text)
  | clear(name: Text)
  | note

// SPEC.md's rule for one dish.
pub spec fn State.is_observing(self, source: Str) -> Bool {
  @is_logged
    and @pointing is :tracking(tracked)
    and tracked == source
    and @is_recording
    and not @has_fault
}

pub spec fn interrupts(event: Event, source: Str) -> Bool {
  event is :turn(_) | :idle | :record_off | :fault(_)
    or (event is :track(other) and other != source)
}

// Whether this is the state of a logged second that opened as `opening`, and had these events.
pub spec fn State.sums_up(self, opening: State, events: [Event]) -> Bool {
  @is_logged
    and @pointing == pointing_during(opening.pointing, events)
    and (every source: Text {
      @has_aimed_at(source)
        == (opening.has_aimed_at(source) or events.has(:turn(source)) or events.has(:track(source)))
    })
    and @is_recording == (opening.is_recording and not events.any(event => event is :record_off))
    and @has_fault == (opening.has_fault or events.any(event => event is :fault(_)))
}

spec fn State.has_aimed_at(self, source: Text) -> Bool {
  @pointing == :turning(source) or @pointing == :tracking(source) or @also_aimed_at.has(source)
}

// A dish that stood idle for any of a second was idle in it. Otherwise the last move counts, but a
// dish that arrives during a second was still turning in it.
spec fn pointing_during(opening: Pointing, events: [Event]) -> Pointing {
  claim every source: Text {
    (result == :tracking(source))
      == (opening == :tracking(source) and every event in events {
        if event is :turn(_) | :track(_) | :idle { event == :track(source) }
      })
  }

  last = events.last() else return opening
  before = pointing_during(opening, events[..events.size - 1])
  if before is :idle { return :idle }
  match last {
    :turn(source) => :turning(source)
    :track(source) if before != :tracking(source) => :turning(source)
    :idle => :idle
    else => before
  }
}

// Returns the state that a second counts as, given the state that it opened with and the events
// that are stamped in it. An interruption spoils the whole second, even one that's over by the
// next.
pub fn whole_second(opening: State, events: [Event]) -> State {
  claim every source: Text {
    result.is_observing(source)
      == (opening.is_observing(source) and events.all(event => not interrupts(event, source)))
  }

  claim if opening.is_logged { result.sums_up(opening, events) } else { result == unlogged }

  // No later move hides that the dish stood idle.
  claim if opening.pointing is :idle or events.has(:idle) { result.pointing is :idle }

  if not opening.is_logged { return unlogged }
  var state = opening
  for event in events {
    match event {
      :turn(source) => state.turn_to(source)
      :track(source) => if not state.is_tracking(source) { state.turn_to(source) }
      :idle => state.halt()
      :record_off => state.is_recording = false
      :fault(_) => state.has_fault = true
      :record_on | :clear(_) | :note => {}
    }
  }

  state
}

fn State.turn_to(edit self, source: Text) {
  target = @target() else {
    @also_aimed_at.push(source)
    return  // The second stays an idle one.
  }

  if target != source { @also_aimed_at.push(target) }
  @pointing = :turning(source)
}

fn State.halt(edit self) {
  if @target() is some(target) { @also_aimed_at.push(target) }
  @pointing = :idle
}

pub fn State.is_tracking(self, source: Str) -> Bool {
  @pointing is :tracking(tracked) and tracked == source
}

// The source that the dish is turning to or tracking.
pub fn State.target(self) -> Str? {
  match @pointing {
    :idle => none
    :turning(source) | :tracking(source) => source
  }
}
