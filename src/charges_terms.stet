// Which fault each of a pair's seconds is due to, for charges.stet's claims. None of this is built.
part of charges

spec fn Charges.of(self, culprit: Culprit) -> Int { @seconds.get(culprit) else 0 }

pub spec fn Charges.total(self) -> Int { @seconds.values().sum() }

spec fn fault_at(faults: Faults, station: Text, second: Second) -> Fault? {
  (try faults.get(station)).at(second)
}

// Whether it's the fault of its own station in this second, and the older one of the pair a/b.
spec fn Culprit.is_to_blame(self, faults: Faults, a: Text, b: Text, second: Second) -> Bool {
  own = fault_at(faults, @station, second) else return false
  is_older_than_a = not (fault_at(faults, a, second) is some(at_a) and at_a.opened <= own.opened)
  is_as_old_as_b = not (fault_at(faults, b, second) is some(at_b) and at_b.opened < own.opened)
  own.name == @fault and ((@station == a and is_as_old_as_b) or (@station == b and is_older_than_a))
}

spec fn Culprit.seconds_in(
  self,
  faults: Faults,
  a: Text,
  b: Text,
  from: Second,
  to: Second,
) -> Int {
  decreases to - from

  if to <= from { return 0 }
  @seconds_in(faults, a, b, from, to - 1) + Int(@is_to_blame(faults, a, b, to - 1))
}

// How many seconds it's to blame for, of those that a/b lost under the cause "fault".
spec fn Culprit.cost_in(self, faults: Faults, a: Text, b: Text, stretches: [Stretch]) -> Int {
  stretches.sum(stretch => {
    if overlap.pair_cause(stretch.first, stretch.second) == :fault {
      @seconds_in(faults, a, b, stretch.span.from, stretch.span.to)
    } else {
      0
    }
  })
}

spec fn Culprit.cost_to(self, faults: Faults, observation: Observation, pair: Pair) -> Int {
  a = observation.parts.get(pair.first) else return 0
  b = observation.parts.get(pair.second) else return 0
  @cost_in(faults, a.station, b.station, pair.overlap.stretches)
}

spec fn Charge.precedes(self, other: Charge) -> Bool {
  if @seconds != other.seconds { return @seconds > other.seconds }
  if @culprit.station != other.culprit.station { return @culprit.station < other.culprit.station }
  @culprit.fault < other.culprit.fault
}

proof fn count_stretch(faults: Faults, a: Text, b: Text, start: Second, from: Second, to: Second) {
  require start <= from <= to
  require every second in from..to {
    fault_at(faults, a, second) == fault_at(faults, a, from)
      and fault_at(faults, b, second) == fault_at(faults, b, from)
  }

  decreases to - from
  claim every culprit: Culprit {
    culprit.seconds_in(faults, a, b, start, to)
      == culprit.seconds_in(faults, a, b, start, from)
        + if culprit.is_to_blame(faults, a, b, from) { to - from } else { 0 }
  }

  if from < to { count_stretch(faults, a, b, start, from, to - 1) }
}
