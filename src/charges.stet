// Charges each second that a pair lost under the cause "fault" to one fault of one station.
import ./fault { Fault }
import ./schedule { Observation }
import ./seconds { Span }
import ./session { Pair }
import ./timeline { Timeline }

// The fault of each dish in each second, by the name of its station.
pub type Faults = Map<Text, Timeline<Fault?>>

// A fault's name at one station, however often it was opened.
pub data Culprit { station: Text, fault: Text }

pub data Charge { culprit: Culprit, seconds: Int }

pub type Charges { seconds: Map<Culprit, Int> = Map() }

pub fn Charges.new() -> Charges { Charges {} }

pub fn Charges.add(edit self, faults: Faults, observation: Observation, pairs: [Pair]) {
  for pair in pairs {
    first = observation.parts[pair.first].station
    second = observation.parts[pair.second].station
    for stretch in pair.overlap.stretches {
      if stretch.cause() == :fault { @add_span(faults, first, second, stretch.span) }
    }
  }
}

// Charges seconds that the pair a/b lost under the cause "fault".
fn Charges.add_span(edit self, faults: Faults, a: Text, b: Text, span: Span) {
  at_a = faults.get(a) else panic("a missing log outranks a fault")
  at_b = faults.get(b) else panic("a missing log outranks a fault")
  var from = span.from
  while from < span.to {
    to = at_a.next_change(from, at_b.next_change(from, span.to))
    culprit = culprit_of(a, at_a.at(from), b, at_b.at(from))
    @seconds.get_or_insert(culprit, 0) += to - from
    from = to
  }
}

// If both stations have a fault, the one that was opened first is charged, and a's in a tie.
fn culprit_of(a: Text, at_a: Fault?, b: Text, at_b: Fault?) -> Culprit {
  if at_a is some(own) and not (at_b is some(other) and other.opened < own.opened) {
    return Culprit { station: a, fault: own.name }
  }

  Culprit { station: b, fault: at_b?.name else panic("one of the pair has a fault") }
}

// From most seconds to fewest, and then by station and by fault.
pub fn Charges.ranked(self) -> List<Charge> {
  @seconds
    .map((culprit, seconds) => Charge { culprit, seconds })
    .sorted_by(charge => (-charge.seconds, charge.culprit.station[..], charge.culprit.fault[..]))
}
