// Charges each second that a pair lost under the cause "fault" to one fault of one station.
part charges_terms

import ./fault { Fault }
import ./overlap { Stretch }
import ./schedule { Observation }
import ./seconds { Second, Span }
import ./session { Pair }
import ./timeline { Timeline }

// The fault of each dish in each second, by the name of its station.
pub type Faults = Map<Text, Timeline<Fault?>>

// A fault's name at one station, however often it was opened.
pub data Culprit { station: Text, fault: Text }

pub data Charge { culprit: Culprit, seconds: Int }

pub type Charges { seconds: Map<Culprit, Int> = Map() }
  claim every _, seconds in @seconds { seconds > 0 }

pub fn Charges.new() -> Charges {
  claim result.total() == 0

  Charges {}
}

pub fn Charges.add(edit self, faults: Faults, observation: Observation, pairs: [Pair]) {
  // Each fault gets just the seconds that it's to blame for.
  claim every culprit: Culprit {
    @of(culprit)
      == (old self).of(culprit) + pairs.sum(pair => culprit.cost_to(faults, observation, pair))
  }

  // No second is charged twice, or left out.
  claim @total() == (old self).total() + pairs.sum(pair => pair.overlap.tally.lost_to(:fault))

  for pair in pairs {
    first = observation.parts[pair.first].station
    second = observation.parts[pair.second].station
    @add_pair(faults, first, second, pair.overlap.stretches)
  }
}

fn Charges.add_pair(edit self, faults: Faults, a: Text, b: Text, stretches: [Stretch]) {
  claim every culprit: Culprit {
    @of(culprit) == (old self).of(culprit) + culprit.cost_in(faults, a, b, stretches)
  }

  claim @total() == (old self).total() + overlap.lost_in(stretches, :fault)

  for index, stretch in stretches {
    invariant every culprit: Culprit {
      @of(culprit) == (old self).of(culprit) + culprit.cost_in(faults, a, b, stretches[..index])
    }

    if stretch.cause() == :fault { @add_span(faults, a, b, stretch.span) }
  }
}

// Charges seconds that the pair a/b lost under the cause "fault".
fn Charges.add_span(edit self, faults: Faults, a: Text, b: Text, span: Span) {
  claim every culprit: Culprit {
    @of(culprit) == (old self).of(culprit) + culprit.seconds_in(faults, a, b, span.from, span.to)
  }

  claim @total() == (old self).total() + span.to - span.from

  at_a = faults.get(a) else panic("a missing log outranks a fault")
  at_b = faults.get(b) else panic("a missing log outranks a fault")
  var from = span.from
  while from < span.to {
    invariant every each: Culprit {
      @of(each) == (old self).of(each) + each.seconds_in(faults, a, b, span.from, from)
    }

    invariant @total() == (old self).total() + from - span.from

    to = at_a.next_change(from, at_b.next_change(from, span.to))
    proof count_stretch(faults, a, b, span.from, from, to)
    culprit = culprit_of(a, at_a.at(from), b, at_b.at(from))
    @seconds.get_or_insert(culprit, 0) += to - from
    from = to
  }
}

// If both stations have a fault, the one that was opened first is charged, and a's in a tie.
fn culprit_of(a: Text, at_a: Fault?, b: Text, at_b: Fault?) -> Culprit {
  if at_a is some(own) and not (at_b is some(other) and other.opened < own.opened) {
    return Culprit { station: a, fault: own.name }
  }

  Culprit { station: b, fault: at_b?.name else panic("one of the pair has a fault") }
}

// From most seconds to fewest, and then by station and by fault.
pub fn Charges.ranked(self) -> List<Charge> {
  claim every row in result { row.seconds == @of(row.culprit) and row.seconds > 0 }
  claim result.sum(row => row.seconds) == @total()
  claim every i in 1..result.size { result[i - 1].precedes(result[i]) }

  @seconds
    .map((culprit, seconds) => Charge { culprit, seconds })
    .sorted_by(charge => (-charge.seconds, charge.culprit.station[..], charge.culprit.fault[..]))
}
