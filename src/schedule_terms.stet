// The terms that claims use for a schedule, here and in other modules. None of this is built.
part of schedule

pub spec fn Observation.part_of(self, station: Text) -> Part? {
  @parts[try @parts.find_where(part => part.station == station)]
}

// The seconds that the pair a/b is scheduled for, or none if they aren't a pair here.
pub spec fn Observation.pair_span(self, a: Text, b: Text) -> Span? {
  if a >= b { return none }
  (try @part_of(a)).span.shared_with((try @part_of(b)).span)
}

// The seconds that are scheduled for all of its pairs together.
pub spec fn Observation.pair_seconds(self) -> Int { seconds_of_first(@parts, @parts.size) }

// The seconds that each of the first `count` parts shares with each part after it, added up.
pub spec fn seconds_of_first(parts: [Part], count: Int) -> Int {
  decreases count

  last = parts.get(count - 1) else return 0
  seconds_of_first(parts, count - 1) + last.seconds_with(parts[count..])
}

pub spec fn Part.seconds_with(self, others: [Part]) -> Int {
  others.sum(other => @span.seconds_shared(other.span))
}

pub spec fn Observation.is_well_formed(self) -> Bool {
  is_line_up(@parts)
    and has_pair(@parts)
    and (every part in @parts { @span.from <= part.span.from and part.span.to <= @span.to })
    and any part in @parts { part.span.to == @span.to }
}

spec fn has_pair(parts: [Part]) -> Bool {
  any j in 0..parts.size {
    any i in 0..j { parts[i].span.seconds_shared(parts[j].span) > 0 }
  }
}

// Whether there are two or more stations, in order and with none twice.
pub spec fn is_line_up(parts: [Part]) -> Bool {
  parts.size >= 2 and every j in 0..parts.size {
    every i in 0..j { parts[i].station < parts[j].station }
  }
}

// Whether two observations have one station booked for the same second. A booking runs from the
// observation's start to the end of the station's part.
pub spec fn clash(a: Observation, b: Observation) -> Bool {
  any in_a in a.parts {
    any in_b in b.parts {
      in_a.station == in_b.station
        and max(a.span.from, b.span.from) < min(in_a.span.to, in_b.span.to)
    }
  }
}

spec fn has_no_clash(listings: [Listing], count: Int) -> Bool {
  every j in 0..count {
    every i in 0..j { not clash(listings[i].observation, listings[j].observation) }
  }
}

spec fn Observation.is_drafted_as(self, draft: Draft) -> Bool {
  @name == draft.name
    and @source == draft.source
    and @span.from == draft.start
    and @parts.size == draft.parts.size
    and every given in draft.parts {
      any part in @parts {
        part.station == given.station
          and part.span.from == draft.start + given.offsets.from
          and part.span.to == draft.start + given.offsets.to
      }
    }
}
