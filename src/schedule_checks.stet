// Checks each draft on its own, and then the observations against each other.
part of schedule

// An observation that has passed its own checks, and the line where its file lists it.
type Listing { line: Int, observation: Observation }
  claim @observation.is_well_formed()

fn Listing.of(draft: Draft) -> Listing {
  // Each station keeps the part that it was given.
  claim if succeeds { result.observation.is_drafted_as(draft) }

  line = draft.line
  parts = line_up(draft.parts.map(part => place(part, draft.start, line)), line)
  check_has_pair(parts, line)
  end = parts.map(part => part.span.to).max() else panic("there are two stations")
  span = Span { from: draft.start, to: end }
  Listing { line, observation: Observation { name: draft.name, source: draft.source, span, parts } }
}

fn place(part: DraftPart, start: Second, line: Int) -> Part {
  to = end_of(start, part.offsets.to)
    else fail Mistake { line, message: "the observation ends after the year 9999" }
  Part { station: part.station, span: Span { from: start + part.offsets.from, to } }
}

fn end_of(start: Second, length: Int) -> Second? { Second.of(try length.checked_add(start)) }

fn line_up(take parts: List<Part>, line: Int) -> List<Part> {
  claim if succeeds { is_line_up(result) and is_permutation(result, old parts) }

  if parts.size < 2 {
    fail Mistake { line, message: "an observation needs two stations" }
  }

  parts.sort_by(part => part.station[..])
  for i in 1..parts.size {
    if parts[i - 1].station == parts[i].station {
      fail Mistake { line, message: "{parts[i].station} is listed twice" }
    }
  }

  parts
}

fn check_has_pair(parts: [Part], line: Int) {
  claim succeeds == has_pair(parts)

  for j in 0..parts.size {
    for i in 0..j {
      if parts[i].span.shared_with(parts[j].span) is not none { return }
    }
  }

  fail Mistake { line, message: "no two of the observation's stations share a second" }
}

fn check_names(listings: [Listing]) {
  var names = Set<Str>()
  for listing in listings {
    name = listing.observation.name
    if names.has(name) {
      fail Mistake { line: listing.line, message: "there's already an observation {name}" }
    }

    names.add(name)
  }
}

// Every total in the report is part of the seconds of all pairs, so it fits if they do.
fn check_size(listings: [Listing]) {
  var total = 0
  for listing in listings {
    total = add_pair_seconds(total, listing.observation) else fail Mistake {
      line: listing.line,
      message: "the schedule has too many seconds to count",
    }
  }
}

fn add_pair_seconds(total: Int, observation: Observation) -> Int? {
  var sum = total
  for index, part in observation.parts {
    for earlier in observation.parts[..index] {
      both = part.span.shared_with(earlier.span) else continue
      sum = try sum.checked_add(both.size())
    }
  }

  sum
}

// The position of the listing that has a station booked, and the end of its part there.
data Booking { listing: Size, until: Second }

fn check_bookings(listings: [Listing]) {
  proved require every j in 0..listings.size {
    every i in 0..j {
      listings[i].observation.span.from <= listings[j].observation.span.from
    }
  }

  claim succeeds == has_no_clash(listings, listings.size)

  var latest = Map<Str, Booking>()
  for index, listing in listings {
    // A station's latest booking is the last of them to end, so a listing that clears it clears
    // them all.
    invariant every i in 0..index {
      every each in listings[i].observation.parts {
        latest.get(each.station) is some(last) and each.span.to <= last.until
      }
    }

    for position, part in listing.observation.parts {
      invariant every name, last in latest {
        last.listing <= index and any k, each in listings[last.listing].observation.parts {
          each.station == name
            and each.span.to == last.until
            and (last.listing < index or k < position)
        }
      }

      invariant every each in listing.observation.parts[..position] {
        latest.get(each.station) == Booking { listing: index, until: each.span.to }
      }

      invariant every i in 0..index {
        every each in listings[i].observation.parts {
          latest.get(each.station) is some(last)
            and each.span.to
              <= if last.listing == index { listing.observation.span.from } else { last.until }
        }
      }

      if latest.get(part.station) is some(booking)
          and booking.until > listing.observation.span.from {
        booked = listings[booking.listing].observation
        fail Mistake {
          line: listing.line,
          message: "{part.station} is still in {booked.name} then",
        }
      }

      latest[part.station] = Booking { listing: index, until: part.span.to }
    }
  }
}
