// A session's schedule, which is put together from the drafts in a CSV or a VEX file.
part schedule_checks, schedule_terms

import ./csv_schedule
import ./draft { Draft, DraftPart }
import ./input { Mistake }
import ./seconds { Second, Span }
import ./vex
import ./vex_block

// The seconds of an observation that one station is scheduled for.
pub data Part { station: Text, span: Span } where span.from < span.to

pub data Observation {
  name: Text,
  source: Text,
  span: Span,
  parts: List<Part>,  // They're sorted by station, so that a pair is always named the same way.
} where span.from < span.to

// An observation as one station has it: `span` is that station's own part.
pub data Assignment { name: Text, source: Text, span: Span } where span.from < span.to

pub fn Observation.assignment(self, part: Part) -> Assignment {
  Assignment { name: @name, source: @source, span: part.span }
}

pub type Schedule {
  pub readonly observations: List<Observation>,
  pub readonly stations: List<Text>,
}
  // The observations are in order of their starts.
  claim every j in 0..@observations.size {
    every i in 0..j { @observations[i].span.from <= @observations[j].span.from }
  }
  // No station is in two of them at once.
  claim every j in 0..@observations.size {
    every i in 0..j { not clash(@observations[i], @observations[j]) }
  }
  claim @observations.size > 0
  claim every observation in @observations { observation.is_well_formed() }
  claim every observation in @observations {
    every part in observation.parts { @stations.has(part.station) }
  }

pub fn read(text: Str) -> Schedule {
  var listings = List<Listing>()
  if vex_block.is_vex(text) {
    vex.each_draft(text, draft => listings.push(Listing.of(draft)))
  } else {
    csv_schedule.each_draft(text, draft => listings.push(Listing.of(draft)))
  }

  arrange(listings)
}

fn arrange(take listings: List<Listing>) -> Schedule {
  // No listing is lost or repeated.
  claim if succeeds {
    is_permutation(result.observations, (old listings).map(listing => listing.observation))
  }

  if listings.is_empty() {
    fail Mistake { line: 1, message: "the schedule has no observations" }
  }

  check_names(listings)
  check_size(listings)
  listings.sort_by(listing => listing.observation.span.from)
  check_bookings(listings)
  Schedule {
    observations: listings.map(listing => listing.observation),
    stations: stations_in(listings),
  }
}

fn stations_in(listings: [Listing]) -> List<Text> {
  claim every listing in listings {
    every part in listing.observation.parts { result.has(part.station) }
  }

  var stations = Set<Text>()
  for index, listing in listings {
    invariant every done in listings[..index] {
      every each in done.observation.parts { stations.has(each.station) }
    }

    for part in listing.observation.parts { stations.add(part.station) }
  }

  stations.keys().sorted()
}
