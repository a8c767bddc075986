// Lays out the report's text for one observation.
import ./overlap { Stretch }
import ./schedule { Observation }
import ./seconds { time_of_day, timestamp }
import ./session { Rebuilt, pair_name }

pub fn describe(observation: Observation, rebuilt: Rebuilt) -> Text {
  span = observation.span
  var text = "Observation {observation.name}: {observation.source} at {timestamp(span.from)}"
    + " for {span.size()} s\n"
  if observation.parts.any(part => part.span != span) { text.add(parts_line(observation)) }
  width = "{span.size()}".size
  for pair in rebuilt.pairs {
    first = observation.parts[pair.first].station
    second = observation.parts[pair.second].station
    tally = pair.overlap.tally
    text.add("  {pair_name(first, second)}: {tally.usable} s usable, {tally.lost()} s lost\n")
    if tally.lost() == 0 { continue }
    for stretch in pair.overlap.stretches {
      times = "{time_of_day(stretch.span.from)}-{time_of_day(stretch.span.to)}"
      size = "{stretch.span.size()}".pad_start(width)
      text.add("    {times}  {size} s  {outcome(stretch, first, second)}\n")
    }
  }

  text + "\n"
}

fn parts_line(observation: Observation) -> Text {
  start = observation.span.from
  parts =
    observation.parts.map(part => "{part.station} {part.span.from - start}-{part.span.to - start}")
  "  Parts: {parts.join(", ")}\n"
}

fn outcome(stretch: Stretch, first: Str, second: Str) -> Text {
  cause = stretch.cause() else return "usable"
  match (stretch.first, stretch.second) {
    (some(a), some(b)) => if a == b {
      "{cause.label} at both"
    } else if a == cause {
      "{a.label} at {first} (also {b.label} at {second})"
    } else {
      "{b.label} at {second} (also {a.label} at {first})"
    }
    (some(_), none) => "{cause.label} at {first}"
    else => "{cause.label} at {second}"
  }
}
