// Finds the seconds that two stations both got, and why they lost the rest.
import ./seconds { Second, Span }
import ./tally { Tally }
import ./timeline { Timeline }
import ./visit { Cause }

// Seconds in which nothing changed for either station. Each has its own cause, or none.
pub data Stretch { span: Span, first: Cause?, second: Cause? }

// The one cause that the pair's loss counts under, or none if the stretch is usable.
pub fn Stretch.cause(self) -> Cause? {
  claim result == pair_cause(@first, @second)

  match (@first, @second) {
    (some(a), some(b)) => if Int(a) <= Int(b) { a } else { b }
    else => @first else @second
  }
}

pub type Overlap { pub readonly stretches: List<Stretch>, pub readonly tally: Tally }
  claim every cause: Cause { @tally.lost_to(cause) == lost_in(@stretches, cause) }
  claim @tally.lost() == all_lost_in(@stretches)

pub spec fn all_lost_in(stretches: [Stretch]) -> Int {
  stretches.sum(stretch => {
    if stretch.first is none and stretch.second is none {
      0
    } else {
      stretch.span.to - stretch.span.from
    }
  })
}

pub spec fn lost_in(stretches: [Stretch], cause: Cause) -> Int {
  stretches.sum(stretch => {
    if pair_cause(stretch.first, stretch.second) == cause {
      stretch.span.to - stretch.span.from
    } else {
      0
    }
  })
}

// The first cause in the table that either station has.
pub spec fn pair_cause(first: Cause?, second: Cause?) -> Cause? {
  claim (result is none) == (first is none and second is none)
  claim result == first or result == second

  a = first else return second
  b = second else return first
  if Int(b) < Int(a) { second } else { first }
}

// How many of the pair's seconds in `from..to` have this cause, or are usable if it's none.
pub spec fn seconds_with(
  cause: Cause?,
  first: Timeline<Cause?>,
  second: Timeline<Cause?>,
  from: Second,
  to: Second,
) -> Int {
  decreases to - from

  if to <= from { return 0 }
  seconds_with(cause, first, second, from, to - 1)
    + Int(pair_cause(first.at(to - 1), second.at(to - 1)) == cause)
}

// Whether each second of `span` is in just one stretch, and counted once, for what it was.
pub spec fn Overlap.accounts_for(
  self,
  first: Timeline<Cause?>,
  second: Timeline<Cause?>,
  span: Span,
) -> Bool {
  @tally.scheduled == span.to - span.from
    and @tally.usable == seconds_with(none, first, second, span.from, span.to)
    and (every cause: Cause {
      @tally.lost_to(cause) == seconds_with(cause, first, second, span.from, span.to)
    })
    and tiles(@stretches, span.from, span.to)
    and every stretch in @stretches { stretch.shows(first, second) }
}

spec fn tiles(stretches: [Stretch], from: Second, to: Second) -> Bool {
  if stretches.size == 0 { return from == to }
  stretches[0].span.from == from
    and stretches[stretches.size - 1].span.to == to
    and every i in 1..stretches.size { stretches[i - 1].span.to == stretches[i].span.from }
}

pub spec fn Stretch.shows(self, first: Timeline<Cause?>, second: Timeline<Cause?>) -> Bool {
  every at in @span.from..@span.to { first.at(at) == @first and second.at(at) == @second }
}

proof fn count_stretch(
  stretch: Stretch,
  first: Timeline<Cause?>,
  second: Timeline<Cause?>,
  start: Second,
  to: Second,
) {
  require stretch.shows(first, second), start <= stretch.span.from <= to <= stretch.span.to
  decreases to - stretch.span.from
  claim every cause: Cause? {
    seconds_with(cause, first, second, start, to)
      == seconds_with(cause, first, second, start, stretch.span.from)
        + if pair_cause(stretch.first, stretch.second) == cause {
          to - stretch.span.from
        } else {
          0
        }
  }

  if to > stretch.span.from { count_stretch(stretch, first, second, start, to - 1) }
}

pub fn find(first: Timeline<Cause?>, second: Timeline<Cause?>, span: Span) -> Overlap {
  claim result.accounts_for(first, second, span)

  var stretches = List<Stretch>(), tally = Tally.new(), from = span.from
  while from < span.to {
    invariant tally.usable == seconds_with(none, first, second, span.from, from)

    to = first.next_change(from, second.next_change(from, span.to))
    stretch = Stretch { span: Span { from, to }, first: first.at(from), second: second.at(from) }
    proof count_stretch(stretch, first, second, span.from, to)
    tally.count(stretch.cause(), to - from)
    stretches.push(stretch)
    from = to
  }

  Overlap { stretches, tally }
}
