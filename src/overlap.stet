// Finds the seconds that two stations both got, and why they lost the rest.
import ./seconds { Span }
import ./tally { Tally }
import ./timeline { Timeline }
import ./visit { Cause }

// Seconds in which nothing changed for either station. Each has its own cause, or none.
pub data Stretch { span: Span, first: Cause?, second: Cause? }

// The one cause that the pair's loss counts under, or none if the stretch is usable.
pub fn Stretch.cause(self) -> Cause? {
  match (@first, @second) {
    (some(a), some(b)) => if Int(a) <= Int(b) { a } else { b }
    else => @first else @second
  }
}

pub data Overlap { stretches: List<Stretch>, tally: Tally }

pub fn find(first: Timeline<Cause?>, second: Timeline<Cause?>, span: Span) -> Overlap {
  var stretches = List<Stretch>(), tally = Tally.new(), from = span.from
  while from < span.to {
    to = first.next_change(from, second.next_change(from, span.to))
    stretch = Stretch { span: Span { from, to }, first: first.at(from), second: second.at(from) }
    tally.count(stretch.cause(), to - from)
    stretches.push(stretch)
    from = to
  }

  Overlap { stretches, tally }
}
