// Counts of scheduled seconds, by what became of them.
import ./seconds { Span }
import ./timeline { Timeline }
import ./visit { Cause }

pub type Tally {
  pub readonly scheduled: Int = 0,
  pub readonly usable: Int = 0,
  lost_by_cause: [Int; Cause.all.size] = [0; Cause.all.size],
}
  claim @usable + @lost_by_cause.sum() == @scheduled
  claim @usable >= 0 and every seconds in @lost_by_cause { seconds >= 0 }

pub fn Tally.new() -> Tally { Tally {} }

// Counts one station's seconds.
pub fn Tally.of(causes: Timeline<Cause?>, span: Span) -> Tally {
  var tally = Tally.new(), from = span.from
  while from < span.to {
    to = causes.next_change(from, span.to)
    tally.count(causes.at(from), to - from)
    from = to
  }

  tally
}

// Counts `seconds` more, which are usable if they have no cause.
pub fn Tally.count(edit self, cause: Cause?, seconds: Size) {
  claim @scheduled == old @scheduled + seconds
  claim @usable == old @usable + if cause is none { seconds } else { 0 }
  claim every each: Cause {
    @lost_to(each) == (old self).lost_to(each) + if cause == each { seconds } else { 0 }
  }

  @scheduled += seconds
  if cause is some(reason) { @lost_by_cause[Int(reason)] += seconds } else { @usable += seconds }
}

pub fn Tally.add(edit self, other: Tally) {
  claim @scheduled == old @scheduled + other.scheduled
  claim @usable == old @usable + other.usable
  claim every cause: Cause {
    @lost_to(cause) == (old self).lost_to(cause) + other.lost_to(cause)
  }

  @scheduled += other.scheduled
  @usable += other.usable
  for i in 0..Cause.all.size { @lost_by_cause[i] += other.lost_by_cause[i] }
}

pub fn Tally.lost_to(self, cause: Cause) -> Int { @lost_by_cause[Int(cause)] }

pub fn Tally.lost(self) -> Int {
  claim @usable + result == @scheduled

  @lost_by_cause.sum()
}

// The cause that cost the most seconds. A tie goes to the one that comes first.
pub fn Tally.main_cause(self) -> Cause? {
  if @lost() == 0 { return none }
  try Cause.all.min_by(cause => -@lost_to(cause))
}

test "the main cause is the largest, or the first of a tie" {
  var tally = Tally.new()
  tally.count(none, 9)
  expect tally.main_cause() is none
  tally.count(:late, 2)
  tally.count(:fault, 1)
  expect tally.main_cause() == :late
  tally.count(:fault, 1)
  expect tally.main_cause() == :fault
}
