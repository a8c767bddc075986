// A value for every second, kept as the seconds at which it changes. The work of reading one
// depends on how often it changes, and not on how long a session lasts.
import ./seconds { Second, Span }

data Change<T> { from: Second, value: T }

pub type Timeline<T> { initial: T, changes: List<Change<T>> }
  claim every j in 0..@changes.size {
    every i in 0..j { @changes[i].from < @changes[j].from }
  }

pub fn Timeline.new<T>(take initial: T) -> Timeline<T> {
  claim every second: Second { identical(result.at(second), old initial) }

  Timeline { initial, changes: [] }
}

// Sets the value of `from` and all later seconds. Values have to be set in order of time.
pub fn Timeline.set_from<T: Equal>(edit self, from: Second, take value: T) {
  require @changes.is_empty() or @changes[@changes.size - 1].from < from
  claim every second: Second {
    @at(second) == if second < from { (old self).at(second) } else { old value }
  }

  if @at(from) != value { @changes.push(Change { from, value }) }
}

fn Timeline.changes_by(self, second: Second) -> Size {
  claim result <= @changes.size
  claim every i, change in @changes { (change.from <= second) == (i < result) }

  @changes.partition_point(change => change.from <= second)
}

pub fn Timeline.at(self, second: Second) -> read T {
  count = @changes_by(second)
  if count == 0 { @initial } else { @changes[count - 1].value }
}

// Returns the first second after `from` at which the value changes, or `limit` if that's sooner.
pub fn Timeline.next_change(self, from: Second, limit: Second) -> Second {
  require from < limit
  claim from < result <= limit
  claim every second in from..result { identical(@at(second), @at(from)) }

  next = @changes.get(@changes_by(from)) else return limit
  min(next.from, limit)
}

// Returns the first second of `span` whose value passes the test, or its end if there's none.
pub fn Timeline.first_second(self, span: Span, passes: fn(T) -> Bool) -> Second {
  claim span.from <= result <= span.to
  claim every second in span.from..result { not passes(@at(second)) }
  claim result == span.to or passes(@at(result))

  var second = span.from
  while second < span.to and not passes(@at(second)) { second = @next_change(second, span.to) }
  second
}

// Returns how many seconds of `span` have a value that passes the test.
pub fn Timeline.count_seconds(self, span: Span, passes: fn(T) -> Bool) -> Size {
  claim result == range_list(span.from, span.to).count(second => passes(@at(second)))

  var count = 0, from = span.from
  while from < span.to {
    invariant count == range_list(span.from, from).count(second => passes(@at(second)))

    to = @next_change(from, span.to)
    if passes(@at(from)) { count += to - from }
    from = to
  }

  count
}
