// A value for every second, kept as the seconds at which it changes. The work of reading one
// depends on how often it changes, and not on how long a session lasts.
import ./seconds { Second, Span }

data Change<T> { from: Second, value: T }

pub type Timeline<T> { initial: T, changes: List<Change<T>> }

pub fn Timeline.new<T>(take initial: T) -> Timeline<T> { Timeline { initial, changes: [] } }

// Sets the value of `from` and all later seconds. Values have to be set in order of time.
pub fn Timeline.set_from<T: Equal>(edit self, from: Second, take value: T) {
  require @changes.is_empty() or @changes[@changes.size - 1].from < from

  if @at(from) != value { @changes.push(Change { from, value }) }
}

fn Timeline.changes_by(self, second: Second) -> Size {
  @changes.partition_point(change => change.from <= second)
}

pub fn Timeline.at(self, second: Second) -> read T {
  count = @changes_by(second)
  if count == 0 { @initial } else { @changes[count - 1].value }
}

// Returns the first second after `from` at which the value changes, or `limit` if that's sooner.
pub fn Timeline.next_change(self, from: Second, limit: Second) -> Second {
  next = @changes.get(@changes_by(from)) else return limit
  min(next.from, limit)
}

// Returns the first second of `span` whose value passes the test, or its end if there's none.
pub fn Timeline.first_second(self, span: Span, passes: fn(T) -> Bool) -> Second {
  var second = span.from
  while second < span.to and not passes(@at(second)) { second = @next_change(second, span.to) }
  second
}
