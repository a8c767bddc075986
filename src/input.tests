// Tenths of a second, from the start of the second before a leap second to the end of the one
// after.
type Tick = Int where 0 <= it < 30

fn stamp(tick: Tick, is_local: Bool) -> Text {
  utc = ["2016-12-31T23:59:59", "2016-12-31T23:59:60", "2017-01-01T00:00:00"]
  local = ["2017-01-01T01:59:59", "2017-01-01T01:59:60", "2017-01-01T02:00:00"]
  if is_local { "{local[tick / 10]}.{tick % 10}+02:00" } else { "{utc[tick / 10]}.{tick % 10}Z" }
}

test "times around a leap second compare as they happened" (a: Tick, b: Tick, is_local: Bool) {
  expect (read_instant(stamp(a, false), 1) < read_instant(stamp(b, is_local), 1)) == (a < b)
}
