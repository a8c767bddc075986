type Tick = Int where 0 <= it <= 12

// Each item of `values` lasts for one second, and the last one lasts forever.
fn timeline_of(values: [Bool]) -> Timeline<Bool> {
  var timeline = Timeline.new(false)
  for second, value in values { timeline.set_from(second, value) }
  timeline
}

test "a timeline agrees with a list of every second" (values: [Bool; 13], from: Tick) {
  timeline = timeline_of(values)
  expect timeline.at(-1) == false
  expect timeline.at(from) == values[from]
  expect timeline.at(1000) == values[12]

  rest = values[from..]
  expect timeline.next_change(from, 13)
    == from + (rest.find_where(value => value != values[from]) else rest.size)
  expect timeline.first_second(Span { from, to: 13 }, value => value)
    == from + (rest.find(true) else rest.size)
  expect timeline.count_seconds(Span { from, to: 13 }, value => value) == rest.count(value => value)
}

test "a search stops at the end of its span" {
  timeline = timeline_of([false, false, false, true])
  expect timeline.next_change(0, 2) == 2
  expect timeline.first_second(Span { from: 0, to: 2 }, value => value) == 2
  expect timeline.first_second(Span { from: 3, to: 3 }, value => value) == 3
}
