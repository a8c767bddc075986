fn causes(changes: [(Int, Cause?)]) -> Timeline<Cause?> {
  var timeline = Timeline.new<Cause?>(none)
  for (from, cause) in changes { timeline.set_from(from, cause) }
  timeline
}

test "a loss at both stations is counted once" {
  overlap = find(causes([(0, :late), (20, none)]), causes([(10, :fault), (30, none)]), Span {
    from: 0,
    to: 60,
  })

  expect overlap.stretches == [
    Stretch { span: Span { from: 0, to: 10 }, first: :late, second: none },
    Stretch { span: Span { from: 10, to: 20 }, first: :late, second: :fault },
    Stretch { span: Span { from: 20, to: 30 }, first: none, second: :fault },
    Stretch { span: Span { from: 30, to: 60 }, first: none, second: none },
  ]
  expect (overlap.tally.scheduled, overlap.tally.usable, overlap.tally.lost()) == (60, 30, 30)
  expect (overlap.tally.lost_to(:late), overlap.tally.lost_to(:fault)) == (10, 20)
}

test "two dishes that recorded at different times have nothing usable" {
  overlap =
    find(causes([(30, :not_recording)]), causes([(0, :late), (30, none)]), Span { from: 0, to: 60 })
  expect (overlap.tally.usable, overlap.tally.lost()) == (0, 60)
}

test "a pair's tally is the same whichever station comes first" (a: Cause?, b: Cause?) {
  span = Span { from: 0, to: 1 }
  expect find(causes([(0, a)]), causes([(0, b)]), span).tally
    == find(causes([(0, b)]), causes([(0, a)]), span).tally
}
