fn at(ms: Int) -> MonotonicTime { MonotonicTime.distant_past() + 24h + 1ms * ms }

fn span(from: Int, to: Int) -> Span { Span { from: at(from), to: at(to) } }

// This is the example at the top of stopwatch.stet.
test "a run is kept spare until an earlier job's finish is reported" {
  var work = Stopwatch(MonotonicTime.distant_past())
  work.run_from(at(0))
  expect work.time_of(200ms) == at(200)

  work.count(span(100, 120), since: at(0))
  expect work.total == 0ms and work.spare == span(100, 120) and work.time_of(200ms) == at(200)

  work.count(span(0, 10), since: at(150))
  expect work.total == 30ms and work.counted_to == at(120) and work.spare == no_span
  expect work.time_of(200ms) == at(320)
}

test "it counts nothing from before the time that it was made with" {
  var work = Stopwatch(not_before: at(100))
  work.run_from(at(0))
  expect work.time_of(200ms) == at(300)
  work.count(span(0, 150), since: none)
  expect work.total == 50ms and work.time_of(200ms) is none
}
