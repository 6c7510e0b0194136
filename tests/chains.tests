// How the runs of one region's jobs add up to its delay, which is the default of 200ms.

import random
import steady { Run, Screen, Timing }
import ./helpers { at, draw, expect_frame, loaded_page, page, run_job }

// Starts a job, and checks that the spinner comes at this time and no sooner.
fn expect_spinner_at(edit screen: Screen, job: Str, began: Duration, due: Duration) {
  _ = screen.start(job, at(began))
  expect screen.frame(at(began)).next_change == at(due)
  expect draw(edit screen, due - 1us) == [:placeholder]
  expect draw(edit screen, due) == [:spinner]
}

test "a long chain of quick jobs gets a spinner" {
  var screen = page(List.filled_by(100, n => "f{n}"))
  var run = screen.start("f0", at(0ms))
  for n in 1..100 {
    screen.finish(run, now: at(150ms * n))
    run = screen.start("f{n}", at(150ms * n))
    if n == 1 {
      expect_frame(edit screen, 150ms, "page placeholder 1", 200ms)
      expect_frame(edit screen, 200ms, "page spinner 1", 700ms)
    } else {
      expect draw(edit screen, 150ms * n) == [:spinner]
    }
  }

  screen.finish(run, now: at(15s))
  expect_frame(edit screen, 15s, "page content 100", none)
}

test "the delay pauses between jobs, or begins again if the finish has no time" {
  var screen = page(["a", "b"])
  is_timed = each(true, false)
  a = screen.start("a", at(0ms))
  if is_timed { screen.finish(a, now: at(120ms)) } else { screen.finish(a) }
  for time in [120ms, 500ms] { expect_frame(edit screen, time, "page placeholder 50", none) }
  expect_spinner_at(edit screen, "b", 1s, if is_timed { 1080ms } else { 1200ms })
}

test "jobs that overlap share one delay, and count their time once" {
  var screen = page(["a", "b", "c"])
  a = screen.start("a", at(0ms))
  b = screen.start("b", at(50ms))

  // This one doesn't begin the pause, so it needs no time.
  if each(true, false) { screen.finish(a, now: at(100ms)) } else { screen.finish(a) }
  is_b_quick = each(true, false)
  if is_b_quick {
    screen.finish(b, now: at(120ms))
    expect_spinner_at(edit screen, "c", 1s, 1080ms)
  } else {
    expect_frame(edit screen, 200ms, "page spinner 33", 700ms)
  }
}

test "two quick jobs an hour apart get no spinner" {
  var screen = page(["a", "b"])
  is_timed = each(true, false)
  a = screen.start("a", at(0ms))
  expect draw(edit screen, 0ms) == [:placeholder]
  screen.finish(a, now: if is_timed { at(10ms) } else { none })
  for time in [10ms, 200ms, 30m].first_items(each(0..=3)) {
    expect draw(edit screen, time) == [:placeholder]
  }

  b = screen.start("b", at(1h))
  for time in [1h, 1h + 10ms] { expect draw(edit screen, time) == [:placeholder] }
  screen.finish(b, now: if is_timed { at(1h + 10ms) } else { none })
  expect draw(edit screen, 1h + 10ms) == [:content]
}

test "a reload and a retry each get a whole new delay" {
  var screen = page(["a", "b"], Timing { keep_old: 0ms })
  run_job(edit screen, "a", 0ms, 100ms)
  run_job(edit screen, "b", 100ms, 190ms)
  expect draw(edit screen, 190ms) == [:content]
  a = screen.start("a", at(1s))
  expect_frame(edit screen, 1s, "page placeholder 0", 1200ms)
  screen.finish(a, :failed, at(1150ms))
  expect_spinner_at(edit screen, "a", 2s, 2200ms)
}

test "with no frame between them, a job's next run gets a new delay only if the finish has no time" {
  var screen = page(["a"])
  is_timed = each(true, false)
  screen.finish(screen.start("a", at(0ms)), now: if is_timed { at(50ms) } else { none })
  expect_spinner_at(edit screen, "a", 1s, if is_timed { 1150ms } else { 1200ms })
}

test "a refresh of one job after another gets a spinner" {
  var screen = loaded_page(["a", "b", "c"])
  a = screen.start("a", at(1000ms))
  expect_frame(edit screen, 1000ms, "page old_content 0", 1300ms)
  screen.finish(a, now: at(1150ms))
  b = screen.start("b", at(1150ms))
  expect_frame(edit screen, 1150ms, "page old_content 50", 1300ms)
  screen.finish(b, now: at(1300ms))
  c = screen.start("c", at(1300ms))
  expect_frame(edit screen, 1300ms, "page spinner 66", 1800ms)
  screen.finish(c, now: at(1450ms))
  expect_frame(edit screen, 1450ms, "page spinner 99", 1800ms)
  expect_frame(edit screen, 1800ms, "page content 100", none)
}

test "with a frame after each finish, each job is a refresh of its own" {
  var screen = loaded_page(["a", "b", "c"])
  for n, job in ["a", "b", "c"] {
    began = 1s + 150ms * n
    run = screen.start(job, at(began))
    expect_frame(edit screen, began, "page old_content 0", began + 300ms)
    screen.finish(run, now: at(began + 150ms))
    expect_frame(edit screen, began + 150ms, "page content 100", none)
  }
}

type Interruption = nothing | frame | untimed_finish | failure | stop

test "a refresh's delay carries on only from a timed finish, with no frame, failure or stop" {
  var screen = loaded_page(["a", "b"], Timing { keep_old: 0ms })
  between = each(Interruption.all)
  a = screen.start("a", at(1000ms))
  if between is :stop { screen.cancel(screen.start("b", at(1000ms))) }
  ended: MonotonicTime? = if between is :untimed_finish { none } else { at(1150ms) }
  screen.finish(a, if between is :failure { :failed } else { :done }, ended)
  if between is :frame { _ = screen.frame(at(1150ms)) }
  expect_spinner_at(edit screen, "a", 2s, if between is :nothing { 2050ms } else { 2200ms })
}

test "a failure ends the count, even with a job still to start" {
  var screen = page(["a", "b", "c", "d"])
  run_job(edit screen, "a", 0ms, 100ms)
  screen.finish(screen.start("b", at(100ms)), :failed, at(150ms))
  run_job(edit screen, "c", 500ms, 650ms)
  expect_spinner_at(edit screen, "b", 1s, 1200ms)
}

test "a pause with no time forgets all the work before it" {
  var screen = page(["a", "b", "c"])
  if each(true, false) { run_job(edit screen, "a", 0ms, 100ms) }
  screen.finish(screen.start("b", at(500ms)))
  began = each(650ms, 1s)
  expect_spinner_at(edit screen, "c", began, began + 200ms)
}

test "a time before the work began or resumed adds nothing" {
  var screen = page(["a", "b", "c", "d"])
  run_job(edit screen, "a", 0ms, -50ms)
  run_job(edit screen, "b", 100ms, 220ms)
  run_job(edit screen, "c", 500ms, 400ms)
  expect_spinner_at(edit screen, "d", 1s, 1080ms)
}

test "work that has used up the delay gets its spinner only once a job is running" {
  var screen = page(["a", "b"])
  run_job(edit screen, "a", 0ms, 300ms)
  expect_frame(edit screen, 300ms, "page placeholder 50", none)
  _ = screen.start("b", at(1s))
  expect draw(edit screen, 1s) == [:spinner]
}

test "work that's reported out of order counts once, and in full" {
  var screen = page(["a", "b", "c", "d"])

  // They run from 0 to 120 between them, and again from 100 to 150.
  a = screen.start("a", at(0ms))
  b = screen.start("b", at(0ms))
  screen.finish(a, now: at(120ms))
  screen.finish(b, now: at(60ms))
  run_job(edit screen, "c", 100ms, 150ms)
  expect_spinner_at(edit screen, "d", 1s, 1050ms)
}

// When a job starts and finishes, in ticks of 10ms.
data Span { first: Int, end: Int }

test "a first load gets its spinner once it has run for the delay, however it's split" (seed: u32) {
  var rng = random.new(seed)
  spans = List.filled_by(1 + rng.below(12), _ => {
    first = rng.below(50)
    Span { first, end: first + 1 + rng.below(12) }
  })

  var screen = page(List.filled_by(spans.size, job => "{job}")), runs = Map<Int, Run>()
  var worked = 0s, is_due = false
  for tick in 0..(spans.map(span => span.end).max() else 0) {
    now = 10ms * tick
    for job, span in spans {
      if span.first == tick { runs[job] = screen.start("{job}", at(now)) }
      if span.end == tick { screen.finish(runs[job], now: at(now)) }
    }

    is_running = spans.any(span => span.first <= tick < span.end)
    if is_running and worked >= 200ms { is_due = true }
    expect draw(edit screen, now) == [if is_due { :spinner } else { :placeholder }]
    if is_running { worked += 10ms }
  }
}
