import random
import steady { Outcome, Region, Screen, Weight }
import ./helpers { at, draw, expect_frame, rows }
import ./watcher { Reported, allowed_percents }

// The regions are a page, and an article and a gallery in it. Both need the text.
fn story(text: Weight = 1, photos: Weight = 3) -> Screen {
  children: List<Region> = [
    Region { name: "article", needs: ["text"] },
    Region { name: "gallery", needs: ["text", "photos"] },
  ]

  Screen(Region { name: "page", children }, Map.of_pairs([("text", text), ("photos", photos)]))
}

fn loaded_story() -> Screen {
  var screen = story()
  for job in ["text", "photos"] { screen.finish(screen.start(job, at(-1s))) }
  _ = screen.frame(at(-1s))
  screen
}

fn percents(edit screen: Screen, time: Duration) -> List<Int> {
  screen.frame(at(time)).regions.map(view => Int(view.percent))
}

fn loading(edit screen: Screen, time: Duration) -> List<Bool> {
  screen.frame(at(time)).regions.map(view => view.is_loading)
}

test "progress is weighted, and a job that regions share counts once" {
  var screen = story()
  screen.advance(screen.start("text", at(0ms)), 4, 5)
  expect percents(edit screen, 0ms) == [20, 80, 20]
  screen.advance(screen.start("photos", at(0ms)), 500, 1000)
  expect percents(edit screen, 10ms) == [57, 80, 57]
}

test "progress waits for a job that has slipped back or started again" {
  var screen = story()
  var text = screen.start("text", at(0ms))
  screen.advance(text, 4, 5)
  expect percents(edit screen, 0ms) == [20, 80, 20]
  if each(false, true) { screen.advance(text, 4, 50) } else { text = screen.start("text", at(5ms)) }
  expect percents(edit screen, 10ms) == [20, 80, 20]
  screen.advance(text, 48, 50)
  expect percents(edit screen, 20ms) == [24, 96, 24]
}

test "progress is 100 only once the results are on screen" {
  var screen = story()
  runs = ["text", "photos"].map(job => screen.start(job, at(0ms)))
  for run in runs { screen.advance(run, 1, 1) }
  expect percents(edit screen, 200ms) == [99, 99, 99]
  for run in runs { screen.finish(run) }
  expect percents(edit screen, 699ms) == [99, 99, 99]
  expect screen.frame(at(700ms)).regions.all(view => view.percent == 100 and not view.is_loading)
}

test "a reload counts only its own jobs, from 0" {
  var screen = loaded_story()
  photos = screen.start("photos", at(0ms))
  expect percents(edit screen, 0ms) == [0, 100, 0]
  screen.advance(photos, 1, 2)
  expect percents(edit screen, 10ms) == [50, 100, 50]
  _ = screen.start("text", at(20ms))
  expect percents(edit screen, 20ms) == [50, 0, 50]
  screen.finish(photos)
  expect percents(edit screen, 30ms) == [75, 0, 75]
}

test "a failure ends the load short of 100, and a retry is a new load" {
  var screen = story()
  screen.finish(screen.start("text", at(0ms)))
  photos = screen.start("photos", at(0ms))
  screen.advance(photos, 1, 2)
  screen.finish(photos, :failed)
  expect percents(edit screen, 10ms) == [62, 100, 62]
  expect screen.frame(at(10ms)).regions.all(view => not view.is_loading)
  _ = screen.start("photos", at(1s))
  expect percents(edit screen, 1s) == [0, 100, 0]
}

test "a job that failed earlier counts in a new load, for as far as it got" {
  var screen = Screen(Region { name: "row", children: rows(["a", "b"]) }, Map.of_pairs([("a", 3)]))
  a = screen.start("a", at(0ms))
  screen.advance(a, 1, 5)
  screen.finish(a, :failed)
  screen.finish(screen.start("b", at(0ms)))
  expect percents(edit screen, 0ms) == [40, 20, 100]
  b = screen.start("b", at(1s))
  expect percents(edit screen, 1s) == [15, 20, 0]
  screen.finish(b)
  expect percents(edit screen, 1s) == [40, 20, 100]
}

// The percent of a region whose jobs are all running, given each one's weight, done and total.
fn percent_of(jobs: [(Weight, Int, Int)]) -> Int {
  needs = List.filled_by(jobs.size, job => "{job}")
  weights = Map.of_pairs(List.filled_by(jobs.size, job => (needs[job], jobs[job].0)))
  var screen = Screen(Region { name: "page", needs }, weights)
  for job, (_, done, total) in jobs {
    screen.advance(screen.start(needs[job], at(0ms)), done, total)
  }

  percents(edit screen, 0ms)[0]
}

test "a mean that's a whole percent shows as that" {
  expect percent_of([(1, 1, 3), (1, 2, 3)]) == 50
  expect percent_of([(3, 1, 3), (1, 0, 0)]) == 25
}

test "a mean that's a millionth short is rounded down, and one that's nearly whole stays at 99" {
  expect percent_of([(1, 499_999, 1_000_000)]) == 49
  expect percent_of([(1, 9_999_999, 10_000_000)]) == 99
}

test "the bar follows the exact mean, however close that is to a whole percent" (seed: u32) {
  var rng = random.new(seed)
  for _ in 0..20 {
    // The jobs are spread evenly around a whole percent, give or take a few units.
    percent = rng.below(101)
    spread = rng.below(min(percent, 100 - percent) + 1)
    outer_weight = Weight(1 + rng.below(50))
    jobs = [-spread, 0, spread].map(offset => {
      total = Int(1 + rng.below(Int(10).pow(1 + rng.below(8))))
      done = (total * (percent + offset) / 100 + rng.below(5) - 2).clamp(0, total)
      (if offset == 0 { Weight(rng.below(50)) } else { outer_weight }, done, total)
    })

    allowed =
      allowed_percents(jobs.map(((weight, done, total)) => Reported { weight, done, total }))
    expect allowed.map(each => min(each, 99)).has(percent_of(jobs))
  }
}

test "one child's failure doesn't end the load while another has a spinner" {
  var screen = Screen(Region { name: "row", children: rows(["a", "b"]) })
  screen.advance(screen.start("b", at(0ms)), 4, 5)
  screen.finish(screen.start("a", at(0ms)), :failed)
  expect draw(edit screen, 200ms) == [:content, :failure, :spinner]
  expect loading(edit screen, 200ms) == [true, false, true]
  expect percents(edit screen, 200ms) == [40, 0, 80]

  // If the row's load had ended, this would take it back to 0.
  b = screen.start("b", at(300ms))
  expect percents(edit screen, 300ms) == [40, 0, 80]
  screen.finish(b)
  expect loading(edit screen, 699ms) == [true, false, true]
  expect loading(edit screen, 700ms) == [false, false, false]
}

test "a region that a failure hides is complete once its own jobs are done" {
  chart = Region { name: "chart", needs: ["sales"] }
  var screen = Screen(Region { name: "page", needs: ["user"], children: [chart] })
  screen.finish(screen.start("sales", at(0ms)))
  screen.finish(screen.start("user", at(0ms)), :failed)
  expect draw(edit screen, 1h) == [:failure, :hidden]
  expect loading(edit screen, 1h) == [false, false]
  expect percents(edit screen, 1h) == [50, 100]
  screen.finish(screen.start("user", at(1h)))
  expect percents(edit screen, 1h) == [100, 100]
}

test "behind a failure, a load lasts only while a job is running" {
  chart = Region { name: "chart", needs: ["sales", "targets"] }
  panel = Region { name: "panel", children: [chart] }
  var screen = Screen(Region { name: "page", needs: ["user"], children: [panel] })
  sales = screen.start("sales", at(0ms))
  screen.finish(screen.start("user", at(0ms)), :failed)
  expect loading(edit screen, 0ms) == [false, true, true]
  screen.finish(sales)
  expect loading(edit screen, 10ms) == [false, false, false]
  expect percents(edit screen, 10ms) == [0, 50, 50]
  for job in ["user", "targets"] { screen.finish(screen.start(job, at(1h))) }
  expect percents(edit screen, 1h) == [100, 100, 100]
}

test "a retry starts from 0 in a region that the failure hid" {
  chart = Region { name: "chart", needs: ["sales"] }
  var screen = Screen(Region { name: "page", needs: ["user"], children: [chart] })
  sales = screen.start("sales", at(0ms))
  screen.advance(sales, 4, 5)
  screen.finish(screen.start("user", at(0ms)), :failed)
  expect draw(edit screen, 0ms) == [:failure, :hidden]
  screen.finish(sales, each(Outcome.all))
  were_loading = loading(edit screen, 10ms)

  screen.finish(screen.start("user", at(1h)))
  screen.advance(screen.start("sales", at(1h)), 1, 10)
  expect draw(edit screen, 1h + 200ms) == [:content, :spinner]
  expect percents(edit screen, 1h + 200ms) == [55, 10]
  expect were_loading == [false, false]
}

test "a region that waits after an outer failure is retried is loading" {
  x = Region { name: "x", needs: ["b"] }
  var screen = Screen(Region { name: "page", needs: ["a"], children: [x] })
  a = screen.start("a", at(0ms))
  b = screen.start("b", at(0ms))
  screen.finish(a, :failed, at(50ms))
  screen.cancel(b)
  expect_frame(edit screen, 50ms, "page failure 0, x hidden 0", none)
  expect loading(edit screen, 50ms) == [false, false]
  screen.finish(screen.start("a", at(1000ms)), :done, at(1050ms))
  expect_frame(edit screen, 1050ms, "page content 50, x placeholder 0", none)
  expect loading(edit screen, 1050ms) == [true, true]
  screen.finish(screen.start("b", at(2000ms)), :done, at(2050ms))
  expect_frame(edit screen, 2050ms, "page content 100, x content 100", none)
}

test "a region that waits its turn after an outer refresh is loading, from 0" {
  children = [Region { name: "x", needs: ["a"] }, Region { name: "y", needs: ["b"] }]
  var screen = Screen(Region { name: "page", needs: ["p"], order: :in_order, children })
  for job in ["p", "a", "b"] { screen.finish(screen.start(job, at(0ms)), :done, at(50ms)) }
  expect draw(edit screen, 50ms) == [:content, :content, :content]
  p = screen.start("p", at(1000ms))
  a = screen.start("a", at(1000ms))
  expect_frame(edit screen, 1300ms, "page spinner 0, x hidden 0, y hidden 100", 1800ms)
  screen.finish(p, :done, at(1400ms))
  expect_frame(edit screen, 1800ms, "page content 50, x spinner 0, y placeholder 0", 2300ms)
  expect loading(edit screen, 1800ms) == [true, true, true]
  screen.finish(a, :done, at(2500ms))
  expect_frame(edit screen, 2500ms, "page content 100, x content 100, y content 100", none)
}

test "a replaced run's progress is ignored" {
  var screen = story()
  first = screen.start("text", at(0ms))
  _ = screen.start("text", at(0ms))
  screen.advance(first, 9, 10)
  expect percents(edit screen, 0ms) == [0, 0, 0]
}

test "weights can be 0, or as large as an Int" {
  var screen = story(text: 0, photos: Int.max_value())
  for job in ["text", "photos"] { screen.advance(screen.start(job, at(0ms)), 1, 2) }
  expect percents(edit screen, 0ms) == [50, 0, 50]
}

test "impossible progress is refused" {
  var screen = story()
  text = screen.start("text", at(0ms))
  expect screen.advance(text, 6, 5) fails :bad_progress(6, 5)
}

test "a weight for a job that no region needs is refused" {
  weights: Map<Text, Weight> = Map.of_pairs([("phtoos", 3)])
  expect Screen(Region { name: "page", needs: ["photos"] }, weights) fails :unused_weight("phtoos")
}
