// Reports that come out of order, with the default delay of 200ms.

import random { Rng }
import steady { Outcome, Region, Run, Screen, Timing }
import ./helpers { at, draw, expect_frame, page }

test "idle time doesn't count if a start is reported before an earlier finish" {
  var screen = page(["a", "b"])
  a = screen.start("a", at(0ms))
  b = screen.start("b", at(190ms))
  screen.finish(a, :done, at(50ms))
  expect_frame(edit screen, 200ms, "page placeholder 50", 340ms)
  screen.finish(b, :done, at(210ms))
  expect_frame(edit screen, 210ms, "page content 100", none)
}

test "two swapped starts count from the earlier one" {
  var screen = page(["a", "b"])
  _ = screen.start("b", at(150ms))
  _ = screen.start(each("a", "b"), at(0ms))
  expect_frame(edit screen, 150ms, "page placeholder 0", 200ms)
  expect_frame(edit screen, 200ms, "page spinner 0", 700ms)
}

test "idle time doesn't count if a whole job is reported before an earlier finish" {
  var screen = page(["a", "b", "c"])
  a = screen.start("a", at(0ms))
  screen.finish(screen.start("b", at(1h)), :done, at(1h + 10ms))
  _ = screen.start("c", at(2h))
  screen.finish(a, :done, at(10ms))
  expect_frame(edit screen, 2h, "page placeholder 66", 2h + 180ms)
}

test "a spinner that's shown stays, though a late finish says that it wasn't due" {
  var screen = page(["a", "b"])
  a = screen.start("a", at(0ms))
  _ = screen.start("b", at(190ms))
  expect draw(edit screen, 200ms) == [:spinner]
  screen.finish(a, :done, at(50ms))
  for time in [210ms, 700ms] { expect draw(edit screen, time) == [:spinner] }
}

test "a replaced run's finish changes nothing, so its job counts as running throughout" {
  var screen = page(["a"])
  first = screen.start("a", at(0ms))
  _ = screen.start("a", at(190ms))
  screen.finish(first, :done, at(50ms))
  expect_frame(edit screen, 200ms, "page spinner 0", 700ms)
}

test "an added region counts from its add, whenever its jobs started" {
  var screen = Screen(Region { name: "page", children: [Region { name: "x", needs: ["a"] }] })
  if each(true, false) { _ = screen.start("a", at(0ms)) }
  screen.add("page", [Region { name: "y", needs: ["a", "b"] }], at(100ms))
  _ = screen.start("b", at(50ms))
  expect draw(edit screen, 299ms)[2] == :placeholder
  expect draw(edit screen, 300ms)[2] == :spinner
}

test "an added region never counts from before its add, even once its count has begun again" {
  var screen = Screen(Region { name: "page" })
  screen.add("page", [Region { name: "x", needs: ["a"], timing: Timing { keep_old: 0ms } }], at(1s))
  screen.finish(screen.start("a", at(1s)), each(Outcome.all), each(none, at(1010ms)))
  _ = screen.frame(at(1010ms))
  _ = screen.start("a", at(900ms))
  expect_frame(edit screen, 1010ms, "page content 0, x placeholder 0", 1200ms)
}

test "a start from before a retry counts from the retry" {
  var screen = page(["a", "b"])
  screen.finish(screen.start("a", at(0ms)), :failed, at(50ms))
  _ = screen.start("a", at(1150ms))
  _ = screen.start("b", at(1000ms))
  expect_frame(edit screen, 1150ms, "page placeholder 0", 1350ms)
}

// The random tests count time in ticks of 10ms.
const delay_ticks = 20

// A job's start or its finish.
data Report { tick: Int, job: Int, is_start: Bool }

// A page, and the ticks that have been reported to it. It has one job more, which never starts.
type Trial {
  screen: Screen,
  runs: Map<Int, Run> = Map(),
  starts: Map<Int, Int> = Map(),
  ends: Map<Int, Int> = Map(),
}

fn Trial.new(job_count: Int) -> Trial {
  Trial { screen: page(List.filled_by(job_count + 1, job => "{job}")) }
}

fn Trial.report(edit self, report: Report) {
  if report.is_start {
    @runs[report.job] = @screen.start("{report.job}", at(10ms * report.tick))
    @starts[report.job] = report.tick
  } else {
    @screen.finish(@runs[report.job], :done, at(10ms * report.tick))
    @ends[report.job] = report.tick
  }
}

fn Trial.latest(self) -> Int { (@starts.values() + @ends.values()).max() else 0 }

// When the spinner is due by the ticks reported so far, but no sooner than the latest of them.
fn Trial.exact_due(self) -> Duration? {
  if @starts.size == @ends.size { return none }
  var worked = 0
  for tick in 0..@latest() {
    if @starts.any((job, first) => first <= tick < (@ends.get(job) else tick + 1)) { worked += 1 }
  }

  10ms * (@latest() + max(delay_ticks - worked, 0))
}

// When the screen would show it, if it were drawn from the latest tick on.
fn Trial.due(self) -> Duration? {
  var spare = copy @screen
  now = 10ms * @latest()
  frame = spare.frame(at(now))
  if frame.regions[0].appearance is :spinner { now } else { (try frame.next_change) - at(0s) }
}

// The reports about some jobs, in the order of their times.
fn random_reports(edit rng: Rng) -> List<Report> {
  var reports = List<Report>()
  longest = 1 + rng.below(15)
  for job in 0..1 + rng.below(10) {
    first = rng.below(40)
    reports.push(Report { tick: first, job, is_start: true })
    reports.push(Report { tick: first + rng.below(longest), job, is_start: false })
  }

  reports.sorted_by(report => report.tick)
}

// Swaps a report with the next, unless that would finish a job before it starts.
fn swap_one(edit reports: List<Report>, edit rng: Rng) {
  first = rng.below(reports.size - 1)
  if reports[first].job != reports[first + 1].job { reports.swap(first, first + 1) }
}

test "no order of reports brings a spinner too soon, or a whole delay too late" (seed: u32) {
  var rng = random.new(seed)
  var reports = random_reports(edit rng)
  for _ in 0..rng.below(400) { swap_one(edit reports, edit rng) }

  var trial = Trial(reports.size / 2)
  for report in reports {
    trial.report(report)
    if trial.exact_due() is some(exact) {
      expect trial.due() is some(due) and exact <= due <= 10ms * (trial.latest() + delay_ticks)
    } else {
      expect trial.due() is none
    }
  }
}

test "the count is exact if two neighboring reports are swapped" (seed: u32) {
  var rng = random.new(seed)
  var reports = random_reports(edit rng)
  swap_one(edit reports, edit rng)
  var trial = Trial(reports.size / 2)
  for report in reports {
    trial.report(report)
    expect trial.due() == trial.exact_due()
  }
}

test "the count is exact if the finishes wait in a queue, however long" (seed: u32) {
  var rng = random.new(seed)
  reports = random_reports(edit rng)
  var trial = Trial(reports.size / 2), queue = Deque<Report>()
  for report in reports {
    if report.is_start { trial.report(report) } else { queue.push_back(report) }
    expect trial.due() == trial.exact_due()
    while rng.below(2) == 0 and queue.pop_front() is some(late) {
      trial.report(late)
      expect trial.due() == trial.exact_due()
    }
  }
}
