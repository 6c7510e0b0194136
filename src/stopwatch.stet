// Counts the time for which a region has had a job running, from reports that may be out of order.
//
// A running job may yet turn out to have finished, so its time goes into the total only when it
// ends. Until then the stopwatch runs from the earliest start among the jobs that are running.
//
// Say that a runs from 0 to 10, b from 100 to 120 and c from 150 on, and that a's finish is
// reported last. stopwatch.tests follows the same reports.
//
//   Report          total   counted_to   spare       running_since   It reaches 200 at
//   a starts        0       the past                 0               200
//   b starts        0       the past                 0               200
//   b finishes      0       the past     100 to 120  0               200
//   c starts        0       the past     100 to 120  0               200
//   a finishes      30      120                      150             320
//
// When b finishes, a seems to cover it, along with the gap before it. Counting b then would move
// `counted_to` past all of a's time, so b is kept spare until a's finish says how much that was.

import ./rules

// A stretch of time. It's empty unless `from` comes before `to`.
pub data Span { from: MonotonicTime, to: MonotonicTime }

const no_span = Span { from: MonotonicTime.distant_past(), to: MonotonicTime.distant_past() }

pub type Stopwatch {
  // The time that ended runs have covered, up to `counted_to`. That never goes back, so no stretch
  // of time counts twice.
  pub readonly total: Duration,
  pub readonly counted_to: MonotonicTime,
  // The earliest start among the jobs that are running, or none while it's paused. All the time
  // since then counts as well, apart from any before `counted_to`.
  pub readonly running_since: MonotonicTime?,
  // The latest stretch that ended runs have covered after both of those times. A job that's running
  // covers it too, so it's only needed if that job turns out to have finished sooner.
  pub readonly spare: Span,
}
  claim 0s <= @total <= @counted_to - MonotonicTime.distant_past()
  claim @spare == no_span or (@running_since is not none and @counted_to < @spare.from < @spare.to)

// A stopwatch that counts nothing from before this time.
pub fn Stopwatch.new(not_before: MonotonicTime) -> Stopwatch {
  Stopwatch { total: 0s, counted_to: not_before, running_since: none, spare: no_span }
}

// Takes the earliest start among the jobs that are running.
pub fn Stopwatch.run_from(edit self, since: MonotonicTime) { @running_since = since }

// Counts a run that has ended. `since` is the earliest start among the jobs that are still running,
// and the stopwatch pauses if there are none.
pub fn Stopwatch.count(edit self, run: Span, since: MonotonicTime?) {
  claim rules.counts_only_work(old self, self, run)
  claim if since is some(first) { rules.runs_from(self, first) } else { not rules.is_running(self) }
  claim if rules.runs_from(old self, min(run.from, since else run.from)) {
    rules.counts_all_work(old self, self, run, since)
      and if since == run.to { rules.is_due_alike(old self, self) }
  }

  spare = replace(edit @spare, no_span)
  @running_since = since
  (earlier, later) = if spare.from < run.from { (spare, run) } else { (run, spare) }
  @take_in(earlier)
  @take_in(later)
}

// Adds a span to the total, or keeps it spare if a running job may yet fill the gap before it.
// Spans have to come in the order of their starts.
fn Stopwatch.take_in(edit self, span: Span) {
  proved require @spare == no_span or (rules.ticks_from(self) < @spare.from <= span.from)

  from = max(span.from, @counted_to)
  if span.to <= from { return }
  if from <= max(@counted_to, @running_since else from) {
    @total += span.to - from
    @counted_to = span.to
  } else if from <= @spare.to {
    @spare.to = max(@spare.to, span.to)
  } else {
    @spare = span
  }
}

// Whether it's running, and has reached this total by now.
pub fn Stopwatch.has_reached(self, total: Duration, now: MonotonicTime) -> Bool {
  @running_since is some(since) and now - max(@counted_to, since) >= total - @total
}

// Returns the time at which it reaches this total, or none if it isn't running.
pub fn Stopwatch.time_of(self, total: Duration) -> MonotonicTime? {
  max(@counted_to, try @running_since) + (total - @total)
}
