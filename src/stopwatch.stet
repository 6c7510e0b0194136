// Counts the time for which a region has had a job running, from reports that may be out of order.
//
// A running job may yet turn out to have finished, so its time goes into the total only when it
// ends. Until then the stopwatch runs from the earliest start among the jobs that are running.

import ./rules

// A stretch of time. It's empty unless `from` comes before `to`.
pub data Span { from: MonotonicTime, to: MonotonicTime }

const no_span = Span { from: MonotonicTime.distant_past(), to: MonotonicTime.distant_past() }

pub type Stopwatch {
  pub readonly is_running: Bool,
  // The time that ended runs have covered, up to `counted_to`. That never goes back, so no stretch
  // of time counts twice.
  pub readonly total: Duration,
  pub readonly counted_to: MonotonicTime,
  // While it's running, all the time since this counts as well.
  pub readonly as_of: MonotonicTime,
  // The latest stretch that ended runs have covered after `as_of`. A job that's running covers it
  // too, so it's only needed if that job turns out to have finished sooner.
  pub readonly spare: Span,
}
  claim 0s <= @total <= @counted_to - MonotonicTime.distant_past() and @counted_to <= @as_of
  claim @spare == no_span or (@is_running and @counted_to < @spare.from < @spare.to)

// A stopwatch that counts nothing from before this time.
pub fn Stopwatch.new(not_before: MonotonicTime) -> Stopwatch {
  Stopwatch {
    is_running: false,
    total: 0s,
    counted_to: not_before,
    as_of: not_before,
    spare: no_span,
  }
}

// Takes the earliest start among the jobs that are running.
pub fn Stopwatch.run_from(edit self, since: MonotonicTime) {
  @is_running = true
  @as_of = max(@counted_to, since)
}

// Counts a run that has ended. `since` is the earliest start among the jobs that are still running,
// and the stopwatch pauses if there are none.
pub fn Stopwatch.count(edit self, run: Span, since: MonotonicTime?) {
  claim rules.counts_only_work(old self, self, run)
  claim if since is some(first) { rules.runs_from(self, first) } else { not @is_running }
  claim if rules.runs_from(old self, min(run.from, since else run.from)) {
    rules.counts_all_work(old self, self, run, since)
      and if since == run.to { rules.is_due_alike(old self, self) }
  }

  spare = replace(edit @spare, no_span)
  for span in if spare.from < run.from { [spare, run] } else { [run, spare] } {
    if span.to <= max(span.from, @counted_to) { continue }

    // A span is put by if a job that's running may yet fill the gap before it.
    if span.from <= max(@counted_to, since else span.from) {
      @total += span.to - max(span.from, @counted_to)
      @counted_to = span.to
    } else if span.from <= @spare.to {
      @spare.to = max(@spare.to, span.to)
    } else {
      @spare = span
    }
  }

  @is_running = since is not none
  @as_of = max(@counted_to, since else @counted_to)
}

// Returns the time at which it reaches this total, or none if it isn't running.
pub fn Stopwatch.time_of(self, total: Duration) -> MonotonicTime? {
  if @is_running { @as_of + (total - @total) } else { none }
}
