// Counts the time for which a region has had a job running.

// It has counted `total` up to the time `as_of`. That never goes back, so no stretch of time counts
// twice, in whatever order it's reported.
pub type Stopwatch {
  pub readonly is_running: Bool,
  pub readonly total: Duration,
  pub readonly as_of: MonotonicTime,
}
  claim 0s <= @total <= @as_of - MonotonicTime.distant_past()

pub fn Stopwatch.new() -> Stopwatch {
  Stopwatch { is_running: false, total: 0s, as_of: MonotonicTime.distant_past() }
}

pub fn Stopwatch.resume(edit self, now: MonotonicTime) {
  if @is_running { return }
  @is_running = true
  @as_of = max(@as_of, now)
}

// Stops counting at the latest time that it has been given.
pub fn Stopwatch.pause(edit self) { @is_running = false }

pub fn Stopwatch.count_to(edit self, now: MonotonicTime) {
  if not @is_running or now < @as_of { return }
  @total += now - @as_of
  @as_of = now
}

// Returns the time at which it reaches this total, or none if it isn't running.
pub fn Stopwatch.time_of(self, total: Duration) -> MonotonicTime? {
  if @is_running { @as_of + (total - @total) } else { none }
}
