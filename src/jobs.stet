// What the caller has reported about each job.

pub type Outcome = done | failed

// How much of a job is done, in millionths.
pub const whole = 1_000_000
pub type Share = Int where 0 <= it <= whole

// Runs are numbered from 1, across all of a screen's jobs. A report about any run but the current
// one comes too late, and changes nothing.
pub type Job = unstarted | running(Int, Share) | done | failed(Share)

// Returns none unless `done` is from 0 to `total`. Callers often give 0 of 0 while they don't know
// the size yet, so that counts as no progress. It rounds up because the mean is rounded down, and
// rounding down twice would leave the bar a point low.
pub fn share_of(done: Int, total: Int) -> Share? {
  if not 0 <= done <= total { return none }
  if total == 0 { 0 } else { Share(Int((i128(done) * whole + total - 1) / total)) }
}

pub fn Job.share(self) -> Share {
  match self {
    :unstarted => 0
    :running(_, share) | :failed(share) => share
    :done => whole
  }
}

pub fn Job.is_running(self, run: Int) -> Bool { self is :running(current, _) and current == run }

pub fn Job.advance(edit self, run: Int, share: Share) {
  if @is_running(run) { self = :running(run, share) }
}

pub fn Job.finish(edit self, run: Int, outcome: Outcome) {
  if not @is_running(run) { return }
  self = match outcome {
    :done => :done
    :failed => :failed(@share())
  }
}

// Returns how a region's work ended, or none if it hasn't. One failure ends it, since the other
// jobs may be waiting for the one that failed.
pub fn outcome_of(needs: [Size], jobs: [Job]) -> Outcome? {
  if needs.any(job => jobs[job] is :failed(_)) { return :failed }
  if needs.all(job => jobs[job] is :done) { :done } else { none }
}
