// What the caller has reported about each job.

pub type Outcome = done | failed

// Runs are numbered from 1, across all of a screen's jobs.
pub type Job = unstarted | running(Int) | done | failed

// Ends a run. A report about any run but the current one comes too late, and changes nothing.
pub fn Job.finish(edit self, run: Int, outcome: Outcome) {
  if self != :running(run) { return }
  self = match outcome {
    :done => :done
    :failed => :failed
  }
}

// Returns how a region's work ended, or none if it hasn't. One failure ends it, since the other
// jobs may be waiting for the one that failed.
pub fn outcome_of(needs: [Size], jobs: [Job]) -> Outcome? {
  if needs.any(job => jobs[job] is :failed) { return :failed }
  if needs.all(job => jobs[job] is :done) { :done } else { none }
}
