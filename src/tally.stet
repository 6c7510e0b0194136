// Tracks which of a region's jobs are running or have failed, so that a report about one job
// doesn't have to look at all the others.

import ./jobs { Job }
import ./rules

pub type Tally { running: Set<Size>, failed: Set<Size> }

pub fn Tally.new() -> Tally { Tally { running: Set(), failed: Set() } }

// Notes what has become of one of the region's jobs.
pub fn Tally.note(edit self, position: Size, job: Job) {
  claim every other: Size {
    if other == position {
      @running.has(other) == (job is :running(_, _)) and @failed.has(other) == (job is :failed(_))
    } else {
      @running.has(other) == (old @running).has(other)
        and @failed.has(other) == (old @failed).has(other)
    }
  }

  if job is :running(_, _) { @running.add(position) } else { _ = @running.swap_remove(position) }
  if job is :failed(_) { @failed.add(position) } else { _ = @failed.swap_remove(position) }
}

// Whether the region has work under way. A job that hasn't been started isn't any.
pub fn Tally.is_busy(self) -> Bool { not @running.is_empty() and @failed.is_empty() }

pub spec fn Tally.matches(self, needs: [Size], jobs: [Job]) -> Bool {
  every job: Size {
    @running.has(job) == (needs.has(job) and job < jobs.size and jobs[job] is :running(_, _))
      and @failed.has(job) == (needs.has(job) and job < jobs.size and jobs[job] is :failed(_))
  }
}

pub proof fn knows_if_busy(tally: Tally, needs: [Size], jobs: [Job]) {
  require tally.matches(needs, jobs)
  require every job in needs { job < jobs.size }

  claim tally.is_busy() == rules.is_busy(needs, jobs)
}
