// Tracks which of a region's jobs are running or have failed, so that a report about one job
// doesn't have to look at all the others.

import ./jobs { Job }
import ./rules

pub type Activity =
  // A job is running, and none has failed.
  | busy
  // None is running or has failed.
  | idle
  | failed

pub type Tally { running: Set<Size>, failed: Set<Size> }

pub fn Tally.new() -> Tally { Tally { running: Set(), failed: Set() } }

// The tally of a region whose jobs may have started already.
pub fn Tally.of(needs: [Size], jobs: [Job]) -> Tally {
  claim result.matches(needs, jobs)

  var tally = Tally()
  for seen, job in needs {
    invariant tally.matches(needs[..seen], jobs)

    tally.note(job, jobs[job])
  }

  tally
}

// Notes what has become of one of the region's jobs.
pub fn Tally.note(edit self, job: Size, state: Job) {
  claim every other: Size {
    if other == job {
      @running.has(other) == (state is :running(_, _))
        and @failed.has(other) == (state is :failed(_))
    } else {
      @running.has(other) == (old @running).has(other)
        and @failed.has(other) == (old @failed).has(other)
    }
  }

  if state is :running(_, _) { @running.add(job) } else { _ = @running.swap_remove(job) }
  if state is :failed(_) { @failed.add(job) } else { _ = @failed.swap_remove(job) }
}

pub fn Tally.activity(self) -> Activity {
  if not @failed.is_empty() { return :failed }
  if @running.is_empty() { :idle } else { :busy }
}

pub spec fn Tally.matches(self, needs: [Size], jobs: [Job]) -> Bool {
  every job: Size {
    @running.has(job) == (needs.has(job) and job < jobs.size and jobs[job] is :running(_, _))
      and @failed.has(job) == (needs.has(job) and job < jobs.size and jobs[job] is :failed(_))
  }
}

pub proof fn knows_activity(tally: Tally, needs: [Size], jobs: [Job]) {
  require tally.matches(needs, jobs)
  require every job in needs { job < jobs.size }

  claim (tally.activity() is :busy) == rules.is_busy(needs, jobs)
  claim (tally.activity() is :failed) == rules.has_failed(needs, jobs)
}

pub proof fn reads_only_needs(tally: Tally, needs: [Size], before: [Job], after: [Job]) {
  require tally.matches(needs, before)
  require every job in needs {
    job < before.size and job < after.size and after[job] == before[job]
  }

  claim tally.matches(needs, after)
}
