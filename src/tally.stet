// Tracks which of a region's jobs are running or have failed, so that a report about one job
// doesn't have to look at all the others.

import ./jobs { Job }
import ./rules
import ./starts { Starts }

pub type Activity =
  // A job is running, and none has failed. It holds the earliest start among those that are
  // running.
  | busy(MonotonicTime)
  // None is running or has failed.
  | idle
  | failed

pub type Tally { pub readonly running: Starts, failed: Set<Size> }

pub fn Tally.new() -> Tally { Tally { running: Starts(), failed: Set() } }

// The tally of a region that's added now, whose jobs may have started already.
pub fn Tally.of(needs: [Size], jobs: [Job], now: MonotonicTime) -> Tally {
  claim result.matches(needs, jobs) and result.all_run_from(now)

  var tally = Tally()
  for seen, job in needs {
    invariant tally.matches(needs[..seen], jobs) and tally.all_run_from(now)

    if jobs[job] is :running(_, _) {
      tally.note_start(job, now)
    } else {
      tally.note_end(job, jobs[job])
    }
  }

  tally
}

pub fn Tally.note_start(edit self, job: Size, now: MonotonicTime) {
  claim @has_started(old self, job, now)
  claim every other: Size {
    @failed.has(other) == (other != job and (old @failed).has(other))
  }

  @running.add(job, now)
  _ = @failed.swap_remove(job)
}

// Notes what has become of a job that isn't running.
pub fn Tally.note_end(edit self, job: Size, state: Job) {
  claim not @running.times.has(job) and @keeps_others(old self, job)
  claim if (old @running).times.get(job) is some(began) {
    (old @running).earliest == min(began, @running.earliest else began)
  }

  claim every other: Size {
    @failed.has(other) == ((other == job and state is :failed(_)) or (old @failed).has(other))
  }

  @running.remove(job)
  if state is :failed(_) { @failed.add(job) }
}

pub fn Tally.activity(self) -> Activity {
  if not @failed.is_empty() { return :failed }
  if @running.earliest is some(since) { :busy(since) } else { :idle }
}

pub fn Tally.has_other_failed(self, job: Size) -> Bool { @failed.any(other => other != job) }

pub spec fn Tally.matches(self, needs: [Size], jobs: [Job]) -> Bool {
  every job: Size {
    @running.times.has(job) == (needs.has(job) and job < jobs.size and jobs[job] is :running(_, _))
      and @failed.has(job) == (needs.has(job) and job < jobs.size and jobs[job] is :failed(_))
  }
}

pub spec fn Tally.all_run_from(self, now: MonotonicTime) -> Bool {
  every _, time in @running.times { time == now }
}

// A job runs from the earliest of its starts since it last ended.
pub spec fn Tally.has_started(self, before: Tally, job: Size, now: MonotonicTime) -> Bool {
  @running.times.get(job) == min(now, before.running.times.get(job) else now)
    and @running.earliest == min(now, before.running.earliest else now)
    and @keeps_others(before, job)
}

// The jobs that are still running have the times that they had.
pub spec fn Tally.keeps_starts(self, before: Tally) -> Bool {
  every job, time in @running.times { before.running.times.get(job) == time }
}

spec fn Tally.keeps_others(self, before: Tally, job: Size) -> Bool {
  every other: Size {
    other == job or @running.times.get(other) == before.running.times.get(other)
  }
}

pub proof fn knows_activity(tally: Tally, needs: [Size], jobs: [Job]) {
  require tally.matches(needs, jobs)
  require every job in needs { job < jobs.size }

  claim (tally.activity() is :busy(_)) == rules.is_busy(needs, jobs)
  claim (tally.activity() is :failed) == rules.has_failed(needs, jobs)
}

pub proof fn reads_only_needs(tally: Tally, needs: [Size], before: [Job], after: [Job]) {
  require tally.matches(needs, before)
  require every job in needs {
    job < before.size and job < after.size and after[job] == before[job]
  }

  claim tally.matches(needs, after)
}
