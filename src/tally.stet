// Tracks which of a region's jobs are running, have failed or have yet to start, so that a report
// about one job doesn't have to look at all the others.

import ./jobs { Job }
import ./rules

pub type Activity =
  // A job is running, and none has failed.
  | busy
  // None is running or has failed, and one has yet to be started.
  | paused
  // They're all done, or one has failed.
  | ended

pub type Tally {
  running: Set<Size>,
  failed: Set<Size>,
  // The jobs that a cancel has left unstarted again.
  put_back: Set<Size>,
  // The position among the region's needs of one that hasn't been started, or else their count. Any
  // earlier one is in `put_back`, so this only moves forward, and no need is passed twice.
  next_unstarted: Size,
}

pub fn Tally.new() -> Tally {
  Tally { running: Set(), failed: Set(), put_back: Set(), next_unstarted: 0 }
}

// The tally of a region whose jobs may have started already.
pub fn Tally.of(needs: [Size], jobs: [Job]) -> Tally {
  claim result.matches(needs, jobs)

  var tally = Tally()
  for seen, job in needs {
    invariant tally.put_back.is_empty() and tally.has_missed_none(needs, jobs, none)
    invariant seen == 0 or tally.finds_unstarted(needs, jobs)

    if jobs[job] is not :unstarted { tally.note(job, needs, jobs) }
  }

  tally
}

// Notes what has become of one of the region's jobs.
pub fn Tally.note(edit self, job: Size, needs: [Size], jobs: [Job]) {
  // As a `proved require`, this would have every user's release prove the package's claims again.
  spec was_sound = (old self).has_missed_none(needs, jobs, job)

  claim if was_sound { @finds_unstarted(needs, jobs) }
  claim every other: Size {
    if other == job {
      @running.has(other) == (jobs[job] is :running(_, _))
        and @failed.has(other) == (jobs[job] is :failed(_))
        and @put_back.has(other) == (jobs[job] is :unstarted)
    } else {
      @running.has(other) == (old @running).has(other)
        and @failed.has(other) == (old @failed).has(other)
        and @put_back.has(other) == (old @put_back).has(other)
    }
  }

  if jobs[job] is :running(_, _) { @running.add(job) } else { _ = @running.swap_remove(job) }
  if jobs[job] is :failed(_) { @failed.add(job) } else { _ = @failed.swap_remove(job) }
  if jobs[job] is :unstarted { @put_back.add(job) } else { _ = @put_back.swap_remove(job) }
  while needs.get(@next_unstarted) is some(next) and jobs[next] is not :unstarted {
    invariant if was_sound { @has_missed_none(needs, jobs, none) }
    decreases needs.size - @next_unstarted

    @next_unstarted += 1
  }
}

pub fn Tally.activity(self, needs: [Size]) -> Activity {
  if not @failed.is_empty() { return :ended }
  if not @running.is_empty() { return :busy }
  if @next_unstarted < needs.size or not @put_back.is_empty() { :paused } else { :ended }
}

// Each need that it has passed has been started or put back, or is about to be noted.
spec fn Tally.has_missed_none(self, needs: [Size], jobs: [Job], noting: Size?) -> Bool {
  @next_unstarted <= needs.size and every at in 0..@next_unstarted {
    needs[at] < jobs.size
      and (jobs[needs[at]] is not :unstarted or @put_back.has(needs[at]) or noting == needs[at])
  }
}

spec fn Tally.finds_unstarted(self, needs: [Size], jobs: [Job]) -> Bool {
  @has_missed_none(needs, jobs, none)
    and if needs.get(@next_unstarted) is some(job) { job < jobs.size and jobs[job] is :unstarted }
}

pub spec fn Tally.matches(self, needs: [Size], jobs: [Job]) -> Bool {
  @finds_unstarted(needs, jobs) and every job: Size {
    @running.has(job) == (needs.has(job) and job < jobs.size and jobs[job] is :running(_, _))
      and @failed.has(job) == (needs.has(job) and job < jobs.size and jobs[job] is :failed(_))
      and if @put_back.has(job) {
        needs.has(job) and job < jobs.size and jobs[job] is :unstarted
      }
  }
}

pub proof fn knows_activity(tally: Tally, needs: [Size], jobs: [Job]) {
  require tally.matches(needs, jobs)
  require every job in needs { job < jobs.size }

  // `activity` is ordinary code. Without this, the release of a program that imports us fails.
  require needs.size <= Size.max_items()

  claim (tally.activity(needs) is :busy) == rules.is_busy(needs, jobs)
  claim (tally.activity(needs) is :ended) == rules.has_ended(needs, jobs)
}

pub proof fn reads_only_needs(tally: Tally, needs: [Size], before: [Job], after: [Job]) {
  require tally.matches(needs, before)
  require every job in needs {
    job < before.size and job < after.size and after[job] == before[job]
  }

  claim tally.matches(needs, after)
}
