// Remembers what a search of a region and those inside it found. A batch of starts after Stop may
// begin the same region's load again and again, and would be slow if each had to search. It's only
// a cache, so dropping it changes no answer.

import ./jobs { Job }
import ./layout { Node, jobs_where }
import ./load_rules { is_needed, is_outstanding }
import ./progress { Meter }

pub type AttemptCache {
  // The regions' jobs that may still be running.
  running: Set<Size>,
  // Those that have run since a new attempt last began the load, or none if none has yet.
  started: Set<Size>?,
}

// Takes a region and all those inside it.
pub fn AttemptCache.new(regions: [Node], jobs: [Job]) -> AttemptCache {
  claim result.finds_running(regions, jobs) and result.started is none

  AttemptCache {
    running: jobs_where(regions, job => jobs.get(job) is some(:running(_, _))),
    started: none,
  }
}

// Notes that one of the regions' jobs has started.
pub fn AttemptCache.note_start(edit self, job: Size) {
  claim @has_noted(old self, job)

  @running.add(job)
  if edit @started is some(started) { started.add(job) }
}

// Notes that this job's start begins the load again. Returns the jobs that have run since the last
// one that did, or none if this is the first.
pub fn AttemptCache.take_started(edit self, job: Size) -> Set<Size>? {
  replace(edit @started, Set.of([job]))
}

// Whether any of the regions' other jobs is running. It drops those that it finds have ended, so
// none is looked at twice.
pub fn AttemptCache.has_other_running(edit self, job: Size, jobs: [Job]) -> Bool {
  claim result == any other in old @running { other != job and load_rules.is_running(other, jobs) }
  claim every other: Size {
    if other == job or load_rules.is_running(other, jobs) {
      @running.has(other) == (other == job or (old @running).has(other))
    } else {
      (old @running).has(other) or not @running.has(other)
    }
  }

  _ = @running.swap_remove(job)
  while not @running.is_empty() {
    invariant every other: Size {
      if @running.has(other) {
        other != job and (old @running).has(other)
      } else {
        other == job or not ((old @running).has(other) and load_rules.is_running(other, jobs))
      }
    }

    decreases @running.size

    last = @running.key_at(@running.size - 1)
    if jobs[last] is :running(_, _) { break }
    _ = @running.swap_remove(last)
  }

  has_other = not @running.is_empty()
  @running.add(job)
  has_other
}

pub spec fn AttemptCache.has_noted(self, before: AttemptCache, job: Size) -> Bool {
  (every other: Size {
    @running.has(other) == (other == job or before.running.has(other))
  })
    and if before.started is some(was) {
      @started is some(started)
        and every other: Size { started.has(other) == (other == job or was.has(other)) }
    } else {
      @started is none
    }
}

spec fn AttemptCache.finds_running(self, regions: [Node], jobs: [Job]) -> Bool {
  every job: Size {
    if is_needed(job, regions) {
      @running.has(job) or not load_rules.is_running(job, jobs)
    } else {
      not @running.has(job)
    }
  }
}

// Only the jobs that have started can make a new load differ from the one under way.
pub spec fn AttemptCache.matches(self, meter: Meter, regions: [Node], jobs: [Job]) -> Bool {
  opaque

  @finds_running(regions, jobs)
    and if @started is some(started) {
      meter.is_loading and every job: Size {
        if started.has(job) {
          is_needed(job, regions)
        } else {
          meter.members.has(job) == (is_needed(job, regions) and is_outstanding(job, jobs))
            and not (is_needed(job, regions) and load_rules.is_running(job, jobs))
        }
      }
    }
}
