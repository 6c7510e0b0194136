// The rules about loads and their progress. They call none of the code that they judge.
// `before` and `after` are a region's meter on either side of one call.

import ./jobs { Job }
import ./layout { Node, Weight }
import ./progress { Meter }
import ./rules { Scene }

pub spec fn is_needed(job: Size, regions: [Node]) -> Bool {
  any region in regions { region.needs.has(job) }
}

pub spec fn is_outstanding(job: Size, jobs: [Job]) -> Bool {
  job < jobs.size and jobs[job] is not :done
}

pub spec fn is_running(job: Size, jobs: [Job]) -> Bool {
  job < jobs.size and jobs[job] is :running(_, _)
}

// No other job that these regions need is running.
pub spec fn runs_alone(job: Size, regions: [Node], jobs: [Job]) -> Bool {
  every other: Size {
    other == job or not (is_needed(other, regions) and is_running(other, jobs))
  }
}

// A load begins at 0, and counts the jobs that these regions need and that aren't done.
pub spec fn is_new_load(meter: Meter, regions: [Node], jobs: [Job]) -> Bool {
  meter.is_loading and meter.percent == 0 and counts_outstanding(meter, regions, jobs)
}

spec fn counts_outstanding(meter: Meter, regions: [Node], jobs: [Job]) -> Bool {
  every job: Size {
    meter.members.has(job) == (is_needed(job, regions) and is_outstanding(job, jobs))
  }
}

// A job that starts joins the load that's under way, or else begins one.
pub spec fn joins_load(
  before: Meter,
  after: Meter,
  job: Size,
  regions: [Node],
  jobs: [Job],
) -> Bool {
  if before.is_loading {
    after.is_loading and after.percent == before.percent and every other: Size {
      after.members.has(other) == (other == job or before.members.has(other))
    }
  } else {
    is_new_load(after, regions, jobs)
  }
}

// A region around it, however far out, shows a failure.
pub spec fn is_behind_failure(scene: Scene, at: Int) -> Bool {
  any outer in 0..at {
    at < scene.nodes[outer].end and scene.panes[outer].showing is :failure
  }
}

// A load ends when the region shows its result and nothing inside it is waiting, and no sooner.
// Behind a failure, it ends when none of their jobs is running.
pub spec fn load_ends_on_time(before: Meter, after: Meter, scene: Scene, at: Int) -> Bool {
  end = scene.nodes[at].end
  is_over = if is_behind_failure(scene, at) {
    every region in scene.nodes[at..end] { not rules.has_running(region.needs, scene.jobs) }
  } else {
    rules.shows_result(scene.panes[at])
      and every pane in scene.panes[at..end] { rules.is_settled_or_hidden(pane) }
  }

  after.is_loading == (before.is_loading and not is_over)
}

pub spec fn millionths_done(job: Job) -> Int {
  match job {
    :unstarted => 0
    :running(_, share) | :failed(share) => share
    :done => 1_000_000
  }
}

pub spec fn total_weight(members: [Size], weights: [Weight]) -> Int {
  members.sum(job => weights.get(job) else 0)
}

pub spec fn weighted_millionths(members: [Size], jobs: [Job], weights: [Weight]) -> Int {
  members.sum(job => (weights.get(job) else 0) * millionths_done(jobs.get(job) else :unstarted))
}

// The weighted mean of the members' progress, as a percentage that's rounded down.
pub spec fn weighted_percent(members: Set<Size>, jobs: [Job], weights: [Weight]) -> Int {
  opaque

  total = total_weight(members.keys(), weights)
  done = weighted_millionths(members.keys(), jobs, weights)
  if total == 0 { 0 } else { done * 100 / (total * 1_000_000) }
}

// Short of completion, a load shows the highest weighted mean that a frame has seen, up to 99.
pub spec fn progress_is_weighted(
  before: Meter,
  after: Meter,
  jobs: [Job],
  weights: [Weight],
) -> Bool {
  identical(after.members, before.members)
    and if before.is_loading and after.percent != 100 {
      after.percent == max(before.percent, min(weighted_percent(before.members, jobs, weights), 99))
    }
}

// The region or one inside it has a placeholder, old content or a spinner.
pub spec fn shows_waiting(scene: Scene, at: Int) -> Bool {
  opaque

  any inner in at..scene.nodes[at].end { not rules.is_settled_or_hidden(scene.panes[inner]) }
}

// A load that a frame begins counts the jobs that any new one does, and has their mean at once.
pub spec fn begins_in_frame(meter: Meter, regions: [Node], jobs: [Job], weights: [Weight]) -> Bool {
  meter.is_loading
    and counts_outstanding(meter, regions, jobs)
    and meter.percent == max(0, min(weighted_percent(meter.members, jobs, weights), 99))
}

// What a frame does to a region's progress, given the scene that the frame leaves.
pub spec fn progress_is_honest(before: Meter, after: Meter, scene: Scene, at: Int) -> Bool {
  end = scene.nodes[at].end
  is_complete = if is_behind_failure(scene, at) {
    every region in scene.nodes[at..end] { rules.is_done(region.needs, scene.jobs) }
  } else {
    every pane in scene.panes[at..end] { pane.showing is :content }
  }

  after.percent >= before.percent
    and if before.is_loading {
      (after.percent == 100) == is_complete
    } else {
      after.percent == before.percent and not after.is_loading
    }
}
