// The terms that the claims on `Screen`, its calls and their steps use. They call none of the code
// that they judge.

part of steady

spec fn Screen.scene(self) -> Scene { Scene { panes: @panes, nodes: @layout.nodes, jobs: @jobs } }

// A region, and all those inside it.
spec fn Screen.within(self, at: Int) -> [Node] { @layout.nodes[at..@layout.nodes[at].end] }

// A job's start reaches a region's load exactly if the region or one inside it needs the job.
spec fn Screen.has_joined(self, job: Size, at: Int, before: Meter) -> Bool {
  if load_rules.is_needed(job, @within(at)) {
    load_rules.joins_load(before, @meters[at], job, @within(at), @jobs)
  } else {
    identical(@meters[at], before)
  }
}

// The first region is the second, or has it inside.
spec fn is_around(outer: Int, inner: Int, nodes: [Node]) -> Bool {
  0 <= outer <= inner and outer < nodes.size and inner < nodes[outer].end
}

// The job has joined the loads of the regions that have been reached, and no others.
spec fn have_joined(
  before: [Meter],
  after: [Meter],
  reached: [Size],
  job: Size,
  nodes: [Node],
  jobs: [Job],
) -> Bool {
  after.size == before.size == nodes.size and every at, node in nodes {
    if reached.has(at) {
      load_rules.joins_load(before[at], after[at], job, nodes[at..node.end], jobs)
    } else {
      identical(after[at], before[at])
    }
  }
}

// The same for their caches.
spec fn have_noted(
  before: Map<Size, AttemptCache>,
  after: Map<Size, AttemptCache>,
  reached: [Size],
  job: Size,
) -> Bool {
  every at, cache in after {
    before.get(at) is some(was)
      and if reached.has(at) { cache.has_noted(was, job) } else { identical(cache, was) }
  }
}

// What a finish or a cancel does to the pane and the tally of a region that needs its job.
spec fn Screen.counts_finish(
  self,
  at: Int,
  pane: Pane,
  tally: Tally,
  job: Size,
  jobs: [Job],
  now: MonotonicTime?,
) -> Bool {
  @tallies[at].running.times.get(job) is some(began)
    and rules.counts_finish(
      @panes[at],
      pane,
      @layout.nodes[at].needs,
      jobs,
      began,
      tally.running.earliest,
      now,
    )
}

// The same for either ending. Only a cancel stops the region, and neither changes what it shows.
spec fn Screen.ends_run(
  self,
  at: Int,
  pane: Pane,
  tally: Tally,
  job: Size,
  jobs: [Job],
  ending: Ending,
) -> Bool {
  match ending {
    :finished(_, now) => @counts_finish(at, pane, tally, job, jobs, now)
      and pane == Pane { ..@panes[at], work: pane.work }
    :canceled => @counts_finish(at, pane, tally, job, jobs, none)
      and rules.stops(@panes[at], pane, @layout.nodes[at].needs, jobs)
  }
}

// A job's start ends a stop in the region or inside it, where the last frame showed a stop without
// a spinner. `before` are the panes as the start found them.
spec fn Screen.ends_seen_stop(self, job: Size, at: Int, before: [Pane]) -> Bool {
  opaque

  any inner in at..@layout.nodes[at].end {
    rules.resumes(before[inner], job, @layout.nodes[inner].needs, @jobs)
  }
}

// The region has no spinner, and no other job is running in it or inside it.
spec fn Screen.is_free_to_restart(self, job: Size, at: Int) -> Bool {
  @panes[at].showing is not :spinner(_) and load_rules.runs_alone(job, @within(at), @jobs)
}

// What a frame does to a region's load.
spec fn Screen.has_caught_up(self, at: Int, before: Meter) -> Bool {
  if not before.is_loading and load_rules.shows_waiting(@scene(), at) {
    load_rules.begins_in_frame(@meters[at], @within(at), @jobs, @layout.weights)
  } else {
    load_rules.progress_is_honest(before, @meters[at], @scene(), at)
      and load_rules.load_ends_on_time(before, @meters[at], @scene(), at)
      and load_rules.progress_is_weighted(before, @meters[at], @jobs, @layout.weights)
  }
}

// No region is at 100, even from an earlier load, while a job in it or inside it isn't done.
spec fn Screen.is_100_only_when_done(self) -> Bool {
  every at, meter in @meters {
    every job: Size {
      if load_rules.is_needed(job, @within(at)) and load_rules.is_outstanding(job, @jobs) {
        meter.percent < 100
      }
    }
  }
}

spec fn Screen.is_current(self, run: Run) -> Bool {
  run.job < @jobs.size
    and @jobs[run.job] is :running(number, _)
    and number == run.number
    and run.job < @origins.size
    and @origins[run.job] == run.origin
}

// Its number has been given out, so no later run will have it.
spec fn Screen.is_over(self, run: Run) -> Bool { run.number <= @run_count and not @is_current(run) }

// A frame says what the screen decided, so the claims about panes and meters hold of what the
// caller draws.
spec fn Screen.is_shown_by(self, view: View, at: Int) -> Bool {
  showing = @panes[at].showing
  view.name == @layout.nodes[at].name
    and view.is_loading == @meters[at].is_loading
    and view.percent == @meters[at].percent
    and match view.appearance {
      :hidden => showing is :hidden
      :placeholder => showing is :placeholder
      :old_content => showing is :old_content(_)
      :spinner => showing is :spinner(_)
      :content => showing is :content
      :failure => showing is :failure
    }
}
