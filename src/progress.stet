// Combines the progress of jobs into a percentage that doesn't run backward.

import ./change_rules
import ./jobs { Job, Share, whole }
import ./layout { Node, Weight, jobs_where }
import ./load_rules
import ./pane { Pane }

pub type Percent = Int where 0 <= it <= 100

// Where a frame finds a region's load.
pub type Stage =
  // The region or one inside it is shown waiting.
  | waiting
  // It's out of sight, with more to come.
  | hidden
  // It has ended without being complete.
  | failed
  | complete

// The progress of one region's latest load.
pub type Meter {
  pub readonly is_loading: Bool,
  pub readonly percent: Percent,
  // The jobs that count. Those that were done before the load began are left out, so that a reload
  // of one small job doesn't begin at 90%.
  pub readonly members: Set<Size>,
}
  claim if @is_loading { @percent < 100 }

// Begins a load, given the region and all those inside it.
pub fn Meter.new(regions: [Node], jobs: [Job]) -> Meter {
  claim load_rules.is_new_load(result, regions, jobs)

  Meter {
    is_loading: true,
    percent: 0,
    members: jobs_where(regions, job => jobs.get(job) is some(state) and state is not :done),
  }
}

// Makes a job part of the load that's under way.
pub fn Meter.join(edit self, job: Size) { @members.add(job) }

pub fn Meter.join_all(edit self, added: Set<Size>) { @members.add_all(added) }

// Begins a new load, given the only jobs that can have changed since this one began.
pub fn Meter.begin_again(edit self, changed: Set<Size>, jobs: [Job]) {
  claim @is_loading and @percent == 0 and every job: Size {
    @members.has(job)
      == if changed.has(job) {
        load_rules.is_outstanding(job, jobs)
      } else {
        (old @members).has(job)
      }
  }

  for job in changed {
    if jobs[job] is :done { _ = @members.swap_remove(job) } else { @members.add(job) }
  }

  @percent = 0
  @is_loading = true
}

// Returns the same load, without the jobs that none of these regions needs.
pub fn Meter.limited_to(self, regions: [Node]) -> Meter {
  claim change_rules.lets_go(self, result, regions)

  members = jobs_where(regions, job => @members.has(job))
  Meter { is_loading: @is_loading, percent: @percent, members }
}

// Notes a frame. A region that's shown waiting needs a load, even if no job in it has started since
// its last, as when it comes back into sight out of turn.
pub fn Meter.update(edit self, stage: Stage, regions: [Node], jobs: [Job], weights: [Weight]) {
  if not @is_loading {
    if stage is not :waiting { return }
    self = Meter(regions, jobs)
  }

  @is_loading = stage is :waiting | :hidden
  @percent = if stage is :complete { 100 } else { max(@percent, min(@estimate(jobs, weights), 99)) }
}

// The weighted mean of the members' progress, rounded down. It falls if a job joins or starts
// again.
fn Meter.estimate(self, jobs: [Job], weights: [Weight]) -> Int {
  claim result == load_rules.weighted_percent(@members, jobs, weights)

  var done: i128 = 0, total: i128 = 0
  for job in @members {
    spec counted = @members.keys()[..@members.size - _rest.size()]

    invariant done == load_rules.weighted_millionths(counted, jobs, weights)
    invariant total == load_rules.total_weight(counted, weights) * whole

    done += i128(weights[job]) * jobs[job].share()
    total += i128(weights[job]) * whole
  }

  // Dividing is slow, and many jobs report no progress until they're done.
  if done == 0 or total == 0 { 0 } else { Int(done * 100 / total) }
}

// Takes the panes of a region and of all those inside it.
pub fn stage_of(panes: [Pane]) -> Stage {
  if panes.all(pane => pane.showing is :content) { return :complete }
  if panes[0].showing is :hidden { return :hidden }
  if panes.any(pane => pane.is_waiting()) { :waiting } else { :failed }
}

// Takes a region that an outer failure hides, and all those inside it. They have no results to wait
// for until there's a retry, so only their jobs count.
pub fn stage_behind_failure(regions: [Node], jobs: [Job]) -> Stage {
  if regions.all(region => region.needs.all(job => jobs[job] is :done)) { return :complete }
  if regions.any(region => region.needs.any(job => jobs[job] is :running(_, _))) {
    :hidden
  } else {
    :failed
  }
}
