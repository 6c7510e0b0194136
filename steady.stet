// Loading indicators without flicker. Decides when the nested parts of a screen show old content,
// placeholders, spinners or results.
//
// Describe the screen as a tree of regions, and tell it as jobs start, advance and finish. Call
// `frame` after each batch of reports, adds and removals, and again at the frame's `next_change`,
// and draw what it returns.

pub module

part src/adding
part src/laws
part src/loads
part src/removing
part src/reports
part src/reveals
part src/screen_rules
part src/views

import ./src/attempt_cache { AttemptCache }
import ./src/change_lemmas
import ./src/change_rules
import ./src/jobs { Job, outcome_of, share_of }
import ./src/layout {
  Gap, Layout, Node, has_distinct_names, is_sound, is_tree, lists_names, lists_needs, tracks_jobs,
}
import ./src/lemmas
import ./src/load_rules
import ./src/model
import ./src/origin { Origin }
import ./src/outline
import ./src/pane { Access, Holdup, Pane, Showing, Situation, worse_of }
import ./src/progress { Meter, stage_behind_failure, stage_of }
import ./src/rules { Scene }
import ./src/selection { Selection }
import ./src/tally { Tally }

pub type Region = layout.Region
pub type Order = layout.Order
pub type Timing = layout.Timing
pub type Wait = layout.Wait
pub type Weight = layout.Weight
pub type Percent = progress.Percent
pub type LayoutError = layout.LayoutError
pub type Outcome = jobs.Outcome

pub type Appearance =
  // A region around it shows a placeholder, a spinner or a failure in its place.
  | hidden
  | placeholder
  // What the region last showed as content, which a reload is about to replace.
  | old_content
  | spinner
  | content
  | failure

// How to draw one region.
pub data View {
  name: Text,
  appearance: Appearance,
  // A load begins when a job starts in the region or inside it, a region is added inside it, or one
  // of them is shown waiting. It ends when they all show their results. The first begins with the
  // region. Behind an outer failure, it ends when none of their jobs is running. A new attempt
  // after Stop may replace it.
  is_loading: Bool,
  // The progress of that load. It's 100 only once the load has ended, with all its jobs done.
  percent: Percent,
}

pub type Frame {
  // Each region is followed by those inside it.
  pub readonly regions: List<View>,
  // Unless something is reported, added or removed, no frame before this time will differ from this
  // one. If it's none, no later frame will.
  pub readonly next_change: MonotonicTime?,
  positions: Frozen<Map<Text, Size>>,
}

// Returns the region with this name, or none if the screen has no such region.
pub fn Frame.get(self, name: Str) -> read View? { @regions[try @positions.get(name)] }

// One attempt at a job. Any other screen ignores it, unless that started a job of the same name at
// the same time.
pub type Run { job: Size, number: Int, origin: Origin }

pub type ReportError = unknown_job(Text) | bad_progress(Int, Int)

ReportError is Shown {
  fn text(self) -> Text {
    match self {
      :unknown_job(name) => "no region needs a job named {name}"
      :bad_progress(done, total) => "a job can't have done {done} of {total}"
    }
  }
}

// Why an add or a removal was refused.
pub type ChangeError =
  | unknown_region(Text)
  // The named child, and the parent that it isn't a child of.
  | not_a_child(Text, Text)
  | duplicate_region(Text)
  | unused_weight(Text)
  | different_weight(Text)
  | root_region(Text)

ChangeError is Shown {
  fn text(self) -> Text {
    match self {
      :unknown_region(name) => "no region is named {name}"
      :not_a_child(child, parent) => "the region {parent} has no child named {child}"
      :duplicate_region(name) => "two regions would be named {name}"
      :unused_weight(name) => "the job {name} has a weight, but no added region needs it"
      :different_weight(name) => "the job {name} already has a different weight"
      :root_region(name) => "the region {name} is the root, which can't be removed"
    }
  }
}

pub type Screen {
  layout: Layout,
  // Every frame shares this, so that it can look up a region by its name.
  positions: Frozen<Map<Text, Size>>,
  jobs: List<Job>,
  // The origin of each job's latest run. Frames are faster with these kept out of the jobs.
  origins: List<Origin?>,
  // What each job goes back to if its run is canceled. It means nothing unless the job is running.
  fallbacks: List<Job>,
  // For each region, the jobs that are running or have failed, what it shows, and its load.
  tallies: List<Tally>,
  panes: List<Pane>,
  meters: List<Meter>,
  // By the region's position, for those that a new attempt has reached since the last frame, add or
  // removal.
  attempt_caches: Map<Size, AttemptCache>,
  run_count: Int,
}
  claim is_tree(@layout.nodes) and @panes.size == @meters.size == @layout.nodes.size
  claim every at in 0..@panes.size { rules.is_nested(@panes, @layout.nodes, at) }
  claim lists_needs(@layout.needed_by, @layout.nodes) and @jobs.size == @layout.needed_by.size
  claim every at, node in @layout.nodes { rules.matches_work(@panes[at], node.needs, @jobs) }
  claim lists_names(@layout.region_positions, @layout.nodes) and tracks_jobs(@layout)
  claim every job in @layout.vacant { job < @jobs.size and @jobs[job] is :unstarted }
  claim @tallies.size == @layout.nodes.size and @origins.size == @jobs.size
  claim @fallbacks.size == @jobs.size and every job in @fallbacks { job is not :running(_, _) }
  claim every at, node in @layout.nodes { @tallies[at].matches(node.needs, @jobs) }
  claim every at, pane in @panes { rules.runs_from_earliest(pane.work, @tallies[at].running) }
  // A delay counts no time from before its region was added.
  claim every pane in @panes { pane.added_at <= pane.work.counted_to }
  claim every at, cache in @attempt_caches {
    at < @meters.size
      and cache.matches(@meters[at], @layout.nodes[at..@layout.nodes[at].end], @jobs)
  }
  // `add` and `remove` move regions to other positions, so they're left out of the claims that go
  // by position, and have their own about the regions that stay.
  claim every pub method except [add, remove] {
    every at, pane in @panes { pane.added_at == (old @panes)[at].added_at }
  }
  // Only a start sets the time from which a job has been running.
  claim every pub method except [start, add, remove] {
    every at, counted in @tallies { counted.keeps_starts((old @tallies)[at]) }
  }
  claim every pub method except [start, cancel, add, remove] {
    every at, pane in @panes { pane.is_stopped == (old @panes)[at].is_stopped }
  }
  claim every pub method except [frame, add, remove] {
    every at, pane in @panes { pane.was_seen_stopped == (old @panes)[at].was_seen_stopped }
  }
  claim every pub method except [start] { (old @fallbacks).is_prefix_of(@fallbacks) }
  claim every pub method {
    if (old self).is_100_only_when_done() { @is_100_only_when_done() }
  }
  claim every job in @jobs {
    if job is :running(number, _) { number <= @run_count }
  }
  claim every pub method except [start] {  // Only a start makes a run count.
    every run: Run {
      if @is_current(run) { (old self).is_current(run) }
    }
  }
  claim every pub method {  // A run that has ended or been replaced never counts again.
    every run: Run {
      if (old self).is_over(run) { @is_over(run) }
    }
  }
  claim every pub method except [add, remove] { identical(@layout, old @layout) }
  claim every pub method except [frame, add, remove] {
    every at, pane in @panes { rules.only_expires((old @panes)[at], pane) }
  }
  claim every pub method except [start, frame, add, remove] { identical(@meters, old @meters) }

// A job that isn't in `weights` has a weight of 1.
pub fn Screen.new(root: Region, weights: Map<Text, Weight> = Map()) -> Screen fails LayoutError {
  claim if succeeds {
    outline.is_laid_out(result.layout, 0, outline.entries(root, Timing {}))
      and outline.numbers_jobs(result.layout.job_positions)
      and outline.has_weights(result.layout, weights)
  }

  claim if succeeds {
    every pane in result.panes {
      pane.showing is :hidden
        and pane.added_at == MonotonicTime.distant_past()
        and rules.is_reset(pane)
        and not pane.is_stopped
        and not pane.was_seen_stopped
    }
  }

  claim if succeeds {
    every job in result.jobs { job is :unstarted }
  }

  claim if succeeds {
    every at, meter in result.meters {
      load_rules.is_new_load(meter, result.within(at), result.jobs)
    }
  }

  claim if succeeds { result.is_100_only_when_done() }

  flat = Layout(root, weights)
  unstarted = List.filled(flat.needed_by.size, Job.unstarted)
  Screen {
    positions: Frozen.of(flat.region_positions),
    meters: List.filled_by(
      flat.nodes.size,
      at => Meter(flat.nodes[at..flat.nodes[at].end], unstarted),
    ),
    jobs: unstarted,
    fallbacks: unstarted,
    origins: List.filled(unstarted.size, none),
    tallies: List.filled(flat.nodes.size, Tally()),
    panes: List.filled(flat.nodes.size, Pane {}),
    attempt_caches: Map(),
    run_count: 0,
    layout: flat,
  }
}

// Starts a job, or starts it again. If it was running, reports about the earlier run are ignored
// from now on, so a slow answer to an old request can't pass for the new one.
pub fn Screen.start(edit self, name: Str, now: MonotonicTime) -> Run fails ReportError {
  claim fails == not @layout.job_positions.has(name)
  claim if fails { identical(self, old self) }
  claim if succeeds {
    @layout.job_positions.get(name) == result.job
      and @jobs == (old @jobs).with_item_at(result.job, :running(result.number, 0))
  }

  // A cancel will go back to before this run, or to before the first of those that it replaces.
  claim @fallbacks
    == if succeeds and (old @jobs)[result.job] is not :running(_, _) {
      (old @fallbacks).with_item_at(result.job, (old @jobs)[result.job])
    } else {
      old @fallbacks
    }

  // The run that it returns has this name and time, and is the only one that it makes count.
  claim if succeeds { result.origin == Origin(name, now) and @is_current(result) }
  claim every run: Run {
    if @is_current(run) and not (old self).is_current(run) { succeeds and run == result }
  }

  // The other jobs' runs still count.
  claim every run: Run {
    if succeeds and run.job != result.job and (old self).is_current(run) { @is_current(run) }
  }

  // It replaces the job's earlier run.
  claim every run: Run {
    if succeeds and run.job == result.job and (old self).is_current(run) { @is_over(run) }
  }

  // The regions that need the job take it to be running from now, unless it already was.
  claim every at, node in @layout.nodes {
    if succeeds and node.needs.has(result.job) {
      @tallies[at].has_started((old @tallies)[at], result.job, now)
    } else {
      identical(@tallies[at], (old @tallies)[at])
    }
  }

  claim every at, node in @layout.nodes {
    if succeeds and node.needs.has(result.job) and not rules.has_failed(node.needs, @jobs) {
      rules.begins_work((old @panes)[at], @panes[at], (old @jobs)[result.job] is :failed(_), now)
    } else {
      @panes[at] == (old @panes)[at]
    }
  }

  claim if succeeds {
    every at, meter in old @meters {
      if @ends_seen_stop(result.job, at, old @panes) and @is_free_to_restart(result.job, at) {
        load_rules.is_new_load(@meters[at], @within(at), @jobs)
      } else {
        @has_joined(result.job, at, meter)
      }
    }
  }

  job = @layout.job_positions.get(name) else fail :unknown_job(name)
  @run_count += 1
  run = Run { job, number: @run_count, origin: Origin(name, now) }
  previous = replace(edit @jobs[job], :running(run.number, 0))
  if previous is not :running(_, _) { @fallbacks[job] = previous }
  @origins[job] = run.origin

  // The loads come first, since a new attempt goes by the stops that starting the delays will end.
  attempted = join_loads(edit @meters, edit @attempt_caches, @layout, @jobs, @panes, @tallies, job)
  prove every at, node in @layout.nodes {
    rules.resumes(@panes[at], job, node.needs, @jobs)
      == (node.needs.has(job) and resumes(@panes[at], @tallies[at], job))
  }

  prove every at in 0..@panes.size { attempted.has(at) == @ends_seen_stop(job, at, old @panes) }
  start_delays(edit @panes, edit @tallies, @layout, @jobs, job, previous, now)
  @begin_attempt(job, attempted)
  run
}

// Reports that a run has done `done` of `total`, in any unit. The total may change between reports.
// Only `finish` or `cancel` ends the run. It does nothing if the run has ended, has been replaced,
// or is another screen's or a forgotten job's.
pub fn Screen.advance(edit self, run: Run, done: Int, total: Int) fails ReportError {
  claim never panics
  claim fails == not 0 <= done <= total
  claim if fails or not (old self).is_current(run) {
    identical(self, old self)
  } else {
    @jobs[run.job] is :running(_, share)
      and rules.is_share(share, done, total)
      and @jobs == (old @jobs).with_item_at(run.job, :running(run.number, share))
  }

  claim identical(self, Screen { ..old self, jobs: @jobs })

  share = share_of(done, total) else fail :bad_progress(done, total)
  if @is_own(run) { @jobs[run.job].advance(run.number, share) }
}

// Ends a run. It does nothing if the run has already ended, has been replaced, or is another
// screen's or a forgotten job's. Give the time, so that jobs which run one after another add up to
// a spinner.
pub fn Screen.finish(edit self, run: Run, outcome: Outcome = :done, now: MonotonicTime? = none) {
  claim never panics
  claim if (old self).is_current(run) {
    @is_over(run)
      and rules.ends_as((old @jobs)[run.job], @jobs[run.job], outcome)
      and @jobs == (old @jobs).with_item_at(run.job, @jobs[run.job])
  } else {
    identical(self, old self)
  }

  // It changes nothing on screen, and only the regions that need the job count its time.
  claim every at, node in @layout.nodes {
    @panes[at].showing == (old @panes)[at].showing
      and if (old self).is_current(run) and node.needs.has(run.job) {
        (old self).counts_finish(at, @panes[at], @tallies[at], run.job, @jobs, now)
      } else {
        @panes[at].work == (old @panes)[at].work
      }
  }

  claim @origins == old @origins

  @end_run(run, :finished(outcome, now))
}

// Ends a run, and puts its job back as it was before it began running. It does nothing if the run
// has already ended, has been replaced, or is another screen's or a forgotten job's.
pub fn Screen.cancel(edit self, run: Run) {
  claim never panics
  claim if (old self).is_current(run) {
    @is_over(run) and @jobs == (old @jobs).with_item_at(run.job, @fallbacks[run.job])
  } else {
    identical(self, old self)
  }

  claim every at, node in @layout.nodes {
    if (old self).is_current(run) and node.needs.has(run.job) {
      rules.stops((old @panes)[at], @panes[at], node.needs, @jobs)
        and (old self).counts_finish(at, @panes[at], @tallies[at], run.job, @jobs, none)
    } else {
      @panes[at] == (old @panes)[at]
    }
  }

  claim identical(self, Screen { ..old self, jobs: @jobs, tallies: @tallies, panes: @panes })

  @end_run(run, :canceled)
}

// Decides what to draw now. The screen takes it that you do draw it, and counts a new spinner's
// minimum time from this call.
pub fn Screen.frame(edit self, now: MonotonicTime) -> Frame {
  spec before = (old self).scene()

  claim @jobs == old @jobs and @origins == old @origins and identical(@attempt_caches, Map())
  claim result.regions.size == @panes.size
  claim every at, view in result.regions { @is_shown_by(view, at) }

  // This fixes what every region shows. The model could be wrong, so each rule is claimed as well.
  claim model.is_frame(before, @panes, now)
  claim every at, node in @layout.nodes {
    rules.spinner_stays((old @panes)[at], @panes[at], node.timing, now)
      and rules.spinner_waits((old @panes)[at], @panes[at], node.timing, now)
  } by {
    lemmas.spinner_keeps_time(before, @panes, at, now)
  }

  // No spinner begins with nothing to spin for.
  claim every at, pane in @panes {
    if pane.showing is :spinner(_) and (old @panes)[at].showing is not :spinner(_) {
      rules.is_busy(@layout.nodes[at].needs, @jobs)
    }
  } by {
    // A new spinner means that the delay was running, which it does only while the region is busy.
    lemmas.spinner_keeps_time(before, @panes, at, now)
  }

  claim every at, pane in @panes {
    if rules.appears((old @panes)[at], pane) { rules.had_its_turn(@panes, @layout.nodes, at) }
  } by {
    lemmas.order_is_kept(before, @panes, at, now)
  }

  claim every at, pane in @panes {
    if rules.comes_forward((old @panes)[at], pane) {
      rules.jumps_no_queue(@panes, @layout.nodes, at) and rules.has_turn(@panes, @layout.nodes, at)
    }
  } by {
    lemmas.order_reaches_inside(before, @panes, at, now)
  }

  claim every at, node in @layout.nodes {
    @scene().is_up_to_date(at, now)
      and if before.gives_way(@panes, at, now) {
        @panes[at].showing is :placeholder | :hidden
      } else {
        rules.moves_forward((old @panes)[at], @panes[at], node.timing, now)
      }
  } by {
    lemmas.frame_is_prompt(before, @panes, at, now)
  }

  // src/laws.stet joins these two into the law that a caller's loop relies on.
  claim @scene().is_next_deadline(result.next_change, now)
  claim every drawn: MonotonicTime {
    if before.is_quiet_since(drawn, now) { @panes == old @panes }
  } by {
    lemmas.quiet_frame_changes_nothing(before, @panes, @panes.size, drawn, now)
  }

  // Once the work has ended, only a spinner's minimum time can keep anything waiting.
  claim if before.has_nothing_to_wait_for(now) {
    every pane in @panes { rules.is_settled_or_hidden(pane) }
  } by {
    lemmas.everything_appears(before, @panes, now)
  }

  // And a caller isn't told to stop drawing before that's up, or while any region says it's
  // loading.
  claim if result.next_change is none
      and now < MonotonicTime.distant_future()
      and rules.have_all_ended(@layout.nodes, @jobs) {
    (every pane in @panes { rules.is_settled_or_hidden(pane) })
      and every view in result.regions { not view.is_loading }
  } by {
    lemmas.everything_appears(before, @panes, now)

    // The next lemma requires these two facts, which take a long search unless they're stated.
    prove (every pane in @panes { rules.is_settled_or_hidden(pane) })
      and every at, node in @layout.nodes {
        if node.parent is none { @panes[at].showing is not :hidden }
      }

    prove every at, pane in @panes {
      if pane.showing is :hidden { load_rules.is_behind_failure(@scene(), at) }
    } by {
      lemmas.only_failures_hide(@scene(), at)
    }

    // So the frame begins no load. This too takes a long search unless it's stated.
    prove every at in 0..@panes.size { not load_rules.shows_waiting(@scene(), at) }
    prove every at, meter in @meters { not meter.is_loading }
  }

  // Nor is a caller left with a spinner in a stopped region that has nothing to spin for.
  claim every at, node in @layout.nodes {
    if result.next_change is none
        and now < MonotonicTime.distant_future()
        and @panes[at].is_stopped
        and @panes[at].showing is :spinner(_) {
      rules.has_running(node.needs, @jobs) or rules.has_ended(node.needs, @jobs)
    }
  }

  // A region that's shown waiting is loading and below 100, and so is each one around it.
  claim every at, view in result.regions {
    every inner in at..@layout.nodes[at].end {
      if result.regions[inner].appearance is :placeholder | :old_content | :spinner {
        view.is_loading and view.percent < 100
      }
    }
  }

  claim every at, meter in old @meters { @has_caught_up(at, meter) }
  claim every at, meter in @meters {
    if load_rules.shows_waiting(@scene(), at) { meter.is_loading }
  }

  update_panes(edit @panes, @layout.nodes, @jobs, now)
  proof lemmas.frame_is_sound(before, @panes, now)
  @update_loads()
  regions = List.filled_by(@panes.size, at => @view(at))
  Frame { regions, next_change: @next_change(now), positions: @positions }
}

// Adds regions, with all that's inside them, as the last children of `parent`, or else before its
// child `before`. A job that the screen already has keeps its state and its weight.
pub fn Screen.add(
  edit self,
  parent: Str,
  regions: [Region],
  now: MonotonicTime,
  before: Str? = none,
  weights: Map<Text, Weight> = Map(),
) fails ChangeError {
  // The regions in reading order, and the positions that they're asked to take.
  spec listed = outline.entries_of(regions, change_rules.timing_of(parent, old @layout))
  spec asked = change_rules.gap_for(parent, before, listed, old @layout)

  claim if fails or regions.is_empty() { identical(self, old self) }
  claim if succeeds {
    (old @layout).region_positions.has(parent)
      and change_rules.is_among_children(asked, old @layout.nodes)
  }

  claim if succeeds and not regions.is_empty() {
    change_rules.makes_room(old @layout.nodes, @layout.nodes, asked)
      and change_rules.hangs_from_parent(@layout.nodes, asked)
      and change_rules.fills(@layout, asked, listed)
  }

  // The regions that were there keep what they show, their delays and their spinners' times.
  claim if succeeds and not regions.is_empty() {
    change_rules.surrounds(old @panes, @panes, asked)
      and change_rules.surrounds(old @tallies, @tallies, asked)
      and every at in asked.first..asked.first + asked.count {
        change_rules.is_new_pane(@panes[at], now) and @tallies[at].all_run_from(now)
      }
  }

  claim if succeeds and not regions.is_empty() {
    change_rules.adds_loads(old @meters, @meters, @layout.nodes, @jobs, asked)
  }

  // The jobs that were there keep their states, weights and runs, and a new one hasn't started.
  claim change_rules.keeps_jobs(old @layout, @layout, weights) and (old @jobs).is_prefix_of(@jobs)
  claim every run: Run { @is_current(run) == (old self).is_current(run) }
  claim every name, job in @layout.job_positions {
    (old @layout).job_positions.has(name) or @jobs[job] is :unstarted
  }

  outer = @layout.region_positions.get(parent) else fail :unknown_region(parent)
  first = place_among_children(@layout, outer, before)
  branch = lay_out_branch(@layout, outer, regions, weights)
  if regions.is_empty() { return }

  @attempt_caches = Map()  // They go by position, and don't know of the added regions' jobs.
  gap = Gap { parent: outer, first, count: branch.nodes.size - 1 }
  proof change_lemmas.gap_splits_nothing(@layout.nodes, gap)
  graft(edit @layout, branch, gap, proof_only(listed), proof_only(weights))
  @positions = Frozen.of(@layout.region_positions)
  @jobs.grow_to(@layout.needed_by.size, :unstarted)
  @origins.grow_to(@layout.needed_by.size, none)
  @fallbacks.grow_to(@layout.needed_by.size, :unstarted)
  add_panes(edit @panes, edit @tallies, @layout.nodes, @jobs, gap, now)
  add_loads(edit @meters, @layout.nodes, @jobs, gap)

  // A region that's still at 100 has gained no jobs. This takes a long search unless it's stated.
  prove every at, meter in @meters {
    was = if at < gap.first { at } else { at - gap.count }
    if not meter.is_loading {
      0 <= was < old @meters.size
        and meter.percent == (old @meters)[was].percent
        and every job: Size {
          if load_rules.is_needed(job, @layout.nodes[at..@layout.nodes[at].end]) {
            load_rules.is_needed(job, (old self).within(was))
          }
        }
    }
  } by {
    if not meter.is_loading {
      change_lemmas.others_need_no_more(old @layout.nodes, @layout.nodes, gap, at)
    }
  }
}

// Removes regions, with all that's inside them, and forgets the jobs that no other region needs.
// Returns the names of those that were running, sorted, so that you can abort their work.
pub fn Screen.remove(edit self, names: [Text]) -> List<Text> fails ChangeError {
  claim fails == any name in names {  // It's unknown, or the root.
    (old @layout).nodes.get((old @layout).region_positions.get(name) else -1)?.parent is none
  }

  claim if fails or names.is_empty() { identical(self, old self) }
  claim if succeeds and names.is_empty() { result.is_empty() }
  claim if succeeds {
    every at, node in old @layout.nodes {
      @layout.region_positions.has(node.name)
        != change_rules.is_removed(old @layout.nodes, names, at)
    }
  }

  claim change_rules.keeps_places(old @layout, @layout.nodes)

  // The regions that stay keep what they show, their delays and their spinners' times.
  claim every at, node in @layout.nodes {
    (old @layout).region_positions.get(node.name) is some(was)
      and @panes[at] == (old @panes)[was]
      and identical(@tallies[at], (old @tallies)[was])
  }

  claim if succeeds and not names.is_empty() {
    every at, node in @layout.nodes {
      (old @layout).region_positions.get(node.name) is some(was)
        and change_rules.lets_go((old @meters)[was], @meters[at], @within(at))
    }
  }

  claim if succeeds and not names.is_empty() {
    change_rules.forgets_unneeded(old @layout, @layout, old @jobs, @jobs)
      and change_rules.lists_forgotten_running(result, old @layout, @layout, old @jobs)
  }

  // A run still counts if its job is remembered, and never counts again if it's forgotten.
  claim every name, job in old @layout.job_positions {
    every run: Run {
      if run.job == job and (old self).is_current(run) {
        if @layout.job_positions.has(name) { @is_current(run) } else { @is_over(run) }
      }
    }
  }

  is_kept = kept_regions(@layout, names)
  if names.is_empty() { return [] }

  @attempt_caches = Map()  // They go by position, and may hold the removed regions' jobs.
  kept = Selection(is_kept)
  nodes = pruned(@layout.nodes, kept, proof_only(is_kept))
  prove has_distinct_names(nodes)
  prove every at, node in nodes { @layout.region_positions.get(node.name) == kept.sources[at] }
  prove change_rules.keeps_places(@layout, nodes)
  prove every at, node in nodes {
    was = kept.sources[at]
    every job: Size {
      if load_rules.is_needed(job, nodes[at..node.end]) {
        load_rules.is_needed(job, @layout.nodes[was..@layout.nodes[was].end])
      }
    }
  } by {
    change_lemmas.needs_only_shrink(@layout.nodes, nodes, kept, is_kept, at)
  }

  @layout.set_nodes(nodes)
  prove tracks_jobs(@layout)
  @positions = Frozen.of(@layout.region_positions)
  @panes = kept.sources.map(at => @panes[at])
  @tallies = kept.sources.map(at => @tallies[at])
  @meters = kept_loads(@meters, @layout.nodes, kept)
  forgotten = forget_jobs(edit @layout, edit @jobs)
  prove every node in @layout.nodes {
    every job in node.needs { @jobs[job] == (old @jobs)[job] }
  }

  prove every at, node in @layout.nodes { @tallies[at].matches(node.needs, old @jobs) }
  prove every at, node in @layout.nodes { @tallies[at].matches(node.needs, @jobs) } by {
    tally.reads_only_needs(@tallies[at], node.needs, old @jobs, @jobs)
  }

  forgotten
}
