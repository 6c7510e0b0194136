// Loading indicators without flicker. Decides when the nested parts of a screen show old content,
// placeholders, spinners or results.
//
// Describe the screen as a tree of regions, and tell it as jobs start and finish. Call `frame`
// after each batch of reports, and again at the frame's `next_change`, and draw what it returns.

pub module

import ./src/jobs { Job, outcome_of }
import ./src/layout { Layout }
import ./src/pane { Pane, Showing }
import ./src/reveals

pub type Region = layout.Region
pub type Order = layout.Order
pub type Timing = layout.Timing
pub type Wait = layout.Wait
pub type LayoutError = layout.LayoutError
pub type Outcome = jobs.Outcome

pub type Appearance =
  // A region around it shows a placeholder, a spinner or a failure in its place.
  | hidden
  | placeholder
  // What the region last showed as content, which a reload is about to replace.
  | old_content
  | spinner
  | content
  | failure

// How to draw one region.
pub data View { name: Text, appearance: Appearance }

pub type Frame {
  // Each region is followed by those inside it.
  pub readonly regions: List<View>,
  // Unless something is reported, no frame before this time will differ from this one. If it's
  // none, no later frame will.
  pub readonly next_change: MonotonicTime?,
  positions: Frozen<Map<Text, Size>>,
}

// Returns the region with this name, or none if the screen has no such region.
pub fn Frame.get(self, name: Str) -> read View? { @regions[try @positions.get(name)] }

// One attempt at a job. Use it only with the screen that it came from.
pub type Run { job: Size, number: Int }

pub type ReportError = unknown_job(Text)

ReportError is Shown {
  fn text(self) -> Text {
    match self {
      :unknown_job(name) => "no region needs a job named {name}"
    }
  }
}

pub type Screen {
  layout: Layout,
  // Every frame shares this, so that it can look up a region by its name.
  positions: Frozen<Map<Text, Size>>,
  jobs: List<Job>,
  panes: List<Pane>,
  run_count: Int,
}

pub fn Screen.new(root: Region) -> Screen fails LayoutError {
  flat = Layout(root)
  Screen {
    positions: Frozen.of(flat.region_positions),
    jobs: List.filled(flat.needed_by.size, Job.unstarted),
    panes: List.filled(flat.nodes.size, Pane {}),
    run_count: 0,
    layout: flat,
  }
}

// Starts a job, or starts it again. If it was running, reports about the earlier run are ignored
// from now on, so a slow answer to an old request can't pass for the new one.
pub fn Screen.start(edit self, name: Str, now: MonotonicTime) -> Run fails ReportError {
  job = @layout.job_positions.get(name) else fail :unknown_job(name)
  @run_count += 1
  @jobs[job] = :running(@run_count)
  for at in @layout.needed_by[job] {
    if outcome_of(@layout.nodes[at].needs, @jobs) is none { @panes[at].begin_work(now) }
  }

  Run { job, number: @run_count }
}

// Ends a run. It does nothing if the run has already ended, or has been replaced.
pub fn Screen.finish(edit self, run: Run, outcome: Outcome = :done) {
  @jobs[run.job].finish(run.number, outcome)
  for at in @layout.needed_by[run.job] {
    if outcome_of(@layout.nodes[at].needs, @jobs) is not none { @panes[at].end_work() }
  }
}

// Decides what to draw now. The screen takes it that you do draw it, and counts a new spinner's
// minimum time from this call.
pub fn Screen.frame(edit self, now: MonotonicTime) -> Frame {
  reveals.update(edit @panes, @layout.nodes, @jobs, now)
  regions = List.filled_by(@panes.size, at => @view(at))
  Frame { regions, next_change: @next_change(now), positions: @positions }
}

fn Screen.view(self, at: Int) -> View {
  View { name: @layout.nodes[at].name, appearance: appearance_of(@panes[at].showing) }
}

table appearance_of(showing: Showing) -> Appearance {
  :hidden         => :hidden
  :placeholder    => :placeholder
  :old_content(_) => :old_content
  :spinner(_)     => :spinner
  :content        => :content
  :failure        => :failure
}

fn Screen.next_change(self, now: MonotonicTime) -> MonotonicTime? {
  var earliest: MonotonicTime? = none
  for at, node in @layout.nodes {
    deadline = @panes[at].deadline(node.timing) else continue
    if deadline > now { earliest = min(deadline, earliest else deadline) }
  }

  earliest
}
