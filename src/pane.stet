// The rules for what one region shows.

import ./jobs { Outcome }
import ./layout { Timing }
import ./stopwatch { Span, Stopwatch }
import ./tally { Activity }

// What a region shows, with the time that it began where a rule depends on that.
pub type Showing =
  | hidden
  | placeholder
  | old_content(MonotonicTime)
  | spinner(MonotonicTime)
  | content
  | failure

pub data Pane {
  showing: Showing = :hidden,
  // The regions that the screen was made with have always been there.
  added_at: MonotonicTime = MonotonicTime.distant_past(),
  // How much of the delay its work has used.
  work: Stopwatch = Stopwatch(MonotonicTime.distant_past()),
  // Whether one of its runs has been canceled since a start last gave it work to wait for.
  is_stopped: Bool = false,
  // Whether it was stopped in the last frame, and had no spinner.
  was_seen_stopped: Bool = false,
}

// What a region's own jobs and the regions inside it mean for it, in one frame.
pub data Situation {
  outcome: Outcome?,
  // Whether it shows a spinner that hasn't had its minimum time.
  has_young_spinner: Bool,
  // Whether such a spinner is somewhere inside it, and so mustn't be covered.
  shelters_spinner: Bool,
  // What keeps its children back, if they go together.
  among_children: Holdup = :nothing,
}

// Whether its result could appear now, without cutting any spinner short.
pub fn Situation.is_ready(self) -> Bool {
  @outcome is some(outcome)
    and not @has_young_spinner
    and not (outcome is :failed and @shelters_spinner)
}

// Why a result has to wait for other regions.
pub type Holdup =
  | nothing
  | work
  // One of them is stalled, so the wait may never end.
  | stop

pub table worse_of(a: Holdup, b: Holdup) -> Holdup {
  :stop    | _     => :stop
  _        | :stop => :stop
  :nothing | _     => b
  :work    | _     => :work
}

// What the regions around one allow it, in one frame.
pub data Access {
  // Whether it's out of sight.
  is_covered: Bool = false,
  // What keeps it from its turn. Until then it gets no new result, and no new spinner either, which
  // could hold up those around it.
  ahead: Holdup = :nothing,
  // What keeps back the siblings that have to appear with it.
  beside: Holdup = :nothing,
}

// The pane of an added region, whose jobs may already be running.
pub fn Pane.added(is_in_sight: Bool, activity: Activity, now: MonotonicTime) -> Pane {
  var pane = Pane { showing: if is_in_sight { :placeholder } else { :hidden }, added_at: now }
  pane.reset_delay()
  if activity is :busy(since) { pane.work.run_from(since) }
  pane
}

// Gives it a whole new delay. That never counts time from before the region was added.
fn Pane.reset_delay(edit self, not_before: MonotonicTime = MonotonicTime.distant_past()) {
  @work = Stopwatch(max(not_before, @added_at))
}

// Whether it's on screen without a current result.
pub fn Pane.is_waiting(self) -> Bool { @showing is :placeholder | :old_content(_) | :spinner(_) }

// Whether it shows a spinner that hasn't had its minimum time.
pub fn Pane.has_young_spinner(self, timing: Timing, now: MonotonicTime) -> Bool {
  @showing is :spinner(since) and now - since < timing.min_spinner
}

// Notes that a job has started, and left the region with work to wait for since the given time.
// What ran before a retry ran while the region had failed, and doesn't count.
pub fn Pane.begin_work(edit self, since: MonotonicTime, is_retry: Bool, now: MonotonicTime) {
  if is_retry { @reset_delay(not_before: now) }
  @work.run_from(since)
  @is_stopped = false
  match @showing {
    :content => @showing = :old_content(now)
    :failure => @showing = :placeholder
    :hidden | :placeholder | :old_content(_) | :spinner(_) => {}
  }
}

// Notes that a job has finished. If a pause begins with no time, there's no telling how long the
// work ran, so the count begins again. It does in a stopped region too, as for a retry. Any other
// finish with no time is taken to be in order, so the job lasted until the next had started.
pub fn Pane.note_finish(edit self, activity: Activity, began: MonotonicTime, now: MonotonicTime?) {
  match activity {
    :busy(since) => @work.count(Span { from: began, to: now else since }, since)
    :idle if now is some(to) and not @is_stopped => @work.count(Span { from: began, to }, none)
    :idle | :failed => @reset_delay()
  }
}

// Notes that a run of one of its jobs has been canceled.
pub fn Pane.note_cancel(edit self, activity: Activity, began: MonotonicTime) {
  @is_stopped = true
  @note_finish(activity, began, none)
}

// Notes what a frame shows. Once a frame has found its work ended, a reload gets a whole new delay.
pub fn Pane.note_frame(edit self, showing: Showing, own: Situation) {
  @showing = showing
  @was_seen_stopped = @is_stopped and showing is not :spinner(_)
  if own.outcome is not none { @reset_delay() }
}

// Whether it's stopped, with no job running and no result to show.
pub fn Pane.is_stalled(self, own: Situation) -> Bool {
  @is_stopped and @work.running_since is none and own.outcome is none
}

// What it means for the siblings that go with it, before a frame.
pub fn Pane.holdup_beside(self, own: Situation) -> Holdup {
  if own.is_ready() { :nothing } else if @is_stalled(own) { :stop } else { :work }
}

// What it means for the regions that are ordered after it, once it has noted the frame.
pub fn Pane.holdup_after(self, own: Situation) -> Holdup {
  if not @is_waiting() { :nothing } else if @is_stalled(own) { :stop } else { :work }
}

// Returns what the region shows in a frame that's drawn now.
pub fn Pane.next(
  self,
  own: Situation,
  access: Access,
  timing: Timing,
  now: MonotonicTime,
) -> Showing {
  if access.is_covered { return :hidden }
  holdup = worse_of(access.ahead, access.beside)
  if holdup is :nothing and own.is_ready() {
    return if own.outcome == :done { :content } else { :failure }
  }

  is_stuck = @is_stalled(own) or (holdup is :stop and own.outcome is not none)
  match @showing {
    :spinner(_) if is_stuck and not own.has_young_spinner => :placeholder
    :spinner(_) | :content | :failure => @showing
    :old_content(since) if now - since < timing.keep_old or own.shelters_spinner => @showing
    :old_content(_) | :placeholder | :hidden => {
      is_slow = @work.has_reached(timing.delay, now)
      if is_slow and access.ahead is :nothing { :spinner(now) } else { :placeholder }
    }
  }
}

// Returns the time at which the wait for what it shows runs out. That may be in the past.
pub fn Pane.deadline(self, timing: Timing) -> MonotonicTime? {
  match @showing {
    :placeholder => @work.time_of(timing.delay)
    :old_content(since) => since + timing.keep_old
    :spinner(since) => since + timing.min_spinner
    :hidden | :content | :failure => none
  }
}
