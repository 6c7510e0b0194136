// The rules for what one region shows.

import ./jobs { Outcome }
import ./layout { Timing }

// What a region shows, with the time that it began where a rule depends on that.
pub type Showing =
  | placeholder
  | old_content(MonotonicTime)
  | spinner(MonotonicTime)
  | content
  | failure

pub data Pane {
  showing: Showing = :placeholder,
  // When the region's unfinished work began. It's none until a job starts, and after the work ends.
  busy_since: MonotonicTime? = none,
}

pub fn Pane.has_result(self) -> Bool { @showing is :content | :failure }

// Whether it shows a spinner that hasn't had its minimum time.
pub fn Pane.has_young_spinner(self, timing: Timing, now: MonotonicTime) -> Bool {
  @showing is :spinner(since) and now - since < timing.min_spinner
}

// Notes that a job has started, and left the region with work to wait for.
pub fn Pane.begin_work(edit self, now: MonotonicTime) {
  if @busy_since is none { @busy_since = now }
  match @showing {
    :content => @showing = :old_content(now)
    :failure => @showing = :placeholder
    :placeholder | :old_content(_) | :spinner(_) => {}
  }
}

pub fn Pane.end_work(edit self) { @busy_since = none }

// Returns what the region shows in a frame that's drawn now.
pub fn Pane.next(self, outcome: Outcome?, timing: Timing, now: MonotonicTime) -> Showing {
  if outcome is some(ended) and not @has_young_spinner(timing, now) {
    return if ended is :done { :content } else { :failure }
  }

  match @showing {
    :spinner(_) | :content | :failure => @showing
    :old_content(since) if now - since < timing.keep_old => @showing
    :old_content(_) | :placeholder => {
      is_slow = @busy_since is some(since) and now - since >= timing.delay
      if is_slow { :spinner(now) } else { :placeholder }
    }
  }
}

// Returns the time at which the wait for what it shows runs out. That may be in the past.
pub fn Pane.deadline(self, timing: Timing) -> MonotonicTime? {
  match @showing {
    :placeholder => (try @busy_since) + timing.delay
    :old_content(since) => since + timing.keep_old
    :spinner(since) => since + timing.min_spinner
    :content | :failure => none
  }
}
