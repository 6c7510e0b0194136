// The rules of NOTES.md, as the claims state them. They call none of the code that they judge.
// `before` and `after` are a region's pane on either side of one call.

import ./layout { Node, Timing }
import ./pane { Pane }

pub spec fn shows_children(pane: Pane) -> Bool { pane.showing is :content | :old_content(_) }

// A region is in sight exactly when its parent shows content.
pub spec fn is_nested(panes: [Pane], nodes: [Node], at: Int) -> Bool {
  if nodes[at].parent is some(parent) {
    (panes[at].showing is not :hidden) == shows_children(panes[parent])
  }
}

pub spec fn must_keep_spinning(pane: Pane, timing: Timing, now: MonotonicTime) -> Bool {
  pane.showing is :spinner(since) and now - since < timing.min_spinner
}

pub spec fn spinner_stays(before: Pane, after: Pane, timing: Timing, now: MonotonicTime) -> Bool {
  if must_keep_spinning(before, timing, now) { after.showing == before.showing }
}

// A spinner's time is counted from its first frame, which comes no sooner than the delay allows.
pub spec fn spinner_waits(before: Pane, after: Pane, timing: Timing, now: MonotonicTime) -> Bool {
  if after.showing is :spinner(since) and after.showing != before.showing {
    since == now and before.busy_since is some(began) and now - began >= timing.delay
  }
}

// Between frames, all that can happen to what a region shows is that its result goes out of date.
pub spec fn only_expires(before: Pane, after: Pane) -> Bool {
  after.showing == before.showing
    or (before.showing is :content and after.showing is :old_content(_))
    or (before.showing is :failure and after.showing is :placeholder)
}
