// Facts about the model that the proofs of the code rely on, and about how progress is rounded.

import ./jobs { Job }
import ./layout { Node, Weight, is_tree }
import ./load_rules
import ./model { due, is_frame, is_sound }
import ./pane { Pane }
import ./rules { Scene, has_turn, is_let_in }

pub proof fn turn_comes_from_parent(panes: [Pane], nodes: [Node], at: Int) {
  require is_tree(nodes), 0 <= at < nodes.size, panes.size == nodes.size

  claim has_turn(panes, nodes, at)
    == (is_let_in(panes, nodes, at)
      and if nodes[at].parent is some(parent) { has_turn(panes, nodes, parent) })
}

pub proof fn stop_comes_from_parent(scene: Scene, shown: [Pane], at: Int) {
  require is_sound(scene), 0 <= at < shown.size, shown.size == scene.panes.size

  claim scene.is_behind_stop(shown, at)
    == (scene.follows_stop(shown, at)
      or (scene.nodes[at].parent is some(parent) and scene.is_behind_stop(shown, parent)))
}

// What's due in a region depends only on what the regions that are listed before it have become.
pub proof fn due_looks_back(before: Scene, a: [Pane], b: [Pane], at: Int, now: MonotonicTime) {
  require is_sound(before), 0 <= at < a.size, a.size == b.size == before.panes.size
  require every i in 0..at { a[i] == b[i] }

  claim every i in 0..=at { has_turn(a, before.nodes, i) == has_turn(b, before.nodes, i) }
  claim every i in 0..=at { before.is_behind_stop(a, i) == before.is_behind_stop(b, i) }
  claim every i in 0..=at { due(before, a, i, now) == due(before, b, i, now) }
}

pub proof fn frame_is_sound(before: Scene, after: [Pane], now: MonotonicTime) {
  require is_frame(before, after, now)

  claim is_sound(Scene { ..before, panes: after })
}

// No region around a young spinner stops showing its children.
proof fn shelter_holds(before: Scene, after: [Pane], at: Int, now: MonotonicTime) {
  require is_frame(before, after, now), 0 <= at < after.size
  require rules.shows_children(before.panes[at]),
    rules.shelters(before.panes, before.nodes, at, now)
  decreases at

  claim rules.shows_children(after[at])

  if before.nodes[at].parent is some(parent) { shelter_holds(before, after, parent, now) }
}

pub proof fn spinner_keeps_time(before: Scene, after: [Pane], at: Int, now: MonotonicTime) {
  require is_frame(before, after, now), 0 <= at < after.size

  claim rules.spinner_stays(before.panes[at], after[at], before.nodes[at].timing, now)
  claim rules.spinner_waits(before.panes[at], after[at], before.nodes[at].timing, now)

  if rules.must_keep_spinning(before.panes[at], before.nodes[at].timing, now) {
    if before.nodes[at].parent is some(parent) { shelter_holds(before, after, parent, now) }
  }
}

pub proof fn order_is_kept(before: Scene, after: [Pane], at: Int, now: MonotonicTime) {
  require is_frame(before, after, now), 0 <= at < after.size

  claim if rules.appears(before.panes[at], after[at]) {
    rules.had_its_turn(after, before.nodes, at)
  }
}

pub proof fn order_reaches_inside(before: Scene, after: [Pane], at: Int, now: MonotonicTime) {
  require is_frame(before, after, now), 0 <= at < after.size

  claim if rules.comes_forward(before.panes[at], after[at]) {
    has_turn(after, before.nodes, at) and rules.jumps_no_queue(after, before.nodes, at)
  }
}

pub proof fn frame_is_prompt(before: Scene, after: [Pane], at: Int, now: MonotonicTime) {
  require is_frame(before, after, now), 0 <= at < after.size

  claim if before.gives_way(after, at, now) {
    after[at].showing is :placeholder | :hidden
  } else {
    rules.moves_forward(before.panes[at], after[at], before.nodes[at].timing, now)
  }

  claim Scene { ..before, panes: after }.is_up_to_date(at, now)

  // The young spinners are all still there, so whatever they held back is still held back.
  prove every i, node in before.nodes {
    rules.spinner_stays(before.panes[i], after[i], node.timing, now)
  } by {
    spinner_keeps_time(before, after, i, now)
  }
}

// This goes by induction over the first `count` panes.
pub proof fn quiet_frame_changes_nothing(
  before: Scene,
  after: [Pane],
  count: Int,
  drawn: MonotonicTime,
  now: MonotonicTime,
) {
  require is_frame(before, after, now), 0 <= count <= after.size
  require before.is_quiet_since(drawn, now)
  decreases count

  claim every at in 0..count { after[at] == before.panes[at] }

  if count == 0 { return }
  last = count - 1
  quiet_frame_changes_nothing(before, after, last, drawn, now)

  // The earlier panes are unchanged, so this one has its turn only if it already had.
  due_looks_back(before, after, before.panes, last, now)
}

// Regions can't wait for each other in a circle, since the first that was waiting would have its
// turn. This goes by induction over the first `count` panes.
pub proof fn no_deadlock(scene: Scene, count: Int, now: MonotonicTime) {
  require is_sound(scene), 0 <= count <= scene.panes.size, scene.has_nothing_to_wait_for(now)
  require every at in 0..scene.nodes.size { scene.is_up_to_date(at, now) }
  decreases count

  claim every at in 0..count {
    scene.panes[at].showing is :hidden
      or (rules.shows_result(scene.panes[at]) and has_turn(scene.panes, scene.nodes, at))
  }

  if count == 0 { return }
  no_deadlock(scene, count - 1, now)
}

pub proof fn everything_appears(before: Scene, after: [Pane], now: MonotonicTime) {
  require is_frame(before, after, now)

  spec drawn = Scene { ..before, panes: after }

  claim if before.has_nothing_to_wait_for(now) or drawn.has_nothing_to_wait_for(now) {
    every pane in after { rules.is_settled_or_hidden(pane) }
  }

  prove every at in 0..after.size { drawn.is_up_to_date(at, now) } by {
    frame_is_prompt(before, after, at, now)
  }

  if drawn.has_nothing_to_wait_for(now) { no_deadlock(drawn, after.size, now) }
}

// Once nothing is waiting, whatever is out of sight is behind a failure.
pub proof fn only_failures_hide(scene: Scene, at: Int) {
  require is_sound(scene), 0 <= at < scene.panes.size, scene.panes[at].showing is :hidden
  require every pane in scene.panes { rules.is_settled_or_hidden(pane) }
  require every i, node in scene.nodes {
    if node.parent is none { scene.panes[i].showing is not :hidden }
  }

  decreases at

  claim load_rules.is_behind_failure(scene, at)

  if scene.nodes[at].parent is some(parent) and scene.panes[parent].showing is :hidden {
    only_failures_hide(scene, parent)
  }
}

// Whatever is inside a region that doesn't show its children is hidden.
pub proof fn covers_all_inside(scene: Scene, at: Int) {
  require is_sound(scene), 0 <= at < scene.panes.size
  decreases at

  claim every outer in 0..at {
    if at < scene.nodes[outer].end and not rules.shows_children(scene.panes[outer]) {
      scene.panes[at].showing is :hidden
    }
  }

  if scene.nodes[at].parent is some(parent) { covers_all_inside(scene, parent) }
}

// The weighted sum of the jobs' exact progress, where a job has done `parts[job]` of some total.
spec fn weighted_parts(members: [Size], parts: [Int], weights: [Weight]) -> Int {
  members.sum(job => (weights.get(job) else 0) * (parts.get(job) else 0))
}

proof fn shares_add_up(members: [Size], jobs: [Job], weights: [Weight], parts: [Int], total: Int) {
  require total > 0,
    every job in members {
      rules.is_share(
        load_rules.millionths_done(jobs.get(job) else :unstarted),
        parts.get(job) else 0,
        total,
      )
    }

  decreases members.size

  spec excess = load_rules.weighted_millionths(members, jobs, weights) * total
    - weighted_parts(members, parts, weights) * 1_000_000

  claim 0 <= excess <= load_rules.total_weight(members, weights) * (total - 1)

  if members.size == 0 { return }
  shares_add_up(members[..members.size - 1], jobs, weights, parts, total)
}

// The mean that a frame sees is never below the exact one, rounded down to a percent, and is less
// than a millionth above the exact one. Any jobs' fractions can be written over one `total`.
pub proof fn mean_is_close(
  members: Set<Size>,
  jobs: [Job],
  weights: [Weight],
  parts: [Int],
  total: Int,
) {
  require total > 0, load_rules.total_weight(members.keys(), weights) > 0
  require every job in members.keys() {
    rules.is_share(
      load_rules.millionths_done(jobs.get(job) else :unstarted),
      parts.get(job) else 0,
      total,
    )
  }

  // The exact mean is `done` of `whole`.
  spec done = weighted_parts(members.keys(), parts, weights)
  spec whole = load_rules.total_weight(members.keys(), weights) * total
  spec percent = load_rules.weighted_percent(members, jobs, weights)

  claim (percent + 1) * whole > done * 100
  claim percent * 10_000 * whole - done * 1_000_000 < whole

  shares_add_up(members.keys(), jobs, weights, parts, total)
}
