// Says exactly what a frame shows, one region at a time. `update_panes` is proved to agree with
// it, and the lemmas derive the rules from it. It calls none of the code that it judges.

import ./layout { is_tree }
import ./pane { Pane, Showing }
import ./rules { Scene }

// What's always true of a screen between calls.
pub spec fn is_sound(scene: Scene) -> Bool {
  is_tree(scene.nodes)
    and scene.panes.size == scene.nodes.size
    and (every node in scene.nodes {
      every job in node.needs { job < scene.jobs.size }
    })
    and (every at in 0..scene.nodes.size { rules.is_nested(scene.panes, scene.nodes, at) })
    and every at, node in scene.nodes {
      rules.matches_work(scene.panes[at], node.needs, scene.jobs)
    }
}

// What a region should show. Of `after`, it reads only the regions that are listed earlier.
pub spec fn due(before: Scene, after: [Pane], at: Int, now: MonotonicTime) -> Showing {
  opaque

  node = before.nodes[at]
  pane = before.panes[at]
  has_turn = rules.has_turn(after, before.nodes, at)
  if node.parent is some(parent) and not rules.shows_children(after[parent]) {
    :hidden
  } else if has_turn and before.group_could_appear(at, now) {
    if rules.has_failed(node.needs, before.jobs) { :failure } else { :content }
  } else if before.gives_way(after, at, now) {
    :placeholder
  } else if pane.showing is :spinner(_) | :content | :failure or before.keeps_old(at, now) {
    pane.showing
  } else if has_turn and rules.is_slow(pane, node.timing, now) {
    :spinner(now)
  } else {
    :placeholder
  }
}

// A frame that's drawn now leaves the panes as `after`.
pub spec fn is_frame(before: Scene, after: [Pane], now: MonotonicTime) -> Bool {
  is_sound(before) and after.size == before.panes.size and every at, pane in after {
    before.notes_frame(pane, at) and pane.showing == due(before, after, at, now)
  }
}
