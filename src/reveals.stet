// Coordinates the regions of a tree, so that each appears in its turn.

import ./jobs { Job, outcome_of }
import ./layout { Node }
import ./pane { Access, Pane, Situation }

// Brings every pane up to date for a frame that's drawn now.
pub fn update(edit panes: List<Pane>, nodes: [Node], jobs: [Job], now: MonotonicTime) {
  situations = List.filled_by(nodes.size, at => situation_of(at, panes, nodes, jobs, now))

  // What each region that has been updated allows its children.
  var inside = List<Access>()
  for at, node in nodes {
    access = if node.parent is some(parent) { inside[parent] } else { :free }
    panes[at].showing = panes[at].next(situations[at], access, now)
    inside.push(access_inside(panes[at], access))
  }
}

fn situation_of(
  at: Int,
  panes: [Pane],
  nodes: [Node],
  jobs: [Job],
  now: MonotonicTime,
) -> Situation {
  node = nodes[at]
  shelters_spinner = any inner in at + 1..node.end {
    panes[inner].has_young_spinner(nodes[inner].timing, now)
  }

  Situation { timing: node.timing, outcome: outcome_of(node.needs, jobs), shelters_spinner }
}

fn access_inside(outer: Pane, access: Access) -> Access {
  match outer.showing {
    :hidden | :placeholder | :spinner(_) | :failure => :covered
    :old_content(_) => :queued
    :content => access
  }
}
