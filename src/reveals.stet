// Coordinates the regions of a tree, so that each appears in its turn.

import ./jobs { Job, outcome_of }
import ./layout { Node, Order }
import ./pane { Access, Pane, Showing, Situation }

// Brings every pane up to date for a frame that's drawn now.
pub fn update(edit panes: List<Pane>, nodes: [Node], jobs: [Job], now: MonotonicTime) {
  situations = List.filled_by(nodes.size, at => situation_of(at, panes, nodes, jobs, now))
  has_unready_child = parents_of_unready(panes, nodes, situations, now)

  // What each region that has been updated allows its children.
  var inside = List<Access>()
  var last_waiting = -1
  for at, node in nodes {
    var access = Access.free
    if node.parent is some(parent) {
      // The regions between a parent and its child are the child's predecessors, and all that's
      // inside them.
      is_behind = last_waiting > parent
      access =
        access_among(nodes[parent].order, inside[parent], is_behind, has_unready_child[parent])
    }

    panes[at].showing = panes[at].next(situations[at], access, now)
    inside.push(access_inside(panes[at].showing, access))
    if panes[at].is_waiting() { last_waiting = at }
  }
}

fn situation_of(
  at: Int,
  panes: [Pane],
  nodes: [Node],
  jobs: [Job],
  now: MonotonicTime,
) -> Situation {
  node = nodes[at]
  shelters_spinner = any inner in at + 1..node.end {
    panes[inner].has_young_spinner(nodes[inner].timing, now)
  }

  Situation { timing: node.timing, outcome: outcome_of(node.needs, jobs), shelters_spinner }
}

// Says for each region whether it has a child whose result couldn't appear now.
fn parents_of_unready(
  panes: [Pane],
  nodes: [Node],
  situations: [Situation],
  now: MonotonicTime,
) -> List<Bool> {
  var marks = List.filled(nodes.size, false)
  for at, node in nodes {
    parent = node.parent else continue
    if not panes[at].is_ready(situations[at], now) { marks[parent] = true }
  }

  marks
}

// What a child is allowed, given what its parent allows and how its siblings are doing.
table access_among(order: Order, allowed: Access, is_behind: Bool, is_any_unready: Bool) -> Access {
  :in_order | :free | true | _    => :queued
  :together | :free | _    | true => :held
  _         | _     | _    | _    => allowed
}

// What a region allows its children, given what it shows and what it was allowed itself.
table access_inside(showing: Showing, access: Access) -> Access {
  :content        | :queued => :queued
  :content        | _       => :free
  :old_content(_) | _       => :queued
  _               | _       => :covered
}
