// Coordinates the regions of a tree, so that each appears in its turn.

import ./jobs { Job, outcome_of }
import ./layout { Node, Order, is_tree }
import ./pane { Access, Pane, Showing, Situation }
import ./rules

// Brings every pane up to date for a frame that's drawn now.
pub fn update(edit panes: List<Pane>, nodes: [Node], jobs: [Job], now: MonotonicTime) {
  proved require is_tree(nodes) and panes.size == nodes.size
  proved require every at in 0..nodes.size { rules.is_nested(panes, nodes, at) }
  proved require every node in nodes {
    every job in node.needs { job < jobs.size }
  }

  proved require every at, node in nodes { rules.matches_work(panes[at], node.needs, jobs) }

  claim panes.size == nodes.size
  claim every at in 0..nodes.size { rules.is_nested(panes, nodes, at) }
  claim every at, node in nodes {
    rules.spinner_stays((old panes)[at], panes[at], node.timing, now)
  }

  claim every at, node in nodes {
    rules.spinner_waits((old panes)[at], panes[at], node.timing, now)
  }

  claim every at in 0..nodes.size {
    if rules.appears((old panes)[at], panes[at]) { rules.had_its_turn(panes, nodes, at) }
  }

  claim every at, pane in panes { pane.busy_since == (old panes)[at].busy_since }
  claim every at, node in nodes { rules.matches_work(panes[at], node.needs, jobs) }

  spec before = panes
  situations = situations_of(panes, nodes, jobs, now)
  has_unready_child = parents_of_unready(panes, nodes, situations, now)

  // What each region that has been updated allows its children.
  var inside = List<Access>()

  // The latest of those regions that's still waiting for its result.
  var last_waiting = -1
  for at, node in nodes {
    invariant panes.size == nodes.size and inside.size == at
    invariant every later in at..nodes.size { panes[later] == before[later] }
    invariant every i in 0..at {
      (inside[i] is not :covered) == rules.shows_children(panes[i])
    }

    // A young spinner is safe because no region around it stops showing its children.
    invariant every i in 0..at {
      if situations[i].shelters_spinner and rules.shows_children(before[i]) {
        rules.shows_children(panes[i])
      }
    }

    invariant every i in 0..at {
      if inside[i] is :free { panes[i].showing is :content }
    }

    invariant every i in 0..at {
      if not rules.is_settled_or_hidden(panes[i]) { i <= last_waiting }
    }

    // A region has appeared only if its parent allowed that, and its siblings didn't hold it back.
    invariant every i in 0..at {
      if nodes[i].parent is some(parent) and rules.appears(before[i], panes[i]) {
        inside[parent] is :free
          and (if nodes[parent].order is :together { not has_unready_child[parent] })
          and if nodes[parent].order is :in_order {
            every other in parent + 1..i { rules.is_settled_or_hidden(panes[other]) }
          }
      }
    }

    // If nothing holds a group back, all of it appears.
    invariant every i in 0..at {
      if nodes[i].parent is some(parent) and nodes[parent].order is :together {
        if inside[parent] is :free and not has_unready_child[parent] {
          rules.shows_result(panes[i])
        }
      }
    }

    var access = Access.free
    if node.parent is some(parent) {
      // The regions between a parent and its child are the child's predecessors, and all that's
      // inside them.
      is_behind = last_waiting > parent
      access =
        access_among(nodes[parent].order, inside[parent], is_behind, has_unready_child[parent])
    }

    panes[at].showing = panes[at].next(situations[at], access, now)
    inside.push(access_inside(panes[at].showing, access))
    if panes[at].is_waiting() { last_waiting = at }
  }
}

fn situations_of(panes: [Pane], nodes: [Node], jobs: [Job], now: MonotonicTime) -> List<Situation> {
  proved require is_tree(nodes) and panes.size == nodes.size
  proved require every node in nodes {
    every job in node.needs { job < jobs.size }
  }

  claim result.size == nodes.size
  claim every at, node in nodes { result[at].timing == node.timing }
  claim every at in 0..nodes.size {
    result[at].shelters_spinner == shelters(panes, nodes, at, now)
  }

  claim every at, node in nodes {
    (if result[at].outcome == :done { rules.is_done(node.needs, jobs) })
      and if result[at].outcome == :failed { rules.has_failed(node.needs, jobs) }
  }

  var situations = List<Situation>()
  for at, node in nodes {
    invariant situations.size == at
    invariant every i in 0..at {
      situations[i].shelters_spinner == shelters(panes, nodes, i, now)
    }

    shelters_spinner = any inner in at + 1..node.end {
      panes[inner].has_young_spinner(nodes[inner].timing, now)
    }

    outcome = outcome_of(node.needs, jobs)
    situations.push(Situation { timing: node.timing, outcome, shelters_spinner })
  }

  situations
}

spec fn shelters(panes: [Pane], nodes: [Node], at: Int, now: MonotonicTime) -> Bool {
  any inner in at + 1..nodes[at].end {
    rules.must_keep_spinning(panes[inner], nodes[inner].timing, now)
  }
}

// Says for each region whether it has a child whose result couldn't appear now.
fn parents_of_unready(
  panes: [Pane],
  nodes: [Node],
  situations: [Situation],
  now: MonotonicTime,
) -> List<Bool> {
  proved require is_tree(nodes) and panes.size == situations.size == nodes.size

  claim result.size == nodes.size
  claim every at, node in nodes {
    if node.parent is some(parent) { result[parent] or panes[at].is_ready(situations[at], now) }
  }

  var marks = List.filled(nodes.size, false)
  for at, node in nodes {
    parent = node.parent else continue
    if not panes[at].is_ready(situations[at], now) { marks[parent] = true }
  }

  marks
}

// What a child is allowed, given what its parent allows and how its siblings are doing.
table access_among(order: Order, allowed: Access, is_behind: Bool, is_any_unready: Bool) -> Access {
  :in_order | :free | true | _    => :queued
  :together | :free | _    | true => :held
  _         | _     | _    | _    => allowed
}

// What a region allows its children, given what it shows and what it was allowed itself.
table access_inside(showing: Showing, access: Access) -> Access {
  :content        | :queued => :queued
  :content        | _       => :free
  :old_content(_) | _       => :queued
  _               | _       => :covered
}
