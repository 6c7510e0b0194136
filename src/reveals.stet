// Coordinates the regions of a tree, so that each appears in its turn.

part of steady

// Brings every pane up to date for a frame that's drawn now. It has to stay private, since a
// `proved require` on a pub function has every user's release prove the package's claims again.
fn update_panes(edit panes: List<Pane>, nodes: [Node], jobs: [Job], now: MonotonicTime) {
  spec before = Scene { panes: old panes, nodes, jobs }

  proved require model.is_sound(before)

  claim model.is_frame(before, panes, now)

  situations = situations_of(panes, nodes, jobs, now)
  groups = groups_of(panes, nodes, situations, now)
  prove every at in 0..nodes.size {
    before.panes[at].is_ready(situations[at], now) == before.could_appear(at, now)
  }

  prove every at in 0..nodes.size {
    before.panes[at].is_stalled(situations[at]) == before.is_stalled(at)
  }

  // What each region that has been updated allows its children.
  var inside = List<Access>()

  // Whether each of those regions, or one around it, is ordered after a stalled one in sight.
  var behind_stop = List<Bool>()

  // The latest of them that's still waiting for its result, and the latest that waits stalled.
  var last_waiting = -1, last_stalled = -1
  for at, node in nodes {
    invariant panes.size == nodes.size and inside.size == at

    // The regions from here on are as the frame found them.
    invariant every later in at..nodes.size { panes[later] == before.panes[later] }
    invariant every i in 0..at {
      (inside[i] is not :covered) == rules.shows_children(panes[i])
    }

    invariant every i in 0..at {
      (inside[i] is :free) == (panes[i].showing is :content and rules.has_turn(panes, nodes, i))
    }

    // Only siblings hold a region back. The prover can guess this, but only by a long search.
    invariant every i in 0..at { inside[i] is not :held }

    // No region between `last_waiting` and this one is waiting.
    invariant -1 <= last_waiting < at
    invariant last_waiting == -1 or not rules.is_settled_or_hidden(panes[last_waiting])
    invariant every i in last_waiting + 1..at { rules.is_settled_or_hidden(panes[i]) }

    // The regions so far show what the model says, and have noted the frame.
    invariant every i in 0..at {
      before.notes_frame(panes[i], i) and panes[i].showing == model.due(before, panes, i, now)
    }

    invariant behind_stop.size == at
      and every i in 0..at { behind_stop[i] == before.is_behind_stop(panes, i) }

    // No region between `last_stalled` and this one is stalled and in sight.
    invariant -1 <= last_stalled < at
    invariant last_stalled == -1 or before.shows_stop(panes, last_stalled)
    invariant every i in last_stalled + 1..at { not before.shows_stop(panes, i) }

    var access = Access.free, is_behind_stop = false, is_beside_stop = false
    if node.parent is some(parent) {
      // The regions between a parent and its child are the child's predecessors, and all that's
      // inside them.
      is_behind = last_waiting > parent
      order = nodes[parent].order
      access = access_among(order, inside[parent], is_behind, groups[parent].has_unready)
      is_behind_stop = behind_stop[parent] or (order is :in_order and last_stalled > parent)
      is_beside_stop = order is :together and groups[parent].has_stalled
    }

    prove (access is :free | :held) == rules.has_turn(panes, nodes, at) by {
      lemmas.turn_comes_from_parent(panes, nodes, at)
    }

    // The code and the model agree on whether its result appears.
    prove (access is :free and before.panes[at].is_ready(situations[at], now))
      == (rules.has_turn(panes, nodes, at) and before.group_could_appear(at, now))

    prove is_behind_stop == before.is_behind_stop(panes, at) by {
      lemmas.stop_comes_from_parent(before, panes, at)
    }

    prove is_beside_stop == before.is_beside_stop(at)

    spec earlier = panes
    showing = panes[at].next(situations[at], access, is_behind_stop or is_beside_stop, now)
    panes[at].note_frame(showing, situations[at])
    prove panes[at].showing == model.due(before, earlier, at, now)
    proof lemmas.due_looks_back(before, earlier, panes, at, now)
    inside.push(access_inside(panes[at].showing, access))
    behind_stop.push(is_behind_stop)
    if panes[at].is_waiting() {
      last_waiting = at
      if panes[at].is_stalled(situations[at]) { last_stalled = at }
    }
  }
}

fn situations_of(panes: [Pane], nodes: [Node], jobs: [Job], now: MonotonicTime) -> List<Situation> {
  proved require is_tree(nodes) and panes.size == nodes.size
  proved require every node in nodes {
    every job in node.needs { job < jobs.size }
  }

  claim result.size == nodes.size
  claim every at, node in nodes { result[at].timing == node.timing }
  claim every at in 0..nodes.size {
    result[at].shelters_spinner == rules.shelters(panes, nodes, at, now)
  }

  claim every at, node in nodes {
    (result[at].outcome == :done) == rules.is_done(node.needs, jobs)
      and (result[at].outcome == :failed) == rules.has_failed(node.needs, jobs)
  }

  var situations = List<Situation>()
  for at, node in nodes {
    invariant situations.size == at
    invariant every i in 0..at {
      situations[i].shelters_spinner == rules.shelters(panes, nodes, i, now)
    }

    shelters_spinner = any inner in at + 1..node.end {
      panes[inner].has_young_spinner(nodes[inner].timing, now)
    }

    outcome = outcome_of(node.needs, jobs)
    situations.push(Situation { timing: node.timing, outcome, shelters_spinner })
  }

  situations
}

// How a region's children are doing, which matters if they go together.
data Group { has_unready: Bool = false, has_stalled: Bool = false }

// Says for each region whether it has a child whose result couldn't appear now, or that's
// stalled.
fn groups_of(
  panes: [Pane],
  nodes: [Node],
  situations: [Situation],
  now: MonotonicTime,
) -> List<Group> {
  proved require is_tree(nodes) and panes.size == situations.size == nodes.size

  claim result.size == nodes.size
  claim every parent in 0..nodes.size {
    result[parent].has_unready == any at, node in nodes {
      node.parent == parent and not panes[at].is_ready(situations[at], now)
    }
  }

  claim every parent in 0..nodes.size {
    result[parent].has_stalled == any at, node in nodes {
      node.parent == parent and panes[at].is_stalled(situations[at])
    }
  }

  var groups = List.filled(nodes.size, Group {})
  for at, node in nodes {
    parent = node.parent else continue
    if not panes[at].is_ready(situations[at], now) { groups[parent].has_unready = true }
    if panes[at].is_stalled(situations[at]) { groups[parent].has_stalled = true }
  }

  groups
}

// What a child is allowed, given what its parent allows and how its siblings are doing.
table access_among(order: Order, allowed: Access, is_behind: Bool, is_any_unready: Bool) -> Access {
  :in_order | :free | true | _    => :queued
  :together | :free | _    | true => :held
  _         | _     | _    | _    => allowed
}

// What a region allows its children, given what it shows and what it was allowed itself.
table access_inside(showing: Showing, access: Access) -> Access {
  :content        | :queued => :queued
  :content        | _       => :free
  :old_content(_) | _       => :queued
  _               | _       => :covered
}
