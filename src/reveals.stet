// Coordinates the regions of a tree, so that each appears in its turn.

part of steady

// Brings every pane up to date for a frame that's drawn now. It has to stay private, since a
// `proved require` on a pub function has every user's release prove the package's claims again.
fn update_panes(edit panes: List<Pane>, nodes: [Node], jobs: [Job], now: MonotonicTime) {
  spec before = Scene { panes: old panes, nodes, jobs }

  proved require model.is_sound(before)

  claim model.is_frame(before, panes, now)

  situations = situations_of(panes, nodes, jobs, now)
  groups = group_holdups(panes, nodes, situations, now)
  prove every at in 0..nodes.size {
    before.panes[at].is_ready(situations[at], now) == before.could_appear(at, now)
  }

  prove every at in 0..nodes.size {
    before.panes[at].is_stalled(situations[at]) == before.is_stalled(at)
  }

  // What each region that has been updated allows its children.
  var inside = List<Access>()
  var queue = Queue {}
  for at, node in nodes {
    invariant panes.size == nodes.size and inside.size == at

    // The regions from here on are as the frame found them.
    invariant every later in at..nodes.size { panes[later] == before.panes[later] }
    invariant every i in 0..at { inside[i].is_covered != rules.shows_children(panes[i]) }
    invariant every i in 0..at {
      (inside[i].ahead is :nothing)
        == (panes[i].showing is :content and rules.has_turn(panes, nodes, i))
    }

    invariant every i in 0..at {
      (inside[i].ahead is :stop) == before.is_behind_stop(panes, i)
    }

    // Only siblings hold a region back. The prover can guess this, but only by a long search.
    invariant every i in 0..at { inside[i].beside is :nothing }
    invariant queue.describes(before, panes, at)

    // The regions so far show what the model says, and have noted the frame.
    invariant every i in 0..at {
      before.notes_frame(panes[i], i) and panes[i].showing == model.due(before, panes, i, now)
    }

    access = if node.parent is some(parent) {
      access_among(nodes[parent].order, inside[parent], queue.holdup_since(parent), groups[parent])
    } else {
      Access {}
    }

    prove (access.ahead is :nothing) == rules.has_turn(panes, nodes, at) by {
      lemmas.turn_comes_from_parent(panes, nodes, at)
    }

    // The code and the model agree on whether its result appears.
    prove (access.beside is :nothing and before.panes[at].is_ready(situations[at], now))
      == before.group_could_appear(at, now)

    prove (access.ahead is :stop) == before.is_behind_stop(panes, at) by {
      lemmas.stop_comes_from_parent(before, panes, at)
    }

    prove (access.beside is :stop) == before.is_beside_stop(at)

    spec earlier = panes
    showing = panes[at].next(situations[at], access, now)
    panes[at].note_frame(showing, situations[at])
    prove panes[at].showing == model.due(before, earlier, at, now)
    proof lemmas.due_looks_back(before, earlier, panes, at, now)
    inside.push(access_inside(showing, access.ahead))
    queue.note(at, panes[at].holdup_after(situations[at]))
  }
}

// What a child is allowed, given what its parent allows and how its siblings are doing.
fn access_among(order: Order, allowed: Access, earlier: Holdup, group: Holdup) -> Access {
  match order {
    :any_order => allowed
    :in_order => Access { ..allowed, ahead: worse_of(allowed.ahead, earlier) }
    :together => Access { ..allowed, beside: group }
  }
}

// What a region allows its children, given what it shows and what keeps it from its own turn.
table access_inside(showing: Showing, ahead: Holdup) -> Access {
  :content        | _ => Access { ahead }
  :old_content(_) | _ => Access { ahead: worse_of(ahead, :work) }
  _               | _ => Access { ahead: worse_of(ahead, :work), is_covered: true }
}

// Of the regions that a frame has updated so far, the positions of the last that's waiting and the
// last that's stalled in sight, or -1.
data Queue { last_waiting: Int = -1, last_stalled: Int = -1 }

fn Queue.note(edit self, at: Int, holdup: Holdup) {
  if holdup is not :nothing { @last_waiting = at }
  if holdup is :stop { @last_stalled = at }
}

// What a parent's next child has to wait for, if they're in order. The regions since the parent are
// that child's predecessors, and all that's inside them.
fn Queue.holdup_since(self, parent: Int) -> Holdup {
  if @last_stalled > parent { :stop } else if @last_waiting > parent { :work } else { :nothing }
}

spec fn Queue.describes(self, before: Scene, shown: [Pane], count: Int) -> Bool {
  -1 <= @last_stalled <= @last_waiting < count
    and (@last_waiting == -1 or not rules.is_settled_or_hidden(shown[@last_waiting]))
    and (every at in @last_waiting + 1..count { rules.is_settled_or_hidden(shown[at]) })
    and (@last_stalled == -1 or before.shows_stop(shown, @last_stalled))
    and every at in @last_stalled + 1..count { not before.shows_stop(shown, at) }
}

fn situations_of(panes: [Pane], nodes: [Node], jobs: [Job], now: MonotonicTime) -> List<Situation> {
  proved require is_tree(nodes) and panes.size == nodes.size
  proved require every node in nodes {
    every job in node.needs { job < jobs.size }
  }

  claim result.size == nodes.size
  claim every at, node in nodes { result[at].timing == node.timing }
  claim every at in 0..nodes.size {
    result[at].shelters_spinner == rules.shelters(panes, nodes, at, now)
  }

  claim every at, node in nodes {
    (result[at].outcome == :done) == rules.is_done(node.needs, jobs)
      and (result[at].outcome == :failed) == rules.has_failed(node.needs, jobs)
  }

  var situations = List<Situation>()
  for at, node in nodes {
    invariant situations.size == at
    invariant every i in 0..at {
      situations[i].shelters_spinner == rules.shelters(panes, nodes, i, now)
    }

    shelters_spinner = any inner in at + 1..node.end {
      panes[inner].has_young_spinner(nodes[inner].timing, now)
    }

    outcome = outcome_of(node.needs, jobs)
    situations.push(Situation { timing: node.timing, outcome, shelters_spinner })
  }

  situations
}

// Says for each region what would keep its children back, if they go together.
fn group_holdups(
  panes: [Pane],
  nodes: [Node],
  situations: [Situation],
  now: MonotonicTime,
) -> List<Holdup> {
  proved require is_tree(nodes) and panes.size == situations.size == nodes.size

  claim result.size == nodes.size
  claim every parent in 0..nodes.size {
    (result[parent] is not :nothing) == any at, node in nodes {
      node.parent == parent and not panes[at].is_ready(situations[at], now)
    }
  }

  claim every parent in 0..nodes.size {
    (result[parent] is :stop) == any at, node in nodes {
      node.parent == parent and panes[at].is_stalled(situations[at])
    }
  }

  var groups = List.filled(nodes.size, Holdup.nothing)
  for at, node in nodes {
    parent = node.parent else continue
    groups[parent] = worse_of(groups[parent], panes[at].holdup_beside(situations[at], now))
  }

  groups
}
