// Coordinates the regions of a tree, so that each appears in its turn.

part of steady

// Brings every pane up to date for a frame that's drawn now. It has to stay private, since a
// `proved require` on a pub function has every user's release prove the package's claims again.
fn update_panes(edit panes: List<Pane>, nodes: [Node], jobs: [Job], now: MonotonicTime) {
  spec before = Scene { panes: old panes, nodes, jobs }

  proved require model.is_sound(before)

  claim model.is_frame(before, panes, now)

  situations = situations_of(panes, nodes, jobs, now)
  prove every at in 0..nodes.size { situations[at].is_ready() == before.could_appear(at, now) }

  prove every at in 0..nodes.size {
    before.panes[at].is_stalled(situations[at]) == before.is_stalled(at)
  }

  // What each region that has been updated allows its children.
  var inside = List<Access>()
  var queue = Queue {}
  for at, node in nodes {
    invariant panes.size == nodes.size and inside.size == at

    // The regions from here on are as the frame found them.
    invariant every later in at..nodes.size { panes[later] == before.panes[later] }
    invariant every i in 0..at { inside[i].is_covered != rules.shows_children(panes[i]) }
    invariant every i in 0..at {
      (inside[i].ahead is :nothing)
        == (panes[i].showing is :content and rules.has_turn(panes, nodes, i))
    }

    invariant every i in 0..at {
      (inside[i].ahead is :stop) == before.is_behind_stop(panes, i)
    }

    // Only siblings hold a region back. The prover can guess this, but only by a long search.
    invariant every i in 0..at { inside[i].beside is :nothing }
    invariant queue.describes(before, panes, at)

    // The regions so far show what the model says, and have noted the frame.
    invariant every i in 0..at {
      before.notes_frame(panes[i], i) and panes[i].showing == model.due(before, panes, i, now)
    }

    access = if node.parent is some(parent) {
      group = situations[parent].among_children
      access_among(nodes[parent].order, inside[parent], queue.holdup_since(parent), group)
    } else {
      Access {}
    }

    prove (access.ahead is :nothing) == rules.has_turn(panes, nodes, at) by {
      lemmas.turn_comes_from_parent(panes, nodes, at)
    }

    // The code and the model agree on whether its result appears.
    prove (access.beside is :nothing and situations[at].is_ready())
      == before.group_could_appear(at, now)

    prove (access.ahead is :stop) == before.is_behind_stop(panes, at) by {
      lemmas.stop_comes_from_parent(before, panes, at)
    }

    prove (access.beside is :stop) == before.is_beside_stop(at)

    spec earlier = panes
    showing = panes[at].next(situations[at], access, node.timing, now)
    panes[at].note_frame(showing, situations[at])
    prove panes[at].showing == model.due(before, earlier, at, now)
    proof lemmas.due_looks_back(before, earlier, panes, at, now)
    inside.push(access_inside(showing, access.ahead))
    queue.note(at, panes[at].holdup_after(situations[at]))
  }
}

// What a child is allowed, given what its parent allows and how its siblings are doing.
fn access_among(order: Order, allowed: Access, earlier: Holdup, group: Holdup) -> Access {
  match order {
    :any_order => allowed
    :in_order => Access { ..allowed, ahead: worse_of(allowed.ahead, earlier) }
    :together => Access { ..allowed, beside: group }
  }
}

// What a region allows its children, given what it shows and what keeps it from its own turn.
table access_inside(showing: Showing, ahead: Holdup) -> Access {
  :content        | _ => Access { ahead }
  :old_content(_) | _ => Access { ahead: worse_of(ahead, :work) }
  _               | _ => Access { ahead: worse_of(ahead, :work), is_covered: true }
}

// Of the regions that a frame has updated so far, the positions of the last that's waiting and the
// last that's stalled in sight, or -1.
data Queue { last_waiting: Int = -1, last_stalled: Int = -1 }

fn Queue.note(edit self, at: Int, holdup: Holdup) {
  if holdup is not :nothing { @last_waiting = at }
  if holdup is :stop { @last_stalled = at }
}

// What a parent's next child has to wait for, if they're in order. The regions since the parent are
// that child's predecessors, and all that's inside them.
fn Queue.holdup_since(self, parent: Int) -> Holdup {
  if @last_stalled > parent { :stop } else if @last_waiting > parent { :work } else { :nothing }
}

spec fn Queue.describes(self, before: Scene, shown: [Pane], count: Int) -> Bool {
  -1 <= @last_stalled <= @last_waiting < count
    and (@last_waiting == -1 or not rules.is_settled_or_hidden(shown[@last_waiting]))
    and (every at in @last_waiting + 1..count { rules.is_settled_or_hidden(shown[at]) })
    and (@last_stalled == -1 or before.shows_stop(shown, @last_stalled))
    and every at in @last_stalled + 1..count { not before.shows_stop(shown, at) }
}

fn situations_of(panes: [Pane], nodes: [Node], jobs: [Job], now: MonotonicTime) -> List<Situation> {
  proved require is_tree(nodes) and panes.size == nodes.size
  proved require every node in nodes {
    every job in node.needs { job < jobs.size }
  }

  claim result.size == nodes.size
  claim every at, node in nodes {
    result[at].has_young_spinner == rules.must_keep_spinning(panes[at], node.timing, now)
  }

  claim every at in 0..nodes.size {
    result[at].shelters_spinner == rules.shelters(panes, nodes, at, now)
  }

  claim every at, node in nodes {
    (result[at].outcome == :done) == rules.is_done(node.needs, jobs)
      and (result[at].outcome == :failed) == rules.has_failed(node.needs, jobs)
  }

  claim every parent in 0..nodes.size { sums_up_children(parent, result, panes, nodes) }

  var situations = List<Situation>()
  for at, node in nodes {
    invariant situations.size == at

    // The prover can guess this, but only by a long search.
    invariant every i in 0..at {
      situations[i].shelters_spinner == rules.shelters(panes, nodes, i, now)
    }

    invariant every i in 0..at { sums_up_children(i, situations, panes, nodes) }

    shelters_spinner = any inner in at + 1..node.end {
      panes[inner].has_young_spinner(nodes[inner].timing, now)
    }

    outcome = outcome_of(node.needs, jobs)
    has_young_spinner = panes[at].has_young_spinner(node.timing, now)
    own = Situation { outcome, has_young_spinner, shelters_spinner }
    situations.push(own)

    // A pass of its own for this would make a large frame about a tenth slower.
    edit outer = situations[node.parent else continue]
    outer.among_children = worse_of(outer.among_children, panes[at].holdup_beside(own))
  }

  situations
}

// A region's situation has the worst holdup among those of its children that are listed.
spec fn sums_up_children(parent: Int, listed: [Situation], panes: [Pane], nodes: [Node]) -> Bool {
  holdup = listed[parent].among_children
  (holdup is not :nothing)
      == (any at, own in listed { nodes[at].parent == parent and not own.is_ready() })
    and (holdup is :stop)
      == any at, own in listed { nodes[at].parent == parent and panes[at].is_stalled(own) }
}
