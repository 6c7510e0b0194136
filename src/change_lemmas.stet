// Facts that the proofs of adding and removing regions rely on.

import ./change_rules { is_among_children, makes_room }
import ./layout { Gap, Node, is_placed, is_tree }
import ./outline

// The gap has the shape of the branch below its root.
pub spec fn has_branch(nodes: [Node], branch: [Node], gap: Gap) -> Bool {
  branch.size == gap.count + 1
    and gap.first + gap.count <= nodes.size
    and every at in gap.first..gap.first + gap.count {
      node = branch[at - gap.first + 1]
      nodes[at].end == gap.first + node.end - 1
        and node.parent is some(outer)
        and nodes[at].parent is some(parent)
        and parent == (if outer == 0 { gap.parent } else { gap.first + outer - 1 })
    }
}

// A region that begins before the gap reaches past it only if it's around the gap's parent.
pub proof fn gap_splits_nothing(nodes: [Node], gap: Gap) {
  require is_tree(nodes), is_among_children(gap, nodes)

  claim gap.parent < gap.first <= nodes[gap.parent].end <= nodes.size
  claim every at in 0..gap.first {
    if at <= gap.parent < nodes[at].end {
      nodes[at].end >= nodes[gap.parent].end
    } else {
      nodes[at].end <= gap.first
    }
  }
}

pub proof fn graft_is_tree(before: [Node], branch: [Node], after: [Node], gap: Gap) {
  require is_tree(before), is_among_children(gap, before), makes_room(before, after, gap)
  require is_tree(branch), has_branch(after, branch, gap)

  claim is_tree(after)

  gap_splits_nothing(before, gap)
  end = gap.first + gap.count
  prove every at in 0..gap.first { is_placed(after, at) }
  prove every at in gap.first..end { is_placed(after, at) }
  prove every at in end..after.size { is_placed(after, at) }
}

// The same jobs, at the positions that they've been given.
pub spec fn renumbers(before: [Size], after: [Size], positions: [Size]) -> Bool {
  after.size == before.size and every at, job in before { positions.get(job) == after[at] }
}

pub proof fn same_names(
  before: [Size],
  after: [Size],
  names: [Text],
  in_branch: Map<Text, Size>,
  in_screen: Map<Text, Size>,
  positions: [Size],
) {
  require outline.stand_for(before, names, in_branch), renumbers(before, after, positions)
  require every name, job in in_branch {
    job < positions.size and in_screen.get(name) == positions[job]
  }

  claim outline.stand_for(after, names, in_screen)
}
