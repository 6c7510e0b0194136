// Facts that the proofs of adding and removing regions rely on.

import ./change_rules { is_among_children, is_removed, is_same_region, makes_room }
import ./layout { Gap, Node, is_tree }
import ./load_rules
import ./outline
import ./selection { Selection }

// The gap has the shape of the branch below its root.
pub spec fn has_branch(nodes: [Node], branch: [Node], gap: Gap) -> Bool {
  branch.size == gap.count + 1
    and gap.first + gap.count <= nodes.size
    and every at in gap.first..gap.first + gap.count {
      node = branch[at - gap.first + 1]
      nodes[at].end == gap.first + node.end - 1
        and node.parent is some(outer)
        and nodes[at].parent is some(parent)
        and parent == (if outer == 0 { gap.parent } else { gap.first + outer - 1 })
    }
}

// A region that begins before the gap reaches past it only if it's around the gap's parent.
pub proof fn gap_splits_nothing(nodes: [Node], gap: Gap) {
  require is_tree(nodes), is_among_children(gap, nodes)

  claim gap.parent < gap.first <= nodes[gap.parent].end <= nodes.size
  claim every at in 0..gap.first {
    if at <= gap.parent < nodes[at].end {
      nodes[at].end >= nodes[gap.parent].end
    } else {
      nodes[at].end <= gap.first
    }
  }
}

pub proof fn graft_is_tree(before: [Node], branch: [Node], after: [Node], gap: Gap) {
  require is_tree(before), is_among_children(gap, before), makes_room(before, after, gap)
  require is_tree(branch), has_branch(after, branch, gap)

  claim is_tree(after)

  // No region ends up with only part of the gap inside it.
  gap_splits_nothing(before, gap)
}

// A region that isn't around the gap needs no more jobs inside it than it did.
pub proof fn others_need_no_more(before: [Node], after: [Node], gap: Gap, at: Int) {
  require is_tree(before), is_among_children(gap, before), makes_room(before, after, gap)
  require 0 <= at < gap.first or gap.first + gap.count <= at < after.size
  require not at <= gap.parent < after[at].end

  spec was = if at < gap.first { at } else { at - gap.count }

  claim every job: Size {
    if load_rules.is_needed(job, after[at..after[at].end]) {
      load_rules.is_needed(job, before[was..before[was].end])
    }
  }

  // It lies wholly on one side of the gap.
  gap_splits_nothing(before, gap)
}

// The same jobs, at the positions that they've been given.
pub spec fn renumbers(before: [Size], after: [Size], positions: [Size]) -> Bool {
  after.size == before.size and every at, job in before { positions.get(job) == after[at] }
}

pub proof fn same_names(
  before: [Size],
  after: [Size],
  names: [Text],
  in_branch: Map<Text, Size>,
  in_screen: Map<Text, Size>,
  positions: [Size],
) {
  require outline.stand_for(before, names, in_branch), renumbers(before, after, positions)
  require every name, job in in_branch {
    job < positions.size and in_screen.get(name) == positions[job]
  }

  claim outline.stand_for(after, names, in_screen)
}

pub proof fn removal_comes_from_parent(nodes: [Node], names: [Text], at: Int) {
  require is_tree(nodes), 0 <= at < nodes.size

  claim is_removed(nodes, names, at)
    == (names.has(nodes[at].name)
      or (nodes[at].parent is some(parent) and is_removed(nodes, names, parent)))
}

// No region is kept without its parent.
pub spec fn keeps_parents(nodes: [Node], is_kept: [Bool]) -> Bool {
  is_kept.size == nodes.size and every at, node in nodes {
    if is_kept[at] and node.parent is some(parent) { is_kept.get(parent) == true }
  }
}

// The nodes are those that were selected, with their relatives' new positions.
pub spec fn is_pruned(before: [Node], after: [Node], kept: Selection) -> Bool {
  after.size == kept.sources.size and every at, node in after {
    before.get(kept.sources[at]) is some(was)
      and is_same_region(was, node)
      and kept.ranks.get(was.end) == node.end
      and if was.parent is some(outer) {
        node.parent is some(parent)
          and kept.ranks.get(outer) == parent
          and kept.sources.get(parent) == outer
      } else {
        node.parent is none
      }
  }
}

pub proof fn pruning_leaves_a_tree(
  before: [Node],
  after: [Node],
  kept: Selection,
  is_kept: [Bool],
) {
  require is_tree(before), is_kept.size == before.size, kept.selects(is_kept)
  require is_pruned(before, after, kept)

  claim is_tree(after)

  prove every at, node in after {
    every other, inner in after {
      if before[kept.sources[other]].end <= before[kept.sources[at]].end { inner.end <= node.end }
    }
  } by {
    if inner.end > node.end {
      prove kept.sources[node.end] < before[kept.sources[other]].end
    }
  }
}

// What's inside a region after a removal was inside it before.
pub proof fn needs_only_shrink(
  before: [Node],
  after: [Node],
  kept: Selection,
  is_kept: [Bool],
  at: Int,
) {
  require is_tree(before), is_kept.size == before.size, kept.selects(is_kept)
  require is_tree(after), is_pruned(before, after, kept), 0 <= at < after.size

  spec was = kept.sources[at]

  claim every job: Size {
    if load_rules.is_needed(job, after[at..after[at].end]) {
      load_rules.is_needed(job, before[was..before[was].end])
    }
  }
}
