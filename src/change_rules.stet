// The rules about adding and removing regions. They call none of the code that they
// judge. `before` and `after` are on either side of one call.

import ./jobs { Job }
import ./layout { Gap, Layout, Node, Timing, Weight }
import ./load_rules
import ./outline { Entry }
import ./pane { Pane }
import ./progress { Meter }
import ./rules

// The timing that the region with this name hands down.
pub spec fn timing_of(name: Str, layout: Layout) -> Timing {
  layout.nodes.get(layout.region_positions.get(name) else 0)?.timing else Timing {}
}

// Where these entries should go. If a name is unknown, the add is refused and this doesn't matter.
pub spec fn gap_for(parent: Str, before: Str?, listed: [Entry], layout: Layout) -> Gap {
  outer = layout.region_positions.get(parent) else 0
  first = if before is some(name) {
    layout.region_positions.get(name)
  } else {
    layout.nodes.get(outer)?.end
  }

  Gap { parent: outer, first: first else 0, count: Size(min(listed.size, Size.max_items())) }
}

// The gap opens just before one of its parent's children, or after the last.
pub spec fn is_among_children(gap: Gap, nodes: [Node]) -> Bool {
  gap.parent < nodes.size
    and (gap.first == nodes[gap.parent].end
      or (gap.first < nodes.size and nodes[gap.first].parent == gap.parent))
}

// The items on either side of the gap are as they were.
pub spec fn surrounds<T: Exact>(before: [T], after: [T], gap: Gap) -> Bool {
  gap.first <= before.size
    and after.size == before.size + gap.count
    and (every at in 0..gap.first { identical(after[at], before[at]) })
    and every at in gap.first + gap.count..after.size {
      identical(after[at], before[at - gap.count])
    }
}

pub spec fn is_same_region(before: Node, after: Node) -> Bool {
  after.name == before.name
    and after.needs == before.needs
    and after.order == before.order
    and after.timing == before.timing
}

// The regions keep their parents and their order, and only those around the gap grow.
pub spec fn makes_room(before: [Node], after: [Node], gap: Gap) -> Bool {
  gap.parent < gap.first <= before.size
    and after.size == before.size + gap.count
    and (every at in 0..gap.first {
      is_same_region(before[at], after[at])
        and after[at].parent == before[at].parent
        and after[at].end
          == before[at].end + (if at <= gap.parent < before[at].end { gap.count } else { 0 })
    })
    and every at in gap.first + gap.count..after.size {
      was = before[at - gap.count]
      is_same_region(was, after[at])
        and after[at].end == was.end + gap.count
        and if was.parent is some(parent) and parent >= gap.first {
          after[at].parent is some(moved) and moved == parent + gap.count
        } else {
          after[at].parent == was.parent
        }
    }
}

// The gap holds these entries.
pub spec fn fills(layout: Layout, gap: Gap, listed: [Entry]) -> Bool {
  listed.size == gap.count
    and gap.first + gap.count <= layout.nodes.size
    and every at in gap.first..gap.first + gap.count {
      outline.describes(listed[at - gap.first], layout, at)
    }
}

// Each region in the gap is a child of the gap's parent, or of another in the gap.
pub spec fn hangs_from_parent(nodes: [Node], gap: Gap) -> Bool {
  gap.first + gap.count <= nodes.size and every at in gap.first..gap.first + gap.count {
    at < nodes[at].end <= gap.first + gap.count
      and nodes[at].parent is some(parent)
      and (parent == gap.parent or gap.first <= parent < at)
  }
}

// The jobs that the screen had keep their positions and weights. A new one has the weight that was
// given, and a position that no job had.
pub spec fn keeps_jobs(before: Layout, after: Layout, weights: Map<Text, Weight>) -> Bool {
  outline.keeps_positions(before.job_positions, after.job_positions)
    and before.weights.size <= after.weights.size
    and (every job in 0..before.weights.size {
      before.vacant.has(job) or after.weights[job] == before.weights[job]
    })
    and every name, job in after.job_positions {
      before.job_positions.has(name)
        or ((job >= before.weights.size or before.vacant.has(job))
          and after.weights.get(job) == (weights.get(name) else 1))
    }
}

// An added region has nothing on screen yet, isn't stopped, and has used none of its delay.
pub spec fn is_new_pane(pane: Pane, now: MonotonicTime) -> Bool {
  pane.showing is :hidden | :placeholder
    and not pane.is_stopped
    and not pane.was_seen_stopped
    and pane.added_at == now
    and pane.work.counted_to == now
    and pane.work.total == 0s
    and if rules.is_running(pane.work) { rules.ticks_from(pane.work) == now }
}

// The added regions' jobs that aren't done join the load that's under way, or else a new one
// begins.
pub spec fn takes_in(
  before: Meter,
  after: Meter,
  added: [Node],
  regions: [Node],
  jobs: [Job],
) -> Bool {
  if before.is_loading {
    after.is_loading and after.percent == before.percent and every job: Size {
      after.members.has(job)
        == (before.members.has(job)
          or (load_rules.is_needed(job, added) and load_rules.is_outstanding(job, jobs)))
    }
  } else {
    load_rules.is_new_load(after, regions, jobs)
  }
}

// Each added region's load begins, those around the gap take them in, and no other changes.
pub spec fn adds_loads(
  before: [Meter],
  after: [Meter],
  nodes: [Node],
  jobs: [Job],
  gap: Gap,
) -> Bool {
  end = gap.first + gap.count
  gap.first <= before.size
    and after.size == nodes.size == before.size + gap.count
    and (every at in 0..gap.first {
      if at <= gap.parent < nodes[at].end {
        takes_in(before[at], after[at], nodes[gap.first..end], nodes[at..nodes[at].end], jobs)
      } else {
        identical(after[at], before[at])
      }
    })
    and (every at in gap.first..end {
      load_rules.is_new_load(after[at], nodes[at..nodes[at].end], jobs)
    })
    and every at in end..after.size { identical(after[at], before[at - gap.count]) }
}

// It's named, or a region around it is.
pub spec fn is_removed(nodes: [Node], names: [Text], at: Int) -> Bool {
  any outer in 0..=at { at < nodes[outer].end and names.has(nodes[outer].name) }
}

pub spec fn parent_name(nodes: [Node], at: Int) -> Text? { nodes.get(try nodes[at].parent)?.name }

// Each region that's left is as it was, under the same parent, and they're in the same order.
pub spec fn keeps_places(before: Layout, after: [Node]) -> Bool {
  every at, node in after {
    before.region_positions.get(node.name) is some(was)
      and was < before.nodes.size
      and is_same_region(before.nodes[was], node)
      and parent_name(after, at) == parent_name(before.nodes, was)
      and every earlier in 0..at {
        before.region_positions.get(after[earlier].name) is some(other) and other < was
      }
  }
}

// A removal leaves a load where it stood, with just those of its jobs that these regions need.
pub spec fn lets_go(before: Meter, after: Meter, regions: [Node]) -> Bool {
  after.is_loading == before.is_loading and after.percent == before.percent and every job: Size {
    after.members.has(job) == (before.members.has(job) and load_rules.is_needed(job, regions))
  }
}

// A job that's still needed is as it was. Any other loses its name, and isn't running.
pub spec fn forgets_unneeded(before: Layout, after: Layout, old_jobs: [Job], jobs: [Job]) -> Bool {
  after.weights == before.weights
    and jobs.size == old_jobs.size
    and outline.keeps_positions(after.job_positions, before.job_positions)
    and every name, job in before.job_positions {
      job < jobs.size
        and if load_rules.is_needed(job, after.nodes) {
          after.job_positions.has(name) and jobs[job] == old_jobs[job]
        } else {
          not after.job_positions.has(name) and jobs[job] is :unstarted
        }
    }
}

// The names are those of the forgotten jobs that were running, in order.
pub spec fn lists_forgotten_running(
  names: [Text],
  before: Layout,
  after: Layout,
  old_jobs: [Job],
) -> Bool {
  names.is_sorted() and every name: Text {
    names.has(name)
      == (before.job_positions.get(name) is some(job)
        and old_jobs.get(job) is some(:running(_, _))
        and not after.job_positions.has(name))
  }
}
