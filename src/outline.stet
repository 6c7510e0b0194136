// Says when a Layout matches the caller's tree. It calls none of the code that it judges.

import ./layout { Layout, Order, Region, Timing, Weight }

// A region, with the timing that applies to it and the number of regions inside it.
pub spec data Entry {
  name: Text,
  needs: List<Text>,
  order: Order,
  timing: Timing,
  inner_count: Int,
}

// Lists a region and all those inside it, in reading order.
pub spec fn entries(region: Region, inherited: Timing) -> [Entry] {
  timing = region.timing else inherited
  inner = region.children.flat_map(child => entries(child, timing))
  [
    Entry {
      name: region.name,
      needs: region.needs,
      order: region.order,
      timing,
      inner_count: inner.size,
    },
  ] + inner
}

// The same for several siblings.
pub spec fn entries_of(regions: [Region], inherited: Timing) -> [Entry] {
  regions.flat_map(region => entries(region, inherited))
}

// The nodes from `top` to the last are those of these entries.
pub spec fn is_laid_out(layout: Layout, top: Int, listed: [Entry]) -> Bool {
  0 <= top
    and layout.nodes.size == top + listed.size
    and every at in top..layout.nodes.size { describes(listed[at - top], layout, at) }
}

pub spec fn describes(entry: Entry, layout: Layout, at: Int) -> Bool {
  node = layout.nodes[at]
  node.name == entry.name
    and node.order == entry.order
    and node.timing == entry.timing
    and node.end == at + 1 + entry.inner_count
    and stand_for(node.needs, entry.needs, layout.job_positions)
}

// The jobs are those with these names, and no others.
pub spec fn stand_for(jobs: [Size], names: [Text], positions: Map<Text, Size>) -> Bool {
  (every name in names { positions.get(name) is some(job) and jobs.has(job) })
    and every job in jobs {
      any name in names { positions.get(name) == job }
    }
}

// No two names share a job.
pub spec fn numbers_jobs(positions: Map<Text, Size>) -> Bool {
  every name, job in positions {
    job < positions.size
      and every other, other_job in positions { other == name or other_job != job }
  }
}

pub spec fn keeps_positions(before: Map<Text, Size>, after: Map<Text, Size>) -> Bool {
  every name, job in before { after.get(name) == job }
}

pub spec fn has_weights(layout: Layout, weights: Map<Text, Weight>) -> Bool {
  every name, job in layout.job_positions { layout.weights.get(job) == (weights.get(name) else 1) }
}
