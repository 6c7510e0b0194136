// Says what it is for a Layout to match the caller's tree. It calls none of the code that it
// judges.

import ./layout { Layout, Order, Region, Timing }

// A region, with the timing that applies to it and the number of regions inside it.
pub spec data Entry {
  name: Text,
  needs: List<Text>,
  order: Order,
  timing: Timing,
  inner_count: Int,
}

// Lists a region and all those inside it, in reading order.
pub spec fn entries(region: Region, inherited: Timing) -> [Entry] {
  timing = region.timing else inherited
  inner = region.children.flat_map(child => entries(child, timing))
  [
    Entry {
      name: region.name,
      needs: region.needs,
      order: region.order,
      timing,
      inner_count: inner.size,
    },
  ] + inner
}

// The nodes from `top` to the last are those of these entries.
pub spec fn is_laid_out(layout: Layout, top: Int, listed: [Entry]) -> Bool {
  0 <= top
    and layout.nodes.size == top + listed.size
    and every at in top..layout.nodes.size { describes(listed[at - top], layout, at) }
}

pub spec fn describes(entry: Entry, layout: Layout, at: Int) -> Bool {
  node = layout.nodes[at]
  node.name == entry.name
    and node.order == entry.order
    and node.timing == entry.timing
    and node.end == at + 1 + entry.inner_count
}
