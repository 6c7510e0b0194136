// The caller's description of a screen, and the flat form that the rest of the package works on.

import ./load_rules
import ./outline

pub type Wait = Duration where it >= 0s

pub data Timing {
  // How long a region's jobs may run, in all, before it gets a spinner.
  delay: Wait = 200ms,
  // How long a spinner stays, counted from the first frame that has it.
  min_spinner: Wait = 500ms,
  // How long the last result stays once a reload has begun. No spinner comes until it has gone.
  keep_old: Wait = 300ms,
}

// How a region's children appear.
pub type Order =
  // Each appears as soon as it can.
  | any_order
  // None appears until they all can.
  | together
  // Each waits for those before it, and for all that's inside them.
  | in_order

pub data Region {
  name: Text,
  // The names of the jobs that have to finish before it has a result. Regions may share a job.
  needs: List<Text> = [],
  children: List<Region> = [],
  order: Order = :any_order,
  // If this is none, the region has its parent's timing.
  timing: Timing? = none,
}

// How much a job counts toward progress, next to the others.
pub type Weight = Int where it >= 0

pub type LayoutError = duplicate_region(Text) | unused_weight(Text)

LayoutError is Shown {
  fn text(self) -> Text {
    match self {
      :duplicate_region(name) => "two regions are named {name}"
      :unused_weight(name) => "the job {name} has a weight, but no region needs it"
    }
  }
}

// A region, with its jobs and its relatives given by their positions in a Layout.
pub data Node {
  name: Text,
  needs: List<Size>,
  order: Order,
  timing: Timing,
  parent: Size?,
  // The position just past the last region inside this one.
  end: Size,
}

// The nodes are in reading order: each is followed at once by all those inside it.
pub data Layout {
  nodes: List<Node> = [],
  region_positions: Map<Text, Size> = Map(),
  job_positions: Map<Text, Size> = Map(),
  // For each job, the regions that need it.
  needed_by: List<List<Size>> = [],
  weights: List<Weight> = [],
  // The positions of forgotten jobs, for new ones to take. A job never moves, since the caller's
  // runs hold its position.
  vacant: List<Size> = [],
}

// The positions that added regions take: `count` of them from `first` on, inside `parent`.
pub data Gap { parent: Size, first: Size, count: Size }

pub fn Layout.new(root: Region, weights: Map<Text, Weight> = Map()) -> Layout fails LayoutError {
  claim if succeeds {
    is_tree(result.nodes) and lists_needs(result.needed_by, result.nodes)
  }

  claim if succeeds {
    outline.is_laid_out(result, 0, outline.entries(root, Timing {}))
  }

  claim if succeeds {
    outline.numbers_jobs(result.job_positions) and outline.has_weights(result, weights)
  }

  claim if succeeds {
    lists_names(result.region_positions, result.nodes)
      and tracks_jobs(result)
      and result.vacant.is_empty()
  }

  var layout = Layout {}
  layout.add(root, none, Timing {})
  layout.needed_by = List.filled(layout.job_positions.size, List<Size>())
  list_needs(edit layout.needed_by, layout.nodes)
  layout.weights = List.filled(layout.needed_by.size, Weight(1))
  for name, weight in weights {
    invariant every each, job in layout.job_positions {
      layout.weights.get(job) == if _rest.has(each) { 1 } else { weights.get(each) else 1 }
    }

    job = layout.job_positions.get(name) else fail :unused_weight(name)
    layout.weights[job] = weight
  }

  layout
}

// Replaces the nodes, and lists them again by name and by job.
pub fn Layout.set_nodes(edit self, take nodes: List<Node>) {
  claim @nodes == old nodes and @needed_by.size == old @needed_by.size
  claim identical(@job_positions, old @job_positions)
    and @weights == old @weights
    and @vacant == old @vacant
  claim if lists_needs(old @needed_by, old @nodes) { lists_needs(@needed_by, @nodes) }
  claim if has_distinct_names(@nodes) { lists_names(@region_positions, @nodes) }

  unlist_needs(edit @needed_by, @nodes)
  list_needs(edit @needed_by, nodes)
  @region_positions = regions_by_name(nodes)
  @nodes = nodes
}

fn regions_by_name(nodes: [Node]) -> Map<Text, Size> {
  claim if has_distinct_names(nodes) { lists_names(result, nodes) }

  var positions = Map<Text, Size>()
  for at, node in nodes { positions[node.name] = at }

  positions
}

fn Layout.add(edit self, region: Region, parent: Size?, inherited: Timing) fails LayoutError {
  proved require outline.numbers_jobs(@job_positions)

  proved require lists_names(@region_positions, @nodes)

  claim if succeeds { lists_names(@region_positions, @nodes) }
  claim outline.numbers_jobs(@job_positions)
  claim outline.keeps_positions(old @job_positions, @job_positions)
  claim if succeeds { has_subtree(@nodes, old @nodes.size, parent) }
  claim if succeeds {
    every at in 0..old @nodes.size { @nodes[at] == (old @nodes)[at] }
  }

  claim if succeeds {
    outline.is_laid_out(self, old @nodes.size, outline.entries(region, inherited))
  }

  if @region_positions.has(region.name) { fail :duplicate_region(region.name) }

  at = @nodes.size
  timing = region.timing else inherited
  needs = @jobs_named(region.needs)
  @region_positions[region.name] = at
  @nodes.push(Node { name: region.name, needs, order: region.order, timing, parent, end: at })
  for added, child in region.children {
    invariant outline.is_laid_out(
      self,
      at + 1,
      region.children[..added].flat_map(each => outline.entries(each, timing)),
    )

    @add(child, at, timing)
  }

  @nodes[at].end = @nodes.size
}

fn Layout.jobs_named(edit self, names: [Text]) -> List<Size> {
  proved require outline.numbers_jobs(@job_positions)

  claim outline.numbers_jobs(@job_positions)
  claim outline.keeps_positions(old @job_positions, @job_positions)
  claim outline.stand_for(result, names, @job_positions)

  distinct = Set.of(names)
  jobs = distinct.map(name => @job_position(name))

  // This takes a long search unless it's stated.
  prove jobs.size == distinct.size
    and every at, name in distinct.keys() { @job_positions.get(name) == jobs[at] }
  jobs
}

// Returns a job's position, which is the next one if the job is new.
fn Layout.job_position(edit self, name: Str) -> Size {
  next = @job_positions.size
  @job_positions.get_or_insert(name, next)
}

fn list_needs(edit needed_by: List<List<Size>>, nodes: [Node]) {
  claim needed_by.size == old needed_by.size
  claim if every regions in old needed_by { regions.is_empty() } { lists_needs(needed_by, nodes) }

  for at, node in nodes {
    for needed in node.needs { needed_by[needed].push(at) }
  }
}

// This goes by the nodes, so that it takes no time over the vacant positions.
fn unlist_needs(edit needed_by: List<List<Size>>, nodes: [Node]) {
  claim needed_by.size == old needed_by.size
  claim if lists_needs(old needed_by, nodes) {
    every regions in needed_by { regions.is_empty() }
  }

  for at, node in nodes {
    invariant every job, regions in needed_by {
      regions.is_empty()
        or (regions == (old needed_by)[job] and every i in 0..at { not nodes[i].needs.has(job) })
    }

    for needed in node.needs { needed_by[needed] = [] }
  }
}

// Returns the jobs that these regions need and that pass a test.
pub fn jobs_where(regions: [Node], is_wanted: pure fn(Size) -> Bool) -> Set<Size> {
  claim every job: Size {
    result.has(job) == (load_rules.is_needed(job, regions) and is_wanted(job))
  }

  var found = Set<Size>()
  for region in regions {
    spec earlier = found
    for seen, job in region.needs {
      invariant every other: Size {
        found.has(other)
          == (earlier.has(other) or (region.needs[..seen].has(other) and is_wanted(other)))
      }

      if is_wanted(job) { found.add(job) }
    }
  }

  found
}

// What's always true of a screen's layout.
pub spec fn is_sound(layout: Layout) -> Bool {
  is_tree(layout.nodes)
    and lists_needs(layout.needed_by, layout.nodes)
    and lists_names(layout.region_positions, layout.nodes)
    and tracks_jobs(layout)
}

// Every region is listed under its name, and nothing else is listed.
pub spec fn lists_names(positions: Map<Text, Size>, nodes: [Node]) -> Bool {
  (every at, node in nodes { positions.get(node.name) == at })
    and every name, at in positions { at < nodes.size and nodes[at].name == name }
}

pub spec fn has_distinct_names(nodes: [Node]) -> Bool {
  every at, node in nodes {
    every earlier in 0..at { nodes[earlier].name != node.name }
  }
}

// Each job has a position of its own, and no job has a vacant one.
pub spec fn tracks_jobs(layout: Layout) -> Bool {
  opaque

  layout.weights.size == layout.needed_by.size
    and (every name, job in layout.job_positions {
      job < layout.needed_by.size
        and not layout.vacant.has(job)
        and every other, other_job in layout.job_positions { other == name or other_job != job }
    })
    and every at, job in layout.vacant {
      job < layout.needed_by.size
        and layout.needed_by[job].is_empty()
        and every earlier in 0..at { layout.vacant[earlier] != job }
    }
}

// Every region is listed under each job that it needs, and under no other.
pub spec fn lists_needs(needed_by: [List<Size>], nodes: [Node]) -> Bool {
  (every at, node in nodes {
    every job in node.needs { job < needed_by.size and needed_by[job].has(at) }
  })
    and every job, regions in needed_by {
      every at in regions { at < nodes.size and nodes[at].needs.has(job) }
    }
}

// Each node lies within its parent's range, and a range holds only the node's own descendants.
pub spec fn is_tree(nodes: [Node]) -> Bool {
  every at, node in nodes {
    at < node.end <= nodes.size
      and encloses(nodes, at)
      and if node.parent is some(parent) { parent < at and node.end <= nodes[parent].end }
  }
}

// Following the parents of any node in its range leads to it.
spec fn encloses(nodes: [Node], at: Int) -> Bool {
  every inner in at + 1..nodes[at].end {
    nodes[inner].end <= nodes[at].end and nodes[inner].parent is some(parent) and parent >= at
  }
}

// The nodes from `top` on are a finished subtree.
spec fn has_subtree(nodes: [Node], top: Int, parent: Size?) -> Bool {
  0 <= top < nodes.size
    and nodes[top].parent == parent
    and nodes[top].end == nodes.size
    and every inner in top + 1..nodes.size { is_below(nodes, inner, top) }
}

// A node is inside `top`, whose own end may not be known yet.
spec fn is_below(nodes: [Node], at: Int, top: Int) -> Bool {
  0 <= top < at < nodes.size
    and at < nodes[at].end <= nodes.size
    and encloses(nodes, at)
    and nodes[at].parent is some(parent)
    and top <= parent < at
    and (parent == top or nodes[at].end <= nodes[parent].end)
}
