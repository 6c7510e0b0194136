// The steps of `Screen.add`. All that can refuse it comes before anything is changed.

part of steady

// Returns the position that the first added region will have.
fn place_among_children(layout: Layout, parent: Size, before: Str?) -> Size fails ChangeError {
  name = before else return layout.nodes[parent].end
  if layout.region_positions.get(name) is some(at) and layout.nodes[at].parent == parent {
    return at
  }

  fail :not_a_child(name, layout.nodes[parent].name)
}

// Lays the regions out by themselves, under a root that stands in for their parent, and checks that
// they can join the screen.
fn lay_out_branch(
  screen: Layout,
  parent: Size,
  regions: [Region],
  weights: Map<Text, Weight>,
) -> Layout fails ChangeError {
  outer = screen.nodes[parent]
  root = Region { name: outer.name, timing: outer.timing, children: regions }
  branch = Layout(root, weights) catch problem {
    match problem {
      :duplicate_region(name) => fail :duplicate_region(name)
      :unused_weight(name) => fail :unused_weight(name)
    }
  }

  for node in branch.nodes[1..] {
    if screen.region_positions.has(node.name) { fail :duplicate_region(node.name) }
  }

  for name, weight in weights {
    if screen.job_positions.get(name) is some(job) and screen.weights[job] != weight {
      fail :different_weight(name)
    }
  }

  branch
}

// Puts a branch's regions, other than its root, into the gap.
fn graft(edit screen: Layout, branch: Layout, gap: Gap) {
  job_positions = add_jobs(edit screen, branch)
  screen.set_nodes(spliced(screen.nodes, branch.nodes, job_positions, gap))
}

// Gives the screen the branch's jobs, and returns the position that each has there.
fn add_jobs(edit screen: Layout, branch: Layout) -> List<Size> {
  var positions = List.filled(branch.weights.size, Size(0))
  for name, job in branch.job_positions {
    positions[job] = add_job(edit screen, name, branch.weights[job])
  }

  positions
}

// Returns the job's position. One that the screen already has is left as it is.
fn add_job(edit screen: Layout, name: Str, weight: Weight) -> Size {
  if screen.job_positions.get(name) is some(job) { return job }

  job = screen.vacant.pop() else screen.weights.size
  screen.needed_by.grow_to(job + 1, [])
  screen.weights.grow_to(job + 1, weight)
  screen.weights[job] = weight
  screen.job_positions[name] = job
  job
}

fn spliced(nodes: [Node], branch: [Node], job_positions: [Size], gap: Gap) -> List<Node> {
  List.filled_by(nodes.size + gap.count, at => {
    if at < gap.first {
      node = nodes[at]
      Node {
        ..node,
        end: if at <= gap.parent < node.end { node.end + gap.count } else { node.end },
      }
    } else if at < gap.first + gap.count {
      node = branch[at - gap.first + 1]
      Node {
        ..node,
        needs: node.needs.map(job => job_positions[job]),
        parent: node.parent.map(outer => if outer == 0 {
          gap.parent
        } else {
          gap.first + outer - 1
        }),
        end: gap.first + node.end - 1,
      }
    } else {
      node = nodes[at - gap.count]
      Node {
        ..node,
        parent: node.parent.map(outer => if outer < gap.first { outer } else { outer + gap.count }),
        end: node.end + gap.count,
      }
    }
  })
}

// Gives each added region its pane and its tally. `nodes` already has those regions.
fn add_panes(
  edit panes: List<Pane>,
  edit tallies: List<Tally>,
  nodes: [Node],
  jobs: [Job],
  gap: Gap,
  now: MonotonicTime,
) {
  is_open = panes[gap.parent].showing is :content | :old_content(_)
  var new_panes = List<Pane>(), new_tallies = List<Tally>()
  for node in nodes[gap.first..gap.first + gap.count] {
    counted = Tally.of(node.needs, jobs)
    is_in_sight = is_open and node.parent == gap.parent
    new_panes.push(Pane.added(is_in_sight, counted.activity(node.needs), now))
    new_tallies.push(counted)
  }

  panes.replace_range(gap.first, gap.first, new_panes)
  tallies.replace_range(gap.first, gap.first, new_tallies)
}

// Begins each added region's load, and makes their jobs part of the loads around them.
fn add_loads(edit meters: List<Meter>, nodes: [Node], jobs: [Job], gap: Gap) {
  joining = Meter(nodes[gap.first..gap.first + gap.count], jobs).members
  for at in 0..=gap.parent {
    if gap.parent < nodes[at].end { meters[at].join_all(joining, nodes[at..nodes[at].end], jobs) }
  }

  new_meters = List.filled_by(gap.count, n => {
    at = gap.first + n
    Meter(nodes[at..nodes[at].end], jobs)
  })

  meters.replace_range(gap.first, gap.first, new_meters)
}
