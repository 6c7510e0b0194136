// The steps of `Screen.remove`. All that can refuse it comes before anything is changed.

part of steady

// Says for each region whether it stays, which is when neither it nor one around it is named.
fn kept_regions(screen: Layout, names: [Text]) -> List<Bool> fails ChangeError {
  var is_kept = List.filled(screen.nodes.size, true)
  for name in names {
    at = screen.region_positions.get(name) else fail :unknown_region(name)
    if screen.nodes[at].parent is none { fail :root_region(name) }
    is_kept[at] = false
  }

  for at, node in screen.nodes {
    if node.parent is some(parent) and not is_kept[parent] { is_kept[at] = false }
  }

  is_kept
}

fn pruned(nodes: [Node], kept: Selection) -> List<Node> {
  kept.sources.map(at => {
    node = nodes[at]
    Node { ..node, parent: node.parent.map(outer => kept.ranks[outer]), end: kept.ranks[node.end] }
  })
}

// Forgets the jobs that no region needs, and returns the sorted names of those that were running.
// Their runs never count again, since a job that takes the same position gets new run numbers.
fn forget_jobs(edit screen: Layout, edit jobs: List<Job>) -> List<Text> {
  unneeded = screen.job_positions.filter((_, job) => screen.needed_by[job].is_empty())
  running = unneeded.filter((_, job) => jobs[job] is :running(_, _)).keys()
  screen.job_positions =
    screen.job_positions.filter((_, job) => not screen.needed_by[job].is_empty())
  for _, job in unneeded {
    jobs[job] = :unstarted
    screen.vacant.push(job)
  }

  running.sorted()
}
