// The steps of `Screen.remove`. All that can refuse it comes before anything is changed.

part of steady

// Says for each region whether it stays, which is when neither it nor one around it is named.
fn kept_regions(screen: Layout, names: [Text]) -> List<Bool> fails ChangeError {
  proved require is_tree(screen.nodes) and lists_names(screen.region_positions, screen.nodes)

  claim fails == any name in names {
    screen.nodes.get(screen.region_positions.get(name) else -1)?.parent is none
  }

  claim if succeeds {
    change_lemmas.keeps_parents(screen.nodes, result)
      and every at, stays in result { stays != change_rules.is_removed(screen.nodes, names, at) }
  }

  var is_kept = List.filled(screen.nodes.size, true)
  for seen, name in names {
    invariant every at, stays in is_kept { stays != names[..seen].has(screen.nodes[at].name) }

    at = screen.region_positions.get(name) else fail :unknown_region(name)
    if screen.nodes[at].parent is none { fail :root_region(name) }
    is_kept[at] = false
  }

  for at, node in screen.nodes {
    invariant every i in 0..at {
      is_kept[i] != change_rules.is_removed(screen.nodes, names, i)
    }

    invariant every i in at..is_kept.size { is_kept[i] != names.has(screen.nodes[i].name) }

    // A parent is listed before its children, so one pass reaches all that's inside a named region.
    proof change_lemmas.removal_comes_from_parent(screen.nodes, names, at)
    if node.parent is some(parent) and not is_kept[parent] { is_kept[at] = false }
  }

  is_kept
}

fn pruned(nodes: [Node], kept: Selection, is_kept: ProofOnly<List<Bool>>) -> List<Node> {
  proved require is_tree(nodes)
    and change_lemmas.keeps_parents(nodes, is_kept)
    and kept.selects(is_kept)

  claim change_lemmas.is_pruned(nodes, result, kept)
  claim is_tree(result) by {
    change_lemmas.pruning_leaves_a_tree(nodes, result, kept, is_kept)
  }

  kept.sources.map(at => {
    node = nodes[at]
    Node { ..node, parent: node.parent.map(outer => kept.ranks[outer]), end: kept.ranks[node.end] }
  })
}

// Forgets the jobs that no region needs, and returns the sorted names of those that were running.
// Their runs never count again, since a job that takes the same position gets new run numbers.
fn forget_jobs(edit screen: Layout, edit jobs: List<Job>) -> List<Text> {
  proved require tracks_jobs(screen) and lists_needs(screen.needed_by, screen.nodes)
  proved require jobs.size == screen.needed_by.size

  claim tracks_jobs(screen)
  claim identical(screen, Layout {
    ..old screen,
    job_positions: screen.job_positions,
    vacant: screen.vacant,
  })

  claim change_rules.forgets_unneeded(old screen, screen, old jobs, jobs)
  claim change_rules.lists_forgotten_running(result, old screen, screen, old jobs)
  claim every job, state in jobs {
    state == (old jobs)[job] or (state is :unstarted and screen.needed_by[job].is_empty())
  }

  claim every job in screen.vacant { (old screen.vacant).has(job) or jobs[job] is :unstarted }

  unneeded = screen.job_positions.filter((_, job) => screen.needed_by[job].is_empty())
  var running = unneeded.filter((_, job) => jobs[job] is :running(_, _)).keys()
  screen.job_positions =
    screen.job_positions.filter((_, job) => not screen.needed_by[job].is_empty())
  prove every job, regions in screen.needed_by {
    regions.is_empty() != load_rules.is_needed(job, screen.nodes)
  } by {
    if regions.first() is some(at) { prove screen.nodes[at].needs.has(job) }
  }

  prove every name: Text {
    running.has(name) == (unneeded.get(name) is some(job) and jobs[job] is :running(_, _))
  }

  for _, job in unneeded {
    invariant tracks_jobs(screen) and jobs.size == old jobs.size
    invariant every name, at in unneeded {
      if _rest.has(name) { not screen.vacant.has(at) } else { jobs[at] is :unstarted }
    }

    invariant every at, state in jobs {
      state == (old jobs)[at] or (state is :unstarted and screen.needed_by[at].is_empty())
    }

    invariant every at in screen.vacant { (old screen.vacant).has(at) or jobs[at] is :unstarted }

    jobs[job] = :unstarted
    screen.vacant.push(job)
  }

  running.sort()
  running
}
