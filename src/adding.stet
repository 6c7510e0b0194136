// The steps of `Screen.add`. All that can refuse it comes before anything is changed.

part of steady

// Returns the position that the first added region will have.
fn place_among_children(screen: Layout, parent: Size, before: Str?) -> Size fails ChangeError {
  name = before else return screen.nodes[parent].end
  if screen.region_positions.get(name) is some(at) and screen.nodes[at].parent == parent {
    return at
  }

  fail :not_a_child(name, screen.nodes[parent].name)
}

// Lays the regions out by themselves, under a root that stands in for their parent, and checks that
// they can join the screen.
fn lay_out_branch(
  screen: Layout,
  parent: Size,
  regions: [Region],
  weights: Map<Text, Weight>,
) -> Layout fails ChangeError {
  proved require parent < screen.nodes.size

  claim if succeeds {
    can_join(result, screen) and outline.has_weights(result, weights)
  }

  claim if succeeds {
    outline.is_laid_out(result, 1, outline.entries_of(regions, screen.nodes[parent].timing))
  }

  outer = screen.nodes[parent]
  root = Region { name: outer.name, timing: outer.timing, children: regions }
  branch = Layout(root, weights) catch problem {
    match problem {
      :duplicate_region(name) => fail :duplicate_region(name)
      :unused_weight(name) => fail :unused_weight(name)
    }
  }

  for node in branch.nodes[1..] {
    if screen.region_positions.has(node.name) { fail :duplicate_region(node.name) }
  }

  for name, weight in weights {
    if screen.job_positions.get(name) is some(job) and screen.weights[job] != weight {
      fail :different_weight(name)
    }
  }

  branch
}

// The branch is one tree, and the names below its root are free on the screen.
spec fn can_join(branch: Layout, screen: Layout) -> Bool {
  is_tree(branch.nodes)
    and branch.nodes.size > 0
    and branch.nodes[0].end == branch.nodes.size
    and has_distinct_names(branch.nodes)
    and outline.numbers_jobs(branch.job_positions)
    and every at in 1..branch.nodes.size { not screen.region_positions.has(branch.nodes[at].name) }
}

// Puts a branch's regions, other than its root, into the gap.
fn graft(
  edit screen: Layout,
  branch: Layout,
  gap: Gap,
  listed: ProofOnly<List<outline.Entry>>,
  weights: ProofOnly<Map<Text, Weight>>,
) {
  proved require is_sound(screen) and change_rules.is_among_children(gap, screen.nodes)
  proved require can_join(branch, screen) and gap.count == branch.nodes.size - 1
  proved require outline.is_laid_out(branch, 1, listed) and outline.has_weights(branch, weights)

  claim is_sound(screen)
  claim change_rules.makes_room(old screen.nodes, screen.nodes, gap)
  claim change_rules.hangs_from_parent(screen.nodes, gap)
  claim change_rules.fills(screen, gap, listed)
  claim change_rules.keeps_jobs(old screen, screen, weights)
  claim every job in screen.vacant { (old screen.vacant).has(job) }

  job_positions = add_jobs(edit screen, branch, weights)
  nodes = spliced(screen.nodes, branch.nodes, job_positions, gap)
  prove has_distinct_names(nodes)
  prove every at in gap.first..gap.first + gap.count {
    outline.stand_for(nodes[at].needs, listed[at - gap.first].needs, screen.job_positions)
  } by {
    change_lemmas.same_names(
      branch.nodes[at - gap.first + 1].needs,
      nodes[at].needs,
      listed[at - gap.first].needs,
      branch.job_positions,
      screen.job_positions,
      job_positions,
    )
  }

  prove every node in nodes {
    every job in node.needs { not screen.vacant.has(job) }
  }

  screen.set_nodes(nodes)
}

// Gives the screen the branch's jobs, and returns the position that each has there.
fn add_jobs(
  edit screen: Layout,
  branch: Layout,
  weights: ProofOnly<Map<Text, Weight>>,
) -> List<Size> {
  proved require tracks_jobs(screen) and lists_needs(screen.needed_by, screen.nodes)
  proved require outline.numbers_jobs(branch.job_positions) and outline.has_weights(branch, weights)

  claim tracks_jobs(screen) and lists_needs(screen.needed_by, screen.nodes)
  claim screen.nodes == old screen.nodes and change_rules.keeps_jobs(old screen, screen, weights)
  claim every job in screen.vacant { (old screen.vacant).has(job) }
  claim every name, job in branch.job_positions {
    job < result.size and screen.job_positions.get(name) == result[job]
  }

  var positions = List.filled(branch.weights.size, Size(0))
  for name, job in branch.job_positions {
    invariant every slot in screen.vacant { (old screen.vacant).has(slot) }

    // The jobs so far are on the screen, at the positions that have been noted.
    invariant every each, at in branch.job_positions {
      _rest.has(each) or screen.job_positions.get(each) == positions[at]
    }

    positions[job] = add_job(edit screen, name, branch.weights[job])
  }

  positions
}

// Returns the job's position. One that the screen already has is left as it is.
fn add_job(edit screen: Layout, name: Str, weight: Weight) -> Size {
  proved require tracks_jobs(screen) and lists_needs(screen.needed_by, screen.nodes)

  claim tracks_jobs(screen) and lists_needs(screen.needed_by, screen.nodes)
  claim screen.nodes == old screen.nodes and screen.job_positions.get(name) == result
  claim every job in screen.vacant { (old screen.vacant).has(job) }
  claim every other: Text {
    other == name or screen.job_positions.get(other) == (old screen.job_positions).get(other)
  }

  claim if (old screen.job_positions).has(name) {
    identical(screen, old screen)
  } else {
    (result >= old screen.weights.size or (old screen.vacant).has(result))
      and screen.weights.get(result) == weight
      and screen.weights.size >= old screen.weights.size
      and every job, was in old screen.weights { job == result or screen.weights[job] == was }
  }

  if screen.job_positions.get(name) is some(job) { return job }

  job = screen.vacant.pop() else screen.weights.size
  screen.needed_by.grow_to(job + 1, [])
  screen.weights.grow_to(job + 1, weight)
  screen.weights[job] = weight
  screen.job_positions[name] = job
  job
}

fn spliced(nodes: [Node], branch: [Node], job_positions: [Size], gap: Gap) -> List<Node> {
  proved require is_tree(nodes) and change_rules.is_among_children(gap, nodes)
  proved require is_tree(branch) and branch.size == gap.count + 1 and branch[0].end == branch.size

  claim change_rules.makes_room(nodes, result, gap)
  claim change_lemmas.has_branch(result, branch, gap)
  claim change_rules.hangs_from_parent(result, gap)
  claim every at in gap.first..gap.first + gap.count {
    node = branch[at - gap.first + 1]
    result[at].name == node.name
      and result[at].order == node.order
      and result[at].timing == node.timing
      and change_lemmas.renumbers(node.needs, result[at].needs, job_positions)
  }

  claim is_tree(result) by { change_lemmas.graft_is_tree(nodes, branch, result, gap) }

  List.filled_by(nodes.size + gap.count, at => {
    if at < gap.first {
      node = nodes[at]
      Node {
        ..node,
        end: if at <= gap.parent < node.end { node.end + gap.count } else { node.end },
      }
    } else if at < gap.first + gap.count {
      node = branch[at - gap.first + 1]
      Node {
        ..node,
        needs: node.needs.map(job => job_positions[job]),
        parent: node.parent.map(outer => if outer == 0 {
          gap.parent
        } else {
          gap.first + outer - 1
        }),
        end: gap.first + node.end - 1,
      }
    } else {
      node = nodes[at - gap.count]
      Node {
        ..node,
        parent: node.parent.map(outer => if outer < gap.first { outer } else { outer + gap.count }),
        end: node.end + gap.count,
      }
    }
  })
}

// Gives each added region its pane and its tally. `nodes` already has those regions.
fn add_panes(
  edit panes: List<Pane>,
  edit tallies: List<Tally>,
  nodes: [Node],
  jobs: [Job],
  gap: Gap,
  now: MonotonicTime,
) {
  proved require gap.parent < gap.first <= panes.size and tallies.size == panes.size
  proved require nodes.size == panes.size + gap.count
  proved require every node in nodes {
    every job in node.needs { job < jobs.size }
  }

  claim change_rules.surrounds(old panes, panes, gap)
    and change_rules.surrounds(old tallies, tallies, gap)
  claim every at in gap.first..gap.first + gap.count {
    change_rules.is_new_pane(panes[at], now)
      and (panes[at].showing is :placeholder)
        == (nodes[at].parent == gap.parent and rules.shows_children(panes[gap.parent]))
      and rules.matches_work(panes[at], nodes[at].needs, jobs)
      and tallies[at].matches(nodes[at].needs, jobs)
      and tallies[at].all_run_from(now)
      and rules.runs_from_earliest(panes[at].work, tallies[at].running)
  }

  is_open = panes[gap.parent].showing is :content | :old_content(_)
  var new_panes = List<Pane>(), new_tallies = List<Tally>()
  for at in gap.first..gap.first + gap.count {
    invariant new_panes.size == new_tallies.size == at - gap.first

    node = nodes[at]
    counted = Tally.of(node.needs, jobs, now)
    proof tally.knows_activity(counted, node.needs, jobs)
    is_in_sight = is_open and node.parent == gap.parent
    new_panes.push(Pane.added(is_in_sight, counted.activity(), now))
    new_tallies.push(counted)
  }

  panes.replace_range(gap.first, gap.first, new_panes)
  tallies.replace_range(gap.first, gap.first, new_tallies)
}
