// What each call does to the regions' loads.

part of steady

// Makes a job part of the load of each region that needs it, and of each region around those.
fn Screen.join_loads(edit self, job: Size) {
  proved require job < @jobs.size and @jobs[job] is :running(_, _)

  claim every at, meter in old @meters { @has_joined(job, at, meter) }

  for done, region in @layout.needed_by[job] {
    invariant every i, node in @layout.nodes {
      if any inner in @layout.needed_by[job][..done] { i <= inner < node.end } {
        load_rules.joins_load((old @meters)[i], @meters[i], job, @within(i), @jobs)
      } else {
        identical(@meters[i], (old @meters)[i])
      }
    }

    spec earlier = @meters
    var next: Size? = region
    while next is some(at) {
      invariant if next is some(outer) { outer <= region < @layout.nodes[outer].end }
      invariant every i, node in @layout.nodes {
        if (next else -1) < i <= region < node.end {
          load_rules.joins_load(earlier[i], @meters[i], job, @within(i), @jobs)
        } else {
          identical(@meters[i], earlier[i])
        }
      }

      decreases next else -1

      @meters[at].join(job, @layout.nodes[at..@layout.nodes[at].end], @jobs)
      next = outer_region(@layout.nodes, at)
    }
  }
}

// Returns the position of a region's parent, or none for the root.
fn outer_region(nodes: [Node], at: Size) -> Size? {
  parent = try nodes[at].parent

  // A user's `must terminate` needs this check, since it can't rely on the claim `is_tree`.
  if parent >= at { panic("a parent is listed before its children") }
  parent
}

// Returns the positions of these regions, and of all those around them.
fn with_outer_regions(regions: [Size], nodes: [Node]) -> Set<Size> {
  proved require is_tree(nodes) and every region in regions { region < nodes.size }

  claim every at: Size {
    result.has(at) == (at < nodes.size and any inner in regions { at <= inner < nodes[at].end })
  }

  var found = Set<Size>()
  for done, region in regions {
    invariant every i: Size {
      found.has(i)
        == (i < nodes.size and any inner in regions[..done] { i <= inner < nodes[i].end })
    }

    spec earlier = found
    var next: Size? = region
    while next is some(at) {
      invariant if next is some(outer) { outer <= region < nodes[outer].end }
      invariant every i: Size {
        found.has(i) == (earlier.has(i) or (next else -1) < i <= region < nodes[i].end)
      }

      decreases next else -1

      found.add(at)
      next = outer_region(nodes, at)
    }
  }

  found
}

// Tells the surveys of the regions that need a job, and of those around them, that it has started.
fn note_in_surveys(edit surveys: Map<Size, Survey>, job: Size, screen: Layout) {
  proved require is_tree(screen.nodes) and lists_needs(screen.needed_by, screen.nodes)
  proved require job < screen.needed_by.size

  claim every at, survey in surveys {
    (old surveys).get(at) is some(was)
      and if at < screen.nodes.size {
        if load_rules.is_needed(job, screen.nodes[at..screen.nodes[at].end]) {
          survey.has_noted(was, job)
        } else {
          identical(survey, was)
        }
      }
  }

  if surveys.is_empty() { return }
  reached = with_outer_regions(screen.needed_by[job], screen.nodes)
  prove every at, node in screen.nodes {
    reached.has(at) == load_rules.is_needed(job, screen.nodes[at..node.end])
  }

  for at in reached {
    invariant every i, survey in surveys {
      (old surveys).get(i) is some(was)
        and if reached.has(i) and not _rest.has(i) {
          survey.has_noted(was, job)
        } else {
          identical(survey, was)
        }
    }

    if edit surveys.get(at) is some(survey) { survey.note_start(job) }
  }
}

// Begins new loads in the regions that a job's start has resumed, and in those around them. One
// that has a spinner keeps its bar, and so does one with another job running in it or inside it.
fn Screen.begin_attempt(edit self, job: Size, resumed: [Size]) {
  proved require every at in resumed { at < @panes.size and @layout.nodes[at].needs.has(job) }

  claim every at, meter in @meters {
    if (any inner in resumed { at <= inner < @layout.nodes[at].end })
        and @is_free_to_restart(job, at) {
      load_rules.is_new_load(meter, @within(at), @jobs)
    } else {
      identical(meter, (old @meters)[at])
    }
  }

  reached = with_outer_regions(resumed, @layout.nodes)
  prove every at in reached { load_rules.is_needed(job, @within(at)) }
  for at in reached {
    invariant every i, meter in @meters {
      if reached.has(i) and not _rest.has(i) and @is_free_to_restart(job, i) {
        load_rules.is_new_load(meter, @within(i), @jobs)
      } else {
        identical(meter, (old @meters)[i])
      }
    }

    if @panes[at].showing is :spinner(_) { continue }
    regions = @layout.nodes[at..@layout.nodes[at].end]
    edit survey = @surveys.get_or_insert_by(at, () => Survey(regions, @jobs))
    survey.begin_load_if_alone(edit @meters[at], job, regions, @jobs)
  }
}

// Brings each region's load up to date with its jobs, and with what's now on screen.
fn Screen.update_loads(edit self) {
  claim identical(@surveys, Map())
  claim every at, meter in @meters {
    if load_rules.shows_waiting(@scene(), at) { meter.is_loading }
  }

  claim if (old self).is_100_only_when_done() { @is_100_only_when_done() }
  claim every at, meter in old @meters { @has_caught_up(at, meter) }

  @surveys = Map()

  prove every at, pane in @panes {
    every outer in 0..at {
      if at < @layout.nodes[outer].end and not rules.shows_children(@panes[outer]) {
        pane.showing is :hidden
      }
    }
  } by {
    lemmas.covers_all_inside(@scene(), at)
  }

  // The position just past the last region that's hidden by one of the failures so far.
  var failure_end = 0
  for at, node in @layout.nodes {
    invariant every i in 0..at { @has_caught_up(i, (old @meters)[i]) }

    invariant every i in 0..at {
      if @panes[i].showing is :failure { @layout.nodes[i].end <= failure_end }
    }

    invariant failure_end == 0 or any i in 0..at {
      @panes[i].showing is :failure and @layout.nodes[i].end == failure_end
    }

    stage = if at < failure_end {
      stage_behind_failure(@layout.nodes[at..node.end], @jobs)
    } else {
      stage_of(@panes[at..node.end])
    }

    spec was = @meters[at]
    prove (stage is :loading and @panes[at].showing is not :hidden)
      == load_rules.shows_waiting(@scene(), at)

    // A region can come back into sight waiting, though no job in it has started since its last
    // load.
    if stage is :loading and not @meters[at].is_loading and @panes[at].showing is not :hidden {
      @meters[at] = Meter(@layout.nodes[at..node.end], @jobs)
    }

    @meters[at].update(stage, @jobs, @layout.weights)
    prove @has_caught_up(at, was)
    if @panes[at].showing is :failure { failure_end = max(failure_end, node.end) }
  }
}

// Begins each added region's load, and makes their jobs part of the loads around them.
fn add_loads(edit meters: List<Meter>, nodes: [Node], jobs: [Job], gap: Gap) {
  proved require gap.parent < gap.first <= meters.size and nodes.size == meters.size + gap.count
  proved require is_tree(nodes)

  claim change_rules.adds_loads(old meters, meters, nodes, jobs, gap)

  added = nodes[gap.first..gap.first + gap.count]
  joining = Meter(added, jobs).members
  for at in 0..gap.parent + 1 {
    invariant meters.size == old meters.size and every i, was in old meters {
      if i < at and gap.parent < nodes[i].end {
        change_rules.takes_in(was, meters[i], added, nodes[i..nodes[i].end], jobs)
      } else {
        identical(meters[i], was)
      }
    }

    if gap.parent < nodes[at].end { meters[at].join_all(joining, nodes[at..nodes[at].end], jobs) }
  }

  new_meters = List.filled_by(gap.count, n => {
    at = gap.first + n
    Meter(nodes[at..nodes[at].end], jobs)
  })

  meters.replace_range(gap.first, gap.first, new_meters)
}

// The loads of the regions that are left, which `nodes` lists.
fn kept_loads(meters: [Meter], nodes: [Node], kept: Selection) -> List<Meter> {
  proved require is_tree(nodes) and nodes.size == kept.sources.size
  proved require every was in kept.sources { was < meters.size }

  claim result.size == nodes.size
  claim every at, node in nodes {
    change_rules.lets_go(meters[kept.sources[at]], result[at], nodes[at..node.end])
  }

  List.filled_by(nodes.size, at => meters[kept.sources[at]].limited_to(nodes[at..nodes[at].end]))
}
