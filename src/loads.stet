// What each call does to the regions' loads. A region's first load begins when it's made or added,
// and only these begin another:
//
//   A job starts in it or inside it, with no load under way           join_loads
//   That start is a new attempt after Stop, even with one under way   Screen.begin_attempt
//   A frame shows it or one inside it waiting, with none under way    Screen.update_loads
//   A region is added inside it, with none under way                  add_loads

part of steady

// Makes a job that has started part of the load of each region that needs it, and of each region
// around those, and tells their caches. Returns the regions that the start is a new attempt for,
// which are those that it resumes and all around them. The panes are as the start found them.
fn join_loads(
  edit meters: List<Meter>,
  edit caches: Map<Size, AttemptCache>,
  screen: Layout,
  jobs: [Job],
  panes: [Pane],
  tallies: [Tally],
  job: Size,
) -> Set<Size> {
  proved require is_tree(screen.nodes) and lists_needs(screen.needed_by, screen.nodes)
  proved require meters.size == panes.size == tallies.size == screen.nodes.size
  proved require jobs.size == screen.needed_by.size
  proved require job < jobs.size and jobs[job] is :running(_, _)

  claim meters.size == old meters.size and every at, node in screen.nodes {
    if load_rules.is_needed(job, screen.nodes[at..node.end]) {
      load_rules.joins_load((old meters)[at], meters[at], job, screen.nodes[at..node.end], jobs)
    } else {
      identical(meters[at], (old meters)[at])
    }
  }

  claim every at, cache in caches {
    (old caches).get(at) is some(was)
      and if at < screen.nodes.size {
        if load_rules.is_needed(job, screen.nodes[at..screen.nodes[at].end]) {
          cache.has_noted(was, job)
        } else {
          identical(cache, was)
        }
      }
  }

  claim every at: Size {
    result.has(at) == any inner in screen.needed_by[job] {
      resumes(panes[inner], tallies[inner], job) and is_around(at, inner, screen.nodes)
    }
  }

  var attempted = Set<Size>()
  spec var reached: [Size] = []
  for done, region in screen.needed_by[job] {
    invariant every i: Size {
      reached.has(i)
        == any inner in screen.needed_by[job][..done] { is_around(i, inner, screen.nodes) }
    }

    invariant every i: Size {
      attempted.has(i) == any inner in screen.needed_by[job][..done] {
        resumes(panes[inner], tallies[inner], job) and is_around(i, inner, screen.nodes)
      }
    }

    invariant have_joined(old meters, meters, reached, job, screen.nodes, jobs)
    invariant have_noted(old caches, caches, reached, job)

    spec was_reached = reached
    spec was_attempted = attempted
    is_resumed = resumes(panes[region], tallies[region], job)
    var next: Size? = region
    while next is some(at) {
      invariant if next is some(outer) { is_around(outer, region, screen.nodes) }
      invariant every i: Size {
        is_passed = i > (next else -1) and is_around(i, region, screen.nodes)
        reached.has(i) == (was_reached.has(i) or is_passed)
          and attempted.has(i) == (was_attempted.has(i) or (is_passed and is_resumed))
      }

      invariant have_joined(old meters, meters, reached, job, screen.nodes, jobs)
      invariant have_noted(old caches, caches, reached, job)
      decreases next else -1

      if meters[at].is_loading {
        meters[at].join(job)
      } else {
        meters[at] = Meter(screen.nodes[at..screen.nodes[at].end], jobs)
      }

      if not caches.is_empty() and edit caches.get(at) is some(cache) { cache.note_start(job) }
      if is_resumed { attempted.add(at) }
      spec reached = reached + [at]
      next = outer_region(screen.nodes, at)
    }
  }

  attempted
}

// Whether a start of one of a region's jobs ends a stop that the last frame showed with no spinner.
fn resumes(pane: Pane, tally: Tally, job: Size) -> Bool {
  pane.is_stopped and pane.was_seen_stopped and not tally.has_other_failed(job)
}

// Returns the position of a region's parent, or none for the root.
fn outer_region(nodes: [Node], at: Size) -> Size? {
  parent = try nodes[at].parent

  // A user's `must terminate` needs this check, since it can't rely on the claim `is_tree`.
  if parent >= at { panic("a parent is listed before its children") }
  parent
}

// Begins new loads in the regions that a new attempt has reached. One that has a spinner keeps its
// bar, and so does one with another job running in it or inside it.
fn Screen.begin_attempt(edit self, job: Size, attempted: Set<Size>) {
  proved require every at in attempted {
    at < @panes.size and load_rules.is_needed(job, @within(at))
  }

  claim every at, meter in @meters {
    if attempted.has(at) and @is_free_to_restart(job, at) {
      load_rules.is_new_load(meter, @within(at), @jobs)
    } else {
      identical(meter, (old @meters)[at])
    }
  }

  for at in attempted {
    invariant every i, meter in @meters {
      if attempted.has(i) and not _rest.has(i) and @is_free_to_restart(job, i) {
        load_rules.is_new_load(meter, @within(i), @jobs)
      } else {
        identical(meter, (old @meters)[i])
      }
    }

    if @panes[at].showing is :spinner(_) { continue }
    regions = @layout.nodes[at..@layout.nodes[at].end]
    edit cache = @attempt_caches.get_or_insert_by(at, () => AttemptCache(regions, @jobs))
    begin_again_if_alone(edit @meters[at], edit cache, job, regions, @jobs)
  }
}

// Begins a new load for a job that has just started, unless another is running in the regions.
fn begin_again_if_alone(
  edit meter: Meter,
  edit cache: AttemptCache,
  job: Size,
  regions: [Node],
  jobs: [Job],
) {
  proved require cache.matches(meter, regions, jobs) and load_rules.is_needed(job, regions)

  claim cache.matches(meter, regions, jobs)
  claim if load_rules.runs_alone(job, regions, jobs) {
    load_rules.is_new_load(meter, regions, jobs)
  } else {
    identical(meter, old meter)
  }

  if cache.has_other_running(job, jobs) { return }
  if cache.take_started(job) is some(changed) {
    meter.begin_again(changed, jobs)
  } else {
    meter = Meter(regions, jobs)
  }
}

// Brings each region's load up to date with its jobs, and with what's now on screen.
fn Screen.update_loads(edit self) {
  claim identical(@attempt_caches, Map())
  claim every at, meter in @meters {
    if load_rules.shows_waiting(@scene(), at) { meter.is_loading }
  }

  claim if (old self).is_100_only_when_done() { @is_100_only_when_done() }
  claim every at, meter in old @meters { @has_caught_up(at, meter) }

  @attempt_caches = Map()  // Each describes a load under way, which this frame may end.

  prove every at, pane in @panes {
    every outer in 0..at {
      if at < @layout.nodes[outer].end and not rules.shows_children(@panes[outer]) {
        pane.showing is :hidden
      }
    }
  } by {
    lemmas.covers_all_inside(@scene(), at)
  }

  // The position just past the last region that's hidden by one of the failures so far.
  var failure_end = 0
  for at, node in @layout.nodes {
    invariant every i in 0..at { @has_caught_up(i, (old @meters)[i]) }

    invariant every i in 0..at {
      if @panes[i].showing is :failure { @layout.nodes[i].end <= failure_end }
    }

    invariant failure_end == 0 or any i in 0..at {
      @panes[i].showing is :failure and @layout.nodes[i].end == failure_end
    }

    stage = if at < failure_end {
      stage_behind_failure(@layout.nodes[at..node.end], @jobs)
    } else {
      stage_of(@panes[at..node.end])
    }

    spec was = @meters[at]
    prove (stage is :waiting) == load_rules.shows_waiting(@scene(), at)
    @meters[at].update(stage, @layout.nodes[at..node.end], @jobs, @layout.weights)
    prove @has_caught_up(at, was)
    if @panes[at].showing is :failure { failure_end = max(failure_end, node.end) }
  }
}

// Begins each added region's load, and makes their jobs part of the loads around them.
fn add_loads(edit meters: List<Meter>, nodes: [Node], jobs: [Job], gap: Gap) {
  proved require gap.parent < gap.first <= meters.size and nodes.size == meters.size + gap.count
  proved require is_tree(nodes)

  claim change_rules.adds_loads(old meters, meters, nodes, jobs, gap)

  added = nodes[gap.first..gap.first + gap.count]
  joining = Meter(added, jobs).members
  for at in 0..gap.parent + 1 {
    invariant meters.size == old meters.size and every i, was in old meters {
      if i < at and gap.parent < nodes[i].end {
        change_rules.takes_in(was, meters[i], added, nodes[i..nodes[i].end], jobs)
      } else {
        identical(meters[i], was)
      }
    }

    if gap.parent >= nodes[at].end { continue }
    if meters[at].is_loading {
      meters[at].join_all(joining)
    } else {
      meters[at] = Meter(nodes[at..nodes[at].end], jobs)
    }
  }

  new_meters = List.filled_by(gap.count, n => {
    at = gap.first + n
    Meter(nodes[at..nodes[at].end], jobs)
  })

  meters.replace_range(gap.first, gap.first, new_meters)
}

// The loads of the regions that are left, which `nodes` lists.
fn kept_loads(meters: [Meter], nodes: [Node], kept: Selection) -> List<Meter> {
  proved require is_tree(nodes) and nodes.size == kept.sources.size
  proved require every was in kept.sources { was < meters.size }

  claim result.size == nodes.size
  claim every at, node in nodes {
    change_rules.lets_go(meters[kept.sources[at]], result[at], nodes[at..node.end])
  }

  List.filled_by(nodes.size, at => meters[kept.sources[at]].limited_to(nodes[at..nodes[at].end]))
}
