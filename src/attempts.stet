// The steps of `Screen.start` that give a new attempt after Stop a new load.

part of steady

// Returns the positions of these regions, and of all those around them.
fn with_outer_regions(regions: [Size], nodes: [Node]) -> Set<Size> {
  proved require is_tree(nodes) and every region in regions { region < nodes.size }

  claim every at: Size {
    result.has(at) == (at < nodes.size and any inner in regions { at <= inner < nodes[at].end })
  }

  var found = Set<Size>()
  for done, region in regions {
    invariant every i: Size {
      found.has(i)
        == (i < nodes.size and any inner in regions[..done] { i <= inner < nodes[i].end })
    }

    spec earlier = found
    var next: Size? = region
    while next is some(at) {
      invariant if next is some(outer) { outer <= region < nodes[outer].end }
      invariant every i: Size {
        found.has(i) == (earlier.has(i) or (next else -1) < i <= region < nodes[i].end)
      }

      decreases next else -1

      found.add(at)
      next = outer_region(nodes, at)
    }
  }

  found
}

// Tells the surveys of the regions that need a job, and of those around them, that it has started.
fn note_in_surveys(edit surveys: Map<Size, Survey>, job: Size, screen: Layout) {
  proved require is_tree(screen.nodes) and lists_needs(screen.needed_by, screen.nodes)
  proved require job < screen.needed_by.size

  claim every at, survey in surveys {
    (old surveys).get(at) is some(was)
      and if at < screen.nodes.size {
        if load_rules.is_needed(job, screen.nodes[at..screen.nodes[at].end]) {
          survey.has_noted(was, job)
        } else {
          identical(survey, was)
        }
      }
  }

  if surveys.is_empty() { return }
  reached = with_outer_regions(screen.needed_by[job], screen.nodes)
  prove every at, node in screen.nodes {
    reached.has(at) == load_rules.is_needed(job, screen.nodes[at..node.end])
  }

  for at in reached {
    invariant every i, survey in surveys {
      (old surveys).get(i) is some(was)
        and if reached.has(i) and not _rest.has(i) {
          survey.has_noted(was, job)
        } else {
          identical(survey, was)
        }
    }

    if edit surveys.get(at) is some(survey) { survey.note_start(job) }
  }
}

// Begins new loads in the regions that a job's start has resumed, and in those around them. One
// that has a spinner keeps its bar, and so does one with another job running in it or inside it.
fn Screen.begin_attempt(edit self, job: Size, resumed: [Size]) {
  proved require every at in resumed { at < @panes.size and @layout.nodes[at].needs.has(job) }

  claim every at, meter in @meters {
    if (any inner in resumed { at <= inner < @layout.nodes[at].end })
        and @is_free_to_restart(job, at) {
      load_rules.is_new_load(meter, @within(at), @jobs)
    } else {
      identical(meter, (old @meters)[at])
    }
  }

  reached = with_outer_regions(resumed, @layout.nodes)
  prove every at in reached { load_rules.is_needed(job, @within(at)) }
  for at in reached {
    invariant every i, meter in @meters {
      if reached.has(i) and not _rest.has(i) and @is_free_to_restart(job, i) {
        load_rules.is_new_load(meter, @within(i), @jobs)
      } else {
        identical(meter, (old @meters)[i])
      }
    }

    if @panes[at].showing is :spinner(_) { continue }
    regions = @layout.nodes[at..@layout.nodes[at].end]
    edit survey = @surveys.get_or_insert_by(at, () => Survey(regions, @jobs))
    survey.begin_load_if_alone(edit @meters[at], job, regions, @jobs)
  }
}
