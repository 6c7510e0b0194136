// What a report does to its job, and to the delays of the regions that need that job.

part of steady

// Sets the delay running in each region that needs a job, which has just replaced `previous` with a
// run.
fn start_delays(
  edit panes: List<Pane>,
  edit tallies: List<Tally>,
  screen: Layout,
  jobs: [Job],
  job: Size,
  previous: Job,
  now: MonotonicTime,
) {
  proved require lists_needs(screen.needed_by, screen.nodes) and jobs.size == screen.needed_by.size
  proved require panes.size == tallies.size == screen.nodes.size
  proved require job < jobs.size and jobs[job] is :running(_, _)
  proved require every at, node in screen.nodes {
    tallies[at].matches(node.needs, jobs.with_item_at(job, previous))
      and rules.matches_work(panes[at], node.needs, jobs.with_item_at(job, previous))
      and rules.runs_from_earliest(panes[at].work, tallies[at].running)
  }

  claim panes.size == tallies.size == screen.nodes.size
  claim every at, node in screen.nodes {
    if node.needs.has(job) {
      tallies[at].matches(node.needs, jobs) and tallies[at].has_started((old tallies)[at], job, now)
    } else {
      identical(tallies[at], (old tallies)[at])
    }
  }

  claim every at, node in screen.nodes {
    if node.needs.has(job) and not rules.has_failed(node.needs, jobs) {
      rules.begins_work((old panes)[at], panes[at], previous is :failed(_), now)
        and rules.runs_from_earliest(panes[at].work, tallies[at].running)
    } else {
      panes[at] == (old panes)[at]
    }
  }

  is_retry = previous is :failed(_)
  for done, at in screen.needed_by[job] {
    // The regions so far have begun work, unless another of their jobs has failed.
    invariant every i, node in screen.nodes {
      if screen.needed_by[job][..done].has(i) and not rules.has_failed(node.needs, jobs) {
        rules.begins_work((old panes)[i], panes[i], is_retry, now)
          and rules.runs_from_earliest(panes[i].work, tallies[i].running)
      } else {
        panes[i] == (old panes)[i]
      }
    }

    invariant tallies.size == screen.nodes.size and every i, node in screen.nodes {
      if screen.needed_by[job][..done].has(i) {
        tallies[i].matches(node.needs, jobs) and tallies[i].has_started((old tallies)[i], job, now)
      } else {
        identical(tallies[i], (old tallies)[i])
      }
    }

    tallies[at].note_start(job, now)
    proof tally.knows_activity(tallies[at], screen.nodes[at].needs, jobs)
    if tallies[at].activity() is :busy(since) { panes[at].begin_work(since, is_retry, now) }
  }
}

type Ending = finished(Outcome, MonotonicTime?) | canceled

// Ends a run if it's current, and has each region that needs its job count its time.
fn Screen.end_run(edit self, run: Run, ending: Ending) {
  claim never panics
  claim if (old self).is_current(run) {
    @jobs == (old @jobs).with_item_at(run.job, @jobs[run.job])
      and match ending {
        :finished(outcome, _) => rules.ends_as((old @jobs)[run.job], @jobs[run.job], outcome)
        :canceled => @jobs[run.job] == @fallbacks[run.job]
      }
      and every at, node in @layout.nodes {
        if node.needs.has(run.job) {
          (old self).ends_run(at, @panes[at], @tallies[at], run.job, @jobs, ending)
            and @tallies[at].keeps_starts((old @tallies)[at])
        } else {
          @panes[at] == (old @panes)[at] and identical(@tallies[at], (old @tallies)[at])
        }
      }
  } else {
    identical(self, old self)
  }

  if not @is_own(run) or not @jobs[run.job].is_running(run.number) { return }
  match ending {
    :finished(outcome, _) => @jobs[run.job].finish(run.number, outcome)
    :canceled => @jobs[run.job] = @fallbacks[run.job]
  }

  for done, at in @layout.needed_by[run.job] {
    // The regions so far have counted the job's time, and the rest are as they were.
    invariant @tallies.size == @layout.nodes.size and every i, node in @layout.nodes {
      if @layout.needed_by[run.job][..done].has(i) {
        @tallies[i].matches(node.needs, @jobs) and @tallies[i].keeps_starts((old @tallies)[i])
      } else {
        identical(@tallies[i], (old @tallies)[i])
      }
    }

    invariant every i in 0..@layout.nodes.size {
      if @layout.needed_by[run.job][..done].has(i) {
        (old self).ends_run(i, @panes[i], @tallies[i], run.job, @jobs, ending)
      } else {
        @panes[i] == (old @panes)[i]
      }
    }

    invariant every i, pane in @panes { rules.runs_from_earliest(pane.work, @tallies[i].running) }

    began = @tallies[at].running.times.get(run.job) else continue  // A run counts only once.
    @tallies[at].note_end(run.job, @jobs[run.job])
    proof tally.knows_activity(@tallies[at], @layout.nodes[at].needs, @jobs)
    match ending {
      :finished(_, now) => @panes[at].note_finish(@tallies[at].activity(), began, now)
      :canceled => @panes[at].note_cancel(@tallies[at].activity(), began)
    }

    // This takes a long search unless it's stated.
    prove (old self).ends_run(at, @panes[at], @tallies[at], run.job, @jobs, ending)
  }
}

// Whether a run has the name and time of the latest that this screen started in its job's position.
fn Screen.is_own(self, run: Run) -> Bool {
  run.job < @origins.size and @origins[run.job] == run.origin
}
