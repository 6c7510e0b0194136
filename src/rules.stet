// The rules about what regions show. They call none of the code that they judge.
// `before` and `after` are a region's pane on either side of one call.

import ./jobs { Job, Outcome }
import ./layout { Node, Timing }
import ./pane { Pane }
import ./starts { Starts }
import ./stopwatch { Span, Stopwatch }

pub spec fn shows_children(pane: Pane) -> Bool { pane.showing is :content | :old_content(_) }

// A region is in sight exactly when its parent shows content.
pub spec fn is_nested(panes: [Pane], nodes: [Node], at: Int) -> Bool {
  if nodes[at].parent is some(parent) {
    (panes[at].showing is not :hidden) == shows_children(panes[parent])
  }
}

pub spec fn must_keep_spinning(pane: Pane, timing: Timing, now: MonotonicTime) -> Bool {
  pane.showing is :spinner(since) and now - since < timing.min_spinner
}

pub spec fn spinner_stays(before: Pane, after: Pane, timing: Timing, now: MonotonicTime) -> Bool {
  if must_keep_spinning(before, timing, now) { after.showing == before.showing }
}

// A spinner's time is counted from its first frame, which comes no sooner than the delay allows.
pub spec fn spinner_waits(before: Pane, after: Pane, timing: Timing, now: MonotonicTime) -> Bool {
  if after.showing is :spinner(since) and after.showing != before.showing {
    since == now and is_slow(before, timing, now)
  }
}

pub spec fn is_running(work: Stopwatch) -> Bool { work.running_since is not none }

// While a stopwatch is running, all the time since this counts on top of its total.
pub spec fn ticks_from(work: Stopwatch) -> MonotonicTime {
  max(work.counted_to, work.running_since else work.counted_to)
}

// The region has a whole delay ahead of it.
pub spec fn is_reset(pane: Pane) -> Bool {
  not is_running(pane.work) and pane.work.total == 0s and pane.work.counted_to == pane.added_at
}

// A delay that's running runs from the earliest start among the region's running jobs, unless that
// time has been counted already.
pub spec fn runs_from_earliest(work: Stopwatch, running: Starts) -> Bool {
  if is_running(work) { running.earliest is some(since) and runs_from(work, since) }
}

pub spec fn runs_from(work: Stopwatch, since: MonotonicTime) -> Bool {
  work.running_since == since
    and (work.spare.to <= work.spare.from or ticks_from(work) < work.spare.from)
}

spec fn covers(span: Span, time: MonotonicTime) -> Bool { span.from <= time < span.to }

// How much of the time from `from` to `to` the stopwatch has newly passed.
spec fn newly_passed(
  before: Stopwatch,
  after: Stopwatch,
  from: MonotonicTime,
  to: MonotonicTime,
) -> Int {
  max((min(to, after.counted_to) - max(from, before.counted_to)).micros(), 0)
}

// Idle time never counts, and no time counts twice. The total gains just the time that it newly
// passes and that this run or the spare stretch covers, and only such time becomes spare.
pub spec fn counts_only_work(before: Stopwatch, after: Stopwatch, run: Span) -> Bool {
  opaque

  spare = before.spare
  after.counted_to >= before.counted_to
    and (after.total - before.total).micros()
      == newly_passed(before, after, run.from, run.to)
        + newly_passed(before, after, spare.from, spare.to)
        - newly_passed(before, after, max(run.from, spare.from), min(run.to, spare.to))
    and every time: MonotonicTime {
      if covers(after.spare, time) { covers(run, time) or covers(spare, time) }
    }
}

// The count loses nothing, if the run ends no earlier than any of the times that it rests on.
// `since` is the earliest start among the jobs that are still running.
pub spec fn counts_all_work(
  before: Stopwatch,
  after: Stopwatch,
  run: Span,
  since: MonotonicTime?,
) -> Bool {
  opaque

  if run.to >= ticks_from(before) and run.to >= before.spare.to and run.to >= (since else run.to) {
    if since is none {
      after.total - before.total == run.to - ticks_from(before) and after.counted_to <= run.to
    } else {
      is_due_alike(before, after)
    }
  }
}

// A finish counts its run, and pauses the delay if it leaves no job running. The count is over if a
// job has failed, or if the pause has no time or is in a stopped region. Any other run with no time
// for its end leaves the spinner due when it was. `jobs` and `since` are as the finish leaves them.
pub spec fn counts_finish(
  before: Pane,
  after: Pane,
  needs: [Size],
  jobs: [Job],
  began: MonotonicTime,
  since: MonotonicTime?,
  now: MonotonicTime?,
) -> Bool {
  if has_failed(needs, jobs)
      or ((now is none or before.is_stopped) and not has_running(needs, jobs)) {
    is_reset(after)
  } else {
    run = Span { from: began, to: now else since else began }
    is_running(after.work) == has_running(needs, jobs)
      and counts_only_work(before.work, after.work, run)
      and counts_all_work(before.work, after.work, run, since)
      and if now is none { is_due_alike(before.work, after.work) }
  }
}

// A spinner is due at the same time by either.
pub spec fn is_due_alike(before: Stopwatch, after: Stopwatch) -> Bool {
  is_running(after) == is_running(before)
    and after.total - before.total == ticks_from(after) - ticks_from(before)
}

// A cancel stops a region, and changes nothing on screen. The delay carries on while another job
// keeps the region busy, and otherwise the count is over. `jobs` are as the cancel leaves them.
pub spec fn stops(before: Pane, after: Pane, needs: [Size], jobs: [Job]) -> Bool {
  after.is_stopped
    and after.was_seen_stopped == before.was_seen_stopped
    and after.added_at == before.added_at
    and after.showing == before.showing
    and if is_busy(needs, jobs) { is_due_alike(before.work, after.work) } else { is_reset(after) }
}

// A start sets the delay running from where it stood, or a retry from its own time. It puts any
// result out of date and ends a stop.
pub spec fn begins_work(before: Pane, after: Pane, is_retry: Bool, now: MonotonicTime) -> Bool {
  is_running(after.work)
    and not after.is_stopped
    and after.was_seen_stopped == before.was_seen_stopped
    and after.added_at == before.added_at
    and after.work.total == before.work.total
    and after.work.spare == before.work.spare
    and after.work.counted_to
      == (if is_retry { max(now, before.added_at) } else { before.work.counted_to })
    and only_expires(before, after)
    and not shows_result(after)
    and if before.showing is :content { after.showing == :old_content(now) }
}

// A job's start ends the region's stop, and the last frame showed it stopped and without a spinner.
// `jobs` are as the start leaves them.
pub spec fn resumes(before: Pane, job: Size, needs: [Size], jobs: [Job]) -> Bool {
  before.is_stopped and before.was_seen_stopped and needs.has(job) and not has_failed(needs, jobs)
}

// While a region is in sight, a frame only moves it toward its result, and gives old content its
// time. A spinner that gives way is the exception.
pub spec fn moves_forward(before: Pane, after: Pane, timing: Timing, now: MonotonicTime) -> Bool {
  after.showing == before.showing
    or after.showing is :hidden
    or (after.showing is not :old_content(_) and match before.showing {
      :content | :failure => false
      :old_content(since) => shows_result(after) or now - since >= timing.keep_old
      :hidden | :placeholder => true
      :spinner(_) => shows_result(after)
    })
}

// Between frames, all that can happen to what a region shows is that its result goes out of date.
pub spec fn only_expires(before: Pane, after: Pane) -> Bool {
  after.showing == before.showing
    or (before.showing is :content and after.showing is :old_content(_))
    or (before.showing is :failure and after.showing is :placeholder)
}

pub spec fn shows_result(pane: Pane) -> Bool { pane.showing is :content | :failure }

pub spec fn is_settled_or_hidden(pane: Pane) -> Bool {
  shows_result(pane) or pane.showing is :hidden
}

pub spec fn appears(before: Pane, after: Pane) -> Bool {
  shows_result(after) and after.showing != before.showing
}

// It has a new result or a new spinner.
pub spec fn comes_forward(before: Pane, after: Pane) -> Bool {
  after.showing is :content | :failure | :spinner(_) and after.showing != before.showing
}

// Each earlier sibling shows its result, and nothing in sight inside them is waiting.
pub spec fn predecessors_are_settled(panes: [Pane], nodes: [Node], parent: Int, at: Int) -> Bool {
  every other in parent + 1..at {
    is_settled_or_hidden(panes[other])
      and if nodes[other].parent == parent { shows_result(panes[other]) }
  }
}

// Its parent shows content, and has no order that holds it back.
pub spec fn is_let_in(panes: [Pane], nodes: [Node], at: Int) -> Bool {
  if nodes[at].parent is some(parent) {
    panes[parent].showing is :content
      and if nodes[parent].order is :in_order {
        every other in parent + 1..at { is_settled_or_hidden(panes[other]) }
      }
  }
}

// It's let in, and so is every region around it, however far out.
pub spec fn has_turn(panes: [Pane], nodes: [Node], at: Int) -> Bool {
  opaque

  every outer in 0..=at {
    if at < nodes[outer].end { is_let_in(panes, nodes, outer) }
  }
}

// No ordered region around it, however far out, has an unsettled child ahead of it.
pub spec fn jumps_no_queue(panes: [Pane], nodes: [Node], at: Int) -> Bool {
  every outer in 0..=at {
    if at < nodes[outer].end and nodes[outer].parent is some(parent) {
      if nodes[parent].order is :in_order { predecessors_are_settled(panes, nodes, parent, outer) }
    }
  }
}

// Whether a region may have appeared in the frame that left these panes.
pub spec fn had_its_turn(panes: [Pane], nodes: [Node], at: Int) -> Bool {
  if nodes[at].parent is some(parent) {
    panes[parent].showing is :content and match nodes[parent].order {
      :any_order => true
      :in_order => predecessors_are_settled(panes, nodes, parent, at)
      :together => every other, node in nodes {
        if node.parent == parent { shows_result(panes[other]) }
      }
    }
  }
}

// A share is never below `done` of `total`, and is less than a millionth above it.
pub spec fn is_share(share: Int, done: Int, total: Int) -> Bool {
  if total == 0 { share == 0 } else { 0 <= share * total - done * 1_000_000 < total }
}

// A job that fails keeps the progress that it had made.
pub spec fn ends_as(before: Job, after: Job, outcome: Outcome) -> Bool {
  match outcome {
    :done => after is :done
    :failed => before is :running(_, share) and after == :failed(share)
  }
}

pub spec fn is_done(needs: [Size], jobs: [Job]) -> Bool {
  every job in needs { jobs[job] is :done }
}

pub spec fn has_failed(needs: [Size], jobs: [Job]) -> Bool {
  any job in needs { jobs[job] is :failed(_) }
}

pub spec fn has_ended(needs: [Size], jobs: [Job]) -> Bool {
  is_done(needs, jobs) or has_failed(needs, jobs)
}

// Every job that a region needs is done or has failed. A forgotten job's position doesn't count.
pub spec fn have_all_ended(nodes: [Node], jobs: [Job]) -> Bool {
  every node in nodes {
    every job in node.needs { jobs[job] is :done | :failed(_) }
  }
}

pub spec fn has_running(needs: [Size], jobs: [Job]) -> Bool {
  any job in needs { jobs[job] is :running(_, _) }
}

pub spec fn is_busy(needs: [Size], jobs: [Job]) -> Bool {
  has_running(needs, jobs) and not has_failed(needs, jobs)
}

// A result is the one that the jobs have now, and the delay runs exactly while the region is busy.
// None of it carries over to a retry.
pub spec fn matches_work(pane: Pane, needs: [Size], jobs: [Job]) -> Bool {
  (if pane.showing is :content { is_done(needs, jobs) })
    and (if pane.showing is :failure { has_failed(needs, jobs) })
    and is_running(pane.work) == is_busy(needs, jobs)
    and if has_failed(needs, jobs) { is_reset(pane) }
}

// A spinner somewhere inside it hasn't had its minimum time.
pub spec fn shelters(panes: [Pane], nodes: [Node], at: Int, now: MonotonicTime) -> Bool {
  any inner in at + 1..nodes[at].end { must_keep_spinning(panes[inner], nodes[inner].timing, now) }
}

pub spec fn is_slow(pane: Pane, timing: Timing, now: MonotonicTime) -> Bool {
  is_running(pane.work) and pane.work.total + (now - ticks_from(pane.work)) >= timing.delay
}

// Whether what the region shows has had its time.
pub spec fn wait_is_over(pane: Pane, timing: Timing, now: MonotonicTime) -> Bool {
  match pane.showing {
    :placeholder => is_slow(pane, timing, now)
    :old_content(since) => now - since >= timing.keep_old
    :spinner(since) => now - since >= timing.min_spinner
    :hidden | :content | :failure => false
  }
}

// A screen between two calls.
pub spec data Scene { panes: List<Pane>, nodes: List<Node>, jobs: List<Job> }

// A frame notes whether it shows a stop. It ends the count of a region whose work has ended, and
// leaves any other's delay alone.
pub spec fn Scene.notes_frame(self, after: Pane, at: Int) -> Bool {
  after.is_stopped == @panes[at].is_stopped
    and after.added_at == @panes[at].added_at
    and after.was_seen_stopped == (after.is_stopped and after.showing is not :spinner(_))
    and if has_ended(@nodes[at].needs, @jobs) {
      is_reset(after)
    } else {
      after.work == @panes[at].work
    }
}

// Its work has ended, and showing the result would cut no spinner short.
pub spec fn Scene.could_appear(self, at: Int, now: MonotonicTime) -> Bool {
  opaque

  not must_keep_spinning(@panes[at], @nodes[at].timing, now)
    and (is_done(@nodes[at].needs, @jobs)
      or (has_failed(@nodes[at].needs, @jobs) and not shelters(@panes, @nodes, at, now)))
}

// It could appear, and so could any siblings that have to appear with it.
pub spec fn Scene.group_could_appear(self, at: Int, now: MonotonicTime) -> Bool {
  @could_appear(at, now)
    and if @nodes[at].parent is some(parent) and @nodes[parent].order is :together {
      every other, node in @nodes {
        if node.parent == parent { @could_appear(other, now) }
      }
    }
}

pub spec fn Scene.keeps_old(self, at: Int, now: MonotonicTime) -> Bool {
  @panes[at].showing is :old_content(since)
    and (now - since < @nodes[at].timing.keep_old or shelters(@panes, @nodes, at, now))
}

// It's stopped, with no job running and no result to show.
pub spec fn Scene.is_stalled(self, at: Int) -> Bool {
  opaque

  @panes[at].is_stopped
    and not has_running(@nodes[at].needs, @jobs)
    and not has_ended(@nodes[at].needs, @jobs)
}

// A stalled region goes together with it.
pub spec fn Scene.is_beside_stop(self, at: Int) -> Bool {
  @nodes[at].parent is some(parent)
    and @nodes[parent].order is :together
    and any other, node in @nodes { node.parent == parent and @is_stalled(other) }
}

// It's stalled, and in sight in `shown`.
pub spec fn Scene.shows_stop(self, shown: [Pane], at: Int) -> Bool {
  shown[at].showing is not :hidden and @is_stalled(at)
}

// A stalled region that's in sight in `shown` is in or inside one of its ordered predecessors.
pub spec fn Scene.follows_stop(self, shown: [Pane], at: Int) -> Bool {
  @nodes[at].parent is some(parent)
    and @nodes[parent].order is :in_order
    and any other in parent + 1..at { @shows_stop(shown, other) }
}

// It follows a stop, or a region around it does, however far out.
pub spec fn Scene.is_behind_stop(self, shown: [Pane], at: Int) -> Bool {
  opaque

  any outer in 0..=at { at < @nodes[outer].end and @follows_stop(shown, outer) }
}

// Its spinner has had its time, and it's stalled, or has a result that a stop holds back.
pub spec fn Scene.gives_way(self, shown: [Pane], at: Int, now: MonotonicTime) -> Bool {
  @panes[at].showing is :spinner(_)
    and not must_keep_spinning(@panes[at], @nodes[at].timing, now)
    and (@is_stalled(at)
      or (has_ended(@nodes[at].needs, @jobs)
        and (@is_beside_stop(at) or @is_behind_stop(shown, at))))
}

// Nothing about the region is overdue: old content has gone once it has had its time, and so has a
// spinner that should give way. When it's the region's turn, it has any result or spinner that it
// could have.
pub spec fn Scene.is_up_to_date(self, at: Int, now: MonotonicTime) -> Bool {
  pane = @panes[at]
  (if @nodes[at].parent is none { pane.showing is not :hidden })
    and (if pane.showing is :old_content(_) { @keeps_old(at, now) })
    and not @gives_way(@panes, at, now)
    and @notes_frame(pane, at)
    and if has_turn(@panes, @nodes, at) {
      (if @group_could_appear(at, now) { shows_result(pane) })
        and if is_slow(pane, @nodes[at].timing, now) { pane.showing is not :placeholder }
    }
}

// Some region's wait isn't over now, and is over by the later time.
pub spec fn Scene.has_deadline_by(self, now: MonotonicTime, later: MonotonicTime) -> Bool {
  any at, node in @nodes {
    not wait_is_over(@panes[at], node.timing, now) and wait_is_over(@panes[at], node.timing, later)
  }
}

// `next` is the first time after now at which a wait runs out. The clock's last time stands in for
// a deadline beyond its range, so a spinner with a huge minimum doesn't give none.
pub spec fn Scene.is_next_deadline(self, next: MonotonicTime?, now: MonotonicTime) -> Bool {
  (every time: MonotonicTime {
    if comes_before(time, next) { not @has_deadline_by(now, time) }
  })
    and if next is some(time) {
      time > now and (@has_deadline_by(now, time) or time == MonotonicTime.distant_future())
    } else {
      now == MonotonicTime.distant_future()
        or every at, node in @nodes { not must_keep_spinning(@panes[at], node.timing, now) }
    }
}

// A deadline of none never comes.
pub spec fn comes_before(time: MonotonicTime, deadline: MonotonicTime?) -> Bool {
  if deadline is some(limit) { time < limit }
}

// Nothing was overdue at the time `drawn`, and no wait has run out since.
pub spec fn Scene.is_quiet_since(self, drawn: MonotonicTime, now: MonotonicTime) -> Bool {
  (every at in 0..@nodes.size { @is_up_to_date(at, drawn) }) and not @has_deadline_by(drawn, now)
}

// Every region's work has ended, and every spinner has had its time.
pub spec fn Scene.has_nothing_to_wait_for(self, now: MonotonicTime) -> Bool {
  every at, node in @nodes {
    has_ended(node.needs, @jobs) and not must_keep_spinning(@panes[at], node.timing, now)
  }
}
