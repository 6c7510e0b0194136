// Laws about several calls, as a caller sees them. This file is only here for its proofs.

part of steady

// A caller who sleeps until `next_change` misses nothing. The second frame also leaves the screen
// as it was, so the same holds for a third.
fn draw_twice(edit screen: Screen, now: MonotonicTime, other: MonotonicTime) -> ProofOnly<Bool> {
  claim result

  first = screen.frame(now)
  if first.next_change is some(wake) and other >= wake { return proof_only(true) }

  spec between = screen

  // No wait runs out, so no pane changes.
  prove between.scene().is_quiet_since(now, other)
  second = screen.frame(other)
  prove screen.panes == between.panes

  // The meters have already caught up with those panes.
  prove every at, meter in between.meters {
    if load_rules.shows_waiting(between.scene(), at) { meter.is_loading }
  }

  prove every at, meter in screen.meters { identical(meter, between.meters[at]) }
  prove identical(screen, between)

  // A view says only what its pane and its meter do.
  prove every at, view in second.regions { view == first.regions[at] }
  proof_only(second.regions == first.regions and identical(screen, between))
}

// Splitting work into jobs makes no difference, in a first load or a reload. If one job ends as the
// next starts, a region that needs both is due its spinner at the same time as it was, unless a
// cancel has stopped it or that time is out of order.
fn hand_over(edit screen: Screen, run: Run, next: Str, now: MonotonicTime) -> ProofOnly<Bool> {
  claim if succeeds { result }

  spec before = screen

  screen.finish(run, :done, now)
  spec between = screen
  prove every at in 0..before.layout.nodes.size {
    was = before.panes[at].work
    work = between.panes[at].work
    if before.can_hand_over(at, now) {
      if rules.is_running(work) {
        rules.is_due_alike(was, work)
          and between.tallies[at].running.earliest is some(since)
          and since <= now
      } else {
        work.total - was.total == now - rules.ticks_from(was) and work.counted_to <= now
      }
    }
  }

  started = screen.start(next, now)
  prove every at, node in before.layout.nodes {
    if before.can_hand_over(at, now) and node.needs.has(started.job) {
      rules.is_due_alike(before.panes[at].work, screen.panes[at].work)
    }
  }

  proof_only(
    every at,
    node in before.layout.nodes {
      if before.can_hand_over(at, now) and node.needs.has(started.job) {
        every time: MonotonicTime {
          rules.is_slow(screen.panes[at], node.timing, time)
            == rules.is_slow(before.panes[at], node.timing, time)
        }
      }
    },
  )
}

// The region is busy, no cancel has stopped it, and this time is in order for it.
spec fn Screen.can_hand_over(self, at: Int, now: MonotonicTime) -> Bool {
  rules.is_busy(@layout.nodes[at].needs, @jobs)
    and not @panes[at].is_stopped
    and @is_in_order(at, now)
}

// This time is no earlier than any that the region's delay rests on.
spec fn Screen.is_in_order(self, at: Int, now: MonotonicTime) -> Bool {
  now >= @panes[at].work.counted_to
    and now >= @panes[at].work.spare.to
    and every _, began in @tallies[at].running.times { now >= began }
}

// Pressing Stop loses nothing. However far a job got, and even if it was started again, a cancel
// leaves every job as it was before, and the answers that then come late make no difference.
fn press_stop(
  edit screen: Screen,
  name: Str,
  done: Int,
  total: Int,
  late: Outcome,
  now: MonotonicTime,
) -> ProofOnly<Bool> {
  claim if succeeds { result }

  spec before = screen.jobs

  first = screen.start(name, now)
  screen.advance(first, done, total)
  second = screen.start(name, now)
  screen.cancel(second)
  screen.finish(first, late, now)
  screen.finish(second, late, now)
  proof_only(before[first.job] is :running(_, _) or screen.jobs == before)
}
