// Laws about several calls, as a caller sees them. This file is only here for its proofs.

part of steady

// A caller who sleeps until `next_change` misses nothing. The second frame also leaves the screen
// as it was, so the same holds for a third.
fn draw_twice(edit screen: Screen, now: MonotonicTime, other: MonotonicTime) -> ProofOnly<Bool> {
  claim result

  first = screen.frame(now)
  if first.next_change is some(wake) and other >= wake { return proof_only(true) }

  spec between = screen

  // No wait runs out, so no pane changes.
  prove between.scene().is_quiet_since(now, other)
  second = screen.frame(other)
  prove screen.panes == between.panes

  // The meters have already caught up with those panes.
  prove every at, meter in screen.meters { identical(meter, between.meters[at]) }
  prove identical(screen, between)

  // A view says only what its pane and its meter do.
  prove every at, view in second.regions { view == first.regions[at] }
  proof_only(second.regions == first.regions and identical(screen, between))
}
