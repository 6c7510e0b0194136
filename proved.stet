// Laws about several calls, as a caller sees them. This file is only here for its proofs.

import ./steady { Frame, Screen }

// A caller who sleeps until `next_change` misses nothing. The second frame also leaves the screen
// as it was, so the same holds for a third.
pub fn draw_twice(
  edit screen: Screen,
  now: MonotonicTime,
  other: MonotonicTime,
) -> ProofOnly<Bool> {
  claim result

  first = screen.frame(now)
  spec between = screen
  second = screen.frame(other)
  is_early = if first.next_change is some(wake) { other < wake } else { true }
  proof_only(
    if is_early {
      second.regions == first.regions and identical(screen, between)
    }
  )
}
