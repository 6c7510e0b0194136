import steady { Appearance, Frame, Screen }

// Tests count their times from an arbitrary origin.
pub fn at(time: Duration) -> MonotonicTime { MonotonicTime.distant_past() + 24h + time }

// Draws a frame, and returns each region's appearance.
pub fn draw(edit screen: Screen, time: Duration) -> List<Appearance> {
  screen.frame(at(time)).regions.map(view => view.appearance)
}
