import steady { Appearance, Frame, Order, Region, Screen, Timing }

// Tests count their times from an arbitrary origin.
pub fn at(time: Duration) -> MonotonicTime { MonotonicTime.distant_past() + 24h + time }

// Draws a frame, and returns each region's appearance.
pub fn draw(edit screen: Screen, time: Duration) -> List<Appearance> {
  screen.frame(at(time)).regions.map(view => view.appearance)
}

// Starts a job, and finishes it as done.
pub fn run_job(edit screen: Screen, job: Str, began: Duration, ended: Duration) {
  screen.finish(screen.start(job, at(began)), :done, at(ended))
}

// A screen of one region.
pub fn page(needs: [Text], timing: Timing = Timing {}) -> Screen {
  Screen(Region { name: "page", needs, timing })
}

// A page that has had content since the frame at 50ms.
pub fn loaded_page(needs: [Text], timing: Timing = Timing {}) -> Screen {
  var screen = page(needs, timing)
  for job in needs { run_job(edit screen, job, 0ms, 50ms) }
  expect draw(edit screen, 50ms) == [:content]
  screen
}

// Rows that each need one job of their own name.
pub fn rows(names: [Text]) -> List<Region> { names.map(name => Region { name, needs: [name] }) }

// A list whose row a has had content since the frame at 50ms.
pub fn loaded_list(order: Order = :any_order) -> Screen {
  var screen = Screen(Region { name: "list", order, children: rows(["a"]) })
  run_job(edit screen, "a", 0ms, 50ms)
  expect draw(edit screen, 50ms) == [:content, :content]
  screen
}

// Each region's name, appearance and percent.
pub fn summary(frame: Frame) -> Text {
  frame.regions.map(view => "{view.name} {view.appearance.name} {view.percent}").join(", ")
}

// Draws a frame, and checks its views and its next change.
pub fn expect_frame(edit screen: Screen, time: Duration, views: Str, next_change: Duration?) {
  frame = screen.frame(at(time))
  expect summary(frame) == views
  expect frame.next_change == next_change.map(at)
}
