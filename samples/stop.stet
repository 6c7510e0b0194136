// Makes the calls of README.md's canceled refresh, and prints its frames.

import steady { Frame, Region, Screen }

fn print_views(frame: Frame) {
  for view in frame.regions {
    Console.print("{view.name} {view.appearance.name} {view.percent}")
  }
}

fn main() {
  var screen = Screen(Region { name: "feed", needs: ["posts"] })
  now = Clock.monotonic()
  screen.finish(screen.start("posts", now), :done, now + 50ms)
  print_views(screen.frame(now + 50ms))

  refresh = screen.start("posts", now + 1s)
  print_views(screen.frame(now + 1s))

  screen.cancel(refresh)
  print_views(screen.frame(now + 1020ms))
}
