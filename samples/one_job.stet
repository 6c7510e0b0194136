// Loads one region, and prints its progress.

import steady { Region, Screen }

fn main() {
  var screen = Screen(Region { name: "feed", needs: ["posts"] })
  now = Clock.monotonic()
  posts = screen.start("posts", now)
  screen.finish(posts, :done, now + 50ms)
  for view in screen.frame(now + 50ms).regions { Console.print("{view.name} {view.percent}") }
}
