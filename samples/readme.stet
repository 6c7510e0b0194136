// Makes the reports of README.md's example, and prints two of its frames.

import steady { Frame, Region, Screen }

fn print_views(frame: Frame) {
  for view in frame.regions {
    Console.print("{view.name} {view.appearance.name} {view.percent}")
  }
}

fn main() {
  var screen = Screen(Region {
    name: "page",
    order: :in_order,
    children: [
      Region { name: "feed", needs: ["posts"] },
      Region { name: "comments", needs: ["comments"] },
    ],
  })

  now = Clock.monotonic()
  posts = screen.start("posts", now)
  comments = screen.start("comments", now)
  _ = screen.frame(now)

  screen.finish(comments, :done, now + 50ms)
  screen.advance(posts, 1, 4)
  print_views(screen.frame(now + 200ms))

  screen.finish(posts, :done, now + 250ms)
  _ = screen.frame(now + 250ms)
  print_views(screen.frame(now + 700ms))
}
