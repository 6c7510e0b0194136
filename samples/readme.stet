// The first example in README.md.

import steady { Frame, Region, Screen }

fn print_views(frame: Frame) {
  for view in frame.regions {
    Console.print("{view.name} {view.appearance.name} {view.percent}")
  }
}

fn main() {
  var screen = Screen(Region {
    name: "page",
    order: :in_order,
    children: [
      Region { name: "feed", needs: ["posts"] },
      Region { name: "comments", needs: ["comments"] },
    ],
  })

  now = Clock.monotonic()
  posts = screen.start("posts", now)
  comments = screen.start("comments", now)
  _ = screen.frame(now)  // Both have placeholders, and the next change is at 200ms.

  screen.finish(comments, :done, now + 50ms)
  screen.advance(posts, 1, 4)
  print_views(screen.frame(now + 200ms))

  screen.finish(posts, :done, now + 250ms)
  _ = screen.frame(now + 250ms)  // The spinner stays, and the next change is at 700ms.
  print_views(screen.frame(now + 700ms))
}
