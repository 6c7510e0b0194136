// Makes every call, and has claims of its own that rest on the package's.

must terminate
must be proved

import steady { Region, Run, Screen }

fn deliver(edit screen: Screen, run: Run, done: Int, total: Int, now: MonotonicTime) {
  claim never panics
  claim fails == not 0 <= done <= total

  screen.advance(run, done, total)
  if done == total { screen.finish(run, :done, now) }
}

fn stop(edit screen: Screen, run: Run) {
  claim never panics

  screen.cancel(run)
}

fn main() {
  feed = Region { name: "feed", needs: ["posts", "photos"] }
  var screen = Screen(feed, weights: Map.of_pairs([("photos", 3)]))
  now = Clock.monotonic()
  posts = screen.start("posts", now)
  photos = screen.start("photos", now)
  deliver(edit screen, posts, 20, 20, now + 50ms)
  deliver(edit screen, photos, 1, 3, now + 50ms)
  stop(edit screen, screen.start("posts", now + 50ms))
  screen.add("feed", [Region { name: "ad", needs: ["ad"] }], now + 50ms)
  _ = screen.remove(["ad"])
  frame = screen.frame(now + 50ms)
  if frame.get("feed") is some(view) { Console.print("{view.name} {view.percent}") }
}
