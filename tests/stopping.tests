// What a region does once a cancel has stopped it, with the default timing.

import steady { Outcome, Region, Screen }
import ./helpers { at, draw, expect_frame, page, rows, run_job, summary }

test "a stopped region's spinner gives way, and its next start gets a whole new delay" {
  var screen = page(["a"])
  run = screen.start("a", at(0ms))
  expect draw(edit screen, 200ms) == [:spinner]
  screen.cancel(run)
  expect_frame(edit screen, 900ms, "page placeholder 0", none)
  expect screen.frame(at(900ms)).regions[0].is_loading
  _ = screen.start("a", at(1000ms))
  expect_frame(edit screen, 1000ms, "page placeholder 0", 1200ms)
  expect draw(edit screen, 1200ms) == [:spinner]
}

test "a spinner that waits for an unstarted job stays, until that job is started and canceled" {
  var screen = page(["a", "b"])
  a = screen.start("a", at(0ms))
  expect_frame(edit screen, 200ms, "page spinner 0", 700ms)
  screen.finish(a, :done, at(300ms))
  expect_frame(edit screen, 900ms, "page spinner 50", none)
  screen.cancel(screen.start("b", at(1000ms)))
  expect_frame(edit screen, 1000ms, "page placeholder 50", none)
}

test "a stopped region carries on while another of its jobs is running" {
  children = [Region { name: "x", needs: ["a"] }, Region { name: "y", needs: ["a", "b"] }]
  var screen = Screen(Region { name: "page", children })
  a = screen.start("a", at(0ms))
  b = screen.start("b", at(0ms))
  screen.cancel(a)
  expect_frame(edit screen, 200ms, "page content 0, x placeholder 0, y spinner 0", 700ms)
  screen.finish(b, :done, at(800ms))
  expect_frame(edit screen, 800ms, "page content 50, x placeholder 0, y placeholder 50", none)
  _ = screen.start("a", at(1000ms))
  expect_frame(edit screen, 1000ms, "page content 0, x placeholder 0, y placeholder 0", 1200ms)
}

test "a spinner carries on if a start comes before a frame has taken it away" {
  var screen = page(["a"])
  first = screen.start("a", at(0ms))
  expect draw(edit screen, 200ms) == [:spinner]
  screen.cancel(first)
  second = screen.start("a", at(900ms))
  expect draw(edit screen, 900ms) == [:spinner]
  screen.finish(second, :done, at(950ms))
  expect_frame(edit screen, 950ms, "page content 100", none)
}

test "a stopped region's spinner has its minimum time, and its bar doesn't fall" {
  var screen = page(["a"])
  run = screen.start("a", at(0ms))
  screen.advance(run, 1, 2)
  expect draw(edit screen, 200ms) == [:spinner]
  screen.cancel(run)
  expect_frame(edit screen, 699ms, "page spinner 50", 700ms)
  expect_frame(edit screen, 700ms, "page placeholder 50", none)
}

test "a start of any of its own jobs ends a region's stop, and one inside it doesn't" {
  var screen = Screen(Region { name: "page", needs: ["a", "b"], children: rows(["inner"]) })
  a = screen.start("a", at(0ms))
  expect draw(edit screen, 200ms) == [:spinner, :hidden]
  screen.cancel(a)
  job = each("b", "inner")
  screen.finish(screen.start(job, at(300ms)), :done, at(400ms))
  expect draw(edit screen, 900ms) == [if job == "b" { :spinner } else { :placeholder }, :hidden]
}

test "a stopped region gets a whole new delay, even if a job starts just as its last one ends" {
  var screen = page(["a", "b"])
  b = screen.start("b", at(0ms))
  screen.cancel(screen.start("a", at(0ms)))
  screen.finish(b, :done, at(150ms))
  _ = screen.start("a", at(150ms))
  expect_frame(edit screen, 150ms, "page placeholder 50", 350ms)
}

test "a spinner gives way even if it isn't its region's turn" {
  var screen = Screen(Region { name: "list", order: :in_order, children: rows(["a", "b"]) })
  screen.finish(screen.start("a", at(0ms)))
  b = screen.start("b", at(0ms))
  expect draw(edit screen, 200ms) == [:content, :content, :spinner]
  _ = screen.start("a", at(900ms))
  screen.cancel(b)
  expect draw(edit screen, 900ms) == [:content, :old_content, :placeholder]
}

test "a spinner gives way if a stopped sibling holds its result back" {
  children = [Region { name: "x", needs: ["a"] }, Region { name: "y", needs: ["b"] }]
  var screen = Screen(Region { name: "page", order: :together, children })
  a = screen.start("a", at(0ms))
  b = screen.start("b", at(0ms))
  expect draw(edit screen, 200ms) == [:content, :spinner, :spinner]
  screen.finish(a, :done, at(300ms))
  if each(false, true) { screen.cancel(screen.start("a", at(300ms))) }
  screen.cancel(b)
  expect_frame(edit screen, 300ms, "page content 50, x spinner 99, y spinner 0", 700ms)
  expect_frame(edit screen, 700ms, "page content 50, x placeholder 99, y placeholder 0", none)
  expect screen.frame(at(700ms)).regions.all(view => view.is_loading)
  again = screen.start("b", at(1000ms))
  expect draw(edit screen, 1200ms) == [:content, :placeholder, :spinner]
  screen.finish(again, :done, at(1800ms))
  expect_frame(edit screen, 1800ms, "page content 100, x content 100, y content 100", none)
}

test "a spinner gives way if a stopped predecessor holds its result back" {
  y = Region { name: "y", needs: ["b"] }
  var screen = Screen(Region { name: "page", order: :in_order, children: [y] })
  b = screen.start("b", at(0ms))
  expect draw(edit screen, 200ms) == [:content, :spinner]
  screen.add("page", [Region { name: "x", needs: ["a"] }], at(300ms), before: "y")
  a = screen.start("a", at(300ms))
  screen.finish(b, :done, at(400ms))
  expect_frame(edit screen, 800ms, "page content 50, x spinner 0, y spinner 99", 1300ms)
  screen.cancel(a)
  expect_frame(edit screen, 900ms, "page content 50, x spinner 0, y placeholder 99", 1300ms)
}

test "a stop inside an outer region's predecessor holds a result back, if it's in sight" {
  later = Region { name: "later", children: rows(["b"]) }
  var screen = Screen(Region { name: "page", order: :in_order, children: [later] })
  b = screen.start("b", at(0ms))
  expect draw(edit screen, 200ms) == [:content, :content, :spinner]
  is_in_sight = each(true, false)
  needs: List<Text> = if is_in_sight { [] } else { ["unstarted"] }
  earlier = Region { name: "earlier", needs, children: rows(["a"]) }
  screen.add("page", [earlier], at(300ms), before: "later")
  screen.cancel(screen.start("a", at(300ms)))
  screen.finish(b, each(Outcome.all), at(400ms))
  expect draw(edit screen, 700ms)[4] == if is_in_sight { :placeholder } else { :spinner }
}

test "content that a cancel brings back waits behind a stopped sibling, until that's removed" {
  y = Region { name: "y", needs: ["b"] }
  var screen = Screen(Region { name: "page", order: :in_order, children: [y] })
  run_job(edit screen, "b", 0ms, 50ms)
  expect draw(edit screen, 50ms) == [:content, :content]
  screen.add("page", [Region { name: "x", needs: ["a"] }], at(1000ms), before: "y")
  runs = ["a", "b"].map(job => screen.start(job, at(1000ms)))
  for run in runs { screen.cancel(run) }
  expect_frame(edit screen, 1020ms, "page content 50, x placeholder 0, y old_content 99", 1300ms)
  expect_frame(edit screen, 1300ms, "page content 50, x placeholder 0, y placeholder 99", none)
  expect screen.remove(["x"]).is_empty()
  expect_frame(edit screen, 1400ms, "page content 100, y content 100", none)
}

test "a region stays stopped through an add or a removal, and an added one isn't stopped" {
  x = Region { name: "x", needs: ["a", "b"] }
  var screen = Screen(Region { name: "page", children: rows(["c"]) + [x] })
  b = screen.start("b", at(0ms))
  screen.cancel(screen.start("a", at(0ms)))
  screen.add("page", [Region { ..x, name: "y" }], at(0ms), before: "x")
  _ = screen.remove(["c"])
  expect draw(edit screen, 200ms) == [:content, :spinner, :spinner]
  screen.finish(b, :done, at(800ms))
  expect_frame(edit screen, 800ms, "page content 50, y spinner 50, x placeholder 50", none)
}

test "a new attempt begins at 0, if a frame has shown the region stopped and without a spinner" {
  var screen = Screen(Region { name: "page", children: [Region { name: "x", needs: ["a"] }] })
  first = screen.start("a", at(0ms))
  screen.advance(first, 9, 10)
  expect_frame(edit screen, 200ms, "page content 90, x spinner 90", 700ms)
  screen.cancel(first)
  was_seen = each(true, false)
  if was_seen {
    expect_frame(edit screen, 900ms, "page content 90, x placeholder 90", none)
  }

  second = screen.start("a", at(5000ms))
  kept = "page content 90, x spinner 90"
  expect summary(screen.frame(at(5000ms)))
    == if was_seen { "page content 0, x placeholder 0" } else { kept }
  screen.advance(second, 1, 10)
  expect summary(screen.frame(at(5200ms)))
    == if was_seen { "page content 10, x spinner 10" } else { kept }
}

test "a new attempt leaves the bar of an outer region that has a spinner" {
  var screen = Screen(Region { name: "page", needs: ["p"], children: rows(["a"]) })
  p = screen.start("p", at(0ms))
  a = screen.start("a", at(0ms))
  screen.advance(a, 9, 10)
  expect_frame(edit screen, 200ms, "page spinner 45, a hidden 90", 700ms)
  for run in [p, a] { screen.cancel(run) }
  expect_frame(edit screen, 300ms, "page spinner 45, a hidden 90", 700ms)
  _ = screen.start("a", at(400ms))
  expect_frame(edit screen, 400ms, "page spinner 45, a hidden 0", 700ms)
}

test "a new attempt leaves the bar of an outer region in which another job is running" {
  var screen = Screen(Region { name: "page", children: rows(["a", "b", "c"]) })
  runs = ["a", "b", "c"].map(job => screen.start(job, at(0ms)))
  for run in runs { screen.advance(run, 9, 10) }
  _ = screen.frame(at(0ms))
  for run in runs { screen.cancel(run) }
  _ = screen.frame(at(10ms))
  a = screen.start("a", at(1s))
  b = screen.start("b", at(1s))
  screen.finish(a, :done, at(1s))

  // With nothing else running, c's start begins the page's load once more, without a and b.
  is_b_done = each(false, true)
  if is_b_done { screen.finish(b, :done, at(1s)) }
  _ = screen.start("c", at(1s))
  expect screen.frame(at(1s)).regions[0].percent == if is_b_done { 0 } else { 33 }
}

test "restarting the one job that's still running in a stopped region is a new attempt" {
  var screen = page(["a", "b"])
  a = screen.start("a", at(0ms))
  screen.advance(screen.start("b", at(0ms)), 1, 2)
  screen.cancel(a)
  expect_frame(edit screen, 100ms, "page placeholder 25", 200ms)
  _ = screen.start("b", at(150ms))
  expect_frame(edit screen, 150ms, "page placeholder 0", 200ms)
}

test "a second Stop before the next frame makes a second new attempt" {
  var screen = page(["a", "b"])
  screen.cancel(screen.start("a", at(0ms)))
  expect_frame(edit screen, 100ms, "page placeholder 0", none)
  run_job(edit screen, "a", 1000ms, 1050ms)
  b = screen.start("b", at(1050ms))
  is_stopped_again = each(false, true)
  if is_stopped_again {
    screen.cancel(b)
    _ = screen.start("b", at(1050ms))
    expect_frame(edit screen, 1050ms, "page placeholder 0", 1250ms)
  } else {
    expect_frame(edit screen, 1050ms, "page placeholder 50", 1200ms)
  }
}
