// Canceling a run, with the default timing.

import steady { Order, Outcome, Region, Screen }
import ./helpers { at, draw, expect_frame, loaded_page, page, rows, summary }

// A page whose job a failed at 50ms, a quarter of the way through.
fn failed_page() -> Screen {
  var screen = page(["a"])
  run = screen.start("a", at(0ms))
  screen.advance(run, 1, 4)
  screen.finish(run, :failed, at(50ms))
  expect summary(screen.frame(at(50ms))) == "page failure 25"
  screen
}

test "a canceled refresh shows its content once more, and its late answer is ignored" {
  var screen = loaded_page(["a"])
  run = screen.start("a", at(1000ms))
  expect draw(edit screen, 1000ms) == [:old_content]
  screen.cancel(run)
  expect_frame(edit screen, 1020ms, "page content 100", none)
  frame = screen.frame(at(1020ms))
  expect not frame.regions[0].is_loading
  screen.finish(run, :failed, at(1030ms))
  expect screen.frame(at(1030ms)).regions == frame.regions
}

test "a canceled retry shows its failure, as far as it had got" {
  var screen = failed_page()
  run = screen.start("a", at(1000ms))
  expect summary(screen.frame(at(1000ms))) == "page placeholder 0"
  screen.cancel(run)
  frame = screen.frame(at(1100ms))
  expect summary(frame) == "page failure 25" and not frame.regions[0].is_loading
}

test "a cancel goes back to before the runs that were replaced, which can't be canceled" {
  var screen = loaded_page(["a"])
  first = screen.start("a", at(1000ms))
  second = screen.start("a", at(1100ms))
  screen.cancel(first)
  expect_frame(edit screen, 1150ms, "page old_content 0", 1300ms)
  screen.cancel(second)
  expect summary(screen.frame(at(1200ms))) == "page content 100"
}

test "a job that was forgotten has no earlier result to go back to" {
  x = Region { name: "x", needs: ["a"] }
  var screen = Screen(Region { name: "page", children: [x] })
  screen.finish(screen.start("a", at(0ms)), :done, at(50ms))
  expect draw(edit screen, 50ms) == [:content, :content]
  earlier = screen.start("a", at(1000ms))
  _ = screen.remove(["x"])
  screen.add("page", [x], at(1000ms))
  later = screen.start("a", at(1000ms))
  screen.cancel(earlier)
  expect_frame(edit screen, 1050ms, "page content 0, x placeholder 0", 1200ms)
  screen.cancel(later)
  expect_frame(edit screen, 1100ms, "page content 0, x placeholder 0", none)
}

test "canceling changes nothing if the run has ended, or is another screen's" {
  var screen = page(["a", "b"]), other = page(["a", "b", "c"])
  finished = screen.start("a", at(0ms))
  screen.finish(finished, each(Outcome.all), at(10ms))
  canceled = screen.start("b", at(0ms))
  screen.cancel(canceled)
  if each(false, true) { _ = screen.start("b", at(0ms)) }
  before = copy screen
  screen.cancel(finished)
  screen.cancel(canceled)
  for job in ["c", "a", "b"] { screen.cancel(other.start(job, at(5ms))) }
  expect screen == before
}

test "a cancel doesn't lower the bar" {
  var screen = failed_page()
  run = screen.start("a", at(1000ms))
  screen.advance(run, 4, 5)
  expect summary(screen.frame(at(1000ms))) == "page placeholder 80"
  screen.cancel(run)
  expect summary(screen.frame(at(1100ms))) == "page failure 80"
}

test "a result that a cancel brings back waits for the spinner's minimum time" {
  was_done = each(true, false)
  var screen = if was_done { loaded_page(["a"]) } else { failed_page() }
  run = screen.start("a", at(1000ms))
  expect draw(edit screen, 1300ms) == [:spinner]
  screen.cancel(run)
  expect draw(edit screen, 1799ms) == [:spinner]
  expect draw(edit screen, 1800ms) == [if was_done { :content } else { :failure }]
}

test "a job that's done again counts in full, and its content waits for its siblings" {
  order: Order = each(:in_order, :together)
  var screen = Screen(Region { name: "list", order, children: rows(["a", "b"]) })
  for job in ["a", "b"] { screen.finish(screen.start(job, at(0ms))) }
  _ = screen.frame(at(0ms))
  a = screen.start("a", at(1000ms))
  screen.cancel(screen.start("b", at(1000ms)))
  expect summary(screen.frame(at(1050ms))) == "list content 50, a old_content 0, b old_content 99"
  screen.cancel(a)
  expect summary(screen.frame(at(1100ms))) == "list content 100, a content 100, b content 100"
}

test "behind a failure, a cancel ends the load" {
  var screen = Screen(Region { name: "page", needs: ["user"], children: rows(["a"]) })
  a = screen.start("a", at(0ms))
  screen.finish(screen.start("user", at(0ms)), :failed)
  expect screen.frame(at(0ms)).regions[1].is_loading
  screen.cancel(a)
  expect not screen.frame(at(10ms)).regions[1].is_loading
}
