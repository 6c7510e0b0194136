// One region, with the default timing: a delay of 200ms, spinners of at least 500ms, and old
// content for 300ms. chains.tests has the rules for how several runs add up to the delay.

import steady { Outcome, Timing }
import ./helpers { at, draw, expect_frame, loaded_page, page }

test "a region waits as a placeholder until its work starts" {
  var screen = page(["posts"])
  expect_frame(edit screen, 1h, "page placeholder 0", none)
  frame = screen.frame(at(1h))
  expect frame.get("page") == frame.regions[0] and frame.get("posts") is none
}

test "quick work never shows a spinner" {
  var screen = page(["posts"])
  posts = screen.start("posts", at(0ms))
  expect_frame(edit screen, 0ms, "page placeholder 0", 200ms)
  expect draw(edit screen, 199ms) == [:placeholder]
  screen.finish(posts)
  expect_frame(edit screen, 200ms, "page content 100", none)
}

test "a spinner stays for its minimum time, however the work ends" {
  var screen = page(["posts"])
  outcome = each(Outcome.all)
  posts = screen.start("posts", at(0ms))
  expect draw(edit screen, 200ms) == [:spinner]
  screen.finish(posts, outcome)
  expect_frame(edit screen, 210ms, "page spinner {if outcome is :done { 99 } else { 0 }}", 700ms)
  expect draw(edit screen, 699ms) == [:spinner]
  expect draw(edit screen, 700ms) == [if outcome is :done { :content } else { :failure }]
}

test "a late frame doesn't shorten a spinner" {
  var screen = page(["posts"])
  posts = screen.start("posts", at(0ms))
  expect draw(edit screen, 650ms) == [:spinner]
  screen.finish(posts)
  expect draw(edit screen, 1149ms) == [:spinner]
  expect draw(edit screen, 1150ms) == [:content]
}

test "slow work that ends before anyone draws needs no spinner" {
  var screen = page(["posts"])
  screen.finish(screen.start("posts", at(0ms)))
  expect draw(edit screen, 5s) == [:content]
}

test "a reload keeps the old content briefly" {
  var screen = loaded_page(["posts"])
  _ = screen.start("posts", at(1000ms))
  expect_frame(edit screen, 1000ms, "page old_content 0", 1300ms)
  expect draw(edit screen, 1299ms) == [:old_content]
  expect draw(edit screen, 1300ms) == [:spinner]
}

test "a placeholder fills the gap if the old content goes before the delay is up" {
  var screen = loaded_page(["posts"], Timing { keep_old: 50ms })
  _ = screen.start("posts", at(1000ms))
  expect draw(edit screen, 1050ms) == [:placeholder]
  expect draw(edit screen, 1200ms) == [:spinner]
}

test "restarting a job doesn't put off its spinner, and its earlier answer is ignored" {
  var screen = page(["posts"])
  first = screen.start("posts", at(0ms))
  second = screen.start("posts", at(150ms))
  screen.finish(first, each(Outcome.all))
  expect draw(edit screen, 200ms) == [:spinner]
  screen.finish(second)
  expect draw(edit screen, 700ms) == [:content]
}

test "a poll's answer doesn't show if its next start comes before a frame" {
  var screen = page(["a"])
  first = screen.start("a", at(0ms))
  expect_frame(edit screen, 200ms, "page spinner 0", 700ms)
  screen.finish(first, :done, at(1000ms))
  second = screen.start("a", at(1000ms))
  expect_frame(edit screen, 1000ms, "page spinner 0", none)
  screen.finish(second, :done, at(2000ms))
  expect_frame(edit screen, 2000ms, "page content 100", none)
}

test "a failure stays until the job that failed is tried again" {
  var screen = page(["user", "posts"])
  screen.finish(screen.start("user", at(0ms)), :failed)
  expect draw(edit screen, 0ms) == [:failure]
  _ = screen.start("posts", at(1s))
  expect draw(edit screen, 2s) == [:failure]
  _ = screen.start("user", at(2s))
  expect draw(edit screen, 2199ms) == [:placeholder]
}

test "retrying one of two failed jobs shows no sign of work" {
  var screen = page(["a", "b"])
  runs = ["a", "b"].map(job => screen.start(job, at(0ms)))
  for run in runs { screen.finish(run, :failed, at(50ms)) }
  expect_frame(edit screen, 50ms, "page failure 0", none)
  screen.advance(screen.start("a", at(1000ms)), 1, 2)
  expect_frame(edit screen, 1500ms, "page failure 25", none)
  expect not screen.frame(at(1500ms)).regions[0].is_loading
  _ = screen.start("b", at(2000ms))
  expect_frame(edit screen, 2000ms, "page placeholder 25", 2200ms)
  expect screen.frame(at(2000ms)).regions[0].is_loading
}

test "a deadline beyond the clock's range is given as its last time" {
  var screen = page(["posts"], Timing { min_spinner: Duration.from_ms(Int.max_value()) })
  posts = screen.start("posts", at(0ms))
  expect draw(edit screen, 200ms) == [:spinner]
  screen.finish(posts)
  expect screen.frame(at(1h)).next_change == MonotonicTime.distant_future()
  expect screen.frame(MonotonicTime.distant_future()).next_change is none
}

test "a job that no region needs is refused" {
  var screen = page(["posts"])
  expect screen.start("post", at(0ms)) fails :unknown_job("post")
}
