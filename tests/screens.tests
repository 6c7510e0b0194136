// Reports about runs that another screen started.

import steady { Run }
import ./helpers { at, draw, expect_frame, page }

test "late answers for the screen that I left don't finish the one that replaced it" {
  var inbox = page(["mail", "folders"]), profile = page(["user"])
  late = ["mail", "folders"].map(job => inbox.start(job, at(0ms)))
  user = profile.start("user", at(100ms))
  for run in late { profile.finish(run, :done, at(150ms)) }
  expect_frame(edit profile, 150ms, "page placeholder 0", 300ms)
  profile.finish(user, :done, at(160ms))
  expect draw(edit profile, 160ms) == [:content]
}

test "a screen ignores a run of the same job that another started at a different time" {
  var first = page(["mail"]), second = page(["mail"])
  late = first.start("mail", at(0ms))
  _ = second.start("mail", at(100ms))
  second.advance(late, 1, 2)
  second.finish(late, :failed, at(150ms))
  expect_frame(edit second, 300ms, "page spinner 0", 800ms)
}

test "a screen ignores a run of a different job that another started at the same time" {
  prefix = "/".repeat(each(0, 1000))
  var first = page(["{prefix}mail"]), second = page(["{prefix}user"])
  late = first.start("{prefix}mail", at(0ms))
  _ = second.start("{prefix}user", at(0ms))
  second.finish(late, :done, at(50ms))
  expect draw(edit second, 50ms) == [:placeholder]
}

test "bad progress is refused, even for another screen's run" {
  var first = page(["mail", "folders"]), second = page([])
  late = first.start("folders", at(0ms))
  expect second.advance(late, 3, 2) fails :bad_progress(3, 2)
  second.advance(late, 1, 2)
}

// This wouldn't compile if a Run owned any memory, such as its job's name.
test "a caller can clear its record of a run before it reports on it" {
  var screen = page(["mail"])
  var pending: Run? = screen.start("mail", at(0ms))
  if pending is some(run) {
    pending = none
    screen.finish(run)
  }

  expect pending is none and draw(edit screen, 0ms) == [:content]
}
