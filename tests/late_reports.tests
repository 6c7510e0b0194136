// Reports that come out of order, with the default delay of 200ms.

import steady { Region, Screen }
import ./helpers { at, draw, expect_frame }

fn page(needs: [Text]) -> Screen { Screen(Region { name: "page", needs }) }

test "idle time doesn't count if a start is reported before an earlier finish" {
  var screen = page(["a", "b"])
  a = screen.start("a", at(0ms))
  b = screen.start("b", at(190ms))
  screen.finish(a, :done, at(50ms))
  expect_frame(edit screen, 200ms, "page placeholder 50", 340ms)
  screen.finish(b, :done, at(210ms))
  expect_frame(edit screen, 210ms, "page content 100", none)
}

test "two swapped starts count from the earlier one" {
  var screen = page(["a", "b"])
  _ = screen.start("b", at(150ms))
  _ = screen.start(each("a", "b"), at(0ms))
  expect_frame(edit screen, 150ms, "page placeholder 0", 200ms)
  expect_frame(edit screen, 200ms, "page spinner 0", 700ms)
}

test "idle time doesn't count if a whole job is reported before an earlier finish" {
  var screen = page(["a", "b", "c"])
  a = screen.start("a", at(0ms))
  screen.finish(screen.start("b", at(1h)), :done, at(1h + 10ms))
  _ = screen.start("c", at(2h))
  screen.finish(a, :done, at(10ms))
  expect_frame(edit screen, 2h, "page placeholder 66", 2h + 180ms)
}

test "a spinner that's shown stays, though a late finish says that it wasn't due" {
  var screen = page(["a", "b"])
  a = screen.start("a", at(0ms))
  _ = screen.start("b", at(190ms))
  expect draw(edit screen, 200ms) == [:spinner]
  screen.finish(a, :done, at(50ms))
  for time in [210ms, 700ms] { expect draw(edit screen, time) == [:spinner] }
}

test "an added region counts from its add, whenever its jobs started" {
  var screen = Screen(Region { name: "page", children: [Region { name: "x", needs: ["a"] }] })
  if each(true, false) { _ = screen.start("a", at(0ms)) }
  screen.add("page", [Region { name: "y", needs: ["a", "b"] }], at(100ms))
  _ = screen.start("b", at(50ms))
  expect draw(edit screen, 299ms)[2] == :placeholder
  expect draw(edit screen, 300ms)[2] == :spinner
}

test "a start from before a retry counts from the retry" {
  var screen = page(["a", "b"])
  screen.finish(screen.start("a", at(0ms)), :failed, at(50ms))
  _ = screen.start("a", at(1150ms))
  _ = screen.start("b", at(1000ms))
  expect_frame(edit screen, 1150ms, "page placeholder 0", 1350ms)
}
