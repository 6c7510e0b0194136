// Regions that are removed from a live screen.

import steady { Region, Screen }
import ./helpers { at, draw, expect_frame, loaded_list, rows, summary }

test "the bar holds still when a row is added, and the load ends when it's removed" {
  var screen = Screen(Region { name: "list", children: rows(["a"]) })
  a = screen.start("a", at(0ms))
  screen.advance(a, 3, 4)
  expect screen.frame(at(100ms)).regions[0].percent == 75
  screen.add("list", rows(["b"]), at(100ms), weights: Map.of_pairs([("b", 3)]))
  expect screen.frame(at(100ms)).regions[0].percent == 75
  b = screen.start("b", at(100ms))
  screen.finish(a, :done, at(150ms))
  screen.advance(b, 5, 6)
  expect screen.frame(at(150ms)).regions[0].percent == 87
  expect screen.remove(["b"]) == ["b"]
  expect_frame(edit screen, 150ms, "list content 100, a content 100", none)
  expect screen.frame(at(150ms)).get("b") is none
  expect screen.start("b", at(150ms)) fails :unknown_job("b")
}

test "a shared job's run outlives the row that it was started for" {
  var screen = Screen(Region { name: "list", children: [Region { name: "a", needs: ["user"] }] })
  user = screen.start("user", at(0ms))
  expect draw(edit screen, 200ms) == [:content, :spinner]
  screen.add("list", [Region { name: "b", needs: ["user"] }], at(400ms))
  expect_frame(edit screen, 400ms, "list content 0, a spinner 0, b placeholder 0", 600ms)
  expect draw(edit screen, 600ms) == [:content, :spinner, :spinner]
  expect screen.remove(["a"]).is_empty()
  screen.finish(user, :done, at(650ms))
  expect_frame(edit screen, 650ms, "list content 99, b spinner 99", 1100ms)
  expect summary(screen.frame(at(1100ms))) == "list content 100, b content 100"
}

test "nothing waits for a removed row, and its late answer doesn't finish the next of its name" {
  var screen = Screen(Region { name: "list", order: :in_order, children: rows(["a", "b"]) })
  late = screen.start("a", at(0ms))
  screen.finish(screen.start("b", at(0ms)), :done, at(50ms))
  expect summary(screen.frame(at(200ms))) == "list content 50, a spinner 0, b placeholder 99"
  expect screen.remove(["a"]) == ["a"]
  expect summary(screen.frame(at(250ms))) == "list content 100, b content 100"
  screen.add("list", rows(["a"]), at(300ms))
  _ = screen.start("a", at(300ms))
  screen.finish(late, :done, at(350ms))
  expect_frame(edit screen, 350ms, "list content 0, b content 100, a placeholder 0", 500ms)
}

test "a forgotten job's run is ignored, even if its successor starts at the same time" {
  var screen = Screen(Region { name: "list", children: rows(["a"]) })
  late = screen.start("a", at(0ms))
  _ = screen.remove(["a"])
  name = each("a", "b")
  screen.add("list", rows([name]), at(0ms))
  if each(false, true) { _ = screen.start(name, at(0ms)) }
  before = copy screen
  screen.advance(late, 1, 2)
  screen.finish(late, each(:done, :failed), at(10ms))
  expect screen == before
}

test "a forgotten job comes back unstarted, and without its weight" {
  root = Region { name: "list", children: rows(["a", "b"]) }
  var screen = Screen(root, Map.of_pairs([("b", 9)]))
  screen.finish(screen.start("b", at(0ms)))
  _ = screen.remove(["b"])
  screen.add("list", rows(["b"]), at(0ms))
  screen.finish(screen.start("a", at(0ms)))
  expect summary(screen.frame(at(0ms))) == "list content 50, a content 100, b placeholder 0"
}

test "a removal takes what's inside, and returns only the running jobs that it forgets, sorted" {
  tab = Region { name: "tab", needs: ["z", "shared"], children: rows(["m", "idle", "done", "c"]) }
  var screen = Screen(Region { name: "page", children: [tab] + rows(["shared"]) })
  for job in ["z", "shared", "m", "c"] { _ = screen.start(job, at(0ms)) }
  screen.finish(screen.start("done", at(0ms)))
  expect screen.remove(["m", "tab", "tab", "c"]) == ["c", "m", "z"]
  expect summary(screen.frame(at(0ms))) == "page content 0, shared placeholder 0"
}

test "a job stays in a load only while that region or one inside it needs it" {
  left = Region { name: "left", children: rows(["a"]) + [Region { name: "b", needs: ["user"] }] }
  var screen = Screen(Region { name: "page", children: [left] + rows(["user"]) })
  screen.advance(screen.start("a", at(0ms)), 1, 2)
  _ = screen.remove(["b"])
  expect summary(screen.frame(at(0ms)))
    == "page content 25, left content 50, a placeholder 50, user placeholder 0"
}

test "a removed spinner doesn't hold back the failure around it" {
  var screen = Screen(Region { name: "list", needs: ["index"], children: rows(["a"]) })
  screen.finish(screen.start("index", at(0ms)))
  _ = screen.start("a", at(0ms))
  expect draw(edit screen, 200ms) == [:content, :spinner]
  screen.finish(screen.start("index", at(200ms)), :failed)
  expect draw(edit screen, 600ms) == [:old_content, :spinner]
  _ = screen.remove(["a"])
  expect draw(edit screen, 600ms) == [:failure]
}

test "a load that has ended keeps its percent when its failed row is removed" {
  var screen = Screen(Region { name: "list", children: rows(["a", "b"]) })
  screen.finish(screen.start("a", at(0ms)))
  screen.finish(screen.start("b", at(0ms)), :failed)
  expect summary(screen.frame(at(0ms))) == "list content 50, a content 100, b failure 0"
  _ = screen.remove(["b"])
  frame = screen.frame(at(0ms))
  expect summary(frame) == "list content 50, a content 100" and not frame.regions[0].is_loading
}

test "a refused removal says why and changes nothing, and nor does an empty one" {
  var screen = loaded_list()
  before = copy screen
  expect screen.remove(["a", "nowhere"]) fails :unknown_region("nowhere")
  expect screen.remove(["a", "list"]) fails :root_region("list")
  expect screen.remove(["list"]) fails :root_region("list")
  expect screen.remove([]).is_empty()
  expect screen == before
  expect summary(screen.frame(at(100ms))) == "list content 100, a content 100"
}

test "a frame from before a removal still finds its views by name" {
  var screen = Screen(Region { name: "list", children: rows(["a", "b"]) })
  held = screen.frame(at(0ms))
  _ = screen.remove(["a"])
  expect screen.frame(at(0ms)).get("b")?.name == "b"
  expect held.get("a")?.name == "a" and held.get("b")?.name == "b"
}
