// Regions that are added to a live screen.

import steady { Region, Screen, Timing, Weight }
import ./helpers { at, draw, expect_frame, loaded_list, rows, summary }

test "a list keeps its spinner and its progress when it gains its rows" {
  var screen = Screen(Region { name: "list", order: :in_order, needs: ["index"] })
  index = screen.start("index", at(0ms))
  expect draw(edit screen, 200ms) == [:spinner]
  screen.finish(index, :done, at(300ms))
  screen.add("list", rows(["a", "b"]), at(300ms))
  a = screen.start("a", at(300ms))
  b = screen.start("b", at(300ms))
  expect_frame(edit screen, 300ms, "list spinner 33, a hidden 0, b hidden 0", 700ms)
  screen.finish(b, :done, at(400ms))
  expect summary(screen.frame(at(700ms))) == "list content 66, a spinner 0, b placeholder 99"
  screen.finish(a, :done, at(800ms))
  expect summary(screen.frame(at(1200ms))) == "list content 100, a content 100, b content 100"
}

test "a row keeps its content when a newcomer is ordered ahead of it" {
  var screen = loaded_list(:in_order)
  screen.add("list", rows(["x"]), at(1000ms), before: "a")
  screen.add("list", [Region { name: "z" }], at(1000ms))
  x = screen.start("x", at(1000ms))
  frame = screen.frame(at(1000ms))
  expect summary(frame) == "list content 0, x placeholder 0, a content 100, z placeholder 0"
  expect frame.regions[0].is_loading
  screen.finish(x, :done, at(1100ms))
  expect summary(screen.frame(at(1100ms)))
    == "list content 100, x content 100, a content 100, z content 100"
}

test "newcomers appear together, and the row that goes with them keeps its content" {
  var screen = loaded_list(:together)
  screen.add("list", rows(["b", "c"]), at(1000ms))
  b = screen.start("b", at(1000ms))
  c = screen.start("c", at(1000ms))
  screen.finish(b, :done, at(1050ms))
  expect summary(screen.frame(at(1050ms)))
    == "list content 50, a content 100, b placeholder 99, c placeholder 0"
  screen.finish(c, :done, at(1100ms))
  expect draw(edit screen, 1100ms) == [:content, :content, :content, :content]
}

test "added regions inherit their parent's timing, and a running job's delay counts from the add" {
  tab = Region { name: "tab", timing: Timing { delay: 1s } }
  var screen = Screen(Region { name: "page", children: [tab] + rows(["user"]) })
  _ = screen.start("user", at(0ms))
  avatar = Region { name: "avatar", needs: ["user"] }
  screen.add("tab", [Region { name: "card", children: [avatar] }], at(5s))
  expect screen.frame(at(5999ms)).get("avatar")?.appearance == :placeholder
  expect screen.frame(at(6s)).get("avatar")?.appearance == :spinner
}

test "a job that the screen has keeps its state and its weight, which may be given again" {
  weights: Map<Text, Weight> = Map.of_pairs([("a", 3)])
  var screen = Screen(Region { name: "list", children: rows(["a"]) }, weights)
  screen.advance(screen.start("a", at(0ms)), 1, 3)
  screen.add(
    "list",
    [Region { name: "b", needs: ["a", "b"] }],
    at(0ms),
    weights: each(Map(), weights),
  )
  expect summary(screen.frame(at(0ms))) == "list content 25, a placeholder 33, b placeholder 25"
}

test "a refused add says why, and changes nothing" {
  var screen = loaded_list()
  before = copy screen
  now = at(60ms)
  expect screen.add("list", rows(["b", "a"]), now) fails :duplicate_region("a")
  expect screen.add("list", rows(["b", "b"]), now) fails :duplicate_region("b")
  expect screen.add("a", rows(["a"]), now) fails :duplicate_region("a")
  expect screen.add(
    "a",
    [Region { name: "b", children: rows(["list"]) }],
    now,
  ) fails :duplicate_region("list")
  expect screen.add("nowhere", rows(["b"]), now) fails :unknown_region("nowhere")
  expect screen.add("list", rows(["b"]), now, before: "list") fails :not_a_child("list", "list")
  expect screen.add("list", rows(["b"]), now, before: "b") fails :not_a_child("b", "list")
  expect screen.add("list", rows(["b"]), now, weights: Map.of_pairs([
    ("c", 1),
  ])) fails :unused_weight("c")
  expect screen.add("list", rows(["b"]), now, weights: Map.of_pairs([
    ("a", 1),
  ])) fails :unused_weight("a")
  sharer = Region { name: "b", needs: ["b", "a"] }
  expect screen.add("list", [sharer], now, weights: Map.of_pairs([
    ("a", 2),
  ])) fails :different_weight("a")
  expect screen == before
  expect summary(screen.frame(at(100ms))) == "list content 100, a content 100"
  expect screen.start("b", at(100ms)) fails :unknown_job("b")
}

test "a grandchild isn't a child to add before" {
  var screen = loaded_list()
  screen.add("a", rows(["b"]), at(60ms))
  expect screen.add("list", rows(["c"]), at(60ms), before: "b") fails :not_a_child("b", "list")
}

test "adding no regions changes nothing, and is checked like any add" {
  var screen = loaded_list()
  before = copy screen
  screen.add("list", [], at(60ms), before: "a")
  expect screen.add("nowhere", [], at(60ms)) fails :unknown_region("nowhere")
  expect screen == before
}

test "a frame from before an add still finds its views by name" {
  var screen = loaded_list()
  held = screen.frame(at(60ms))
  screen.add("list", rows(["x"]), at(60ms), before: "a")
  expect screen.frame(at(60ms)).get("a")?.name == "a"
  expect held.get("a") == held.regions[1] and held.get("x") is none
}
