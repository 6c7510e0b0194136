import steady { Appearance, Order, Region, Screen }
import ./helpers { at, draw, rows }

// Three siblings, each with a job of its own name.
fn row(order: Order) -> Screen {
  Screen(Region { name: "row", order, children: rows(["a", "b", "c"]) })
}

// Two siblings, with a third region inside the first.
fn nested_pair(order: Order) -> Screen {
  a = Region { name: "a", children: rows(["inner"]) }
  Screen(Region { name: "row", order, children: [a] + rows(["b"]) })
}

fn load(edit screen: Screen, jobs: [Str], time: Duration) {
  for job in jobs { screen.finish(screen.start(job, at(time))) }
}

// Draws a frame, and leaves out the root.
fn draw_row(edit screen: Screen, time: Duration) -> List<Appearance> {
  copy draw(edit screen, time)[1..]
}

test "by default, siblings don't wait for each other" {
  var screen = row(:any_order)
  load(edit screen, ["c"], 0ms)
  expect draw_row(edit screen, 0ms) == [:placeholder, :placeholder, :content]
}

test "an ordered region waits for its predecessor's spinner to end" {
  var screen = row(:in_order)
  a = screen.start("a", at(0ms))
  load(edit screen, ["b"], 0ms)
  expect draw_row(edit screen, 200ms) == [:spinner, :placeholder, :placeholder]
  screen.finish(a)
  expect draw_row(edit screen, 699ms) == [:spinner, :placeholder, :placeholder]
  expect draw_row(edit screen, 700ms) == [:content, :content, :placeholder]
}

test "only the first of a queue gets a spinner" {
  var screen = row(:in_order)
  runs = ["a", "b", "c"].map(job => screen.start(job, at(0ms)))
  expect draw_row(edit screen, 200ms) == [:spinner, :placeholder, :placeholder]
  screen.finish(runs[0])
  expect draw_row(edit screen, 700ms) == [:content, :spinner, :placeholder]
}

test "a failure frees the regions behind it, and waits its own turn" {
  var screen = row(:in_order)
  screen.finish(screen.start("b", at(0ms)), :failed)
  load(edit screen, ["c"], 0ms)
  expect draw_row(edit screen, 0ms) == [:placeholder, :placeholder, :placeholder]
  load(edit screen, ["a"], 10ms)
  expect draw_row(edit screen, 10ms) == [:content, :failure, :content]
}

test "a predecessor's reload holds back new results, and leaves those that have appeared" {
  var screen = row(:in_order)
  load(edit screen, ["a", "b", "c"], 0ms)
  _ = screen.frame(at(0ms))
  a = screen.start("a", at(1s))
  load(edit screen, ["c"], 1s)
  expect draw_row(edit screen, 1100ms) == [:old_content, :content, :old_content]
  screen.finish(a)
  expect draw_row(edit screen, 1150ms) == [:content, :content, :content]
}

test "a predecessor isn't settled until all that's inside it is" {
  var screen = nested_pair(:in_order)
  load(edit screen, ["b"], 0ms)
  expect draw_row(edit screen, 0ms) == [:content, :placeholder, :placeholder]
  load(edit screen, ["inner"], 10ms)
  expect draw_row(edit screen, 10ms) == [:content, :content, :content]
}

test "siblings that appear together wait for the last spinner, and quick ones get none" {
  var screen = row(:together)
  load(edit screen, ["a"], 0ms)
  b = screen.start("b", at(0ms))
  c = screen.start("c", at(100ms))
  expect draw_row(edit screen, 200ms) == [:placeholder, :spinner, :placeholder]
  expect draw_row(edit screen, 300ms) == [:placeholder, :spinner, :spinner]
  screen.finish(b)
  screen.finish(c, :failed)
  expect draw_row(edit screen, 799ms) == [:placeholder, :spinner, :spinner]
  expect draw_row(edit screen, 800ms) == [:content, :content, :failure]
}

test "siblings that appear together don't wait for the regions inside each other" {
  var screen = nested_pair(:together)
  expect draw_row(edit screen, 0ms) == [:placeholder, :hidden, :placeholder]
  load(edit screen, ["b"], 0ms)
  expect draw_row(edit screen, 0ms) == [:content, :placeholder, :content]
}

test "an order holds back the regions deep inside a later sibling that's already showing" {
  b = Region { name: "b", children: [Region { name: "panel", children: rows(["quick", "slow"]) }] }
  var screen = Screen(Region { name: "row", order: :in_order, children: rows(["a"]) + [b] })
  load(edit screen, ["a"], 0ms)
  _ = screen.frame(at(0ms))
  reload = screen.start("a", at(1s))
  load(edit screen, ["quick"], 1s)
  _ = screen.start("slow", at(1s))
  expect draw_row(edit screen, 2s) == [:spinner, :content, :content, :placeholder, :placeholder]
  screen.finish(reload)
  expect draw_row(edit screen, 3s) == [:content, :content, :content, :content, :spinner]
}
