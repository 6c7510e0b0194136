// The limits in README.md that no other test shows, each with its way around.

import steady { Order, Region, Screen }
import ./helpers { at, draw, expect_frame, loaded_page, rows, run_job }

test "a failed refresh replaces good content, and a canceled one brings it back" {
  var screen = loaded_page(["a"])
  run = screen.start("a", at(1000ms))
  is_canceled = each(false, true)
  if is_canceled { screen.cancel(run) } else { screen.finish(run, :failed, at(1050ms)) }
  expect draw(edit screen, 1050ms) == [if is_canceled { :content } else { :failure }]
}

test "regions that poll at overlapping times show no result if they go together" {
  order: Order = each(:together, :any_order)
  var screen = Screen(Region { name: "page", order, children: rows(["x", "y"]) })
  var y = screen.start("y", at(0ms))
  for second in 0..5 {
    began = 1s * second
    x = screen.start("x", at(began))
    screen.finish(y, :done, at(began + 100ms))
    expect (draw(edit screen, began + 100ms)[2] is :content) == (order is :any_order)
    y = screen.start("y", at(began + 500ms))
    screen.finish(x, :done, at(began + 600ms))
    expect (draw(edit screen, began + 600ms)[1] is :content) == (order is :any_order)
  }

  screen.finish(y, :done, at(6s))
  expect draw(edit screen, 6s) == [:content, :content, :content]
}

test "a region that's added after a cancel spins, until that job is started and canceled again" {
  x = Region { name: "x", needs: ["a", "b"] }
  var screen = Screen(Region { name: "page", children: [x] })
  b = screen.start("b", at(0ms))
  screen.cancel(screen.start("a", at(0ms)))
  screen.add("page", [Region { ..x, name: "y" }], at(100ms))
  expect draw(edit screen, 300ms) == [:content, :spinner, :spinner]
  screen.finish(b, :done, at(900ms))
  expect_frame(edit screen, 900ms, "page content 50, x placeholder 50, y spinner 50", none)
  screen.cancel(screen.start("a", at(1000ms)))
  expect draw(edit screen, 1000ms) == [:content, :placeholder, :placeholder]
}

test "a moved row loses its job's result, unless it's added under a new name first" {
  var screen = Screen(Region { name: "list", children: rows(["a", "b"]) })
  for job in ["a", "b"] { run_job(edit screen, job, 0ms, 50ms) }
  expect draw(edit screen, 50ms) == [:content, :content, :content]
  is_added_first = each(false, true)
  if not is_added_first { _ = screen.remove(["b"]) }
  screen.add("list", [Region { name: "moved", needs: ["b"] }], at(1s), before: "a")
  if is_added_first { _ = screen.remove(["b"]) }
  expect draw(edit screen, 1s)[1] == if is_added_first { :content } else { :placeholder }
}
