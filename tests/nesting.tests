import steady { Region, Screen, Timing }
import ./helpers { at, draw, expect_frame }

// The regions are a page, a panel in it that has no jobs, and a chart in that.
fn dashboard() -> Screen {
  chart = Region { name: "chart", needs: ["sales"] }
  panel = Region { name: "panel", children: [chart] }
  Screen(Region { name: "page", needs: ["user"], children: [panel] })
}

fn dashboard_with_user() -> Screen {
  var screen = dashboard()
  screen.finish(screen.start("user", at(-1s)))
  _ = screen.frame(at(-1s))
  screen
}

test "an outer spinner stands for all that's inside it" {
  var screen = dashboard()
  user = screen.start("user", at(0ms))
  sales = screen.start("sales", at(0ms))
  expect draw(edit screen, 200ms) == [:spinner, :hidden, :hidden]
  screen.finish(sales)
  expect draw(edit screen, 400ms) == [:spinner, :hidden, :hidden]
  screen.finish(user)
  expect draw(edit screen, 700ms) == [:content, :content, :content]
}

test "a slow inner region doesn't hold up the one around it" {
  var screen = dashboard_with_user()
  _ = screen.start("sales", at(0ms))
  expect draw(edit screen, 0ms) == [:content, :content, :placeholder]
  expect draw(edit screen, 200ms) == [:content, :content, :spinner]
}

test "a new result doesn't appear inside old content" {
  var screen = dashboard_with_user()
  screen.finish(screen.start("sales", at(-1s)))
  _ = screen.frame(at(-1s))
  user = screen.start("user", at(0ms))
  screen.finish(screen.start("sales", at(0ms)))
  expect draw(edit screen, 100ms) == [:old_content, :content, :old_content]
  screen.finish(user)
  expect draw(edit screen, 150ms) == [:content, :content, :content]
}

test "an outer reload or failure waits for an inner spinner's minimum time" {
  var screen = dashboard_with_user()
  _ = screen.start("sales", at(0ms))
  expect draw(edit screen, 200ms) == [:content, :content, :spinner]
  user = screen.start("user", at(210ms))
  is_failing = each(false, true)
  if is_failing { screen.finish(user, :failed) }
  expect_frame(edit screen, 699ms, "page old_content 50, panel content 0, chart spinner 0", 700ms)
  expect draw(edit screen, 700ms)
    == [if is_failing { :failure } else { :spinner }, :hidden, :hidden]
}

test "no spinner starts inside old content" {
  var screen = dashboard_with_user()
  _ = screen.start("user", at(0ms))
  _ = screen.start("sales", at(0ms))
  expect draw(edit screen, 200ms) == [:old_content, :content, :placeholder]
  expect draw(edit screen, 300ms) == [:spinner, :hidden, :hidden]
}

test "a region has the timing of the nearest one around it that gives any" {
  chart = Region { name: "chart", needs: ["sales"] }
  tab = Region { name: "tab", children: [Region { name: "panel", children: [chart] }] }
  timing = Timing { delay: 1s, min_spinner: 2s, keep_old: 3s }
  page = Region { name: "page", timing, children: [tab] }
  var screen = Screen(Region { name: "app", timing: Timing { delay: 0ms }, children: [page] })
  sales = screen.start("sales", at(0ms))
  expect draw(edit screen, 999ms).last() == :placeholder
  expect draw(edit screen, 1s).last() == :spinner
  screen.finish(sales)
  expect draw(edit screen, 2999ms).last() == :spinner
  expect draw(edit screen, 3s).last() == :content
  _ = screen.start("sales", at(10s))
  expect draw(edit screen, 12_999ms).last() == :old_content
  expect draw(edit screen, 13s).last() == :spinner
}
