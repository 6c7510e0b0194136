// Tests that look inside a Screen. Those that see it as a caller does are in tests/.

fn row(number: Int) -> Region { Region { name: "row {number}", needs: ["row {number}"] } }

test "a feed keeps nothing of the rows that it has removed" {
  now = Clock.monotonic()
  var screen = Screen(Region { name: "list", children: List.filled_by(10, row) })
  for oldest in 0..500 {
    // The newest row is always running, so the list's one load never ends.
    screen.add("list", [row(oldest + 10)], now)
    _ = screen.start("row {oldest + 10}", now)
    _ = screen.remove(["row {oldest}"])
    expect screen.frame(now).regions[0].is_loading
  }

  expect screen.jobs.size == 11 and screen.layout.vacant.size == 1
  expect screen.layout.job_positions.size == 10 and screen.meters[0].members.size == 10
  expect screen.positions.size == 11
}
