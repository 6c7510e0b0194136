// Times adds and removals against making the same screen anew, and runs a feed for a long time.

import steady { Region, Screen }

data TooSlow { label: Text }
data Unfinished { label: Text }

// A change may take this many times as long as making the screen would.
const allowance = 5

fn names(prefix: Str, count: Size) -> List<Text> { List.filled_by(count, n => "{prefix} {n}") }

fn rows(listed: [Text]) -> List<Region> { listed.map(name => Region { name, needs: [name] }) }

fn list(children: [Region]) -> Region { Region { name: "list", children } }

// Each level needs a job of its own, and the innermost region is named "list".
fn nested(levels: [Text], core: [Region]) -> Region {
  var region = list(core)
  for name in levels { region = Region { name, needs: [name], children: [region] } }
  region
}

fn time_to_make(root: Region) -> Duration {
  began = Clock.monotonic()
  _screen = Screen(root)
  Clock.monotonic() - began
}

fn check(label: Str, taken: Duration, anew: Duration) {
  Console.print("{label}: {taken}, and {anew} to make it anew")
  if taken > anew * allowance { fail TooSlow { label } }
}

// Adds rows to the list in `smaller`, which makes it `larger`, and then removes them. Every job
// that the screen has is running.
fn compare(label: Str, smaller: Region, larger: Region, jobs: [Text], added: [Text]) {
  now = Clock.monotonic()
  regions = rows(added)
  var screen = Screen(smaller)
  for job in jobs { _ = screen.start(job, now) }

  // The three take turns, and the shortest of each counts, so that a busy machine doesn't matter.
  var adding = 1h, removing = 1h, anew = 1h
  for _ in 0..5 {
    began = Clock.monotonic()
    screen.add("list", regions, now)
    adding = min(adding, Clock.monotonic() - began)
    for job in added { _ = screen.start(job, now) }
    started = Clock.monotonic()
    forgotten = screen.remove(added)
    removing = min(removing, Clock.monotonic() - started)
    if forgotten.size != added.size { fail Unfinished { label } }
    anew = min(anew, time_to_make(larger))
  }

  check("adding {label}", adding, anew)
  check("removing {label}", removing, anew)
}

// Adds a row, loads it, removes the oldest and draws, and returns how long these rounds took.
fn run_feed(edit screen: Screen, first: Int, count: Int) -> Duration {
  began = Clock.monotonic()
  for round in first..first + count {
    name = "row {round + 100}"
    screen.add("list", rows([name]), began)
    screen.finish(screen.start(name, began), :done, began)
    _ = screen.remove(["row {round}"])
    views = screen.frame(began).regions
    if views.size != 101 or views.any(view => view.appearance != :content or view.percent != 100) {
      fail Unfinished { label: name }
    }
  }

  Clock.monotonic() - began
}

// Runs a thousand rounds, and returns the time of the fastest ten, which a busy machine won't slow.
fn run_thousand(edit screen: Screen, first: Int) -> Duration {
  List.filled_by(100, batch => run_feed(edit screen, first + batch * 10, 10)).min() else never
}

fn check_feed() {
  held = names("row", 100)
  var screen = Screen(list(rows(held)))
  for job in held { screen.finish(screen.start(job, Clock.monotonic())) }
  early = run_thousand(edit screen, 0)
  _ = run_feed(edit screen, 1000, 18_000)
  late = run_thousand(edit screen, 19_000)

  // Nor is it slower for having once been huge.
  burst = names("burst", 100_000)
  screen.add("list", rows(burst), Clock.monotonic())
  _ = screen.remove(burst)
  after_burst = run_thousand(edit screen, 20_000)
  Console.print(
    "ten rounds of a feed: {early} at first, {late} at last, {after_burst} after a burst"
  )
  if max(late, after_burst) > early * 3 { fail TooSlow { label: "the feed" } }
}

fn main() {
  many = names("row", 100_000)
  few = many[..1000]
  levels = names("level", 1000)
  compare("100,000 rows", list([]), list(rows(many)), [], many)
  compare("one of 100,000 rows", list(rows(many[1..])), list(rows(many)), many[1..], many[..1])
  compare(
    "1,000 rows, 1,000 levels down",
    nested(levels, []),
    nested(levels, rows(few)),
    levels,
    few,
  )
  compare(
    "one row, 1,000 levels down",
    nested(levels, []),
    nested(levels, rows(few[..1])),
    levels,
    few[..1],
  )

  album = Region { name: "album", needs: many }
  compare("a row beside 100,000 jobs", list([album]), list([album] + rows(["x"])), many, ["x"])
  check_feed()
}
