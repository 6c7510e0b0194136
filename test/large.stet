// Loads screens that are far larger than real ones, and prints how long each takes.

import steady { Order, Region, Screen }

data Unfinished { shape: Text }
data TooSlow { shape: Text }

fn job_names(count: Size) -> List<Text> { List.filled_by(count, n => "job {n}") }

fn wide(jobs: [Text], order: Order) -> Region {
  Region { name: "list", order, children: jobs.map(job => Region { name: job, needs: [job] }) }
}

fn deep(jobs: [Text]) -> Region {
  var region = Region { name: "core" }
  for job in jobs {
    region = Region { name: job, needs: [job], children: [region] }
  }

  region
}

// Returns how long it took.
fn load(shape: Str, root: Region, jobs: [Text]) -> Duration {
  began = Clock.monotonic()
  var screen = Screen(root)
  runs = jobs.map(job => screen.start(job, began))
  drawn = Clock.monotonic()
  _ = screen.frame(began + 200ms)
  frame_time = Clock.monotonic() - drawn
  for run in runs { screen.finish(run) }
  views = screen.frame(began + 700ms).regions
  if views.any(view => view.appearance != :content or view.percent != 100) {
    fail Unfinished { shape }
  }

  taken = Clock.monotonic() - began
  Console.print("{shape}: {frame_time} for a frame, {taken} in all")
  taken
}

fn main() {
  many = job_names(100_000)
  var sibling_time = 0s
  for order in Order.all {
    sibling_time += load("100,000 siblings, {order.name}", wide(many, order), many)
  }

  _ = load("1,000 levels", deep(many[..1000]), many[..1000])

  // The limit is far above what's needed, and scales with the machine.
  shape = "100,000 jobs in a region"
  if load(shape, Region { name: "album", needs: many }, many) > sibling_time * 10 {
    fail TooSlow { shape }
  }
}
