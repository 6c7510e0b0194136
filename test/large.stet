// Loads screens that are far larger than real ones, and prints how long each takes. However the
// same number of jobs is arranged and reported, the time has to stay close to that of a plain list.

import steady { Order, Region, Screen }

data Unfinished { label: Text }
data TooSlow { label: Text }

// How the jobs are reported.
type Schedule =
  | all_at_once
  | last_first
  | one_at_a_time
  | after_a_failure
  | with_cancels
  | finishes_late
  | after_stop
  | after_stop_in_turn

fn job_names(count: Size) -> List<Text> { List.filled_by(count, n => "job {n}") }

fn wide(jobs: [Text], order: Order) -> Region {
  Region { name: "list", order, children: jobs.map(job => Region { name: job, needs: [job] }) }
}

// Regions of 25,000 jobs each, inside one that needs them all.
fn albums(jobs: [Text]) -> Region {
  children = jobs.chunks(25_000).map(needs => Region { name: needs[0], needs })
  Region { name: "library", needs: jobs, children }
}

fn deep(jobs: [Text]) -> Region {
  var region = Region { name: "core" }
  for job in jobs {
    region = Region { name: job, needs: [job], children: [region] }
  }

  region
}

// Returns how long it took.
fn load(shape: Str, root: Region, jobs: [Text], schedule: Schedule) -> Duration {
  label = "{shape}, {schedule.name}"
  began = Clock.monotonic()
  var screen = Screen(root)
  if schedule is :after_a_failure {
    screen.finish(screen.start(jobs[jobs.size - 1], began), :failed)
  }

  if schedule is :finishes_late {
    // No two of these overlap, and every start is reported before the first finish.
    earlier = began - 1s
    late = List.filled_by(jobs.size, at => screen.start(jobs[at], earlier + 2us * at))
    for at, run in late { screen.finish(run, :done, earlier + 2us * at + 1us) }
  }

  var runs = jobs.map(job => {
    run = screen.start(job, began)
    if schedule is :one_at_a_time { screen.finish(run, :done, began) }
    run
  })

  if schedule is :with_cancels {
    // They're all canceled together, and then each while all the others are running.
    for run in runs { screen.cancel(run) }
    runs = jobs.map(job => screen.start(job, began))
    for at, job in jobs {
      screen.cancel(runs[at])
      runs[at] = screen.start(job, began)
    }
  }

  if schedule is :after_stop | :after_stop_in_turn {
    // A frame shows them all stopped, so each start is a new attempt.
    for run in runs { screen.cancel(run) }
    _ = screen.frame(began)
    for at, job in reverse jobs {
      runs[at] = screen.start(job, began)
      if schedule is :after_stop_in_turn { screen.finish(runs[at], :done, began) }
    }
  }

  drawn = Clock.monotonic()
  _ = screen.frame(began + 200ms)
  frame_time = Clock.monotonic() - drawn
  if schedule is :last_first { runs.reverse() }
  for run in runs { screen.finish(run) }
  views = screen.frame(began + 700ms).regions
  if views.any(view => view.appearance != :content or view.percent != 100) {
    fail Unfinished { label }
  }

  taken = Clock.monotonic() - began
  Console.print("{label}: {frame_time} for a frame, {taken} in all")
  taken
}

fn main() {
  many = job_names(100_000)

  // The limit is far above what's needed, and scales with the machine.
  limit = load("100,000 siblings", wide(many, :any_order), many, :all_at_once) * 30
  shapes: List<(Text, Region)> = [
    ("100,000 siblings together", wide(many, :together)),
    ("100,000 siblings in order", wide(many, :in_order)),
    ("100,000 jobs in a region", Region { name: "album", needs: many }),
    ("100,000 jobs that regions share", albums(many)),
  ]

  for (shape, root) in shapes {
    for schedule in Schedule.all {
      if load(shape, root, many, schedule) > limit { fail TooSlow { label: shape } }
    }
  }

  _ = load("1,000 levels", deep(many[..1000]), many[..1000], :all_at_once)
}
