// Loads a news page, then refreshes its comments, and prints a line whenever the page changes. The
// network is played from a script, so it doesn't really wait.

import steady { Frame, Region, Run, Screen, View }

type Report = start | advance(Int) | finish | fail_to_load

data Event { after: Duration, job: Text, report: Report }

const script: List<Event> = [
  Event { after: 0ms, job: "story", report: :start },
  Event { after: 0ms, job: "photo", report: :start },
  Event { after: 0ms, job: "comments", report: :start },
  Event { after: 0ms, job: "weather", report: :start },
  Event { after: 40ms, job: "weather", report: :fail_to_load },
  Event { after: 90ms, job: "comments", report: :finish },
  Event { after: 150ms, job: "story", report: :finish },
  Event { after: 300ms, job: "photo", report: :advance(60) },
  Event { after: 450ms, job: "photo", report: :finish },
  Event { after: 2000ms, job: "comments", report: :start },
  Event { after: 2000ms, job: "weather", report: :start },
  Event { after: 2080ms, job: "weather", report: :finish },
  Event { after: 2250ms, job: "comments", report: :finish },
]

fn news_page() -> Screen {
  page = Region {
    name: "page",
    order: :in_order,
    children: [
      Region { name: "article", needs: ["story", "photo"] },
      Region {
        name: "extras",
        order: :together,
        children: [
          Region { name: "comments", needs: ["comments"] },
          Region { name: "weather", needs: ["weather"] },
        ],
      },
    ],
  }

  Screen(page, weights: Map.of_pairs([("photo", 5)]))
}

fn play(edit screen: Screen, edit runs: Map<Text, Run>, event: Event, now: MonotonicTime) {
  if event.report is :start { runs[event.job] = screen.start(event.job, now) }
  run = runs.get(event.job) else panic("the script starts each job before it reports on it")
  match event.report {
    :start => {}
    :advance(percent) => screen.advance(run, percent, 100)
    :finish => screen.finish(run, :done, now)
    :fail_to_load => screen.finish(run, :failed, now)
  }
}

fn describe(view: View) -> Text {
  match view.appearance {
    :hidden => "-"
    :spinner => "spinner {view.percent}%"
    :placeholder | :old_content | :content | :failure => view.appearance.name
  }
}

fn columns(cells: [Text]) -> Text { cells.map(cell => cell.pad_end(13)).join("").trim_end() }

fn row(frame: Frame) -> Text {
  columns(["{frame.regions[0].percent}%"] + frame.regions[1..].map(describe))
}

fn main() {
  var screen = news_page(), runs = Map<Text, Run>()
  opened = Clock.monotonic()
  var now = opened, played = 0, last_row = ""
  Console.print("  time  {columns(["page", "article", "extras", "comments", "weather"])}")
  loop {
    while script.get(played) is some(event) and opened + event.after <= now {
      play(edit screen, edit runs, event, now)
      played += 1
    }

    frame = screen.frame(now)
    if row(frame) != last_row {
      last_row = row(frame)
      Console.print("{"{(now - opened).ms()}ms".pad_start(6)}  {last_row}")
    }

    // A real program sleeps here, until its next event or the frame's next change.
    next_event = script.get(played).map(event => opened + event.after)
    now = [next_event, frame.next_change].filter_map(time => time).min() else break
  }
}
