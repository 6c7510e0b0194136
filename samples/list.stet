// Makes the calls of README.md's list, which gains its rows and loses one, and prints its frames.

import steady { Frame, Region, Screen }

fn print_views(frame: Frame) {
  Console.print(
    frame.regions.map(view => "{view.name} {view.appearance.name} {view.percent}").join(", ")
  )
}

fn main() {
  var screen = Screen(Region { name: "list", needs: ["index"], order: :in_order })
  now = Clock.monotonic()
  index = screen.start("index", now)
  print_views(screen.frame(now + 200ms))

  loaded = now + 300ms
  screen.finish(index, :done, loaded)
  screen.add("list", ["a", "b"].map(name => Region { name, needs: [name] }), loaded)
  _ = screen.start("a", loaded)
  b = screen.start("b", loaded)
  print_views(screen.frame(loaded))

  screen.finish(b, :done, now + 400ms)
  print_views(screen.frame(now + 700ms))

  for job in screen.remove(["a"]) { Console.print("abort {job}") }
  print_views(screen.frame(now + 750ms))
}
