// Random trees go through long random sessions, and a Watcher checks every frame.

import random { Rng }
import steady { Frame, Order, Region, Run, Screen, Timing, Weight }
import ./helpers { at }
import ./watcher { Reported, Watched, Watcher }

const job_count = 5
const default_timing = Timing { delay: 200ms, min_spinner: 500ms, keep_old: 300ms }

// These are few and round, so that deadlines often tie with each other and with reports.
const waits: List<Duration> = [0ms, 100ms, 200ms, 500ms]
const pauses: List<Duration> = [0ms, 1us, 100ms, 100ms, 200ms, 1s]

// None leaves the job out of the screen's weights.
const weight_choices: List<Weight?> = [none, none, 0, 2, 3, 50]

data Issued { job: Int, began: Duration, run: Run }

type Session {
  screen: Screen,
  watcher: Watcher,
  jobs: List<Int>,
  issued: List<Issued> = [],
  now: Duration = 0s,
  does_cancel: Bool,
}

fn random_timing(edit rng: Rng) -> Timing {
  Timing {
    delay: waits[rng.below(waits.size)],
    min_spinner: waits[rng.below(waits.size)],
    keep_old: waits[rng.below(waits.size)],
  }
}

// Returns the first name that's free, so a removed region's is soon used again.
fn free_name(regions: [Watched]) -> Text {
  var number = 0
  while regions.any(region => region.name == "region {number}") { number += 1 }
  "region {number}"
}

fn random_region(edit rng: Rng, edit seen: List<Watched>, parent: Int?, depth: Int) -> Region {
  position = seen.size
  needs = List.filled_by(rng.below(3), _ => Int(rng.below(job_count)))
  order = Order.all[rng.below(3)]
  timing: Timing? = if rng.below(2) == 0 { random_timing(edit rng) } else { none }
  inherited = if parent is some(outer) { seen[outer].timing } else { default_timing }
  name = free_name(seen)
  seen.push(Watched { name, parent, needs, order, timing: timing else inherited })
  var children = List<Region>()
  for _ in 0..rng.below(5 - depth) {
    children.push(random_region(edit rng, edit seen, position, depth + 1))
  }

  Region { name, needs: needs.map(job => "{job}"), children, order, timing }
}

fn Session.new(edit rng: Rng, does_cancel: Bool = false) -> Session {
  var regions = List<Watched>()
  root = random_region(edit rng, edit regions, none, 0)
  jobs = regions.flat_map(region => region.needs)
  var weights = Map<Text, Weight>()
  for job in Set.of(jobs) {
    if weight_choices[rng.below(weight_choices.size)] is some(weight) { weights["{job}"] = weight }
  }

  reported = List.filled_by(job_count, job => Reported { weight: weights.get("{job}") else 1 })
  watcher = Watcher { regions, jobs: reported }
  Session { screen: Screen(root, weights), jobs, watcher, does_cancel }
}

fn Session.start(edit self, job: Int) -> Issued {
  issued = Issued { job, began: @now, run: @screen.start("{job}", at(@now)) }
  @issued.push(issued)
  @watcher.report(job, :running, @now)
  issued
}

fn Session.is_current(self, issued: Issued) -> Bool {
  @issued.last_where(other => other.job == issued.job)?.run == issued.run
    and @watcher.jobs[issued.job].status is :running
}

fn Session.advance(edit self, issued: Issued, done: Int, total: Int) {
  @screen.advance(issued.run, done, total)
  if @is_current(issued) { @watcher.advance(issued.job, done, total) }
}

fn Session.finish(edit self, issued: Issued, is_done: Bool, is_timed: Bool = true) {
  now: Duration? = if is_timed { @now } else { none }
  @screen.finish(issued.run, if is_done { :done } else { :failed }, now.map(at))
  if @is_current(issued) {
    @watcher.report(issued.job, if is_done { :done } else { :failed }, now)
  }
}

fn Session.cancel(edit self, issued: Issued) {
  @screen.cancel(issued.run)
  if @is_current(issued) { @watcher.cancel(issued.job) }
}

// Adds up to two regions anywhere, with as much as a level of others inside them.
fn Session.add(edit self, edit rng: Rng) {
  first = @watcher.regions.size
  parent = Int(rng.below(first))
  before = if rng.below(2) == 0 { rng.choice(@watcher.children(parent)) } else { none }
  regions =
    List.filled_by(rng.below(3), _ => random_region(edit rng, edit @watcher.regions, parent, 3))
  var weights = Map<Text, Weight>()
  for job in Set.of(@watcher.regions[first..].flat_map(region => region.needs)) {
    weight = weight_choices[rng.below(weight_choices.size)] else continue
    if not @jobs.has(job) { @watcher.jobs[job].weight = weight }
    weights["{job}"] = @watcher.jobs[job].weight
  }

  next = before.map(child => @watcher.regions[child].name)
  @screen.add(@watcher.regions[parent].name, regions, at(@now), next, weights)
  @watcher.add(first, parent, before, @now)
  @jobs = @watcher.regions.flat_map(region => region.needs)
}

// Removes up to three regions, which may repeat or lie inside each other.
fn Session.remove(edit self, edit rng: Rng) {
  count = @watcher.regions.size
  named = List.filled_by(rng.below(4), _ => Int(rng.below(count))).filter(region => region > 0)
  forgotten = @screen.remove(named.map(region => @watcher.regions[region].name))
  expect forgotten == @watcher.remove(named).map(job => "{job}")
  @jobs = @watcher.regions.flat_map(region => region.needs)
  for job in 0..job_count {
    if not @jobs.has(job) {
      expect @screen.start("{job}", at(@now)) fails :unknown_job(_)
    }
  }
}

fn Session.draw(edit self) -> Frame {
  frame = @screen.frame(at(@now))
  @watcher.see(frame.regions, @now)
  expect frame.regions.size == @watcher.regions.size
  for position, view in frame.regions {
    expect view.name == @watcher.regions[position].name and frame.get(view.name) == view
  }

  // A caller who sleeps until the next change misses nothing.
  wake = frame.next_change else at(@now + 1000h)
  expect wake > at(@now)
  for time in [at(@now - 1s), at(@now), wake - 1us] {
    var spare = copy @screen
    again = spare.frame(time)
    expect again.regions == frame.regions

    // From an earlier time, a wait that has run out may still lie ahead.
    if time >= at(@now) { expect again.next_change == frame.next_change }
  }

  // Nor is that caller woken before some region's wait runs out.
  expect frame.next_change == @watcher.next_deadline(@now).map(at)
  frame
}

// Draws at each time that it's given, as a caller does, and returns the last frame.
fn Session.draw_until_quiet(edit self) -> Frame {
  while @draw().next_change is some(next) { @now = next - at(0s) }
  @draw()
}

// Draws a frame, in a session whose work has always taken less than the limit.
fn Session.draw_quick_work(edit self, limit: Duration) {
  for position, view in @draw().regions {
    if @watcher.regions[position].timing.delay >= limit { expect view.appearance != :spinner }
  }
}

fn Session.act(edit self, edit rng: Rng) {
  recent = rng.choice(@issued.last_items(4))
  match rng.below(if @does_cancel { 13 } else { 10 }) {
    0 | 10 => if rng.choice(@jobs) is some(job) { _ = @start(job) }
    1 => if recent is some(issued) {
      total = rng.below(11)
      @advance(issued, rng.below(total + 1), total)
    }
    2..=4 => if recent is some(issued) { @finish(issued, rng.below(6) > 0, rng.below(4) > 0) }
    5 | 6 => @now += pauses[rng.below(pauses.size)]
    11 | 12 => if recent is some(issued) { @cancel(issued) }
    else => _ = @draw()
  }
}

test "every frame keeps the rules, and everything appears in the end" (seed: u32) {
  var rng = random.new(seed)
  var session = Session(edit rng, does_cancel: each(false, true))
  for _ in 0..300 { session.act(edit rng) }

  for job in copy session.jobs { session.finish(session.start(job), true) }
  views = session.draw_until_quiet().regions
  expect views.all(view => view.appearance is :content and view.percent == 100)
}

// Acts as usual, and now and then adds or removes regions.
fn Session.act_or_change(edit self, edit rng: Rng) {
  match rng.below(12) {
    0 => @add(edit rng)
    1 => @remove(edit rng)
    2 => if rng.choice(@jobs) is some(job) { _ = @start(job) }
    else => @act(edit rng)
  }
}

test "every frame keeps the rules through adds and removals, and none is left loading" (seed: u32) {
  var rng = random.new(seed)
  var session = Session(edit rng, does_cancel: each(false, true))
  for _ in 0..400 { session.act_or_change(edit rng) }

  for job in copy session.jobs { session.finish(session.start(job), true) }
  views = session.draw_until_quiet().regions
  expect views.all(view => view.appearance is :content and not view.is_loading)
}

test "a run that has ended, been replaced or been forgotten changes nothing" (seed: u32) {
  var rng = random.new(seed)
  var session = Session(edit rng, does_cancel: each(false, true))
  for _ in 0..200 {
    session.act_or_change(edit rng)
    before = copy session.screen
    for late in session.issued.filter(issued => not session.is_current(issued)) {
      session.screen.advance(late.run, 1, 2)
      session.screen.finish(late.run, :done, at(session.now))
      session.screen.cancel(late.run)
    }

    expect session.screen == before
  }
}

test "reports about another screen's runs change nothing" (seed: u32) {
  var rng = random.new(seed)
  var session = Session(edit rng)
  var other = if rng.below(2) == 0 { copy session } else { Session(edit rng) }
  does_change = each(false, true)
  for _ in 0..100 {
    if does_change { session.act_or_change(edit rng) } else { session.act(edit rng) }
    other.now = session.now
    if does_change { other.act_or_change(edit rng) } else { other.act(edit rng) }
    for late in other.issued {
      // These may pass for one of the screen's own.
      if session.issued.any(own => own.job == late.job and own.began == late.began) { continue }

      before = copy session.screen
      session.screen.advance(late.run, 1, 2)
      session.screen.finish(
        late.run,
        if rng.below(2) == 0 { :done } else { :failed },
        at(session.now),
      )
      session.screen.cancel(late.run)
      expect session.screen == before
    }
  }
}

test "nothing is left loading, however the jobs end" (seed: u32) {
  var rng = random.new(seed)
  var session = Session(edit rng)
  for job in copy session.jobs { _ = session.start(job) }
  for _ in 0..50 { session.act(edit rng) }

  // Most of these reports come too late.
  for issued in copy session.issued { session.finish(issued, rng.below(3) > 0) }
  for view in session.draw_until_quiet().regions {
    expect view.appearance is :content | :failure | :hidden and not view.is_loading
  }
}

test "nothing spins for good once every run has finished or been canceled" (seed: u32) {
  var rng = random.new(seed)
  var session = Session(edit rng, does_cancel: true)
  for _ in 0..rng.below(30) { session.act_or_change(edit rng) }

  runs = Set.of(session.jobs).keys().map(job => session.start(job))
  _ = session.draw_until_quiet()
  for issued in runs {
    if rng.below(3) == 0 {
      session.cancel(issued)
    } else {
      session.finish(issued, rng.below(6) > 0)
    }

    if rng.below(2) == 0 { _ = session.draw() }
  }

  expect session.draw_until_quiet().regions.all(view => view.appearance != :spinner)
}

test "every frame keeps the rules when all the work is stopped and tried again" (seed: u32) {
  var rng = random.new(seed)
  var session = Session(edit rng, does_cancel: true)
  for _ in 0..10 {
    for job in copy session.jobs { session.advance(session.start(job), rng.below(11), 10) }
    _ = session.draw()
    for issued in copy session.issued { session.cancel(issued) }
    if rng.below(2) == 0 { _ = session.draw_until_quiet() } else { _ = session.draw() }

    // Several attempts may begin and end before the next frame.
    for _ in 0..rng.below(8) {
      issued = session.start(rng.choice(session.jobs) else return)
      match rng.below(5) {
        0 | 1 => session.finish(issued, rng.below(6) > 0)
        2 => session.cancel(issued)
        3 => session.act_or_change(edit rng)
        else => {}
      }
    }

    _ = session.draw()
  }
}

test "quick jobs that run one at a time get no spinner if their finishes have no time" (seed: u32) {
  var rng = random.new(seed)
  var session = Session(edit rng)
  for _ in 0..20 {
    issued = session.start(rng.choice(session.jobs) else return)
    session.draw_quick_work(100ms)
    session.now += 99ms
    session.draw_quick_work(100ms)
    session.finish(issued, rng.below(6) > 0, is_timed: false)
    session.now += pauses[rng.below(pauses.size)]
    if rng.below(2) == 0 { session.draw_quick_work(100ms) }
  }
}
