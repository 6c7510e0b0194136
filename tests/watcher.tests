// Watches a screen from outside, and checks each frame against the documented rules. It keeps its
// own record of the jobs, and shares no logic with the package.

import steady { Appearance, Order, Timing, View }

pub type Status = unstarted | running | done | failed

// A job, and what has been reported of its latest run.
pub data Reported { weight: Int, status: Status = :unstarted, done: Int = 0, total: Int = 0 }

// A region's latest load.
pub data Load {
  has_ended: Bool = false,
  percent: Int = 0,
  // The jobs that were done when it began, and haven't been started since.
  left_out: List<Int> = [],
  // Whether a region inside it was removed after it had ended.
  has_lost_region: Bool = false,
}

// A region, and what has been seen of it.
pub data Watched {
  name: Text,
  parent: Int?,
  needs: List<Int>,
  order: Order,
  timing: Timing,
  last: View? = none,
  // When its work began or resumed, and how long it had run before that.
  work_began: Duration? = none,
  earlier_work: Duration = 0s,
  spinner_began: Duration = 0s,
  // When the result that it last showed became outdated.
  outdated_at: Duration? = none,
  load: Load = Load {},
  // Whether one of its runs has been canceled since a start last left it with no failed job.
  is_stopped: Bool = false,
  // Whether the last frame showed it stopped, and without a spinner.
  was_seen_stopped: Bool = false,
}

pub data Watcher {
  regions: List<Watched>,
  jobs: List<Reported>,
  // What each job was before it last began running.
  before_running: Map<Int, Reported> = Map(),
}

// Only a finish or a cancel can come without its time.
pub fn Watcher.report(edit self, job: Int, status: Status, now: Duration?) {
  if status is :running and @jobs[job].status is not :running { @before_running[job] = @jobs[job] }
  @jobs[job].status = status
  if status is :running { @advance(job, 0, 1) }
  if status is :done { @advance(job, 1, 1) }
  if status is :running { @begin_attempt(job) }
  for at in 0..@regions.size {
    if status is :running and @needs_within(at).has(job) { @join_load(at, job) }
    if not @regions[at].needs.has(job) { continue }
    has_ended = @has_ended(at)
    has_failed = @has_failed(at)
    is_idle = @regions[at].needs.all(other => @jobs[other].status is not :running)
    edit region = @regions[at]
    if status is :running and not has_failed { region.is_stopped = false }
    if has_failed or (is_idle and (now is none or region.is_stopped)) {
      region.earlier_work = 0s
    } else if is_idle and now is some(ended) and region.work_began is some(began) {
      region.earlier_work += ended - began
    }

    region.work_began = if has_ended or is_idle { none } else { region.work_began else now }
    if not has_ended { region.outdated_at = region.outdated_at else now }
  }
}

pub fn Watcher.cancel(edit self, job: Int) {
  @jobs[job] = @before_running[job]
  @report(job, @jobs[job].status, none)
  for edit region in @regions {
    if region.needs.has(job) { region.is_stopped = true }
  }
}

pub fn Watcher.advance(edit self, job: Int, done: Int, total: Int) {
  @jobs[job].done = done
  @jobs[job].total = total
}

// Begins new loads, if this job's start ends a stop that the last frame showed.
fn Watcher.begin_attempt(edit self, job: Int) {
  for at in 0..@regions.size {
    ends_stop = @within(at).any(inner => {
      region = @regions[inner]
      region.was_seen_stopped
        and region.is_stopped
        and region.needs.has(job)
        and not @has_failed(inner)
    })

    is_alone = @needs_within(at).all(other => other == job or @jobs[other].status is not :running)
    if ends_stop and is_alone and @regions[at].last?.appearance != :spinner { @begin_load(at) }
  }
}

fn Watcher.begin_load(edit self, at: Int) {
  left_out = @needs_within(at).filter(job => @jobs[job].status is :done)
  @regions[at].load = Load { left_out }
}

fn Watcher.join_load(edit self, at: Int, job: Int) {
  if @regions[at].load.has_ended { @begin_load(at) }
  @regions[at].load.left_out.retain(other => other != job)
}

// Takes in the regions from `first` on, which have just been pushed as `parent`'s last children.
pub fn Watcher.add(edit self, first: Int, parent: Int, before: Int?, now: Duration) {
  if first == @regions.size { return }
  for at in 0..@regions.size {
    inside = @within(at)
    done = @needs_within(at).filter(job => @jobs[job].status is :done)
    if at >= first or (inside.has(parent) and @regions[at].load.has_ended) {
      @regions[at].load = Load { left_out: done }
    } else if inside.has(parent) {
      // A job that's done counts only if it already did.
      needed = inside.filter(inner => inner < first).flat_map(inner => @regions[inner].needs)
      @regions[at].load.left_out =
        done.filter(job => not needed.has(job) or @regions[at].load.left_out.has(job))
    }

    is_running = @regions[at].needs.any(job => @jobs[job].status is :running)
    if at >= first and is_running and not @has_ended(at) { @regions[at].work_began = now }
  }

  var order = @within(0)
  if before is some(next) {
    added = order.filter(at => at >= first)
    order =
      order.filter(at => at < first).flat_map(at => if at == next { added + [at] } else { [at] })
  }

  @rearrange(order)
}

// Returns the running jobs that it forgets.
pub fn Watcher.remove(edit self, named: [Int]) -> List<Int> {
  gone = named.flat_map(at => @within(at))
  for at in 0..@regions.size {
    if @regions[at].load.has_ended and @within(at).any(inner => gone.has(inner)) {
      @regions[at].load.has_lost_region = true
    }
  }

  @rearrange(@within(0).filter(at => not gone.has(at)))
  var running = List<Int>()
  for job in 0..@jobs.size {
    if @needs_within(0).has(job) { continue }
    if @jobs[job].status is :running { running.push(job) }
    @jobs[job] = Reported { weight: 1 }
  }

  running
}

// Keeps just these regions, in this order.
fn Watcher.rearrange(edit self, order: [Int]) {
  @regions = order.map(at => {
    region = @regions[at]
    Watched { ..region, parent: region.parent.map(old_at => Int(order.find(old_at) else never)) }
  })
}

pub fn Watcher.see(edit self, views: [View], now: Duration) {
  for at in 0..views.size {
    if @regions[at].load.has_ended and @shows_waiting(at, views) { @begin_load(at) }
    @check_spinner(at, views, now)
    @check_result(at, views)
    @check_progress(at, views)
    @check_load(at, views)
    @check_promptness(at, views, now)
  }

  for at, view in views {
    if @has_ended(at) { @regions[at].earlier_work = 0s }
    edit region = @regions[at]
    if region.last?.appearance != :spinner { region.spinner_began = now }
    if is_result(view.appearance) { region.outdated_at = none }
    region.load.has_ended = not view.is_loading
    region.load.percent = view.percent
    region.was_seen_stopped = region.is_stopped and view.appearance != :spinner
    region.last = view
  }
}

// The first time after now at which the wait for what a region last showed runs out.
pub fn Watcher.next_deadline(self, now: Duration) -> Duration? {
  @regions.filter_map(region => region.deadline()).filter(time => time > now).min()
}

fn Watched.deadline(self) -> Duration? {
  match (try @last).appearance {
    :placeholder => (try @work_began) + @timing.delay - @earlier_work
    :old_content => (try @outdated_at) + @timing.keep_old
    :spinner => @spinner_began + @timing.min_spinner
    :hidden | :content | :failure => none
  }
}

fn Watched.is_slow(self, now: Duration) -> Bool {
  @work_began is some(began) and @earlier_work + (now - began) >= @timing.delay
}

fn Watcher.check_spinner(self, at: Int, views: [View], now: Duration) {
  region = @regions[at]
  appearance = views[at].appearance
  if appearance is :spinner and region.last?.appearance != :spinner {
    expect region.is_slow(now)
    expect @has_turn(at, views)
  }

  if @has_young_spinner(at, now) {
    expect appearance == :spinner
  } else if @is_stalled(at) {
    expect appearance is :placeholder | :hidden
  } else if region.last?.appearance == :spinner and @is_held_by_stop(at, views) {
    expect appearance is :placeholder | :hidden
  } else if region.last?.appearance == :spinner {
    expect appearance != :placeholder
  }
}

fn Watcher.check_result(self, at: Int, views: [View]) {
  region = @regions[at]
  appearance = views[at].appearance
  is_in_sight = region.parent is not some(_)
    or (region.parent is some(parent) and views[parent].appearance is :content | :old_content)
  expect (appearance is not :hidden) == is_in_sight
  if appearance is :content { expect region.needs.all(job => @jobs[job].status is :done) }
  if appearance is :failure { expect region.needs.any(job => @jobs[job].status is :failed) }
  if appearance is :old_content {
    expect region.last?.appearance is some(:content | :old_content)
  }

  is_new = region.last?.appearance != appearance or region.outdated_at is not none
  if is_result(appearance) and is_new {
    expect @has_turn(at, views)
    expect @companions(at).all(other => is_result(views[other].appearance))
  }
}

fn Watcher.check_progress(self, at: Int, views: [View]) {
  view = views[at]
  expect view.percent >= @regions[at].load.percent
  if view.percent == 100 {
    expect not view.is_loading and @needs_within(at).all(job => @jobs[job].status is :done)
  }

  if @shows_waiting(at, views) { expect view.is_loading and view.percent < 100 }
  if @within(at).all(inner => views[inner].appearance is :content) {
    expect view.percent == 100 or @regions[at].load.has_lost_region
  }

  if @is_settled(at, views) { expect not view.is_loading }
}

// A load lasts from a start until the region and all that's in sight inside it show results, or
// until it's behind a failure with no job running.
fn Watcher.check_load(self, at: Int, views: [View]) {
  load = @regions[at].load
  statuses = @needs_within(at).map(job => @jobs[job].status)
  is_idle_behind_failure = @is_behind_failure(at, views) and not statuses.has(:running)
  expect views[at].is_loading
    == not (load.has_ended or is_idle_behind_failure or @is_settled(at, views))
  if load.has_ended {
    expect views[at].percent == load.percent
  } else if is_idle_behind_failure and statuses.all(status => status is :done) {
    expect views[at].percent == 100
  } else if @within(at).any(inner => views[inner].appearance is not :content) {
    expect allowed_percents(@members(at))
      .any(percent => percent.clamp(load.percent, 99) == views[at].percent)
  }
}

// The jobs that count toward a region's load.
fn Watcher.members(self, at: Int) -> List<Reported> {
  Set.of(@needs_within(at))
    .keys()
    .filter(job => not @regions[at].load.left_out.has(job))
    .map(job => @jobs[job])
}

// The exact weighted mean, rounded down, and the next percent if it's less than a millionth away.
pub fn allowed_percents(jobs: [Reported]) -> List<Int> {
  var numerator: i128 = 0, denominator: i128 = 1
  for job in jobs {
    if job.total == 0 { continue }
    numerator = numerator * job.total + denominator * job.weight * job.done
    denominator *= job.total
  }

  denominator *= jobs.sum(job => job.weight)
  if denominator == 0 { return [0] }
  percent = Int(numerator * 100 / denominator)
  shortfall = denominator * (percent + 1) * 10_000 - numerator * 1_000_000
  if shortfall < denominator { [percent, percent + 1] } else { [percent] }
}

// Nothing is held back without a reason.
fn Watcher.check_promptness(self, at: Int, views: [View], now: Duration) {
  region = @regions[at]
  appearance = views[at].appearance
  if appearance is :old_content and not @shelters_spinner(at, now) {
    expect region.outdated_at is some(since) and now - since < region.timing.keep_old
  }

  if region.last?.appearance is some(:content | :old_content)
      and region.outdated_at is some(since) {
    if now - since < region.timing.keep_old { expect appearance is not (:placeholder | :spinner) }
  }

  if not @has_turn(at, views) { return }
  if region.is_slow(now) { expect appearance != :placeholder }
  if @companions(at).all(other => @could_appear(other, now)) { expect is_result(appearance) }
}

fn is_result(appearance: Appearance) -> Bool { appearance is :content | :failure }

// It or a region inside it has a placeholder, old content or a spinner.
fn Watcher.shows_waiting(self, at: Int, views: [View]) -> Bool {
  @within(at).any(inner => views[inner].appearance is :placeholder | :old_content | :spinner)
}

fn Watcher.has_failed(self, at: Int) -> Bool {
  @regions[at].needs.any(job => @jobs[job].status is :failed)
}

fn Watcher.has_ended(self, at: Int) -> Bool {
  @has_failed(at) or @regions[at].needs.all(job => @jobs[job].status is :done)
}

// It's stopped, with no job running and no result.
fn Watcher.is_stalled(self, at: Int) -> Bool {
  @regions[at].is_stopped
    and @regions[at].needs.all(job => @jobs[job].status is not :running)
    and not @has_ended(at)
}

// It has a result, which waits for a stalled region in sight.
fn Watcher.is_held_by_stop(self, at: Int, views: [View]) -> Bool {
  @has_ended(at)
    and (@companions(at) + @ahead_of(at)).any(
      other => views[other].appearance is not :hidden and @is_stalled(other)
    )
}

// The ordered predecessors of a region and of those around it, and all that's inside them.
fn Watcher.ahead_of(self, at: Int) -> List<Int> {
  parent = @regions[at].parent else return []
  earlier = @children(parent).filter(other => other < at and @regions[parent].order is :in_order)
  earlier.flat_map(other => @within(other)) + @ahead_of(parent)
}

fn Watcher.has_young_spinner(self, at: Int, now: Duration) -> Bool {
  region = @regions[at]
  region.last?.appearance == :spinner and now - region.spinner_began < region.timing.min_spinner
}

fn Watcher.shelters_spinner(self, at: Int, now: Duration) -> Bool {
  @within(at).any(inner => inner != at and @has_young_spinner(inner, now))
}

fn Watcher.could_appear(self, at: Int, now: Duration) -> Bool {
  @has_ended(at)
    and not @has_young_spinner(at, now)
    and not (@has_failed(at) and @shelters_spinner(at, now))
}

fn Watcher.is_settled(self, at: Int, views: [View]) -> Bool {
  views[at].appearance is :failure
    or (views[at].appearance is :content and @children(at).all(child => @is_settled(child, views)))
}

fn Watcher.is_behind_failure(self, at: Int, views: [View]) -> Bool {
  parent = @regions[at].parent else return false
  views[parent].appearance is :failure or @is_behind_failure(parent, views)
}

// Whether all the regions around it show content, and neither it nor they have to wait their turn.
fn Watcher.has_turn(self, at: Int, views: [View]) -> Bool {
  parent = @regions[at].parent else return true
  is_behind = @regions[parent].order is :in_order
    and @children(parent).any(other => other < at and not @is_settled(other, views))

  views[parent].appearance is :content and not is_behind and @has_turn(parent, views)
}

// A region, and those that have to appear with it.
fn Watcher.companions(self, at: Int) -> List<Int> {
  parent = @regions[at].parent else return [at]
  if @regions[parent].order is :together { @children(parent) } else { [at] }
}

pub fn Watcher.children(self, at: Int) -> List<Int> {
  List.filled_by(@regions.size, other => Int(other)).filter(other => @regions[other].parent == at)
}

// A region, and all those inside it.
fn Watcher.within(self, at: Int) -> List<Int> {
  [at] + @children(at).flat_map(child => @within(child))
}

fn Watcher.needs_within(self, at: Int) -> List<Int> {
  @within(at).flat_map(inner => @regions[inner].needs)
}
