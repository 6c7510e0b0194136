// Keeps the time at which each of a region's running jobs started, and finds the earliest quickly.

type Entry = (MonotonicTime, Size)

pub type Starts {
  pub readonly times: Map<Size, MonotonicTime>,
  pub readonly earliest: MonotonicTime?,
  // It may also hold outdated entries, which are dropped as they come to the front.
  queue: Heap<Entry>,
}
  claim lists(@queue, @times) and is_earliest(@earliest, @times)

// A Heap has no `==`, and a Screen needs one.
pub Starts is Equal {
  fn equals(self, other: Starts) -> Bool { @times == other.times }
}

pub fn Starts.new() -> Starts { Starts { times: Map(), earliest: none, queue: Heap() } }

// A job that's already running keeps the earlier of its two times.
pub fn Starts.add(edit self, job: Size, time: MonotonicTime) {
  claim @times.get(job) == min(time, (old @times).get(job) else time)
  claim every other: Size { other == job or @times.get(other) == (old @times).get(other) }

  if @times.get(job) is some(earlier) and earlier <= time { return }
  @times[job] = time
  @queue.push((time, job), is_earlier)
  @earliest = find_earliest(edit @queue, @times)
}

pub fn Starts.remove(edit self, job: Size) {
  claim not @times.has(job)
  claim every other: Size { other == job or @times.get(other) == (old @times).get(other) }

  _ = @times.swap_remove(job)
  @earliest = find_earliest(edit @queue, @times)
}

// Drops the outdated entries at the front, or all of them once they outnumber the rest.
fn find_earliest(edit queue: Heap<Entry>, times: Map<Size, MonotonicTime>) -> MonotonicTime? {
  // As a `proved require`, this would have every user's release prove the package's claims again.
  spec was_sound = lists(old queue, times)

  claim if was_sound { lists(queue, times) and is_earliest(result, times) }

  if queue.size - times.size > times.size {
    queue = Heap.of(times.map((job, time) => (time, job)), is_earlier)
  }

  while queue.peek() is some((time, job)) and times.get(job) != time {
    decreases queue.size

    _ = queue.pop(is_earlier)
  }

  (try queue.peek()).0
}

fn is_earlier(a: Entry, b: Entry) -> Bool { a.0 < b.0 }

spec fn lists(queue: Heap<Entry>, times: Map<Size, MonotonicTime>) -> Bool {
  opaque

  is_heap(queue.items(), is_earlier) and every job, time in times { queue.items().has((time, job)) }
}

spec fn is_earliest(earliest: MonotonicTime?, times: Map<Size, MonotonicTime>) -> Bool {
  if earliest is some(first) {
    (any _, time in times { time == first }) and every _, time in times { first <= time }
  } else {
    times.is_empty()
  }
}
