test "it finds the earliest start, and keeps little of the jobs that have ended" (
  steps: List<(u8, u8?)>,
) {
  origin = Clock.monotonic()
  var starts = Starts()
  for (number, began) in steps {
    job = Size(number % 8)
    if began is some(ms) { starts.add(job, origin + 1ms * Int(ms)) } else { starts.remove(job) }
    expect starts.earliest == starts.times.values().min()
    expect starts.queue.size <= 2 * starts.times.size
  }
}
