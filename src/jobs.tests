test "only the current run can end a job, and only once" {
  var job = Job.running(2, 0)
  job.finish(1, :failed)
  expect job == :running(2, 0)
  job.finish(2, :done)
  job.finish(2, :failed)
  expect job == :done
}

test "work is done when all its jobs are, and has failed when any has" {
  jobs: List<Job> = [:done, :running(2, 0), :unstarted, :failed(0)]
  expect outcome_of([], jobs) == :done
  expect outcome_of([0], jobs) == :done
  expect outcome_of([0, each(1, 2)], jobs) is none
  expect outcome_of([0, 1, 2, 3], jobs) == :failed
}

expect share_of(1, 4) == 250_000
expect share_of(0, 0) == 0
expect share_of(1, 3) == 333_334
expect share_of(Int.max_value() - 1, Int.max_value()) == 1_000_000
expect share_of(5, 4) is none and share_of(-1, 4) is none and share_of(-1, -1) is none
