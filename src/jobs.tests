test "only the current run can end a job, and only once" {
  var job = Job.running(2)
  job.finish(1, :failed)
  expect job == :running(2)
  job.finish(2, :done)
  job.finish(2, :failed)
  expect job == :done
}

test "work is done when all its jobs are, and has failed when any has" {
  jobs: List<Job> = [:done, :running(2), :unstarted, :failed]
  expect outcome_of([], jobs) == :done
  expect outcome_of([0], jobs) == :done
  expect outcome_of([0, each(1, 2)], jobs) is none
  expect outcome_of([0, 1, 2, 3], jobs) == :failed
}
