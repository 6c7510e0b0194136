import steady { LayoutError, ReportError }

test "an error's message names what was wrong" {
  expect "{LayoutError.duplicate_region("feed")}" == "two regions are named feed"
  expect "{LayoutError.unused_weight("ads")}" == "the job ads has a weight, but no region needs it"
  expect "{ReportError.unknown_job("ads")}" == "no region needs a job named ads"
  expect "{ReportError.bad_progress(6, 5)}" == "a job can't have done 6 of 5"
}
