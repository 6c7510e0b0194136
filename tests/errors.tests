import steady { ChangeError, LayoutError, ReportError }

test "an error's message names what was wrong" {
  expect "{LayoutError.duplicate_region("feed")}" == "two regions are named feed"
  expect "{LayoutError.unused_weight("ads")}" == "the job ads has a weight, but no region needs it"
  expect "{ReportError.unknown_job("ads")}" == "no region needs a job named ads"
  expect "{ReportError.bad_progress(6, 5)}" == "a job can't have done 6 of 5"
}

test "a refused change's message names what was wrong" {
  expect "{ChangeError.unknown_region("feed")}" == "no region is named feed"
  expect "{ChangeError.not_a_child("ad", "feed")}" == "the region feed has no child named ad"
  expect "{ChangeError.duplicate_region("feed")}" == "two regions would be named feed"
  expect "{ChangeError.unused_weight("ads")}"
    == "the job ads has a weight, but no added region needs it"
  expect "{ChangeError.different_weight("ads")}" == "the job ads already has a different weight"
  expect "{ChangeError.root_region("page")}"
    == "the region page is the root, which can't be removed"
}
