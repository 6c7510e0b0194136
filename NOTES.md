# Notes

## Open questions about the spec
- Does rule 9 cover a program that says `must not panic`? I took it not to, and its release is refused.
  Allowing it would take a proof of every index and sum, a limit on the count of runs, and either a
  limit on a tree's depth or a layout that doesn't recurse.

## What must always hold
1. A region whose jobs run for less than the delay in all never gets a spinner. A first load that
   runs for longer gets one in its turn, however it's split into jobs, if I give each finish's time.
2. A spinner that I've seen stays for its minimum time, even if a region around it reloads.
3. An ordered region never appears ahead of an unsettled predecessor.
4. Siblings that should appear together do so in the same frame.
5. Progress never runs backward within a load, and is 100 only when the load is complete.
6. I'm never shown a result that isn't there, or an outdated one as if it were new.
7. If I draw after each report and at each time that I'm given, I miss no change, and once all the
   jobs have ended nothing is left loading.
8. A report about another screen's run never panics. It changes nothing, unless this screen started a
   job of the same name at the same time.
9. If I add the package as README.md says and call it, it doesn't stop me from releasing my program,
   even on a machine that has never built or proved it.

## Other rules
- Starting a running job again doesn't reset its region's delay.
- Jobs that run while another of the region's has failed don't count toward its delay.
- Reports may come out of order, and no stretch of time counts twice. A pause begins at the latest
  time that the region's finishes have given, and a start from before that resumes from there.
- A frame at exactly the end of the delay has the spinner, unless the finish was reported first. If
  that finish only paused the delay, the spinner comes with the next start.
- Only frames put things on screen, so slow work that ends before any frame showed a spinner gets none.
- A region is loading before its job has been started, and there's no lazy mark. So a job that's never
  started keeps its region, and those that wait for it, from appearing, and keeps the root below 100.
- A predecessor isn't settled while a region in sight inside it is waiting. Siblings that appear
  together, though, wait only for each other's own jobs, and not for the regions inside them.
- An ordered region doesn't disappear when its predecessor reloads. Only its next result has to wait.
- A region that's behind an unsettled predecessor, or inside old content, gets no new spinner or
  result, and nor do the regions inside it. Its delay still runs.
- A spinner stays past its minimum time while its result is held back, or waits for a job that hasn't
  been started. It doesn't give way to a placeholder.
- Old content gives way to a placeholder after `keep_old`, even if its new result is only waiting for
  its turn. It stays longer only to let a spinner inside it have its minimum time.
- A failure is a result, which settles its region and frees those behind it. It isn't completion.
- One failed job fails its region without waiting for the others. The failure stays until each failed
  job has been started again, and is never kept as old content.
- A load's progress counts each job once, and leaves out those that were done before it began, unless
  they start again. A failed job counts for as far as it got, and one that hasn't started counts as 0.
- Progress is never below the exact weighted mean, rounded down, except that it stays at 99 or less
  until the results are on screen. The mean may be rounded up if it's less than a millionth short.
- A load ends when its region shows a result, and nothing in sight inside it is waiting. It ends short
  of 100 if one of those results is a failure, even an earlier one.
- Behind an outer failure, a load ends as soon as none of its jobs is running, and at 100 if they're
  all done. A run that's never finished keeps it going, so finish one that you cancel as failed.
- A job of weight 0 has to finish, but doesn't move progress. A report of 0 of 0 is no progress.
- A `Run` is a plain value that owns no memory. Callers' code wouldn't all compile otherwise.
- Times are taken as given. An earlier time than the last isn't refused, and undoes nothing.
- A deadline beyond the clock's range is given as the clock's last time.
