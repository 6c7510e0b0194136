# Notes

## What must always hold
These hold through any adds, removals and cancels.
1. A region whose jobs run for less than the delay in all never gets a spinner. A load that runs for
   longer gets one in its turn, however it's split into jobs, if I give each finish's time. The count
   begins again once a frame finds all its jobs done, or a stopped region has no job running.
   Idle time never counts, in whatever order I report, with one exception: a replaced run's finish
   changes nothing, so its job counts as running throughout. A tangled order can make a spinner late,
   within the limit that README.md gives.
2. A spinner that I've seen stays for its minimum time, even if a region around it reloads or I cancel
   its run. The only exception is that a removed region's spinner goes with it.
3. An ordered region never appears ahead of an unsettled predecessor, and siblings that should appear
   together do so in the same frame.
4. Progress never runs backward within a load, and is 100 only when the load is complete. A region
   that's shown waiting is loading and below 100, and so is each one around it.
5. I'm never shown a result that isn't there, or an outdated one as if it were new.
6. If I draw after each report and at each time that I'm given, I miss no change, and once all the
   jobs are done or have failed nothing is left loading.
7. A late answer for a canceled run or a forgotten job never counts for any job, and a cancel changes no
   other job. A report about another screen's run never panics, and changes nothing unless this screen
   started a job of the same name at the same time.
8. A region that stays keeps what it shows, its delay, its spinner's time and its runs through any add
   or removal. Only a frame moves it on.
9. If I add the package as README.md says and call it, it doesn't stop me from releasing my program,
   even on a machine that has never built or proved it. A program that says `must not panic` is the
   exception, as the owner has agreed.

## Other rules
- A region's delay runs even when it isn't its turn, and a frame ends the count of one whose jobs are
  all done even if it can't show its content.
- A retry counts from the start that ends the failure, and an added region from its add, even if a job
  was already running or an earlier start is reported afterward.
- A pause begins at the latest time that the region's runs have covered, and a start from before that
  resumes from there. A finish from before its job's start adds nothing.
- Only frames put things on screen, so slow work that ends before any frame showed a spinner gets none.
  A frame at exactly the end of the delay has the spinner, unless the finish was reported first. If
  that finish only paused the delay, the spinner comes with the next start.
- A region keeps the result that it shows when a sibling reloads or is added, even if it's ordered after
  that one or goes together with it. Only its next result has to wait.
- A spinner stays past its minimum time while its result waits for other regions' work. One that gives
  way to a placeholder doesn't need its turn for that, and the placeholder stays when the stop ends. Nor
  does a late report take a spinner away by showing that it wasn't due.
- A failure is never kept as old content.
- A load counts each job once. One that hasn't started or reports 0 of 0 counts as 0, a failed one for
  as far as it got, and a canceled one for what it went back to. A job of weight 0 has to finish, but
  doesn't move progress.
- Each start is judged by itself as a new attempt, so a batch that restarts and finishes one stopped row
  and then restarts another begins the list's load twice, and leaves out the first row. A hidden region
  counts as shown without a spinner, and restarting a stopped region's one running job counts too.
- Times are taken as given. An earlier time than the last isn't refused, and undoes nothing on screen.
  A deadline beyond the clock's range is given as the clock's last time.
- An add of no regions still has its parent and its named child checked, and any weight is refused.
- A `Run` is a plain value that owns no memory. Callers' code wouldn't all compile otherwise.
