# Notes

## What must always hold
These hold through any adds, removals and cancels.
1. A region whose jobs run for less than the delay in all never gets a spinner. A load that runs for
   longer gets one in its turn, however it's split into jobs, if I give each finish's time. The count
   begins again once a frame finds all its jobs done, or a stopped region has no job running.
   Idle time never counts, in whatever order I report, with one exception: a replaced run's finish
   changes nothing, so its job counts as running throughout. A tangled order can make a spinner late,
   within the limit that README.md gives.
2. A spinner that I've seen stays for its minimum time, even if a region around it reloads or I cancel
   its run. The only exception is that a removed region's spinner goes with it.
3. An ordered region never appears ahead of an unsettled predecessor.
4. Siblings that should appear together do so in the same frame.
5. Progress never runs backward within a load, and is 100 only when the load is complete. A region
   that's shown waiting is loading and below 100, and so is each one around it.
6. I'm never shown a result that isn't there, or an outdated one as if it were new.
7. If I draw after each report and at each time that I'm given, I miss no change, and once all the
   jobs are done or have failed nothing is left loading.
8. A report about another screen's run never panics. It changes nothing, unless this screen started a
   job of the same name at the same time.
9. If I add the package as README.md says and call it, it doesn't stop me from releasing my program,
   even on a machine that has never built or proved it. A program that says `must not panic` is the
   exception, as the owner has agreed.
10. A region that stays keeps what it shows, its delay, its spinner's time and its runs through any add
    or removal. Only a frame moves it on.
11. A late answer for a forgotten job never counts for any job.
12. A late answer for a canceled run never counts, and a cancel changes no other job.

## Other rules
- Starting a running job again doesn't reset its region's delay.
- Any frame ends the count of a region whose jobs are all done, even one that can't show its content.
- Jobs that run while another of the region's has failed don't count toward its delay.
  A retry counts from the time of the start that ends the failure, even if an earlier start follows.
- Reports may come out of order, and no stretch of time counts twice. A pause begins at the latest
  time that the region's runs have covered, and a start from before that resumes from there.
- A frame at exactly the end of the delay has the spinner, unless the finish was reported first. If
  that finish only paused the delay, the spinner comes with the next start.
- Only frames put things on screen, so slow work that ends before any frame showed a spinner gets none.
- A region is loading before its job has been started, and there's no lazy mark. So a job that's never
  started keeps its region, and those that wait for it, from appearing, and keeps the root below 100.
- A predecessor isn't settled while a region in sight inside it is waiting. Siblings that appear
  together, though, wait only for each other's own jobs, and not for the regions inside them.
- An ordered region doesn't disappear when its predecessor reloads. Only its next result has to wait.
- A region that's behind an unsettled predecessor, or inside old content, gets no new spinner or
  result, and nor do the regions inside it. Its delay still runs.
- A spinner stays past its minimum time while its result is held back, or waits for a job that hasn't
  been started. It gives way to a placeholder only in a stopped region, or if a stop holds its result
  back. Neither needs its turn, and the placeholder stays when that stop ends.
- Old content gives way to a placeholder after `keep_old`, even if its new result is only waiting for
  its turn. It stays longer only to let a spinner inside it have its minimum time.
- A failure is a result, which settles its region and frees those behind it. It isn't completion.
- One failed job fails its region without waiting for the others. The failure stays until each failed
  job has been started again, and is never kept as old content.
- A load's progress counts each job once, and leaves out those that were done before it began, unless
  they start again. A failed job counts for as far as it got, and one that hasn't started counts as 0.
- Progress is never below the exact weighted mean, rounded down, except that it stays at 99 or less
  until the results are on screen. The mean may be rounded up if it's less than a millionth short.
- A load ends when its region shows a result, and nothing in sight inside it is waiting. It ends short
  of 100 if one of those results is a failure, even an earlier one.
- Behind an outer failure, a load ends as soon as none of its jobs is running, and at 100 if they're
  all done. A run that's never finished or canceled keeps it going.
- A job of weight 0 has to finish, but doesn't move progress. A report of 0 of 0 is no progress.
- A `Run` is a plain value that owns no memory. Callers' code wouldn't all compile otherwise.
- Times are taken as given. An earlier time than the last isn't refused, and undoes nothing on screen.
- A deadline beyond the clock's range is given as the clock's last time.
- Siblings that already show a result keep it when a region is added, even if they're ordered after it
  or go together with it. Their next results wait for it as usual.
- If an added region needs a job that's already running, its delay counts from the add. So it does if
  a start from before the add is reported after it.
- Each added region's load begins at 0, and so does one in each region around it that has none under
  way. The added regions' jobs that aren't done join those loads, new or under way.
- Nothing waits for a removed region. A job leaves a region's load once neither that region nor any
  inside it needs it. The bar doesn't fall, and the load ends by the usual rules.
- A removal begins no load, and an ended one keeps its percent. So a list whose failed row is removed
  stays short of 100 until its next load.
- An empty list of regions changes nothing, but its parent, its named child and its weights are still
  checked, and any weight is refused.
- An add or a removal takes no longer than a few times what making the screen anew would, and a feed
  that adds and removes rows all day doesn't grow slower or larger.
- A cancel stops only the regions that need its job at that time. It doesn't stop those around them or
  inside them, or one that's added later.
- A result that a cancel brings back appears as any other does. It waits for its turn, for the siblings
  that go with it, and for a spinner's minimum time.
- A hidden region that's stopped counts as shown without a spinner, so its new attempt begins at 0.
- Each start is judged by itself. If a batch restarts and finishes one stopped row and then restarts
  another, the list's load begins twice, and leaves out the first row.
- Restarting the one job that's still running in a stopped region is a new attempt too.
- A cancel begins no load and lowers no bar. Its job stays in the load, and counts for what it went
  back to. So a retry that's canceled after a frame at 80 shows its failure at 80.
