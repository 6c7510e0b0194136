# Notes

## Open questions about the spec
- **Is "work" a job, or all that a region waits for?** Taken as all that the region waits for. Two
  quick jobs that overlap can so add up to a spinner. Otherwise a long chain of them would show none.
- **Does an ordered region disappear when its predecessor reloads?** Taken as no, since that would
  be flicker. Only its next result has to wait.
- **Is a predecessor settled while a region inside it is loading?** Taken as no. Siblings that appear
  together, though, wait only for each other's own jobs, and not for the regions inside them.
- **What if a job fails?** The spec doesn't say. A failure is a result, which settles its region and
  frees those behind it. It isn't completion, so progress stays below 100.
- **When is a load complete?** Taken as when its results are on screen. If a lingering spinner showed
  100 and a job then started again, progress would have to run backward or lie.

## What must always hold
1. Work that finishes within the delay never shows a spinner.
2. A spinner that I've seen stays for its minimum time, even if a region around it reloads.
3. An ordered region never appears ahead of an unsettled predecessor.
4. Siblings that should appear together do so in the same frame.
5. Progress never runs backward within a load, and is 100 only when the load is complete.
6. I'm never shown a result that isn't there, or an outdated one as if it were new.
7. If I draw after each report and at each time that I'm given, I miss no change, and once all the
   jobs have ended nothing is left loading.
