# Reviews

## 2027-01-08, at 126eda6

Times are in ms, with the default timing. Numbers after an appearance are percents.

### What I tried
- 20,000 random sessions through a caller outside the project, against a model of my own. They mixed
  every call, with shared jobs, tied times, late answers, zero timings, and the largest weights and
  totals. All 862,000 frames and removals agreed. I also searched their frames for states that a user
  would find wrong, which turned up the bug below.
- The gaps that README.md and NOTES.md name about cancels, removals and untimed finishes, by hand.
  Also huge timings, a frame at an earlier time, and one at the clock's last time.
- Canceling 100,000 rows that share a job (0.3s), a million restarts of one job (0.3s), and 5,000
  levels of nesting (1.9s).
- Seven releases from empty caches, under three names for the package, with claims of their own,
  `must terminate` or `must only panic explicitly`. Also the release of a web page whose test makes
  every call, with empty and non-ASCII names. All passed.

### Bugs
**1. After an outer failure is retried, a region that waits for its job says that it isn't loading.**
This is minor, and only `is_loading` is wrong.
- *Input.* The page needs a, and its child x needs b. Both start at 0. At 50, a fails, b's run is
  canceled, and a frame is drawn. a starts again at 1000, finishes at 1050, and a frame is drawn.
- *Right answer.* x has placeholder 0, and is loading. It's in sight, and no longer behind a failure.
  The ticket and README.md say that a stopped region with no result is "still loading, as with any job
  that hasn't been started", and NOTES.md that "a region is loading before its job has been started".
- *What it did.* x has placeholder 0 and **isn't loading**, while the page has content 50 and is
  loading, only because of x. It's the same if b is never started. If a succeeds the first time, x is
  loading.

The owner has agreed that x's load ends at 50, behind the failure. This is only about the frame at 1050.

### For the owner to decide
README.md or NOTES.md allows each of these, but they could hurt a user. I saw each one. The worst is first.

1. **Stop can leave a spinner for good, with nothing running.** This is the open question in NOTES.md.
   x and y go together, start at 0, and have spinners at 200. x finishes at 300, and y is canceled.
   At 900, and an hour later, x has spinner 99, and there's no next change.
2. **A canceled refresh can still lose good content.** In an ordered list, y has had content since 50.
   At 1000, x is added before it, and both start. Both are canceled at 1020. y has old content until
   1300, and then placeholder 99 with no next change, since its result waits for the stopped x. If
   they go together instead, and are canceled after a frame at 1300, y keeps a spinner. Should content
   that a cancel brings back have to wait for its turn?
3. **A region that's added after a cancel spins for good.** x needs a and b, which start at 0, and a is
   canceled. y needs the same jobs, and is added at 100. Both have spinners at 300, and b finishes at
   900. x then has placeholder 50, but y has spinner 50, with no next change. The ticket says only "a
   region that needs the job counts as stopped".
4. **Stop between two jobs of a chain has no run to cancel.** The page needs a and b. a starts at 0,
   has a spinner at 200, and finishes at 300. If b is never started, the spinner stays. Starting b
   and canceling it at once does take it away, but README.md doesn't say so.
5. **A new attempt after Stop keeps the old bar.** a reaches 90 in a frame, and is canceled. An hour
   later it starts again and reports 1 of 10, and the page has spinner 90. A retry after a failure
   begins at 0.
6. **A list whose failed row is removed stays short of 100.** With one row done and the other failed
   and then removed, everything has content, and the list stays at 50 until its next load.
7. **Finishes with no time can keep a long load from getting a spinner.** Three jobs of 150 each, one
   after another, still have a placeholder at 450. The owner asked for this limit, and README.md gives it.

## 2027-01-08, a second review, at 3f9e4bc

Times and numbers are as above, and each finish is given its time.

### What I tried
- By hand: reports out of order, refreshes and retries of several jobs, polling, an outer refresh
  around ordered and together regions, and a copied screen. These gave all the cases below.
- A web page that keeps its screen and runs in vars, redraws at `next_change`, and has Load, Stop and
  Add buttons. It was right in the simulated browser, with double clicks and 300 levels of nesting, and
  it released. The package's 122 tests pass as JavaScript too.
- Releases from empty caches of an HTTP server, a raw server, a daemon, a terminal program and a package
  that wraps this one. Also a program that uses that package, and its JavaScript and Python libraries.
  All passed, though the Python one only once its exports left out `View` and `LayoutError`.
- 500,000 rows that were started, canceled, failed and retried. An add or a removal took no longer than
  a new screen (0.5s). With those rows removed, a feed was about as quick as on a fresh screen.

### Bugs
**1. Work of 70ms in all gets a spinner, if a start is reported before an earlier finish.**
It takes a caller that reports out of order, such as one that collects timed results in a queue.
- *Input.* The page needs a and b. a starts at 0, and a frame is drawn. One batch then reports that b
  started at 190, and after it that a finished at 50. Frames are drawn at 190 and 200. b finishes at
  210, and a frame is drawn.
- *Right answer.* A placeholder at 200, and content at 210, as when those two reports are swapped.
  NOTES.md says that "reports may come out of order", and its rule 1 that "a region whose jobs run for
  less than the delay in all never gets a spinner". README.md says that the delay "pauses while none
  is running", and is counted "from the times that you give".
- *What it did.* It has **spinner 50 at 200**, and no content until 700. Two 10ms jobs an hour apart
  get a spinner too, if they're reported in that order with no frame between them.
- *The other way round.* One batch reports that b started at 150, and after it that a started at 0.
  a finishes at 300, and b at 340. By rule 1, this first load of 340 gets a spinner, due at 200. The
  frames at 200 and 300 have a placeholder, and it never gets one. README.md's "a time before the work
  began or resumed adds nothing" may be meant to allow this half, but it doesn't cover the first.

### For the owner to decide
README.md or NOTES.md allows each of these, but they could hurt a user. I saw each one. The worst is first.

1. **A refresh of fifteen seconds gets no spinner.** A region that needs 100 files has content. From
   1000 they're fetched again one at a time, 150 each, with each finish and the next start in one batch.
   It has a still placeholder from 1300 to the end, and is at 50 after one file and 90 after nine. If a
   frame is drawn between each finish and start, it instead shows `content` 99 times with only some
   files refreshed. The ticket on long chains mended this for a first load alone.
2. **Regions that go together and poll at different times never show a result.** x and y have content.
   From 1000, each reloads every second and takes 600, with y 500 behind x. Both have spinner 99 from
   2100 until the polling stops a minute later, though every run succeeds and each report gets a frame.
3. **A long poll never shows its answers.** Each second, a finishes and starts again, and then a frame
   is drawn. After 60 good answers the page still has spinner 0, and has never had content. README.md
   says to draw after each batch of reports, and doesn't warn that this needs a frame between the two.
4. **An outer refresh can take away good content that wasn't reloaded.** The page needs p, and its
   children go together. The page and y have content. x is added and started, then canceled, and y keeps
   its content. p reloads from 1000 to 1400, with a spinner at 1300. From 1800, y has **placeholder 100
   and isn't loading**, with no next change. In an ordered list, y is the same while a predecessor reloads.
5. **Retrying one of two failed jobs shows no sign of work.** The page needs a and b, which both fail
   at 50. a starts again at 1000, and reports 1 of 2. At 1500 the page has failure 0 and isn't loading,
   so a caller that retries them one at a time has a Retry button that seems dead.
