# Reviews

## 2027-01-08, at 126eda6

Times are in ms, with the default timing. Numbers after an appearance are percents.

### What I tried
- 20,000 random sessions through a caller outside the project, against a model of my own. They mixed
  every call, with shared jobs, tied times, late answers, zero timings, and the largest weights and
  totals. All 862,000 frames and removals agreed. I also searched their frames for states that a user
  would find wrong, which turned up the bug below.
- The gaps that README.md and NOTES.md name about cancels, removals and untimed finishes, by hand.
  Also huge timings, a frame at an earlier time, and one at the clock's last time.
- Canceling 100,000 rows that share a job (0.3s), a million restarts of one job (0.3s), and 5,000
  levels of nesting (1.9s).
- Seven releases from empty caches, under three names for the package, with claims of their own,
  `must terminate` or `must only panic explicitly`. Also the release of a web page whose test makes
  every call, with empty and non-ASCII names. All passed.

### Bugs
**1. After an outer failure is retried, a region that waits for its job says that it isn't loading.**
This is minor, and only `is_loading` is wrong.
- *Input.* The page needs a, and its child x needs b. Both start at 0. At 50, a fails, b's run is
  canceled, and a frame is drawn. a starts again at 1000, finishes at 1050, and a frame is drawn.
- *Right answer.* x has placeholder 0, and is loading. It's in sight, and no longer behind a failure.
  The ticket and README.md say that a stopped region with no result is "still loading, as with any job
  that hasn't been started", and NOTES.md that "a region is loading before its job has been started".
- *What it did.* x has placeholder 0 and **isn't loading**, while the page has content 50 and is
  loading, only because of x. It's the same if b is never started. If a succeeds the first time, x is
  loading.

The owner has agreed that x's load ends at 50, behind the failure. This is only about the frame at 1050.

### For the owner to decide
README.md or NOTES.md allows each of these, but they could hurt a user. I saw each one. The worst is first.

1. **Stop can leave a spinner for good, with nothing running.** This is the open question in NOTES.md.
   x and y go together, start at 0, and have spinners at 200. x finishes at 300, and y is canceled.
   At 900, and an hour later, x has spinner 99, and there's no next change.
2. **A canceled refresh can still lose good content.** In an ordered list, y has had content since 50.
   At 1000, x is added before it, and both start. Both are canceled at 1020. y has old content until
   1300, and then placeholder 99 with no next change, since its result waits for the stopped x. If
   they go together instead, and are canceled after a frame at 1300, y keeps a spinner. Should content
   that a cancel brings back have to wait for its turn?
3. **A region that's added after a cancel spins for good.** x needs a and b, which start at 0, and a is
   canceled. y needs the same jobs, and is added at 100. Both have spinners at 300, and b finishes at
   900. x then has placeholder 50, but y has spinner 50, with no next change. The ticket says only "a
   region that needs the job counts as stopped".
4. **Stop between two jobs of a chain has no run to cancel.** The page needs a and b. a starts at 0,
   has a spinner at 200, and finishes at 300. If b is never started, the spinner stays. Starting b
   and canceling it at once does take it away, but README.md doesn't say so.
5. **A new attempt after Stop keeps the old bar.** a reaches 90 in a frame, and is canceled. An hour
   later it starts again and reports 1 of 10, and the page has spinner 90. A retry after a failure
   begins at 0.
6. **A list whose failed row is removed stays short of 100.** With one row done and the other failed
   and then removed, everything has content, and the list stays at 50 until its next load.
7. **Finishes with no time can keep a long load from getting a spinner.** Three jobs of 150 each, one
   after another, still have a placeholder at 450. The owner asked for this limit, and README.md gives it.
