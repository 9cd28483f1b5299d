# Reviews

## 2027-01-09, after `--from` (9baf9e4)
One small bug was found, and none in `--from`. The cases use examples/breakers.csv and its breaker Mill Road.

### What was tried
- 3,000 generated storms with known episodes and outages, with bounces, chatter and waits exactly at each limit. All matched.
- About 12,000 noisy logs with ties, `BAD` lines and limits down to zero. Replaying, doubling or reordering the lines, or adding status lines with no news, changed no episode or outage. Each `--from` report matched a cut of the whole report that was made separately.
- Odd times and limits, odd tables, CR LF, byte-order marks, UTF-16, cut and joined lines, links, pipes, a full disk, and the report piped back in. None panicked.
- Logs of a million lines in several shapes, 100,000 breakers, and one line of 50 MB. Each took under 0.7 s and at most 322 MB.

### Bug: a log that begins partway through a lockout calls the attempt `closed`
This happens if the week's file begins, or a breaker is first heard from, between a trip and the attempt to close. Run this log with `--until '2027-01-08 14:00'`:

```text
2027-01-08 13:00:00.000 CB1.52A              OFF STATUS
2027-01-08 13:00:00.000 CB1.52B              ON  STATUS
2027-01-08 13:00:00.300 CB1.52B              OFF GOOD
2027-01-08 13:00:00.340 CB1.52A              ON  GOOD
2027-01-08 13:00:00.500 CB1.52A              OFF GOOD
2027-01-08 13:00:00.540 CB1.52B              ON  GOOD
```

- **The right answer** is `unknown`. The breaker is known to have been open for only 0.3 s of a 20 s `reclose_wait`, and no command was given. README.md says that `closed` means "not as an automatic attempt", and that "a closing which may have been an automatic attempt isn't called `closed`". The program does print one `unknown` episode for these six lines if status lines from 12:00 show the breaker closed. With a trip at 12:59:59.800 before them, it prints `lockout`.
- **The program** prints `closed` for lines 3-4 and `no_reclose` for lines 5-6, and exits with 0. So a possible lockout reads as a closing by hand and a trip with no attempt, with no sign of doubt.

A log that begins with the closing itself is also called `closed`, but a test in src/episodes.tests expects that, so it may be meant.

### For the owner to decide
Each of these was seen, and follows README.md or NOTES.md, but could hurt a user. The first two are among NOTES.md's open questions.
1. **A lockout just before a handover is called one in neither shift's report.** With its last trip at 13:59:50, it's `unfinished` until 14:00, and has no episode from 14:00. Without `--outages`, the second report doesn't show that the breaker is open. Likewise a reclosure at 13:59:30 is an `unknown` outage in the first report and absent from the second, so no shift counts it as momentary.
2. **An outage that spans a handover counts in full in the later shift.** One from 13:00:01 to 14:01:00 adds 3,599 s to the shift that ends at 14:00, and 3,659 s to the next, which had 60 s of it. The ticket wanted to stop adding up a shift's outages by hand.
3. **A closing with no command, just after a `planned_open`, is never an attempt.** An opening on command, a closing 0.5 s later and a trip give `planned_open`, `closed` and `no_reclose`. A test expects that, but NOTES.md's "any closing within `reclose_wait` that has no command is taken as one" says otherwise.
4. **Planned work can count as a sustained outage.** After a reclosure of 0.5 s, an operator opens the breaker 30 s later, for eight hours. That's one `sustained` outage of 28,799 s. The same goes for a planned opening if the line that turned the previous `open_command` off was lost: it's `no_reclose` and `sustained`.
5. **Time spent closed between reclosures counts as outage.** Seven trips of 0.5 s each, 55 s apart, are one `sustained` outage of 330 s, with no DOUBT.
6. **A malformed line leaves no doubt in a verdict.** If both lines of a lockout's last trip are garbled, the report says `reclosed` and `closed`. Only the `malformed` row, a message and the exit code of 1 warn of it. With `--from`, one garbled line gives that warning in every shift of the week, so it's easily ignored.

The owner has already settled some other gaps that could hurt, and those that were tried behave as NOTES.md says. Unmarked first status lines count as an operation, one time far in the future settles every verdict, a clock that steps back can leave a restored breaker shown open, and a planned outage that's closed onto a fault before it settles stays `planned`.
