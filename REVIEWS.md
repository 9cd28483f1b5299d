# Reviews
The two bugs below have since been fixed, as have points 1, 8 and 12. The owner kept the other points, and README.md lists them as limits.

## 2027-01-09, after `--from` (9baf9e4)
One small bug was found, and none in `--from`. The cases use examples/breakers.csv and its breaker Mill Road.

### What was tried
- 3,000 generated storms with known episodes and outages, with bounces, chatter and waits exactly at each limit. All matched.
- About 12,000 noisy logs with ties, `BAD` lines and limits down to zero. Replaying, doubling or reordering the lines, or adding status lines with no news, changed no episode or outage. Each `--from` report matched a cut of the whole report that was made separately.
- Odd times and limits, odd tables, CR LF, byte-order marks, UTF-16, cut and joined lines, links, pipes, a full disk, and the report piped back in. None panicked.
- Logs of a million lines in several shapes, 100,000 breakers, and one line of 50 MB. Each took under 0.7 s and at most 322 MB.

### Bug: a log that begins partway through a lockout calls the attempt `closed`
This happens if the week's file begins, or a breaker is first heard from, between a trip and the attempt to close. Run this log with `--until '2027-01-08 14:00'`:

```text
2027-01-08 13:00:00.000 CB1.52A              OFF STATUS
2027-01-08 13:00:00.000 CB1.52B              ON  STATUS
2027-01-08 13:00:00.300 CB1.52B              OFF GOOD
2027-01-08 13:00:00.340 CB1.52A              ON  GOOD
2027-01-08 13:00:00.500 CB1.52A              OFF GOOD
2027-01-08 13:00:00.540 CB1.52B              ON  GOOD
```

- **The right answer** is `unknown`. The breaker is known to have been open for only 0.3 s of a 20 s `reclose_wait`, and no command was given. README.md says that `closed` means "not as an automatic attempt", and that "a closing which may have been an automatic attempt isn't called `closed`". The program does print one `unknown` episode for these six lines if status lines from 12:00 show the breaker closed. With a trip at 12:59:59.800 before them, it prints `lockout`.
- **The program** prints `closed` for lines 3-4 and `no_reclose` for lines 5-6, and exits with 0. So a possible lockout reads as a closing by hand and a trip with no attempt, with no sign of doubt.

A log that begins with the closing itself is also called `closed`, but a test in src/episodes.tests expects that, so it may be meant.

### For the owner to decide
Each of these was seen, and follows README.md or NOTES.md, but could hurt a user. The first two are among NOTES.md's open questions.
1. **A lockout just before a handover is called one in neither shift's report.** With its last trip at 13:59:50, it's `unfinished` until 14:00, and has no episode from 14:00. Without `--outages`, the second report doesn't show that the breaker is open. Likewise a reclosure at 13:59:30 is an `unknown` outage in the first report and absent from the second, so no shift counts it as momentary.
2. **An outage that spans a handover counts in full in the later shift.** One from 13:00:01 to 14:01:00 adds 3,599 s to the shift that ends at 14:00, and 3,659 s to the next, which had 60 s of it. The ticket wanted to stop adding up a shift's outages by hand.
3. **A closing with no command, just after a `planned_open`, is never an attempt.** An opening on command, a closing 0.5 s later and a trip give `planned_open`, `closed` and `no_reclose`. A test expects that, but NOTES.md's "any closing within `reclose_wait` that has no command is taken as one" says otherwise.
4. **Planned work can count as a sustained outage.** After a reclosure of 0.5 s, an operator opens the breaker 30 s later, for eight hours. That's one `sustained` outage of 28,799 s. The same goes for a planned opening if the line that turned the previous `open_command` off was lost: it's `no_reclose` and `sustained`.
5. **Time spent closed between reclosures counts as outage.** Seven trips of 0.5 s each, 55 s apart, are one `sustained` outage of 330 s, with no DOUBT.
6. **A malformed line leaves no doubt in a verdict.** If both lines of a lockout's last trip are garbled, the report says `reclosed` and `closed`. Only the `malformed` row, a message and the exit code of 1 warn of it. With `--from`, one garbled line gives that warning in every shift of the week, so it's easily ignored.

The owner has already settled some other gaps that could hurt, and those that were tried behave as NOTES.md says. Unmarked first status lines count as an operation, one time far in the future settles every verdict, a clock that steps back can leave a restored breaker shown open, and a planned outage that's closed onto a fault before it settles stays `planned`.

## 2027-01-09, a second look (d818bce)
One more bug was found. The code hasn't changed since the review above, so its bug and its six points still stand. The cases use examples/breakers.csv and its breaker Mill Road, with `--until '2027-01-08 14:00' --outages 5m`.

### What was tried
- Both contacts fluttering at once, around reclosures, lockouts and commands. Also doubt twice in one sequence, `BAD` lines of a command's contact, and a contact that has failed.
- 2,500 noisy logs, each stopped at three times. `--until` always matched a file that was cut there. No `reclosed`, `lockout`, `no_reclose`, `sustained` or unplanned outage's END was taken back as the log grew. Adding another breaker's lines changed nothing.
- The years 0, 1969 and 9999, with limits from a microsecond to thousands of years. Contact names that aren't ASCII, fill their column or look like other fields. Tables with doubled columns or headers, blank rows and control characters. Closed streams, folders, swapped arguments, and logs that were compressed or had tabs. Each was read rightly or refused with a message, and none panicked.
- The printed tables at size: 200,000 rows, one of which lists 400,000 scattered lines, took 0.4 s. Half a million lines, each with a remark of 200 digits, took 0.6 s.

### Bug: when both contacts chatter in turn, a reclosure or a lockout becomes `unknown`
Vibration could do this. Here the breaker recloses, and 50 s later its contacts blink three times, for 2 ms each. `settle` is 10 ms.

```text
2027-01-08 12:00:00.000 CB1.52A              ON  STATUS
2027-01-08 12:00:00.000 CB1.52B              OFF STATUS
2027-01-08 13:00:00.000 CB1.52A              OFF GOOD
2027-01-08 13:00:00.040 CB1.52B              ON  GOOD
2027-01-08 13:00:00.500 CB1.52B              OFF GOOD
2027-01-08 13:00:00.540 CB1.52A              ON  GOOD
2027-01-08 13:00:50.000 CB1.52A              OFF GOOD
2027-01-08 13:00:50.002 CB1.52A              ON  GOOD
2027-01-08 13:00:50.006 CB1.52B              ON  GOOD
2027-01-08 13:00:50.008 CB1.52B              OFF GOOD
2027-01-08 13:00:50.014 CB1.52A              OFF GOOD
2027-01-08 13:00:50.016 CB1.52A              ON  GOOD
```

- **The right answer** is `reclosed` for lines 3-6, `chatter` for lines 7-12, and an outage of 0.540 s with no DOUBT. NOTES.md says that "contacts that agree during chatter don't spoil a verdict, as long as they keep changing", and README.md that chatter affects no outage. NOTES.md's exception, where "one contact holds a change while the other flutters", doesn't apply: no change is held for more than 2 ms, and the contacts never say open. The program gives the right answer if the same blinks are closer together (starting at 0, 4 and 10 ms) or further apart (0, 16 and 34 ms).
- **The program** prints one `unknown` episode of 50.016 s for lines 3-12, and no chatter. The outage ends at 13:00:50.016, and has 50.016 SECONDS and 49.476 of DOUBT.

The same three blinks do other harm too:
- Five seconds after a lockout's last trip, they turn `lockout` into `unknown`.
- Between an `open_command` and its opening 0.3 s later, they turn `planned_open` into `no_reclose`, and the `planned` outage into a `sustained` one of 3,599.700 s with no DOUBT.

Of 500 random bursts after a reclosure, with blinks of 1 to 4 ms on either contact and gaps of 1 to 15 ms, 161 lost the verdict. None did when the blinks were all on one contact.

### For the owner to decide
Each of these was seen, and follows a test or a fair reading of README.md and NOTES.md, but could hurt a user. The numbers go on from the list above.

7. **A command whose line is `BAD` leaves no doubt in the verdict.** After a trip, a `BAD` line shows `close_command` on, and the breaker closes 0.1 s later. That's `reclosed`, though an operator may have closed it. Likewise an opening just after a `BAD` `open_command` is `no_reclose` and `sustained`. The line is only listed as `idle_command`. NOTES.md says that "a bad line" before the verdict makes it `unknown`, without limiting that to the a and b contacts.
8. **A lockout with doubt in both its first trip and its attempt ends as `no_reclose`.** If each has one `BAD` line, and the last trip is clean, all within 0.7 s, the report has `unseen_change` twice and then `no_reclose`. With doubt in only one of them, it's a single `unknown` episode.
9. **An attempt that moves only the b contact is a `flicker`, and can hide a lockout.** After a trip, b goes off for 80 ms at 15 s, and at 30 s the breaker closes and trips again. The report has `no_reclose`, `flicker`, `closed` and `no_reclose`.
10. **A status line that confirms an outage doesn't count toward it.** A breaker trips at 13:00, status lines show it still open at 13:50, and others show it closed at 13:51:40. All but 0.040 s is DOUBT, so the outage is `unknown` and adds nothing to the breaker's SECONDS.
11. **A breaker whose b contact has failed has no outages.** Three trips and reclosures, each with under a second between changes, are `chatter`. A lockout is `unknown`, with `No outages.` and a row of zeros. Only that row's POSITION of `unknown` warns of it.
12. **If a command's first line is `BAD`, an unmarked repeat of it is a command.** A log begins with `open_command` on and `BAD`, and repeats it as `GOOD` a minute later, 0.1 s before a lockout. The report has `planned_open`, `closed` and `no_reclose`. With an earlier status line that shows the contact on, it has `lockout`.
