# condense

Condenses a substation's log of contact changes into one record for each episode, telling successful reclosures from lockouts, chattering contacts and planned switching. Every line of the log is listed in one episode or among the leftovers. It can also report each breaker's outages, and which breakers are still open. There are [limits](#limits) to what it can tell.

    stet build
    tmp/main examples/breakers.csv examples/storm.log

```text
START                    BREAKER    OUTCOME         SECONDS  OPENINGS  CLOSINGS  POSITION  LINES
2027-01-08 03:14:07.120  Mill Road  reclosed          0.601         1         1  closed    7-10
2027-01-08 03:15:30.004  Harbor     lockout          15.917         3         2  open      11-16,23-26
2027-01-08 03:15:41.200  Quarry     chatter           0.660         0         0  closed    17-22
2027-01-08 03:31:12.500  Quarry     unknown        2027.500         0         0  unknown   33
2027-01-08 04:02:10.180  Harbor     planned_close     0.063         0         1  closed    34-36

LEFTOVER          COUNT  LINES
unlisted_contact      1  38
repeat                6  27-32
first_status          6  1-6
idle_command          1  37
```

The arguments are `TABLE [LOG]`. With no log, or `-`, it reads standard input.
- `--json` prints a line of JSON for each episode and each leftover.
- `--outages 5m` adds the [outages](#outages), and calls those of over five minutes sustained.
- `--from '2027-01-08 04:00'` starts the report at that time, as for [one shift](#one-shift).
- `--until '2027-01-08 06:00'` says when the log ends. Otherwise it ends at its latest time, so an episode near the end may be `unfinished`.

It exits with 0, or with 1 if the report lists malformed lines, 2 if the arguments or the table are wrong or a file can't be read, and 3 if the output couldn't be written. A closed pipe, as with `| head`, ends it quietly with 141.

## The log
```text
2027-01-08 03:14:07.120 CB1.52A              OFF GOOD   any remark
```
| Columns, in bytes | Field |
|-|-|
| 1-23 | The time. Lines may come in any order. |
| 25-44 | The contact's name. |
| 46-48 | `ON` or `OFF`. |
| 50-55 | `GOOD` for a change that was seen, `STATUS` for a state that's reported after a reconnection, or `BAD` for one that can't be trusted. |
| 57 on | A remark, which is ignored. But if it holds a whole line of the log, or has a CR inside it, lines have run together, and are listed as one `malformed` line. |

## The table
It's a CSV file with a row for each breaker, like [examples/breakers.csv](examples/breakers.csv). Times have a unit, as in `150ms`, `20s` or `1m`.

| Column | Meaning |
|-|-|
| `breaker` | Its name in the report. |
| `a_contact`, `b_contact` | The contacts that are on when it's closed, and when it's open. |
| `open_command`, `close_command` | The contacts that an operator's commands turn on. They may be empty, and then nothing is called planned. |
| `settle` | How long a position has to hold to count. Anything shorter is a bounce. |
| `travel` | The longest that a movement may take, from its first change to its last. |
| `reclose_wait` | The longest wait from an opening to an automatic attempt to close. |
| `reclaim` | How long it has to stay closed for an attempt to have succeeded. |
| `command_wait` | The longest wait from a command to the start of its movement. |
| `chatter_gap`, `chatter_changes` | Chatter is at least this many changes, with no pause longer than the gap. |

## The report
| Outcome | What happened |
|-|-|
| `reclosed` | It opened, closed with no command after one attempt or more, and stayed closed for `reclaim`. |
| `lockout` | It tried to close, opened again, and stayed open for `reclose_wait`. |
| `no_reclose` | It opened with no command, and didn't close within `reclose_wait`. |
| `interrupted` | An operator switched it before one of those was decided. |
| `planned_open`, `planned_close` | It answered an operator's command. That's a `GOOD` line that turns the command's contact on, and not one that repeats a `BAD` line. |
| `closed` | It closed with no command, and not within `reclose_wait` of a trip, doubt or first status lines that left it open. |
| `chatter`, `flicker` | One contact or both changed and came back, with no operation. A flicker has too few changes close together to be chatter. |
| `unseen_change` | It was found in the other position, after a status line or a bad one. |
| `unknown` | Its contacts agreed for longer than `travel`, or couldn't be trusted. Or one stayed away for `settle` or longer, and the other blinked in that time. Or it closed with no command within `reclose_wait` of doubt or first status lines that left it open, and so may have made an attempt. |
| `unfinished` | The log ends too soon to tell. |

An episode lasts from its first change to its last, or to the log's end if the breaker never came to rest. POSITION is where it was then: `open`, `closed`, `moving` if its contacts agree and the travel time isn't up, or else `unknown`.

| Leftover | The line |
|-|-|
| `malformed`, `blank` | isn't in the log's format |
| `before_start` | is earlier than `--from` |
| `after_end` | is later than `--until` |
| `unlisted_contact` | names a contact that isn't in the table |
| `repeat` | says nothing new |
| `first_status` | only gives the position that the breaker started in |
| `unused_command` | is a command that no operation answered |
| `idle_command` | has a command's contact going off, or only reports its state |

## Outages
An episode lasts only while the breaker is working, so Harbor's lockout above shows as 16 seconds though its customers were off for 47 minutes. `--outages LIMIT` reports the time from a trip to a restoration that holds. LIMIT is written like the table's times, and one that's missing, negative or unreadable exits with 2. It adds two tables after the leftovers, and changes nothing else. With `--outages 5m`, the example gains:

```text
BREAKER    START                    END                      KIND        SECONDS  DOUBT  OPENINGS
Mill Road  2027-01-08 03:14:07.120  2027-01-08 03:14:07.721  momentary     0.601  0.000         1
Harbor     2027-01-08 03:15:30.004  2027-01-08 04:02:10.243  sustained  2800.239  0.000         3

BREAKER    POSITION  MOMENTARY  SUSTAINED  UNKNOWN   SECONDS
Mill Road  closed            1          0        0     0.000
Harbor     closed            0          1        0  2800.239
Quarry     unknown           0          0        0     0.000
```

**A gap in the link with no `BAD` line can hide an outage.** It counts as time in which nothing happened, so a breaker that opened and closed again during the gap shows none.

Here a *movement* runs from a breaker's first change until it settles or the log ends. First status lines and doubt, such as a `BAD` line of the a or b contact or a contact that sticks, are movements too. Chatter and flickers, even slow ones, are not, and affect no outage. `--until` sets the log's end here too.
- **An outage starts** at the first change of a movement that leaves the breaker open, unless one is going on. If `GOOD` first lines show that it was open beforehand, one starts at the first line of its a or b contact. Doubt that doesn't leave it open starts none.
- **It ends** at the last change of a movement that leaves the breaker closed. If it began with a `planned_open`, that's the next such movement. Otherwise the log has to go on for all of `reclaim`, with no movement beginning in that time. So closing onto a fault continues a lockout's outage, but after planned work it starts a new one.

The first table has the outages in order of start, and then in the table's order, or says `No outages.`

| Column | Meaning |
|-|-|
| END | It's `-` if the outage hasn't ended. |
| SECONDS | From START to END. With no END, it runs to the log's end, or to the last movement's end if that left the breaker closed. |
| DOUBT | The time in its movements, other than openings and closings within `travel`. If such a movement begins with a `STATUS` line, or with the breaker closed, the doubt reaches back to the end of the movement before, or to START if that's later or there was none. |
| OPENINGS | Its openings, counted as an episode's are. |

| KIND, the first that fits | The outage |
|-|-|
| `planned` | began with a `planned_open` |
| `sustained` | has SECONDS less DOUBT over LIMIT |
| `momentary` | began with a counted opening, has ended, and has SECONDS of at most LIMIT |
| `unknown` | is none of those |

The second table has a row for each breaker in the table's order, even one that the log never mentions, or says `No breakers.` POSITION is where it is at the log's end, by the same rule as an episode's. MOMENTARY, SUSTAINED and UNKNOWN count its outages of those kinds. SECONDS adds up SECONDS less DOUBT over its sustained ones.

With `--json`, the `outage` records and then the `breaker` records follow the leftovers. Their fields are the columns in lower case, and an END of `-` is `null`.

## One shift
`--from TIME` reports from TIME to the log's end. TIME is written as for `--until`, and one that's missing, unreadable or later than `--until` exits with 2. It works with `--json` and `--outages`. This is the report of the shift that took over after the storm:

    tmp/main examples/breakers.csv examples/storm.log --outages 5m \
      --from '2027-01-08 04:00' --until '2027-01-08 12:00'

```text
START                    BREAKER  OUTCOME          SECONDS  OPENINGS  CLOSINGS  POSITION  LINES
2027-01-08 03:31:12.500  Quarry   unknown        30527.500         0         0  unknown   -
2027-01-08 04:02:10.180  Harbor   planned_close      0.063         0         1  closed    34-36

LEFTOVER          COUNT  LINES
before_start         33  1-33
unlisted_contact      1  38
idle_command          1  37

BREAKER  START                    END                      KIND        SECONDS  DOUBT  OPENINGS
Harbor   2027-01-08 03:15:30.004  2027-01-08 04:02:10.243  sustained  2800.239  0.000         3

BREAKER    POSITION  MOMENTARY  SUSTAINED  UNKNOWN   SECONDS
Mill Road  closed            0          0        0     0.000
Harbor     closed            0          1        0  2800.239
Quarry     unknown           0          0        0     0.000
```

- **Old lines** are those whose time is before TIME, wherever they are in the file. They're all listed as `before_start`, by their numbers in the whole log. Malformed and blank lines have no time, so they're listed as usual. The old lines are still read, to know where each breaker was and what it was doing, so give it the whole log.
- **What was over before TIME is left out,** like Mill Road's reclosure and its outage. That's an episode whose last change is earlier, unless its breaker never came to rest, and an outage whose END is earlier, unless either was still undecided. The breakers' counts and SECONDS take in only the outages that are printed.
- **What was still going on is printed whole,** like Harbor's outage and Quarry's stuck contact. It has a START before TIME, and the same outcome, kind, counts and SECONDS as without `--from`. But an episode lists only the shift's lines, or `-` if it has none.
- **What the shift before left undecided is printed too,** in the same way. That's each episode that `--until TIME` calls `unfinished`, and each outage to which it gives no END. So a lockout at 13:59:50 gets its verdict in the report from 14:00. A wait that runs out exactly at TIME was decided in the earlier shift.

**An outage that spans a handover counts in full in both shifts,** so don't add their totals together.

Without `--until`, the log still ends at its latest time, even if TIME is later. The report then has only the outages with no END, the episodes of breakers that never came to rest, and those whose wait would still be running at TIME.

## Limits
These can hide a lockout, or give the wrong verdict:
- **A breaker whose first lines are the closing itself** is `closed`, even if that was an attempt. If it then trips and stays open, that's `no_reclose`.
- **A closing just after an opening on command** is never an attempt. If it has no command and trips again, the report has `planned_open`, `closed` and `no_reclose`.
- **An attempt that moves only one contact** is a `flicker`, and doesn't extend `reclose_wait`. So a later attempt can be `closed`, between two of `no_reclose`.
- **A handover during a slow flicker** can hide a lockout whose wait is still running. The first shift's report calls the episode `unknown`, and only an `unfinished` one is handed on. So the next report has the flicker and the outage, but no `lockout`.
- **A malformed line leaves no doubt in a verdict.** If a lockout's last trip is garbled, the report can say `reclosed`. Only the `malformed` row, a message and the exit code warn of it, and with `--from` they do so in every shift.
- **A command whose line is `BAD` leaves no doubt either.** It's no command, so an operator's closing can be `reclosed`, and an opening `no_reclose`.

These affect the outages:
- **One that spans a handover** counts in full in both shifts.
- **Planned work can count as `sustained`,** if it begins within `reclaim` of a reclosure. So can an opening whose command looks like a repeat, because the line that turned the previous one off was lost.
- **Time spent closed between reclosures counts as outage,** if it's within `reclaim`. Seven trips of 0.5 s, 55 s apart, are one outage of 330 s.
- **A status line that confirms an outage doesn't count toward it.** If later ones find the breaker closed, all the time since the trip is DOUBT, and the outage is `unknown`.
- **A breaker whose b contact has failed has no outages.** Its reclosures can be `chatter`, and its lockout is `unknown`. In the outage tables, only its POSITION of `unknown` warns of that.

## What's proved, and what's tested
What's proved holds for every table and every log. It's stated with four terms:
- A *seen change* is a `GOOD` line that differs from that contact's line before it, if it has one.
- A *command* is a seen change that turns a command's contact on. If an earlier line showed that contact on, even a `BAD` one, a line that isn't `BAD` has shown it off since.
- A breaker is *settled open* when its contacts say open, and neither changes within `settle`.
- A breaker *stays* closed, or open, if it does no more than chatter, which may last the whole wait. No contact is `BAD`, and it never settles in the other position. If its contacts agree, one of them changes within `travel` or `chatter_gap`, or in less than `settle`, whichever is longest.

These are proved of the episodes and leftovers, without `--from`:
- **Lines.** Every line's number is in exactly one episode or among the leftovers.
- **Positions.** An episode's position is `open` or `closed` exactly when its breaker's lines say so at the episode's end. If the contacts agree then, it's `moving` or `unknown`. And if they agree when the log ends, the breaker has an episode that lasts until then, as moving or unknown.
- **Counts.** For each opening or closing that an episode counts, it lists a seen change of each contact, going that way. So a `STATUS` line, a line that repeats the one before it, or one contact's chatter never makes an operation. Chatter, a flicker and an unseen change count none.
- **Verdicts.** Each of these began with the breaker closed, and the log goes on for the whole of its wait:
  - `reclosed` has at least one closing, and as many openings. The breaker then stays closed for `reclaim`.
  - `lockout` has at least one closing, and one more opening than closings. The breaker then stays open for `reclose_wait`.
  - `no_reclose` has one opening and no closing. The breaker then stays open for `reclose_wait`.
- **Planned switching.** A `planned_open` is one opening, from closed to open within `travel`. It lists a command on the breaker's `open_command`, given at most `command_wait` before the episode starts. The same goes for `planned_close`, the other way round.

These are proved of the outages, with `--outages`:
- **None is missed.** From a breaker's first a or b line to the log's end, whenever it's settled open, it's in an outage. No two of its outages overlap, and one stops short of the log's end only at a moment when the contacts say closed.
- **Ends.** An outage that isn't planned has an END only if the log goes on for all of `reclaim`, and the breaker stays closed for that time.
- **Planned outages.** A `planned` outage began with the breaker closed, at most `command_wait` after a command on `open_command`. Its OPENINGS is 1.
- **Other kinds.** DOUBT is between zero and SECONDS. A `sustained` outage is over LIMIT without its DOUBT. A `momentary` one began with the breaker closed, has ended, and is within LIMIT.
- **Breakers.** Each has a row, whose position is `open` or `closed` exactly when its lines say so at the log's end.

With `--from`, a shift's report is cut from the whole report, and these are proved of it:
- **Lines.** Every line's number is still listed exactly once. Every old line is `before_start`, and the other leftovers are as they were.
- **Episodes.** Each is one of the whole report's, with the same times, outcome, position and counts, and it gains no lines. The changes and commands behind it may be listed under `before_start`. None that ends at TIME or later is left out.
- **Outages.** Each is one of the whole report's, unchanged, and only those that ended before TIME are left out. Each breaker's position is as it was.
- **Handovers.** If `--until TIME` calls an episode `unfinished`, the whole report's episode with that breaker and START is printed. The same goes for an outage to which it gives no END.
- **Open breakers.** With `--outages`, a breaker is in exactly one outage whenever it's settled open, from TIME on or at the log's end. As above, that starts from its first a or b line.
- **Contacts that agree.** If a breaker's contacts agree when the log ends, it still has an episode that says so.
- **An early TIME.** If no line is before TIME, the report is unchanged.

The claims are on `condense` in [src/condense.stet](src/condense.stet), and for shifts in [src/shift.stet](src/shift.stet). [src/rules.stet](src/rules.stet) has their terms, and [src/timeline.stet](src/timeline.stet) defines what the lines say at a given time: a contact is as its latest line has it, and before a first line that's `GOOD` it was in the other state.

The proofs stop there, and these are only tested:
- **Reading and printing.** That's reading the options, the table and each line's columns, and printing the report. The proofs pass over a malformed line, so a verdict can be wrong if that line was a change.
- **That what happened is reported.** The claims would allow `unknown` in place of any verdict, or an operation that's missed. They don't require an episode for a `BAD` contact, or for contacts that agree for too long in the middle of the log.
- **That blinks change no verdict and no outage,** if each is shorter than `settle` and the breaker is otherwise at rest.
- **That a verdict's closings were automatic attempts.** The claims would allow `reclosed` for a breaker that an operator closed hours later, or with a `BAD` line between the trip and the closing.
- **That a closing which may have been an automatic attempt isn't called `closed` or `unseen_change`.** The [limits](#limits) say where it still can be.
- **Commands.** That only the latest command counts, and only for the next movement. Also that an operation which answers it is called planned, and that `interrupted` takes a command.
- **Repeats that look like seen changes.** That a `GOOD` line which repeats a state after a `BAD` one gives no operation. Also that replaying the log from an earlier line changes no episode, even if a contact changed twice in one millisecond.
- **Where one episode ends and the next begins,** and so the durations. Also that an episode lists no lines but its own, the choice between `moving` and `unknown` or `chatter` and `flicker`, each leftover's reason, and the order of the records.
- **That an outage is real, and no longer than it should be.** The claims would allow one outage for the whole log, a `planned` one that runs on over a later fault, or `unknown` in place of any kind. The amount of DOUBT, the OPENINGS of an outage that isn't planned, and each breaker's totals are only tested too.
- **That a shift leaves out all that was decided before it,** and prints the rest once each and in order. Also that later lines don't move the START of what's undecided at a handover, that only old lines are `before_start`, and that the report which is cut is the one for the options given.

The tests have cases at each time limit, generated storms whose outcomes are known, and generated noise with ties and bounces. On the noise, the counts and the outages are compared with plain models, and both reports are read back. A log of a million lines takes under a second and 150 to 300 MB, since the whole log is held in memory.

No rule relies on a check at run time. It isn't proved that the command never panics.
