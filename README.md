# condense

During a storm, a control room receives thousands of lines from a substation, each saying that one contact of a circuit breaker turned on or off. `condense` turns that log into a short report of what each breaker did. It tells a breaker that tripped and closed again by itself from one that gave up and stayed open, from a loose contact, and from an operator's planned switching. It can also report how long each breaker's supply was off, and report on just one shift.

Its main rules are [proved](#whats-proved-and-whats-tested), such as that no line of the log is lost. There are also [limits](#limits) to what it can tell, and some of them can hide a lockout.

## Running it
Give it a table of the breakers and a log. From the top of this project, these commands build it and run it on an example:

    stet build
    tmp/main examples/breakers.csv examples/storm.log

```text
START                    BREAKER    OUTCOME         SECONDS  OPENINGS  CLOSINGS  POSITION  LINES
2027-01-08 03:14:07.120  Mill Road  reclosed          0.601         1         1  closed    7-10
2027-01-08 03:15:30.004  Harbor     lockout          15.917         3         2  open      11-16,23-26
2027-01-08 03:15:41.200  Quarry     chatter           0.660         0         0  closed    17-22
2027-01-08 03:31:12.500  Quarry     unknown        2027.500         0         0  unknown   33
2027-01-08 04:02:10.180  Harbor     planned_close     0.063         0         1  closed    34-36

LEFTOVER          COUNT  LINES
unlisted_contact      1  38
repeat                6  27-32
first_status          6  1-6
idle_command          1  37
```

Each row of the first table is an *episode*, which is one thing that happened to one breaker. Mill Road tripped, closed again and stayed closed. Harbor tried twice to close and then stayed open, until an operator closed it at 04:02. One of Quarry's contacts chattered, and later stuck. The lines that belong to no episode are the *leftovers* in the second table.

The arguments are `TABLE [LOG]`. With no log, or `-`, it reads standard input.
- `--json` prints a line of JSON for each episode and each leftover.
- `--outages 5m` adds the [outages](#outages), and calls those of over five minutes sustained.
- `--from '2027-01-08 04:00'` starts the report at that time, as for [one shift](#one-shift).
- `--until '2027-01-08 06:00'` says when the log ends. Otherwise it ends at its latest time, so an episode near the end may be `unfinished`.

It exits with 0, or with 1 if the report lists malformed lines, 2 if the arguments or the table are wrong or a file can't be read, and 3 if the output couldn't be written. A closed pipe, as with `| head`, ends it quietly with 141.

## Terms
- A breaker has two **contacts** that should disagree. Its a contact is on when it's closed, and its b contact is on when it's open.
- A **movement** runs from a breaker's first change until it settles in a position, or the log ends.
- An **operation** is a movement in which the breaker was seen to open or to close. A **trip** is an opening that no operator asked for, and an **attempt** is an automatic closing soon after one.
- A **blink** is a contact changing and coming back while the breaker stays where it is. Many blinks close together are **chatter**, and a few are a **flicker**. Neither counts as a movement.
- A **status line** reports the state that a contact was found in, as after a reconnection. A breaker's **first status lines** give the position that it started in, and count as a movement.
- **Doubt** is a movement in which the log doesn't show what the breaker did. It arises when a line of the a or b contact can't be trusted, a status line finds that one of them has changed, or the contacts neither operate nor just blink, as when one sticks.
- A **verdict** is `reclosed`, `lockout` or `no_reclose`. It can be given only after a wait, to see that the breaker stays as it is.

## The log
Each line says that one contact is on or off, in fixed columns.

```text
2027-01-08 03:14:07.120 CB1.52A              OFF GOOD   any remark
```

| Columns, in bytes | Field |
|-|-|
| 1-23 | The time. Lines may come in any order. |
| 25-44 | The contact's name. |
| 46-48 | `ON` or `OFF`. |
| 50-55 | `GOOD` for a change that was seen, `STATUS` for a state that's reported after a reconnection, or `BAD` for one that can't be trusted. |
| 57 on | A remark, which is ignored. But if it holds a whole line of the log, or has a CR inside it, lines have run together, and are listed as one `malformed` line. |

## The table
It's a CSV file with a row for each breaker, like [examples/breakers.csv](examples/breakers.csv). Times have a unit, as in `150ms`, `20s` or `1m`.

| Column | Meaning |
|-|-|
| `breaker` | Its name in the report. |
| `a_contact`, `b_contact` | The contacts that are on when it's closed, and when it's open. |
| `open_command`, `close_command` | The contacts that an operator's commands turn on. They may be empty, and then nothing is called planned. |
| `settle` | How long a position has to hold to count. Anything shorter is a bounce. |
| `travel` | The longest that a movement may take, from its first change to its last. |
| `reclose_wait` | The longest wait from an opening to an automatic attempt to close. |
| `reclaim` | How long it has to stay closed for an attempt to have succeeded. |
| `command_wait` | The longest wait from a command to the start of its movement. |
| `chatter_gap`, `chatter_changes` | Chatter is at least this many changes, with no pause longer than the gap. |

## The report
The first table has a row for each episode, with one of these outcomes.

| Outcome | What happened |
|-|-|
| `reclosed` | It opened, closed with no command after one attempt or more, and stayed closed for `reclaim`. |
| `lockout` | It tried to close, opened again, and stayed open for `reclose_wait`. |
| `no_reclose` | It opened with no command, and didn't close within `reclose_wait`. |
| `interrupted` | An operator switched it before one of those was decided. |
| `planned_open`, `planned_close` | It answered an operator's command. That's a `GOOD` line that turns the command's contact on, and not one that repeats a `BAD` line. |
| `closed` | It closed with no command, and not within `reclose_wait` of a trip, doubt or first status lines that left it open. |
| `chatter`, `flicker` | One contact or both blinked, with no operation. A flicker has too few changes close together to be chatter. |
| `unseen_change` | It was found in the other position, after a status line or a bad one. |
| `unknown` | Its contacts agreed for longer than `travel`, or couldn't be trusted. Or one stayed away for `settle` or longer, and the other blinked in that time. Or it closed with no command within `reclose_wait` of doubt or first status lines that left it open, and so may have made an attempt. |
| `unfinished` | The log ends too soon to tell. |

An episode lasts from its first change to its last, or to the log's end if the breaker never came to rest. POSITION is where it was then: `open`, `closed`, `moving` if its contacts agree and the travel time isn't up, or else `unknown`.

The second table lists the lines that are in no episode, by the reason for that.

| Leftover | The line |
|-|-|
| `malformed`, `blank` | isn't in the log's format |
| `before_start` | is earlier than `--from` |
| `after_end` | is later than `--until` |
| `unlisted_contact` | names a contact that isn't in the table |
| `repeat` | says nothing new |
| `first_status` | only gives the position that the breaker started in |
| `unused_command` | is a command that no operation answered |
| `idle_command` | has a command's contact going off, or only reports its state |

## Outages
An episode lasts only while the breaker is working, so Harbor's lockout above shows as 16 seconds though its customers were off for 47 minutes. `--outages LIMIT` reports the time from a trip to a restoration that holds. LIMIT is written like the table's times, and one that's missing, negative or unreadable exits with 2. It adds two tables after the leftovers, and changes nothing else. With `--outages 5m`, the example gains:

```text
BREAKER    START                    END                      KIND        SECONDS  DOUBT  OPENINGS
Mill Road  2027-01-08 03:14:07.120  2027-01-08 03:14:07.721  momentary     0.601  0.000         1
Harbor     2027-01-08 03:15:30.004  2027-01-08 04:02:10.243  sustained  2800.239  0.000         3

BREAKER    POSITION  MOMENTARY  SUSTAINED  UNKNOWN   SECONDS
Mill Road  closed            1          0        0     0.000
Harbor     closed            0          1        0  2800.239
Quarry     unknown           0          0        0     0.000
```

Outages go by the breaker's movements, so chatter and flickers, even slow ones, affect none. `--until` sets the log's end here too.
- **An outage starts** at the first change of a movement that leaves the breaker open, unless one is going on. If `GOOD` first lines show that it was open beforehand, one starts at the first line of its a or b contact. Doubt that doesn't leave it open starts none.
- **It ends** at the last change of a movement that leaves the breaker closed. If it began with a `planned_open`, that's the next such movement. Otherwise the log has to go on for all of `reclaim`, with no movement beginning in that time. So closing onto a fault continues a lockout's outage, but after planned work it starts a new one.

The first table has the outages in order of start, and then in the table's order, or says `No outages.`

| Column | Meaning |
|-|-|
| END | It's `-` if the outage hasn't ended. |
| SECONDS | From START to END. With no END, it runs to the log's end, or to the last movement's end if that left the breaker closed. |
| DOUBT | The time in its movements, other than openings and closings within `travel`. If such a movement begins with a `STATUS` line, or with the breaker closed, the doubt reaches back to the end of the movement before, or to START if that's later or there was none. |
| OPENINGS | Its openings, counted as an episode's are. |

| KIND, the first that fits | The outage |
|-|-|
| `planned` | began with a `planned_open` |
| `sustained` | has SECONDS less DOUBT over LIMIT |
| `momentary` | began with a counted opening, has ended, and has SECONDS of at most LIMIT |
| `unknown` | is none of those |

The second table has a row for each breaker in the table's order, even one that the log never mentions, or says `No breakers.` POSITION is where it is at the log's end, by the same rule as an episode's. MOMENTARY, SUSTAINED and UNKNOWN count its outages of those kinds. SECONDS adds up SECONDS less DOUBT over its sustained ones.

With `--json`, the `outage` records and then the `breaker` records follow the leftovers. Their fields are the columns in lower case, and an END of `-` is `null`.

## One shift
`--from TIME` reports from TIME to the log's end. TIME is written as for `--until`, and one that's missing, unreadable or later than `--until` exits with 2. It works with `--json` and `--outages`. This is the report of the shift that took over after the storm:

    tmp/main examples/breakers.csv examples/storm.log --outages 5m \
      --from '2027-01-08 04:00' --until '2027-01-08 12:00'

```text
START                    BREAKER  OUTCOME          SECONDS  OPENINGS  CLOSINGS  POSITION  LINES
2027-01-08 03:31:12.500  Quarry   unknown        30527.500         0         0  unknown   -
2027-01-08 04:02:10.180  Harbor   planned_close      0.063         0         1  closed    34-36

LEFTOVER          COUNT  LINES
before_start         33  1-33
unlisted_contact      1  38
idle_command          1  37

BREAKER  START                    END                      KIND        SECONDS  DOUBT  OPENINGS
Harbor   2027-01-08 03:15:30.004  2027-01-08 04:02:10.243  sustained  2800.239  0.000         3

BREAKER    POSITION  MOMENTARY  SUSTAINED  UNKNOWN   SECONDS
Mill Road  closed            0          0        0     0.000
Harbor     closed            0          1        0  2800.239
Quarry     unknown           0          0        0     0.000
```

- **Old lines** are those whose time is before TIME, wherever they are in the file. They're all listed as `before_start`, by their numbers in the whole log. Malformed and blank lines have no time, so they're listed as usual. The old lines are still read, to know where each breaker was, which lines are repeats and which commands were given, so give it the whole log.
- **What was over before TIME is left out,** like Mill Road's reclosure and its outage. That's an episode whose last change is earlier, unless its breaker never came to rest, and an outage whose END is earlier, unless either was still undecided. The breakers' counts and SECONDS take in only the outages that are printed.
- **What was still going on is printed whole,** like Harbor's outage and Quarry's stuck contact. It has a START before TIME, and the same outcome, kind, counts and SECONDS as without `--from`. But an episode lists only the shift's lines, or `-` if it has none, so its counts can take in lines that it doesn't list.
- **What the shift before left undecided is printed too,** in the same way. That's each episode that `--until TIME` calls `unfinished`, and each outage to which it gives no END. So a lockout at 13:59:50 gets its verdict in the report from 14:00. A wait that runs out exactly at TIME was decided in the earlier shift.

**An outage that spans a handover counts in full in both shifts,** so don't add their totals together.

Without `--until`, the log still ends at its latest time, even if TIME is later. The report then has only the outages with no END, the episodes of breakers that never came to rest, and those whose wait would still be running at TIME.

## Limits
These can hide a lockout, or give the wrong verdict:
- **A breaker whose first lines are the closing itself** is `closed`, even if that was an attempt. If it then trips and stays open, that's `no_reclose`.
- **A closing just after an opening on command** is never an attempt. If it has no command and trips again, the report has `planned_open`, `closed` and `no_reclose`.
- **An attempt that moves only one contact** is a `flicker`, and doesn't extend `reclose_wait`. So a later attempt can be `closed`, between two of `no_reclose`.
- **A handover during a slow flicker** can hide a lockout whose wait is still running. The first shift's report calls the episode `unknown`, and only an `unfinished` one is handed on. So the next report has the flicker and the outage, but no `lockout`.
- **A malformed line leaves no doubt in a verdict.** If a lockout's last trip is garbled, the report can say `reclosed`. Only the `malformed` row, a message and the exit code warn of it, and with `--from` they do so in every shift.
- **A command whose line is `BAD` leaves no doubt either.** It's no command, so an operator's closing can be `reclosed`, and an opening `no_reclose`.

These affect the outages:
- **A gap in the link with no `BAD` line can hide an outage.** It counts as time in which nothing happened, so a breaker that opened and closed again during the gap shows none.
- **One that spans a handover** counts in full in both shifts.
- **Planned work can count as `sustained`,** if it begins within `reclaim` of a reclosure. So can an opening whose command looks like a repeat, because the line that turned the previous one off was lost.
- **Time spent closed between reclosures counts as outage,** if it's within `reclaim`. Seven trips of 0.5 s, 55 s apart, are one outage of 330 s.
- **A status line that confirms an outage doesn't count toward it.** If later ones find the breaker closed, all the time since the trip is DOUBT, and the outage is `unknown`.
- **A breaker whose b contact has failed has no outages.** Its reclosures can be `chatter`, and its lockout is `unknown`. In the outage tables, only its POSITION of `unknown` warns of that.

## What's proved, and what's tested
**In short,** it's proved that no line is lost, that the positions and operations in the report are in the log, that a verdict is given only if the breaker then stayed as it was, that planned switching had a command, and that a breaker which has settled open is in an outage. It's only tested that everything which happened is reported, with the right outcome and duration, and that the files are read and the report is printed correctly.

### Proved
These hold for every table and every log, going by the lines that can be read. A breaker *stays* open or closed if neither contact is `BAD` or sticks, and it never settles in the other position. It may chatter all the while.
- **Lines.** Every line's number is in exactly one episode or among the leftovers.
- **Positions.** An episode or a breaker's row says `open` or `closed` exactly when the lines do, at the episode's end or the log's. Contacts that agree then are `moving` or `unknown`, and if they agree when the log ends, an episode says so.
- **Operations.** For each one that an episode counts, it lists a `GOOD` line in which each contact changed that way. So a `STATUS` line, a line that repeats the one before it, or one contact's chatter never makes one.
- **Verdicts.** Each began with the breaker closed, has openings and closings that fit it, and is given only if the breaker then stays closed or open for the whole wait.
- **Planned switching.** It's one operation within `travel`, at most `command_wait` after a command for that direction. A line that only repeats a command's state, even after a `BAD` one, is no command.
- **Outages.** From its first a or b line on, a breaker that has settled open is in exactly one. One that isn't planned has an END only if the breaker then stays closed for `reclaim`. A `planned` one has a command and one opening, a `sustained` one is over LIMIT without its DOUBT, and a `momentary` one has ended within LIMIT.
- **Shifts.** A shift's episodes and outages are the whole report's, except that old lines are listed as `before_start`, so the lines behind an operation may be there. It leaves out nothing that ends at TIME or later, and no breaker that's open, or whose contacts agree, at the log's end. If `--until TIME` leaves an episode `unfinished` or an outage with no END, it prints the one with that breaker and START. If no line is before TIME, the report is unchanged.

The claims are on `condense` in [src/condense.stet](src/condense.stet), and on `condense_shift` and `cut_to_shift` in [src/shift.stet](src/shift.stet). [src/rules.stet](src/rules.stet) states their terms exactly, and [src/timeline.stet](src/timeline.stet) defines what the lines say at a given time. No rule relies on a check at run time. It isn't proved that the command never panics.

### Only tested
- **Reading and printing** are outside the proofs. Those pass over a malformed line, so a verdict can be wrong if that line was a change.
- **That what happened is reported.** The claims would allow `unknown` in place of any verdict, or no episode for an operation, a `BAD` contact, or contacts that agree for too long in the middle of the log.
- **Attempts.** The claims don't say that a verdict's closings were automatic and had no doubt before them, or that a possible attempt isn't called `closed` or `unseen_change`.
- **Blinks and repeats.** It's tested that short blinks change no verdict and no outage, that a `GOOD` line which repeats a state after a `BAD` one gives no operation, and that replaying the log changes no episode.
- **Commands.** It's tested that only the latest counts, and only for the next movement, that an operation which answers it is called planned, and that `interrupted` takes one.
- **Where episodes begin and end** is only tested, and so are their durations, their order and which lines each lists. So are each leftover's reason, and the choice between `moving` and `unknown` or `chatter` and `flicker`.
- **That an outage is real, and no longer than it should be.** The claims would allow one outage for the whole log, a `planned` one that runs on over a later fault, or `unknown` in place of any kind. They don't fix DOUBT, an unplanned outage's OPENINGS or a breaker's totals.
- **That a shift leaves out all that was decided before it,** and prints the rest once each and in order. It's also only tested that later lines don't move the START of what's undecided, that only old lines are `before_start`, and that the whole report is the one for the options given.

The tests have cases at each time limit, generated storms whose outcomes are known, and generated noise that's compared with the slow models in src/testing. `stet prove` checks the proofs, and `stet test --scripts` runs the tests. A log of a million lines takes under a second and 150 to 300 MB, since the whole log is held in memory.
