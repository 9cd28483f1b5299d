# condense

Condenses a substation's log of contact changes into one record for each episode, telling successful reclosures from lockouts, chattering contacts and planned switching. Every line of the log is listed in one episode or among the leftovers.

    stet build
    tmp/main examples/breakers.csv examples/storm.log

```text
START                    BREAKER    OUTCOME         SECONDS  OPENINGS  CLOSINGS  POSITION  LINES
2027-01-08 03:14:07.120  Mill Road  reclosed          0.601         1         1  closed    7-10
2027-01-08 03:15:30.004  Harbor     lockout          15.917         3         2  open      11-16,23-26
2027-01-08 03:15:41.200  Quarry     chatter           0.660         0         0  closed    17-22
2027-01-08 03:31:12.500  Quarry     unknown        2027.500         0         0  unknown   33
2027-01-08 04:02:10.180  Harbor     planned_close     0.063         0         1  closed    34-36

LEFTOVER          COUNT  LINES
unlisted_contact      1  38
repeat                6  27-32
first_status          6  1-6
idle_command          1  37
```

The arguments are `TABLE [LOG]`. With no log, or `-`, it reads standard input.
- `--json` prints a line of JSON for each episode and each leftover.
- `--until '2027-01-08 06:00'` says when the log ends. Otherwise it ends at its latest time, so an episode near the end may be `unfinished`.

It exits with 0, or with 1 if the report lists malformed lines, 2 if the arguments or the table are wrong or a file can't be read, and 3 if the output couldn't be written.

## The log
```text
2027-01-08 03:14:07.120 CB1.52A              OFF GOOD   any remark
```
| Columns | Field |
|-|-|
| 1-23 | The time. Lines may come in any order. |
| 25-44 | The contact's name. |
| 46-48 | `ON` or `OFF`. |
| 50-55 | `GOOD` for a change that was seen, `STATUS` for a state that's reported after a reconnection, or `BAD` for one that can't be trusted. |

## The table
It's a CSV file with a row for each breaker, like [examples/breakers.csv](examples/breakers.csv). Times have a unit, as in `150ms`, `20s` or `1m`.

| Column | Meaning |
|-|-|
| `breaker` | Its name in the report. |
| `a_contact`, `b_contact` | The contacts that are on when it's closed, and when it's open. |
| `open_command`, `close_command` | The contacts that an operator's commands turn on. They may be empty, and then nothing is called planned. |
| `settle` | How long a position has to hold to count. Anything shorter is a bounce. |
| `travel` | The longest that a movement may take, from its first change to its last. |
| `reclose_wait` | The longest wait from an opening to an automatic attempt to close. |
| `reclaim` | How long it has to stay closed for an attempt to have succeeded. |
| `command_wait` | The longest wait from a command to the start of its movement. |
| `chatter_gap`, `chatter_changes` | Chatter is at least this many changes, with no pause longer than the gap. |

## The report
| Outcome | What happened |
|-|-|
| `reclosed` | It opened, closed by itself after one attempt or more, and stayed closed for `reclaim`. |
| `lockout` | It tried to close, opened again, and stayed open for `reclose_wait`. |
| `no_reclose` | It opened with no command, and made no attempt within `reclose_wait`. |
| `interrupted` | An operator switched it before one of those was decided. |
| `planned_open`, `planned_close` | It answered an operator's command. |
| `closed` | It closed with no command, and not as an automatic attempt. |
| `chatter`, `flicker` | A contact changed and came back, with no operation. A flicker has too few changes to be chatter. |
| `unseen_change` | It was found in the other position, after a status line or a bad one. |
| `unknown` | Its contacts agreed for longer than `travel`, or couldn't be trusted. |
| `unfinished` | The log ends too soon to tell. |

An episode lasts from its first change to its last, or to the log's end if the breaker never came to rest. POSITION is where it was then: `open`, `closed`, `moving` if its contacts agree and the travel time isn't up, or else `unknown`.

| Leftover | The line |
|-|-|
| `malformed`, `blank` | isn't in the log's format |
| `after_end` | is later than `--until` |
| `unlisted_contact` | names a contact that isn't in the table |
| `repeat` | says nothing new |
| `first_status` | only gives the position that the breaker started in |
| `unused_command` | is a command that no operation answered |
| `idle_command` | has a command's contact going off, or only reports its state |

## What's proved, and what's tested
These are proved for every input:
- Every line's number is in exactly one episode or among the leftovers. Printing them is only tested.
- A movement that ends with the two contacts agreeing has the position moving or unknown. Following the contacts' states through the log is only tested.
- An opening or a closing is made only of `GOOD` lines, and has a change of each contact. So a `STATUS` line, or one contact's chatter, never makes one. Spotting a repeated line that's marked `GOOD` is only tested.
- A sequence of movements is called reclosed only if it began with an opening and ended closed, and a lockout only if it has a closing and ended open. In both, the log goes on for the whole time limit, and the next movement doesn't begin within it. Splitting the log into sequences is only tested.
- A sequence is called planned only if it was matched with a command, and a match takes a `GOOD` command for that direction, at most `command_wait` before the movement.

The rest is only tested, including the two file formats, the durations and counts, and that each kind of episode is found when it happens. The tests have cases at each time limit, generated storms whose outcomes are known, generated noise, and a log of a million lines. That takes under a second and about 150 MB, since the whole log is held in memory.
