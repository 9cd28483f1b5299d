# Notes

## Open questions about the spec
There are none.

## Rules that must always hold
1. Every line of my log is in exactly one episode or in the leftover list.
2. A breaker whose two contacts agree is shown as moving or unknown, never as open or closed.
3. Status lines repeated after a reconnection never count as operations.
4. I'm told that a breaker reclosed only if it stayed closed, and that it locked out only if it tried to close and then stayed open. That goes by the lines that can be read.
5. A fault is never passed off as planned switching, nor counted among a planned outage's openings. Both take an operator's command, just before the breaker moved that way, and a line that only repeats a command's state is no command.
6. One chattering contact never counts as an operation. Blinks of either contact that are each shorter than `settle`, on a breaker that's otherwise at rest, change no verdict and no outage.
7. From its first a or b line on, whenever a breaker is settled open, it's in exactly one outage.
8. An outage that isn't planned has an END only if the breaker then stayed closed for `reclaim`, chatter and flickers aside.
9. What one shift's report leaves undecided, the next shift's report prints.

## Other rules that a user would notice
### Time
- Times have no zone, and are on one clock that never steps. A log that crosses a daylight-saving change has to be in UTC, and a line in a leap second is malformed.
- Every line that can be read shows how long the log goes on, even a `BAD` one or one of an unlisted contact. So one wrong time far in the future settles every verdict, unless `--until` is given.
- Each wait runs from the last change of one movement to the first change of the next. A movement that begins exactly at the limit is within it, so it carries on a sequence or an outage. A log that ends exactly then has seen the wait out.

### Lines
- A status line is one that's marked `STATUS`, gives the state that its contact already has, or copies an earlier line. An unmarked one that is its contact's first line is taken as a change from the other state, so a breaker's first two count as an operation.
- Lines with the same time keep the log's order, and a contact ends a millisecond as its last line says, so `OFF`, `ON`, `OFF` is a bounce. Short of that, a second line with the same time, contact and state is a repeat, even if the contact changed in between. A replay that stops partway through a millisecond is taken at its word, unless the rest follows later, and that can add an operation.
- If a status line comes ahead of the change that it reports, with the same time, the `GOOD` line is the repeat. A lockout can then be shown as `unknown`.
- A repeat is no part of a movement. So a status line that confirms the position neither adds doubt nor limits how far later doubt reaches back.
- An a or b contact with a `BAD` line stays untrusted until its next `GOOD` or `STATUS` line.
- A contact that the log hasn't mentioned leaves the position unknown. The other's chatter is then reported if its first line is `GOOD`, and is otherwise part of an `unknown` episode.

### Movements and blinks
- A position that's left within the same millisecond never counts, even if `settle` is zero. But an operation counts if the log ends before it has settled, so an `--until` that falls within a bounce can count one too many.
- Blinks, on one contact or both, are chatter or a flicker. Those get records of their own, which may overlap a reclosing sequence, and neither extend it nor spoil its verdict. A flicker that outlasts `travel` and isn't part of chatter is recorded as `unknown`. A blink that comes less than `settle` before or after a movement is part of that movement.
- Blinks are doubt instead in three cases, and within `reclaim` that keeps an outage going:
  - A contact sticks. That's a pause which is longer than both `travel` and `chatter_gap`, and lasts at least `settle`.
  - A contact is still away when the log ends, even partway through chatter.
  - One stays away for `settle` or longer, and the other is also away at some point in that time, since the breaker may have operated. Within one millisecond, the log's order says whether both were away, repeats aside.

### Commands
- Once any line shows a command's contact on, even a `BAD` one that's listed as a `repeat`, it gives no command until a line that isn't `BAD` has shown it off. A `BAD` line that shows it off changes nothing.
- Only the latest command before a movement counts, and only for that movement. One in the movement's first millisecond is in time, whichever line comes first. So if an operator orders a closing and then an opening before the breaker moves, and it does both, neither is planned, and after a trip they look like a lockout.
- Only an operation answers a command. So a closing that wasn't seen has none, even if one was given just before it, and may be taken for an attempt.
- A command's line is in the episode that answers it, which still starts when the breaker moves.

### Episodes
- There's no limit on the number of attempts. A closing with no command is taken as one if it's within `reclose_wait` of an opening that had none either. A fault just after a planned closing starts a new episode.
- When doubt or first status lines leave a breaker open, its next movement may be an attempt if it has no command, begins within `reclose_wait` and leaves the breaker closed, whether or not the closing was seen. Its episode is `unknown`, takes in that doubt, and goes on as any reclosing sequence does. First status lines stay leftovers.
- A sequence goes on through doubt, and through an operation that takes longer than `travel`, which is still counted. But either one before the verdict makes the outcome `unknown`. If the doubt leaves the breaker closed, an opening joins within `reclaim` of when the doubt began.
- Episodes are printed in order of their start, and those that start together in the table's order.

### Outages
- A commanded opening that takes longer than `travel` is no `planned_open`, so its outage isn't planned. Nor does a `planned_open` make an outage planned if that's already going on.
- A planned outage goes on, and stays `planned`, if the breaker is closed onto a fault and trips before it settles, or if doubt hides the closing and the trip. Neither is counted as an opening, and the time in doubt shows under DOUBT.
- An outage that `GOOD` first lines show starts at the first a or b line, even if that line is part of a flicker.

### Shifts
- A shift inherits an episode or an outage that ends exactly at TIME, and an outage with no END even if the breaker is closed and only `reclaim` is still to run.
