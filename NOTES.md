# Notes

## Open questions about the spec
- **Should the next shift print an episode that the shift before called `unknown`, if later lines change that?** It doesn't, unless the episode reaches the shift, since the ticket names only `unfinished`. It matters if the handover falls in a slow flicker during a lockout's wait: the first report says `unknown`, and the next has the flicker and the outage, but no `lockout`.
- **Does a closing that wasn't seen have a command, if one was given just before it?** It doesn't, since only an operation answers a command. So within `reclose_wait` of doubt or first status lines it may be an attempt, and is `unknown`. The alternative is `unseen_change`, which would trust a command that nothing was seen to answer.

## Rules that must always hold
1. Every line of my log is in exactly one episode or in the leftover list.
2. A breaker whose two contacts agree is shown as moving or unknown, never as open or closed.
3. Status lines repeated after a reconnection never count as operations.
4. I'm told that a breaker reclosed only if it stayed closed, and that it locked out only if it tried to close and then stayed open. That goes by the lines that can be read.
5. A fault is never passed off as planned switching: that takes an operator's command, just before the breaker moved that way.
6. One chattering contact never counts as an operation.
7. From its first a or b line on, whenever a breaker is settled open, it's in exactly one outage.
8. An outage that isn't planned has an END only if the breaker then stayed closed for `reclaim`, chatter and flickers aside.
9. A planned outage never counts an opening that had no command.
10. What one shift's report leaves undecided, the next shift's report prints.
11. Blinks that are each shorter than `settle`, on a breaker that's otherwise at rest, change no verdict and no outage.
12. A line that only repeats a command's state never makes switching planned.

## Other rules that a user would notice
### Settled by the owner
- The log's columns and quality marks are the ones that README.md defines.
- Switching is planned only if the table names a contact for the operator's command, and that command was given.
- What README.md lists under Limits stays as it is.
- An opening with no attempt to close is `no_reclose`, and not a lockout.
- A status line is one that's marked `STATUS`, gives the state that its contact already has, or copies an earlier line. An unmarked one that is its contact's first line is taken as a change, so a breaker's first two count as an operation.
- `OFF`, `ON`, `OFF` in one millisecond is a bounce, so a contact always ends a millisecond as its last line says. A replay that stops partway through a millisecond is taken at its word, unless the rest follows later, and that can add an operation.
- If a status line comes ahead of the change that it reports, with the same time, the `GOOD` line is the repeat. A lockout can then be shown as `unknown`.
- A command in a movement's first millisecond is in time, whichever line comes first.
- A second command cancels the first. If an operator orders a closing and then an opening before the breaker moves, and it does both, neither is planned, and after a trip they look like a lockout.
- An operation counts if the log ends before it has settled. If `--until` falls within a bounce, that can count one too many.
- Contacts that agree during chatter don't spoil a verdict, as long as they keep changing. The chatter, or `unknown` for a slow flicker, gets a record beside the `reclosed` or `lockout`.
- Every line that can be read shows how long the log goes on, even a `BAD` one or one of an unlisted contact. So one wrong time far in the future settles every verdict, unless `--until` is given.
- Times have no zone, and are on one clock that never steps. A log that crosses a daylight-saving change has to be in UTC, and a line in a leap second is malformed.
- A planned outage goes on, and stays `planned`, if the breaker is closed onto a fault and trips before it settles, or if doubt hides the closing and the trip. Neither is counted as an opening, and the time in doubt shows under DOUBT.
- A contact that sticks and comes back is a slow flicker up to the longer of `travel` and `chatter_gap`. Beyond that it's doubt, as is a contact that's still away when the log ends, even partway through chatter. Within `reclaim`, that keeps an outage going.
- With `--from`, an episode or an outage that began before TIME and is still going on is printed, even for a TIME after the log's last line.
- Such an outage keeps its real START, SECONDS and KIND. So it's counted in each shift that it touches, and the shifts' SECONDS don't add up to the week's.
- Such an episode doesn't list its old lines. So its counts can take in lines that it doesn't list, and it may list none.

### Episodes
- Lines with the same time keep the log's order. A second line with the same time, contact and state is a repeat, even if the contact changed in between, unless it takes the contact back to the state of its last line with that time.
- A position that's left within the same millisecond never counts, even if `settle` is zero.
- A contact whose first line is `GOOD` is taken to have been in the other state until then. One that the log hasn't mentioned leaves the position unknown. The other's chatter is then reported if its first line is `GOOD`, and is otherwise part of an `unknown` episode.
- An a or b contact with a `BAD` line stays untrusted until its next `GOOD` or `STATUS` line. A gap in the link with no `BAD` line can't be seen, so it counts as time in which nothing happened.
- Each wait runs from the last change of one movement to the first change of the next, and one that's exactly at its limit is within it.
- There's no limit on the number of attempts. A closing with no command is taken as one if it's within `reclose_wait` of an opening that had none either.
- An operation that takes longer than `travel` is counted, and its sequence goes on, but the outcome is `unknown`. The same goes for a sequence that has doubt before its verdict: a bad line of the a or b contact, a status line with news of one, or contacts that neither operate nor just flicker.
- When doubt or first status lines leave a breaker open, its next movement may be an attempt if it has no command, begins within `reclose_wait` and leaves the breaker closed, whether or not the closing was seen. Its episode is `unknown`, takes in that doubt, and goes on as any reclosing sequence does. First status lines stay leftovers.
- If doubt in a sequence leaves it closed, an opening joins within `reclaim` of when the doubt began.
- Chatter and flickers get records of their own, which may overlap a reclosing sequence and don't extend it. A flicker that outlasts `travel` and isn't part of chatter is `unknown`.
- Blinks on both contacts are chatter or a flicker, as on one. But if one stays away for `settle` or longer, and the other is also away at some point in that time, it's doubt, since the breaker may have operated. Within one millisecond, the log's order says whether both were away, repeats aside.
- A blink that's shorter than `settle` isn't a contact that sticks, even in a table whose `travel` and `chatter_gap` are shorter still. But one that comes less than `settle` before or after a movement is part of that movement.
- Only the latest command before a movement counts, and only for that movement. Its line is in the episode, which still starts when the breaker moves.
- Once any line shows a command's contact on, even a `BAD` one, it gives no command until a line that isn't `BAD` has shown it off. A `BAD` line that shows it off changes nothing. A `BAD` line that follows another is listed as a `repeat`, but counts for this all the same.
- A fault just after a planned closing starts a new episode.
- Episodes are printed in order of their start, and those that start together in the table's order.

### Outages
- A movement that begins exactly `reclaim` after a closing keeps the outage going, and a log that ends exactly then lets it end.
- A commanded opening that takes longer than `travel` is no `planned_open`, so its outage isn't planned. Nor does a `planned_open` make an outage planned if that's already going on.
- A repeat is no part of a movement. So a status line that confirms the position neither adds doubt nor limits how far later doubt reaches back.
- An outage that `GOOD` first lines show starts at the first a or b line, even if that line is part of a flicker.

### Shifts
- `--from` only chooses what's printed. The old lines still say where each breaker was, what's a repeat and which commands were given, and TIME never moves the log's end.
- A line is old if its time is before TIME, and every old line is `before_start`, even a command that's answered in the shift.
- An episode or an outage that ends exactly at TIME belongs to the shift. So does an outage with no END, even if the breaker is closed and only `reclaim` is still to run.
