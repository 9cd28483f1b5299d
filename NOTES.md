# Notes

## Open questions about the spec
- **What are the log's columns and quality marks?** The spec gives none, so README.md defines them. A real recorder's layout would only change src/event_log.stet.
- **What shows that switching was planned?** Two contacts can't tell an operator's opening from a fault that isn't reclosed. So the table may name contacts for the operator's commands, and nothing is called planned without one.
- **Is an opening with no attempt to close a lockout?** It gets an outcome of its own, `no_reclose`, since it may also be someone working the breaker by hand.
- **How does a status line look after a reconnection?** Three kinds are recognized: a line marked `STATUS`, a line that gives the state that its contact already has, and a copy of an earlier line. An unmarked one that is its contact's first line can't be told from a change, and is taken as one. So if the recorder doesn't mark them, a breaker's first two status lines count as an operation. The alternative would miss each breaker's first real one.
- **Is `OFF`, `ON`, `OFF` in one millisecond a bounce, or a replay that was cut off?** They look the same. It's taken as a bounce, so a contact always ends a millisecond as its last line says. A replay that stops partway through a millisecond is therefore taken at its word, unless the rest follows later. If both contacts bounced in that millisecond, that can add an operation.
- **Can a status line come ahead of the change that it reports, with the same time?** If so, the `GOOD` line is taken as the repeat, and a lockout can be shown as `unknown`. The alternative is to prefer the `GOOD` line, but an unmarked status line could then count as an operation.
- **Can a command in the movement's first millisecond have caused it?** It's taken to be in time, whichever line comes first, since a recorder may scan its contacts in any order. The alternative is to call that movement a fault or an automatic attempt.
- **Does a second command cancel the first?** It's taken to. So if an operator orders a closing and then an opening before the breaker moves, and it does both, neither is planned, and after a trip they look like a lockout. The alternative keeps each command until its wait is up, but could pass a fault off as planned.
- **Should an operation count if the log ends before it has settled?** It does, so that a log may end with one. If `--until` falls within a bounce, that can count one too many. The alternative is `unfinished`.
- **Should contacts that agree during chatter spoil a verdict?** They don't, as long as they keep changing. The chatter, or `unknown` for a slow flicker, gets a record beside the `reclosed` or `lockout`. The alternative makes that sequence `unknown` too.
- **Which lines show how long the log goes on?** All that can be read do, even `BAD` ones and those of unlisted contacts. So one wrong time far in the future settles every verdict, unless `--until` is given. The alternative is to require `--until`.
- **Which clock does the log use?** Times have no zone, and are taken to be on one clock that never steps. A log that crosses a daylight-saving change has to be in UTC, and a line in a leap second is malformed.

## Rules that must always hold
1. Every line of my log is in exactly one episode or in the leftover list.
2. A breaker whose two contacts agree is shown as moving or unknown, never as open or closed.
3. Status lines repeated after a reconnection never count as operations.
4. I'm told that a breaker reclosed only if it stayed closed, and that it locked out only if it tried to close and then stayed open.
5. A fault is never passed off as planned switching: that takes an operator's command, just before the breaker moved that way.
6. One chattering contact never counts as an operation.

## Other rules that a user would notice
- Lines with the same time keep the log's order. A second line with the same time, contact and state is a repeat, even if the contact changed in between, unless it takes the contact back to the state of its last line with that time.
- A position that's left within the same millisecond never counts, even if `settle` is zero.
- A contact whose first line is `GOOD` is taken to have been in the other state until then. One that the log hasn't mentioned leaves the position unknown. The other's chatter is then reported if its first line is `GOOD`, and is otherwise part of an `unknown` episode.
- A contact with a `BAD` line stays untrusted until its next `GOOD` or `STATUS` line. A gap in the link with no `BAD` line can't be seen, so it counts as time in which nothing happened.
- Each wait runs from the last change of one movement to the first change of the next, and one that's exactly at its limit is within it.
- There's no limit on the number of attempts. Any closing within `reclose_wait` that has no command is taken as one.
- An operation that takes longer than `travel` is counted, and its sequence goes on, but the outcome is `unknown`. The same goes for a sequence that has doubt before its verdict: a bad line, a status line with news, or contacts that neither operate nor just flicker.
- After doubt that leaves the breaker open, a closing with no command within `reclose_wait` joins that `unknown` episode, even if no trip was seen. If doubt in a sequence leaves it closed, an opening joins within `reclaim` of when the doubt began.
- Chatter and flickers get records of their own, which may overlap a reclosing sequence and don't extend it. A flicker that outlasts `travel` and isn't part of chatter is `unknown`.
- If one contact holds a change while the other flutters too fast to settle, the episode is `unknown` and not chatter, since the breaker may have operated.
- Only the latest command before a movement counts, and only for that movement. A command's contact has to be off, in a line that isn't `BAD`, before it can give another. Its line is in the episode, which still starts when the breaker moves.
- A fault just after a planned closing starts a new episode.
- Episodes are printed in order of their start, and those that start together in the table's order.
