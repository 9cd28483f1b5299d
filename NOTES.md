# Notes

## Open questions about the spec
- **What are the log's columns and quality marks?** The spec gives none, so README.md defines them. A real recorder's layout would only change src/event_log.stet.
- **What shows that switching was planned?** Two contacts can't tell an operator's opening from a fault that isn't reclosed. So the table may name contacts for the operator's commands, and nothing is called planned without one.
- **Is an opening with no attempt to close a lockout?** It gets an outcome of its own, `no_reclose`, since it may also be someone working the breaker by hand.
- **How does a status line look after a reconnection?** Three kinds are recognized: a line marked `STATUS`, a line that gives the state that its contact already has, and a copy of an earlier line. An unmarked one that is its contact's first line can't be told from a change, and is taken as one.
- **Which clock does the log use?** Times have no zone, and are taken to be on one clock that never steps. A log that crosses a daylight-saving change has to be in UTC.

## Rules that must always hold
1. Every line of my log is in exactly one episode or in the leftover list.
2. A breaker whose two contacts agree is shown as moving or unknown, never as open or closed.
3. Status lines repeated after a reconnection never count as operations.
4. I'm told that a breaker reclosed only if it stayed closed, and that it locked out only if it tried to close and then stayed open.
5. A fault is never passed off as planned switching: that takes an operator's command, just before the breaker moved that way.
6. One chattering contact never counts as an operation.
