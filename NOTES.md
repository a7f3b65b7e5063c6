# Notes

## Open questions about the spec
- **What does the log look like?** The spec gives no format, so README.md defines one.
- **What does a handoff cost?** Taken as the unpaused working time that the ticket then spends with
  the team that receives it, until its next handoff.
- **Which limit applies after a change of priority?** The last priority's, to the ticket's whole
  life. So raising an old ticket's priority can make it late at once.
- **Does reopening a ticket restart its clock?** No. It goes on from where it stopped, and the time
  that the ticket spent closed is no part of its life.
- **What about a ticket that began before the log did?** Its times can't be known, so a ticket whose
  first event isn't `open` is left out of every total, and the report says how many there were.

## Rules that must always hold
1. Each working minute of a ticket's life belongs to exactly one team, or to waiting on the customer.
2. A ticket is late only when its unpaused working time exceeds its limit, and then it always is.
3. Nights, days off and time spent waiting on the customer never count against a team.
4. Chunk boundaries never change a total, and nor does the number of threads.
5. A damaged or unsorted log is refused at its first bad line. It never yields a report.
