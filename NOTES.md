# Notes

## Open questions
- **When exactly is the deadline?** SPEC.md doesn't say whether its days are calendar days. Here it's an instant: the completion of discharge plus the clause's days, each of 24 hours. So with discharge completed at 14:00 and 90 days allowed, a claim goes at 13:59 on day 90 and is refused from 14:00. Many charters would allow the rest of that day.
- **Is a voyage "claimed" when nobody knows whether its mail went?** Here it is, until the clerk has checked with the mail relay and settled the attempt. An attempt that's known to have failed doesn't count, or a relay that's down would cost the owner the claim.
- **Which laytime terms have to be supported?** Here they're the usual tanker ones: running hours shared by all ports, notice time, and exceptions that stop the clock. There's no time at half rate, and no pumping warranty.

## Rules that must always hold
1. No claim goes out without every document that the time-bar clause names.
2. No claim goes out on or after the deadline counted from completed discharge.
3. The amount claimed is the minutes on demurrage times the rate per minute, rounded down to the cent.
4. Each minute in port is charged at most once, and never while an agreed exception applies to it.
5. A voyage that's recorded as claimed is never mailed again.
6. The ledger records the attempt before any message is sent.
