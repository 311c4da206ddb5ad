# Notes

## Open questions about the spec
- **Is a second on the platform worse than a second on the bus?** The spec doesn't say, so they count the same. Many planners weigh waiting double, which would favor more holding.
- **Is the maximum for one hold, or for a whole trip?** It's taken to be for one hold. A bus that passes three holding stations may be held for the maximum at each.
- **Who are the "seated riders"?** Everyone who stays aboard at a station, whether they sit or stand.
- **What form does demand take?** Riders an hour at each station, steady through the rush, and the share of a bus's load that gets off there. There's no table of origins and destinations.

## Rules that must always hold
1. No rider is lost or made up: those who have come always equal those waiting, aboard and delivered.
2. No bus carries more than its capacity.
3. No hold lasts beyond the stated maximum.
4. A rule's rank includes the delay to riders who are already aboard.
5. Every rule is judged on the same mornings as its rivals, and has to deliver all of their riders.
6. A rule only uses what a dispatcher could know at that moment.
