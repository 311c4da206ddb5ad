# Notes

## Open questions about the spec
There are none.

## Rules that must always hold
A planner's plan counts as a rule in all of these, even if it mixes rules.

1. No rider is lost or made up: those who have come always equal those waiting, aboard and delivered. Nobody boards before they've come.
2. No bus carries more than its capacity.
3. No hold lasts beyond the stated maximum. When a hold ends, the bus's time in line, blocked and held at that station adds up to no more than it. Each station starts afresh. Time in line runs from when the bus's own drive would bring it to the station until it docks, even if a berth is free and it's only stuck behind a slower bus. It's blocked from when it's ready until the bus ahead leaves, and only the time after that is reported as a hold.
4. A rule's rank includes the delay to riders who are already aboard. The spec's "seated riders" are all who stay aboard at a station, whether they sit or stand.
5. Every rule is judged on the same mornings as its rivals, and has to deliver all of their riders.
6. A rule only uses what a dispatcher could know at that moment, which includes how long the bus stood in line. A departure is known from that same millisecond.
7. A rider counts as left behind just if a full bus leaves at or after the moment that they come, and their own leaves at least a millisecond later than it. They count once, however many buses they miss, and however many leave together with either.
8. No bus is held at a `never` station, in any row of the report.
9. A row's figures depend only on where and how it holds. They're the same whether the plan was given or found, and whatever other plans are given.
10. With `--hold-step`, every hold lasts a whole number of steps, even one that the maximum or the end of the morning's 24 hours cuts short.
11. The advice never denies a saving that only the planner's marks or options ruled out.
12. A file's blank rows and unknown columns never change a report. It's the same one, or else the file is refused. The one exception is that cells may span lines, so stray quotes can swallow a row unseen if the cell that they make has too few commas to be refused. README.md says when.

## Other rules
These are the ones that neither SPEC.md nor README.md gives.

### A morning
- Demand is steady through the rush, which starts at each station one headway before the first bus is due to leave it. There's no table of origins and destinations.
- Drives are lognormal, and independent of each other. Riders come as a Poisson count for each 16.384 seconds, evenly spaced within it. Each draw is one of 4,096 equally likely values, so rarer delays never happen.
- Buses leave the depot exactly one headway apart, and never pass each other, even at a station with several berths.
- A bus docks once the bus ahead has docked and a berth is free. Riders get off, and then board in the order that they came, taking the front bus if it has room.
- A bus is ready when the platform is empty or the bus is full. Riders who come while it's held or blocked step on without delaying it.
- A rule decides once, when the bus is ready and the bus ahead has left. News that comes during the hold doesn't change it.
- The midway rule expects the bus behind to be as late as it was at the last station that it left.
- After the rush, buses keep coming until every rider is delivered. Those buses are never held, and nor is any bus at the last station.
- If any plan leaves a rider undelivered 24 hours into any morning, there's no report, even if the buses clear with no holding. That goes for a planner's plan, a candidate in the search, and the first few stations of the top row. Nor is there if the timetable's first bus would take that long.

### The search and the report
- Unless it's marked `always`, a station is chosen only if it saves at least `--least-saving`, and more than two standard errors. If two would save exactly the same, the one further down the line is chosen.
- A rule with no `always` station and none that pays off is listed with the numbers for no holding.
- Ties in the ranking go to no holding, then the five rules in README.md's order, then the planner's plans in the order that the file first names them.
- The top row is named as best only if its saving on the fresh mornings is above its ±. If only a lower row's is, the advice asks for more mornings. "Best" needn't clearly beat the runner-up, so another seed may name another rule when two are close.
- A planner's plan counts like any row for the advice and the last line.
- A loss that rounds to 0.00 has no minus sign.

### The files and options
- The spaces in a blank row may be of any kind, such as tabs or no-break spaces.
- A row whose only text is in unknown columns needs as many cells as the header to be skipped.
- A carriage return alone in a quoted cell counts as a line break when looking for a swallowed row, but not in line numbers.
- Times are kept in whole milliseconds, and an option's finer part is dropped. Only the search uses all of `--least-saving`.
