# Notes

## Open questions about the spec
1. A maximum that's very short, or a long step that still fits in it, can also rule a saving out. Should the advice name those too? For now it says "No allowed station clearly saves more than 500ms a rider (--least-saving)", which is true of the holds that were allowed, but names neither option.
2. Is a row blank if its only text is in columns that the command doesn't know, such as a note below the table? For now it is, and it's skipped, since refusing it would break rule 12. It still needs as many cells as the header.
3. Stray quotes can still swallow a row unseen, against rule 12, if the cell that they make has too few commas to be refused. README.md says when. Should every cell that spans lines be refused? For now they aren't, since the owner allows them.

## Rules that must always hold
1. No rider is lost or made up: those who have come always equal those waiting, aboard and delivered. Nobody boards before they've come.
2. No bus carries more than its capacity.
3. No hold lasts beyond the stated maximum. When a hold ends, the bus's time in line, blocked and held at that station adds up to no more than it.
4. A rule's rank includes the delay to riders who are already aboard.
5. Every rule is judged on the same mornings as its rivals, and has to deliver all of their riders.
6. A rule only uses what a dispatcher could know at that moment, which includes how long the bus stood in line.
7. Nobody is counted as left behind twice, or unless a full bus left before their own.
8. No bus is held at a `never` station, in any row of the report.
9. A row's figures depend only on where and how it holds. They're the same whether the plan was given or found, and whatever other plans are given.
10. With `--hold-step`, every hold lasts a whole number of steps.
11. The advice never denies a saving that only the planner's marks or options ruled out.
12. A file's blank rows and unknown columns never change a report. It's the same one, or else the file is refused. Question 3 has the one known gap.

A planner's plan counts as a rule in all of these, even if it mixes rules.

## Other rules
- A second of waiting and a second of extra time aboard weigh the same.
- The "seated riders" are all who stay aboard at a station, whether they sit or stand.
- A ride ends when the bus docks, so the wait to get off doesn't count as time aboard.
- Demand is riders an hour at each station, steady through the rush, and the share of a bus's load that gets off there. There's no table of origins and destinations.
- Buses leave the depot exactly one headway apart, and never pass each other, even at a station with several berths.
- A bus docks once the bus ahead has docked and a berth is free. Riders get off, and then board in the order that they came, taking the front bus if it has room.
- A bus is ready when the platform is empty or the bus is full. Riders who come while it's held or blocked step on without delaying it.
- Time in line runs from when a bus's own drive would bring it to the station until it docks, so it includes being stuck behind a slower bus when a berth is free.
- A hold ends no later than when the bus is ready, plus the maximum, less its time in line at that station. So time blocked by the bus ahead uses up the maximum too. Only the time after a bus is free to go is reported as a hold.
- With a step, the wait that a rule asks for is rounded up to whole steps, from when the bus is ready and the bus ahead has left. The maximum comes first, so it's then cut to the whole steps that fit in what's left of that, and of the morning's 24 hours, which may be none. With steps of 10s and 45s left, a wait of 42s becomes 40s. A bus that its rule wouldn't hold isn't held.
- The maximum is for one station, and not for a trip. Each station starts afresh.
- A rider is left behind if a full bus leaves at or after the moment that they come, and their own leaves at least a millisecond later than it. It doesn't matter how many buses leave together with either.
- Drives are lognormal, and independent of each other. Riders come as a Poisson count for each 16.384 seconds, evenly spaced within it. Each draw is one of 4,096 equally likely values, so rarer delays never happen.
- At each station, the rush starts one headway before the first bus is due to leave.
- After the rush, buses keep coming until every rider is delivered. Those buses are never held, and nor is any bus at the last station.
- If any plan leaves a rider undelivered 24 hours into any morning, there's no report, even if the buses clear with no holding. That goes for a planner's plan, a candidate in the search, and the first few stations of the top row. Nor is there if the timetable's first bus would take that long.
- A rule decides once, when the bus is ready and the bus ahead has left. News that comes during the hold doesn't change it.
- The midway rule expects the bus behind to be as late as it was at the last station that it left. A departure is known from that same millisecond.
- Unless it's marked `always`, a station is chosen only if it saves at least `--least-saving`, and more than two standard errors. The report names a best rule only if its saving on the fresh mornings is above two standard errors too. If only a lower rule's is, it asks for more mornings.
- "Best" only has to beat no holding clearly, and not the runner-up, so another seed may name another rule when two are close.
- If two stations would save exactly the same, the one further down the line is chosen.
- A rule with no `always` station and none that pays off is listed with the numbers for no holding, just below it.
- Ties in the ranking go to no holding, then the five rules in README.md's order, then the planner's plans in the order that the file first names them.
- A planner's plan counts like any row for the advice and the last line.
- In every report, a loss has a minus sign, unless it rounds to 0.00.
- The last station may be marked `never`, though no bus is held there anyway.
- In both files, capitals don't matter in a column's heading.
- The spaces in a blank row may be of any kind, such as tabs or no-break spaces.
- A carriage return alone in a quoted cell counts as a line break when looking for a swallowed row, but not in line numbers.
- Times are kept in whole milliseconds, and an option's finer part is dropped. The ranges of the options and columns are what makes them fit in 32-bit lanes.
