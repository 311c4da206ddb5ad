# Keeping buses from bunching

A late bus collects more riders and gets later, until the next one catches it. This command simulates thousands of rush hours on a bus corridor, compares five rules for holding buses, and picks the few stations where a brief hold helps riders most. It can score your own plans beside them.

    stet build
    tmp/main examples/caracas.csv --capacity 160 --headway 90s --max-hold 45s

```text
24 stations, and about 17,977 riders a morning.
Every rule met the same 4,000 mornings. Times are in seconds for the average rider.

Rule                        Waiting  Extra aboard  Total         Saved  Left behind  Holds at
keep the full headway         107.0         203.7  310.7  19.66 ± 0.30         5.7%  Portal Norte, Toberín, Mazurén
leave midway between buses    108.4         202.9  311.3  19.03 ± 0.28         6.2%  Portal Norte, Toberín, Mazurén
keep to the timetable         110.1         203.7  313.8  16.48 ± 0.28         6.3%  Portal Norte, Toberín, Calle 146
keep 80% of the headway       111.5         204.3  315.8  14.55 ± 0.27         7.1%  Portal Norte, Toberín, Mazurén
keep 60% of the headway       115.1         206.2  321.3   9.02 ± 0.19         8.6%  Portal Norte, Alcalá, Calle 100
no holding                    123.1         207.3  330.3             -         9.9%  -

Best: keep the full headway. It makes 147.5 holds a morning, which average 31.7 seconds.

Add station   Saves a further
Portal Norte      8.26 ± 0.24
Toberín           6.56 ± 0.20
Mazurén           4.84 ± 0.18

Every rider was delivered. Fullest bus: 160 of 160. Longest hold: 45s of 45s.
```

That takes about half a second on four fast cores. The time grows with the mornings, the buses and the square of the stations. The example has Bogotá's station names, but its numbers are made up.

`--help` lists the other options, such as boarding times, the number of mornings and the most stations to hold at. The exit code is 1 if the buses can't deliver a morning's riders within 24 hours, 2 for a bad file or option, and 3 if the report couldn't be written.

## The stations file
It's a CSV file with a header, and a row for each station in the order that buses reach them.

| Column | Meaning |
|-|-|
| `station` | Its name, which no other row has, even in capitals |
| `berths` | How many buses can stand at the platform, from 1 to 100 |
| `travel_seconds` | The mean drive from the station before, or for the first row, from the depot. Up to 3,600 |
| `travel_spread_seconds` | That drive's standard deviation, up to its mean |
| `riders_per_hour` | How many come to board, up to 100,000. It's 0 in the last row |
| `alight_percent` | The share of a bus's riders who get off. It's 100 in the last row |
| `holding` | `never`, `always` or a blank. The whole column may be left out, and the last row can't be `always` |

## Your own plans, and stations ruled in or out
In examples/marked.csv, Álamos has no room for a standing bus, and Centro is staffed already:

```csv
station,berths,travel_seconds,travel_spread_seconds,riders_per_hour,alight_percent,holding
Norte,3,120,50,900,0,
Álamos,2,90,30,400,5,never
Centro,2,80,25,600,30,always
Museo,1,70,20,300,20,
Parque,2,90,30,500,40,
Sur,3,100,30,0,100,
```

No bus is held at a `never` station. Each of the five rules starts with all the `always` stations, whether they pay or not, and they count toward `--stations`.

examples/plans.csv has two plans, with a row for each station where one holds, in any order:

```csv
plan,station,rule
Today,Norte,timetable
Today,Parque,timetable
Mixed,Norte,headway
Mixed,Centro,midway
```

The rule is `timetable`, `60%`, `80%`, `headway` or `midway`, and may differ from station to station. A plan needn't use the `always` stations, and `--stations` and `--least-saving` don't limit it. It can't have a `never` station, the last station, or any station twice. Capitals don't matter in either file.

    tmp/main examples/marked.csv --capacity 160 --headway 180s --max-hold 60s --plans examples/plans.csv

```text
6 stations, and about 5,401 riders a morning.
Every rule met the same 4,000 mornings. Times are in seconds for the average rider.
Never at: Álamos.
Always at: Centro.

Rule                        Waiting  Extra aboard  Total         Saved  Left behind  Holds at
plan "Mixed"                  112.9          65.3  178.2  27.92 ± 0.23         0.3%  Norte (headway), Centro (midway)
leave midway between buses    113.1          65.5  178.5  27.57 ± 0.23         0.3%  Norte, Centro
keep the full headway         112.7          67.0  179.6  26.48 ± 0.23         0.3%  Norte, Centro
keep to the timetable         114.9          65.3  180.2  25.86 ± 0.22         0.2%  Norte, Centro
keep 80% of the headway       118.8          66.4  185.2  20.95 ± 0.21         0.5%  Norte, Centro
plan "Today"                  118.3          67.0  185.3  20.80 ± 0.20         0.3%  Norte (timetable), Parque (timetable)
keep 60% of the headway       123.0          68.9  191.8  14.27 ± 0.17         0.7%  Norte, Centro, Museo
no holding                    136.4          69.7  206.1             -         0.7%  -

Best: plan "Mixed". It makes 45.8 holds a morning, which average 42.2 seconds.

Add station  Saves a further
Norte           21.94 ± 0.21
Centro           5.98 ± 0.08

Your plan  Saved against leave midway between buses
Today                                  -6.77 ± 0.11
Mixed                                   0.34 ± 0.04

Every rider was delivered. Fullest bus: 160 of 160. Longest hold: 60s of 60s.
```

## What's skipped or refused in the files
In both files, a row whose cells are all empty or spaces is skipped, wherever it is and however many cells it has. Line numbers in messages still count it.

A column that the command doesn't know is skipped too, even if it shares its heading with another, and so is a row that only has text in such columns. A known column that's there twice, in any capitals, is refused by name.

**Marks under the wrong heading.** A stations file with no `holding` column is refused if a skipped column has a cell that's just `never` or `always`, whatever its capitals and outer spaces. The message names the first such column.

This misses marks in other words, such as `no`, `never!` or an `x` under the heading `never`. And with a `holding` column, even an empty one, other columns may say anything, so it misses marks that were typed in the next column too. The report's `Never at` and `Always at` lines show the marks that were read.

**Ditto marks.** To CSV, a `"` opens a cell that runs to the next `"`, so two of them can swallow a row. In both files, a cell is refused if it has a line break and at least as many commas as separate the headings, and the message gives the line where it begins. That goes for a heading too, and for a real note with that many commas. Other cells may span lines.

This catches ditto marks down one column, if every row has all its cells. It can miss a swallowed row that has fewer cells than the header, or ditto marks that are spread over several columns. Most of those are refused for their number of cells, but not all. So check the count of stations in the report's first line, and each plan's stations under "Holds at".

## Holds in whole steps
A driver is told "wait 10" or "wait 20", and not 12.347 seconds. `--hold-step`, from 1s to 10m, shows what each rule saves when it's run that way.

    tmp/main examples/caracas.csv --capacity 160 --headway 90s --max-hold 45s --hold-step 10s

```text
Holds are in steps of 10s.

Rule                        Waiting  Extra aboard  Total         Saved  Left behind  Holds at
leave midway between buses    108.5         203.0  311.5  18.77 ± 0.28         6.1%  Portal Norte, Toberín, Mazurén
keep the full headway         108.0         204.1  312.1  18.22 ± 0.29         5.9%  Portal Norte, Toberín, Mazurén
keep to the timetable         110.1         203.6  313.7  16.59 ± 0.28         6.3%  Portal Norte, Toberín, Mazurén
keep 80% of the headway       111.5         204.3  315.8  14.55 ± 0.27         7.0%  Portal Norte, Toberín, Mazurén
keep 60% of the headway       115.4         205.8  321.2   9.14 ± 0.21         8.2%  Portal Norte, Mazurén, Alcalá
no holding                    123.1         207.3  330.3             -         9.9%  -

Best: leave midway between buses. It makes 121.3 holds a morning, which average 28.7 seconds.
```

That's the middle of the report. The wait that a rule asks for is rounded up to whole steps, counted from when the bus is ready and the bus ahead has left. So 12 seconds becomes 20, 20 stays 20, and a bus that its rule wouldn't hold still isn't held. The step applies to all five rules and to your own plans, both while stations are being chosen and in the report.

`--max-hold` still comes first, so a bus only gets the whole steps that fit in what it has left of the maximum. Here no hold is longer than 40 seconds, and a bus with under 10 seconds left isn't held. If the step is longer than the maximum, no bus is.

## Reading the report
- **Waiting** runs from reaching the platform until the rider's bus pulls out.
- **Extra aboard** is time on a bus that's standing at a station, held, or stuck behind another. A ride ends when the bus docks, so the wait to get off isn't in it. Rules are ranked by the **total** of the two.
- **Saved** is against no holding, and the ± is two standard errors.
- **Left behind** is the share of riders who saw a full bus leave before their own did. A bus that pulls out in the same millisecond as theirs doesn't count.
- **Add station** builds up the best row. For a rule, the `always` stations come first, and then the others in the order that they were chosen. A plan of yours goes down the line.
- **Your plan** is what each of yours saves against the highest row that isn't one of them. A loss has a minus sign.

If no row's saving is above its ±, the report names no best rule, and gives the first of these reasons that fits. Holding may still pay off with other marks or options.

1. No bus can be held, because `--max-hold` is 0s.
2. No bus can be held, because `--hold-step` is longer than `--max-hold`.
3. No rule clearly pays off while it has to hold at the `always` stations.
4. No allowed station clearly saves more than `--least-saving`. That leaves out the `never` stations, and a short maximum or a long step can also be why.

| Rule | It holds a bus until |
|-|-|
| keep to the timetable | the time that it would leave if every drive and crowd were average |
| keep 60%, 80% or the full headway | that much of the planned headway has passed since the bus ahead left |
| leave midway between buses | halfway between the bus ahead and the forecast for the one behind, but at most a headway after the one ahead |

`--max-hold` cuts any of these short. A bus's time in line to dock, and its time blocked by the bus ahead once it's ready, use up the maximum too, so a bus that has already stood that long at a station isn't held there.

Each rule gets its stations one at a time, taking whichever helps most, so a slightly better combination may exist. The stations are chosen on one set of mornings, and the report is measured on a fresh set, so that a lucky pick doesn't flatter a rule. NOTES.md has the rest of the model.

## How it's fast
Each of 16 SIMD lanes runs its own morning in 32-bit integers, and batches of 16 run on all cores. A seed gives the same report on any number of cores.

- Rival plans are simulated as one until the first station where they differ (src/branching.stet).
- They all pass a station before any goes on, so its riders and traffic are filled in once (src/simulator.stet, src/mornings.stet).
- Each stage of a stop is done for 16 plans before the next, so the processor seldom waits (src/station.stet).
- One lookup says when a platform will be empty (src/boarding.stet). That needs riders to come well apart, which with the default boarding time means up to about 1,100 an hour. A busier station counts its riders again until they settle, which is slower.
- While stations are being chosen, only each plan's total cost is added up.

This full study of a 40-station trunk corridor takes about 40 MB on four cores:

    tmp/main examples/trunk.csv --capacity 160 --headway 60s --rush 3h --max-hold 45s --stations 5 --mornings 5000

Its time varies about threefold between machines. On four cores with AVX-512, it has taken 4 to 6 seconds on some and 13 to 14 on another, and runs on one shared machine differ by 25% or more. It takes about 60% longer with only AVX2, and nearly four times as long on one core.

Memory grows with the cores, the buses, the stations and your own plans, and not with the mornings. On that corridor, 1,000 plans take about 340 MB.

## What's proved, checked and tested
src/reference.stet describes one morning under one plan, a bus at a time and in exact arithmetic. The rules for a morning are proved of that description, and the fast simulator that the command runs is proved to match it. The lemmas are in src/proofs/.

**Proved of each morning,** for any corridor, riders, traffic and plan, even a plan that mixes rules:
- **No rider is lost or made up.** At each stop, a bus's load changes by just those who get off and on. After each station, those who have come equal those waiting, aboard and delivered. A morning is only scored once they're all delivered.
- **Nobody leaves on a bus before they've come,** and a bus only leaves someone behind if it's full. This leaves out a bus that's still at a station when the 24 hours end, but no morning is scored with riders on such a bus.
- **No bus carries more than its capacity.**
- **No hold lasts beyond the maximum.** When a hold ends, the bus's time in line, blocked and held at that station adds up to no more than the maximum. A bus that has used it all up goes as soon as it's ready and the bus ahead has gone.
- **With a step, every hold lasts a whole number of steps.** It's the fewest that cover the rule's wait, or else as many as fit in the maximum and the 24 hours. A bus that its rule wouldn't hold isn't held.
- **A rider counts as left behind just when a full bus left before their own,** at or after the moment that they came. Each counts once, however many buses they missed.
- **Extra time aboard is exactly the time that riders spend in line, standing at stations and being held,** from when their bus pulls out until it docks at their own station.
- **A rule only uses what a dispatcher could know.** It goes by the timetable, how long the bus stood in line, when it's ready, when the bus ahead left, and the departures from earlier stations that have happened by the time that it's free to go.
- **Plans that are compared meet the same riders and traffic.** With the same riders, traffic and buses, a plan's morning depends only on where and how it holds, and not on whether it was given or found.
- **A morning's saving is the drop in waiting plus extra time aboard.**

These hold on the mornings that choose the stations, as well as on those in the report.

**Proved of the ranking:**
- **No row holds a bus at a `never` station.** No plan that's ranked, found or given, has a rule at one, and a bus is only held where its plan has a rule.
- **Rules are ranked by waiting plus extra time aboard.** Only the sorting is proved: it puts the lowest total first, and drops no row. That every plan is sorted, with the right totals, and printed in that order is only tested.

**Only tested:**
- Reading the options and both files, and handing them to the simulator. That includes the capacity, the maximum, the step and the `never` marks that the rules above go by. On generated files, blank rows and unknown columns change nothing, and neither a mark under the wrong heading nor a column of ditto marks is passed over (src/sheet.tests, src/corridor.tests).
- Working out the timetable.
- Drawing the riders and traffic: their distributions, that each station gets its own, and that they depend only on the seed and the morning's number.
- Adding up the times at which riders came. Waiting depends on that sum, but it's the same for every plan, so it doesn't affect the savings or the order.
- Adding up the mornings into each row's figures and its ±, on any number of cores.
- That a row's figures are the same whether its plan was given or found, and whatever other plans are given. Another plan can call for more buses after the rush, and it's only tested that those spare buses change nothing.
- Choosing the stations, starting with the `always` ones, and measuring the report on fresh mornings.
- The order of ties, the advice, and writing the report. On a corridor where holding pays off, with generated marks and options, lifting the limits that the advice names always leads to the saving (src/main.tests).
- That src/reference.stet is the model in NOTES.md. On random corridors, plans and steps, all the times and counts match a slow model that follows each rider (src/model.tests), and a plain version that runs one plan at a time (src/plain_station.tests).

**The proofs are about runs that finish.** They don't rule out a wrong message that the buses can't deliver everyone within 24 hours, which is only tested, or a crash. Any index or sum that the compiler hasn't shown to be in range is checked as the command runs, and stops it with a panic if it's out of range.
