# Keeping buses from bunching

A late bus collects more riders and gets later, until the next one catches it. Holding a bus briefly at a station evens out the gaps, but it delays those aboard. This command tells a planner where that's worth it. It simulates thousands of morning rush hours on a bus corridor, compares five rules for holding buses, and picks the few stations where a hold helps riders most.

## Running it
Give it a file of stations, the most riders that a bus can carry, the planned time between buses (the headway), and the longest hold that you allow.

    stet build
    tmp/main examples/caracas.csv --capacity 160 --headway 90s --max-hold 45s

```text
24 stations, and about 17,977 riders a morning.
Every rule met the same 4,000 mornings. Times are in seconds for the average rider.

Rule                        Waiting  Extra aboard  Total         Saved  Left behind  Holds at
keep the full headway         107.0         203.7  310.7  19.66 ± 0.30         5.7%  Portal Norte, Toberín, Mazurén
leave midway between buses    108.4         202.9  311.3  19.03 ± 0.28         6.2%  Portal Norte, Toberín, Mazurén
keep to the timetable         110.1         203.7  313.8  16.48 ± 0.28         6.3%  Portal Norte, Toberín, Calle 146
keep 80% of the headway       111.5         204.3  315.8  14.55 ± 0.27         7.1%  Portal Norte, Toberín, Mazurén
keep 60% of the headway       115.1         206.2  321.3   9.02 ± 0.19         8.6%  Portal Norte, Alcalá, Calle 100
no holding                    123.1         207.3  330.3             -         9.9%  -

Best: keep the full headway. It makes 147.5 holds a morning, which average 31.7 seconds.

Add station   Saves a further
Portal Norte      8.26 ± 0.24
Toberín           6.56 ± 0.20
Mazurén           4.84 ± 0.18

Every rider was delivered. Fullest bus: 160 of 160. Longest hold: 45s of 45s.
```

That takes about half a second on four fast cores. The example has Bogotá's station names, but its numbers are made up.

`--help` lists the other options, such as boarding times, the number of mornings and the most stations to hold at. The exit code is 1 if the buses can't deliver a morning's riders within 24 hours, 2 for a bad file or option, and 3 if the report couldn't be written.

## Reading the report
- **Waiting** runs from reaching the platform until the rider's bus pulls out.
- **Extra aboard** is time on a bus that's standing at a station, held, or stuck behind another. A ride ends when the bus docks, so the wait to get off isn't in it.
- **Total** is the sum of those two, and the rules are ranked by it.
- **Saved** is the drop in the total against no holding, and the ± is two standard errors. With very few mornings, the ± is too narrow. In a trial it covered the true saving 72% of the time with 2 mornings, 90% with 5, and about 94% from 17.
- **Left behind** is the share of riders who saw a full bus leave before their own did. A bus that pulls out in the same millisecond as theirs doesn't count.
- **Holds at** lists the row's stations. Each rule gets them one at a time, taking whichever helps most, so a slightly better combination may exist.
- **Add station** shows what each of the best row's stations adds, in the order that they were chosen.

The stations are chosen on one set of mornings, and the report is measured on a fresh set, so that a lucky pick doesn't flatter a rule. These are the five rules:

| Rule | It holds a bus until |
|-|-|
| keep to the timetable | the time that it would leave if every drive and crowd were average |
| keep 60%, 80% or the full headway | that much of the planned headway has passed since the bus ahead left |
| leave midway between buses | halfway between the bus ahead and the forecast for the one behind, but at most a headway after the one ahead |

`--max-hold` cuts any of these short. A bus's time in line to dock, and its time blocked by the bus ahead once it's ready, use up the maximum too. So a bus that has already stood that long at a station isn't held there. NOTES.md has the rest of the model.

## The stations file
It's a CSV file with a header, and a row for each station in the order that buses reach them.

| Column | Meaning |
|-|-|
| `station` | Its name, which no other row has, even in capitals |
| `berths` | How many buses can stand at the platform, from 1 to 100 |
| `travel_seconds` | The mean drive from the station before, or for the first row, from the depot. Up to 3,600 |
| `travel_spread_seconds` | That drive's standard deviation, up to its mean |
| `riders_per_hour` | How many come to board, up to 100,000. It's 0 in the last row |
| `alight_percent` | The share of a bus's riders who get off. It's 100 in the last row |
| `holding` | `never`, `always` or a blank, to rule holding there out or in. The whole column may be left out |

The two times take up to 3 decimal places, `alight_percent` takes 2, and `riders_per_hour` takes none. Anything finer is refused, so round an average that a spreadsheet worked out.

## What's proved, and what's only tested
src/reference.stet describes one morning under one plan, which is a set of stations with a rule for each. The simulator that the command runs is proved to match that description.

**These are proved of each morning,** in the search for stations as well as in the report, for any corridor, riders, traffic and plan:
- **No rider is lost or made up.** After each station, those who have come equal those waiting, aboard and delivered. A morning is only scored once they're all delivered.
- **Nobody leaves on a bus before they've come,** and a bus only leaves someone behind if it's full. This leaves out a bus that's still at a station when the 24 hours end, but no morning is scored with riders on such a bus.
- **No bus carries more than its capacity.**
- **No hold lasts beyond the maximum.** When a hold ends, the bus's time in line, blocked and held at that station adds up to no more than the maximum. A bus that has used it all up goes as soon as it's ready and the bus ahead has gone.
- **With a step, every hold lasts a whole number of steps.** It's the fewest that cover the rule's wait, or else as many as fit in the maximum and the 24 hours. A bus that its rule wouldn't hold isn't held.
- **A rider counts as left behind just when a full bus left before their own,** at or after the moment that they came. Each counts once.
- **Extra time aboard is exactly the time that riders spend in line, standing at stations and being held,** from when their bus pulls out until it docks at their own station.
- **A rule only uses what a dispatcher could know.** It goes by the timetable, how long the bus stood in line, when it's ready, when the bus ahead left, and the departures from earlier stations that have happened by the time that it's free to go.
- **Plans that are compared meet the same riders and traffic.** With the same buses too, a plan's morning depends only on where and how it holds.
- **A morning's saving is the drop in waiting plus extra time aboard.**

**These are proved of the ranking:**
- **No row holds a bus at a `never` station.** No plan that's ranked, found or given, has a rule at one, and a bus is only held where its plan has a rule.
- **Rules are ranked by waiting plus extra time aboard.** Only the sorting is proved: it puts the lowest total first, and drops no row. That every plan is sorted, with the right totals, and printed in that order is only tested.

**The rest is only tested:**
- The command reads the options and both files, and hands them to the simulator. That includes the capacity, the maximum, the step and the `never` marks that the rules above go by.
- It works out the timetable. It draws each station's own riders and traffic, with the right distributions, from just the seed and the morning's number.
- It adds up the times at which riders came. Waiting depends on that sum, but the savings and the order don't.
- It adds up the mornings into each row's figures and its ±, on any number of cores.
- A row's figures are the same whether its plan was given or found, even if another plan calls for more buses after the rush.
- It chooses the stations, starting with the `always` ones, and measures the report on fresh mornings.
- It orders ties, picks the advice and writes the report.
- src/reference.stet is the model in NOTES.md. On random corridors and plans, the simulator matches two slower ones, in src/model.tests and src/plain_station.tests.

**The proofs are about runs that finish.** They don't rule out a wrong message that the buses can't deliver everyone within 24 hours, which is only tested, or a crash. Any index or sum that the compiler hasn't shown to be in range is checked as the command runs, and stops it with a panic if it's out of range.

## Ruling stations out or in
In examples/marked.csv, Álamos has no room for a standing bus, and Centro is staffed already:

```csv
station,berths,travel_seconds,travel_spread_seconds,riders_per_hour,alight_percent,holding
Norte,3,120,50,900,0,
Álamos,2,90,30,400,5,never
Centro,2,80,25,600,30,always
Museo,1,70,20,300,20,
Parque,2,90,30,500,40,
Sur,3,100,30,0,100,
```

No bus is held at a `never` station. Each of the five rules starts with all the `always` stations, whether they pay or not, and they count toward `--stations`. The last station may be `never`, but not `always`.

## Scoring your own plans
examples/plans.csv has two plans, with a row for each station where one holds, in any order:

```csv
plan,station,rule
Today,Norte,timetable
Today,Parque,timetable
Mixed,Norte,headway
Mixed,Centro,midway
```

The rule is `timetable`, `60%`, `80%`, `headway` or `midway`. A plan needn't use the `always` stations, and `--stations` and `--least-saving` don't limit it. It can't have a `never` station, the last station, or any station twice.

    tmp/main examples/marked.csv --capacity 160 --headway 180s --max-hold 60s --plans examples/plans.csv

The plans get rows in the ranking, and the report gains this table:

```text
Your plan  Saved against leave midway between buses
Today                                  -6.77 ± 0.11
Mixed                                   0.34 ± 0.04
```

It shows what each of your plans saves against the highest row that isn't one of them. A loss has a minus sign. If one of yours is best, **Add station** takes its stations down the line.

## Holding in whole steps
A driver is told "wait 10" or "wait 20", and not 12.347 seconds. `--hold-step`, from 1s to 10m, runs all five rules and your own plans that way, both while stations are being chosen and in the report.

    tmp/main examples/caracas.csv --capacity 160 --headway 90s --max-hold 45s --hold-step 10s

The wait that a rule asks for is rounded up to whole steps, counted from when the bus is ready and the bus ahead has left. So 12 seconds becomes 20, and 20 stays 20. `--max-hold` still comes first, so a bus only gets the whole steps that fit in what it has left of the maximum. Here no hold is longer than 40 seconds, and a bus with under 10 seconds left isn't held.

## When no rule pays off
If no row's saving is above its ±, the report names no best rule, and gives the first of these reasons that fits. Holding may still pay off with other marks or options.

1. No bus can be held, because `--max-hold` is 0s.
2. No bus can be held, because `--hold-step` is longer than `--max-hold`.
3. No rule clearly pays off while it has to hold at the `always` stations.
4. No allowed station clearly saves more than `--least-saving`. That leaves out the `never` stations. A very short maximum, or a long step that still fits, gets this reason too.

## What's skipped or refused in the files
In both files, capitals don't matter, even in headings. A row whose cells are all empty or spaces is skipped, wherever it is and however many cells it has, but line numbers in messages still count it. A column that the command doesn't know is skipped, even if it shares its heading with another, and so is a row that only has text in such columns. A known column that's there twice is refused by name.

**Marks under the wrong heading.** A stations file with no `holding` column is refused if a skipped column has a cell that's just `never` or `always`, outer spaces aside. The message names the first such column. This misses marks in other words, such as `no`, `never!` or an `x` under the heading `never`. If there is a `holding` column, even an empty one, it misses marks in any other column. So check the report's `Never at` and `Always at` lines.

**Ditto marks.** To CSV, a `"` opens a cell that runs to the next `"`, so two of them can swallow a row. Any cell, even a heading or a real note, is refused if it has a line break and at least as many commas as separate the headings. The message gives the line where it begins. Other cells may span lines.

That catches ditto marks down one column, if every row has all its cells. It can miss a swallowed row that has fewer cells than the header, or ditto marks that are spread over several columns. Most of those are refused for their number of cells, but not all. So check the count of stations in the report's first line, and each plan's stations under "Holds at".

## Time and memory
Each of 16 SIMD lanes runs its own morning, on all cores, and a seed gives the same report on any number of cores. The time grows with the mornings, the buses and the square of the stations. A station is slower to simulate if it has more than about 1,100 riders an hour, with the default boarding time. This is a full study of a 40-station trunk corridor:

    tmp/main examples/trunk.csv --capacity 160 --headway 60s --rush 3h --max-hold 45s --stations 5 --mornings 5000

On four cores with AVX-512, it has taken 4 to 6 seconds on some machines and 13 to 14 on another, and runs on one shared machine differ by 25% or more. It takes about 60% longer with only AVX2, and nearly four times as long on one core.

Memory grows with the cores, the buses, the stations and your own plans, and not with the mornings. That study takes about 40 MB on four cores, or about 340 MB with 1,000 plans.

## Working on it
`stet prove` checks the proofs, whose lemmas are in src/proofs/. `stet test --scripts` runs the tests, which are beside each module, in src/command/ for the whole command, and in test/run.sh for the built program. To see how it's made fast, start at the top of src/simulator.stet.
