# Keeping buses from bunching

A late bus collects more riders and gets later, until the next one catches it. This command simulates thousands of rush hours on a bus corridor, compares five rules for holding buses, and picks the few stations where a brief hold helps riders most.

    stet build
    tmp/main examples/caracas.csv --capacity 160 --headway 90s --max-hold 45s

```text
24 stations, and about 17,977 riders a morning.
Every rule met the same 4,000 mornings. Times are in seconds for the average rider.

Rule                        Waiting  Extra aboard  Total         Saved  Left behind  Holds at
keep the full headway         100.1         207.8  307.9  22.46 ± 0.30         6.4%  Portal Norte, Calle 161, Calle 106
leave midway between buses    108.0         202.8  310.8  19.50 ± 0.28         8.3%  Portal Norte, Toberín, Mazurén
keep 80% of the headway       103.6         207.5  311.2  19.15 ± 0.28         7.5%  Portal Norte, Calle 161, Calle 106
keep to the timetable         110.0         203.7  313.7  16.63 ± 0.28         8.7%  Portal Norte, Toberín, Calle 146
keep 60% of the headway       109.4         206.5  315.9  14.41 ± 0.22         8.8%  Calle 161, Calle 142, Calle 106
no holding                    123.1         207.3  330.3             -        12.6%  -

Best: keep the full headway. It makes 164.9 holds a morning, which average 37.8 seconds.

Add station   Saves a further
Calle 161         9.61 ± 0.22
Calle 106         6.77 ± 0.17
Portal Norte      6.08 ± 0.17

Every rider was delivered. Fullest bus: 160 of 160. Longest hold: 45s of 45s.
```

That takes about half a second on four cores. The time grows with the mornings, the buses and the square of the stations. The example has Bogotá's station names, but its numbers are made up.

`--help` lists the other options, such as boarding times, the number of mornings and the most stations to hold at. The exit code is 1 if the buses can't deliver a morning's riders within 24 hours, 2 for a bad file or option, and 3 if the report couldn't be written.

## The stations file
It's a CSV file with a header, and a row for each station in the order that buses reach them.

| Column | Meaning |
|-|-|
| `station` | Its name, which no other row has |
| `berths` | How many buses can stand at the platform, from 1 to 100 |
| `travel_seconds` | The mean drive from the station before, or for the first row, from the depot. Up to 3,600 |
| `travel_spread_seconds` | That drive's standard deviation, up to its mean |
| `riders_per_hour` | How many come to board, up to 100,000. It's 0 in the last row |
| `alight_percent` | The share of a bus's riders who get off. It's 100 in the last row |

## Reading the report
- **Waiting** runs from reaching the platform until the rider's bus pulls out.
- **Extra aboard** is time on a bus that's standing at a station, held, or stuck behind another. Rules are ranked by the **total** of the two.
- **Saved** is against no holding, and the ± is two standard errors.
- **Left behind** is the share of riders who saw at least one full bus leave.

| Rule | It holds a bus until |
|-|-|
| keep to the timetable | the time that it would leave if every drive and crowd were average |
| keep 60%, 80% or the full headway | that much of the planned headway has passed since the bus ahead left |
| leave midway between buses | halfway between the bus ahead and the forecast for the one behind, but at most a headway after the one ahead |

Each rule gets its stations one at a time, taking whichever helps most, so a slightly better combination may exist. The stations are chosen on one set of mornings, and the report is measured on a fresh set, so that a lucky pick doesn't flatter a rule. NOTES.md has the rest of the model.

## How it's fast
Each of 16 SIMD lanes runs its own morning in 32-bit integers, and batches of 16 run on all cores. A seed gives the same report on any number of cores.

- Rival plans are simulated as one until the first station where they differ (src/branching.stet).
- They all pass a station before any goes on, so its riders and traffic are filled in once (src/simulator.stet, src/mornings.stet).
- Each stage of a stop is done for 16 plans before the next, so the processor seldom waits (src/station.stet).
- One lookup says when a platform will be empty (src/boarding.stet). That needs riders to come well apart, which with the default boarding time means up to about 1,100 an hour. A busier station counts its riders again until they settle, which is slower.
- While stations are being chosen, only each plan's total cost is added up.

This full study of a 40-station trunk corridor takes 4 to 5 seconds and 39 MB on four cores with AVX-512, and about half as long again with only AVX2:

    tmp/main examples/trunk.csv --capacity 160 --headway 60s --rush 3h --max-hold 45s --stations 5 --mornings 5000

Memory grows with the cores, the buses and the stations, and not with the mornings.

## What's proved, checked and tested
**Proved,** for every input:
- Each of the two steps that board riders adds to the bus exactly those that it counts as boarded, and never takes it over its capacity.
- The function that sets a held bus's departure never keeps it more than the maximum after it's ready, unless the bus ahead is still in its way.
- The ranking keeps every score, in order of waiting plus extra time aboard. Adding up those times is only tested.

**Checked on every simulated morning,** with a panic if it fails:
- When the last bus has run, the riders who came equal those waiting, aboard and delivered.
- A plan and the one that it's compared with delivered the same number of riders.

**Claimed, but only tested:**
- No bus leaves any station with more than its capacity.
- At each station, the riders who rode in or got on equal those who got off or rode on.
- No hold that a station counts is longer than the maximum.

**Only tested:**
- All the times and counts match a slow model that follows each rider, on random corridors and plans. That model's dispatcher sees only what has already happened.
- They also match a plain version that runs one plan at a time (src/plain_station.tests), on random corridors and on a whole rush of the trunk corridor. Adding up only the cost gives the same cost.
- The boarding lookup agrees with letting riders on one at a time, to the millisecond.
- Rival rules meet the same mornings, and a plan's result doesn't depend on its rivals or on the run before it.
- The random draws, the choice of stations, the margins, the stations file and the report.
