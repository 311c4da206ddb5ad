# Reviews

## 2027-01-09, at db32135
I found no wrong figure and no panic. There are two small bugs, and in each a good file is refused.

The commands below use these:

    marked='--capacity 160 --headway 180s --max-hold 60s'
    caracas='examples/caracas.csv --capacity 160 --headway 90s'

### Bugs, worst first
**1. A blank row above the header gets the file refused, for lacking a column that it has.** It's what a spreadsheet saves if the table starts on its second row.

    (echo ,,,,,,; cat examples/marked.csv) > tmp/s.csv
    tmp/main tmp/s.csv $marked

- Right: the report for examples/marked.csv. NOTES.md says that in both files "a row of empty cells is skipped, as a spreadsheet's blank row". The same row lower down is skipped, and so is an empty line above the header.
- Seen: exit 2, with `station: there's no column with this name (no field matches '' or '' or '' or some more), on line 1`.
- A plans file with `,,` above its header is refused in the same way. A row of empty cells that's shorter than the header, such as `,,` at the end of examples/marked.csv, is refused too, for its number of cells.

**2. Two unknown columns with the same heading get the file refused.** A planner might put a `source` column beside both the drives and the riders.

    sed '1s/$/,source,source/;2,$s/$/,survey,GPS/' examples/marked.csv > tmp/s.csv
    tmp/main tmp/s.csv $marked

- Right: the report for examples/marked.csv. NOTES.md says that a column that the command doesn't know is skipped. Two such columns are skipped if they're headed `notes` and `Notes`, or have no headings.
- Seen: exit 2, with `two columns have the same name, on line 1`, which doesn't say which. A plans file is refused in the same way.

### For the owner to decide
These follow NOTES.md, but could mislead a planner.

1. **A slip in the `holding` heading drops every mark, with no warning.** The column is optional, and unknown ones are skipped. Head it `hold` or `holdings` in examples/marked.csv, and the run exits with 0 and advises holding at Álamos, which is marked `never`. The only sign is that the `Never at` and `Always at` lines are missing. Should the command name the columns that it skips?
2. **"Holding doesn't clearly pay off at any station" is also printed when the options ruled holding out.** Should the report give the reason?
   - `tmp/main $caracas --max-hold 45s --hold-step 1m` prints it, because no step fits and no bus was ever held. With `--hold-step 45s`, the best rule saves 16.50 ± 0.28 seconds. This bears on the open question in NOTES.md.
   - `tmp/main $caracas --max-hold 45s --least-saving 10s` prints it, though Portal Norte alone saves 8.26 ± 0.24 seconds, and three stations save 19.66.

### What I tried
- **A separate model of the whole command,** with marks, mixed plans and steps, against the full report on about 18,000 small random studies. Some 40 differed in rounding a half in the last digit. One more was rightly refused, for a morning of the search that my model had skipped.
- **About 40,000 extreme studies,** up to the limits of the options and columns. Each gave a report or the 24-hour message, within 8 seconds.
- **About 100 odd files and options:** byte-order marks, line endings, quotes, other encodings, numbers as spreadsheets write them, control characters in names, doubled and swapped files, and the edges of `--hold-step`. Also a pipe, a link, a full disk, and one core against four.
- **The gaps that README.md and NOTES.md name.** Against every set of as many stations as were allowed, on five settings of the example, choosing them one at a time lost at most 0.9 seconds a rider, and 0.1 for the winning rule. "Best" stayed the same over 12 seeds, with and without a step. Holding at all 23 stations, in steps of 10m for up to 1h, didn't reach the 24 hours that stop a report.
- **Large inputs.** The trunk study took 4.5 seconds, with or without a step, and 200 stations took 21. On the trunk corridor with 1,024 mornings, 1,000 plans took 6 seconds and 234 MB with five stations each, and 15 seconds and 722 MB with 20 midway stations each.

## 2027-01-09, a second review, at a0a91be
I looked where the review above didn't. One sentence of advice can be false, and one more good file is refused. I found no wrong figure and no panic. The code hasn't changed, so the two bugs above still stand.

### Bugs, worst first
**1. If an `always` station loses more than the others save, the report says that holding pays off nowhere.** The options are ordinary ones, and none of them rules holding out.

    cat > tmp/s.csv <<END
    station,berths,travel_seconds,travel_spread_seconds,riders_per_hour,alight_percent,holding
    A,2,120,30,900,0,
    B,2,120,40,300,0,
    C,2,120,40,100,10,always
    D,2,120,30,0,100,
    END
    tmp/main tmp/s.csv $marked

- Right: advice that doesn't deny that holding at A pays off. SPEC.md asks for "the few stations where holding pays off". Without the mark, the same mornings give `A  9.76 ± 0.11`, which is 7% of a rider's total. This very run adds A to all five rules, and by NOTES.md it only adds a station that clearly saves time.
- Seen: exit 0, with `Holding doesn't clearly pay off at any station.` The five rules all hold at `A, C` and lose 1.23 to 10.21 seconds, which is right. But there's no Add station table, so nothing shows that C causes the loss, and a planner would conclude that A isn't worth staffing.
- It isn't rare. Of 2,738 random corridors of 4 to 6 stations with one `always`, 225 got that sentence and had a clear saving once the mark was removed.

**2. A blank row gets the file refused if it has spaces after its commas.** Spaces around a cell are ignored in every other row.

    (cat examples/marked.csv; echo ', , , , , ,') > tmp/s.csv
    tmp/main tmp/s.csv $marked

- Right: the report for examples/marked.csv. NOTES.md says that a row of empty cells is skipped, and the message itself calls the cell empty.
- Seen: exit 2, with `berths: is empty, but must be a whole number, on line 8`.
- In a plans file, `, ,` gives `the stations file has no such station`, with no plan, station or line to look for. A last line with just one space is refused in both files, for its number of cells.

### For the owner to decide
1. **Ditto marks in a skipped column can drop a station, with no warning.** Add a `source` column to examples/marked.csv by hand, with `"` for Álamos and Centro. By CSV's rules, Centro's row is then part of Álamos's cell. The run exits with 0 and reports on 5 stations, and the best rule saves 19.74 seconds and not 27.57. A spreadsheet would have quoted the marks safely. Should a cell that spans lines get a warning?
2. **An average that's worked out in a spreadsheet is refused for its decimals,** such as a drive of `120.3333333`, `33.33333333` percent or `900.5` riders an hour. The message is clear, but README.md's table only gives the ranges, and an option's finer part is just dropped. Should they be rounded, or the places be stated?
3. **With very few mornings, the ± is too narrow to trust.** It's two standard errors, as README.md says. Over 400 seeds it covered the true saving 72% of the time with `--mornings 2`, 82% with 3 and 90% with 5, against 94% to 95% with 17, 100 and 4,000. "Best" goes by the same margin. Should the least number of mornings be higher?

### What I tried
- **Other builds.** The plain build, one with `--no-avx512` and one with `--dev` gave the same output and exit code on about 1,700 random studies with marks, plans and steps. The release and a JavaScript build matched on two studies each.
- **A model with its own random numbers,** with true Poisson arrivals and lognormal drives in place of the 16-second slots and the tables. It agreed within the margins on five settings, from 45 to 18,000 riders a morning, with all five rules, a mixed plan and steps. One setting looked off at 2,000 mornings, and its worst row agreed at 24,000.
- **Choosing stations one at a time,** against every set of up to three, on 957 random corridors with 500 mornings. Where under 10% of riders were left behind, it lost at most 2.8 seconds, of a saving of 58.5. Overloaded corridors lost up to 53, but their margins are wide, and that loss was gone at 4,000 mornings.
- **The unproved guards,** by reading the list from `stet review --guards`. I saw none that an allowed input can fail.
- **About 130 more odd files and options:** columns named like the code's own fields, files cut short, ways to write a time, extreme seeds, and the report piped back in. Also a closed output, and signals during a long run, which end it at once.
- **Other large studies.** On the trunk corridor, `--stations 39 --least-saving 0s` took 49 seconds, and overloading it or a 10s headway took 6 to 22. All 8,855 one-rule plans of three stations on examples/caracas.csv took 52 seconds and 543 MB.
