# Reviews

## 2027-01-09, at db32135
I found no wrong figure and no panic. There are two small bugs, and in each a good file is refused.

The commands below use these:

    marked='--capacity 160 --headway 180s --max-hold 60s'
    caracas='examples/caracas.csv --capacity 160 --headway 90s'

### Bugs, worst first
**1. A blank row above the header gets the file refused, for lacking a column that it has.** It's what a spreadsheet saves if the table starts on its second row.

    (echo ,,,,,,; cat examples/marked.csv) > tmp/s.csv
    tmp/main tmp/s.csv $marked

- Right: the report for examples/marked.csv. NOTES.md says that in both files "a row of empty cells is skipped, as a spreadsheet's blank row". The same row lower down is skipped, and so is an empty line above the header.
- Seen: exit 2, with `station: there's no column with this name (no field matches '' or '' or '' or some more), on line 1`.
- A plans file with `,,` above its header is refused in the same way. A row of empty cells that's shorter than the header, such as `,,` at the end of examples/marked.csv, is refused too, for its number of cells.

**2. Two unknown columns with the same heading get the file refused.** A planner might put a `source` column beside both the drives and the riders.

    sed '1s/$/,source,source/;2,$s/$/,survey,GPS/' examples/marked.csv > tmp/s.csv
    tmp/main tmp/s.csv $marked

- Right: the report for examples/marked.csv. NOTES.md says that a column that the command doesn't know is skipped. Two such columns are skipped if they're headed `notes` and `Notes`, or have no headings.
- Seen: exit 2, with `two columns have the same name, on line 1`, which doesn't say which. A plans file is refused in the same way.

### For the owner to decide
These follow NOTES.md, but could mislead a planner.

1. **A slip in the `holding` heading drops every mark, with no warning.** The column is optional, and unknown ones are skipped. Head it `hold` or `holdings` in examples/marked.csv, and the run exits with 0 and advises holding at Álamos, which is marked `never`. The only sign is that the `Never at` and `Always at` lines are missing. Should the command name the columns that it skips?
2. **"Holding doesn't clearly pay off at any station" is also printed when the options ruled holding out.** Should the report give the reason?
   - `tmp/main $caracas --max-hold 45s --hold-step 1m` prints it, because no step fits and no bus was ever held. With `--hold-step 45s`, the best rule saves 16.50 ± 0.28 seconds. This bears on the open question in NOTES.md.
   - `tmp/main $caracas --max-hold 45s --least-saving 10s` prints it, though Portal Norte alone saves 8.26 ± 0.24 seconds, and three stations save 19.66.

### What I tried
- **A separate model of the whole command,** with marks, mixed plans and steps, against the full report on about 18,000 small random studies. Some 40 differed in rounding a half in the last digit. One more was rightly refused, for a morning of the search that my model had skipped.
- **About 40,000 extreme studies,** up to the limits of the options and columns. Each gave a report or the 24-hour message, within 8 seconds.
- **About 100 odd files and options:** byte-order marks, line endings, quotes, other encodings, numbers as spreadsheets write them, control characters in names, doubled and swapped files, and the edges of `--hold-step`. Also a pipe, a link, a full disk, and one core against four.
- **The gaps that README.md and NOTES.md name.** Against every set of as many stations as were allowed, on five settings of the example, choosing them one at a time lost at most 0.9 seconds a rider, and 0.1 for the winning rule. "Best" stayed the same over 12 seeds, with and without a step. Holding at all 23 stations, in steps of 10m for up to 1h, didn't reach the 24 hours that stop a report.
- **Large inputs.** The trunk study took 4.5 seconds, with or without a step, and 200 stations took 21. On the trunk corridor with 1,024 mornings, 1,000 plans took 6 seconds and 234 MB with five stations each, and 15 seconds and 722 MB with 20 midway stations each.
