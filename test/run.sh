#!/bin/sh
# Runs full-size studies through the built program, $PROGRAM, in an empty folder.
set -eu

project=$(dirname "$0")/..
study() { "$PROGRAM" "$project/examples/caracas.csv" --capacity 160 --headway 90s --max-hold 45s "$@"; }

# README.md shows what the example really prints.
study > report
sed -n '/^24 stations/,/^Every rider was delivered/p' "$project/README.md" | diff - report

# So does its example of plans and marks, with the files and the command that it shows. It only has
# one table of that report.
shown() { sed -n "/$1/,/$2/p" "$project/README.md" | grep -v '^```'; }
shown '^station,berths' '^```' | diff - "$project/examples/marked.csv"
shown '^plan,station' '^```' | diff - "$project/examples/plans.csv"
arguments=$(sed -n 's|^    tmp/main \(.* --plans .*\)|\1|p' "$project/README.md")
(cd "$project" && "$PROGRAM" $arguments) > report
diff "$project/test/marked_report.txt" report
sed -n '/^Your plan/,/^Mixed/p' report > contest
shown '^Your plan' '^```' | diff - contest

# Thousands of blank rows and of columns with one heading leave that report as it is.
clutter() {
  notes=$(yes ,source | head -n 5000 | tr -d '\n')
  while IFS= read -r row; do
    yes ', ,' | head -n 5000
    echo "$row$notes"
  done < "$project/examples/$1" > "examples/$1"
}
mkdir examples
clutter marked.csv
clutter plans.csv
"$PROGRAM" $arguments | diff report -

# README.md's command for holds in whole steps has this in the middle of its report.
arguments=$(sed -n 's|^    tmp/main \(.* --hold-step .*\)|\1|p' "$project/README.md")
(cd "$project" && "$PROGRAM" $arguments) > report
grep -q 'Longest hold: 40s of 45s' report
sed -n '/^Holds are in steps/,/^Best/p' report > middle
diff "$project/test/step_report.txt" middle

# A long, busy corridor, with buses that are often full.
"$PROGRAM" "$project/examples/trunk.csv" --capacity 160 --headway 60s --rush 3h --max-hold 45s \
  --stations 5 --mornings 600 | diff "$project/test/trunk_report.txt" -

# The answer is the same on any number of cores.
study --mornings 200 > all_cores
STET_CORES=1 study --mornings 200 > one_core
diff all_cores one_core

# The longest rush, the most buses and the largest crowds fit in their lanes.
{
  head -n 1 "$project/examples/caracas.csv"
  for n in 1 2 3 4 5 6 7 8 9 10 11; do echo "S$n,100,60,60,100000,20"; done
  echo 'End,100,60,0,0,100'
} > largest.csv
largest() { "$PROGRAM" largest.csv --capacity 5000 --max-hold 1h --rush 12h --mornings 64 "$@"; }
largest --headway 10s --doors 0s --boarding 10ms --alighting 10ms > report
grep -q '^Every rider was delivered. Fullest bus: 5000 of 5000' report

# They fit under a plan that mixes rules at every station too, and it changes no other row.
{
  echo plan,station,rule
  n=0
  for rule in midway timetable 60% 80% headway midway headway 80% 60% timetable midway; do
    n=$((n + 1))
    echo "All,S$n,$rule"
  done
} > plans.csv
largest --headway 10s --doors 0s --boarding 10ms --alighting 10ms --plans plans.csv > with_plan
grep -q '^plan "All" .* S11 (midway)$' with_plan
rule_rows() { grep -E '^(keep|leave|no holding)' "$1" | tr -s ' '; }
rule_rows report > rows
rule_rows with_plan | diff rows -

# They fit with the shortest step and the longest, and the longest hold is whole steps.
for step in 1 600; do
  largest --headway 10s --doors 0s --boarding 10ms --alighting 10ms --plans plans.csv \
    --stations 1 --hold-step "${step}s" > report
  longest=$(sed -n 's/.* Longest hold: \([0-9]*\)s of 3600s\.$/\1/p' report)
  [ "$longest" -gt 0 ]
  [ $((longest % step)) = 0 ]
done

# Sums of riders and their times stay exact over thousands of full buses and a long day.
{
  head -n 1 "$project/examples/caracas.csv"
  for n in $(seq 17); do echo "S$n,100,2000,60,100000,0"; done
  echo 'End,100,60,0,0,100'
} > long.csv
"$PROGRAM" long.csv --capacity 5000 --max-hold 1m --rush 12h --mornings 16 --stations 1 \
  --headway 10s --doors 0s --boarding 0s --alighting 0s > report
grep -q '^no holding  *177\.5  *560\.8 ' report

# The slowest stops end in a message, and not in an overflow.
code=0
largest --headway 1h --doors 1h --boarding 1m --alighting 1m 2> error || code=$?
[ "$code" = 1 ]
grep -q 'within 24 hours' error
