#!/bin/sh
# Runs the built program, $PROGRAM, and its Python module on the invented applicants.
set -eu
samples=$(dirname "$0")/../samples
cp "$samples/limits.csv" "$samples/applicants.json" "$samples/ceiling.csv" "$samples/caps.csv" .

"$PROGRAM" limits.csv applicants.json > out
diff "$samples/report.txt" out

"$PROGRAM" limits.csv applicants.json --ceiling ceiling.csv --caps caps.csv > out
diff "$samples/limited_report.txt" out

"$PROGRAM" limits.csv applicants.json --compare > out
diff "$samples/compared_report.txt" out

code=0
"$PROGRAM" applicants.json applicants.json > out 2> err || code=$?
test "$code" = 1
test ! -s out
grep -q 'limits: the first line must be' err
