#!/bin/sh
# Tests the output and exit codes of the built program, $PROGRAM. It runs in an empty folder.
set -eu

printf 'call_number\n641.52 COX\n641.49 FOX\n600 ABE\n' > catalog.csv
printf 'aisle,bay,first_book\n1,A,600 ABE\n2,A,641.52 COX\n' > bays.csv
printf 'from,to,subject\n641,,Food\n' > subjects.csv

"$PROGRAM" catalog.csv bays.csv subjects.csv --out signs > printed
grep -qF '600 – 641.4' printed
grep -qF '600 – 641.4' signs/signs.html

code=0
"$PROGRAM" bays.csv bays.csv subjects.csv --out signs 2> errors || code=$?
test "$code" = 1
grep -qF 'bays.csv:1: no column is headed call_number' errors
