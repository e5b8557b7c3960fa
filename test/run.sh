#!/bin/sh
# Tests the output and exit codes of the built program, $PROGRAM. It runs in an empty folder.
set -eu

printf 'group,review\nfans,Warm.\nfans,So warm.\ncritics,Dull.\ncritics,Very dull.\n' > in.csv
"$PROGRAM" in.csv > out
grep -q 'fans' out

code=0
"$PROGRAM" missing.csv 2> err || code=$?
test "$code" = 2
grep -q 'no such file or folder' err

"$PROGRAM" --help | grep -q usage
