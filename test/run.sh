#!/bin/sh
# Tests the output and exit codes of the built program, $PROGRAM. It runs in an empty folder.
set -eu

printf 'group,review\nfans,Warm.\nfans,So warm.\ncritics,Dull.\ncritics,Very dull.\n' > in.csv
"$PROGRAM" in.csv > out
grep -q 'fans' out

code=0
"$PROGRAM" missing.csv 2> err || code=$?
test "$code" = 2
grep -q 'no such file or folder' err

# The reviews aren't overwritten through a link, or when they come by standard input.
cp in.csv kept.csv
ln -s in.csv link.svg
for arguments in 'in.csv -o link.svg' '-o in.csv'; do
  code=0
  "$PROGRAM" $arguments < in.csv 2> err || code=$?
  test "$code" = 2
  grep -q 'is the file of reviews' err
  cmp in.csv kept.csv
done

# Nor when they come through a pipe, whether it's standard input or is named as the file.
for arguments in '-o in.csv' '-o link.svg' '/dev/stdin -o in.csv'; do
  code=0
  cat in.csv | "$PROGRAM" $arguments 2> err || code=$?
  test "$code" = 2
  grep -q 'may be the file that was piped in' err
  cmp in.csv kept.csv
done

# Nor when the pipe converts them on the way.
gzip < in.csv > in.gz
code=0
gunzip < in.gz | "$PROGRAM" -o in.gz 2> err || code=$?
test "$code" = 2
gunzip < in.gz | cmp - kept.csv

# Nor is the list of terms, by any of its names.
echo 'Warm | kind' > terms.txt
ln -s terms.txt soft.svg
ln terms.txt hard.svg
for out in terms.txt soft.svg hard.svg; do
  code=0
  "$PROGRAM" in.csv --terms terms.txt -o $out 2> err || code=$?
  test "$code" = 2
  grep -q 'is the list of terms' err
  grep -qx 'Warm | kind' $out
done

# The list may come through a pipe, but a folder isn't one.
cat terms.txt | "$PROGRAM" in.csv --terms /dev/stdin --table 2> err | grep -q '^Warm '
code=0
"$PROGRAM" in.csv --terms . 2> err || code=$?
test "$code" = 2

# An output that's a pipe isn't read, since that would wait forever.
cat in.csv | "$PROGRAM" -o /dev/stdout | cmp - out

echo old > poster.svg
"$PROGRAM" -o poster.svg < in.csv
cmp out poster.svg

"$PROGRAM" --help | grep -q usage
