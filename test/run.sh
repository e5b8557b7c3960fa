#!/bin/sh
# Tests the output and exit codes of the built program, $PROGRAM. It runs in an empty folder.
set -eu

# Takes an exit code, some text and a command. Checks that the command exits with that code, and has
# that text on standard error.
expect_failure() {
  expected=$1 message=$2
  shift 2
  code=0
  "$@" 2> err || code=$?
  if [ "$code" != "$expected" ] || ! grep -qF -- "$message" err; then
    echo "$*: expected exit code $expected and \"$message\", but got $code and: $(cat err)" >&2
    exit 1
  fi
}

may_be_original='remove the file or choose another name'

printf 'group,review\nfans,Warm.\nfans,So warm.\ncritics,Dull.\ncritics,Very dull.\n' > in.csv
"$PROGRAM" in.csv > out
grep -q 'fans' out

expect_failure 2 'no such file or folder' "$PROGRAM" missing.csv

# The reviews aren't overwritten through a link, or when they come by standard input.
cp in.csv kept.csv
ln -s in.csv link.svg
for arguments in 'in.csv -o link.svg' '-o in.csv'; do
  expect_failure 2 'is the file of reviews' "$PROGRAM" $arguments < in.csv
  cmp in.csv kept.csv
done

# Nor when they come through a pipe, whether it's standard input or is named as the file.
for arguments in '-o in.csv' '-o link.svg' '/dev/stdin -o in.csv'; do
  cat in.csv | expect_failure 2 "$may_be_original" "$PROGRAM" $arguments
  cmp in.csv kept.csv
done

# Nor when the pipe converts them on the way.
gzip < in.csv > in.gz
gunzip < in.gz | expect_failure 2 "$may_be_original" "$PROGRAM" -o in.gz
gunzip < in.gz | cmp - kept.csv

# Nor when they come by a here-string that's so large that bash puts it in a temporary file.
{ cat in.csv; yes 'fans,Warm and funny.' | head -n 6000; } > may.csv
cp may.csv may.kept
expect_failure 2 "$may_be_original" bash -c '"$PROGRAM" -o may.svg --csv <<< "$(cat may.csv)"'
test ! -e may.svg
cmp may.csv may.kept

# Nor is the list of terms, by any of its names.
echo 'Warm | kind' > terms.txt
ln -s terms.txt soft.svg
ln terms.txt hard.svg
for out in terms.txt soft.svg hard.svg; do
  expect_failure 2 'is the list of terms' "$PROGRAM" in.csv --terms terms.txt -o $out
  grep -qx 'Warm | kind' $out
done

# The list may come through a pipe, and its file isn't replaced then either. A folder isn't a list.
cat terms.txt |
  expect_failure 2 "$may_be_original" "$PROGRAM" in.csv --terms /dev/stdin --table -o terms.txt
grep -qx 'Warm | kind' terms.txt
cat terms.txt | "$PROGRAM" in.csv --terms /dev/stdin --table 2> err | grep -q '^Warm '
expect_failure 2 "it's a folder" "$PROGRAM" in.csv --terms .

# An output that's a pipe isn't read, since that would wait forever.
cat in.csv | "$PROGRAM" -o /dev/stdout | cmp - out

# A standard stream is added to, even if it's redirected to a file that couldn't be replaced.
ln -s /dev/stdout stream.svg
for name in /dev/stdout /dev/fd/1 /dev/stderr stream.svg; do
  echo old > log
  "$PROGRAM" in.csv --table -o $name >> log 2>&1
  { echo old; "$PROGRAM" in.csv --table; } | cmp - log
done
"$PROGRAM" in.csv -o /dev/null

"$PROGRAM" in.csv --table -o poster.svg
"$PROGRAM" -o poster.svg < in.csv
cmp out poster.svg

# The CSV goes beside the poster, even outside the working folder.
"$PROGRAM" in.csv --table --csv > counts
mkdir here window
(cd here && "$PROGRAM" ../in.csv -o ../window/may.v2.svg --csv)
cmp out window/may.v2.svg
cmp counts window/may.v2.csv

# It doesn't overwrite the reviews or the list, through a link or when they come by standard input.
ln -s in.csv to-reviews.csv
ln -s terms.txt to-list.csv
for arguments in 'in.csv -o to-reviews.svg' '-o in.svg' '--terms terms.txt -o to-list.svg'; do
  expect_failure 2 'beside --out is the' "$PROGRAM" $arguments --csv < in.csv
  test ! -e "${arguments##* }"
  cmp in.csv kept.csv
  grep -qx 'Warm | kind' terms.txt
done

# Nor the poster, through a link that leads nowhere at first.
ln -s a.svg a.csv
ln -s b.csv b.svg
for name in a.svg b.svg a.svg b.svg; do
  expect_failure 3 'is the poster itself' "$PROGRAM" in.csv -o $name --csv
  cmp out $name
done

"$PROGRAM" --help | grep -q usage
