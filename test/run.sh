#!/bin/sh
# Tests the output and exit codes of the built program, $PROGRAM. It runs in an empty folder.
set -eu

# Runs a command, saves what it prints in the files out and err, and checks its exit code.
expect_exit() {
  expected_code=$1
  shift
  code=0
  "$@" > out 2> err || code=$?
  if [ "$code" != "$expected_code" ]; then
    echo "$*: expected exit code $expected_code, but got $code: $(cat err)"
    exit 1
  fi
}

expect_text() {
  grep -qF -- "$2" "$1" || { echo "expected '$2' in $1, but got: $(cat "$1")"; exit 1; }
}

printf 'rfc\nA\nB\nA\n' > pagos
printf 'rfc\nA\nB\nC\n' > padron
expect_exit 0 "$PROGRAM" pagos padron
expect_text out 'pagos:rfc -> padron:rfc'

if [ -c /dev/full ]; then
  expect_exit 3 sh -c '"$PROGRAM" pagos padron > /dev/full'
  expect_text err 'the report is incomplete'
fi

mkfifo pipe
expect_exit 2 "$PROGRAM" pipe
expect_text err "it can't be read twice"

expect_exit 2 "$PROGRAM" missing
expect_text err 'no such file or folder'

# A note is skipped, unless an argument names it by another of its names.
mkdir folder
cp padron folder/padron.csv
printf '"Los montos son en pesos.\n' > folder/LEEME.txt
ln folder/LEEME.txt alias.txt
expect_exit 0 "$PROGRAM" folder
expect_text err "folder/LEEME.txt: skipped, since a quote isn't closed at line 1"
expect_exit 2 "$PROGRAM" folder alias.txt
expect_text err "folder/LEEME.txt: line 1: a quote isn't closed where its cell ends"

# One long line, such as JSON in a .txt file, is read as a header with a great many empty fields.
awk 'BEGIN { for (n = 0; n < 500000; n++) printf "%d,", n }' > line
expect_exit 0 timeout 60 "$PROGRAM" line pagos padron
expect_text out 'pagos:rfc -> padron:rfc'

# As many fields have to be lined up in a table.
cp line line2
expect_exit 0 timeout 60 "$PROGRAM" line line2 pagos --table 't=*' --rename t:7=rfc
expect_text out 'Table t: 3 files, 3 rows, 500,001 fields'

# A header far down, and quotes after more spaces than a chunk or a sample holds.
awk 'BEGIN {
  for (n = 0; n < 2000000; n++) print "\"Pagos, 2024"
  for (indent = " "; length(indent) < 2000000; indent = indent indent) continue
  print "folio;" indent "\"rfc\""
  for (n = 0; n < 4; n++) print n ";" indent (n % 2 ? "\"A\"" : "\"B\"")
}' > deep
expect_exit 0 timeout 60 "$PROGRAM" deep padron --header-line deep=2000001
expect_text out 'deep:rfc -> padron:rfc'

# Numbers with more digits, and more trailing zeros, than a chunk holds.
awk 'BEGIN {
  for (zeros = "0"; length(zeros) < 2000000; zeros = zeros zeros) continue
  print "a,b"
  print "7." zeros ",7"
  print "1" zeros "." zeros ",1" zeros
  print "2." zeros "10,2"
}' > digits
expect_exit 0 timeout 60 "$PROGRAM" digits --match-numbers --min-match 60
expect_text out 'values found: 2 of 3'
expect_text out 'not found: "2"'

# A million serial numbers of 30 digits, most of which the table knows only by their bookmarks.
awk 'BEGIN { print "folio"; for (n = 0; n < 1000000; n++) printf "202400000000000000000000%06d\n", n }' > serials
head -n 1000 serials > some
for memory in 1G 4M; do
  expect_exit 0 timeout 60 "$PROGRAM" serials some --memory $memory
  expect_text out 'Weaker links, which may be chance: 1'
done

expect_exit 0 "$PROGRAM" --help
expect_text out usage
expect_text out --match-numbers
