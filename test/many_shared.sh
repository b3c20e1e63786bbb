#!/bin/sh
# More values are in three fields than narrow masks can point to, so the built program, $PROGRAM, has
# to start again with wide ones. This writes 320 MB in the current folder.
set -eu

awk 'BEGIN { print "a,b,c"; for (n = 0; n < 13000000; n++) print n "," n "," n + 5 }' > pile
"$PROGRAM" pile --memory 4G > out 2> err
rm pile
test ! -s err
test "$(grep -c '13,000,000 of 13,000,000' out)" = 2
test "$(grep -c '12,999,995 of 13,000,000' out)" = 4
grep -q 'not found: "0", "1", "2", and 2 more' out
