#!/bin/sh
# Runs 900 services through the built program, and counts what's on the sheets.
set -eu

awk -f "$(dirname "$0")/teams.awk" > in

count() { kind=$1; shift; cat "$@" | grep -c "class=\"$kind\""; }

"$PROGRAM" in -o first > summary
cut_calls=$(sed 's/.*with \([0-9]*\) of.*/\1/' summary)
test "$(count home first/page-*.svg)" = 900
test "$(count tab first/page-*.svg)" = $((2 * cut_calls))
test "$(count leader first/index-*.svg)" = 900
test "$(count badge first/overview-*.svg)" = "$(ls first/page-*.svg | wc -l | tr -d ' ')"

# Cutting between the 75 teams would cut about 225 calls.
test "$cut_calls" -le 250

# The same input gives the same atlas.
"$PROGRAM" in -o second > /dev/null
diff -r first second

# One long name with a call costs only a few sheets of any kind.
long=arn:aws:lambda:eu-west-1:123456789012:function:settlement-reconciliation-worker-blue-v2x
{ cat in; echo "services: $long"; echo "$long -> service-500"; } | "$PROGRAM" - -o long > /dev/null
test "$(ls long | wc -l)" -le $(($(ls first | wc -l) + 4))

# A group that can't fit is refused, and nothing is saved.
awk 'BEGIN { for (i = 1; i < 200; i++) print "together: service-0, service-" i }' >> in
code=0
"$PROGRAM" in -o third 2> err || code=$?
test "$code" = 1
grep -q 'the 200 services that stay together' err
test ! -e third

# Nor is an earlier atlas touched.
code=0
"$PROGRAM" in -o first 2> err || code=$?
test "$code" = 1
diff -r first second
