#!/bin/sh
# A dense part of a network mustn't take many times as long as the whole of an ordinary one. This
# compares processor time, so it doesn't depend on how fast or busy the machine is.
set -eu

# Prints 900 services in teams of 12. Then the first $1 stay together, with $2 more calls each among
# themselves, and the last $3 call every service while the $3 before them are called by every one.
network() {
  awk -v group="$1" -v calls="$2" -v hubs="$3" '
    function below(n) { seed = (seed * 75 + 74) % 65537; return seed % n }
    function call(a, b) { print "service-" a " -> service-" b }
    BEGIN {
      for (i = 0; i < 900; i++) {
        print "services: service-" i
        for (k = 0; k < 2; k++) call(i, i - i % 12 + below(12))
        if (i % 4 == 0) call(i, below(900))
        if (i < group) print "together: service-0, service-" i
        if (i < group) for (k = 0; k < calls; k++) call(i, below(group))
        for (k = 0; k < hubs; k++) { call(899 - k, i); call(i, 899 - hubs - k) }
      }
    }'
}

network 0 0 0 > ordinary
"$PROGRAM" ordinary -o out > /dev/null
times > used
seconds=$(awk -F '[ms ]' 'NR == 2 { print int(60 * $1 + $2) + 1 }' used)

# Expects an atlas within so many times the ordinary network's time.
expect_within() {
  limit=$(($1 * seconds))
  shift
  (ulimit -t "$limit" && exec "$PROGRAM" - -o out "$@") > /dev/null ||
    { echo "no atlas within $limit s of processor time: exit code $?"; exit 1; }
}

network 0 0 3 | expect_within 6
network 0 0 3 | expect_within 6 --paper a3
network 22 7 1 | expect_within 12
