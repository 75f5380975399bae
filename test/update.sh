#!/bin/sh
# Updates an atlas of 900 services with the built program, in a copy of its folder.
set -eu

awk -f "$(dirname "$0")/teams.awk" > in

"$PROGRAM" in -o first > /dev/null
times > used
seconds=$(awk -F '[ms ]' 'NR == 2 { print int(60 * $1 + $2) }' used)
cp -R first atlas

# An update gets no more processor time than the fresh atlas took.
update() { (ulimit -t "$((seconds > 0 ? seconds : 1))" && exec "$PROGRAM" - -o atlas --update); }

sort -r in | update > report
grep -qx 'pages to reprint: none' report
diff -r first atlas

printf 'services: gift-wrap\ngift-wrap -> service-500, service-1\n' >> in
update < in > report
grep -qx 'services moved: none' report
listed=$(sed -n 's/^pages to reprint: //p' report | tr -d ,)
test "$(echo $listed | wc -w)" -le 3

# Swapping in the sheets that reprint.html prints gives the new atlas.
for sheet in $(sed -n "s|^<img src='./\([^']*\)'.*|\1|p" atlas/reprint.html); do
  cp "atlas/$sheet" first
done

for sheet in atlas/*.svg; do cmp "$sheet" "first/${sheet#atlas/}"; done
test "$(grep -c "src='./page-" atlas/reprint.html)" -eq "$(echo $listed | wc -w)"

# Every service gets a contact of its own. No map page changes, and each is under the right name.
awk 'BEGIN { for (i = 0; i < 900; i++) print "contact: service-" i " -> Desk " i ", ext. 4411" }' >> in
update < in > report 2> note
grep -qx 'pages to reprint: none' report
grep -q 'print reprint.html' note
for sheet in atlas/page-*.svg; do cmp "$sheet" "first/${sheet#atlas/}"; done
found=$(cat atlas/index-*.svg | awk -F '[<>]' '
  /class="plain"/ { name = $3 }
  /class="contact"/ { print ($3 == "Desk " substr(name, 9) ", ext. 4411" ? "right" : "wrong") }')
test "$(echo "$found" | sort | uniq -c | tr -d ' ')" = 900right

# A monitor that calls a third of the services reaches nearly every page, and still moves nothing.
awk 'BEGIN { print "services: monitor"; for (i = 0; i < 900; i += 3) print "monitor -> service-" i }' >> in
"$PROGRAM" in -o atlas --update > report
grep -qx 'services moved: none' report
test "$(cat atlas/page-*.svg | grep -c 'class="home"')" = 902
