#!/bin/sh
# Runs the built program, $PROGRAM, on the sample site and on a crowded one.
set -e

sample=$(dirname "$0")/../examples/farmstead.csv

# The sample was made from five buildings and a scatter of stray holes.
"$PROGRAM" "$sample" --distinct --max-gap 250 --plan plan.svg > report
grep '^#' report | cut -d, -f1,2 > found
diff - found <<END
#1  31 posts, 13.74 m by 5.62 m
#6  24 posts, 10.48 m by 6.21 m
#17  20 posts, 8.69 m by 4.66 m
#26  19 posts, 6.41 m by 4.26 m
#73  16 posts, 4.17 m by 3.74 m
END
grep -qx '    #1 and #6 overlap and compete for 261' report
grep -qx '    #6 with #26, #73' report
test "$(grep -c '<polygon' plan.svg)" = 10

# Its ids are short enough to stay at their corners.
test "$(grep -c "font-size=.10[^0-9].*>[0-9][0-9][0-9]<" plan.svg)" = 20

# Its phases end the report, and nothing else changes.
"$PROGRAM" "$sample" --distinct --max-gap 250 --phases --plan phased.svg > phased
cat report - <<END | diff - phased

Phases of buildings that could have stood at one time
    Phase 1 (Saxon): #1, #17
    Phase 2 (Roman): #6, #26, #73
END
cmp plan.svg phased.svg

# With all of its 3,940 candidates listed, each is in one phase.
"$PROGRAM" "$sample" --top 4000 --phases | grep '^    Phase ' | grep -o '#[0-9]*' | tr -d '#' |
  sort -n > placed
seq 3940 | cmp - placed

# The plan spares a survey that's redirected in, and may go down a pipe.
cp "$sample" site.csv
status=0
"$PROGRAM" - --plan site.csv < site.csv 2> refusal || status=$?
test "$status" = 2
cmp "$sample" site.csv
test "$("$PROGRAM" "$sample" --top 1 --plan /dev/stdout | grep -c '<polygon')" = 2

# It spares a file behind a link, and adds to a standard stream whatever that already has.
ln -s site.csv link.svg
status=0
"$PROGRAM" "$sample" --plan link.svg 2> refusal || status=$?
test "$status" = 2
cmp "$sample" site.csv
echo earlier | tee log > errors
"$PROGRAM" "$sample" --distinct --max-gap 250 --plan /dev/stdout >> log
echo earlier | cat - plan.svg report | cmp - log
"$PROGRAM" "$sample" --distinct --max-gap 250 --plan /dev/stderr 2>> errors | cmp - report
echo earlier | cat - plan.svg | cmp - errors

# On a national grid, the report and the plan are the same.
awk -F, 'NR == 1 { print; next }
  { printf "%s,%.0f,%.0f,%s\n", $1, $2 + 3250000007, $3 - 590000013, $4 }' "$sample" |
  "$PROGRAM" - --distinct --max-gap 250 --plan shifted.svg > shifted
cmp report shifted
cmp plan.svg shifted.svg

# Without a corner hole, the sample's first building is still found, and so are the other four.
grep -v '^193,' "$sample" |
  "$PROGRAM" - --lost-corners --distinct --max-gap 250 --plan plan.svg > report
grep -q '^#1  30 posts, .* lost corner at (10579, 21264)$' report
test "$(grep '^#' report | cut -d' ' -f3 | tr '\n' ' ')" = '30 24 20 19 16 '
test "$(grep -c '>lost<' plan.svg)" = 1

# A hall of 10 m by 5 m, with a post every meter, stands out from 870 strays in a field of 50 m.
awk 'function draw() { seed = seed * 16807 % 2147483647; return seed % 5000 }
  BEGIN {
    seed = 1
    print "id,x,y"
    for (i = 0; i < 870; i++) { x = draw(); y = draw(); print "stray" i "," x "," y }
    for (u = 0; u <= 10; u++) for (v = 0; v <= 5; v++) if (u % 10 == 0 || v % 5 == 0)
      print "hall" u "." v "," 2000 + 80 * u - 60 * v "," 2000 + 60 * u + 80 * v
  }' > crowded.csv
"$PROGRAM" crowded.csv --top 1 > report
grep -q 'among 900 holes' report
grep -q 'hall0.0 to hall10.0 (1000 cm)' report
grep -q 'hall10.5 to hall0.5 (1000 cm)' report

# And it does once it has lost a corner.
grep -v '^hall0.0,' crowded.csv | "$PROGRAM" - --lost-corners --top 1 > report
grep -q 'lost corner at (2000, 2000)$' report
grep -q 'hall10.5 to hall0.5 (1000 cm)' report
