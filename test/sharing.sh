#!/bin/sh
# Sends the built program's plan and report to one place, which only real streams can show.
set -e

printf 'id,x,y\na,0,0\nb,400,0\nc,400,300\nd,0,300\n' > site.csv

status=0
"$PROGRAM" site.csv --plan out > out 2> message || status=$?
test "$status" = 3
grep -q "can't share a file" message
test ! -s out

# However the plan's file is named, a run that succeeds leaves the whole report and the whole plan.
# One that's refused says why, and leaves the file as it was.
"$PROGRAM" site.csv --plan plan.svg > report
ln -s . here
ln -s out link
ln -s /dev/stdout stream
for earlier in /dev/null plan.svg; do
  for name in out ./out "$PWD/out" here/out twin link stream /dev/stdout /dev/fd/1 other; do
    cat "$earlier" > out
    ln -f out twin
    status=0
    "$PROGRAM" site.csv --plan "$name" >> out 2> message || status=$?
    echo "--plan $name exits with $status"
    case $name in
      other) test "$status" = 0; cat "$earlier" report | cmp - out; cmp plan.svg other ;;
      link | stream | /dev/*) test "$status" = 0; cat "$earlier" plan.svg report | cmp - out ;;
      *) test "$status" = 3; grep -q "can't share a file" message; cmp "$earlier" out ;;
    esac
  done
done

"$PROGRAM" site.csv --plan /dev/stdout > out
cat plan.svg report | cmp - out
"$PROGRAM" site.csv --plan /dev/stdout | cmp - out
"$PROGRAM" site.csv --plan /dev/null > /dev/null

# A warning in that file doesn't change the answer, but a survey there is still the greater harm.
status=0
printf 'id,x,y,depth\n' | "$PROGRAM" - --plan out > out 2>&1 || status=$?
test "$status" = 3
cp site.csv out
status=0
"$PROGRAM" site.csv --plan out >> out 2> message || status=$?
test "$status" = 2
cmp site.csv out
