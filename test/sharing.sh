#!/bin/sh
# Sends the built program's plan and report to one place, which only real streams can show.
set -e

printf 'id,x,y\na,0,0\nb,400,0\nc,400,300\nd,0,300\n' > site.csv

status=0
"$PROGRAM" site.csv --plan out > out 2> message || status=$?
test "$status" = 3
grep -q "can't share a file" message
test ! -s out
