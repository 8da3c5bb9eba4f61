#!/bin/sh
# Tries a long history, the longest answers, and more houses than there usually are inotify instances.
set -eu

"$PROGRAM" start long --pattern a --tempo 6000 --require elm --notice 10000 --answer-time 30s
awk 'BEGIN {
  for (n = 1; n <= 20000; n++) {
    file = sprintf("long/%06d.decision", n)
    printf "{\"agreed\":{\"beat\":%d,\"change\":{\"tempo\":%d}}}\n", n, 6000 - n % 2 > file
    close(file)
  }
}'
"$PROGRAM" status long > out
test "$(grep -c agreed out)" = 20000

houses=$(seq -f 'h%g' 150)
echo 'a: on | off' > sheet
"$PROGRAM" start wide --pattern a --tempo 60 --answer-time 60s $(printf -- '--require %s ' $houses)

pids=
trap 'kill $pids; wait' EXIT
"$PROGRAM" play long --house elm --sheet sheet --until 30000 > elm.out 2> elm.log &
pids=$!
"$PROGRAM" propose long --tempo 60 --within 10000 > out
grep -qx 'change 20001 agreed: the same pattern at 60 bpm from beat 20001' out

for house in $houses; do
  "$PROGRAM" play wide --house "$house" --sheet sheet --until 300 > "$house.out" 2> "$house.log" &
  pids="$pids $!"
done
"$PROGRAM" propose wide --tempo 90 --within 10000

# All but one are released and then required again, with the longest notice.
others=$(seq -f 'h%g' 2 150)
"$PROGRAM" propose wide $(printf -- '--release %s ' $others) --within 10000 > out
"$PROGRAM" propose wide $(printf -- '--require %s ' $others) --notice 10000 --within 10000 > out
"$PROGRAM" status wide > out
grep -qx "required: $(echo $houses | sed 's/ /, /g')" out
grep -q 'require h150, notice 10,000 beats from beat' out
grep -qx 'notice: 10,000 beats' out
