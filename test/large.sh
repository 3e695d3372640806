#!/bin/sh
# Tunes for 2,000 conditions, on dials with as many steps as a file can give them. Then it does so
# again with limits on the response to a load step, and a cautious start.
set -eu

cat > machine <<END
[controller]
form = ideal
Kp = 0 to 1000000000 step 0,000001
Tn = 0 to 1000000000 step 0,000001 s
Tv = 0 to 1000000000 step 0,000001 s
filter = ratio 10
[requirements]
gain margin = 2
phase margin = 45
peak sensitivity = 1,6
noise gain = 50
END

n=0
while [ "$n" -lt 2000 ]; do
  echo "[condition product $n]"
  echo "gain = $((1 + n % 3))"
  echo "lags = $((100 + n * 37 % 500)) s, $((10 + n * 7 % 50)) s, 5 s"
  echo "dead time = $((10 + n % 31)) s"
  n=$((n + 1))
done >> machine

"$PROGRAM" tune machine > tuned
[ "$(grep -c '^product [0-9]* *stable' tuned)" = 2000 ]
grep -q '^Limiting condition: product' tuned

"$PROGRAM" check machine $(awk '$2 == "=" { print $3 }' tuned) > checked
[ "$(tail -n +2 tuned)" = "$(tail -n +2 checked)" ]

awk '$0 == "[requirements]" {
  print "[disturbance]\nload step = 5\ntolerance = 0,5\n" $0
  print "peak deviation = 20\nswing back = 5\nrecovery time = 1 h"
  next
} { print }' machine > limited

"$PROGRAM" tune limited --cautious 50 > tuned
[ "$(grep -c '^product [0-9]* *5 % .* [0-5] % ' tuned)" = 2000 ]
grep -q 'more integral action, it fails on swing back' tuned
grep -q '^Recommended for a cautious start, at 50 %' tuned
