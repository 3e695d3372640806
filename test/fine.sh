#!/bin/sh
# A few conditions mustn't take minutes, however fine the entry steps are.
set -eu

# Seconds of processor time for each run, so that other tests beside this one don't count.
ulimit -t 20

expect_strong() {
  "$PROGRAM" tune "$1" > tuned
  tr , . < tuned | awk '$1 == "Ki" && $3 >= 541.941 { found = 1 } END { exit !found }'
}

machine=$(dirname "$0")/fine.txt
expect_strong "$machine"

sed 's/ step 0,[0-9]* / step 0,000001 /' "$machine" > finest
expect_strong finest

# Behind so slow a filter the derivative hardly matters, so a long ridge of settings nearly ties.
"$PROGRAM" tune - > tuned <<END
[controller]
form = ideal
Kp = 0 to 9999 step 0,008
Tn = 75 to 150 step 0,00004 s
Tv = 0 to 5000000 step 0,3 s
filter = ratio 0,05
[requirements]
peak sensitivity = 1,6
noise gain = 1000
swing back = 0
[disturbance]
load step = 5
tolerance = 1
[condition A]
gain = 0,0006
lags = 4454 s, 2955 s, 1070 s
dead time = 17 s
END
