#!/bin/sh
# A few conditions mustn't take minutes, however fine the entry steps are.
set -eu

# Seconds of processor time for each run, so that other tests beside this one don't count.
ulimit -t 20

expect_strong() {
  "$PROGRAM" tune "$1" > tuned
  tr , . < tuned | awk '$1 == "Ki" && $3 >= 541.941 { found = 1 } END { exit !found }'
}

machine=$(dirname "$0")/fine.txt
expect_strong "$machine"

sed 's/ step 0,[0-9]* / step 0,000001 /' "$machine" > finest
expect_strong finest
