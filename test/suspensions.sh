#!/bin/sh
# Suspends the coach, as Ctrl-Z does.
set -eu
. "$(dirname "$0")/helpers.sh"

while_suspended() {
  kill -STOP "$coach"
  sleep 2
  sh -c "$1"
  kill -CONT "$coach"
}

lesson swap
while_suspended 'mkdir t && mv cats.txt t/1 && mv t/1 t/2 && mv t/2 t/3 &&
  mv dogs.txt cats.txt && mv t/3 dogs.txt && rmdir t'
passes "Passed, on the final state alone."

lesson swap
while_suspended true
check_gives 1
mv cats.txt t && mv dogs.txt cats.txt && mv t dogs.txt
passes

lesson rename
while_suspended 'mkdir holiday && mv N*/beach.txt N*/.route holiday && rmdir N* &&
  sed -i~ "" holiday/beach.txt && rm holiday/beach.txt~'
hear "once its name is free"
"$PROGRAM" restore "$home" 'New Folder/beach.txt' > /dev/null
mv N*/beach.txt holiday && rmdir N*
passes "Passed, on the final state alone."
never_heard copied
