#!/bin/sh
# Missed events, odd files and a crowded folder.
set -eu
. "$(dirname "$0")/helpers.sh"

# Overflows the kernel's queue while the coach is suspended.
lesson replace
kill -STOP "$coach"
cp update.conf server.conf
yes 'a b' | head -n "$(cat /proc/sys/fs/inotify/max_queued_events)" | xargs touch
rm a b update.conf
kill -CONT "$coach"
passes "Passed, on the final state alone."

# With the coach stopped, the second copy may well get the original's inode number.
lesson move
sleep 0.1
stop_coach
cp report.txt spare && rm report.txt && cp spare archive/report.txt && rm spare
if [ "$(stat -c %W notes.txt)" != 0 ]; then check_gives 3; fi

# A check waits for a coach that's behind, and learns of a deletion that no event reports.
lesson move
kill -STOP "$coach"
mv report.txt "$top"
(sleep 3 && kill -CONT "$coach") &
check_gives 1
rm "$top/report.txt"
hear "A reset is needed"
check_gives 3

# inotify doesn't report a write through a name that's outside the folder.
lesson edit
ln door.txt "$top/outside"
echo open > "$top/outside"
passes "Passed, on the final state alone."

lesson move
mkfifo pipe
ln -s loop loop
ln -s / root
truncate -s 100G huge
touch "$(printf 'bad\377\033[2J')"
hear "and 4 more aren't part of the goal"
never_heard "$(printf '\033')"
cd "$top" && rm -r "$home/practice"
hear "A reset is needed"
"$PROGRAM" reset "$home" > /dev/null
mv "$home/practice/report.txt" "$home/practice/archive"
passes

lesson move
mkdir crowd
seq 100001 120000 | (cd crowd && xargs touch)
hear "and 20000 more aren't part of the goal"
watch_with resume
rm -r crowd && mv report.txt archive
passes "Passed, on the final state alone."

# A runaway loop can nest folders far beyond the longest path that the system takes.
lesson move
mkdir -p "$(yes dd | head -n 2500 | tr '\n' /)"
hear "and 2499 more aren't part of the goal"
"$PROGRAM" reset "$home" > /dev/null
mv report.txt archive
passes

lesson move
cd "$top" && rm -r "$home"
hear "it was moved or removed"
