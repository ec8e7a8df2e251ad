#!/bin/sh
# Plays teachers' lesson files.
set -eu
. "$(dirname "$0")/helpers.sh"

# A lesson is handed over from another working folder, and outlives its file.
lesson move
mkdir "$top/desk" && cd "$top/desk"
cat > sort.lesson << 'END'
title "Sort the inbox"
task "Move the bill into papers/2026."
file "inbox/gas bill.txt" "Gas: 40\n"
file inbox/todo.txt
goal "papers/2026/gas bill.txt" original "inbox/gas bill.txt"
limit no-copies
END
"$PROGRAM" start ./sort.lesson "$home" > /dev/null
hear "Sort the inbox"
rm sort.lesson
watch_with reset
mkdir -p papers/2026 && mv inbox/gas* papers/2026
passes

printf '%s\n' 'file etc/app.conf' 'file new.conf' 'goal etc/app.conf original new.conf' \
  'limit whole etc/app.conf' | write_lesson
lesson ./own.lesson
mv etc old
hear "That broke a limit"
mv old etc && mv new.conf etc/app.conf
check_gives 3
"$PROGRAM" reset "$home" > /dev/null
mv new.conf etc/app.conf
passes

printf '%s\n' 'file a "old\n"' 'file b' 'folder d' 'goal a line new' 'goal d/b original b' \
  'limit max-moves 1' | write_lesson
for save in 'sed -i~' 'sed -i.bak' 'perl -i.bak -pe'; do
  lesson ./own.lesson
  $save s/old/new/ a
  hear "1. You saved 'a'"
  mv b d
  hear "2. You moved 'b'"
  rm -f a.bak
  passes
done

shown() {
  "$PROGRAM" show "$1" > "$top/shown.lesson"
  lesson ./shown.lesson
  sh -c "$2"
  passes
}

shown move 'mv report.txt archive'
shown rename 'mv New* holiday'
shown copy 'mkdir backup && cp thesis.txt backup'
shown tidy 'mv cache/results.csv . && rm -r cache ./-f'
shown swap 'mv cats.txt x && mv dogs.txt cats.txt && mv x dogs.txt'
shown modes 'chmod 755 greet.sh && chmod 600 diary.txt'
shown hard-link 'ln song.txt favorites'
shown symlink 'ln -s ../releases/v2.txt site/current.txt'
shown edit 'echo open > door.txt'
shown replace 'mv update.conf server.conf'

# The longest names and path, and private-use characters that a snapshot escapes.
name=$(printf '%0255d' 0)
long=$(yes "$name" | head -n 16 | paste -sd /)
odd=$(printf '\364\217\273\203\364\217\272\251')
printf '%s\n' "file $long" "goal $odd original $long" "limit no-copies" | write_lesson
lesson ./own.lesson
mv "$long" "$odd"
passes

# Nearly 64 KiB, with more files than the coach may hold open.
seq 1850 | sed 's,.*,file &\ngoal d/& original &,' | write_lesson
ulimit -n 1024
lesson ./own.lesson
check_gives 1
"$PROGRAM" reset "$home" > /dev/null
mkdir d && mv [0-9]* d
passes
