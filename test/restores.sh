#!/bin/sh
# Puts back destroyed files.
set -eu
. "$(dirname "$0")/helpers.sh"

restore() { "$PROGRAM" restore "$home" "$1" > /dev/null || fail "Expected $1 to be put back"; }

refused() {
  code=0
  "$PROGRAM" restore "$home" "$1" 2>> "$log" || code=$?
  [ "$code" = 2 ] || fail "Expected restoring $1 to exit with 2, and not $code"
}

# Pastes the command that the coach offered into a shell.
paste_offer() {
  hear "once its name is free"
  bash -c "coach() { \"\$PROGRAM\" \"\$@\"; }; $(sed -n 's/.*once its name is free: //p' "$log")"
}

umask 077
lesson tidy
rm -r ./-f cache
restore cache/results.csv
[ "$(stat -c '%a %n' -- * */* | xargs)" = "755 cache 644 cache/results.csv" ] || fail "Wrong files"
mv cache/results.csv . && rmdir cache
passes
refused cache/thumbnails.db

lesson replace
rm server.conf
refused server.conf
never_heard "Or put back"

lesson move
echo oops > notes.txt
hear "once its name is free"
mv notes.txt ..
check_gives 3
restore notes.txt
mv report.txt archive
passes
never_heard "Move it back in"

# No link is followed, and the practice folder itself is made again.
lesson tidy
mkdir "$top/mine"
rm -r cache && ln -s "$top/mine" cache
refused cache/results.csv
cd "$top" && rm -r "$home/practice" && ln -s "$top/mine" "$home/practice"
refused cache/results.csv
rmdir "$top/mine" && rm "$home/practice"
restore cache/results.csv
cd "$home/practice" && mv cache/results.csv . && rmdir cache
passes

# The home isn't UTF-8, and the last name has a private-use character that a snapshot escapes.
home=$top/$(printf "Ann's \377")
for name in "Ann's notes.txt" -n '$(id) ~!*' "$(printf '\364\217\273\203')"; do
  printf 'file "%s"\ngoal done folder\n' "$name" | write_lesson
  lesson ./own.lesson
  rm -- "$name"
  paste_offer
  mkdir done
  passes
done

# The longest names and path.
long=$(yes "$(printf '%0255d' 0)" | head -n 16 | paste -sd /)
printf '%s\n' "file $long" "goal x original $long" | write_lesson
lesson ./own.lesson
rm -r 0*
restore "$long"
mv "$long" x
passes

# Nearly 64 KiB, with more files than the coach may hold open. Three of the names are Vim's.
{ seq 6600 | sed -E '/4913|5036|5159/d; s/^/file /' && echo 'goal x original 1'; } | write_lesson
ulimit -n 1024
lesson ./own.lesson
rm 1 2
restore 1
stop_coach
restore 2
mv 1 x
check_gives 0
