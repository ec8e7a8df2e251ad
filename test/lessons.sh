#!/bin/sh
# Plays each lesson as a student might, mistakes included.
set -eu
. "$(dirname "$0")/helpers.sh"

lesson move
cp report.txt archive
hear "is only a copy"
rm report.txt
hear "a copy and a deletion, not a move"
hear "A reset is needed"
check_gives 3
"$PROGRAM" reset "$home" > /dev/null
mv report.txt "$top"
hear "Move it back in"
check_gives 1
mv "$top/report.txt" archive
passes

lesson rename
cp -r 'New Folder' holiday
hear "That broke a limit: Don't copy any file."
lesson rename
mkdir holiday && mv 'New Folder'/* 'New Folder/.route' holiday && rmdir 'New Folder'
passes
lesson rename
mv 'New Folder' holiday
passes

lesson copy
mkdir backup && ln thesis.txt backup
hear "so an edit would change both"
rm backup/thesis.txt && cp thesis.txt backup
passes

lesson tidy
mv cache/results.csv . && rm -r cache ./-f
passes

lesson swap
mv cats.txt spare && mv dogs.txt cats.txt && mv spare dogs.txt
hear "3. You moved 'spare' to 'dogs.txt'."
passes

lesson modes
for mode in 4755 2755 1644 7654; do
  chmod "$mode" greet.sh
  hear "is $(ls -l greet.sh | cut -c2-10) ($mode)"
done
chmod 777 greet.sh
hear "should be rwxr-xr-x (755)"
chmod go-w greet.sh && chmod go= diary.txt
passes

lesson hard-link
cp -a song.txt favorites
hear "are separate files"
check_gives 1
ln -f song.txt favorites
passes

lesson symlink
ln -s releases/v2.txt site/current.txt
hear "leads nowhere"
ln -sf "$PWD/releases/v2.txt" site/current.txt
hear "is absolute"
ln -sf ../releases/v2.txt site/current.txt
passes

lesson edit
sed -i s/closed/open/ door.txt
hear "1. You saved 'door.txt' as a new file"
hear "are separate files"
ln -f door.txt window.txt
passes

lesson replace
cp update.conf server.conf && rm update.conf
check_gives 3
hear "That broke a limit"
lesson replace
mv update.conf server.conf
passes
check_gives 0

# A write in place counts through any of the file's names, and whether or not it changes anything.
lesson replace
ln server.conf x
hear "a hard link to 'server.conf'"
cat update.conf > x && rm x update.conf
hear "That broke a limit"
lesson replace
ln server.conf x~ && cat update.conf > x~ && rm update.conf
hear "That broke a limit"
lesson replace
cp server.conf b && cp b server.conf && rm b && mv update.conf server.conf
hear "That broke a limit"

# A backup that's put back later is a copy, and not an editor's save.
lesson move
cp report.txt report.txt~ && chmod 600 notes.txt
hear "changed the mode"
mv report.txt~ report.txt && mv report.txt archive
hear "The original 'report.txt' is destroyed"
