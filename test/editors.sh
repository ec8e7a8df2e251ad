#!/bin/sh
# Saves with the real Vim, which leaves its backup and undo files behind.
set -eu
. "$(dirname "$0")/helpers.sh"

if ! command -v vim > /dev/null; then
  echo "Vim isn't installed" > "$SKIP_FILE"
  exit 0
fi

edit() {
  vim -Nes -u NONE -i NONE --cmd 'set backup backupskip= undofile updatecount=1' "$@" -c wq < /dev/null
}

lesson edit
edit door.txt -c s/closed/open/
passes
test -e door.txt~
never_heard Hint

lesson move
edit report.txt -c 'set backupcopy=no'
hear "1. You saved 'report.txt'"
edit notes.txt -c 'set backupcopy=yes'
mv report.txt archive
passes
never_heard Hint

lesson replace
edit server.conf -c "set backupcopy=no backupdir=$top"
hear "1. You saved 'server.conf'"
mv update.conf server.conf
passes
never_heard Hint

lesson rename
edit New*/beach.txt -c 'set nobackup backupext=.bak'
hear "1. You saved 'New Folder/beach.txt'"
edit New*/beach.txt -c 'set backupcopy=yes backupext=.bak'
hear "2. You wrote to 'New Folder/beach.txt' in place"
edit New*/beach.txt -c 'set backupext=.bak'
hear "3. You saved 'New Folder/beach.txt'"
rm New*/beach.txt.bak
hear "4. You deleted 'New Folder/beach.txt.bak'."
mv New* holiday
passes

lesson move
edit report.txt -c 'set nobackup backupext=.bak'
hear "1. You saved 'report.txt'"
mv report.txt archive
passes
never_heard Hint

lesson move
edit notes.txt -c "set backupdir=$top" -c s/Friday/Monday/
hear "once its name is free"
rm notes.txt
check_gives 3
"$PROGRAM" restore "$home" notes.txt > /dev/null
cmp notes.txt "$top/notes.txt~"
mv report.txt archive
passes
never_heard "Move it back in"
