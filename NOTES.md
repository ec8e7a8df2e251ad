# Notes

## Rules that must always hold
They hold for a teacher's lessons as for the built-in ones.

1. If I reach the goal within the lesson's stated limits I pass, whichever tools and order I chose. Otherwise I don't.
2. A copy never passes for a hard link, or for a move.
3. My editor's temporary files never count as mistakes. Keeping a `~` or `.bak` backup when I save never costs me a move, a copy or my original, unless the lesson names that backup's path.
4. When the coach missed events, it judges only what the final state shows. So if I worked while it was suspended for two seconds or more, it neither says that this work broke a limit, nor that I kept within the limits.
5. I'm told to reset when something essential is destroyed, and not while it's still in the folder.
6. Doing what a hint says never forces me to reset.
7. While a coach is watching, `check` gives its verdict and its hints.
8. A lesson file that's accepted can be built, and has a final state that passes.
9. No start, reset or lesson file makes the coach delete or change anything but the practice folder and its own records.
10. A restore never removes or overwrites anything that I have, and one that's refused changes nothing.
11. Freeing a destroyed file's name, within the limits, never takes away the restore that I was offered.

## Other rules
These are the ones that neither SPEC.md nor README.md gives.

### Verdicts
- A lesson is passed as soon as the folder is still with every goal met and nothing extra in it.
- A pass or a broken limit that a watching coach found stands until the next start or reset, even if events are missed later. `check` records nothing.
- After a broken limit, the coach only waits for a reset. After something is destroyed it goes on judging, so a student who brings the contents back can still pass.
- A pass on the final state alone is a pass, even if it escaped a limit. The message and the saved attempt say which kind it was.

### Steps and limits
- A move out or in is one move, and so is an atomic exchange. A hard link is none, even from outside.
- A write in place counts under every name of its file, even if the contents end up the same. Writing to a name that was created in the same burst is part of making its file. `touch -m` is reported as a write, though a plain `touch` isn't.
- Contents are compared only for UTF-8 files of up to 4,096 bytes, which covers every lesson's. A copy of any other file, or of an empty one, is told as a new file.
- For `whole`, a symbolic link that leads nowhere counts as present. An atomic exchange of a folder above the file breaks that limit only if it leaves the path missing.
- When events can be read two ways, the coach picks one reading, and doesn't count them as missed. An atomic exchange may be read as two moves if one file is outside the folder, or one of the names is replaced at once.
- At most 20 steps are printed for one burst. All of them are judged.

### Editors and saves
- Editors' temporary files are known by name (src/names.stet). A folder is never one, and nor is a name that just ends in .tmp or .bak. A file is gone once it has such a name, so `mv ./-f f~` passes for deleting it. Moves and copies of an original still count under any name, until it's saved over.
- **A save** makes a file and puts it in an old one's place within one burst, whoever does it, so `cp a x && mv x a` and `mv a ../old && cp ../new a` are saves. Only a file with a draft's name, such as `a.vsctmp`, may have been made earlier. It's no save if the new file is a copy of another in the folder, a backup that's put back later, or moved in from outside. A save is one step and breaks no limit, but it does break a hard link. The new file is still the original if the coach saw the save, and otherwise looks like a copy.
- **A save's backup** is moved, linked or copied in the same burst, with no step but the making of the draft between it and the save. It may come before a write in place too, so a pasted `cp a a.bak && echo x >> a` is no copy. It's outside the practice folder, has an editor's temporary name, or has the file's own name plus `.bak` where the lesson doesn't name that path. Under any other name it's the student's own move or copy. That includes `a.orig`, and the `a.txz.bak` that Vim picks if `a.txt.bak` is taken and `backup` is off.
- **A `.bak` that's left behind** is an extra file like any other, so moving it is a move, and a new file with its text is a copy. The one exception is that giving an existing file its text is no copy, even by `cp a.bak a`.

### Missed events
- Events count as missed after the coach was stopped, a queue overflows, watches run out, a path is longer than Linux can watch or a folder can't be read, and whenever a name or contents change with no event to explain it. The coach says so, and that lasts until the next start or reset.
- Any change in the practice folder during a suspension counts as work, even to an editor's temporary file, or one that's undone. So may one within a few hundredths of a second on either side. The rest of that burst goes unseen too. A suspension in which nothing changed costs nothing.
- Commands in a suspension of under two seconds are read as one burst. One of nearly two seconds, or one while the coach is busy with a large folder, may be taken for a longer one.

### Destroyed files
- Contents aren't destroyed while any file still includes them, even an editor's backup, or while some file or folder can't be read. Of a long or binary file, only the first 256 bytes are searched.
- A file that's moved out of the practice folder, on the same disk, isn't destroyed, so long as it or a file in the folder has its contents. Only a coach that was watching can tell, and only until it's stopped. If a lesson has more files than the coach may hold open, one of the rest that's moved out is called destroyed until it's back.
- A backup that a save moves outside doesn't count as moved out. Nor does any version that was outside while the one inside had its contents destroyed. Either is still an original if it's moved in. No event shows a backup that's made outside as a hard link, so only the second rule covers that.
- On a disk that keeps no times of birth, a new file may be taken for an original that was deleted while no coach held it open.

### Restores
- A file can be restored if its original is gone, or its contents are. One that lives on under another name, even as an editor's backup, can't. Nor can one that a watching coach knows to be moved out with its contents.
- A restore is also refused while a folder can't be read, or if the practice folder wasn't fully built. A file, a symbolic link or a read-only folder above the path is in its way, and it changes no mode to get through.
- No restore is offered for a `whole` path while that limit applies. A destroyed file that no goal needs may be restored, though that's never offered.
- PATH is a `file` statement's path, and not a starting hard link's. It may begin with `./`, and is offered that way if it begins with a dash.
- Missing folders above the file, even the practice folder, are made with mode 755. Its starting hard links aren't made again.
- Whatever is left of the earlier original counts as any other file.
- A watching coach first judges all that was typed before the restore, and waits for the folder to be still. If the restore completes the goal, that coach passes the attempt.
- A restore that's killed partway may leave a folder named FOLDER/coach-draft-NUMBER, and the earlier original may no longer count. Running it again puts the file back.
- A restore can exit with 2 although the file is put back, if the disk fails or the watching coach is killed or suspended in the middle of it. That's an error, and `check` shows how things stand.

### Hints
- A lesson starts with no hint about work that simply isn't done yet.
- A symbolic link that leads nowhere draws no hint if it will be right once the rest of the task is done.

### Waiting for a running coach
- A `start`, `reset` or `restore` that's interrupted, or gives up after 10 seconds, before a running coach has seen it does nothing.
- Before `check` reports a pass or a loss, it waits up to 10 seconds for a running coach to agree, and otherwise exits with 2. It waits as long for one that's building the folder.

### Lesson files
- Only a stated goal is a path's own. So `file a` with `goal a/b original a` is refused until the teacher adds `goal a folder`.
- Repeating a `folder`, a `goal` or a `limit` is harmless. Repeating a `file` or a `link` is a clash.
- A byte-order mark is skipped, and a statement or a comment may be indented by spaces.
- The control characters are U+0000 to U+001F and U+007F to U+009F.
- Only `verify` and `start` check a `separate` goal's second path. An attempt whose saved lesson fails that check is judged as the lesson says.
