# Notes

## Open questions
- **Should Vim's other `.bak` names count as backups?** If `a.txt.bak` is taken and `backup` is off, Vim uses `a.txz.bak` for a moment. For now that costs a move, and may cost a copy and the original, since the ticket allows only the file's own name.
- **Does rule 13 cover what's later done with a `.bak`?** For now `mv a.bak ..` is a move, and a new file with its text is a copy even if that was typed, as with any extra file.

## Rules that must always hold
They hold for a teacher's lessons as for the built-in ones.

1. If I reach the goal within the lesson's stated limits I pass, whichever tools and order I chose. Otherwise I don't.
2. A copy never passes for a hard link, or for a move.
3. My editor's temporary files never count as mistakes.
4. When the coach missed events, it judges only what the final state shows.
5. I'm told to reset when something essential is destroyed, and not while it's still in the folder.
6. Starting or resetting a lesson never deletes or changes my files outside the practice folder.
7. Doing what a hint says never forces me to reset.
8. While a coach is watching, `check` gives its verdict and its hints.
9. A lesson file that's accepted can be built, and has a final state that passes.
10. No lesson file makes the coach change anything but the practice folder and its own records.
11. A restore never removes or overwrites anything that I have.
12. A restore that's refused changes nothing.
13. Keeping a `~` or `.bak` backup when I save never costs me a move, a copy or my original, unless the lesson names that backup's path.
14. If I worked while the coach was suspended for two seconds or more, it neither says that this work broke a limit, nor that I kept within the limits.
15. Freeing a destroyed file's name, within the limits, never takes away the restore that I was offered.

## Other rules
- A lesson is passed as soon as the folder is still with every goal met and nothing extra in it. A verdict that a watching coach gave stands until the next start or reset. `check` records nothing.
- After a broken limit, the coach only waits for a reset. After something is destroyed it goes on judging, so a student who brings the contents back can still pass.
- A file that's moved out of the practice folder, on the same disk, isn't destroyed, so long as it or a file in the folder has its contents. Only a coach that was watching can tell, and only until it's stopped.
- A backup that a save moves outside doesn't count as moved out. Nor does any version that was outside while the one inside had its contents destroyed. Either is still an original if it's moved in. No event shows a backup that's made outside as a hard link, so only the second rule covers that.
- A `start`, `reset` or `restore` that's interrupted, or gives up after 10 seconds, before a running coach has seen it does nothing.
- Before `check` reports a pass or a loss, it waits up to 10 seconds for a running coach to agree, and otherwise exits with 2. It waits as long for one that's building the folder.
- Contents aren't destroyed while any file still includes them, even an editor's backup, or while some file or folder can't be read. Of a long or binary file, only the first 256 bytes are searched.
- Contents are compared only for UTF-8 files of up to 4,096 bytes, which covers every lesson's. A copy of any other file, or of an empty one, is told as a new file.
- Editors' files are known by name (src/names.stet). A folder is never one, and nor is a name that just ends in .tmp or .bak. Moves and copies of an original count under any name, until an editor saves over it and keeps it as a backup.
- A move out or in is one move, and so is an atomic exchange. A hard link is none, even from outside.
- Making a file and putting it in an old one's place within one burst is an editor's save, whoever does it, unless the new one is a copy of some other file. Only a file with a draft's name, such as `a.vsctmp`, may have been made earlier. A backup that's put back later, or a file that's moved in from outside, is no save. A save breaks no limit, but it does break a hard link.
- A save's backup is moved, linked or copied in the same burst, with no step but the making of the draft between it and the save. It may come before a write in place too, so a pasted `cp a a.bak && echo x >> a` is no copy.
- Giving an existing file the text that a save's backup holds is no copy, even by `cp a.bak a`. Otherwise a `.bak` that's left behind is like any extra file: moving it is a move, and a new file with its text is a copy.
- A write in place counts under every name of its file, even if the contents end up the same. Writing to a name that was created in the same burst is part of making its file. `touch -m` is reported as a write, though a plain `touch` isn't.
- Events count as missed after the coach was stopped, a queue overflows, watches run out or a folder can't be read, and whenever a name or contents change with no event to explain it. That lasts until the next start or reset.
- Any change in the practice folder during a suspension counts, even to an editor's temporary file, or one that's undone. So may one within a few hundredths of a second on either side. The rest of that burst goes unseen too.
- A symbolic link that leads nowhere draws no hint if it will be right once the rest of the task is done.
- A line that the student types may end in any whitespace, or none.
- At most 20 steps are printed for one burst. All of them are judged.
- A pass on the final state alone is a pass, even if it escaped a limit. The message and the saved attempt say which kind it was.
- A broken limit ends the attempt, so it still counts if events are missed later.
- A file is still the original after an editor saves it as a new file, if the coach saw the save. `cp a x && mv x a` counts as one. A save while the coach is stopped looks like a copy, and calls for a reset.
- On a disk that keeps no times of birth, a new file may be taken for an original that was deleted while no coach held it open.
- "Never missing" lets off a save, and `mv a ../old && cp ../new a`, which looks the same, unless another file in the folder has those contents. A symbolic link that leads nowhere counts as present.
- When events can be read two ways, the coach picks one reading, and doesn't count them as missed.
- The edit lesson passes a new file that has the right line and both names.
- A file is gone once it has an editor's name, so `mv ./-f f~` passes for deleting it.

### Restoring a file
- A file can be restored if its original is gone, or its contents are. One that lives on under another name, even as an editor's backup, can't. Nor can one that a watching coach knows to be moved out with its contents.
- A restore is also refused while a folder can't be read, if the practice folder wasn't fully built, or if a file, a symbolic link or a read-only folder is in the way. It changes no mode to get through.
- No restore is offered for a `whole` path while that limit applies. A destroyed file that no goal needs may be restored, though that's never offered.
- PATH is a `file` statement's path, and not a starting hard link's. It may begin with `./`, and is offered that way if it begins with a dash.
- The restored file is the only original. Whatever is left of the earlier one counts as any other file.
- A restore is no step, move or copy, and gives back no moves. If it completes the goal, a watching coach passes the attempt.
- The practice folder is made again too, if it's missing.
- A watching coach first judges all that was typed before the restore, and waits for the folder to be still.
- A restore that's killed partway may leave a folder named FOLDER/coach-draft-NUMBER, and the earlier original may no longer count. Running it again puts the file back.
- A restore can exit with 2 although the file is put back, if the disk fails or the watching coach is killed or suspended in the middle of it. That's an error, and `check` shows how things stand.

### Lesson files
- `goal a hard-link b` and `goal a symlink b` are refused if b neither stays nor has a goal.
- An attempt whose lesson has a `separate` goal that's now refused can still be checked, resumed and reset, and is judged as that lesson says.
- Only a stated goal is a path's own. So `file a` with `goal a/b original a` is refused until the teacher adds `goal a folder`.
- An atomic exchange of a folder above a `whole` file breaks the limit only if it leaves the path missing.
- `verify` accepts `no-copies` with a `line` that another file also holds, and doesn't warn that typing it is read as a copy.
- A byte-order mark is skipped, and a statement or a comment may be indented by spaces.
- Repeating a `folder`, a `goal` or a `limit` is harmless. Repeating a `file` or a `link` is a clash.
- The control characters are U+0000 to U+001F and U+007F to U+009F.
- A lesson starts with no hint about work that simply isn't done yet.
- If FOLDER and a lesson's folder together have a longer path than Linux can watch, events count as missed.
- If a lesson has more files than the coach may hold open, one of the rest that's moved out is called destroyed until it's back.
