# Notes

## Open questions
- **Should a pass on the final state alone earn the same credit?** The spec says to judge only the final state when events were missed, so a student who stops the coach escapes a limit such as "make no copies". For now that's a pass, and both the message and the saved attempt say which kind it was.
- **Does a broken limit still count if events are missed later?** For now it does. The coach gives that verdict while it has seen everything, and the verdict ends the attempt.
- **Is a file still "the original" after an editor saves it as a new file?** For now it is, if the coach saw the save. Otherwise `:wq` in Vim would force a reset. The price is that `cp a x && mv x a` counts as a save too, since its events are those of `sed -i`. A save while the coach is stopped leaves what looks like a copy, and calls for a reset.
- **Should "never missing" be stricter?** For now a save is let off although the name is briefly gone. So is `mv server.conf ../old && cp ../new server.conf`, which looks the same, unless another file in the folder has those contents. A symbolic link that leads nowhere counts as present. The alternative fails anyone who saves the file in Vim.
- **Who gets the benefit of the doubt when events can be read two ways?** For now the coach picks one reading, which can wrongly pass or fail a paste or an atomic exchange (README.md, "How it works"), and fails `touch -m` as a write. Counting such events as missed would fail fewer students, but would pass the very mistakes that look the same.
- **Should the edit lesson refuse a file that was replaced?** Its title says "without replacing it", but its task doesn't. For now a new file with the right line and both names passes.
- **Is a file gone once it has an editor's name?** For now it is, so `mv ./-f f~` passes for deleting it. A snapshot can't tell that from a backup.

## Rules that must always hold
1. If I reach the goal within the lesson's stated limits I pass, whichever tools and order I chose. Otherwise I don't.
2. A copy never passes for a hard link, or for a move.
3. My editor's temporary files never count as mistakes.
4. When the coach missed events, it judges only what the final state shows.
5. I'm told to reset when something essential is destroyed, and not while it's still in the folder.
6. Starting or resetting a lesson never deletes or changes my files outside the practice folder.
7. Doing what a hint says never forces me to reset.
8. While a coach is watching, `check` gives its verdict and its hints.

## Other rules
- A lesson is passed as soon as the folder is still with every goal met and nothing extra in it. A verdict that a watching coach gave stands until the next start or reset. `check` records nothing.
- After a broken limit, the coach only waits for a reset. After something is destroyed it goes on judging, so a student who restores the contents can still pass.
- A file that's moved out of the practice folder, on the same disk, isn't destroyed. Only a coach that was watching can tell, and only until it's stopped.
- A `start` or `reset` that's interrupted, or gives up after 10 seconds, before a running coach has seen it does nothing.
- Before `check` reports a pass or a loss, it waits up to 10 seconds for a running coach to agree, and otherwise exits with 2. It waits as long for one that's building the folder.
- Contents aren't destroyed while any file still includes them, even an editor's backup, or while some file or folder can't be read. Of a long or binary file, only the first 256 bytes are searched.
- Contents are compared only for UTF-8 files of up to 4,096 bytes, which covers every lesson's. A copy of any other file, or of an empty one, is told as a new file.
- Editors' files are known by name (src/names.stet). A folder is never one, and nor is a name that just ends in .tmp or .bak. Moves and copies of an original count under any name, until an editor saves over it and keeps it as a backup.
- A move out or in is one move, and so is an atomic exchange. A hard link is none, even from outside.
- Making a file and putting it in an old one's place within one burst is an editor's save, whoever does it, unless the new one is a copy of some other file. Only a file with a draft's name, such as `a.vsctmp`, may have been made earlier. A backup that's put back later, or a file that's moved in from outside, is no save. A save breaks no limit, but it does break a hard link.
- A write in place counts under every name of its file, even if the contents end up the same. Writing to a name that was created in the same burst is part of making its file. `touch -m` is reported as a write, though a plain `touch` isn't.
- Events count as missed after the coach was stopped, a queue overflows, watches run out or a folder can't be read, and whenever a name or contents change with no event to explain it. That lasts until the next start or reset.
- A line that the student types may end in any whitespace, or none.
- At most 20 steps are printed for one burst. All of them are judged.
