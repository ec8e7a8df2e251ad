# Reviews
A finding is open unless it's marked as fixed.

## 2027-01-08, after `restore` was added
I played about 100 attempts with the built program on a real disk. They covered the ticket's kinds of case, odd names pasted into bash, a 4,095-byte path, a linked FOLDER, links in the way, a missing practice folder, one lesson inside another, a record cut short, denied permissions, Vim, sed and Perl, restores that repeat, race or are interrupted, and the largest lessons. I didn't try a power cut or a full disk. No restore removed or overwrote anything in the practice folder.

Each lesson file below also has a title and a task. Commands are typed in the practice folder, and a coach is watching unless it says otherwise.

### Bugs, worst first
1. **A restore is allowed after `check` has reported a pass, and undoes it.**
   - Input: start tidy and stop the coach. Type `mv cache/results.csv .` and `rm -r cache ./-f`. `check` prints "Passed, on the final state alone." and exits with 0. Then run `coach restore FOLDER cache/thumbnails.db`.
   - Right: it exits with 2 and makes nothing. The ticket and README.md refuse a restore once the attempt has passed. NOTES.md says that `check` records nothing, but also that a lesson is passed as soon as the folder is still with every goal met, and that a pass on the final state is a pass.
   - Seen: it exits with 0, and makes cache and the file. `check` then says "Not finished yet." and exits with 1.
2. **One edit of every file in a large lesson stalls the coach for minutes.** Fixed.
   - Input: `file f0` to `file f5999` and `goal done folder`. Type `sed -i s/This/That/ f*`, which takes half a second.
   - Right: an answer in seconds. `rm f*` gets one in about a second, and with no coach, `check` judges the edited folder in 0.15 seconds. README.md offers lessons of 7,000 files.
   - Seen: the coach says nothing for 499 seconds. Meanwhile `check`, `restore` and `reset` each exit with 2, and ask whether it's suspended. It takes 64 seconds with 3,000 files, and 3 with 1,000.
3. **A restore exits with 2 although it put the file back, with a healthy coach and disk.**
   - Input: `file f0` to `file f14` and `goal done folder`. Type `rm f*`, and then `for i in {0..14}; do (coach restore FOLDER f$i || echo f$i failed) & done; wait`.
   - Right: each restore puts its file back and exits with 0, or else changes nothing (rule 12). NOTES.md excepts only a failing disk, and a coach that's killed or suspended. With no coach, all 15 succeed within a second.
   - Seen, in nine runs of nine: seven exit with 2 after 10 seconds, saying that the coach "doesn't answer. Is it suspended?", though it was answering throughout. One of those seven files is put back anyway.
4. **Freeing a spoiled file's name by moving it out withdraws the restore, and draws a hint that leads back to a reset.** Fixed.
   - Input: in move, `echo oops > notes.txt` draws the offer to restore it "once its name is free". Type `mv notes.txt ..`.
   - Right: the loss and the offer stand, and `check` exits with 3 (rule 5). NOTES.md says that moving a file out doesn't destroy it, but this one's contents were destroyed already. `restore` agrees, and works at this point.
   - Seen: `check` exits with 1 and offers nothing. It and the coach say "Move it back in". After `mv ../notes.txt .`, both say that a reset is needed. Under `max-moves`, obeying that hint also wastes a move.
5. **"You have too few moves left" is said when there are enough.**
   - Input: `file p/a`, `file p/b`, `goal q/a original p/a`, `goal q/b original p/b`, `goal p absent` and `limit max-moves 2`. Mistype the rename as `mv p qq`.
   - Right: no such hint, since one move is left, and `mv qq q` passes.
   - Seen: the coach and `check` both say it, and send the student to `ln`. The coach also does after `mv p ..`, though `mv ../p q` passes.
6. **A restore into a read-only folder blames a path that doesn't exist.**
   - Input: in tidy, with modes enforced as for a student, type `rm cache/results.csv` and `chmod 555 cache`, and restore cache/results.csv.
   - Right: the refusal says why, as the ticket asks, which is that cache can't be written to.
   - Seen: `"FOLDER/coach-draft-NUMBER/practice/cache/results.csv": access is denied`. That draft is gone by then. The exit code is rightly 2, and nothing changes.

### For the owner to decide
I saw each of these. README.md, NOTES.md or a claim allows for it, but it could hurt a student.

**Honest work is told to reset**
- With `goal b line done`, `goal c line done` and `no-copies`, typing both lines with `echo` breaks the limit. So does one `sed -i` that gives two files the same line. The lesson is accepted with no warning.
- If a holds `x=1` and b holds `x=2`, `sed -i s/1/2/ a` destroys the original a, and undoing the edit doesn't bring it back.
- In move, a `sed -i` that changes nothing in report.txt destroys the original if the coach is stopped. So does a save that stalls for 1.5 seconds while it's watching.
- In replace, `touch -m server.conf` breaks the limit.
- With 400 files and room for 256 open ones, moving their folder out is called destruction.

**A broken rule passes as "within the limits"**
- In move, `cp report.txt x && mv x report.txt` and then `mv report.txt archive` pass a copy for a move.
- In replace, `mv update.conf ..` and then `mv server.conf ../old && cp ../update.conf server.conf` pass, though server.conf went missing. So do `ln -sf nowhere server.conf` and then `mv update.conf server.conf`.
- With `file a`, `goal b contents a` and `no-copies`, `cp a ../t` and then `mv ../t b` pass. A paste that deletes its copy at once also escapes that limit.
- In tidy, `mv ./-f f~` passes for deleting it. In edit, deleting both names and making them anew passes.

**Restores**
- With `file a`, `goal done folder` and `limit whole a`, a bad save of a draws no offer, against the ticket, and `rm a` breaks the limit. So one slip there can still cost all the work. The owner has settled that this stays.
- In move, after `mv report.txt ..` and stopping and resuming the coach, a restore is allowed. The true original, moved back in, is then called "only a copy".
- While any file is unreadable, a deleted file that a goal needs only for its contents is just called "gone", and no restore is offered, though one works. In modes, try `chmod 200 diary.txt` and `rm greet.sh`.
- While something writes in the practice folder every 20 ms, a restore gives up and asks whether the coach is suspended.
- A student's own file at FOLDER/coach-request is deleted without warning, even by a restore that's refused. The name is an unlikely one, but rules 11 and 12 make no exception for it.

## 2027-01-08, a second look
I looked where the review above didn't, in about 100 attempts with the built program on a real disk. They covered editors' backup settings, a suspended coach, patch, install, tar, gzip, git and shred, special files, locked folders, a relative or moved FOLDER, piping the coach into itself, repeated and racing resets, writes that fail at a size limit, and bulk commands in large lessons. I didn't try a power cut or a disk that's really full. I saw no panic, and the coach lost none of a student's files. The code hasn't changed, so the six bugs above are still open.

I also played 1,500 random solutions, made of moves, hard links, folders and saves, under `no-copies` and an exact `max-moves`. All 500 that were typed passed within the limits. So did 499 of the 500 that were pasted, and the other both linked and saved a file, as README.md warns. Of the 500 with the coach suspended, 16 didn't.

As above, each lesson file also has a title and a task, and a coach is watching. Commands are typed in the practice folder, over a second apart. Under /tmp, Vim needs `set backupskip=` to save as it does elsewhere.

### Bugs, worst first
1. **With some backup options, a save counts as moves or a copy, and forces a reset.** Fixed.
   - Input: `file a "old\n"`, `file b`, `folder d`, `goal a line new`, `goal d/b original b` and `limit max-moves 1`. Type `sed -i~ s/old/new/ a` and `mv b d`. Or, in rename, open 'New Folder/beach.txt' in Vim with `set backupext=.bak`, and type `:wq`.
   - Right: each is one save, and the first lesson passes, as it does with `sed -i` or `perl -i~`. SPEC.md says that editors' temporary files never count as mistakes. NOTES.md says that making a file and putting it in an old one's place within one burst is a save, whoever does it, and breaks no limit. It doesn't take .bak for an editor's name, but Vim removes that file within the save.
   - Seen, in 18 runs of 18 each: for sed, "You moved 'a' to 'a~'", "You moved 'sed3sBEgL' to 'a'" and "That broke a limit: Use at most 1 move." For Vim, "That broke a limit: Don't copy any file."
   - Also seen: `sed -i~` breaks `whole`, and `no-copies` if it changes nothing. `sed -i.bak` costs two moves, and `perl -i.bak` one. In move, that Vim save of report.txt draws "The original 'report.txt' is destroyed".
2. **A coach that was suspended gives wrong verdicts, both ways, without saying that it missed anything.** Fixed.
   - Input: start rename without the `&`, and press Ctrl-Z to get the prompt back. Type `mkdir holiday`, `mv N*/beach.txt N*/.route holiday` and `rmdir N*`. Open holiday/beach.txt in Vim and type `:wq`. Then type `fg`.
   - Right: no broken limit, since nothing was copied. The coach either follows the steps, or judges only the final state, as SPEC.md asks when events were missed. README.md excuses only commands less than 200 ms apart.
   - Seen: "You copied 'New Folder/beach.txt' to 'holiday/beach.txt'", "You moved 'New Folder/beach.txt' out of the practice folder" and "That broke a limit". `check` exits with 3.
   - The other way: suspend the coach in swap, which allows three moves, and make five. Type `mkdir t`, `mv cats.txt t/1`, `mv t/1 t/2`, `mv t/2 t/3`, `mv dogs.txt cats.txt`, `mv t/3 dogs.txt` and `rmdir t`. That should break the limit, or pass on the final state alone. Once it's continued, the coach says "You reached the goal within the limits."
3. **A restore that the coach offered is refused once the name is free.** Fixed.
   - Input: in move, use Vim with `set backup` and a `backupdir` outside FOLDER, on the same disk. Change Friday to Monday in notes.txt, and save. The coach calls its contents destroyed, and offers a restore "once its name is free". Type `rm notes.txt`, and then that command.
   - Right: either the file is put back, or it's never called destroyed and offered. README.md says that a restore is allowed for "any file that's called destroyed, once its name is free".
   - Seen: it exits with 2, and says "it isn't destroyed, and is now outside the practice folder". The hint says to move it back in, though the student moved nothing, and isn't told that Vim's backup is meant. With the coach stopped, the same restore works. Unlike in bug 4 above, the restore itself is refused.
4. **Just after a reset of a large lesson, files that are moved out are called destroyed.**
   - Input: `file d/f0` to `file d/f599` and `goal done folder`, with the coach started under `ulimit -n 1024`. Type `coach reset FOLDER; mv d ..` as one line.
   - Right: a hint to move them back in, and `check` exits with 1. That's what happens without the reset, or with a pause of 1.6 seconds after it. NOTES.md excepts only a lesson with more files than the coach may hold open.
   - Seen, in three runs of three: "What 'd/f354' held is destroyed", and `check` exits with 3. That file can then be restored, though it's intact outside.
5. **The longest `line` that's accepted can't be typed with a newline.**
   - Input: `goal a line TEXT`, where TEXT is 4,096 x's. Write TEXT and a newline to a.
   - Right: a pass. README.md allows 4,096 bytes, "and any whitespace after it".
   - Seen: "'a' doesn't hold what the task needs." It passes once the newline is cut off.
6. **The hint about a mode leaves setuid and setgid out of its letters.** Fixed.
   - Input: in modes, `chmod 2755 greet.sh`.
   - Right: rwxr-sr-x, as `ls -l` shows.
   - Seen: "'greet.sh' is rwxr-xr-x (2755), but should be rwxr-xr-x (755)." It gives the same letters for 4755.

### For the owner to decide
I saw each of these. Nothing rules it out, but it could hurt a student or a teacher.
- **A slip in `separate` lets a hard link pass for a copy.** `verify` accepts `file a`, `goal b contents a` and `goal b separate A`, though A is nowhere else in the lesson, and then `ln a b` passes. That part is fixed. With just `file a` and `goal b separate a`, `ln -s a b` passes.
- **Hints have no cap, as steps do.** With 5,000 files in d that have to stay, `mv d e` draws about 10,000 lines, which scroll the task away.
- **Writes in place stall the coach too,** as saves do in bug 2 above. Adding a line to each of 5,000 files with `>>` leaves it silent for 45 seconds. Renaming the top of 2,000 nested folders takes it 25 seconds, and `check` as long with no coach.
- **A save outside the practice folder destroys an original.** In move, try `mv report.txt ..`, and then `:wq` on it in Vim.
- **A backup silences the coach about a deleted file.** In move, save report.txt in Vim with `set backup`, and type `rm report.txt`. Neither the coach nor `check` gives a hint. Only a refused restore says that it's at report.txt~.
- **A text with no newline at its end is spoiled by a plain `:wq`,** since Vim adds one, and the hint only says to look with cat. The coach may choose such a text itself: with `file a` and `goal answer line 1`, a holds just ①.
- **ed's emergency copy, ed.hup, counts as an extra file** and holds up a pass, though nano's is on the list of editors' names.
