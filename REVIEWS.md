# Reviews

## 2027-01-08, after `restore` was added
I played about 100 attempts with the built program on a real disk. They covered the ticket's kinds of case, odd names pasted into bash, a 4,095-byte path, a linked FOLDER, links in the way, a missing practice folder, one lesson inside another, a record cut short, denied permissions, Vim, sed and Perl, restores that repeat, race or are interrupted, and the largest lessons. I didn't try a power cut or a full disk. No restore removed or overwrote anything in the practice folder.

Each lesson file below also has a title and a task. Commands are typed in the practice folder, and a coach is watching unless it says otherwise.

### Bugs, worst first
1. **A restore is allowed after `check` has reported a pass, and undoes it.**
   - Input: start tidy and stop the coach. Type `mv cache/results.csv .` and `rm -r cache ./-f`. `check` prints "Passed, on the final state alone." and exits with 0. Then run `coach restore FOLDER cache/thumbnails.db`.
   - Right: it exits with 2 and makes nothing. The ticket and README.md refuse a restore once the attempt has passed. NOTES.md says that `check` records nothing, but also that a lesson is passed as soon as the folder is still with every goal met, and that a pass on the final state is a pass.
   - Seen: it exits with 0, and makes cache and the file. `check` then says "Not finished yet." and exits with 1.
2. **One edit of every file in a large lesson stalls the coach for minutes.**
   - Input: `file f0` to `file f5999` and `goal done folder`. Type `sed -i s/This/That/ f*`, which takes half a second.
   - Right: an answer in seconds. `rm f*` gets one in about a second, and with no coach, `check` judges the edited folder in 0.15 seconds. README.md offers lessons of 7,000 files.
   - Seen: the coach says nothing for 499 seconds. Meanwhile `check`, `restore` and `reset` each exit with 2, and ask whether it's suspended. It takes 64 seconds with 3,000 files, and 3 with 1,000.
3. **A restore exits with 2 although it put the file back, with a healthy coach and disk.**
   - Input: `file f0` to `file f14` and `goal done folder`. Type `rm f*`, and then `for i in {0..14}; do (coach restore FOLDER f$i || echo f$i failed) & done; wait`.
   - Right: each restore puts its file back and exits with 0, or else changes nothing (rule 12). NOTES.md excepts only a failing disk, and a coach that's killed or suspended. With no coach, all 15 succeed within a second.
   - Seen, in nine runs of nine: seven exit with 2 after 10 seconds, saying that the coach "doesn't answer. Is it suspended?", though it was answering throughout. One of those seven files is put back anyway.
4. **Freeing a spoiled file's name by moving it out withdraws the restore, and draws a hint that leads back to a reset.**
   - Input: in move, `echo oops > notes.txt` draws the offer to restore it "once its name is free". Type `mv notes.txt ..`.
   - Right: the loss and the offer stand, and `check` exits with 3 (rule 5). NOTES.md says that moving a file out doesn't destroy it, but this one's contents were destroyed already. `restore` agrees, and works at this point.
   - Seen: `check` exits with 1 and offers nothing. It and the coach say "Move it back in". After `mv ../notes.txt .`, both say that a reset is needed. Under `max-moves`, obeying that hint also wastes a move.
5. **"You have too few moves left" is said when there are enough.**
   - Input: `file p/a`, `file p/b`, `goal q/a original p/a`, `goal q/b original p/b`, `goal p absent` and `limit max-moves 2`. Mistype the rename as `mv p qq`.
   - Right: no such hint, since one move is left, and `mv qq q` passes.
   - Seen: the coach and `check` both say it, and send the student to `ln`. The coach also does after `mv p ..`, though `mv ../p q` passes.
6. **A restore into a read-only folder blames a path that doesn't exist.**
   - Input: in tidy, with modes enforced as for a student, type `rm cache/results.csv` and `chmod 555 cache`, and restore cache/results.csv.
   - Right: the refusal says why, as the ticket asks, which is that cache can't be written to.
   - Seen: `"FOLDER/coach-draft-NUMBER/practice/cache/results.csv": access is denied`. That draft is gone by then. The exit code is rightly 2, and nothing changes.

### For the owner to decide
I saw each of these. README.md, NOTES.md or a claim allows for it, but it could hurt a student.

**Honest work is told to reset**
- With `goal b line done`, `goal c line done` and `no-copies`, typing both lines with `echo` breaks the limit. So does one `sed -i` that gives two files the same line. The lesson is accepted with no warning.
- If a holds `x=1` and b holds `x=2`, `sed -i s/1/2/ a` destroys the original a, and undoing the edit doesn't bring it back.
- In move, a `sed -i` that changes nothing in report.txt destroys the original if the coach is stopped. So does a save that stalls for 1.5 seconds while it's watching.
- In replace, `touch -m server.conf` breaks the limit.
- With 400 files and room for 256 open ones, moving their folder out is called destruction.

**A broken rule passes as "within the limits"**
- In move, `cp report.txt x && mv x report.txt` and then `mv report.txt archive` pass a copy for a move.
- In replace, `mv update.conf ..` and then `mv server.conf ../old && cp ../update.conf server.conf` pass, though server.conf went missing. So do `ln -sf nowhere server.conf` and then `mv update.conf server.conf`.
- With `file a`, `goal b contents a` and `no-copies`, `cp a ../t` and then `mv ../t b` pass. A paste that deletes its copy at once also escapes that limit.
- In tidy, `mv ./-f f~` passes for deleting it. In edit, deleting both names and making them anew passes.

**Restores**
- With `file a`, `goal done folder` and `limit whole a`, a bad save of a draws no offer, against the ticket, and `rm a` breaks the limit. So one slip there can still cost all the work. This is NOTES.md's first question.
- In move, after `mv report.txt ..` and stopping and resuming the coach, a restore is allowed. The true original, moved back in, is then called "only a copy".
- While any file is unreadable, a deleted file that a goal needs only for its contents is just called "gone", and no restore is offered, though one works. In modes, try `chmod 200 diary.txt` and `rm greet.sh`.
- While something writes in the practice folder every 20 ms, a restore gives up and asks whether the coach is suspended.
- A student's own file at FOLDER/coach-request is deleted without warning, even by a restore that's refused. The name is an unlikely one, but rules 11 and 12 make no exception for it.
