// Recognizes the series of events that make one save of a file.
//
//   Before                What saves it                  As in
//   draft                 the draft is renamed onto it   sed -i, VS Code
//   draft, backup         the draft is renamed onto it   sed -i.bak, perl -i~, JetBrains
//   backup, draft         the draft is renamed onto it   Kate
//   backup                it's created again             Vim, Emacs
//   backup named .bak     it's written in place          Vim with backupcopy=yes
//
// `backup_made_by` says what a backup is. A .bak may also be deleted just before it's made, to make
// room, or just after a new file has taken the old one's place. The whole series is one step. If
// any other step comes in between, or the new file is no new version, each event is the student's
// own. A draft or a copy with an editor's temporary name is never a step in the first place.

part of interpreter

// Every step that acts on one `file` is told here, once the layout shows it.
fn Replay.tell(edit self, take step: Step, file: Entry) {
  if @clears_up_after_save(step, file) { return }
  if @backup_used_by(step) is some(used) { @absorb(used) }
  if @backup_made_by(step, file) is some(backup) {
    @journal.hold_back(backup)
  } else {
    @journal.add(step)
  }
}

// A file is backed up by moving it outside, to an editor's temporary name or to its .bak, or by
// giving its .bak the same contents.
fn Replay.backup_made_by(self, step: Step, file: Entry) -> Backup? {
  match step {
    :moved_out(path) => Backup { step, path, old_version: file }
    :moved(path, to) | :moved_over(path, to) if backups.bak_owner(@lesson, to) == path => {
      Backup { step, path, old_version: file, bak_path: to }
    }
    :moved(path, to) if file.is_editors(to) => Backup { step, path, old_version: file }
    :made(_, :outside) | :replaced(_, :outside) => none
    :made(at, _) | :replaced(at, _) | :edited(at, _) | :overwrote(at, _, _) => {
      path = try backups.bak_owner(@lesson, at)
      old_version = try @layout.entries.get(path)
      if @layout.entries.get(at)?.kind != old_version.kind { return none }
      Backup { step, path, old_version, bak_path: at }
    }
    else => none
  }
}

// The backup that was just made, if this step is the save that it was for. A hard link keeps
// nothing from a write in place.
fn Replay.backup_used_by(self, step: Step) -> Backup? {
  match step {
    :saved(path) => @journal.latest_backup(path)
    :edited(path, other_names) => {
      backup = try @journal.latest_backup(path)
      if other_names.has(try backup.bak_path) { none } else { backup }
    }
    else => none
  }
}

fn Replay.clears_up_after_save(self, step: Step, file: Entry) -> Bool {
  step is :deleted(path) | :deleted_after_copy(path, _) | :unlinked(path, _)
    and @journal.latest() is some(:saved(saved))
    and backups.bak_owner(@lesson, path) == saved
    and @is_leftover(path, file)
}

// Makes the backup part of its save, and so no step.
fn Replay.absorb(edit self, backup: Backup) {
  @journal.drop_latest()
  if backup.step is :moved_out(_) { @backups_outside.push(backup.old_version.identity) }

  bak_path = backup.bak_path else return
  if @layout.entries.get(bak_path) is some(bak) { @seen_saves.add_bak_file(bak.identity) }
  made_room = @journal.latest() is some(:deleted(path)) and path == bak_path
  if made_room { @journal.drop_latest() }
}

// Editors, `sed -i`, `ln -f` and rsync make a file under a name of their own and then rename it.
// That's told as if it had been made at its final name.
fn Replay.try_finish_draft(edit self, from: Str, to: Str) -> Bool {
  if @try_save_draft_with_backup(from, to) { return true }
  if @layout.entries.get(from) is some(entry) {
    if @journal.latest() is some(step) and step.creates(from) and @layout.entries.has(to) {
      @journal.drop_latest()
    } else if @is_original(entry) or not entry.is_editors(from) {
      return false
    }
  }

  draft = @layout.remove(from)
  @appear(to, draft, is_from_outside: false)
  true
}

fn Replay.try_save_draft_with_backup(edit self, from: Str, to: Str) -> Bool {
  backup = copy @journal.backup_beside_draft(to, from) else return false

  // While the draft has its own name, it would be taken for a hard link to itself.
  [(_, draft)] = @layout.take_tree(from, false) else return false
  if not @is_save(backup.old_version, draft) {
    @layout.put(from, draft)
    @journal.settle()
    return false
  }

  @journal.drop_draft()
  @save(to, backup.old_version, draft)
  true
}

// Tells the arrival of `outcome` at `path` as a save, if that's what it looks like.
fn Replay.try_save(edit self, path: Str, outcome: Entry?) -> Bool {
  displaced = @journal.latest_backup(path)?.old_version else @layout.entries.get(path)
  previous = copy displaced else return false
  if not @is_save(previous, outcome) { return false }
  @save(path, previous, outcome)
  true
}

// `outcome` is the file that took the place of `previous`, or none if it was gone before we looked.
fn Replay.is_save(self, previous: Entry, outcome: Entry?) -> Bool {
  if previous.kind is not :file(_) { return false }
  if outcome is some(entry) and not @drafts.has(entry.identity) { return false }
  successor = @successor(previous, outcome) else return true
  @is_new_version(successor, previous)
}

fn Replay.save(edit self, path: Str, previous: Entry, outcome: Entry?) {
  var latest = previous
  if @successor(previous, outcome) is some(successor) {
    if @is_original(previous) { @seen_saves.add_saved_over(previous.identity) }
    @originals.inherit(previous.identity, successor.identity)
    latest = successor
  } else {
    @stand_ins.add(previous.identity)
  }

  @writes.explain(latest.identity)
  @layout.put(path, latest)
  @tell(:saved(path), latest)
}

// A new version that lost its name may be seen again later in the burst. A file that's here already
// can't be it, even if it has the same contents.
fn Replay.successor(self, previous: Entry, outcome: Entry?) -> Entry? {
  if outcome is not none { return outcome }
  entry = try @ahead.reappearance_of(previous)
  if @layout.any_name_of(entry.identity) is none { entry } else { none }
}

fn Replay.is_new_version(self, entry: Entry, previous: Entry) -> Bool {
  entry.kind is :file(_) and match @origin_of(entry) {
    :new_file => true
    :copy_of(_) => entry.text() == previous.text()
      or @layout.path_with_text_of(entry, (path, other) => @is_leftover(path, other)) is none
    :new_folder | :hard_link_to(_) | :hard_link_to_unseen | :symlink_to(_) | :outside => false
  }
}
