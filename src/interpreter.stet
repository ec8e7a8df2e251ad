// Replays a burst's events over the snapshot that came before it, and says what steps they were.

import ./backups
import ./events { Event }
import ./layouts { Layout }
import ./lessons { Lesson }
import ./lookahead { Lookahead }
import ./names { is_editor_temporary }
import ./originals { Originals }
import ./snapshots { Entry, Identity, Snapshot }
import ./steps { Origin, Step }

pub type Replay {
  pub readonly steps: List<Step> = [],
  pub readonly originals: Originals,
  // The .bak files that saves have made, in this burst or an earlier one.
  pub readonly kept: Set<Identity>,
  // The old versions that saves moved out of the folder.
  pub readonly backups_outside: List<Identity> = [],
  lesson: read Lesson,
  layout: Layout,
  ahead: Lookahead,
  // The files that could be another's next version: those that were made during this burst, and
  // those that had a draft's name when it began.
  drafts: Set<Identity> = Set(),
  // The files whose new contents a step already accounts for.
  written: Set<Identity> = Set(),
  // One command may write many times. So until it's renamed, a further write is no step if it's to
  // a name that was just created, or to a file that was just written in place.
  filling: Set<Text> = Set(),
  rewriting: Set<Identity> = Set(),
  // The files that stand in for unseen successors. A new file may reuse their inode numbers.
  stand_ins: Set<Identity> = Set(),
  // The file that was just moved out of the way or backed up, as an editor does before it saves.
  set_aside: SetAside? = none,
  // The folders that were moved in from outside. What came in them isn't a further step.
  imported: Set<Identity> = Set(),
}

// `step` is the position of the step that did it, and `backup` is the path of any .bak that it
// made.
type SetAside { path: Text, entry: Entry, step: Int, backup: Text? }

pub fn replay(
  lesson: Lesson,
  before: Snapshot,
  burst: [Event],
  take known: Originals,
  take kept: Set<Identity>,
) -> Replay {
  // No original is forgotten, and a file that was only renamed or written to never becomes one.
  claim every original in known.files { result.originals.files.has(original) }
  claim every original in result.originals.files {
    known.files.has(original) or is_new(before, burst, original.identity)
  }

  var state = Replay {
    originals: known,
    kept,
    lesson,
    layout: Layout.of(before),
    ahead: Lookahead.of(burst),
  }

  for path, entry in before.entries {
    if names.is_editor_draft(path) { state.drafts.add(entry.identity) }
  }

  for event in burst {
    invariant every identity: Identity {
      if state.may_inherit(identity) { is_new(before, burst, identity) }
    }

    state.apply(event)
  }

  state
}

spec fn is_new(before: Snapshot, burst: [Event], identity: Identity) -> Bool {
  (any event in burst { event.introduces(identity) }) or any path, entry in before.entries {
    names.is_editor_draft(path) and entry.identity == identity
  }
}

spec fn Replay.may_inherit(self, identity: Identity) -> Bool {
  @drafts.has(identity) or @ahead.may_reappear(identity)
}

// Whether the events account for `after`. If they don't, some were missed.
pub fn Replay.explains(self, after: Snapshot) -> Bool {
  @layout.entries.all((path, entry) => entry.is_editors(path) or after.entries.has(path))
    and after.entries.all((path, entry) => entry.is_editors(path) or @explains_entry(path, entry))
}

fn Replay.explains_entry(self, path: Str, actual: Entry) -> Bool {
  expected = @layout.entries.get(path) else return false
  has_changed =
    expected.text() is some(text) and actual.kind != :file(:unreadable) and actual.text() != text
  expected.identity.is_same_file(actual.identity)
    and (not has_changed or @written.has(expected.identity))
}

pub fn Replay.deleted_unread(self, identity: Identity) -> Bool {
  @layout.deleted.any(deleted => deleted.is_same_file(identity))
}

fn Replay.apply(edit self, event: Event) {
  claim every original in old @originals.files { @originals.files.has(original) }
  claim every original in @originals.files {
    (old @originals.files).has(original) or @may_inherit(original.identity)
  }

  claim every identity: Identity {
    if @may_inherit(identity) {
      (old self).may_inherit(identity) or event.introduces(identity)
    }
  }

  match event.kind {
    :created => @create(event.path, event.outcome)
    :listed => if event.outcome is some(entry) { @discover(event.path, entry) }
    :arrived => @appear(event.path, event.outcome, is_from_outside: true)
    :left => @leave(event.path, event.is_folder)
    :renamed(to) => @rename(event.path, to, event.is_folder)
    :swapped(other) => @exchange(event.path, other)
    :removed => @remove(event.path)
    :written => @write(event.path, event.outcome)
    :metadata_changed => @change_mode(event.path, event.outcome)
  }

  if event.kind is :arrived | :swapped(_) { @end_writing(event.path) }
  if event.kind is :renamed(to) | :swapped(to) { @end_writing(to) }
}

fn Replay.end_writing(edit self, path: Str) {
  _ = @filling.swap_remove(path)
  if @layout.entries.get(path) is some(entry) { _ = @rewriting.swap_remove(entry.identity) }
}

fn Replay.tell(edit self, take step: Step) {
  may_be_draft = step is :made(_, _) and @set_aside?.step == @steps.size - 1
  if not may_be_draft { @set_aside = none }
  @steps.push(step)
}

// Notes that the last step may be the start of a save of `path`.
fn Replay.expect_save(edit self, path: Str, entry: Entry, take backup: Text? = none) {
  @set_aside = SetAside { path, entry, step: @steps.size - 1, backup }
}

// A save may make its .bak as a hard link or a copy, and leave the file where it is.
fn Replay.expect_save_if_backup(edit self, path: Str) {
  owner = backups.owner(@lesson, path) else return
  file = @layout.entries.get(owner) else return
  if @layout.entries.get(path)?.kind == file.kind { @expect_save(owner, file, path) }
}

fn Replay.was_just_set_aside(self, path: Str) -> Bool {
  @set_aside is some(aside) and aside.path == path and aside.step == @steps.size - 1
}

// Takes back the steps that turn out to have been part of a save of `path`.
fn Replay.untell_backup(edit self, path: Str) {
  if not @was_just_set_aside(path) { return }
  aside = @set_aside.take() else panic("it was just set aside")
  if @steps.pop() is some(:moved_out(_)) { @backups_outside.push(aside.entry.identity) }

  name = aside.backup else return
  if @layout.entries.get(name) is some(backup) { @kept.add(backup.identity) }

  // The backup from the save before may have been removed to make room.
  if @steps.last() is some(:deleted(removed)) and removed == name { _ = @steps.pop() }
}

// Whether `path` is a .bak that was left by a save.
fn Replay.is_kept_backup(self, path: Str) -> Bool {
  if backups.owner(@lesson, path) is none { return false }
  entry = @layout.entries.get(path) else return false
  @kept.has(entry.identity) or @originals.has_later_version(entry.identity)
}

fn Replay.is_original(self, entry: Entry) -> Bool { @originals.seed_of(entry.identity) is not none }

// Until it's saved over, an original is the student's own file even under a name like an editor's.
fn Replay.is_ignored(self, path: Str, entry: Entry) -> Bool {
  entry.is_editors(path) and not @originals.is_current(entry.identity)
}

fn Replay.create(edit self, path: Str, outcome: Entry?) {
  is_link = outcome is some(entry)
    and @layout.any_name_of(entry.identity) is not none
    and not @stand_ins.has(entry.identity)
  if is_link {
    _ = @filling.swap_remove(path)
  } else {
    @filling.add(path)
    if outcome is some(entry) { @drafts.add(entry.identity) }
  }

  @appear(path, outcome, is_from_outside: false)
}

fn Replay.discover(edit self, path: Str, entry: Entry) {
  if @layout.entries.has(path) { return }  // A folder that's renamed is listed again.
  is_folder = entry.kind is :folder
  if @layout.name_of(entry.identity) is some(from) and @ahead.leaving.has(from) {
    @rename(from, path, is_folder)
  } else if @layout.entries.get(names.parent(path)) is some(folder)
      and @imported.has(folder.identity) {
    if is_folder { @imported.add(entry.identity) }
    @layout.put(path, entry)
  } else {
    is_unseen = @layout.any_name_of(entry.identity) is none
    if is_unseen { @filling.add(path) }
    @appear(path, entry, is_from_outside: is_unseen and @is_original(entry))
  }
}

fn Replay.appear(edit self, path: Str, outcome: Entry?, is_from_outside: Bool) {
  is_returning = is_from_outside and outcome is some(arrival) and not @is_ignored(path, arrival)
  if outcome?.kind != :folder and is_editor_temporary(path) and not is_returning {
    if outcome is some(temporary) {
      @layout.add_name(path, temporary)
    } else {
      _ = @layout.remove(path)
    }

    return
  }

  if not is_from_outside and @try_save(path, outcome) { return }

  // A file that came and went within the burst is some tool's scratch file, and not a step.
  entry = outcome else {
    if @layout.entries.get(path) is some(replaced) { @stand_ins.add(replaced.identity) }
    return
  }

  if is_from_outside and entry.kind is :folder { @imported.add(entry.identity) }
  origin: Origin = if is_from_outside { :outside } else { @origin_of(entry) }
  @tell(if @layout.entries.has(path) { :replaced(path, origin) } else { :made(path, origin) })

  // Filling a new file and setting its mode are part of making it.
  if origin is not :hard_link_to(_) { @written.add(entry.identity) }
  @layout.add_name(path, entry)
  if not is_from_outside { @expect_save_if_backup(path) }
}

// Tells the arrival of `outcome` at `path` as an editor's save, if that's what it looks like.
fn Replay.try_save(edit self, path: Str, outcome: Entry?) -> Bool {
  displaced: Entry? = if @was_just_set_aside(path) {
    @set_aside?.entry
  } else {
    @layout.entries.get(path)
  }

  previous = displaced else return false
  if previous.kind is not :file(_) { return false }
  if outcome is some(entry) and not @drafts.has(entry.identity) { return false }

  // If this version was gone before we looked, the previous one stands in for it.
  var latest = previous
  if (outcome else @later_sight_of_successor(previous)) is some(entry) {
    if not @is_new_version(entry, previous) { return false }
    @originals.inherit(previous.identity, entry.identity)
    latest = entry
  } else {
    @stand_ins.add(previous.identity)
  }

  @untell_backup(path)
  @tell(:saved(path))
  @written.add(latest.identity)
  @layout.put(path, latest)
  true
}

// A file that's here already can't be the new version, even if it has the same contents.
fn Replay.later_sight_of_successor(self, previous: Entry) -> Entry? {
  entry = try @ahead.reappearance_of(previous)
  if @layout.any_name_of(entry.identity) is none { entry } else { none }
}

fn Replay.is_new_version(self, entry: Entry, previous: Entry) -> Bool {
  entry.kind is :file(_) and match @origin_of(entry) {
    :new_file => true
    :copy_of(_) => entry.text() == previous.text()
      or @layout.path_with_text_of(entry, path => @is_kept_backup(path)) is none
    :new_folder | :hard_link_to(_) | :hard_link_to_unseen | :symlink_to(_) | :outside => false
  }
}

fn Replay.origin_of(self, entry: Entry) -> Origin {
  match entry.kind {
    :folder => :new_folder
    :symlink(target, _) => :symlink_to(target)
    :file(_) | :special => {
      if @layout.name_of(entry.identity) is some(other) { return :hard_link_to(other) }
      if @is_original(entry) {
        return :hard_link_to(@layout.any_name_of(entry.identity) else return :hard_link_to_unseen)
      }

      if @source_of(entry) is some(source) { :copy_of(source) } else { :new_file }
    }
  }
}

// One of the student's files that these contents could have been copied from. An edit may well
// bring back what a backup holds, so only a new file counts as a copy of one.
fn Replay.source_of(self, entry: Entry) -> Text? {
  is_edit = @layout.any_name_of(entry.identity) is not none
  source = @layout.path_with_text_of(entry, path => is_edit and @is_kept_backup(path))
  if source is not none { return source }
  text = try entry.text()
  for original in @originals.files {
    path = @layout.any_name_of(original.identity) else continue
    if @layout.entries[path].text() != text or text.is_empty() { continue }
    if @originals.is_current(original.identity)
        and not @originals.is_old_version_of(original.identity, entry.identity) {
      return path
    }
  }

  none
}

fn Replay.leave(edit self, path: Str, is_folder: Bool) {
  entry = @layout.entries.get(path) else return
  listed_at = @ahead.listed_at.get(entry.identity)
  if listed_at is some(to) and not @layout.entries.has(to) { return @rename(path, to, is_folder) }

  _ = @layout.take_tree(path, is_folder)
  if @is_ignored(path, entry) { return }
  @tell(:moved_out(path))
  @expect_save(path, entry)
}

fn Replay.rename(edit self, from: Str, to: Str, is_folder: Bool) {
  if not is_folder and @try_finish_draft(from, to) { return }
  moving = @layout.entries.get(from)
  if moving is some(entry) and not (@is_ignored(from, entry) and @is_ignored(to, entry)) {
    is_backup = entry.is_editors(to)
    @tell(
      if @layout.entries.has(to) and not is_backup {
        :moved_over(from, to)
      } else {
        :moved(from, to)
      }
    )
    if is_backup { @expect_save(from, entry) }
    if backups.owner(@lesson, to) == from { @expect_save(from, entry, to) }
  }

  tree = @layout.take_tree(from, is_folder)
  @layout.put_tree(to, tree)
}

// Editors, `sed -i`, `ln -f` and rsync make a file under a name of their own and then rename it.
// That's told as if it had been made at its final name.
fn Replay.try_finish_draft(edit self, from: Str, to: Str) -> Bool {
  if @try_save_with_backup(from, to) { return true }
  if @layout.entries.get(from) is some(entry) {
    if @was_made_by(@steps.size - 1, from) and @layout.entries.has(to) {
      _ = @steps.pop()
    } else if @is_original(entry) or not entry.is_editors(from) {
      return false
    }
  }

  draft = @layout.remove(from)
  @appear(to, draft, is_from_outside: false)
  true
}

fn Replay.was_made_by(self, step: Int, path: Str) -> Bool {
  @steps.get(step) is some(:made(made, origin)) and made == path and origin is not :outside
}

// The last two steps may have made a save's draft and its backup, in either order. If this is no
// save after all, they both stand.
fn Replay.try_save_with_backup(edit self, from: Str, to: Str) -> Bool {
  aside = copy @set_aside else return false
  position = if aside.step == @steps.size - 1 { aside.step - 1 } else { aside.step + 1 }
  if aside.path != to or not @was_made_by(position, from) { return false }
  [(_, draft)] = @layout.take_tree(from, false) else return false

  making = @steps.remove(position)
  @expect_save(to, aside.entry, aside.backup)
  if @try_save(to, draft) { return true }

  @steps.insert(position, making)
  @set_aside = none
  @layout.put(from, draft)
  false
}

fn Replay.exchange(edit self, path: Str, other: Str) {
  here = @layout.take_tree(path, true)
  there = @layout.take_tree(other, true)
  used = here.map(((suffix, _)) => path + suffix) + there.map(((suffix, _)) => other + suffix)
  @layout.put_tree(path, there)
  @layout.put_tree(other, here)
  @tell(:swapped(path, other, used.filter(name => not @layout.entries.has(name))))
}

fn Replay.remove(edit self, path: Str) {
  ends_a_save = @steps.last() is some(:saved(saved))
    and backups.owner(@lesson, path) == saved
    and @is_kept_backup(path)
  entry = @layout.remove(path) else return
  if entry.is_editors(path) or ends_a_save { return }
  if @layout.name_of(entry.identity) is some(remaining) {
    @tell(:unlinked(path, remaining))
  } else if @is_original(entry)
      and not backups.is_old_version(@lesson, @originals, path, entry)
      and @layout.path_with_text_of(entry, _ => false) is some(duplicate) {
    @tell(:deleted_after_copy(path, duplicate))
  } else {
    @tell(:deleted(path))
  }
}

fn Replay.write(edit self, path: Str, outcome: Entry?) {
  entry = @layout.entries.get(path) else return
  if @filling.has(path) or @rewriting.has(entry.identity) { return }

  // A stand-in's names may belong to different files.
  linked: List<Text> = if @stand_ins.has(entry.identity) {
    []
  } else {
    @layout.names_of(entry.identity)
  }

  others = linked.filter(name => name != path and not entry.is_editors(name))
  if entry.is_editors(path) and others.is_empty() {
    // It's no step, but the file may yet be given an ordinary name.
    if outcome is some(draft) { @layout.update(Entry { ..entry, kind: draft.kind }) }
    return
  }

  @written.add(entry.identity)
  if not linked.is_empty() { @rewriting.add(entry.identity) } else { @filling.add(path) }

  // If the file was gone before we looked, what it now holds is unknown.
  latest = outcome else Entry { ..entry, kind: :file(:unreadable) }

  // Even if the contents end up as they were, a reader could have found them half written.
  if @source_of(latest) is some(source) and latest.text() != entry.text() {
    @tell(:overwrote(path, source, others))
  } else {
    if @set_aside?.backup is some(backup) and not others.has(backup) { @untell_backup(path) }
    @tell(:edited(path, others))
  }

  @layout.update(Entry { ..entry, kind: latest.kind })
  @expect_save_if_backup(path)
}

// A new time, owner or count of links isn't a step.
fn Replay.change_mode(edit self, path: Str, outcome: Entry?) {
  entry = @layout.entries.get(path) else return
  if entry.is_editors(path) { return }
  if outcome is some(latest) and latest.mode != entry.mode {
    @tell(:changed_mode(path, entry.mode, latest.mode))
    @layout.update(Entry { ..entry, mode: latest.mode })
  }
}
