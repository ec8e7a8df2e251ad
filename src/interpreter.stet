// Replays a burst's events over the snapshot that came before it, and says what steps they were.
// Its part saves.stet finds the events that together are an editor's save.

part saves

import ./backups { SeenSaves }
import ./events { Event }
import ./journals { Backup, Journal }
import ./layouts { Layout }
import ./lessons { Lesson }
import ./lookahead { Lookahead }
import ./names { is_editor_temporary }
import ./originals { Originals }
import ./snapshots { Entry, Identity, Snapshot }
import ./steps { Origin, Step }
import ./writes { Writes }

pub type Replay {
  pub readonly originals: Originals,
  pub readonly seen_saves: SeenSaves,
  // The old versions that saves moved out of the folder.
  pub readonly backups_outside: List<Identity> = [],
  lesson: read Lesson,
  layout: Layout,
  journal: Journal = Journal.new(),
  writes: Writes = Writes.new(),
  ahead: Lookahead,
  // The files that could be another's next version: those that were made during this burst, and
  // those that had a draft's name when it began.
  drafts: Set<Identity> = Set(),
  // The files that stand in for a successor that was gone before we looked. A new file may reuse
  // their inode numbers.
  stand_ins: Set<Identity> = Set(),
  // The folders that were moved in from outside. What came in them isn't a further step.
  imported: Set<Identity> = Set(),
}

pub fn replay(
  lesson: Lesson,
  before: Snapshot,
  burst: [Event],
  take known: Originals,
  take seen_saves: SeenSaves,
) -> Replay {
  // No original is forgotten, and a file that was only renamed or written to never becomes one.
  claim every original in known.files { result.originals.files.has(original) }
  claim every original in result.originals.files {
    known.files.has(original) or is_new(before, burst, original.identity)
  }

  var state = Replay {
    originals: known,
    seen_saves,
    lesson,
    layout: Layout.of(before),
    ahead: Lookahead.of(burst),
  }

  for path, entry in before.entries {
    if names.is_editor_draft(path) { state.drafts.add(entry.identity) }
  }

  for event in burst {
    invariant every identity: Identity {
      if state.may_inherit(identity) { is_new(before, burst, identity) }
    }

    state.apply(event)
  }

  state
}

spec fn is_new(before: Snapshot, burst: [Event], identity: Identity) -> Bool {
  (any event in burst { event.introduces(identity) }) or any path, entry in before.entries {
    names.is_editor_draft(path) and entry.identity == identity
  }
}

spec fn Replay.may_inherit(self, identity: Identity) -> Bool {
  @drafts.has(identity) or @ahead.may_reappear(identity)
}

pub fn Replay.steps(self) -> List<Step> { @journal.steps() }

// Whether the events account for `after`. If they don't, some were missed.
pub fn Replay.explains(self, after: Snapshot) -> Bool {
  @layout.entries.all((path, entry) => entry.is_editors(path) or after.entries.has(path))
    and after.entries.all((path, entry) => entry.is_editors(path) or @explains_entry(path, entry))
}

fn Replay.explains_entry(self, path: Str, actual: Entry) -> Bool {
  expected = @layout.entries.get(path) else return false
  has_changed =
    expected.text() is some(text) and actual.kind != :file(:unreadable) and actual.text() != text
  expected.identity.is_same_file(actual.identity)
    and (not has_changed or @writes.is_explained(expected.identity))
}

pub fn Replay.deleted_unread(self, identity: Identity) -> Bool {
  @layout.deleted.any(deleted => deleted.is_same_file(identity))
}

fn Replay.apply(edit self, event: Event) {
  claim every original in old @originals.files { @originals.files.has(original) }
  claim every original in @originals.files {
    (old @originals.files).has(original) or @may_inherit(original.identity)
  }

  claim every identity: Identity {
    if @may_inherit(identity) {
      (old self).may_inherit(identity) or event.introduces(identity)
    }
  }

  match event.kind {
    :created => @create(event.path, event.outcome)
    :listed => if event.outcome is some(entry) { @discover(event.path, entry) }
    :arrived => @appear(event.path, event.outcome, is_from_outside: true)
    :left => @leave(event.path, event.is_folder)
    :renamed(to) => @rename(event.path, to, event.is_folder)
    :swapped(other) => @exchange(event.path, other)
    :removed => @remove(event.path)
    :written => @write(event.path, event.outcome)
    :metadata_changed => @change_mode(event.path, event.outcome)
  }

  if event.kind is :arrived | :swapped(_) { @end_writing(event.path) }
  if event.kind is :renamed(to) | :swapped(to) { @end_writing(to) }
}

fn Replay.end_writing(edit self, path: Str) {
  @writes.close_name(path)
  if @layout.entries.get(path) is some(entry) { @writes.close_file(entry.identity) }
}

fn Replay.is_original(self, entry: Entry) -> Bool { @originals.seed_of(entry.identity) is not none }

fn Replay.is_leftover(self, path: Str, entry: Entry) -> Bool {
  @seen_saves.is_leftover(@lesson, @originals, path, entry)
}

// Moving an editor's temporary file is no step, though moving a .bak is.
fn Replay.is_ignored(self, path: Str, entry: Entry) -> Bool {
  entry.is_editors(path) and @is_leftover(path, entry)
}

fn Replay.create(edit self, path: Str, outcome: Entry?) {
  is_link = outcome is some(entry)
    and @layout.any_name_of(entry.identity) is not none
    and not @stand_ins.has(entry.identity)
  if is_link {
    @writes.close_name(path)
  } else {
    @writes.open_name(path)
    if outcome is some(entry) { @drafts.add(entry.identity) }
  }

  @appear(path, outcome, is_from_outside: false)
}

fn Replay.discover(edit self, path: Str, entry: Entry) {
  if @layout.entries.has(path) { return }  // A folder that's renamed is listed again.
  is_folder = entry.kind is :folder
  if @layout.name_of(entry.identity) is some(from) and @ahead.leaving.has(from) {
    @rename(from, path, is_folder)
  } else if @layout.entries.get(names.parent(path)) is some(folder)
      and @imported.has(folder.identity) {
    if is_folder { @imported.add(entry.identity) }
    @layout.put(path, entry)
  } else {
    is_unseen = @layout.any_name_of(entry.identity) is none
    if is_unseen { @writes.open_name(path) }
    @appear(path, entry, is_from_outside: is_unseen and @is_original(entry))
  }
}

fn Replay.appear(edit self, path: Str, outcome: Entry?, is_from_outside: Bool) {
  is_returning = is_from_outside and outcome is some(arrival) and not @is_ignored(path, arrival)
  if outcome?.kind != :folder and is_editor_temporary(path) and not is_returning {
    if outcome is some(temporary) {
      @layout.add_name(path, temporary)
    } else {
      _ = @layout.remove(path)
    }

    return
  }

  if not is_from_outside and @try_save(path, outcome) { return }

  // A file that came and went within the burst is some tool's scratch file, and not a step.
  entry = outcome else {
    if @layout.entries.get(path) is some(replaced) { @stand_ins.add(replaced.identity) }
    return
  }

  if is_from_outside and entry.kind is :folder { @imported.add(entry.identity) }
  origin: Origin = if is_from_outside { :outside } else { @origin_of(entry) }
  step: Step = if @layout.entries.has(path) { :replaced(path, origin) } else { :made(path, origin) }

  // Filling a new file and setting its mode are part of making it.
  if origin is not :hard_link_to(_) { @writes.explain(entry.identity) }
  @layout.add_name(path, entry)
  @tell(step, entry)
}

fn Replay.origin_of(self, entry: Entry) -> Origin {
  match entry.kind {
    :folder => :new_folder
    :symlink(target, _) => :symlink_to(target)
    :file(_) | :special => {
      if @layout.name_of(entry.identity) is some(other) { return :hard_link_to(other) }
      if @is_original(entry) {
        return :hard_link_to(@layout.any_name_of(entry.identity) else return :hard_link_to_unseen)
      }

      if @source_of(entry) is some(source) { :copy_of(source) } else { :new_file }
    }
  }
}

// One of the student's files that these contents could have been copied from. An edit may well
// bring back what a backup holds, so only a new file counts as a copy of one.
fn Replay.source_of(self, entry: Entry) -> Text? {
  is_edit = @layout.any_name_of(entry.identity) is not none
  source = @layout.path_with_text_of(entry, (path, other) => is_edit and @is_leftover(path, other))
  if source is not none { return source }
  text = try entry.text()
  for original in @originals.files {
    path = @layout.any_name_of(original.identity) else continue
    if @layout.entries[path].text() != text or text.is_empty() { continue }
    if @seen_saves.may_be_source(@originals, original, entry) { return path }
  }

  none
}

fn Replay.leave(edit self, path: Str, is_folder: Bool) {
  entry = @layout.entries.get(path) else return
  listed_at = @ahead.listed_at.get(entry.identity)
  if listed_at is some(to) and not @layout.entries.has(to) { return @rename(path, to, is_folder) }

  _ = @layout.take_tree(path, is_folder)
  if not @is_ignored(path, entry) { @tell(:moved_out(path), entry) }
}

fn Replay.rename(edit self, from: Str, to: Str, is_folder: Bool) {
  if not is_folder and @try_finish_draft(from, to) { return }
  moving = copy @layout.entries.get(from)
  was_taken = @layout.entries.has(to)
  tree = @layout.take_tree(from, is_folder)
  @layout.put_tree(to, tree)

  entry = moving else return
  if @is_ignored(from, entry) and @is_ignored(to, entry) { return }
  replaces = was_taken and not entry.is_editors(to)
  @tell(if replaces { :moved_over(from, to) } else { :moved(from, to) }, entry)
}

fn Replay.exchange(edit self, path: Str, other: Str) {
  here = @layout.take_tree(path, true)
  there = @layout.take_tree(other, true)
  used = here.map(((suffix, _)) => path + suffix) + there.map(((suffix, _)) => other + suffix)
  @layout.put_tree(path, there)
  @layout.put_tree(other, here)
  @journal.add(:swapped(path, other, used.filter(name => not @layout.entries.has(name))))
}

fn Replay.remove(edit self, path: Str) {
  entry = @layout.remove(path) else return
  if entry.is_editors(path) { return }
  if @layout.name_of(entry.identity) is some(remaining) {
    @tell(:unlinked(path, remaining), entry)
  } else if @is_original(entry)
      and not backups.is_backup(@lesson, @originals, path, entry)
      and @layout.path_with_text_of(entry, (_, _) => false) is some(duplicate) {
    @tell(:deleted_after_copy(path, duplicate), entry)
  } else {
    @tell(:deleted(path), entry)
  }
}

fn Replay.write(edit self, path: Str, outcome: Entry?) {
  entry = @layout.entries.get(path) else return
  if @writes.is_open(path, entry.identity) { return }

  // A stand-in's names may belong to different files.
  linked: List<Text> = if @stand_ins.has(entry.identity) {
    []
  } else {
    @layout.names_of(entry.identity)
  }

  others = linked.filter(name => name != path and not entry.is_editors(name))
  if entry.is_editors(path) and others.is_empty() {
    // It's no step, but the file may yet be given an ordinary name.
    if outcome is some(draft) { @layout.update(Entry { ..entry, kind: draft.kind }) }
    return
  }

  @writes.explain(entry.identity)
  if not linked.is_empty() { @writes.open_file(entry.identity) } else { @writes.open_name(path) }

  // If the file was gone before we looked, what it now holds is unknown.
  latest = outcome else Entry { ..entry, kind: :file(:unreadable) }

  // Even if the contents end up as they were, a reader could have found them half written.
  step: Step = if @source_of(latest) is some(source) and latest.text() != entry.text() {
    :overwrote(path, source, others)
  } else {
    :edited(path, others)
  }

  @layout.update(Entry { ..entry, kind: latest.kind })
  @tell(step, entry)
}

// A new time, owner or count of links isn't a step.
fn Replay.change_mode(edit self, path: Str, outcome: Entry?) {
  entry = @layout.entries.get(path) else return
  if entry.is_editors(path) { return }
  if outcome is some(latest) and latest.mode != entry.mode {
    @layout.update(Entry { ..entry, mode: latest.mode })
    @tell(:changed_mode(path, entry.mode, latest.mode), entry)
  }
}
