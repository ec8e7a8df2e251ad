// Replays a burst's events over the snapshot that came before it, and says what steps they were.

import ./events { Event }
import ./layouts { Layout }
import ./originals { Originals }
import ./snapshots { Entry, Identity, Snapshot }
import ./steps { Origin, Step }

pub type Replay {
  pub readonly steps: List<Step> = [],
  pub readonly originals: Originals,
  layout: Layout,
  // The files whose new contents a step already accounts for. One command may write many times.
  written: Set<Identity> = Set(),
}

pub fn replay(before: Snapshot, burst: [Event], take known: Originals) -> Replay {
  var state = Replay { originals: known, layout: Layout.of(before) }
  for event in burst { state.apply(event) }
  state
}

fn Replay.apply(edit self, event: Event) {
  match event.kind {
    :created | :listed => @appear(event.path, event.outcome, is_from_outside: false)
    :arrived => @appear(event.path, event.outcome, is_from_outside: true)
    :left => @leave(event.path, event.is_folder)
    :renamed(to) => @rename(event.path, to, event.is_folder)
    :swapped(other) => @exchange(event.path, other)
    :removed => @remove(event.path)
    :written => @write(event.path, event.outcome)
    :metadata_changed => @change_mode(event.path, event.outcome)
  }
}

fn Replay.tell(edit self, take step: Step) { @steps.push(step) }

fn Replay.appear(edit self, path: Str, outcome: Entry?, is_from_outside: Bool) {
  // A file that came and went within the burst is some tool's scratch file, and not a step.
  entry = outcome else return
  origin: Origin = if is_from_outside { :outside } else { @origin_of(entry) }
  @tell(if @layout.entries.has(path) { :replaced(path, origin) } else { :made(path, origin) })

  if origin is :hard_link_to(other) {
    @layout.put(path, @layout.entries[other])
  } else {
    // Filling a new file and setting its mode are part of making it.
    @written.add(entry.identity)
    @layout.put(path, entry)
  }
}

fn Replay.origin_of(self, entry: Entry) -> Origin {
  match entry.kind {
    :folder => :new_folder
    :symlink(target, _) => :symlink_to(target)
    :file(_) | :special => {
      if @layout.name_of(entry.identity) is some(other) { return :hard_link_to(other) }
      if @originals.seed_of(entry.identity) is not none { return :outside }
      if @layout.path_with_text_of(entry) is some(source) { :copy_of(source) } else { :new_file }
    }
  }
}

fn Replay.leave(edit self, path: Str, is_folder: Bool) {
  if not @layout.entries.has(path) { return }
  _ = @layout.take_tree(path, is_folder)
  @tell(:moved_out(path))
}

fn Replay.rename(edit self, from: Str, to: Str, is_folder: Bool) {
  if @layout.entries.has(from) {
    @tell(if @layout.entries.has(to) { :moved_over(from, to) } else { :moved(from, to) })
  }

  tree = @layout.take_tree(from, is_folder)
  @layout.put_tree(to, tree)
}

fn Replay.exchange(edit self, path: Str, other: Str) {
  here = @layout.take_tree(path, true)
  there = @layout.take_tree(other, true)
  @layout.put_tree(path, there)
  @layout.put_tree(other, here)
  @tell(:swapped(path, other))
}

fn Replay.remove(edit self, path: Str) {
  entry = @layout.remove(path) else return
  if @layout.name_of(entry.identity) is some(remaining) {
    @tell(:unlinked(path, remaining))
  } else if @originals.seed_of(entry.identity) is not none
      and @layout.path_with_text_of(entry) is some(duplicate) {
    @tell(:deleted_after_copy(path, duplicate))
  } else {
    @tell(:deleted(path))
  }
}

fn Replay.write(edit self, path: Str, outcome: Entry?) {
  entry = @layout.entries.get(path) else return
  if not @written.add(entry.identity) { return }
  latest = outcome else return @tell(:edited(path))
  if entry.text() is not none and entry.text() == latest.text() { return }

  @tell(match @layout.path_with_text_of(latest) {
    some(source) => :overwrote(path, source)
    none => :edited(path)
  })

  @layout.update(Entry { ..entry, kind: latest.kind })
}

// A new time, owner or count of links isn't a step.
fn Replay.change_mode(edit self, path: Str, outcome: Entry?) {
  entry = @layout.entries.get(path) else return
  if outcome is some(latest) and latest.mode != entry.mode {
    @tell(:changed_mode(path, entry.mode, latest.mode))
    @layout.update(Entry { ..entry, mode: latest.mode })
  }
}
