// Recognizes common mistakes, and words a hint for each. Work that simply isn't done yet is no
// mistake, and nothing here affects the verdict.

import ./backups
import ./essentials
import ./examples
import ./goals { State }
import ./lessons { Goal, Lesson, Seed }
import ./names { quoted }
import ./snapshots { Entry }

pub type Mistake =
  | copy_for_move(path: Text, original: Text)
  | rewritten(path: Text, seed: Text)
  | link_for_move(path: Text, old_name: Text)
  | copy_for_hard_link(path: Text, other: Text)
  | hard_link_for_copy(path: Text, other: Text)
  | not_separate(path: Text, other: Text)  // the same, where a limit rules out rm or cp
  | symlink_for_file(path: Text)
  | not_a_file(path: Text)
  | not_a_folder(path: Text)
  | not_a_symlink(path: Text)
  | dangling_symlink(path: Text)
  | symlink_leaves(path: Text)
  | wrong_target(path: Text, wanted: Text)
  | wrong_mode(path: Text, mode: Int, wanted: Int)
  | wrong_contents(path: Text)
  | misplaced(path: Text, wanted: Text)
  | missing(path: Text)
  | moved_out(seed: Text)
  | out_of_moves(may_remove: Bool)
  | extra(first: Text, others: Set<Text>)
  | still_needed(path: Text)  // no mistake, but a warning about a file that another hint faults
  | unreadable_file(path: Text)
  | unreadable_folder

pub fn find(lesson: Lesson, state: State, moves_left: Int?) -> List<Mistake> {
  claim every mistake in result { is_safe_to_move(state, mistake) }
  claim every mistake in result { keeps_limits(lesson, mistake) }
  claim if moves_left is some(left) and left >= 0 { count_moves(result) <= left }

  // A student who gets rid of all that the hints fault, but heeds the warnings, loses nothing.
  claim essentials.are_kept(lesson, state, path => {
    result.has(:still_needed(path)) or every mistake in result { not mistake.dooms(path) }
  })

  found = recognize(lesson, state, moves_left)
  var doomed = Set<Text>()
  for path, _ in state.snapshot.entries {
    invariant every done, _ in state.snapshot.entries {
      _rest.has(done) or doomed.has(done) or every mistake in found { not mistake.dooms(done) }
    }

    if found.any(mistake => mistake.dooms(path)) { doomed.add(path) }
  }

  spared = essentials.among(lesson, state, doomed)
  all = found + spared.map(path => Mistake.still_needed(path))
  prove every path in spared { all.has(:still_needed(path)) }

  all
}

// Whether its hint could lead a student to delete or replace `path`, or any folder above it.
fn Mistake.dooms(self, path: Str) -> Bool {
  claim if self is :still_needed(_) { not result }
  decreases path.size

  folder = names.parent(path)
  @faults(path) or (folder != "" and @dooms(folder))
}

fn Mistake.faults(self, path: Str) -> Bool {
  match self {
    :extra(first, others) => first == path or others.has(path)
    :copy_for_move(at, _)
      | :link_for_move(_, at)
      | :copy_for_hard_link(at, _)
      | :hard_link_for_copy(at, _)
      | :not_separate(at, _)
      | :symlink_for_file(at)
      | :not_a_file(at)
      | :not_a_folder(at)
      | :not_a_symlink(at)
      | :dangling_symlink(at)
      | :symlink_leaves(at)
      | :wrong_target(at, _) => at == path
    :rewritten(_, _)
      | :wrong_mode(_, _, _)
      | :wrong_contents(_)
      | :misplaced(_, _)
      | :missing(_)
      | :moved_out(_)
      | :out_of_moves(_)
      | :still_needed(_)
      | :unreadable_file(_)
      | :unreadable_folder => false
  }
}

// Deleting a folder deletes all that's in it. The claims of `find` take that on trust from `dooms`.
pub proof fn a_doomed_folder_dooms_what_it_holds(mistake: Mistake, path: Str) {
  require names.parent(path) != ""

  claim if mistake.dooms(names.parent(path)) { mistake.dooms(path) }
}

fn recognize(lesson: Lesson, state: State, moves_left: Int?) -> List<Mistake> {
  claim every mistake in result { is_safe_to_move(state, mistake) }
  claim every mistake in result { keeps_limits(lesson, mistake) }
  claim if moves_left is some(left) and left >= 0 { count_moves(result) <= left }

  if state.snapshot.is_partial { return [:unreadable_folder] }

  start = examples.starting_folder(lesson)
  early = early_links(lesson, state)
  var found = List<Mistake>()
  for goal in lesson.goals {
    if early.has(goal) { continue }
    mistake = in_goal(lesson, state, goal) else continue
    is_as_built = state.at(goal.path)?.kind == start.at(goal.path)?.kind
      and in_goal(lesson, start, goal) == mistake
    if not is_as_built { found.push_unique(mistake) }
  }

  // Once an original has been moved onto a copy, any other hint about that copy would destroy it.
  copies =
    found.filter_map(mistake => if mistake is :copy_for_move(path, _) { copy path } else { none })
  found.retain(
    mistake => mistake is :copy_for_move(_, _) or not copies.any(path => mistake.faults(path))
  )

  goal_paths = lesson.goal_paths()
  extras = state.snapshot.entries.filter_map((path, entry) => {
    is_explained =
      found.any(mistake => mistake is :misplaced(at, _) | :copy_for_move(_, at) and at == path)
    if goals.is_extra(goal_paths, path, entry) and not is_explained { copy path } else { none }
  })

  if extras.first() is some(first) { found.push(:extra(first, Set.of(extras[1..]))) }
  advised = found.count(mistake => mistake.advises_a_move())
  needs_one = lesson.goals.any(goal => goal.want is :original(_) and not state.meets(goal))
  if moves_left is some(left) and (advised > left or (needs_one and left == 0)) {
    found.retain(mistake => not mistake.advises_a_move())
    found.push(:out_of_moves(not lesson.limits.any(limit => limit is :always_whole(_))))
  }

  found
}

// The goals whose link leads nowhere yet, but will be right once the rest of the task is done.
fn early_links(lesson: Lesson, state: State) -> List<Goal> {
  dangling = lesson.goals.filter(goal => {
    goal.want is :symlink_to(_) and state.at(goal.path)?.kind is some(:symlink(_, :nowhere))
  })

  if dangling.is_empty() { return [] }
  var finished = examples.finished_folder(lesson)
  for goal in dangling {
    finished.snapshot.entries[goal.path] = state.snapshot.entries[goal.path]
  }

  finished.snapshot.resolve_links()
  dangling.filter(goal => finished.meets(goal))
}

fn Mistake.advises_a_move(self) -> Bool {
  self is :copy_for_move(_, _) | :misplaced(_, _) | :moved_out(_)
}

spec fn count_moves(found: [Mistake]) -> Int {
  found.count(mistake => mistake is :copy_for_move(_, _) | :misplaced(_, _) | :moved_out(_))
}

// A move that a hint asks for lands on a free name, or on a mere copy of the file that's moved.
spec fn is_safe_to_move(state: State, mistake: Mistake) -> Bool {
  entries = state.snapshot.entries
  match mistake {
    :misplaced(from, to) => entries.has(from) and not entries.has(to)
    :copy_for_move(to, from) => entries.get(from) is some(moved)
      and entries.get(to) is some(replaced)
      and replaced.kind is :file(:text(_))
      and replaced.kind == moved.kind
      and every original in state.originals.files {
        not original.identity.is_same_file(replaced.identity)
      }
    else => true
  }
}

// No hint asks for a forbidden copy, or to move or remove a file that has to stay whole.
spec fn keeps_limits(lesson: Lesson, mistake: Mistake) -> Bool {
  every limit in lesson.limits {
    match mistake {
      :misplaced(path, _) | :copy_for_move(_, path) | :link_for_move(_, path) =>
        limit != :always_whole(path)
      :hard_link_for_copy(path, _) => limit != :always_whole(path) and limit != :no_copies
      :out_of_moves(true) => limit is not :always_whole(_)
      else => true
    }
  }
}

fn stays_whole(lesson: Lesson, path: Str) -> Bool { lesson.limits.has(:always_whole(path)) }

fn may_move_from(lesson: Lesson, path: Str, seed: Seed) -> Bool {
  not stays_whole(lesson, path) and not lesson.wants(path, :original(seed))
}

// Whether the original has to give up the name that it began with, which may then be removed.
fn has_to_leave(lesson: Lesson, seed: Seed) -> Bool {
  not stays_whole(lesson, seed.path) and lesson.goals.any(goal => {
    goal.path == seed.path and match goal.want {
      :absent | :folder | :symlink_to(_) => true
      :original(wanted) | :contents_of(wanted) => wanted != seed
      :line(line) => line != seed.text.trim_end()
      :hard_link_to(_) | :separate_from(_) | :mode(_) => false
    }
  })
}

fn in_goal(lesson: Lesson, state: State, goal: Goal) -> Mistake? {
  claim if result is some(mistake) {
    is_safe_to_move(state, mistake) and keeps_limits(lesson, mistake)
  }

  path = goal.path
  entry = state.at(path) else return in_missing_file(lesson, state, goal)
  if goal.want is :original(seed)
      and seed.path != path
      and state.is_named(entry, seed.path)
      and has_to_leave(lesson, seed) {
    return :link_for_move(path, seed.path)
  }

  if state.meets(goal) { return none }
  match goal.want {
    :absent => none
    :folder => :not_a_folder(path)
    :original(seed) => in_kind(path, entry) else in_original(lesson, state, path, entry, seed)
    :contents_of(_) | :line(_) => in_kind(path, entry) else in_contents(lesson, path, entry)
    :hard_link_to(other) if state.at(other) is none => in_kind(path, entry)
    :hard_link_to(other) => in_kind(path, entry) else :copy_for_hard_link(path, other)
    :separate_from(other) if stays_whole(lesson, path) or lesson.limits.has(:no_copies) =>
      :not_separate(path, other)
    :separate_from(other) => :hard_link_for_copy(path, other)
    :symlink_to(wanted) => in_symlink(path, entry, wanted)
    :mode(_) if lesson.seed_at(path)?.mode == entry.mode => none
    :mode(wanted) if entry.kind is :folder and not lesson.wants_file_at(path) =>
      :wrong_mode(path, entry.mode, wanted)
    :mode(_) if lesson.wants(path, :folder) => none
    :mode(wanted) => in_kind(path, entry) else :wrong_mode(path, entry.mode, wanted)
  }
}

fn in_missing_file(lesson: Lesson, state: State, goal: Goal) -> Mistake? {
  if goal.want is :original(seed) | :contents_of(seed) {
    for path in state.names_of_original(seed) {
      if backups.is_backup(lesson, state.originals, path, state.snapshot.entries[path]) { continue }
      if is_stray(lesson, path, seed, goal) { return :misplaced(path, goal.path) }
    }

    if state.moved_out.has(seed.path) { return :moved_out(seed.path) }
  }

  was_there = lesson.seed_at(goal.path) is not none or lesson.folders.has(goal.path)
  if was_there and goal.want is not :absent | :mode(_) { :missing(goal.path) } else { none }
}

// Whether the original at `path` should move to the goal's path. It shouldn't if it began there, or
// if that would just leave another copy's place empty.
fn is_stray(lesson: Lesson, path: Str, seed: Seed, goal: Goal) -> Bool {
  lesson.seed_at(path) != seed
    and may_move_from(lesson, path, seed)
    and (goal.path == seed.path or not lesson.wants(path, goal.want))
}

fn in_kind(path: Str, entry: Entry) -> Mistake? {
  match entry.kind {
    :file(_) => none
    :symlink(_, _) => :symlink_for_file(path)
    :folder | :special => :not_a_file(path)
  }
}

fn in_original(lesson: Lesson, state: State, path: Str, entry: Entry, seed: Seed) -> Mistake? {
  if entry.text() != seed.text { return in_contents(lesson, path, entry) }
  if state.originals.seed_of(entry.identity) is some(own) { return :rewritten(path, own) }

  var spoiled: Text? = none
  for other_path in state.names_of_original(seed) {
    if state.at(other_path)?.text() == seed.text {
      if may_move_from(lesson, other_path, seed) { return :copy_for_move(path, other_path) }
      return :copy_for_hard_link(path, other_path)
    }

    spoiled = other_path
  }

  // If it was moved out, any version that's still here is only an editor's backup.
  if state.moved_out.has(seed.path) { return :moved_out(seed.path) }
  :rewritten(try spoiled, seed.path)
}

fn in_contents(lesson: Lesson, path: Str, entry: Entry) -> Mistake? {
  if entry.kind is :file(:unreadable) { return :unreadable_file(path) }
  is_as_built = lesson.seed_at(path) is some(seed) and entry.text() == seed.text
  if is_as_built { none } else { :wrong_contents(path) }
}

fn in_symlink(path: Str, entry: Entry, wanted: Str) -> Mistake {
  match entry.kind {
    :symlink(_, :inside(_)) => :wrong_target(path, wanted)
    :symlink(_, :outside) => :symlink_leaves(path)
    :symlink(_, :nowhere) => :dangling_symlink(path)
    :file(_) | :folder | :special => :not_a_symlink(path)
  }
}

pub fn Mistake.hint(self) -> Text {
  match self {
    :copy_for_move(path, original) => "{quoted(path)} is only a copy. The original is at "
      + "{quoted(original)}, so don't delete that: move it with mv."
    :rewritten(path, seed) => "{quoted(path)} is the file that began as {quoted(seed)}, with other "
      + "contents. Writing or copying into a file changes what it holds, and not which file it is."
    :link_for_move(path, old_name) => "{quoted(path)} and {quoted(old_name)} are two names of one "
      + "file. A move leaves only one."
    :copy_for_hard_link(path, other) => "{quoted(path)} and {quoted(other)} are separate files, as "
      + "ls -i shows. Copying or replacing a file makes a new one, and ln gives one a second name."
    :hard_link_for_copy(path, other) => "{quoted(path)} is a hard link to {quoted(other)}, so an "
      + "edit would change both. Remove it, and make a separate file with cp."
    :not_separate(path, other) => "{quoted(path)} is a hard link to {quoted(other)}, so an edit "
      + "would change both. The task needs separate files."
    :symlink_for_file(path) => "{quoted(path)} is a symbolic link, which only points to a name. "
      + "The task needs the file itself there."
    :not_a_file(path) => "{quoted(path)} should be a regular file. ls -ld shows what it is."
    :not_a_folder(path) => "{quoted(path)} should be a folder. cp and mv don't make one for you, "
      + "so use mkdir first."
    :not_a_symlink(path) => "{quoted(path)} isn't a symbolic link. ln needs -s to make one."
    :dangling_symlink(path) => "{quoted(path)} leads nowhere. A relative target starts from the "
      + "link's own folder, and not from where you ran ln."
    :symlink_leaves(path) => "The target of {quoted(path)} is absolute or leaves the practice "
      + "folder. Use a relative one that stays inside."
    :wrong_target(path, wanted) =>
      "{quoted(path)} doesn't lead to {quoted(wanted)}. ls -l shows its target."
    :wrong_mode(path, mode, wanted) =>
      "{quoted(path)} is {mode_in_words(mode)}, but should be {mode_in_words(wanted)}."
    :wrong_contents(path) => "{quoted(path)} doesn't hold what the task needs. Look at it with cat."
    :misplaced(path, wanted) =>
      "The file that belongs at {quoted(wanted)} is now at {quoted(path)}."
    :missing(path) => "{quoted(path)} is gone, but it has to be there at the end."
    :moved_out(seed) => "The file that began as {quoted(seed)} is now outside the practice folder. "
      + "Move it back in, under a name that's free."
    :out_of_moves(may_remove) => "You have too few moves left. ln gives a file a new name without "
      + if may_remove { "moving it, and then the old one can be removed." } else { "moving it." }
    :extra(first, others) if others.is_empty() =>
      "{quoted(first)} isn't part of the goal, so it can't be there at the end."
    :extra(first, others) => "{quoted(first)} and {others.size} more aren't part of the goal, so "
      + "they can't be there at the end."
    :still_needed(path) => "Don't delete or replace {quoted(path)} yet: the task still needs it."
    :unreadable_file(path) => "I can't read {quoted(path)}. chmod u+r would let me."
    :unreadable_folder =>
      "I can't look inside every folder. chmod u+rx on the locked one would let me."
  }
}

// Such as "rw-r--r-- (644)".
fn mode_in_words(mode: Int) -> Text {
  var letters = ""
  for position, letter in "rwxrwxrwx".char_list() {
    // Setuid, setgid and the sticky bit each share an x's place.
    is_special = letter == 'x' and (mode & (0o4000 >> (position / 3))) != 0
    (set, unset) = if not is_special {
      (letter, '-')
    } else if position == 8 {
      ('t', 'T')
    } else {
      ('s', 'S')
    }

    letters.push_char(if (mode & (0o400 >> position)) != 0 { set } else { unset })
  }

  "{letters} ({mode.to_radix(8, 3)})"
}
