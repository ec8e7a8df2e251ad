// Gathers changes into bursts, each with a snapshot that was taken while the folder was still. So a
// command that's halfway done, such as an editor's save, isn't judged.

import file_watch
import io
import system
import tasks
import unix { Change }
import ./backups
import ./names
import ./practice
import ./snapshots { Snapshot }
import ./survey
import ./suspensions { Suspensions }

// How often to look when nothing is reported. inotify misses some changes, such as a write through
// a hard link that's outside the folder.
const poll_interval = 1s

// A pause this long ends a burst.
const quiet_time = 200ms

// It takes this long if a save seems to be halfway done, since a busy disk can hold an editor up.
const stall_time = 1s

// If the folder has no such pause for this long, we try for a snapshot between two changes.
const patience = 2s

// A change can be seen slightly before it's reported, so a snapshot is trusted only after this.
const report_delay = 50ms

// A change has no time on it. If it's read this soon after a suspension, it counts as made during
// it.
const catch_up_time = 20ms

// By this time a coach has seen a change, even one that wasn't reported, unless it's held up.
pub const notice_time = max(poll_interval, stall_time) + quiet_time * 2

// Beyond this, a burst's changes are dropped and count as missed, as when the kernel's queue fills.
const max_burst_changes = 100_000

pub data Burst { changes: List<Change>, after: Snapshot, has_missed_events: Bool }

pub type Observer {
  // This is none once the system has run out of watches, and then we only poll.
  watch: file_watch.TreeWatch?,
  // This is none for a command that only takes a snapshot.
  suspended: Suspensions?,
  pending: List<Change> = [],
  has_missed_events: Bool = false,
  // The names like an editor's that were hard links to the student's files at the last look.
  disguised: Set<Text> = Set(),
  // The names in this burst that were written and not yet closed, or were moved aside as a backup.
  half_saved: Set<Text> = Set(),
}

// It watches the folder above the practice folder, and so outlives an `rm -r` of that.
pub fn Observer.start(home: Path, take suspended: Suspensions? = none) -> Observer {
  watch = file_watch.watch_tree(home, []) catch io.Error { reason: :too_many, .. } {
    return Observer { watch: none, suspended }
  }

  Observer { watch, suspended }
}

// Returns within a few seconds. It returns none if the folder hasn't been still, and then keeps the
// changes for the next call.
pub fn Observer.next(edit self, home: io.Folder) -> Burst? {
  if not @pending.is_empty() or @wait_for_activity(poll_interval) {
    deadline = Clock.monotonic() + patience
    while Clock.monotonic() < deadline and @wait_for_activity(@final_pause()) {}
  }

  @look(home)
}

fn Observer.final_pause(self) -> Duration {
  if @half_saved.is_empty() { quiet_time } else { stall_time }
}

// For a caller that has no earlier snapshot. Returns none if the folder keeps changing.
pub fn Observer.first_snapshot(edit self, home: io.Folder) -> Snapshot? {
  (@look(home) else @next(home) else @next(home))?.after
}

// Whether the burst that `next` has just returned is still the latest.
pub fn Observer.is_still(edit self) -> Bool { not @wait_for_activity(report_delay) }

// Drops what's reported of the coach's own move of `path`, or a folder above it, into the practice
// folder. That also starts watching those folders, before the student is told that they're there.
pub fn Observer.overlook_arrival(edit self, path: Str) {
  deadline = Clock.monotonic() + patience
  while @wait_for_activity(report_delay) and Clock.monotonic() < deadline {}

  arrival = @pending.find_where(change => change.kind is :moved_here and leads_to(change, path))
  if arrival is some(position) { _ = @pending.remove(position) }
  @pending.retain(change => not (change.was_listed and leads_to(change, path)))
}

fn leads_to(change: Change, path: Str) -> Bool {
  names.is_within(path, system.decode_file_name(change.name))
}

fn Observer.look(edit self, home: io.Folder) -> Burst? {
  @half_saved.clear()  // It's no longer waited for, and a late close changes no snapshot.
  after = survey.take_snapshot(home, practice.folder_name)
  @disguised = after.disguised_names()
  if @wait_for_activity(report_delay) { return none }
  if @watch is none {
    @has_missed_events = true
    if survey.take_snapshot(home, practice.folder_name) != after { return none }
  }

  Burst {
    changes: replace(edit @pending, []),
    after,
    has_missed_events: replace(edit @has_missed_events, false),
  }
}

fn Observer.wait_for_activity(edit self, time: Duration) -> Bool {
  deadline = Clock.monotonic() + time
  var is_active = false, remaining = time
  while not is_active and remaining > 0s {
    var changes = @next_changes(min(remaining, suspensions.check_interval)) else []
    if edit @suspended is some(suspension) and suspension.has_just_ended() {
      changes.append(@queued_changes())
      is_active = changes.any(change => alters_practice_folder(change))
      if is_active { @has_missed_events = true }
    }

    for change in take changes {
      if @record(change) { is_active = true }
    }

    remaining = deadline - Clock.monotonic()
  }

  is_active
}

fn alters_practice_folder(change: Change) -> Bool {
  change.kind is not :closed_after_write and change.name.cut('/').0 == practice.folder_name.bytes
}

fn Observer.queued_changes(edit self) -> List<Change> {
  deadline = Clock.monotonic() + catch_up_time
  var queued = List<Change>()
  while Clock.monotonic() < deadline and @next_changes(catch_up_time) is some(changes) {
    queued.append(changes)
  }

  queued
}

fn Observer.next_changes(edit self, time: Duration) -> List<Change>? {
  tasks.limit_waits(time, () => {
    if edit @watch is some(watch) {
      { return watch.next() } catch io.Error { reason: :too_many, .. } {}
    }

    @watch = none
    _ = tasks.sleep(forever)  // The time limit ends this.
    none
  })
}

// Returns whether the change could make a snapshot out of date.
fn Observer.record(edit self, take change: Change) -> Bool {
  if change.kind is :events_lost or @pending.size == max_burst_changes {
    @has_missed_events = true
    @pending.clear()
    @half_saved.clear()
    return true
  }

  name = change.name.strip_prefix("{practice.folder_name}/") else return false
  if change.kind is :unreadable { @has_missed_events = true }
  path = system.decode_file_name(name)
  if change.kind is :closed_after_write { return @half_saved.swap_remove(path) }

  // An editor may write to its swap file at every keystroke, so that doesn't hold up a burst.
  is_busywork =
    change.kind is :written and names.is_editor_temporary(path) and not @disguised.has(path)
  relative = Change { ..change, name }
  if not is_busywork { @follow_save(path, change) }
  if not is_busywork or @pending.last() != relative { @pending.push(relative) }
  not is_busywork
}

fn Observer.follow_save(edit self, path: Str, change: Change) {
  if change.kind is :written { @half_saved.add(path) }
  if change.kind is not :moved_here { return }

  _ = @half_saved.swap_remove(path)
  if @pending.last() is some(departure) and departure.move_id == change.move_id {
    from = system.decode_file_name(departure.name)
    if names.is_editor_temporary(path) or path == from + backups.bak_suffix {
      @half_saved.add(from)
    }
  }
}
