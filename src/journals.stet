// The steps of a burst so far. A step that may have made a save's backup is held back until we know
// whether a save follows it. saves.stet decides that.

import ./snapshots { Entry }
import ./steps { Step }

// A step that put the file at `path` aside, or made a spare of it. `bak_path` is where, if that's
// the file's .bak.
pub data Backup { step: Step, path: Text, old_version: Entry, bak_path: Text? = none }

// One step that makes a file may come between a backup and its save, since it may be the draft.
type HeldBack { backup: Backup, making: Step? = none }

pub type Journal { earlier: List<Step> = [], held_back: HeldBack? = none }

pub fn Journal.new() -> Journal { Journal {} }

pub fn Journal.steps(self) -> List<Step> {
  var all = copy self
  all.settle()
  all.earlier
}

pub fn Journal.latest(self) -> read Step? {
  held = @held_back else return @earlier.last()
  held.making else held.backup.step
}

pub fn Journal.add(edit self, take step: Step) {
  if step is :made(_, _) and edit @held_back is some(held) and held.making is none {
    held.making = step
    return
  }

  @settle()
  @earlier.push(step)
}

pub fn Journal.hold_back(edit self, take backup: Backup) {
  @settle()
  @held_back = HeldBack { backup }
}

// Lets what's held back stand as the student's own steps.
pub fn Journal.settle(edit self) {
  held = @held_back.take() else return
  @earlier.push(held.backup.step)
  if held.making is some(step) { @earlier.push(step) }
}

// The backup of `path`, if making it was the latest step.
pub fn Journal.latest_backup(self, path: Str) -> read Backup? {
  held = try @held_back
  if held.backup.path == path and held.making is none { held.backup } else { none }
}

// The backup of `path`, if the last two steps made it and `draft`, in either order.
pub fn Journal.backup_beside_draft(self, path: Str, draft: Str) -> read Backup? {
  held = try @held_back
  other: read Step? = held.making else @earlier.last()
  if held.backup.path == path and (try other).creates(draft) { held.backup } else { none }
}

pub fn Journal.drop_latest(edit self) {
  edit held = @held_back else {
    _ = @earlier.pop()
    return
  }

  if held.making.take() is none { @held_back = none }
}

// Drops the making of the draft that `backup_beside_draft` found.
pub fn Journal.drop_draft(edit self) {
  edit held = @held_back else panic("a backup is held back")
  if held.making.take() is none { _ = @earlier.pop() }
}
