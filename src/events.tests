fn change(kind: unix.ChangeKind, name: Str, is_folder: Bool = false) -> List<Change> {
  [Change { id: 1, kind, name: name.bytes, move_id: 7, is_folder }]
}

fn rename(from: Str, to: Str, is_folder: Bool = false) -> List<Change> {
  change(:moved_away, from, is_folder) + change(:moved_here, to, is_folder)
}

// Describes each event. A file that's left at the end is known by its position in `paths`.
fn told(changes: [Change], paths: [Str]) -> Text {
  var after = Snapshot {}
  for inode, path in paths {
    identity = snapshots.Identity { device: 1, inode }
    after.entries[path] = Entry { identity, mode: 0o644, kind: :file(:other("")) }
  }

  from_changes(changes, after)
    .map(event => "{event.path} {event.kind} {event.outcome?.identity.inode else -1}")
    .join("; ")
}

test "the halves of a move are paired, and a lone half crosses the folder's edge" {
  expect told(rename("a", "b"), ["b"]) == `a renamed("b") 0`
  expect told(change(:moved_away, "a"), []) == "a left -1"
  expect told(change(:moved_here, "a"), ["a"]) == "a arrived 0"
}

test "a file is followed through later renames, even if its name is used again" {
  changes = change(:created, "a") + rename("a", "b") + change(:created, "a")
  expect told(changes, ["a", "b"]) == `a created 1; a renamed("b") 1; a created 0`
}

test "a file is followed when its folder is renamed" {
  changes = change(:created, "d/a") + change(:created, "ee") + rename("d", "e", is_folder: true)
  expect told(changes, ["e", "e/a", "ee"]) == `d/a created 1; ee created 2; d renamed("e") 0`
}

test "a file that was deleted isn't confused with the next of its name" {
  changes = change(:written, "a") + change(:removed, "a") + change(:created, "a")
  expect told(changes, ["a"]) == "a written -1; a removed -1; a created 0"
}

test "an exchange is told apart from a move there and back" {
  changes = rename("a", "b") + rename("b", "a")
  expect told(changes, ["a"]) == `a renamed("b") 0; b renamed("a") 0`
  expect told(changes, ["a", "b"]) == `b swapped("a") 0`
  expect told(changes + change(:removed, "b"), ["a"]) == `b swapped("a") 0; b removed -1`
}
