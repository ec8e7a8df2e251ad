// The folder that the student names. It has the practice folder, and beside that the record of the
// attempt, where an `rm -r *` during a lesson doesn't reach it.

import file_trees
import io
import json { Json }
import system
import ./attempts { Findings }
import ./catalog
import ./lessons { Lesson }
import ./originals { Original, Originals }
import ./snapshots { Identity }

const record_name = "coach-attempt.json"

pub type Stage = building | open | over_limit | passed | passed_on_final_state

pub data Record {
  lesson: Lesson,
  stage: Stage,
  originals: Originals = Originals {},
  findings: Findings = Findings {},
}

data SavedRecord {
  lesson: Text,  // a built-in one's name, or the whole text of a teacher's file
  stage: Stage,
  originals: List<SavedOriginal>,
  findings: Findings = Findings {},
}

// A disk's device number can change at a restart, so it's taken from the record's own file.
data SavedOriginal { seed: Text, inode: Int, born: Int? }

SavedRecord is Json { is_saved = true }

pub table Problem | message: LogLine {
  in_use          | "it has other files in it, so name a new or empty folder"
  no_lesson       | "no lesson has been started there"
  damaged         | "its coach-attempt.json is damaged, so start in a new folder"
  watched         | "another coach is watching it"
  restless        | "its files keep changing, so try again when they're still"
  no_answer       | "the coach that's watching it doesn't answer. Is it suspended?"
  removed         | "it was moved or removed, or its coach-attempt.json was"
}

pub type Home {
  pub readonly path: Path,
  pub readonly full_path: Text,
  pub readonly folder: io.Folder,
}

pub fn Home.open(path: Path) -> Home {
  Home { path, full_path: io.real_path(path), folder: io.Folder.open_to_edit(path) }
}

// Starting a lesson empties the practice folder, so this accepts only a folder that's new, empty or
// already the coach's.
pub fn Home.open_or_create(path: Path) -> Home {
  io.make_folders(path)
  home = Home.open(path)
  if not home.folder.list_names().all(name => file_trees.is_unfinished(name)) {
    _ = home.load() catch Problem(:no_lesson) { fail Problem.in_use }
  }

  home
}

// Whoever holds the lock may rebuild the practice folder and save the record.
pub fn Home.try_lock(self, wait: Duration) -> io.Lock? {
  @folder.lock(wait) catch io.Error { reason: :busy, .. } { return none }
}

pub fn Home.check_present(self) {
  is_same =
    io.stat(@path) is some(named) and @folder.stat() is some(opened) and named.is_same_file(opened)
  if not is_same or not @folder.exists(record_name) { fail Problem.removed }
}

pub fn Home.load(self) -> Record {
  file = @folder.open(record_name) catch io.Error { reason: :missing, .. } {
    fail Problem.no_lesson
  }

  contents = file.read_all()
  saved = json.decode_saved<SavedRecord>(contents) catch _ { fail Problem.damaged }
  lesson = catalog.from_source(saved.lesson) else fail Problem.damaged

  device = file.stat().device
  files = saved.originals.map(original => Original {
    seed: original.seed,
    identity: Identity { device, inode: original.inode, born: original.born },
  })

  Record { lesson, stage: saved.stage, originals: Originals { files }, findings: saved.findings }
}

pub fn Home.save(self, record: Record) {
  files = record.originals.files.map(original => SavedOriginal {
    seed: original.seed,
    inode: original.identity.inode,
    born: original.identity.born,
  })

  saved = SavedRecord {
    lesson: record.lesson.source(),
    stage: record.stage,
    originals: files,
    findings: record.findings,
  }

  @folder.save(record_name, json.pretty(json.encode(saved)) + "\n")
}
