// Puts back one starting file that was destroyed, or says why not.

import ./attempts { Attempt }
import ./restored_files { RestoredFile }
import ./goals { State }
import ./homes { Home, Record, Stage }
import ./lessons { Lesson, Seed }
import ./names { quoted }

pub data Refusal { reason: Text }

fn refusal(reason: Str) -> Refusal { Refusal { reason } }

// Returns the file that began at `path`, if it may be put back.
pub fn allow(lesson: Lesson, stage: Stage, state: State, path: Str) -> Seed {
  claim if succeeds {
    stage is :open
      and lesson.files.has(result)
      and result.path == path
      and not state.snapshot.entries.has(path)
  }

  match stage {
    :open => {}
    :passed | :passed_on_final_state => fail refusal("this attempt has passed")
    :over_limit => fail refusal("this attempt broke a limit, so it needs a reset")
    :building => fail refusal("the practice folder wasn't fully built, so it needs a reset")
  }

  seed = lesson.files.first_where(file => file.path == path)
    else fail refusal("it isn't a starting file's path, from the practice folder")

  if state.at(path) is not none { fail refusal("something has that name") }
  if state.has_lost_file(seed) or state.has_lost_contents(seed) { return seed }

  fail refusal(match state.names_of_original(seed).first() {
    some(name) => "it isn't destroyed, and is now at {quoted(name)}"
    none if state.snapshot.is_partial => "it may be in a folder that I can't look inside"
    none => "it isn't destroyed, and is now outside the practice folder"
  })
}

// The caller holds the home's lock. `record` is what's saved there, and the attempt is up to date.
pub fn put_back(home: Home, record: Record, edit attempt: Attempt, path: Str) {
  claim before RestoredFile.new(_, made) { allow returned made }
  claim before Home.save(_, _) { allow returned _ }
  claim before RestoredFile.move_in(_, _) { Home.save returned _ }

  // It's no step, and undoes none.
  claim attempt.history == old attempt.history

  found = attempt.state_for_restoring() catch e { fail refusal("{e}") }
  seed = allow(record.lesson, record.stage, found, path)
  file = RestoredFile.new(home.folder, seed) catch e { fail refusal("{e}") }
  restored = {
    state = found.with_restored(seed, file.fill())

    // The record comes first, so that the file is never there without counting as the original.
    home.save(Record { ..record, originals: state.originals })
    file.move_in(home.folder)
    state
  } catch e {
    file.discard(home.folder)
    if home.load() != record { home.save(record) }
    fail refusal("{e}")
  }

  file.finish(home.folder)
  attempt.take_in_restore(home.folder, restored, path)
}
