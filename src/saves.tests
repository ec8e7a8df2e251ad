// However a file is saved with a backup, that's one step, which costs no move, copy or original.
import io
import system { Disks, FakeDisk }
import unix { FakeWatch }
import ./attempts { Attempt }
import ./coaches { Coach }
import ./editors { Editor }
import ./mistakes
import ./steps { Step }

with Fs, Disk, Disks, FileInfo, FileControl = FakeDisk.new(), Watch = FakeWatch.new()

table Place | suffix: Str {
  bak       | ".bak"
  tilde     | "~"
  outside   | "outside"
}

// With so few lines, a save often brings back the one that a backup holds.
type Line = first | typo | other
type Interlude = nothing | move_it | take_it_out_and_back | restart_the_coach

data Save { editor: Editor, backup: Place, line: Line, then: Interlude }
type Saves = List<Save> where it.size <= 6

fn Coach.save(edit self, path: Str, save: Save) {
  taken = @watch("save {save.editor.name} {save.backup.suffix} {path} {save.line.name}")
  expect taken == [if save.editor is :nano { Step.edited(path, []) } else { :saved(path) }]
}

fn Coach.restart(edit self) {
  // A new coach can't hold a backup that's outside, and the fake disk keeps no times of birth. So
  // if that were deleted, nothing could tell it from the next file to get its number.
  if io.stat("backup") is some(outside) { io.rename("backup", "backup{outside.inode}") }

  state = copy @attempt.state
  @attempt = Attempt.resume(@home, @attempt.lesson, state.snapshot, state.originals)
}

test "any series of saves with backups costs nothing" (saves: Saves, last: Save) {
  is_original = each(true, false)
  goal: Str = if is_original { `file a "first\n"; goal z original a` } else { "goal z line first" }
  moves = saves.count(save => save.then is :move_it)
    + 2 * saves.count(save => save.then is :take_it_out_and_back)
  var coach = Coach.begin("{goal}; limit no-copies; limit max-moves {moves + 1}"), path = "a"
  if not is_original { _ = coach.watch("write a first") }

  for save in saves {
    coach.save(path, save)
    match save.then {
      :nothing => {}
      :move_it => {
        _ = coach.watch("mv {path} {path}a")
        path += "a"
      }
      :take_it_out_and_back => {
        _ = coach.watch("mv-out {path}")
        if save.line is :first { expect coach.attempt.verdict() == :unfinished }
        _ = coach.watch("mv-in {path}")
      }
      // The record has just the originals, and so no backup that was made by copying.
      :restart_the_coach => if is_original and saves.all(made => made.editor is not :kate | :nano) {
        coach.restart()
      }
    }
  }

  coach.save(path, Save { ..last, line: :first })
  left = coach.attempt.state.snapshot.entries.keys().filter(name => name.ends_with(".bak"))
  hints = mistakes.find(coach.attempt.lesson, coach.attempt.state, coach.attempt.moves_left)
  _ = coach.watch("mv {path} z")
  for name in left {
    expect hints.any(hint => hint is :extra(first, others) and (first == name or others.has(name)))
    expect coach.attempt.verdict() == :unfinished
    expect coach.watch("rm {name}") == [:deleted(name)]
  }

  expect coach.attempt.verdict() == :passed
  if saves.all(save => save.then is not :restart_the_coach) {
    expect coach.attempt.history is :complete(_)
  }
}

test "a save may give a file the line that another's backup holds" (earlier: Save, later: Save) {
  var coach = Coach.begin(`file a "first\n"; file b; goal b line first; limit no-copies`)
  coach.save("a", Save { ..earlier, line: :other })
  coach.save("b", Save { ..later, line: :first })
}
