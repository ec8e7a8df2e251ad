// These tests run the real main on a simulated machine, and play a lesson. Those in scenes/ do the
// same for the other topics.
import server/scenarios { run_command }
import ./scenes/terminal { act, offer, passed, start_lesson }

pub fn on_machine(scene: fn()) { scenarios.run(main, autostart: false, scene) }

test "the lessons are listed in order" with scenarios {
  on_machine(() => {
    listed = run_command("lessons").stdout
    expect listed.starts_with("move        Move a file\nrename      Rename a folder\n")
  })
}

test "a lesson is set, followed, hinted at and passed" with scenarios {
  on_machine(() => {
    coach = start_lesson("hard-link")
    expect coach.stdout().ends_with("cd /here/home/practice\n\n")
    expect act(coach, "cp song.txt favorites/song.txt").starts_with("""
      1. You copied 'song.txt' to 'favorites/song.txt'.
      Hint: 'favorites/song.txt' and 'song.txt' are separate files
      """)
    expect act(coach, "touch .song.txt.swp") == ""
    expect act(coach, "rm favorites/song.txt; ln song.txt favorites/song.txt").lines() == [
      "2. You deleted 'favorites/song.txt'.",
      "3. You made 'favorites/song.txt', a hard link to 'song.txt'.",
      passed,
    ]
    expect coach.exit_code() == 0
  })
}

test "destroyed contents call for a reset, but restoring them still passes" with scenarios {
  on_machine(() => {
    coach = start_lesson("move")
    expect act(coach, "rm notes.txt")
      .ends_with("A reset is needed: coach reset /here/home\n{offer} notes.txt\n")
    _ = act(coach, "write notes.txt 'Send the report by Friday.'; mv report.txt archive/report.txt")
    expect coach.exit_code() == 0
  })
}

test "two moves aren't advised when only one is left" with scenarios {
  on_machine(() => {
    coach = start_lesson("swap")
    for said in [act(coach, "mv cats.txt a; mv dogs.txt b"), run_command("check home").stdout] {
      expect not said.contains("belongs at") and said.contains("ln gives a file a new name")
    }
  })
}

test "a symbolic link is hinted at until it's right" with scenarios {
  on_machine(() => {
    coach = start_lesson("symlink")
    expect act(coach, "cp releases/v2.txt site/current.txt").lines() == [
      "1. You copied 'releases/v2.txt' to 'site/current.txt'.",
      "Hint: 'site/current.txt' isn't a symbolic link. ln needs -s to make one.",
    ]
    expect act(coach, "ln -sf ../releases/v1.txt site/current.txt").lines() == [
      "2. You replaced 'site/current.txt' in one step with a symbolic link to '../releases/v1.txt'.",
      "Hint: 'site/current.txt' doesn't lead to 'releases/v2.txt'. ls -l shows its target.",
    ]
    expect act(coach, "ln -sf ../releases/v2.txt site/current.txt").ends_with("{passed}\n")
  })
}

test "only 20 steps of a burst are printed, but all are counted" with scenarios {
  on_machine(() => {
    coach = start_lesson("move")
    made = List.filled_by(25, index => "f{(index + 1).zero_pad(2)}")
    said = act(coach, made.map(name => "touch {name}").join("; "))
    printed = List.filled_by(20, index => "{index + 1}. You made '{made[index]}', a new file.\n")
    expect said == printed.join("") + """
      ... and 5 more.
      Hint: 'f01' and 24 more aren't part of the goal, so they can't be there at the end.

      """
    expect act(coach, "mkdir z").starts_with("26. You made 'z', a new folder.\n")
  })
}

test "a write to a file with three names is told as one to them all" with scenarios {
  on_machine(() => {
    coach = start_lesson(
      "file a; link b a; link c a; goal a line x; goal b hard-link a; goal c hard-link a"
    )
    expect act(coach, "write a x").lines()
      == ["1. You wrote to 'a' in place, and so to 'b' and every other name of that file.", passed]
  })
}

test "a hard link from outside passes, and a resume then just says so" with scenarios {
  on_machine(() => {
    coach = start_lesson("move")
    _ = act(coach, "mv-out report.txt")
    expect act(coach, "ln-in archive/report.txt").lines()
      == ["2. You made 'archive/report.txt', a hard link to one of the lesson's files.", passed]
    expect run_command("resume home") == scenarios.CommandResult { stdout: "{passed}\n" }
  })
}
