// These tests run the real main on a simulated machine, and play a lesson. Those in scenes/ do the
// same for the other topics.
import server/scenarios { run_command }
import ./scenes/terminal { act, offer, passed, start_lesson }

pub fn on_machine(scene: fn()) { scenarios.run(main, autostart: false, scene) }

test "the lessons are listed in order" with scenarios {
  on_machine(() => {
    listed = run_command("lessons").stdout
    expect listed.starts_with("move        Move a file\nrename      Rename a folder\n")
  })
}

test "a lesson is set, followed, hinted at and passed" with scenarios {
  on_machine(() => {
    coach = start_lesson("hard-link")
    expect coach.stdout().ends_with("cd /here/home/practice\n\n")
    expect act(coach, "cp song.txt favorites/song.txt").starts_with("""
      1. You copied 'song.txt' to 'favorites/song.txt'.
      Hint: 'favorites/song.txt' and 'song.txt' are separate files
      """)
    expect act(coach, "touch .song.txt.swp") == ""
    expect act(coach, "rm favorites/song.txt; ln song.txt favorites/song.txt").lines() == [
      "2. You deleted 'favorites/song.txt'.",
      "3. You made 'favorites/song.txt', a hard link to 'song.txt'.",
      passed,
    ]
    expect coach.exit_code() == 0
  })
}

test "destroyed contents call for a reset, but restoring them still passes" with scenarios {
  on_machine(() => {
    coach = start_lesson("move")
    expect act(coach, "rm notes.txt")
      .ends_with("A reset is needed: coach reset /here/home\n{offer} notes.txt\n")
    _ = act(coach, "write notes.txt 'Send the report by Friday.'; mv report.txt archive/report.txt")
    expect coach.exit_code() == 0
  })
}

test "two moves aren't advised when only one is left" with scenarios {
  on_machine(() => {
    coach = start_lesson("swap")
    for said in [act(coach, "mv cats.txt a; mv dogs.txt b"), run_command("check home").stdout] {
      expect not said.contains("belongs at") and said.contains("ln gives a file a new name")
    }
  })
}
