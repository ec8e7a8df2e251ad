// What the coach says of editors' saves and their backups.
import tasks
import server/scenarios { run_command }
import /src/main { on_machine }
import ./terminal { act, expect_refusal, passed, start_lesson, type_commands, type_each }

const edit_and_move =
  `file a "old\n"; file b; folder d; goal a line new; goal d/b original b; limit max-moves 1`

test "an editor's save is remembered after the coach is stopped" with scenarios {
  on_machine(() => {
    coach = start_lesson("move")
    _ = act(coach, "vim report.txt")
    coach.signal(:kill)
    _ = act(coach, "mv report.txt archive/report.txt")
    expect run_command("check home").exit_code == 0
  })
}

test "an editor that stalls while it saves destroys nothing" with scenarios {
  on_machine(() => {
    coach = start_lesson("move")
    type_commands("mv report.txt report.txt~")
    _ = tasks.sleep(500ms)
    expect act(coach, "cp report.txt~ report.txt; rm report.txt~")
      == "1. You saved 'report.txt' as a new file, which took the old one's place.\n"
  })
}

test "sed's save with a ~ backup costs no move" with scenarios {
  on_machine(() => {
    coach = start_lesson(edit_and_move)
    type_each(coach, "save sed ~ a new")
    expect act(coach, "mv b d/b").lines() == ["2. You moved 'b' to 'd/b'.", passed]
  })
}

test "a .bak that a save leaves costs no move, but is extra" with scenarios {
  on_machine(() => {
    coach = start_lesson(edit_and_move)
    type_each(coach, "save {each("sed", "perl")} .bak a new; mv b d/b")
    checked = run_command("check home")
    expect checked.exit_code == 1 and checked.stdout.contains("'a.bak' isn't part of the goal")
    expect act(coach, "rm a.bak").lines() == ["3. You deleted 'a.bak'.", passed]
  })
}

test "a .bak stands in for an original that a save spoiled" with scenarios {
  on_machine(() => {
    coach = start_lesson("move")
    expect act(coach, "save sed .bak notes.txt 'Send the report by Monday.'")
      .ends_with("Don't delete or replace 'notes.txt.bak' yet: the task still needs it.\n")
    expect run_command("check home").exit_code == 1
    expect act(coach, "rm notes.txt").lines() == [
      "2. You deleted 'notes.txt'.",
      "Hint: The file that belongs at 'notes.txt' is now at 'notes.txt.bak'.",
    ]
    expect_refusal(coach, "notes.txt", "it isn't destroyed, and is now at 'notes.txt.bak'")
    _ = act(coach, "mv notes.txt.bak notes.txt")
    expect act(coach, "mv report.txt archive/report.txt").ends_with("{passed}\n")
  })
}

test "a pasted swap by way of a .bak is three moves, and no save" with scenarios {
  on_machine(() => {
    paste = "mv cats.txt cats.txt.bak && mv dogs.txt cats.txt && mv cats.txt.bak dogs.txt"
    expect act(start_lesson("swap"), paste).lines() == [
      "1. You moved 'cats.txt' to 'cats.txt.bak'.",
      "2. You moved 'dogs.txt' to 'cats.txt'.",
      "3. You moved 'cats.txt.bak' to 'dogs.txt'.",
      passed,
    ]
  })
}
