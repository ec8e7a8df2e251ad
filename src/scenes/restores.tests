// `restore`: what it puts back, when it's offered or refused, and what else may happen meanwhile.
import shlex
import tasks
import server/scenarios { HostProcess, main_host, read_file, run_command, start_command }
import /src/main { on_machine }
import ./terminal {
  act, at_each_file_operation, expect_refusal, offer, passed, passed_unseen, restore, start_lesson,
  survey_home, type_commands, type_each,
}

fn expect_check_to_offer(path: Str) {
  checked = run_command("check home")
  expect checked.exit_code == 3 and checked.stdout.ends_with("{offer} {path}\n")
}

// Restores cache/results.csv, and interferes before each file operation in turn.
fn restore_despite(interfere: concurrent fn()) -> HostProcess {
  (run, _) = at_each_file_operation(250, () => {
    started = start_command("restore home cache/results.csv")
    _ = started.wait_for_exit(5s)
    started
  }, interfere)

  run
}

// What's put back

test "a watching coach tells of a restore, which is no step" with scenarios {
  on_machine(() => {
    coach = start_lesson("move")
    expect act(coach, "rm report.txt").lines() == [
      "1. You deleted 'report.txt'.",
      "The original 'report.txt' is destroyed, and a copy can't take its place.",
      "A reset is needed: coach reset /here/home",
      "{offer} report.txt",
    ]
    restore("report.txt")
    expect coach.stdout().ends_with("\nI put back 'report.txt'.\n")
    expect run_command("check home").exit_code == 1
    expect act(coach, "mv report.txt archive/report.txt").lines()
      == ["2. You moved 'report.txt' to 'archive/report.txt'.", passed]
  })
}

test "a file is restored with no coach, and is then the original" with scenarios {
  on_machine(() => {
    coach = start_lesson("move", is_watched: false)
    type_each(coach, "rm report.txt")
    expect_check_to_offer("report.txt")
    restore("report.txt")
    type_each(coach, "mv report.txt archive/report.txt")
    checked = run_command("check home")
    expect checked.exit_code == 0 and checked.stdout.ends_with("{passed_unseen}\n")
  })
}

test "a restore makes the missing folders, and nothing else" with scenarios {
  on_machine(() => {
    main_host().edit_disk(disk => { disk.default_umask = 0o077 })
    coach = start_lesson("tidy", is_watched: each(true, false))
    type_each(coach, "rm -f; rm cache")
    restore("cache/results.csv")
    entries = survey_home().entries
    expect entries.keys().sorted()
      == ["coach-attempt.json", "practice", "practice/cache", "practice/cache/results.csv"]
    expect entries["practice/cache"].mode == 0o755
    expect entries["practice/cache/results.csv"].mode == 0o644
    type_each(coach, "mv cache/results.csv results.csv; rm cache")
    expect run_command("check home").exit_code == 0
  })
}

test "a restored file's starting hard links aren't made again" with scenarios {
  on_machine(() => {
    type_each(start_lesson("edit", is_watched: each(true, false)), "rm door.txt; rm window.txt")
    restore("door.txt")
    expect read_file("home/practice/door.txt") == "closed\n"
    expect read_file("home/practice/window.txt") is none
  })
}

test "what's left of the earlier original doesn't pass for the restored one" with scenarios {
  on_machine(() => {
    coach = start_lesson("move", is_watched: each(true, false))
    type_each(coach, "write report.txt oops; mv report.txt archive/report.txt")
    restore("report.txt")
    expect read_file("home/practice/archive/report.txt") == "oops\n"
    type_each(coach, "cp report.txt archive/report.txt; rm report.txt")
    expect run_command("check home").exit_code == 3
  })
}

test "several files are restored one at a time" with scenarios {
  on_machine(() => {
    coach = start_lesson(`file a.c; file b.c "int b;\n" 600; file a.o; goal a.o absent`)
    _ = act(coach, "rm a.c; rm b.c")
    restore("a.c")
    expect coach.stdout().ends_with("{offer} b.c\n")
    expect_check_to_offer("b.c")
    restore("b.c")
    entry = survey_home().entries["practice/b.c"]
    expect entry.text() == "int b;\n" and entry.mode == 0o600
    expect act(coach, "rm a.o").lines() == ["3. You deleted 'a.o'.", passed]
  })
}

test "a file is restored once its name is free, and as often as it's destroyed" with scenarios {
  on_machine(() => {
    coach = start_lesson("move")
    type_each(coach, "write notes.txt oops")
    expect_refusal(coach, "notes.txt", "something has that name")
    for _ in 0..2 {
      type_each(coach, "rm notes.txt")
      restore("notes.txt")
    }

    expect coach.stdout().count("A reset is needed") == 2
    expect act(coach, "mv report.txt archive/report.txt").contains(passed)
  })
}

test "a restore that completes the goal succeeds, though the coach then exits" with scenarios {
  (name, commands, path) = each(
    ("move", "rm notes.txt; mv report.txt archive/report.txt", "notes.txt"),
    ("symlink", "rm releases/v2.txt; ln -s ../releases/v2.txt site/current.txt", "releases/v2.txt"),
  )
  on_machine(() => {
    coach = start_lesson(name)
    type_each(coach, commands)
    restore(path)
    expect coach.wait_for_exit(1s) == 0
    expect coach.stdout().ends_with("I put back '{path}'.\n{passed}\n")
  })
}

test "a restore between pasted commands is no move or copy, and hides none" with scenarios {
  on_machine(() => {
    coach = start_lesson("file d/e/a; goal b original d/e/a; limit no-copies; limit max-moves 2")
    type_each(coach, "mv d/e/a x")
    type_commands(each("rm x", "rm x; rm d/e", "rm x; rm d"))
    restore("d/e/a")
    (commands, verdict) = each(
      ("mv d/e/a b", passed),
      ("mv d/e/a d/e/x; mv d/e/x b", "That broke a limit: Use at most 2 moves."),
      ("cp d/e/a d/e/x", "That broke a limit: Don't copy any file."),
    )
    expect act(coach, commands).lines().has(verdict)
  })
}

test "a name with a dash may be typed as it is, though no goal needs its file" with scenarios {
  on_machine(() => {
    type_each(start_lesson("tidy"), "rm -f")
    restore("-f")
  })
}

// Offers

test "the command that's offered works, whatever the file's name" with scenarios {
  name = each("Ann's notes.txt", "-n", "-h", "--", "--help", "$HOME *")
  on_machine(() => {
    coach = start_lesson("file \"{name}\"; goal done folder")
    said = act(coach, "rm {shlex.quote(name)}")
    command = said.cut_text("is free: coach ").1 else panic("it's offered")
    expect run_command(command).stdout == "I put back '{name}'.\n"
    expect act(coach, "mkdir done").contains(passed)
  })
}

test "nobody is told to free a name while that would break a limit" with scenarios {
  on_machine(() => {
    coach = start_lesson("file a; goal done folder; limit whole a")
    for said in [act(coach, "sed a oops"), run_command("check home").stdout] {
      expect said.ends_with("put it back exactly.\nA reset is needed: coach reset /here/home\n")
    }

    coach.signal(:kill)
    expect_check_to_offer("a")
  })
}

test "a spoiled file's name may be freed by moving it out" with scenarios {
  on_machine(() => {
    coach = start_lesson("move")
    type_each(coach, "write report.txt oops; mv-out report.txt")
    restore("report.txt")
    expect read_file("away/parked") == "oops\n"
    expect act(coach, "mv report.txt archive/report.txt").contains(passed)
  })
}

test "a loss and its offer stand once the name is free" with scenarios {
  spoiling = each(
    "write notes.txt oops",
    "save emacs outside notes.txt Monday",
    "save sed ~ notes.txt Monday; mv-out notes.txt~",
  )
  on_machine(() => {
    coach = start_lesson("move")
    type_each(coach, spoiling)
    expect_check_to_offer("notes.txt")
    backup = read_file("backup")

    type_each(coach, each("mv-out notes.txt", "rm notes.txt"))
    expect_check_to_offer("notes.txt")
    expect not coach.stdout().contains("Move it back in")
    restore("notes.txt")
    expect read_file("home/practice/notes.txt") == "Send the report by Friday.\n"
    expect read_file("backup") == backup
    expect act(coach, "mv report.txt archive/report.txt").contains(passed)
  })
}

// Refusals

test "a restore that's refused says why, and changes nothing" with scenarios {
  (name, commands, path, reason) = each(
    ("move", "rm archive", "archive", "isn't a starting file's path"),
    ("move", "rm archive", "nothing.txt", "isn't a starting file's path"),
    ("move", "rm notes.txt", "../practice/notes.txt", "isn't a starting file's path"),
    ("move", "rm notes.txt", "notes.txt\nx\n", "isn't a starting file's path"),
    ("move", "", "", "isn't a starting file's path"),
    ("edit", "rm door.txt; rm window.txt", "window.txt", "isn't a starting file's path"),
    ("move", "write notes.txt oops", "notes.txt", "something has that name"),
    ("move", "rm notes.txt; mkdir notes.txt", "notes.txt", "something has that name"),
    ("move", "rm notes.txt; ln -s nowhere notes.txt", "notes.txt", "something has that name"),
    ("move", "mv report.txt x", "report.txt", "is now at 'x'"),
    ("move", "emacs report.txt typo; rm report.txt", "report.txt", "is now at 'report.txt~'"),
    ("edit", "rm door.txt", "door.txt", "is now at 'window.txt'"),
    ("move", "mv notes.txt archive/x; chmod 0 archive", "notes.txt", "can't look inside"),
    ("tidy", "rm cache; write cache mine", "cache/results.csv", "isn't a folder"),
    ("tidy", "rm cache; ln -s .. cache", "cache/results.csv", "link"),
    ("tidy", "rm cache/results.csv; chmod 555 cache", "cache/results.csv", "denied"),
  )
  on_machine(() => {
    coach = start_lesson(name, is_watched: each(true, false))
    type_each(coach, commands)
    expect_refusal(coach, path, reason)
  })
}

test "a restore is refused once the attempt is over, however soon it's typed" with scenarios {
  (name, commands, path, reason) = each(
    ("replace", "rm server.conf", "server.conf", "broke a limit"),
    ("tidy", "mv cache/results.csv results.csv; rm cache; rm -f", "cache/thumbnails.db", "passed"),
  )
  on_machine(() => {
    coach = start_lesson(name)
    type_commands(commands)
    expect run_command("restore home {path}").stderr.contains(reason)
    expect_refusal(coach, path, reason)
    coach.signal(:kill)
    expect_refusal(coach, path, reason)
    expect read_file("home/practice/{path}") is none
    expect not (coach.stdout() + run_command("check home").stdout).contains(offer)
  })
}

test "a file that a coach saw moved out isn't restored" with scenarios {
  on_machine(() => {
    coach = start_lesson("move")
    type_each(coach, "mv-out report.txt")
    expect_refusal(coach, "report.txt", "outside the practice folder")
  })
}

// Races and failures

test "of several restores at once, one succeeds for each file" (waits_ms: [u8; 4], is_watched: Bool)
    with scenarios {
  on_machine(() => {
    coach = start_lesson("rename", is_watched)
    type_each(coach, "rm 'New Folder'")
    var runs = List<HostProcess>()
    for position, wait in waits_ms {
      name = if position % 2 == 0 { "beach.txt" } else { ".route" }
      runs.push(start_command("restore home 'New Folder/{name}'"))
      _ = tasks.sleep(Duration.from_ms(wait))
    }

    codes = runs.map(run => run.wait_for_exit(15s) else panic("it has given up by now"))
    for first in 0..2 { expect [codes[first], codes[first + 2]].sorted() == [0, 2] }
    type_each(coach, "mv 'New Folder' holiday")
    expect run_command("check home").exit_code == 0
  })
}

test "a restore that's interrupted or gives up isn't done later" with scenarios {
  on_machine(() => {
    coach = start_lesson("move")
    type_each(coach, "rm report.txt")
    coach.signal(:stop)
    run = start_command("restore home report.txt")
    _ = tasks.sleep(1s)
    if each(true, false) { run.signal(:int) } else { expect run.wait_for_exit(15s) == 2 }
    _ = tasks.sleep(1s)
    coach.signal(:cont)
    expect act(coach, "") == "" and read_file("home/practice/report.txt") is none
  })
}

test "a restore overwrites nothing that's made while it runs" with scenarios {
  on_machine(() => {
    taken: Text = each("cache", "cache/results.csv")
    type_each(start_lesson("tidy", is_watched: false), "rm {taken}")
    run = restore_despite(() => main_host().edit_disk(disk => {
      if not disk.files.has("home/practice/cache/results.csv") {
        disk.files["home/practice/{taken}"] = copy "work".bytes
        disk.files["was taken"] = []
      }
    }))

    was_taken = read_file("was taken") is not none
    expect run.exit_code() == if was_taken { 2 } else { 0 }
    if was_taken { expect read_file("home/practice/{taken}") == "work" }
  })
}

test "after a power cut, a file is the original or can still be restored" with scenarios {
  on_machine(() => {
    lesson = "file cache/results.csv; goal x original cache/results.csv"
    type_each(start_lesson(lesson, is_watched: false), "rm cache")
    run = restore_despite(() => main_host().power_loss())
    main_host().power_loss()
    if read_file("home/practice/cache/results.csv") is none {
      expect run.exit_code() != 0
      restore("cache/results.csv")
    }

    type_commands("mv cache/results.csv x")
    expect run_command("check home").exit_code == 0
  })
}
