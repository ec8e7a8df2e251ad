// These tests run the real main on a simulated machine, and play a lesson. Those in scenes/ do the
// same for the other topics.
import shlex
import tasks
import server/scenarios {
  HostProcess, main_host, read_file, run_command, start_command, write_file,
}
import ./catalog
import ./inventions { Invention }
import ./model { Model }
import ./plays { Action }
import ./solutions
import ./teacher
import ./scenes/terminal {
  act, at_each_file_operation, expect_refusal, missed, offer, passed, passed_unseen, restore,
  start_coach, start_lesson, survey_home, type_commands, type_each,
}

pub fn on_machine(scene: fn()) { scenarios.run(main, autostart: false, scene) }

test "the lessons are listed in order" with scenarios {
  on_machine(() => {
    listed = run_command("lessons").stdout
    expect listed.starts_with("move        Move a file\nrename      Rename a folder\n")
  })
}

test "a lesson is set, followed, hinted at and passed" with scenarios {
  on_machine(() => {
    coach = start_lesson("hard-link")
    expect coach.stdout().ends_with("cd /here/home/practice\n\n")
    expect act(coach, "cp song.txt favorites/song.txt").starts_with("""
      1. You copied 'song.txt' to 'favorites/song.txt'.
      Hint: 'favorites/song.txt' and 'song.txt' are separate files
      """)
    expect act(coach, "touch .song.txt.swp") == ""
    expect act(coach, "rm favorites/song.txt; ln song.txt favorites/song.txt").lines() == [
      "2. You deleted 'favorites/song.txt'.",
      "3. You made 'favorites/song.txt', a hard link to 'song.txt'.",
      passed,
    ]
    expect coach.exit_code() == 0
  })
}

test "destroyed contents call for a reset, but restoring them still passes" with scenarios {
  on_machine(() => {
    coach = start_lesson("move")
    expect act(coach, "rm notes.txt")
      .ends_with("A reset is needed: coach reset /here/home\n{offer} notes.txt\n")
    _ = act(coach, "write notes.txt 'Send the report by Friday.'; mv report.txt archive/report.txt")
    expect coach.exit_code() == 0
  })
}

test "an unknown lesson and a folder in use are refused" with scenarios {
  on_machine(() => {
    expect run_command("start juggling home").exit_code == 2
    write_file("music/practice/scales.txt", "C major")
    refusal = run_command("start move music")
    expect refusal.exit_code == 2 and refusal.stderr.contains("name a new or empty folder")
    expect read_file("music/practice/scales.txt") == "C major"
  })
}

test "what's done while the coach is stopped is judged by the final state alone" with scenarios {
  on_machine(() => {
    coach = start_lesson("replace")
    coach.signal(each(:int, :kill))
    _ = act(coach, "cp update.conf server.conf")
    expect run_command("check home").exit_code == 1

    resumed = start_coach("resume home")
    expect run_command("resume home").stderr.contains("another coach is watching it")
    expect resumed.stdout().contains(missed)
    expect act(resumed, "rm update.conf").ends_with("{passed_unseen}\n")
    expect run_command("check home").stdout == "{passed_unseen}\n"
  })
}

test "a copy doesn't pass for a hard link when nobody was watching" with scenarios {
  on_machine(() => {
    coach = start_lesson("hard-link")
    coach.signal(:kill)
    _ = act(coach, "cp song.txt favorites/song.txt")
    checked = run_command("check home")
    expect checked.exit_code == 1 and checked.stdout.contains("are separate files")

    _ = act(coach, "rm favorites/song.txt; ln song.txt favorites/song.txt")
    expect run_command("check home").exit_code == 0
    _ = act(coach, "rm favorites; rm song.txt")
    expect run_command("check home").exit_code == 3
  })
}

test "a check doesn't get ahead of the coach that saw a limit broken" with scenarios {
  on_machine(() => {
    coach = start_lesson("replace")
    type_commands("cp update.conf server.conf; rm update.conf")
    expect run_command("check home").exit_code == 3
    expect coach.stdout().contains("That broke a limit: 'server.conf' must never be missing")

    coach.signal(:kill)
    _ = coach.wait_for_exit(1s)
    expect run_command("resume home").exit_code == 3
  })
}

test "an editor's save is remembered after the coach is stopped" with scenarios {
  on_machine(() => {
    coach = start_lesson("move")
    _ = act(coach, "vim report.txt")
    coach.signal(:kill)
    _ = act(coach, "mv report.txt archive/report.txt")
    expect run_command("check home").exit_code == 0
  })
}

test "an editor that stalls while it saves destroys nothing" with scenarios {
  on_machine(() => {
    coach = start_lesson("move")
    type_commands("mv report.txt report.txt~")
    _ = tasks.sleep(500ms)
    expect act(coach, "cp report.txt~ report.txt; rm report.txt~")
      == "1. You saved 'report.txt' as a new file, which took the old one's place.\n"
  })
}

test "two moves aren't advised when only one is left" with scenarios {
  on_machine(() => {
    coach = start_lesson("swap")
    for said in [act(coach, "mv cats.txt a; mv dogs.txt b"), run_command("check home").stdout] {
      expect not said.contains("belongs at") and said.contains("ln gives a file a new name")
    }
  })
}

test "a reset reaches the coach that's watching, and clears a broken limit" with scenarios {
  on_machine(() => {
    coach = start_lesson("replace")
    expect act(coach, "rm server.conf").contains("A reset is needed")
    expect act(coach, "mv update.conf server.conf") == ""

    expect run_command("reset home").exit_code == 0
    expect act(coach, "mv update.conf server.conf").lines()
      == ["1. You moved 'update.conf' onto 'server.conf', replacing it in one step.", passed]

    // With no coach running, a reset does the watching itself.
    _ = start_coach("reset home")
    expect read_file("home/practice/server.conf") == "port = 80\n"
  })
}

test "a reset that was interrupted doesn't wipe later work" with scenarios {
  on_machine(() => {
    coach = start_lesson("move")
    coach.signal(:stop)
    reset = start_command("reset home")
    _ = tasks.sleep(1s)
    reset.signal(:int)
    _ = act(coach, "write mine work")
    coach.signal(:cont)
    _ = tasks.sleep(3s)
    expect read_file("home/practice/mine") == "work\n"
  })
}

test "a start that gives up doesn't make another think that its lesson is ready" with scenarios {
  on_machine(() => {
    start_lesson("move").signal(:stop)
    var starts = List<HostProcess>()
    gap = 37ms * each(1..=12)
    for _ in 0..5 {
      starts.push(start_command("start swap home"))
      _ = tasks.sleep(gap)
    }

    for start in starts { expect start.wait_for_exit(15s) == 2 }
  })
}

data Caller { waits_ms: u8, is_interrupted: Bool }
type Callers = List<Caller> where it.size <= 5

test "a lesson is begun exactly if its start says so" (callers: Callers, wakes_in_time: Bool)
    with scenarios {
  on_machine(() => {
    coach = start_lesson("replace")
    coach.signal(:stop)
    var starts = List<HostProcess>()
    for position, caller in callers {
      start = start_command("start {catalog.all()[position].name} home")
      _ = tasks.sleep(Duration.from_ms(caller.waits_ms))
      if caller.is_interrupted { start.signal(:int) }
      starts.push(start)
    }

    _ = tasks.sleep(if wakes_in_time { 500ms } else { 15s })
    coach.signal(:cont)
    _ = tasks.sleep(15s)
    for position, caller in callers {
      is_served = wakes_in_time and not caller.is_interrupted
      expect (starts[position].exit_code() == 0) == is_served
      expect coach.stdout().count(catalog.all()[position].title) == if is_served { 1 } else { 0 }
    }
  })
}

test "of several starts at once, one watches and the others hand their lessons to it"
    with scenarios {
  on_machine(() => {
    coaches = ["move", "swap", "edit"].map(name => start_command("start {name} home"))
    _ = tasks.sleep(20s)
    [watching] = coaches.filter(coach => coach.exit_code() != 0) else panic("just one is left")
    expect watching.exit_code() is none and watching.stdout().count("I'm watching") == 3
    expect run_command("check home").exit_code == 1
  })
}

test "a half-built folder isn't judged, and can be started again" with scenarios {
  on_machine(() => {
    _ = at_each_file_operation(
      300,
      () => {
        coach = start_command("start tidy home")
        _ = coach.wait_for_exit(900ms)
        coach.signal(:kill)
      },
      () => main_host().power_loss(),
    )

    checked = run_command("check home")
    match checked.exit_code {
      1 => expect not checked.stdout.contains("Hint")
      2 => expect read_file("home/coach-attempt.json") is none
      else => expect checked.exit_code == 3 and checked.stdout.contains("wasn't fully built")
    }

    again = start_lesson("tidy")
    _ = act(again, "mv cache/results.csv results.csv; rm cache; rm -f")
    expect again.exit_code() == 0
  })
}

test "a check doesn't ask for a reset while a coach is building the folder" with scenarios {
  on_machine(() => {
    (_, paused) = at_each_file_operation(
      300,
      () => { _ = start_command("start tidy home").wait_for_exit(900ms) },
      () => {
        has_begun = read_file("home/coach-attempt.json") is not none
        check = start_command("check home")
        _ = check.wait_for_exit(300ms)
        (check, has_begun)
      },
    )

    (check, has_begun) = paused else return
    expect check.wait_for_exit(15s) == if has_begun { 1 } else { 2 }
    expect not check.stdout().contains("Hint")
  })
}

test "a check just after an editor's save doesn't call the file destroyed" with scenarios {
  on_machine(() => {
    _ = start_lesson("move")
    type_commands("sed report.txt")
    expect run_command("check home").exit_code == 1
  })
}

test "a check knows that a file was moved out for as long as the coach is watching" with scenarios {
  on_machine(() => {
    coach = start_lesson("move")
    type_commands("mv-out report.txt")
    checked = run_command("check home")
    expect checked.exit_code == 1 and checked.stdout.contains("Move it back in")
    expect not checked.stdout.contains(missed)

    // Nothing reports that the file outside is replaced, and a stopped coach can't vouch for it.
    if each(true, false) { type_commands("touch x~; mv-out x~") } else { coach.signal(:kill) }
    expect run_command("check home").exit_code == 3
  })
}

test "several checks at once agree, and don't take each other for a coach" with scenarios {
  on_machine(() => {
    coach = start_lesson("move")
    _ = act(coach, "mv-out report.txt")
    is_stopped = each(true, false)
    if is_stopped { coach.signal(:kill) }

    checks = List.filled_by(3, _ => start_command("check home"))
    _ = tasks.sleep(5s)
    for check in checks {
      expect check.exit_code() == if is_stopped { 3 } else { 1 }
    }
  })
}

type FewActions = List<Action> where it.size <= 8

fn compare_checks(name: Str, solution: Str, actions: FewActions) {
  var truth = Model.new(teacher.any_lesson(name))
  var remaining = solution.split(';').map(command => copy command).reversed()
  coach = start_lesson(name)
  for serial, action in plays.with_ending(actions, remaining.size) {
    command = plays.command_for(truth, action, edit remaining, serial)
    words = shlex.split(command) else panic("its quotes are closed")
    if not truth.run(words) { continue }

    var already_said = coach.stdout().size
    if words is ["restore", path] {
      restore(path)
      already_said += "I put back '{path}'.\n".size
    } else {
      type_commands(command)
    }

    checked = run_command("check home")
    _ = tasks.sleep(2s)
    said = coach.stdout()
    expect (checked.exit_code == 0) == (coach.exit_code() == 0)
    if said.contains("That broke a limit") {
      expect checked.exit_code == 3
      return
    }

    // The coach doesn't repeat a notice that still stands, and a check doesn't number the steps.
    notices = checked.stdout.trim_prefix("{truth.lesson.briefing()}\nNot finished yet.\n").lines()
    for line in notices { expect said.contains(line) }
    for line in said[already_said..].lines() { expect line[0].is_digit() or notices.has(line) }
    if checked.exit_code == 0 { return }
    expect checked.exit_code == if checked.stdout.contains("A reset is needed") { 3 } else { 1 }
  }
}

test "a check right after any command says what the coach does" (choice: u8, actions: FewActions)
    with scenarios {
  (name, solution) = solutions.all[Int(choice) % solutions.all.size]
  on_machine(() => compare_checks(name, solution, actions))
}

test "a check agrees with the coach in a teacher's lesson" (
  invention: Invention,
  actions: FewActions,
) with scenarios {
  (statements, solution) = invention.lesson()
  on_machine(() => compare_checks(statements, solution, actions))
}

fn expect_check_to_offer(path: Str) {
  checked = run_command("check home")
  expect checked.exit_code == 3 and checked.stdout.ends_with("{offer} {path}\n")
}

test "a file is restored with no coach, and is then the original" with scenarios {
  on_machine(() => {
    coach = start_lesson("move", is_watched: false)
    type_each(coach, "rm report.txt")
    expect_check_to_offer("report.txt")
    restore("report.txt")
    type_each(coach, "mv report.txt archive/report.txt")
    checked = run_command("check home")
    expect checked.exit_code == 0 and checked.stdout.ends_with("{passed_unseen}\n")
  })
}

test "a restore makes the missing folders, and nothing else" with scenarios {
  on_machine(() => {
    main_host().edit_disk(disk => { disk.default_umask = 0o077 })
    coach = start_lesson("tidy", is_watched: each(true, false))
    type_each(coach, "rm -f; rm cache")
    restore("cache/results.csv")
    entries = survey_home().entries
    expect entries.keys().sorted()
      == ["coach-attempt.json", "practice", "practice/cache", "practice/cache/results.csv"]
    expect entries["practice/cache"].mode == 0o755
    expect entries["practice/cache/results.csv"].mode == 0o644
    type_each(coach, "mv cache/results.csv results.csv; rm cache")
    expect run_command("check home").exit_code == 0
  })
}

test "a restored file's starting hard links aren't made again" with scenarios {
  on_machine(() => {
    type_each(start_lesson("edit", is_watched: each(true, false)), "rm door.txt; rm window.txt")
    restore("door.txt")
    expect read_file("home/practice/door.txt") == "closed\n"
    expect read_file("home/practice/window.txt") is none
  })
}

test "what's left of the earlier original doesn't pass for the restored one" with scenarios {
  on_machine(() => {
    coach = start_lesson("move", is_watched: each(true, false))
    type_each(coach, "write report.txt oops; mv report.txt archive/report.txt")
    restore("report.txt")
    expect read_file("home/practice/archive/report.txt") == "oops\n"
    type_each(coach, "cp report.txt archive/report.txt; rm report.txt")
    expect run_command("check home").exit_code == 3
  })
}

test "a restore that's refused says why, and changes nothing" with scenarios {
  (name, commands, path, reason) = each(
    ("move", "rm archive", "archive", "isn't a starting file's path"),
    ("move", "rm archive", "nothing.txt", "isn't a starting file's path"),
    ("move", "rm notes.txt", "../practice/notes.txt", "isn't a starting file's path"),
    ("move", "rm notes.txt", "notes.txt\nx\n", "isn't a starting file's path"),
    ("move", "", "", "isn't a starting file's path"),
    ("edit", "rm door.txt; rm window.txt", "window.txt", "isn't a starting file's path"),
    ("move", "write notes.txt oops", "notes.txt", "something has that name"),
    ("move", "rm notes.txt; mkdir notes.txt", "notes.txt", "something has that name"),
    ("move", "rm notes.txt; ln -s nowhere notes.txt", "notes.txt", "something has that name"),
    ("move", "mv report.txt x", "report.txt", "is now at 'x'"),
    ("move", "emacs report.txt typo; rm report.txt", "report.txt", "is now at 'report.txt~'"),
    ("edit", "rm door.txt", "door.txt", "is now at 'window.txt'"),
    ("move", "mv notes.txt archive/x; chmod 0 archive", "notes.txt", "can't look inside"),
    ("tidy", "rm cache; write cache mine", "cache/results.csv", "isn't a folder"),
    ("tidy", "rm cache; ln -s .. cache", "cache/results.csv", "link"),
    ("tidy", "rm cache/results.csv; chmod 555 cache", "cache/results.csv", "denied"),
  )
  on_machine(() => {
    coach = start_lesson(name, is_watched: each(true, false))
    type_each(coach, commands)
    expect_refusal(coach, path, reason)
  })
}

test "a watching coach tells of a restore, which is no step" with scenarios {
  on_machine(() => {
    coach = start_lesson("move")
    expect act(coach, "rm report.txt").lines() == [
      "1. You deleted 'report.txt'.",
      "The original 'report.txt' is destroyed, and a copy can't take its place.",
      "A reset is needed: coach reset /here/home",
      "{offer} report.txt",
    ]
    restore("report.txt")
    expect coach.stdout().ends_with("\nI put back 'report.txt'.\n")
    expect run_command("check home").exit_code == 1
    expect act(coach, "mv report.txt archive/report.txt").lines()
      == ["2. You moved 'report.txt' to 'archive/report.txt'.", passed]
  })
}

test "several files are restored one at a time" with scenarios {
  on_machine(() => {
    coach = start_lesson(`file a.c; file b.c "int b;\n" 600; file a.o; goal a.o absent`)
    _ = act(coach, "rm a.c; rm b.c")
    restore("a.c")
    expect coach.stdout().ends_with("{offer} b.c\n")
    expect_check_to_offer("b.c")
    restore("b.c")
    entry = survey_home().entries["practice/b.c"]
    expect entry.text() == "int b;\n" and entry.mode == 0o600
    expect act(coach, "rm a.o").lines() == ["3. You deleted 'a.o'.", passed]
  })
}

test "a file is restored once its name is free, and as often as it's destroyed" with scenarios {
  on_machine(() => {
    coach = start_lesson("move")
    type_each(coach, "write notes.txt oops")
    expect_refusal(coach, "notes.txt", "something has that name")
    for _ in 0..2 {
      type_each(coach, "rm notes.txt")
      restore("notes.txt")
    }

    expect coach.stdout().count("A reset is needed") == 2
    expect act(coach, "mv report.txt archive/report.txt").contains(passed)
  })
}

test "a restore that completes the goal succeeds, though the coach then exits" with scenarios {
  (name, commands, path) = each(
    ("move", "rm notes.txt; mv report.txt archive/report.txt", "notes.txt"),
    ("symlink", "rm releases/v2.txt; ln -s ../releases/v2.txt site/current.txt", "releases/v2.txt"),
  )
  on_machine(() => {
    coach = start_lesson(name)
    type_each(coach, commands)
    restore(path)
    expect coach.wait_for_exit(1s) == 0
    expect coach.stdout().ends_with("I put back '{path}'.\n{passed}\n")
  })
}

test "a restore is refused once the attempt is over, however soon it's typed" with scenarios {
  (name, commands, path, reason) = each(
    ("replace", "rm server.conf", "server.conf", "broke a limit"),
    ("tidy", "mv cache/results.csv results.csv; rm cache; rm -f", "cache/thumbnails.db", "passed"),
  )
  on_machine(() => {
    coach = start_lesson(name)
    type_commands(commands)
    expect run_command("restore home {path}").stderr.contains(reason)
    expect_refusal(coach, path, reason)
    coach.signal(:kill)
    expect_refusal(coach, path, reason)
    expect read_file("home/practice/{path}") is none
    expect not (coach.stdout() + run_command("check home").stdout).contains(offer)
  })
}

test "a restore between pasted commands is no move or copy, and hides none" with scenarios {
  on_machine(() => {
    coach = start_lesson("file d/e/a; goal b original d/e/a; limit no-copies; limit max-moves 2")
    type_each(coach, "mv d/e/a x")
    type_commands(each("rm x", "rm x; rm d/e", "rm x; rm d"))
    restore("d/e/a")
    (commands, verdict) = each(
      ("mv d/e/a b", passed),
      ("mv d/e/a d/e/x; mv d/e/x b", "That broke a limit: Use at most 2 moves."),
      ("cp d/e/a d/e/x", "That broke a limit: Don't copy any file."),
    )
    expect act(coach, commands).lines().has(verdict)
  })
}

test "a file that a coach saw moved out isn't restored" with scenarios {
  on_machine(() => {
    coach = start_lesson("move")
    type_each(coach, "mv-out report.txt")
    expect_refusal(coach, "report.txt", "outside the practice folder")
  })
}

test "the command that's offered works, whatever the file's name" with scenarios {
  name = each("Ann's notes.txt", "-n", "-h", "--", "--help", "$HOME *")
  on_machine(() => {
    coach = start_lesson("file \"{name}\"; goal done folder")
    said = act(coach, "rm {shlex.quote(name)}")
    command = said.cut_text("is free: coach ").1 else panic("it's offered")
    expect run_command(command).stdout == "I put back '{name}'.\n"
    expect act(coach, "mkdir done").contains(passed)
  })
}

test "a name with a dash may be typed as it is, though no goal needs its file" with scenarios {
  on_machine(() => {
    type_each(start_lesson("tidy"), "rm -f")
    restore("-f")
  })
}

test "nobody is told to free a name while that would break a limit" with scenarios {
  on_machine(() => {
    coach = start_lesson("file a; goal done folder; limit whole a")
    for said in [act(coach, "sed a oops"), run_command("check home").stdout] {
      expect said.ends_with("put it back exactly.\nA reset is needed: coach reset /here/home\n")
    }

    coach.signal(:kill)
    expect_check_to_offer("a")
  })
}

test "a spoiled file's name may be freed by moving it out" with scenarios {
  on_machine(() => {
    coach = start_lesson("move")
    type_each(coach, "write report.txt oops; mv-out report.txt")
    restore("report.txt")
    expect read_file("away/parked") == "oops\n"
    expect act(coach, "mv report.txt archive/report.txt").contains(passed)
  })
}

test "of several restores at once, one succeeds for each file" (waits_ms: [u8; 4], is_watched: Bool)
    with scenarios {
  on_machine(() => {
    coach = start_lesson("rename", is_watched)
    type_each(coach, "rm 'New Folder'")
    var runs = List<HostProcess>()
    for position, wait in waits_ms {
      name = if position % 2 == 0 { "beach.txt" } else { ".route" }
      runs.push(start_command("restore home 'New Folder/{name}'"))
      _ = tasks.sleep(Duration.from_ms(wait))
    }

    codes = runs.map(run => run.wait_for_exit(15s) else panic("it has given up by now"))
    for first in 0..2 { expect [codes[first], codes[first + 2]].sorted() == [0, 2] }
    type_each(coach, "mv 'New Folder' holiday")
    expect run_command("check home").exit_code == 0
  })
}

test "a restore that's interrupted or gives up isn't done later" with scenarios {
  on_machine(() => {
    coach = start_lesson("move")
    type_each(coach, "rm report.txt")
    coach.signal(:stop)
    run = start_command("restore home report.txt")
    _ = tasks.sleep(1s)
    if each(true, false) { run.signal(:int) } else { expect run.wait_for_exit(15s) == 2 }
    _ = tasks.sleep(1s)
    coach.signal(:cont)
    expect act(coach, "") == "" and read_file("home/practice/report.txt") is none
  })
}

// Restores cache/results.csv, and interferes before each file operation in turn.
fn restore_despite(interfere: concurrent fn()) -> HostProcess {
  (run, _) = at_each_file_operation(250, () => {
    started = start_command("restore home cache/results.csv")
    _ = started.wait_for_exit(5s)
    started
  }, interfere)

  run
}

test "a restore overwrites nothing that's made while it runs" with scenarios {
  on_machine(() => {
    taken: Text = each("cache", "cache/results.csv")
    type_each(start_lesson("tidy", is_watched: false), "rm {taken}")
    run = restore_despite(() => main_host().edit_disk(disk => {
      if not disk.files.has("home/practice/cache/results.csv") {
        disk.files["home/practice/{taken}"] = copy "work".bytes
        disk.files["was taken"] = []
      }
    }))

    was_taken = read_file("was taken") is not none
    expect run.exit_code() == if was_taken { 2 } else { 0 }
    if was_taken { expect read_file("home/practice/{taken}") == "work" }
  })
}

test "after a power cut, a file is the original or can still be restored" with scenarios {
  on_machine(() => {
    lesson = "file cache/results.csv; goal x original cache/results.csv"
    type_each(start_lesson(lesson, is_watched: false), "rm cache")
    run = restore_despite(() => main_host().power_loss())
    main_host().power_loss()
    if read_file("home/practice/cache/results.csv") is none {
      expect run.exit_code() != 0
      restore("cache/results.csv")
    }

    type_commands("mv cache/results.csv x")
    expect run_command("check home").exit_code == 0
  })
}

const edit_and_move =
  `file a "old\n"; file b; folder d; goal a line new; goal d/b original b; limit max-moves 1`

test "sed's save with a ~ backup costs no move" with scenarios {
  on_machine(() => {
    coach = start_lesson(edit_and_move)
    type_each(coach, "save sed ~ a new")
    expect act(coach, "mv b d/b").lines() == ["2. You moved 'b' to 'd/b'.", passed]
  })
}

test "a .bak that a save leaves costs no move, but is extra" with scenarios {
  on_machine(() => {
    coach = start_lesson(edit_and_move)
    type_each(coach, "save {each("sed", "perl")} .bak a new; mv b d/b")
    checked = run_command("check home")
    expect checked.exit_code == 1 and checked.stdout.contains("'a.bak' isn't part of the goal")
    expect act(coach, "rm a.bak").lines() == ["3. You deleted 'a.bak'.", passed]
  })
}

const usual_swap = "mv cats.txt t; mv dogs.txt cats.txt; mv t dogs.txt"

// Returns what the coach says once it's continued.
fn act_while_suspended(coach: HostProcess, commands: Str, time: Duration = 5s) -> Text {
  already_said = coach.stdout().size
  coach.signal(:stop)
  type_commands(commands)
  _ = tasks.sleep(time)
  coach.signal(:cont)
  _ = tasks.sleep(3s)
  coach.stdout()[already_said..]
}

test "honest work during a suspension breaks no limit" with scenarios {
  on_machine(() => {
    coach = start_lesson("rename")
    ending = "mv 'New Folder/beach.txt' holiday/beach.txt; rm 'New Folder'"
    work = "mkdir holiday; mv 'New Folder/.route' holiday/.route; {ending}"
    is_saved = each(true, false)
    if not is_saved {
      expect act_while_suspended(coach, work).lines() == [missed, passed_unseen]
      return
    }

    expect act_while_suspended(coach, "{work}; vim holiday/beach.txt").lines() == [
      missed,
      "The original 'New Folder/beach.txt' is destroyed, unless you can move it back in.",
      "A reset is needed: coach reset /here/home",
      "{offer} 'New Folder/beach.txt'",
    ]
    restore("New Folder/beach.txt")
    expect act(coach, ending).ends_with("{passed_unseen}\n")
  })
}

test "too many moves during a suspension aren't called within the limits" with scenarios {
  on_machine(() => {
    detour = "mkdir t; mv cats.txt t/1; mv t/1 t/2; mv t/2 t/3"
    work = "{detour}; mv dogs.txt cats.txt; mv t/3 dogs.txt; rm t"
    expect act_while_suspended(start_lesson("swap"), work).lines() == [missed, passed_unseen]
  })
}

test "a suspension in which nothing changed costs nothing" with scenarios {
  on_machine(() => {
    coach = start_lesson("swap")
    expect act_while_suspended(coach, "") == ""
    expect act(coach, usual_swap).ends_with("{passed}\n")
  })
}

// Each leaves the folder as good as it was, so the final state gives nothing away.
table Work   | commands: Str {
  nothing    | ""
  move       | "mv a t; mv t a"
  copy_it    | "cp a t; rm t"
  new_folder | "mkdir n; ln a n/a; rm n"
  modes      | "chmod 600 a; chmod 644 a"
  scribble   | "append x~ more"
}

data Suspension { after_ms: u8, tenths: u8, work: Work, has_request: Bool }
type Suspensions = List<Suspension> where it.size <= 3

test "limits are judged unless the folder changed in a suspension of two seconds or more" (
  drawn: Suspensions,
) with scenarios {
  on_machine(() => {
    coach = start_lesson("file a; goal done folder; limit max-moves 6")
    var has_worked_unseen = false
    for suspension in drawn {
      // What's done just before a suspension, or just after the last, is no part of it.
      type_commands("touch x~")
      _ = tasks.sleep(50ms + 5ms * suspension.after_ms)

      // One that's within a tenth of a second below the limit may be taken either way.
      time = if suspension.tenths == 19 { 2s } else { 100ms * suspension.tenths }
      coach.signal(:stop)
      if suspension.has_request { write_file("home/coach-request", "") }
      type_commands(suspension.work.commands)
      _ = tasks.sleep(time)
      coach.signal(:cont)
      _ = tasks.sleep(50ms)
      if time >= 2s and suspension.work is not :nothing { has_worked_unseen = true }
    }

    _ = act(coach, "mkdir done")
    expect coach.stdout().contains(missed) == has_worked_unseen
    expect coach.stdout().ends_with("{if has_worked_unseen { passed_unseen } else { passed }}\n")
  })
}

test "a suspension is noticed whatever the coach was doing" with scenarios {
  on_machine(() => {
    coach = start_lesson("swap")
    type_commands("sed cats.txt")
    _ = at_each_file_operation(150, () => { _ = tasks.sleep(600ms) }, () => coach.signal(:stop))

    said = act_while_suspended(coach, "mv dogs.txt t; mv t dogs.txt; {usual_swap}", 2s)
    expect said.ends_with("{missed}\n{passed_unseen}\n")
  })
}

test "a loss and its offer stand once the name is free" with scenarios {
  spoiling = each(
    "write notes.txt oops",
    "save emacs outside notes.txt Monday",
    "save sed ~ notes.txt Monday; mv-out notes.txt~",
  )
  on_machine(() => {
    coach = start_lesson("move")
    type_each(coach, spoiling)
    expect_check_to_offer("notes.txt")
    backup = read_file("backup")

    type_each(coach, each("mv-out notes.txt", "rm notes.txt"))
    expect_check_to_offer("notes.txt")
    expect not coach.stdout().contains("Move it back in")
    restore("notes.txt")
    expect read_file("home/practice/notes.txt") == "Send the report by Friday.\n"
    expect read_file("backup") == backup
    expect act(coach, "mv report.txt archive/report.txt").contains(passed)
  })
}
