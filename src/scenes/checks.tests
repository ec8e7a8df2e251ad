// `check` and `resume`, with a coach that's stopped and one that's watching.
import shlex
import tasks
import server/scenarios { read_file, run_command, start_command }
import /src/inventions { Invention }
import /src/main { on_machine }
import /src/model { Model }
import /src/plays { Action }
import /src/solutions
import /src/teacher
import ./terminal {
  act, at_each_file_operation, missed, passed_unseen, restore, start_coach, start_lesson,
  type_commands,
}

type FewActions = List<Action> where it.size <= 8

fn compare_checks(name: Str, solution: Str, actions: FewActions) {
  var truth = Model.new(teacher.any_lesson(name))
  var remaining = solution.split(';').map(command => copy command).reversed()
  coach = start_lesson(name)
  for serial, action in plays.with_ending(actions, remaining.size) {
    command = plays.command_for(truth, action, edit remaining, serial)
    words = shlex.split(command) else panic("its quotes are closed")
    if not truth.run(words) { continue }

    var already_said = coach.stdout().size
    if words is ["restore", path] {
      restore(path)
      already_said += "I put back '{path}'.\n".size
    } else {
      type_commands(command)
    }

    checked = run_command("check home")
    _ = tasks.sleep(2s)
    said = coach.stdout()
    expect (checked.exit_code == 0) == (coach.exit_code() == 0)
    if said.contains("That broke a limit") {
      expect checked.exit_code == 3
      return
    }

    // The coach doesn't repeat a notice that still stands, and a check doesn't number the steps.
    notices = checked.stdout.trim_prefix("{truth.lesson.briefing()}\nNot finished yet.\n").lines()
    for line in notices { expect said.contains(line) }
    for line in said[already_said..].lines() { expect line[0].is_digit() or notices.has(line) }
    if checked.exit_code == 0 { return }
    expect checked.exit_code == if checked.stdout.contains("A reset is needed") { 3 } else { 1 }
  }
}

test "what's done while the coach is stopped is judged by the final state alone" with scenarios {
  on_machine(() => {
    coach = start_lesson("replace")
    coach.signal(each(:int, :kill))
    _ = act(coach, "cp update.conf server.conf")
    expect run_command("check home").exit_code == 1

    resumed = start_coach("resume home")
    expect run_command("resume home").stderr.contains("another coach is watching it")
    expect resumed.stdout().contains(missed)
    expect act(resumed, "rm update.conf").ends_with("{passed_unseen}\n")
    expect run_command("check home").stdout == "{passed_unseen}\n"
  })
}

test "a copy doesn't pass for a hard link when nobody was watching" with scenarios {
  on_machine(() => {
    coach = start_lesson("hard-link")
    coach.signal(:kill)
    _ = act(coach, "cp song.txt favorites/song.txt")
    checked = run_command("check home")
    expect checked.exit_code == 1 and checked.stdout.contains("are separate files")

    _ = act(coach, "rm favorites/song.txt; ln song.txt favorites/song.txt")
    expect run_command("check home").exit_code == 0
    _ = act(coach, "rm favorites; rm song.txt")
    expect run_command("check home").exit_code == 3
  })
}

test "a check doesn't get ahead of the coach that saw a limit broken" with scenarios {
  on_machine(() => {
    coach = start_lesson("replace")
    type_commands("cp update.conf server.conf; rm update.conf")
    expect run_command("check home").exit_code == 3
    expect coach.stdout().contains("That broke a limit: 'server.conf' must never be missing")

    coach.signal(:kill)
    _ = coach.wait_for_exit(1s)
    expect run_command("resume home").exit_code == 3
  })
}

test "a check doesn't ask for a reset while a coach is building the folder" with scenarios {
  on_machine(() => {
    (_, paused) = at_each_file_operation(
      300,
      () => { _ = start_command("start tidy home").wait_for_exit(900ms) },
      () => {
        has_begun = read_file("home/coach-attempt.json") is not none
        check = start_command("check home")
        _ = check.wait_for_exit(300ms)
        (check, has_begun)
      },
    )

    (check, has_begun) = paused else return
    expect check.wait_for_exit(15s) == if has_begun { 1 } else { 2 }
    expect not check.stdout().contains("Hint")
  })
}

test "a check just after an editor's save doesn't call the file destroyed" with scenarios {
  on_machine(() => {
    _ = start_lesson("move")
    type_commands("sed report.txt")
    expect run_command("check home").exit_code == 1
  })
}

test "a check knows that a file was moved out for as long as the coach is watching" with scenarios {
  on_machine(() => {
    coach = start_lesson("move")
    type_commands("mv-out report.txt")
    checked = run_command("check home")
    expect checked.exit_code == 1 and checked.stdout.contains("Move it back in")
    expect not checked.stdout.contains(missed)

    // Nothing reports that the file outside is replaced, and a stopped coach can't vouch for it.
    if each(true, false) { type_commands("touch x~; mv-out x~") } else { coach.signal(:kill) }
    expect run_command("check home").exit_code == 3
  })
}

test "several checks at once agree, and don't take each other for a coach" with scenarios {
  on_machine(() => {
    coach = start_lesson("move")
    _ = act(coach, "mv-out report.txt")
    is_stopped = each(true, false)
    if is_stopped { coach.signal(:kill) }

    checks = List.filled_by(3, _ => start_command("check home"))
    _ = tasks.sleep(5s)
    for check in checks {
      expect check.exit_code() == if is_stopped { 3 } else { 1 }
    }
  })
}

test "a check right after any command says what the coach does" (choice: u8, actions: FewActions)
    with scenarios {
  (name, solution) = solutions.all[Int(choice) % solutions.all.size]
  on_machine(() => compare_checks(name, solution, actions))
}

test "a check agrees with the coach in a teacher's lesson" (
  invention: Invention,
  actions: FewActions,
) with scenarios {
  (statements, solution) = invention.lesson()
  on_machine(() => compare_checks(statements, solution, actions))
}
