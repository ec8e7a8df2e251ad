// `start` and `reset`: building the folder, and handing a lesson to a coach that's running.
import io
import tasks
import server/scenarios {
  HostProcess, main_host, read_file, run_command, start_command, write_file,
}
import /src/catalog
import /src/main { on_machine }
import ./terminal { act, at_each_file_operation, passed, start_coach, start_lesson, survey_home }

data Caller { waits_ms: u8, is_interrupted: Bool }
type Callers = List<Caller> where it.size <= 5

test "an unknown lesson and a folder in use are refused" with scenarios {
  on_machine(() => {
    expect run_command("start juggling home").exit_code == 2
    write_file("music/practice/scales.txt", "C major")
    refusal = run_command("start move music")
    expect refusal.exit_code == 2 and refusal.stderr.contains("name a new or empty folder")
    expect read_file("music/practice/scales.txt") == "C major"
  })
}

test "the other commands refuse an empty folder, and leave it empty" with scenarios {
  on_machine(() => {
    main_host().run_function(() => io.make_folders("home") catch e { panic("{e}") })
    refusal = run_command(each("check home", "reset home", "resume home", "restore home a"))
    expect refusal.exit_code == 2 and refusal.stderr.contains("no lesson has been started there")
    expect survey_home().entries.is_empty()
  })
}

test "a damaged record is refused, and the student's work is kept" with scenarios {
  on_machine(() => {
    _ = act(start_lesson("move", is_watched: false), "write work mine")
    write_file("home/coach-attempt.json", "\{\n")
    refusal = run_command(each("check home", "reset home", "start move home"))
    expect refusal.exit_code == 2
    expect refusal.stderr.contains("its coach-attempt.json is damaged, so start in a new folder")
    expect read_file("home/practice/work") == "mine\n"
  })
}

test "a half-built folder isn't judged, and can be started again" with scenarios {
  on_machine(() => {
    _ = at_each_file_operation(
      300,
      () => {
        coach = start_command("start tidy home")
        _ = coach.wait_for_exit(900ms)
        coach.signal(:kill)
      },
      () => main_host().power_loss(),
    )

    checked = run_command("check home")
    match checked.exit_code {
      1 => expect not checked.stdout.contains("Hint")
      2 => expect read_file("home/coach-attempt.json") is none
      else => expect checked.exit_code == 3 and checked.stdout.contains("wasn't fully built")
    }

    again = start_lesson("tidy")
    _ = act(again, "mv cache/results.csv results.csv; rm cache; rm -f")
    expect again.exit_code() == 0
  })
}

test "a reset reaches the coach that's watching, and clears a broken limit" with scenarios {
  on_machine(() => {
    coach = start_lesson("replace")
    expect act(coach, "rm server.conf").contains("A reset is needed")
    expect act(coach, "mv update.conf server.conf") == ""

    expect run_command("reset home").exit_code == 0
    expect act(coach, "mv update.conf server.conf").lines()
      == ["1. You moved 'update.conf' onto 'server.conf', replacing it in one step.", passed]

    // With no coach running, a reset does the watching itself.
    _ = start_coach("reset home")
    expect read_file("home/practice/server.conf") == "port = 80\n"
  })
}

test "a reset that was interrupted doesn't wipe later work" with scenarios {
  on_machine(() => {
    coach = start_lesson("move")
    coach.signal(:stop)
    reset = start_command("reset home")
    _ = tasks.sleep(1s)
    reset.signal(:int)
    _ = act(coach, "write mine work")
    coach.signal(:cont)
    _ = tasks.sleep(3s)
    expect read_file("home/practice/mine") == "work\n"
  })
}

test "a start that gives up doesn't make another think that its lesson is ready" with scenarios {
  on_machine(() => {
    start_lesson("move").signal(:stop)
    var starts = List<HostProcess>()
    gap = 37ms * each(1..=12)
    for _ in 0..5 {
      starts.push(start_command("start swap home"))
      _ = tasks.sleep(gap)
    }

    for start in starts { expect start.wait_for_exit(15s) == 2 }
  })
}

test "a lesson is begun exactly if its start says so" (callers: Callers, wakes_in_time: Bool)
    with scenarios {
  on_machine(() => {
    coach = start_lesson("replace")
    coach.signal(:stop)
    var starts = List<HostProcess>()
    for position, caller in callers {
      start = start_command("start {catalog.all()[position].name} home")
      _ = tasks.sleep(Duration.from_ms(caller.waits_ms))
      if caller.is_interrupted { start.signal(:int) }
      starts.push(start)
    }

    _ = tasks.sleep(if wakes_in_time { 500ms } else { 15s })
    coach.signal(:cont)
    _ = tasks.sleep(15s)
    for position, caller in callers {
      is_served = wakes_in_time and not caller.is_interrupted
      expect (starts[position].exit_code() == 0) == is_served
      expect coach.stdout().count(catalog.all()[position].title) == if is_served { 1 } else { 0 }
    }
  })
}

test "of several starts at once, one watches and the others hand their lessons to it"
    with scenarios {
  on_machine(() => {
    coaches = ["move", "swap", "edit"].map(name => start_command("start {name} home"))
    _ = tasks.sleep(20s)
    [watching] = coaches.filter(coach => coach.exit_code() != 0) else panic("just one is left")
    expect watching.exit_code() is none and watching.stdout().count("I'm watching") == 3
    expect run_command("check home").exit_code == 1
  })
}
