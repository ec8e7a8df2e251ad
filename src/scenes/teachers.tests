// Teachers' lesson files, through `verify`, `show` and `start`.
import io
import tasks
import server/scenarios { main_host, read_file, run_command, start_command, write_file }
import /src/catalog
import /src/lesson_files
import /src/lessons { Lesson }
import /src/main { on_machine }
import /src/teacher
import ./terminal { act, passed, start_coach, start_lesson }

fn bill_to_papers(tool: Str) -> Text { "{tool} 'inbox/gas bill.txt' 'papers/2026/gas bill.txt'" }

test "verify prints the briefing, and all that's asked of each path" with scenarios {
  on_machine(() => {
    write_file("sort.lesson", teacher.sort_lesson)
    verified = run_command("verify sort.lesson")
    expect verified.exit_code == 0 and verified.stdout == """
      Sort the inbox

      Move the bill into papers/2026.

      Limits:
      - Don't copy any file.
      - Keep the other files' names and contents, and leave nothing extra behind.

      At the end:
      inbox is a folder
      inbox/gas bill.txt is gone
      inbox/todo.txt keeps its contents
      papers is a folder
      papers/2026 is a folder
      papers/2026/gas bill.txt is the original 'inbox/gas bill.txt'

      """
  })
}

test "verify reports a problem with its line, if one is at fault" with scenarios {
  on_machine(() => {
    expect run_command("verify x").stderr == "x: no such file or folder\n"

    (goals, report) = each(
      ("goal a mode 200", "x:3: mode 200 stops the owner from reading 'a'\n"),
      ("goal a mode 644", "x: the starting folder already meets every goal\n"),
      (
        "goal c hard-link a; goal c hard-link b",
        "x: no folder can meet these goals together: 'c' is a hard link to 'a'; 'c' is a hard link "
          + "to 'b'; 'a' keeps its contents; 'b' keeps its contents\n",
      ),
    )
    write_file("x", teacher.file("file a; file b; {goals}"))
    refused = run_command("verify x")
    expect refused.exit_code == 2 and refused.stdout == "" and refused.stderr == report
  })
}

test "a lesson file may be 64 KiB and no more" with scenarios {
  on_machine(() => {
    write_file("x", teacher.sort_lesson.pad_end(65536, '#'))
    expect run_command("verify x").exit_code == 0
    write_file("x", teacher.sort_lesson.pad_end(65537, '#'))
    expect run_command("verify x").stderr == "x: it's over 64 KiB\n"
  })
}

test "what show prints is the same lesson" with scenarios {
  on_machine(() => {
    expect run_command("show nothing").exit_code == 2

    lesson = each(catalog.all())
    shown = run_command("show {lesson.name}").stdout
    expect Lesson { ..lesson_files.parse(shown), name: lesson.name, file_text: none } == lesson
    write_file("shown", shown)
    expect run_command("verify shown").exit_code == 0
  })
}

test "a teacher's lesson is played as a built-in one is" with scenarios {
  on_machine(() => {
    write_file("sort.lesson", teacher.sort_lesson)
    expect run_command("start sort.lesson home").stderr.contains("there's no lesson named")

    coach = start_coach("start ./sort.lesson home")
    _ = act(coach, "mkdir papers/2026")
    expect act(coach, bill_to_papers("cp")).contains("That broke a limit")
    expect run_command("check home").exit_code == 3

    expect run_command("reset home").exit_code == 0
    expect act(coach, "rm inbox/todo.txt").contains("A reset is needed")

    expect run_command("reset home").exit_code == 0
    for command in ["mkdir papers/2026", bill_to_papers("mv")] { _ = act(coach, command) }
    expect coach.exit_code() == 0
  })
}

test "an attempt keeps a lesson that was handed over, whatever becomes of its file" with scenarios {
  on_machine(() => {
    first = start_lesson("move")
    write_file("sort.lesson", teacher.sort_lesson)
    expect run_command("start ./sort.lesson home").exit_code == 0
    expect first.stdout().contains("Sort the inbox")

    write_file("sort.lesson", teacher.file("goal d folder"))
    if each(true, false) {
      main_host().run_function(() => io.remove("sort.lesson") catch e { panic("{e}") })
    }

    first.signal(:kill)
    _ = act(first, "mkdir papers")
    expect run_command("check home").stdout.starts_with("Sort the inbox")

    coach = start_coach(each("reset home", "resume home"))
    for command in ["mkdir papers/2026", bill_to_papers("mv")] { _ = act(coach, command) }
    expect coach.exit_code() == 0
  })
}

test "several versions of one file that wait for a coach are each begun" with scenarios {
  on_machine(() => {
    coach = start_lesson("move")
    coach.signal(:stop)
    starts = List.filled_by(3, version => {
      write_file("x", teacher.sort_lesson + "task version{version}")
      start = start_command("start ./x home")
      _ = tasks.sleep(50ms)
      start
    })

    coach.signal(:cont)
    for version, start in starts {
      expect start.wait_for_exit(15s) == 0 and coach.stdout().count("version{version}") == 1
    }
  })
}

test "a lesson that's refused changes nothing" with scenarios {
  on_machine(() => {
    write_file("sort.lesson", teacher.sort_lesson + "file ../x\nfile notes.txt~\n")
    refused = run_command("start ./sort.lesson home")
    expect refused.exit_code == 2
      and refused.stderr.lines() == [
        "./sort.lesson:7: '../x' has an empty, . or .. part",
        "./sort.lesson:8: 'notes.txt~' has an editor's temporary name",
      ]
    expect run_command("check home").stderr.contains("no such file or folder")

    coach = start_lesson("move")
    _ = act(coach, "write mine work")
    record = read_file("home/coach-attempt.json")
    expect run_command("start ./sort.lesson home").exit_code == 2 and act(coach, "") == ""
    expect read_file("home/practice/mine") == "work\n"
    expect read_file("home/coach-attempt.json") == record
  })
}

test "a separate goal is refused unless its second path is required at the end" with scenarios {
  on_machine(() => {
    goals = each("separate A", "separate a; goal c original a", "separate a; goal a absent")
    write_file("x", teacher.file("file a; goal b contents a; goal b {goals}"))
    refused = start_command(each("verify ./x", "start ./x home"))
    expect refused.wait_for_exit(5s) == 2 and refused.stderr().starts_with("./x:3: ")
    expect run_command("check home").stderr.contains("no such file or folder")
  })
}

test "an attempt that was started with such a goal still opens" with scenarios {
  on_machine(() => {
    _ = start_lesson("file a; goal b contents a; goal b separate a", is_watched: false)
    record = read_file("home/coach-attempt.json") else panic("it was saved")
    write_file("home/coach-attempt.json", record.replace("separate a", "separate A"))
    expect run_command("check home").exit_code == 1
    coach = start_coach("resume home")
    expect run_command("reset home").exit_code == 0
    expect act(coach, "cp a b").contains(passed)
  })
}
