// A coach that's suspended, as by Ctrl-Z, while the student works.
import tasks
import server/scenarios { HostProcess, write_file }
import /src/main { on_machine }
import ./terminal {
  act, at_each_file_operation, missed, offer, passed, passed_unseen, restore, start_lesson,
  type_commands,
}

const usual_swap = "mv cats.txt t; mv dogs.txt cats.txt; mv t dogs.txt"

// Each leaves the folder as good as it was, so the final state gives nothing away.
table Work   | commands: Str {
  nothing    | ""
  move       | "mv a t; mv t a"
  copy_it    | "cp a t; rm t"
  new_folder | "mkdir n; ln a n/a; rm n"
  modes      | "chmod 600 a; chmod 644 a"
  scribble   | "append x~ more"
}

data Suspension { after_ms: u8, tenths: u8, work: Work, has_request: Bool }
type Suspensions = List<Suspension> where it.size <= 3

// Returns what the coach says once it's continued.
fn act_while_suspended(coach: HostProcess, commands: Str, time: Duration = 5s) -> Text {
  already_said = coach.stdout().size
  coach.signal(:stop)
  type_commands(commands)
  _ = tasks.sleep(time)
  coach.signal(:cont)
  _ = tasks.sleep(3s)
  coach.stdout()[already_said..]
}

fn play_with(drawn: [Suspension]) {
  coach = start_lesson("file a; goal done folder; limit max-moves 6")
  var has_worked_unseen = false
  for suspension in drawn {
    // What's done just before a suspension, or just after the last, is no part of it.
    type_commands("touch x~")
    _ = tasks.sleep(50ms + 5ms * suspension.after_ms)

    // One that's within a tenth of a second below the limit may be taken either way.
    time = if suspension.tenths == 19 { 2s } else { 100ms * suspension.tenths }
    coach.signal(:stop)
    if suspension.has_request { write_file("home/coach-request", "") }
    type_commands(suspension.work.commands)
    _ = tasks.sleep(time)
    coach.signal(:cont)

    // A busy coach finishes its file operations before it notices a long suspension, and NOTES.md
    // lets a change in that moment count as made during it.
    _ = tasks.sleep(if time >= 2s { 100ms } else { 50ms })
    if time >= 2s and suspension.work is not :nothing { has_worked_unseen = true }
  }

  _ = act(coach, "mkdir done")
  expect coach.stdout().contains(missed) == has_worked_unseen
  expect coach.stdout().ends_with("{if has_worked_unseen { passed_unseen } else { passed }}\n")
}

test "honest work during a suspension breaks no limit" with scenarios {
  on_machine(() => {
    coach = start_lesson("rename")
    ending = "mv 'New Folder/beach.txt' holiday/beach.txt; rm 'New Folder'"
    work = "mkdir holiday; mv 'New Folder/.route' holiday/.route; {ending}"
    is_saved = each(true, false)
    if not is_saved {
      expect act_while_suspended(coach, work).lines() == [missed, passed_unseen]
      return
    }

    expect act_while_suspended(coach, "{work}; vim holiday/beach.txt").lines() == [
      missed,
      "The original 'New Folder/beach.txt' is destroyed, unless you can move it back in.",
      "A reset is needed: coach reset /here/home",
      "{offer} 'New Folder/beach.txt'",
    ]
    restore("New Folder/beach.txt")
    expect act(coach, ending).ends_with("{passed_unseen}\n")
  })
}

test "too many moves during a suspension aren't called within the limits" with scenarios {
  on_machine(() => {
    detour = "mkdir t; mv cats.txt t/1; mv t/1 t/2; mv t/2 t/3"
    work = "{detour}; mv dogs.txt cats.txt; mv t/3 dogs.txt; rm t"
    expect act_while_suspended(start_lesson("swap"), work).lines() == [missed, passed_unseen]
  })
}

test "a suspension in which nothing changed costs nothing" with scenarios {
  on_machine(() => {
    coach = start_lesson("swap")
    expect act_while_suspended(coach, "") == ""
    expect act(coach, usual_swap).ends_with("{passed}\n")
  })
}

test "limits are judged unless the folder changed in a suspension of two seconds or more" (
  drawn: Suspensions,
) with scenarios {
  on_machine(() => play_with(drawn))
}

test "work just after a suspension is judged, even if the coach was busy" with scenarios {
  on_machine(() => play_with([
    Suspension { after_ms: 0, tenths: 2, work: :move, has_request: true },
    Suspension { after_ms: 78, tenths: 20, work: :nothing, has_request: false },
  ]))
}

test "an idle coach judges work that comes 50 ms after a suspension" with scenarios {
  on_machine(() => {
    coach = start_lesson("swap")
    _ = tasks.sleep(300ms)
    coach.signal(:stop)
    _ = tasks.sleep(2s)
    coach.signal(:cont)
    _ = tasks.sleep(50ms)
    expect act(coach, usual_swap).ends_with("{passed}\n")
  })
}

test "a suspension is noticed whatever the coach was doing" with scenarios {
  on_machine(() => {
    coach = start_lesson("swap")
    type_commands("sed cats.txt")
    _ = at_each_file_operation(150, () => { _ = tasks.sleep(600ms) }, () => coach.signal(:stop))

    said = act_while_suspended(coach, "mv dogs.txt t; mv t dogs.txt; {usual_swap}", 2s)
    expect said.ends_with("{missed}\n{passed_unseen}\n")
  })
}
