// What the scenes share: starting the coach in the folder `home`, typing beside it, and reading
// what it says.
import io
import shlex
import sim
import tasks
import server/scenarios {
  HostProcess, becomes_true, main_host, read_file, run_command, start_command, write_file,
}
import /src/catalog
import /src/snapshots { Snapshot }
import /src/student
import /src/survey
import /src/teacher

// These are written out, and not taken from the narrator, so that a change of wording is noticed.
pub const passed = "Passed. You reached the goal within the limits."
pub const passed_unseen = "Passed, on the final state alone."
pub const missed = "I didn't see every step, so I'll judge only what the folder shows."
pub const offer = "Or put back just that file, once its name is free: coach restore /here/home"

pub fn start_coach(arguments: Str) -> HostProcess {
  coach = start_command(arguments)
  expect becomes_true(5s, () => coach.stdout().contains("I'm watching"))
  coach
}

// Takes a built-in lesson's name, or a teacher's statements.
pub fn start_lesson(name: Str, is_watched: Bool = true) -> HostProcess {
  is_built_in = catalog.find(name) is not none
  if not is_built_in { write_file("x", teacher.file(name)) }
  coach = start_coach("start {if is_built_in { name } else { "./x" }} home")
  if not is_watched { coach.signal(:kill) }
  coach
}

// Runs the commands of student.tests, and doesn't wait for the coach.
pub fn type_commands(commands: Str) {
  main_host().run_function(() => student.run(commands) catch e { panic("{commands}: {e}") })
}

// Runs the commands as one burst, and returns what the coach says in reply.
pub fn act(coach: HostProcess, commands: Str) -> Text {
  already_said = coach.stdout().size
  type_commands(commands)
  _ = tasks.sleep(3s)
  coach.stdout()[already_said..]
}

// Lets the coach reply to each command before the next.
pub fn type_each(coach: HostProcess, commands: Str) {
  for command in commands.split(';') { _ = act(coach, command) }
}

pub fn restore(path: Str) {
  expect run_command("restore home {shlex.quote(path)}")
    == scenarios.CommandResult { stdout: "I put back '{path}'.\n" }
}

// Expects a restore of `path` to be refused, and to change nothing.
pub fn expect_refusal(coach: HostProcess, path: Str, reason: Str) {
  before = (survey_without_record(), read_file("home/coach-attempt.json"), coach.stdout())
  refused = run_command("restore home {shlex.quote(path)}")
  expect refused.exit_code == 2 and refused.stdout == "" and refused.stderr.contains(reason)
  _ = tasks.sleep(3s)
  expect (survey_without_record(), read_file("home/coach-attempt.json"), coach.stdout()) == before
}

// Each path in the home, with its identity, mode and contents.
pub fn survey_home() -> Snapshot {
  main_host().run_function(() => {
    survey.take_snapshot(io.Folder.open_to_read("."), "home") catch e { panic("{e}") }
  })
}

fn survey_without_record() -> Snapshot {
  var snapshot = survey_home()
  _ = snapshot.entries.swap_remove("coach-attempt.json")
  snapshot
}

// Runs the test once for each file operation during `work`, and calls `interfere` just before that
// one. There have to be fewer than `limit`. The second result is none in the runs that are left.
pub fn at_each_file_operation<A, B>(
  limit: Int,
  work: concurrent fn() -> A,
  interfere: concurrent fn() -> B,
) -> (A, B?) {
  operation = each(1..=limit)
  results = sim.pause_at_file_operation(operation, 500ms, work, _ => interfere())
  if operation == limit { expect results.1 is none }  // So no operation was left out.
  results
}
