// Strays from each solution by any kind of command, and compares the verdicts with model.tests.
import shlex
import system { Disks, FakeDisk }
import unix { FakeWatch }
import ./inventions { Invention }
import ./model { Model }
import ./plays { Actions, Play }
import ./solutions

with Fs, Disk, Disks, FileInfo, FileControl = FakeDisk.new(), Watch = FakeWatch.new()

fn complaint(game: Play, problem: Str) -> Text {
  "{game.verdict()}, but {problem}: {game.typed.join("; ")}"
}

// Says how the verdict is harsher than the model's.
fn unfairness(game: Play, further_moves: Int = 0) -> Text? {
  truth = Model { ..game.model, moves: game.model.moves + further_moves }
  match game.verdict() {
    :over_limit(limit) if not truth.may_have_broken(limit) => complaint(game, "it was kept")
    :unfinished | :destroyed(_) if truth.is_done() => complaint(game, "the goal was reached")
    :destroyed(_) if truth.has_essentials_at(truth.paths()) => complaint(game, "it's still there")
    else => none
  }
}

// Says how the verdict differs from the model's, in either direction.
fn disagreement(game: Play) -> Text? {
  truth = game.model
  saw_all = game.saw_all()
  has_broken = truth.lesson.limits.any(limit => truth.has_broken(limit))
  has_lost =
    not truth.has_essentials_at(truth.paths() + truth.moved_out()) and not truth.hides_contents()
  if not saw_all and not truth.may_have_hidden_events {
    return complaint(game, "no event was missed")
  }

  match game.verdict() {
    :over_limit(_) => unfairness(game)
    _ if saw_all and has_broken => complaint(game, "a limit was broken")
    :passed if not truth.is_done() => complaint(game, "the goal wasn't reached")
    :unfinished if has_lost => complaint(game, "something was destroyed")
    :destroyed(_) if truth.has_essentials_at(truth.recoverable_paths()) =>
      complaint(game, "it can be moved back")
    else => unfairness(game)
  }
}

fn disagreement_on_restoring(game: Play) -> Text? {
  truth = game.model
  if truth.may_have_hidden_events or truth.files.any(file => file.mode == 0) { return none }
  for seed in truth.lesson.files {
    is_due = truth.at(seed.path) is none and truth.is_destroyed(seed)
    if game.allows_restore(seed.path) != is_due {
      return complaint(
        game,
        "restoring {seed.path} should be {if is_due { "allowed" } else { "refused" }}",
      )
    }
  }

  none
}

fn compare_typed(name: Str, solution: Str, actions: Actions) {
  var played = Play.begin(name, solution)
  played.each_command(actions, (edit game, command) => {
    if not game.run(command) { return }
    game.pause()
    expect disagreement(game) == none
    expect disagreement_on_restoring(game) == none
  })
}

test "commands that are typed one at a time are judged as the model judges them" (
  actions: Actions,
) {
  (name, solution) = each(solutions.all)
  compare_typed(name, solution, actions)
}

test "typed commands are judged as exactly in a teacher's lesson" (
  invention: Invention,
  actions: Actions,
) {
  (statements, solution) = invention.lesson()
  compare_typed(statements, solution, actions)
}

// This asks only the coach, so it shares none of the model's beliefs about what's destroyed.
test "freeing a destroyed file's name never takes away its restore" (actions: Actions) {
  var game = Play.begin(each("move", "rename", "hard-link"), "")
  for action in actions {
    if game.run(plays.command_for(game.model, action, edit game.remaining, game.typed.size)) {
      game.pause()
    }
  }

  :destroyed(loss) = game.verdict() else return
  path = loss.path()
  freeing = each("rm '{path}'", "mv-out '{path}'", "mv '{path}' z", "mv '{path}' z~")
  if not game.run(freeing) { return }
  game.pause()
  expect game.verdict() is :destroyed(_) and game.allows_restore(path)
  expect not game.coach.attempt.state.moved_out.has(path)
}

// What has happened since the last pause. `named` has the files that gained a name, and `unseen`
// those of them that had none in the folder. `used` has every name that has been in use, and
// `arrivals` the ordinary names that a file was moved in under.
data Paste {
  named: Set<Size> = Set(),
  unseen: Set<Size> = Set(),
  used: Set<Text> = Set(),
  arrivals: Set<(Text, Size)> = Set(),
  has_changed_folders: Bool = false,
}

fn Model.count_names(self, file: Size) -> Int { @paths().count(path => @names[path] == file) }

fn Model.folders(self) -> List<(Text, Size)> {
  @paths()
    .filter(path => @at(path)?.kind == :folder)
    .map(path => (copy path, @names[path]))
    .sorted()
}

fn Paste.add(edit self, before: Model, after: Model) {
  @used.extend(before.paths())
  if after.folders() != before.folders() { @has_changed_folders = true }
  for path in after.paths() {
    file = after.names[path]
    if after.count_names(file) > before.count_names(file) { @named.add(file) }
    was_temporary = before.names.any((name, other) => other == file and model.is_temporary(name))
    if was_temporary and before.names.get(path) != file { @named.add(file) }

    // A save's backup may be a new hard link, though its file has no more names than before.
    if path.ends_with(".bak") and before.names.get(path) != file { @named.add(file) }
    if before.count_names(file) == 0 { @unseen.add(file) }
    if before.count_names(file) == 0 and file < before.files.size and not model.is_temporary(path) {
      @arrivals.add((path, file))
    }
  }
}

// Whether the command that leads from `before` to `after` could hide a step, as README.md allows.
fn Paste.could_hide(self, before: Model, after: Model) -> Bool {
  races_the_watch = @has_changed_folders or after.folders() != before.folders()
  may_spoil_a_copy = before.lesson.limits.has(:no_copies) and before.has_copied
  rewrites = @unseen.any(file => after.files[file].rewrites > before.files[file].rewrites)
  drops_a_new_name = @named.any(file => after.count_names(file) < before.count_names(file))
  imitates_a_save = after.paths().any(path => {
    file = after.names[path]
    moves_on = @arrivals.any(((name, other)) => {
      other == file and before.names.get(name) == file and not after.names.has(name)
    })

    is_new = (@named.has(file) and not moves_on) or file >= before.files.size
    is_new and before.names.get(path) != file and (@used.has(path) or before.names.has(path))
  })

  races_the_watch or may_spoil_a_copy or rewrites or drops_a_new_name or imitates_a_save
}

// An exchange has the same events as two moves, so it's only sure to be told apart when it's alone.
fn must_pause(game: Play, command: Str) -> Bool {
  command == "pause"
    or command.starts_with("restore")
    or [command, game.typed.last() else ""].any(line => line.starts_with("exchange"))
}

fn compare_pasted(name: Str, solution: Str, actions: Actions) {
  var played = Play.begin(name, solution), paste = Paste {}
  played.each_command(actions, (edit game, command) => {
    before = copy game.model
    var after = copy game.model
    _ = after.run(shlex.split(command) else panic("its quotes are closed"))
    if must_pause(game, command) or paste.could_hide(before, after) {
      game.pause()
      expect disagreement(game) == none
      paste = Paste {}
    }

    if game.run(command) { paste.add(before, after) }
  })
}

test "pasted commands are judged as exactly, unless they hide a step" (actions: Actions) {
  (name, solution) = each(solutions.all)
  compare_pasted(name, solution, actions)
}

test "pasted commands are judged as exactly in a teacher's lesson" (
  invention: Invention,
  actions: Actions,
) {
  (statements, solution) = invention.lesson()
  compare_pasted(statements, solution, actions)
}

fn compare_any_paste(name: Str, solution: Str, actions: Actions) {
  var played = Play.begin(name, solution)
  played.each_command(actions, (edit game, command) => {
    // A new version counts as the original only if the coach saw the save.
    is_save = command.words().first() is some("vim" | "emacs" | "idea" | "sed" | "save")
    if is_save or must_pause(game, command) {
      game.pause()

      // A copy that imitated a save is an original, so its moves count under any name.
      expect unfairness(game, game.model.moves_of_temporaries) == none
    }

    if game.run(command) and is_save { game.pause() }
  })
}

test "a paste that does hide steps fails nobody wrongly" (actions: Actions) {
  (name, solution) = each(solutions.all)
  compare_any_paste(name, solution, actions)
}

test "a paste fails nobody wrongly in a teacher's lesson" (invention: Invention, actions: Actions) {
  (statements, solution) = invention.lesson()
  compare_any_paste(statements, solution, actions)
}

test "a teacher's lesson that has a solution is accepted, and that solution passes" (
  invention: Invention,
) {
  (statements, solution) = invention.lesson()
  var played = Play.begin(statements, solution)
  played.each_command([], (edit game, command) => {
    if game.run(command) { game.pause() }
  })

  expect played.verdict() == :passed
}
