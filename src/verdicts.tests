// Strays from each solution by any kind of command, and compares the verdicts with model.tests.
import system { Disks, FakeDisk }
import unix { FakeWatch }
import ./plays { Actions, Play }
import ./solutions

with Fs, Disk, Disks, FileInfo, FileControl = FakeDisk.new(), Watch = FakeWatch.new()

fn disagreement(game: Play) -> Text? {
  truth = game.model
  verdict = game.attempt.verdict()
  limits = truth.lesson.limits
  saw_all = game.attempt.history is :complete(_)
  problem = if not saw_all and not truth.may_have_hidden_events {
    "no event was missed"
  } else if verdict is :over_limit(limit) {
    if truth.may_have_broken(limit) { return none }
    "no limit was broken"
  } else if saw_all and limits.any(limit => truth.has_broken(limit)) {
    "a limit was broken"
  } else if (verdict is :passed) != truth.is_done() {
    "a pass needs the goal, and no more"
  } else if verdict is :destroyed(_) and truth.has_essentials_at(truth.paths()) {
    "everything is still in the folder"
  } else if verdict is :unfinished
      and not truth.has_essentials_at(truth.paths())
      and not truth.hides_contents() {
    "something was destroyed"
  } else {
    return none
  }

  "{verdict}, but {problem}: {game.typed.join("; ")}"
}

test "commands that are typed one at a time are judged as the model judges them" (
  actions: Actions,
) {
  (name, solution) = each(solutions.all)
  var played = Play.begin(name, solution)
  played.each_command(actions, (edit game, command) => {
    if not game.run(command) { return }
    game.pause()
    expect disagreement(game) == none
  })
}
