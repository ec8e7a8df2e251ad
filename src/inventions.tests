// Invents a teacher's lesson that's known to have a solution. It plays drawn commands on the model,
// and then states goals and limits that they met.
import shlex
import ./model { Model }
import ./plays { Action, Pick }
import ./teacher

pub const start = `file a; file b "Bee.\n" 600; link l a; file d/x; file d/e/y`

// Each pick chooses what's stated of one path, or one limit.
pub data Invention { actions: List<Action>, picks: [Pick; 12] } where actions.size <= 10

// Returns the lesson's statements and its solution.
pub fn Invention.lesson(self) -> (Text, Text) {
  var truth = Model.new(teacher.lesson("{start}; goal z folder")), commands = List<Text>()
  for serial, action in @actions {
    var unused = List<Text>()
    command = plays.command_for(truth, action, edit unused, -1 - serial)

    // No goal may name an editor's file, and a save makes two originals out of one.
    if command.contains("~")
        or action is :save(_, _, _)
          | :save_with_backup(_, _, _)
          | :mend_typo(_, _)
          | :put_backup_away(_) {
      continue
    }

    if truth.run(shlex.split(command) else panic("its quotes are closed")) {
      commands.push(command)
    }
  }

  // No goal can ask for a link that leads nowhere.
  while truth.paths().first_where(path => truth.follow("", path) is none) is some(found) {
    path = copy found
    _ = truth.run(["rm", path])
    commands.push("rm {path}")
  }

  lines = @goals(truth) + @limits(truth)
  ("{start}; goal done folder; {lines.join("; ")}", (commands + ["mkdir done"]).join("; "))
}

fn Invention.goals(self, truth: Model) -> List<Text> {
  gone = Model.new(truth.lesson).paths().filter(path => truth.at(path) is none)
  var lines = gone.map(path => "goal {path} absent")
  paths = truth.paths()
  for position, path in paths {
    pick = @picks[position % @picks.size]
    file = truth.files[truth.names[path]]
    lines.push(
      "goal {path} " + match file.kind {
        :folder => "folder"
        :symlink(_) => "symlink {truth.follow("", path) else panic("it leads somewhere")}"
        :file(text) => match truth.lesson.files.first_where(seed => seed.text == text) {
          some(seed) if file.seed == seed.path and pick % 2 == 0 => "original {seed.path}"
          some(seed) => "contents {seed.path}"
          none => "line {text.trim_end()}"
        }
      }
    )

    if file.kind is not :file(_) { continue }
    if pick % 5 == 1 { lines.push("goal {path} mode {file.mode.to_radix(8, 3)}") }
    for other in paths.filter(name => pick % 3 == 1 and name != path) {
      is_linked = truth.names[other] == truth.names[path]
      lines.push("goal {path} {if is_linked { "hard-link" } else { "separate" }} {other}")
    }
  }

  lines
}

fn Invention.limits(self, truth: Model) -> List<Text> {
  var kept: List<Text> = ["limit max-moves {truth.moves}"]
  if not truth.may_have_copied { kept.push("limit no-copies") }
  for path in truth.lesson.seeds_by_path().keys() {
    if truth.at(path)?.kind is some(:file(_)) and not truth.may_have_broken(:always_whole(path)) {
      kept.push("limit whole {path}")
    }
  }

  var chosen = List<Text>()
  for position, line in kept {
    if @picks[@picks.size - 1 - position] % 2 == 0 { chosen.push(line) }
  }

  chosen
}
