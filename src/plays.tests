// Plays drawn commands on both the fake disk and the model, with a coach watching.
import io
import shlex
import ./attempts { Attempt }
import ./catalog
import ./model { Model }
import ./observer { Observer }
import ./student

// Chooses among the names that suit a command.
pub type Pick = Int where 0 <= it < 60

pub type Editor = vim | emacs | idea | sed

pub type Action =
  | proceed  // with the next command of a solution
  | pause
  | mv(Pick, Pick)
  | mv_out(Pick)
  | mv_in(Pick)
  | exchange(Pick, Pick)
  | cp(Pick, Pick)
  | ln(Pick, Pick)
  | symlink(Pick, Pick)
  | rm(Pick)
  | mkdir(Pick)
  | spoil(Pick)
  | chmod(Pick, Pick)
  | save(Editor, Pick, is_changed: Bool)

pub type Actions = List<Action> where it.size <= 24

pub data Play {
  model: Model,
  attempt: Attempt,
  home: io.Folder,
  watcher: Observer,
  remaining: List<Text>,
  typed: List<Text> = [],
}

pub fn Play.begin(name: Str, solution: Str) -> Play {
  lesson = catalog.find(name) else panic("it's in the catalog")
  home = io.Folder.open_or_create("home")
  attempt = Attempt.begin(home, lesson)
  remaining = solution.split(';').map(command => copy command.trim()).reversed()
  Play { model: Model.new(lesson), attempt, home, watcher: Observer.start("home"), remaining }
}

fn Play.existing(self, pick: Pick) -> Text {
  paths = @model.paths()
  if paths.is_empty() { "x" } else { paths[pick % paths.size] }
}

fn Play.any_name(self, pick: Pick) -> Text {
  spare: List<Text> = ["x", "x~", "y", "x/y"]
  paths = spare + @model.lesson.goals.map(goal => copy goal.path)
  paths[pick % paths.size]
}

pub fn Play.command_for(edit self, action: Action) -> Text {
  match action {
    :proceed => @remaining.pop() else ""
    :pause => "pause"
    :mv(from, to) => "mv '{@existing(from)}' '{@any_name(to)}'"
    :mv_out(from) => "mv-out '{@existing(from)}'"
    :mv_in(to) => "mv-in '{@any_name(to)}'"
    :exchange(one, other) => "exchange '{@existing(one)}' '{@existing(other)}'"
    :cp(from, to) => "cp '{@existing(from)}' '{@any_name(to)}'"
    :ln(from, to) => "ln '{@existing(from)}' '{@any_name(to)}'"
    :symlink(target, at) => {
      link = @any_name(at)
      "ln -s '{"../".repeat(link.count("/"))}{@existing(target)}' '{link}'"
    }
    :rm(path) => "rm '{@existing(path)}'"
    :mkdir(path) => "mkdir '{@any_name(path)}'"
    // Each line is new, since the coach can't tell a line that's typed twice from a copy.
    :spoil(path) => "write '{@any_name(path)}' line{@typed.size}"
    :chmod(mode, path) => "chmod {[600, 644, 755][mode % 3]} '{@existing(path)}'"
    :save(editor, path, false) => "{editor.name} '{@existing(path)}'"
    :save(editor, path, true) => "{editor.name} '{@existing(path)}' line{@typed.size}"
  }
}

// Returns false if the command was refused, or the attempt is over.
pub fn Play.run(edit self, command: Str) -> Bool {
  if @attempt.verdict() is :passed | :over_limit(_) { return false }
  if not @model.run(shlex.split(command) else panic("its quotes are closed")) { return false }
  student.run(command)
  @typed.push(command)
  true
}

// Lets the coach catch up.
pub fn Play.pause(edit self) {
  _ = @attempt.advance(@home, @watcher.next(@home) else panic("the folder is still"))
  @typed.push("(pause)")
}

// Takes the actions and the rest of the solution, and then tidies up.
pub fn Play.each_command<E>(edit self, actions: [Action], handle: fn(edit Play, Str) fails E) {
  for action in actions + List.filled(@remaining.size, Action.proceed) {
    command = @command_for(action)
    handle(edit self, command)
  }

  for path in @model.extras() { handle(edit self, "rm '{path}'") }
  handle(edit self, "pause")
}
