// Plays drawn commands on both the fake disk and the model, with a coach watching.
import shlex
import ./coaches { Coach }
import ./homes { Home, Record }
import ./judge { Verdict }
import ./model { Model }
import ./restores
import ./student

// Chooses among the names that suit a command.
pub type Pick = Int where 0 <= it < 60

// The editors that student.tests has a command for.
pub type EditorCommand = vim | emacs | idea | sed

pub type Action =
  | proceed  // with the next command of a solution
  | pause
  | mv(Pick, Pick)
  | mv_out(Pick)
  | mv_in(Pick)
  | exchange(Pick, Pick)
  | cp(Pick, Pick)
  | ln(Pick, Pick)
  | symlink(Pick, Pick)
  | rm(Pick)
  | mkdir(Pick)
  | spoil(Pick)
  | chmod(Pick, Pick)
  | save(EditorCommand, Pick, is_changed: Bool)
  | save_with_backup(manner: Pick, path: Pick, is_changed: Bool)
  | restore(Pick)
  // Chance seldom makes these series. Each runs one command now, and adds more to the solution.
  | put_back(Pick, Pick)
  | overwrite(Pick, Pick)
  | mend_typo(EditorCommand, Pick)
  | put_backup_away(Pick)
  | detour(Pick, Pick)
  | delete_and_restore(Pick, with_folders: Bool)

pub type Actions = List<Action> where it.size <= 24

pub data Play { model: Model, coach: Coach, remaining: List<Text>, typed: List<Text> = [] }

pub fn Play.begin(name: Str, solution: Str) -> Play {
  coach = Coach.begin(name)
  remaining = solution.split(';').map(command => copy command.trim()).reversed()
  Play { model: Model.new(coach.attempt.lesson), coach, remaining }
}

pub fn Play.verdict(self) -> Verdict { @coach.attempt.verdict() }
pub fn Play.saw_all(self) -> Bool { @coach.attempt.history is :complete(_) }

fn Model.existing(self, pick: Pick) -> Text {
  paths = @paths()
  if paths.is_empty() { "x" } else { paths[pick % paths.size] }
}

fn Model.any_name(self, pick: Pick) -> Text {
  spare: List<Text> = ["x", "x~", "y", "x/y"]
  paths = spare + @lesson.goals.map(goal => copy goal.path)
  paths[pick % paths.size]
}

fn Model.starting(self, pick: Pick) -> Text { @lesson.files[pick % @lesson.files.size].path }

// `remaining` has the solution's commands, last first, and `serial` differs for each command.
pub fn command_for(truth: Model, action: Action, edit remaining: List<Text>, serial: Int) -> Text {
  match action {
    :proceed => remaining.pop() else ""
    :pause => "pause"
    :mv(from, to) => "mv '{truth.existing(from)}' '{truth.any_name(to)}'"
    :mv_out(from) => "mv-out '{truth.existing(from)}'"
    :mv_in(to) => "mv-in '{truth.any_name(to)}'"
    :exchange(one, other) => "exchange '{truth.existing(one)}' '{truth.existing(other)}'"
    :cp(from, to) => "cp '{truth.existing(from)}' '{truth.any_name(to)}'"
    :ln(from, to) => "ln '{truth.existing(from)}' '{truth.any_name(to)}'"
    :symlink(target, at) => {
      link = truth.any_name(at)
      "ln -s '{"../".repeat(link.count("/"))}{truth.existing(target)}' '{link}'"
    }
    :rm(path) => "rm '{truth.existing(path)}'"
    :mkdir(path) => "mkdir '{truth.any_name(path)}'"
    // Each line is new, since the coach can't tell a line that's typed twice from a copy.
    :spoil(path) => "write '{truth.any_name(path)}' line{serial}"
    :chmod(mode, path) => "chmod {[600, 644, 755][mode % 3]} '{truth.existing(path)}'"
    :put_back(path, backup) => {
      remaining.push("mv '{truth.any_name(backup)}' '{truth.existing(path)}'")
      "cp '{truth.existing(path)}' '{truth.any_name(backup)}'"
    }
    :overwrite(path, source) => {
      remaining.push("cp '{truth.existing(source)}' '{truth.existing(path)}'")
      "cp '{truth.existing(path)}' y"
    }
    :mend_typo(editor, pick) => {
      path = truth.existing(pick)
      if truth.at(path)?.kind is some(:file(text)) {
        remaining.push("write '{path}' '{text.trim_end()}'")
      }

      "{editor.name} '{path}' line{serial}"
    }
    :put_backup_away(path) => {
      remaining.push("mv-out '{truth.existing(path)}~'")
      "emacs '{truth.existing(path)}'"
    }
    :detour(from, to) => {
      remaining.push("mv y '{truth.any_name(to)}'")
      remaining.push("mv-in y")
      "mv-out '{truth.existing(from)}'"
    }
    :restore(path) => "restore '{truth.starting(path)}'"
    :delete_and_restore(pick, with_folders) => {
      path = truth.starting(pick)
      remaining.push("restore '{path}'")
      "rm '{if with_folders { path.cut('/').0 } else { path[..] }}'"
    }
    :save_with_backup(manner, path, is_changed) => {
      editor = ["sed", "perl", "vim", "vim_with_backup", "script"][manner % 5]
      suffix = ["outside", ".bak", "~"][manner % 3]
      "save {editor} {suffix} '{truth.existing(path)}' {if is_changed { "line{serial}" } else { "" }}"
    }
    :save(editor, path, false) => "{editor.name} '{truth.existing(path)}'"
    :save(editor, path, true) => "{editor.name} '{truth.existing(path)}' line{serial}"
  }
}

pub fn with_ending(actions: [Action], solution_size: Size) -> List<Action> {
  actions + List.filled(solution_size + actions.size, Action.proceed)
}

// Returns false if the command was refused, or the attempt is over.
pub fn Play.run(edit self, command: Str) -> Bool {
  words = shlex.split(command) else panic("its quotes are closed")
  if words is ["restore", _] { @pause() }
  if @verdict() is :passed | :over_limit(_) { return false }

  // After a paste that hid a step, the coach may take another file for the original.
  if words is ["restore", path] and not @allows_restore(path) { return false }
  if not @model.run(words) { return false }
  if words is ["restore", path] { @restore(path) } else { student.run(command) }
  @typed.push(command)
  true
}

pub fn Play.allows_restore(self, path: Str) -> Bool {
  state = @coach.attempt.state_for_restoring()
  _ = restores.allow(@coach.attempt.lesson, :open, state, path) catch _ { return false }
  true
}

fn Play.restore(edit self, path: Str) {
  record = Record { lesson: @coach.attempt.lesson, stage: :open }
  restores.put_back(Home.open("home"), record, edit @coach.attempt, path)
  @coach.watcher.overlook_arrival(path)
}

// Lets the coach catch up.
pub fn Play.pause(edit self) {
  _ = @coach.catch_up()
  @typed.push("(pause)")
}

// Takes the actions and the rest of the solution, and then tidies up.
pub fn Play.each_command<E>(edit self, actions: [Action], handle: fn(edit Play, Str) fails E) {
  for action in with_ending(actions, @remaining.size) {
    command = command_for(@model, action, edit @remaining, @typed.size)
    handle(edit self, command)
  }

  for path in @model.extras() { handle(edit self, "rm '{path}'") }
  handle(edit self, "pause")
}
