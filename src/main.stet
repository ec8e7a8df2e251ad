import cli
import io
import ./catalog
import ./homes { Home, Problem }
import ./sessions { Session }

// Sets a file-handling task, and watches you do it with your own tools.
data Options { command: Command }

type Command =
  | lessons                                // list the lessons
  | start(lesson: Text, folder: cli.File)  // build FOLDER/practice, and watch it until you pass

Options is cli.Cli { command as "COMMAND" }

table Exit | code: u8 {
  success  | 0
  trouble  | 2
}

fn list_lessons() -> Exit {
  for lesson in catalog.all() { Console.print("{lesson.name.pad_end(12)}{lesson.title}") }
  :success
}

fn start(name: Str, path: Path) -> Exit {
  lesson = catalog.find(name) else {
    Log.line("coach: there's no lesson named {name}. `coach lessons` lists them")
    return :trouble
  }

  home = Home.open_or_create(path)
  _lock = home.try_lock(0s) else fail Problem.watched
  var session = Session.begin(home, lesson)
  session.follow(home)
  :success
}

fn in_folder(folder: cli.File, command: fn(Path) -> Exit fails Problem | io.Error) -> Exit {
  command(folder.path()) catch e {
    match e {
      Problem(problem) => Log.line("coach: {folder}: {problem.message}")
      io.Error(failure) => Log.line("coach: {failure}")
    }

    :trouble
  }
}

fn main() -> u8 {
  options = cli.read<Options>("coach") catch e { return cli.report(e) }
  exit = match options.command {
    :lessons => list_lessons()
    :start(lesson, folder) => in_folder(folder, path => start(lesson, path))
  }

  exit.code
}
