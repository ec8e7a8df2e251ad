import cli
import io
import ./commands { Exit }
import ./restored_files { RestoredFile }
import ./homes { Home, Problem }
import ./practice
import ./requests
import ./restores { Refusal }

// Nothing is emptied until a folder has been accepted as new, empty or already the coach's.
claim before practice.build(_, _) { Home.open_or_create returned _ or Home.load returned _ }

// The only other changes on the disk are to make that folder, to put back a file, and to keep the
// record and requests.
claim never uses files except [
  files.read,
  io.Folder.open_to_edit,
  io.Folder.lock,
  io.make_folders,
  practice.build,
  RestoredFile.new,
  RestoredFile.fill,
  RestoredFile.move_in,
  RestoredFile.finish,
  RestoredFile.discard,
  Home.save,
  requests.try_send,
  requests.pending,
  requests.Request.is_awaited,
  requests.Request.answer,
  requests.Request.refuse,
  requests.clear,
]

// Sets a file-handling task, and watches you do it with your own tools.
// A LESSON is a built-in one's name, or a lesson file if it has a slash.
data Options { command: Command }

type Command =
  | lessons  // list the lessons
  // build FOLDER/practice, and watch it until you pass
  | start(lesson: cli.Setting, folder: cli.File)
  | reset(folder: cli.File)   // empty FOLDER/practice, and start its lesson again
  | resume(folder: cli.File)  // go on watching, after the coach was stopped
  | check(folder: cli.File)   // judge the folder once, as it is now
  // put back a destroyed file, where it began in the practice folder
  | restore(folder: cli.File, path: cli.AnyText)
  | verify(file: cli.File)  // check a lesson file, and print all that it asks
  | show(name: Text)        // print a built-in lesson as a lesson file

Options is cli.Cli { command as "COMMAND" }

fn in_folder(
  folder: cli.File,
  command: fn(Path) -> Exit fails Problem | Refusal | io.Error,
) -> Exit {
  command(folder.path()) catch e {
    match e {
      Problem(problem) => Log.line("coach: {folder}: {problem.message}")
      Refusal(refusal) => io.print_error("coach: I can't put that back: {refusal.reason}")
      io.Error(failure) => Log.line("coach: {failure}")
    }

    :trouble
  }
}

fn main() -> u8 {
  options = cli.read<Options>("coach") catch e { return cli.report(e) }
  exit = match options.command {
    :lessons => commands.list_lessons()
    :start(lesson, folder) => in_folder(folder, path => commands.start(lesson.setting(), path))
    :reset(folder) => in_folder(folder, path => commands.reset(path))
    :resume(folder) => in_folder(folder, path => commands.resume(path))
    :check(folder) => in_folder(folder, path => commands.check(path))
    :restore(folder, file) => in_folder(folder, path => commands.restore(path, file.text()))
    :verify(file) => commands.verify(file.setting())
    :show(name) => commands.show(name)
  }

  exit.code
}
