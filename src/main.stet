import cli
import ./catalog

// Sets a file-handling task, and watches you do it with your own tools.
data Options { command: Command }

type Command =
  | lessons  // list the lessons

Options is cli.Cli { command as "COMMAND" }

fn list_lessons() {
  for lesson in catalog.all() { Console.print("{lesson.name.pad_end(12)}{lesson.title}") }
}

fn main() -> u8 {
  options = cli.read<Options>("coach") catch e { return cli.report(e) }
  match options.command {
    :lessons => list_lessons()
  }

  0
}
