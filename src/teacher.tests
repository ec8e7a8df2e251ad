// Writes lesson files for the tests.
import ./catalog
import ./lesson_files
import ./lessons { Lesson }

pub const sort_lesson = """
  title "Sort the inbox"
  task "Move the bill into papers/2026."
  file "inbox/gas bill.txt" "Gas: 40\\n"
  file inbox/todo.txt
  goal "papers/2026/gas bill.txt" original "inbox/gas bill.txt"
  limit no-copies

  """

// Takes statements such as "file a; goal a absent". The title and task come last, so that the first
// statement is line 1.
pub fn file(statements: Str) -> Text { statements.replace("; ", "\n") + "\ntitle T\ntask Do\n" }

pub fn lesson(statements: Str) -> Lesson {
  lesson_files.parse(file(statements)) catch e { panic("{e.flaws[0].reason}") }
}

// Takes a built-in lesson's name, or a teacher's statements.
pub fn any_lesson(name: Str) -> Lesson { catalog.find(name) else lesson(name) }
