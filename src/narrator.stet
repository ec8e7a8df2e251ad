// Chooses the lines that the student reads.

import shlex
import system
import ./attempts { Attempt }
import ./goals { Loss }
import ./lessons { Lesson }
import ./mistakes
import ./names { quoted }
import ./practice
import ./steps { Step }

// One command can take thousands of steps, which would scroll the task out of sight.
const max_steps_shown = 20

pub const passed = "Passed. You reached the goal within the limits."
pub const passed_on_final_state = "Passed, on the final state alone."

pub fn put_back(path: Str) -> Text { "I put back {quoted(path)}." }

// `standing` has the hints and notices that still apply, so that they aren't repeated.
pub type Narrator { home: Text, step_count: Int = 0, standing: List<Text> = [] }

pub fn Narrator.new(home: Str) -> Narrator { Narrator { home } }

pub fn Narrator.introduction(self, lesson: Lesson) -> Text {
  practice_path = "{@home}/{practice.folder_name}"
  "{lesson.briefing()}\nI'm watching. In your own shell: cd {shlex.quote(practice_path)}\n"
}

// Returns what's new since the last call.
pub fn Narrator.update(edit self, attempt: Attempt, taken: [Step]) -> List<Text> {
  var lines = List<Text>()
  for position, step in taken.first_items(max_steps_shown) {
    lines.push("{@step_count + position + 1}. You {step.describe()}.")
  }

  if taken.size > max_steps_shown { lines.push("... and {taken.size - max_steps_shown} more.") }
  @step_count += taken.size

  current = @notices(attempt)
  lines.append(current.filter(notice => not @standing.has(notice)))
  @standing = current
  lines
}

fn Narrator.notices(self, attempt: Attempt) -> List<Text> {
  var lines = List<Text>()
  saw_all = attempt.history is :complete(_)
  if not saw_all {
    lines.push("I didn't see every step, so I'll judge only what the folder shows.")
  }

  match attempt.verdict() {
    :passed => lines.push(if saw_all { passed } else { passed_on_final_state })
    :over_limit(limit) => lines.push(@reset_needed("That broke a limit: {limit.statement()}"))
    :destroyed(loss) => {
      notice = @reset_needed(explain(loss, saw_all))

      // Freeing such a name would break the limit, and then nothing can be restored.
      stays_whole = saw_all and attempt.lesson.limits.has(:always_whole(loss.path()))
      lines.push(if stays_whole { notice } else { "{notice}\n{@offer_restore(loss.path())}" })
    }
    :unfinished => for mistake in mistakes.find(attempt.lesson, attempt.state, attempt.moves_left) {
      lines.push("Hint: {mistake.hint()}")
    }
  }

  lines
}

fn explain(loss: Loss, saw_all: Bool) -> Text {
  match loss {
    :file(seed) if saw_all =>
      "The original {quoted(seed)} is destroyed, and a copy can't take its place."
    :file(seed) => "The original {quoted(seed)} is destroyed, unless you can move it back in."
    :contents(seed) => "What {quoted(seed)} held is destroyed, unless you can put it back exactly."
  }
}

pub fn Narrator.reset_needed(self, reason: Str) -> Text {
  "{reason}\nA reset is needed: coach reset {shlex.quote(@home)}"
}

fn Narrator.offer_restore(self, path: Str) -> Text {
  operand = if path.starts_with("-") { "./{path}" } else { path }
  "Or put back just that file, once its name is free: "
    + "coach restore {shell_word(@home)} {shell_word(operand)}"
}

// Some bytes are escaped in a name's text, and the shell has to be given the bytes themselves.
fn shell_word(name: Str) -> Text {
  bytes = system.raw_name_bytes(name)
  if bytes.utf8() is some(text) { return shlex.quote(text) }
  "\"$(printf '{bytes.map(byte => "\\{byte.to_radix(8, 3)}").join("")}')\""
}
