// Chooses the lines that the student reads.

import shlex
import ./attempts { Attempt }
import ./goals { Loss }
import ./lessons { Lesson }
import ./mistakes
import ./names { quoted }
import ./practice
import ./steps { Step }

// One command can take thousands of steps, which would scroll the task out of sight.
const max_steps_shown = 20

pub const passed = "Passed. You reached the goal within the limits."
pub const passed_on_final_state = "Passed, on the final state alone."

pub fn put_back(path: Str) -> Text { "I put back {quoted(path)}." }

// `standing` has the hints and notices that still apply, so that they aren't repeated.
pub type Narrator { home: Text, step_count: Int = 0, standing: List<Text> = [] }

pub fn Narrator.new(home: Str) -> Narrator { Narrator { home } }

pub fn Narrator.introduction(self, lesson: Lesson) -> Text {
  practice_path = "{@home}/{practice.folder_name}"
  "{lesson.briefing()}\nI'm watching. In your own shell: cd {shlex.quote(practice_path)}\n"
}

// Returns what's new since the last call.
pub fn Narrator.update(edit self, attempt: Attempt, taken: [Step]) -> List<Text> {
  var lines = List<Text>()
  for position, step in taken.first_items(max_steps_shown) {
    lines.push("{@step_count + position + 1}. You {step.describe()}.")
  }

  if taken.size > max_steps_shown { lines.push("... and {taken.size - max_steps_shown} more.") }
  @step_count += taken.size

  current = @notices(attempt)
  lines.append(current.filter(notice => not @standing.has(notice)))
  @standing = current
  lines
}

fn Narrator.notices(self, attempt: Attempt) -> List<Text> {
  var lines = List<Text>()
  saw_all = attempt.history is :complete(_)
  if not saw_all {
    lines.push("I didn't see every step, so I'll judge only what the folder shows.")
  }

  match attempt.verdict() {
    :passed => lines.push(if saw_all { passed } else { passed_on_final_state })
    :over_limit(limit) => lines.push(@reset_needed("That broke a limit: {limit.statement()}"))
    :destroyed(loss) => lines.push(@reset_needed(explain(loss, saw_all)))
    :unfinished => for mistake in mistakes.find(attempt.lesson, attempt.state, attempt.moves_left) {
      lines.push("Hint: {mistake.hint()}")
    }
  }

  lines
}

fn explain(loss: Loss, saw_all: Bool) -> Text {
  match loss {
    :file(seed) if saw_all =>
      "The original {quoted(seed)} is destroyed, and a copy can't take its place."
    :file(seed) => "The original {quoted(seed)} is destroyed, unless you can move it back in."
    :contents(seed) => "What {quoted(seed)} held is destroyed, unless you can put it back exactly."
  }
}

pub fn Narrator.reset_needed(self, reason: Str) -> Text {
  "{reason}\nA reset is needed: coach reset {shlex.quote(@home)}"
}
