import ./catalog
import ./originals { Original, Originals }
import ./snapshots { Contents, Entry, Identity, Snapshot }

fn lesson_named(name: Str) -> Lesson { catalog.find(name) else panic("it's in the catalog") }

fn file(inode: Int, take contents: Contents) -> Entry {
  Entry { identity: Identity { device: 1, inode }, mode: 0o644, kind: :file(contents) }
}

// In the swap lesson, cats.txt starts as file 1 and dogs.txt as file 2.
fn barks(inode: Int = 1) -> Entry { file(inode, :text("Dogs bark.\n")) }
fn purrs(inode: Int = 2) -> Entry { file(inode, :text("Cats purr.\n")) }

fn state_with(entries: [(Text, Entry)]) -> State {
  cats = Original { seed: "cats.txt", identity: barks().identity }
  dogs = Original { seed: "dogs.txt", identity: purrs().identity }
  State {
    snapshot: Snapshot { entries: Map.of_pairs(entries) },
    originals: Originals { files: [cats, dogs] },
  }
}

fn judge_swap(state: State, history: History = :events_missed) -> Verdict {
  verdict(lesson_named("swap"), state, history)
}

test "the right contents in the wrong files don't pass" {
  expect judge_swap(state_with([("cats.txt", purrs()), ("dogs.txt", barks())])) == :passed
  expect judge_swap(state_with([("cats.txt", purrs(1)), ("dogs.txt", barks(2))])) == :unfinished
  expect judge_swap(state_with([("cats.txt", purrs()), ("dogs.txt", barks(3))]))
    == :destroyed(:file("cats.txt"))
}

test "an extra file stops a pass, unless it's an editor's" {
  (name, expected) = each(("spare", Verdict.unfinished), ("spare~", Verdict.passed))
  expect judge_swap(state_with([("cats.txt", purrs()), ("dogs.txt", barks()), (name, barks(3))]))
    == expected
}

test "a limit may be reached but not passed" {
  done = state_with([("cats.txt", purrs()), ("dogs.txt", barks())])
  expect judge_swap(done, :complete(List.filled(3, Step.moved("a", "b")))) == :passed
  expect judge_swap(done, :complete(List.filled(4, Step.moved("a", "b"))))
    == :over_limit(:max_moves(3))
}

test "contents are lost only if no file may still have them" {
  contents: Contents = each(:unreadable, :text("Dogs bark.\nOops\n"))
  expect judge_swap(state_with([("x~", file(1, contents)), ("y", purrs())])) == :unfinished
  expect judge_swap(state_with([("x", file(1, :text(""))), ("y", purrs())]))
    == :destroyed(:contents("cats.txt"))
}

test "a file that's only out of sight isn't destroyed" {
  state = state_with([("dogs.txt", purrs())])
  expect judge_swap(state) == :destroyed(:file("cats.txt"))
  expect judge_swap(State { ..state, moved_out: ["cats.txt"] }) == :unfinished
  expect judge_swap(State { ..state, snapshot: Snapshot { is_partial: true } }) == :unfinished
}
