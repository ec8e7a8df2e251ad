import io
import system { Disks, FakeDisk }
import unix { FakeWatch }
import ./lessons { Seed }
import ./observer { Observer }
import ./pins { Pins }
import ./practice
import ./student
import ./survey

with Fs, Disk, Disks, FileInfo, FileControl = FakeDisk.new(), Watch = FakeWatch.new()

// Runs the commands as one burst, in a folder that has a, b and d/c. Returns none if the events
// don't explain the result.
fn steps_of(commands: Str) -> List<Step>? {
  files = ["a", "b", "d/c"].map(path => Seed { path, text: "This is {path}.\n" })
  lesson = Lesson { name: "", title: "", task: "", folders: ["d"], files, goals: [] }
  home = io.Folder.open_or_create("home")
  known = practice.build(home, lesson)
  var watcher = Observer.start("home")
  before = survey.take_snapshot(home, practice.folder_name)
  var held = Pins.new()
  held.hold(home, before, known)

  student.run(commands)
  burst = watcher.next(home) else panic("the folder is still")
  replayed =
    replay(lesson, before, events.from_changes(burst.changes, burst.after), known, SeenSaves.new())
  if replayed.explains(burst.after) { replayed.steps() } else { none }
}

test "a move, a copy and the two kinds of link are told apart" {
  expect steps_of("mv a d/a") == [:moved("a", "d/a")]
  expect steps_of("cp a d/a") == [:made("d/a", :copy_of("a"))]
  expect steps_of("ln a d/a") == [:made("d/a", :hard_link_to("a"))]
  expect steps_of("ln -s ../a d/a") == [:made("d/a", :symlink_to("../a"))]
  expect steps_of("touch x; touch y") == [:made("x", :new_file), :made("y", :new_file)]
}

test "a deletion says what's left of the file" {
  expect steps_of("rm a") == [:deleted("a")]
  expect steps_of("cp a x; rm a") == [:made("x", :copy_of("a")), :deleted_after_copy("a", "x")]
  expect steps_of("ln a x; rm a") == [:made("x", :hard_link_to("a")), :unlinked("a", "x")]
}

test "the ways to replace a file are told apart" {
  expect steps_of("mv a b") == [:moved_over("a", "b")]
  expect steps_of("cp a b") == [:overwrote("b", "a", [])]
  expect steps_of("rm b; mv a b") == [:deleted("b"), :moved("a", "b")]
  expect steps_of("cp a b; mv a b") == [:edited("b", []), :moved_over("a", "b")]
  expect steps_of("mv-out a; mv-in b") == [:moved_out("a"), :replaced("b", :outside)]
}

test "a file that's moved in and then onto another was moved twice" {
  expect steps_of("mv-out a; mv-in x; mv x b")
    == [:moved_out("a"), :made("x", :outside), :moved_over("x", "b")]
}

test "quick moves are each a step" {
  expect steps_of("mv a t; mv b a; mv t b")
    == [:moved("a", "t"), :moved("b", "a"), :moved("t", "b")]
  expect steps_of("mv a t; mv t a") == [:moved("a", "t"), :moved("t", "a")]
  expect steps_of("exchange a b") == [:swapped("b", "a", [])]
}

test "a change to a file is one step, however many writes and names it has" {
  expect steps_of("write a one; append a two") == [:edited("a", [])]
  expect steps_of("ln a x; append a two; append x three")
    == [:made("x", :hard_link_to("a")), :edited("a", ["x"])]
  expect steps_of("append a two; cp a x") == [:edited("a", []), :made("x", :copy_of("a"))]
  expect steps_of("chmod 600 a; chmod 644 b") == [:changed_mode("a", 0o644, 0o600)]
}

test "a write after a rename is a further step, under any of the file's names" {
  expect steps_of("ln a x; write a one; mv x y; write a two")?.last() == :edited("a", ["y"])
}

test "a write is a step even if it leaves the contents as they were" {
  expect steps_of("cp a x; cp x a") == [:made("x", :copy_of("a")), :edited("a", [])]
}

test "what a file held before it was written to isn't the source of a copy" {
  expect steps_of("write a new; write b 'This is a.'; rm a")
    == [:edited("a", []), :edited("b", []), :deleted("a")]
}

test "a write through one name is told with the file's other names" {
  expect steps_of("ln a x; cp b a")?.last()?.describe()
    == "copied 'b' into 'a', writing it in place, and so to 'x', which is the same file"
}

test "a name like an editor's doesn't hide a write to a file that has an ordinary one" {
  expect steps_of("ln a a~; write a~ new") == [:edited("a", [])]
  expect steps_of("ln a x; mv-out a; mv-in a~; write a~ new")?.last() is some(:edited(_, _))
  expect steps_of("mv a a~; ln a~ x; write a~ new")
    == [:moved("a", "a~"), :made("x", :hard_link_to("a~")), :edited("a~", ["x"])]
}

test "a new hard link doesn't hide a change to its file" {
  expect steps_of("ln a x; append a two; chmod 600 a")
    == [:made("x", :hard_link_to("a")), :edited("a", ["x"]), :changed_mode("a", 0o644, 0o600)]
}

test "an editor's save is one step, with or without a change" {
  editor = each("vim", "emacs", "idea", "sed")
  expect steps_of("{editor} d/c {each("", "changed")}") == [:saved("d/c")]
  expect steps_of("{editor} a one; {editor} a two") == [:saved("a"), :saved("a")]
  expect steps_of("mv b b~; {editor} a 'This is b.'") == [:moved("b", "b~"), :saved("a")]
  expect steps_of("cp a x; {editor} a") == [:made("x", :copy_of("a")), :saved("a")]
}

test "a save's draft, its .bak and the deletions around them are one step" {
  series = each(
    "write x new; mv x d/c",
    "write x new; mv d/c d/c.bak; mv x d/c",
    "cp d/c d/c.bak; write x new; mv x d/c",
    "mv d/c d/c.bak; write d/c new; rm d/c.bak",
  )
  expect steps_of(series) == [:saved("d/c")]
  expect steps_of("mv b a.bak; rm a.bak; cp a a.bak; write a new")
    == [:moved("b", "a.bak"), :edited("a", [])]
  expect steps_of("mv b a.bak; rm a.bak; mv a a.bak; write a new")
    == [:moved("b", "a.bak"), :saved("a")]
}

test "any other step between a backup and the new file makes them no save" {
  expect steps_of("mv a a.bak; rm b; write a new")
    == [:moved("a", "a.bak"), :deleted("b"), :made("a", :new_file)]
  expect steps_of("mv a a.bak; touch y; write x new; mv x a")
    == [:moved("a", "a.bak"), :made("y", :new_file), :made("x", :new_file), :moved("x", "a")]
}

test "a .bak that's a hard link is a backup even if its file is then written to" {
  expect steps_of("ln a x; save perl .bak a; write x new")?.has(:saved("a")) == true
}

test "temporary files aren't steps" {
  expect steps_of("cp a a~; chmod 600 a~; touch .a.swp; ln -s me@1 .#a; mv a~ b~; rm .a.swp") == []
  expect steps_of("write scratch x; mv scratch other; rm other") == []
  expect steps_of("cp a a~; write a new; rm a~") == [:edited("a", [])]
}

test "a draft that's renamed over a file replaces it in one step" {
  expect steps_of("cp a x; mv x b") == [:replaced("b", :copy_of("a"))]
  expect steps_of("ln a x; mv x b") == [:replaced("b", :hard_link_to("a"))]
  expect steps_of("ln -s a x; mv x b") == [:replaced("b", :symlink_to("a"))]
}

test "a name like an editor's doesn't hide the student's own steps" {
  expect steps_of("mv a t~; mv b a; mv t~ b")
    == [:moved("a", "t~"), :moved("b", "a"), :moved("t~", "b")]
  expect steps_of("cp a t~; mv t~ x") == [:made("x", :copy_of("a"))]
  expect steps_of("mv b b~; cp a b") == [:moved("b", "b~"), :made("b", :copy_of("a"))]
}

test "a folder's move is one step, whatever it holds" {
  expect steps_of("mv d e") == [:moved("d", "e")]
  expect steps_of("mv d/c d/x; mv d e") == [:moved("d/c", "d/x"), :moved("d", "e")]
  expect steps_of("mv-out a; mv-in d/a; mv d e")
    == [:moved_out("a"), :made("d/a", :outside), :moved("d", "e")]
  expect steps_of("mv-out d; mv-in e") == [:moved_out("d"), :made("e", :outside)]
}

test "an exchange is one step for folders too" {
  expect steps_of("exchange d a") == [:swapped("a", "d", ["d/c"])]
  expect steps_of("exchange a d") == [:swapped("d", "a", ["d/c"])]
}

test "what's put in a folder that's too new to be watched is known by its identity" {
  expect steps_of("mkdir n; mv a n/a") == [:made("n", :new_folder), :moved("a", "n/a")]
  expect steps_of("mkdir n; mv d n/d") == [:made("n", :new_folder), :moved("d", "n/d")]
  expect steps_of("mkdir n; ln a n/a")
    == [:made("n", :new_folder), :made("n/a", :hard_link_to("a"))]
  expect steps_of("mkdir n; cp a n/a; rm a")
    == [:made("n", :new_folder), :made("n/a", :copy_of("a")), :deleted_after_copy("a", "n/a")]
}

test "a move that's lost while a renamed folder is being watched afresh counts as missed" {
  expect steps_of("mv d e; mv e/c e/x") is none
}

const no_lesson = Lesson { title: "", task: "", files: [], goals: [] }

fn holding(inode: Int, text: Str) -> Snapshot {
  entry = Entry { identity: Identity { device: 1, inode }, mode: 0o644, kind: :file(:text(text)) }
  Snapshot { entries: Map.of_pairs([("a", entry)]) }
}

test "filling a new file isn't a write to a replaced one whose inode number it reuses" {
  reused = holding(1, "two").entries["a"]
  burst = [
    each(Event { path: "draft", kind: :renamed("a") }, Event { path: "a", kind: :arrived }),
    Event { path: "x", kind: :created, outcome: reused },
    Event { path: "x", kind: :written, outcome: reused },
    Event { path: "x", kind: :renamed("a"), outcome: reused },
  ]
  expect not replay(no_lesson, holding(1, "one"), burst, Originals {}, SeenSaves.new())
    .steps()
    .any(step => step is :edited(_, _))
}

test "a backup that a scratch file replaced isn't followed any further" {
  before = Snapshot { entries: Map.of_pairs([("a~", holding(1, "one").entries["a"])]) }
  burst = [Event { path: "x", kind: :renamed("a~") }, Event { path: "a~", kind: :renamed("b") }]
  expect replay(no_lesson, before, burst, Originals {}, SeenSaves.new()).steps() == []
}

test "an old backup that's linked after a save isn't taken for the saved file" {
  (original, backup) = (holding(1, "one").entries["a"], holding(2, "one").entries["a"])
  before = Snapshot { entries: Map.of_pairs([("a", original), ("x~", backup)]) }
  known = Originals { files: [originals.Original { seed: "a", identity: original.identity }] }
  burst = [
    Event { path: "draft", kind: :renamed("a") },
    Event { path: "b", kind: :created, outcome: backup },
    Event { path: "a", kind: :removed },
  ]
  expect replay(no_lesson, before, burst, known, SeenSaves.new()).originals == known
}

test "a change that no event reports is noticed" {
  unchanged = replay(no_lesson, holding(1, "one"), [], Originals {}, SeenSaves.new())
  expect unchanged.explains(holding(1, "one"))
  expect not unchanged.explains(each(holding(2, "one"), holding(1, "two"), Snapshot {}))
  expect not replay(no_lesson, Snapshot {}, [], Originals {}, SeenSaves.new())
    .explains(holding(1, "one"))
}

test "a folder that's moved back in is one move, whatever it holds" {
  expect steps_of("mv-out d; mv-in d") == [:moved_out("d"), :made("d", :outside)]
  expect steps_of("mv-out d; mv-in x; mv x y")
    == [:moved_out("d"), :made("x", :outside), :moved("x", "y")]
}
