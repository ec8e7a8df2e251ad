// Checks the imagined folders against ones on the fake disk.
import io
import system { FakeDisk }
import ./attempts { Attempt }
import ./judge
import ./lesson_files
import ./practice
import ./student
import ./survey
import ./teacher

with Fs, Disk, FileInfo, FileControl = FakeDisk.new()

const paths: List<Text> = ["a", "b", "c", "d", "d/x", "c/y", "a/z"]

const wants: List<Text> = [
  "folder", "absent", "original a", "original d/x", "contents a", "contents d/x", "line A",
  "line B", "hard-link @", "separate @", "symlink @", "mode 600", "mode 777",
]

data Drawn { path: u8, want: u8, other: u8 }
type FewGoals = List<Drawn> where it.size <= 12

fn Drawn.statement(self) -> Text {
  want = wants[Int(@want) % wants.size].replace("@", paths[Int(@other) % paths.size])
  "goal {paths[Int(@path) % paths.size]} {want}"
}

// What a student would type to turn the starting folder into `wanted`.
fn route_to(wanted: State) -> Text {
  var commands = "mkdir t; mkdir t/d; mv a t/a; mv d/x t/d/x; rm b; rm d", made = Map<Int, Text>()
  for original in wanted.originals.files { made[original.identity.inode] = "t/{original.seed}" }
  for path in wanted.snapshot.entries.keys().sorted() {
    found = wanted.snapshot.entries[path]
    chmod = "chmod {found.mode.to_radix(8, 3)} {path}"
    commands.add(match found.kind {
      :folder => "; mkdir {path}; {chmod}"
      :symlink(target, _) => "; ln -s {target} {path}"
      :file(_) if made.get(found.identity.inode) is some(other) => "; ln {other} {path}; {chmod}"
      else => "; write {path} {(found.text() else panic("it's a file")).trim_end()}''; {chmod}"
    })

    made[found.identity.inode] = path
  }

  commands + "; rm t"
}

test "a lesson that's accepted can be built, and has a final state that passes" (drawn: FewGoals) {
  var statements = `file a "A\n"; link b a; file d/x "X\n" 600`, accepted: Lesson? = none
  for goal in drawn {
    longer = "{statements}; {goal.statement()}"
    accepted = lesson_files.parse(teacher.file(longer)) catch e {
      expect not e.flaws.is_empty()
      continue
    }

    statements = longer
  }

  lesson = accepted else return
  home = io.Folder.open_or_create("home")
  attempt = Attempt.begin(home, lesson)
  expect attempt.verdict() == :unfinished
  expect io.list_names(".") == ["home"] and home.list_names() == ["practice"]

  student.run(route_to(finished_folder(lesson)))
  state = State { ..attempt.state, snapshot: survey.take_snapshot(home, practice.folder_name) }
  expect judge.verdict(lesson, state, :events_missed) == :passed

  // A goal that relates two paths says nothing if the second may be missing.
  for goal in lesson.goals {
    :hard_link_to(other) | :separate_from(other) | :symlink_to(other) = goal.want else continue
    var without = copy state
    _ = without.snapshot.entries.swap_remove(other)
    expect judge.verdict(lesson, without, :events_missed) != :passed
  }
}
