// However an editor is held up during a save, the coach says what it does of a prompt one.
import system { Disks, FakeDisk }
import tasks
import unix { FakeWatch }
import ./coaches { Coach }
import ./editors { Editor, Stalls }
import ./narrator { Narrator }

with Fs, Disk, Disks, FileInfo, FileControl = FakeDisk.new(), Watch = FakeWatch.new()

type Tenths = Int where 0 <= it <= 9  // of a second

fn said_of_save(name: Str, editor: Editor, suffix: Text?, stalls: Stalls) -> List<Text> {
  var coach = Coach.begin(name)
  path = "home/practice/{coach.attempt.lesson.files[0].path}"
  contents = copy coach.attempt.lesson.files[0].text
  var voice = Narrator.new("home"), said = List<Text>()
  end = Clock.monotonic() + 3s
  _ = tasks.all(
    () => while Clock.monotonic() < end {
      taken = coach.try_catch_up() else continue
      said.append(voice.update(coach.attempt, taken))
    },
    () => editors.save(editor, path, suffix.map(ending => path + ending), contents, stalls),
  )

  said
}

test "a save that stalls is told as a prompt one is" (after_move: Tenths, in_write: Tenths) {
  name = each("move", "rename", "replace")
  (editor, suffix): (Editor, Text?) =
    each((:nano, none), (:vim, "~"), (:vim, ".bak"), (:sed, none), (:idea, "___jb_old___"))
  prompt = said_of_save(name, editor, suffix, Stalls { after_move: 0s, in_write: 0s })
  expect prompt[0].starts_with(if editor is :nano { "1. You wrote" } else { "1. You saved" })

  stalls = Stalls { after_move: 100ms * after_move, in_write: 100ms * in_write }
  expect said_of_save(name, editor, suffix, stalls) == prompt
}
