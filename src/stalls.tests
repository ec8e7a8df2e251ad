// However an editor is held up during a save, the coach says what it does of a prompt one.
import io
import system { Disks, FakeDisk }
import tasks
import unix { FakeWatch }
import ./coaches { Coach }
import ./narrator { Narrator }

with Fs, Disk, Disks, FileInfo, FileControl = FakeDisk.new(), Watch = FakeWatch.new()

type Style = in_place | backup_first | bak_first | unknown_draft | draft_and_backup
type Stall = Int where 0 <= it <= 9  // in tenths of a second

fn stall(tenths: Stall) { _ = tasks.sleep(100ms * tenths) }

fn write_slowly(folder: io.Folder, path: Str, contents: [u8], tenths: Stall) {
  file = folder.open_to_write(path)
  file.resize(0)
  file.add(contents[..1])
  stall(tenths)
  file.add(contents[1..])
}

fn save(style: Style, path: Str, between_calls: Stall, in_write: Stall) {
  folder = io.Folder.open_to_edit("home/practice")
  contents = folder.read(path)
  match style {
    :in_place => write_slowly(folder, path, contents, in_write)
    :backup_first | :bak_first => {
      backup = if style is :bak_first { "{path}.bak" } else { "{path}~" }
      folder.rename(path, backup)
      stall(between_calls)
      write_slowly(folder, path, contents, in_write)
      folder.remove(backup)
    }
    :unknown_draft => {
      write_slowly(folder, "{path}.Ab12Cd", contents, in_write)
      folder.rename("{path}.Ab12Cd", path)
    }
    :draft_and_backup => {
      write_slowly(folder, "{path}___jb_tmp___", contents, in_write)
      folder.rename(path, "{path}___jb_old___")
      stall(between_calls)
      folder.rename("{path}___jb_tmp___", path)
      folder.remove("{path}___jb_old___")
    }
  }
}

fn said_of_save(name: Str, style: Style, between_calls: Stall, in_write: Stall) -> List<Text> {
  var coach = Coach.begin(name)
  path = copy coach.attempt.lesson.files[0].path
  var voice = Narrator.new("home"), said = List<Text>()
  end = Clock.monotonic() + 3s
  _ = tasks.all(
    () => while Clock.monotonic() < end {
      taken = coach.try_catch_up() else continue
      said.append(voice.update(coach.attempt, taken))
    },
    () => save(style, path, between_calls, in_write),
  )

  said
}

test "a save that stalls is told as a prompt one is" (between_calls: Stall, in_write: Stall) {
  name = each("move", "rename", "replace")
  style = each(Style.all)
  prompt = said_of_save(name, style, 0, 0)
  expect prompt[0].starts_with(if style is :in_place { "1. You wrote" } else { "1. You saved" })
  expect said_of_save(name, style, between_calls, in_write) == prompt
}
