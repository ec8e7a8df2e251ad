// Pastes any series of mv, cp, ln, rm and writes among just four names, and compares the verdict
// with a model of those names.
//
// The tests against model.tests draw more kinds of command. But they pause before one that could
// hide a step, or else ask only that the verdict be no harsher. These pause at random, and with
// so few names a paste often reuses one. So they show what has to be exact even then, such as that
// a copy doesn't pass for a hard link.
import system { Disks, FakeDisk }
import unix { FakeWatch }
import ./attempts { Attempt }
import ./coaches { Coach }
import ./student

with Fs, Disk, Disks, FileInfo, FileControl = FakeDisk.new(), Watch = FakeWatch.new()

type Slot = first | second | spare | backup
type Command = mv(Slot, Slot) | cp(Slot, Slot) | ln(Slot, Slot) | rm(Slot) | spoil(Slot) | pause

// Each name that's in use has the position of its file in `texts`. `disturbed` has the files that
// were written in place, and `vacated` the names that were ever given up.
data FourNames {
  paths: [Text; 4],
  files: Map<Slot, Size>,
  texts: List<Text>,
  disturbed: Set<Size> = Set(),
  vacated: Set<Slot> = Set(),
}

fn FourNames.text_at(self, slot: Slot) -> Text? { @texts[try @files.get(slot)] }

// Returns what to type, or none if the real tool would refuse.
fn FourNames.apply(edit self, command: Command) -> Text? {
  match command {
    :mv(from, to) | :cp(from, to) | :ln(from, to) => {
      file = try @files.get(from)
      if @files.get(to) == file or (command is :ln(_, _) and @files.has(to)) { return none }
      operands = "{@paths[Int(from)]} {@paths[Int(to)]}"
      if command is :cp(_, _) {
        @write(to, @texts[file])
        return "cp {operands}"
      }

      @files[to] = file
      if command is :ln(_, _) { return "ln {operands}" }
      _ = @files.swap_remove(from)
      @vacated.add(from)
      "mv {operands}"
    }
    :rm(slot) => {
      _ = try @files.swap_remove(slot)
      @vacated.add(slot)
      "rm {@paths[Int(slot)]}"
    }
    :spoil(slot) => {
      @write(slot, "spoiled")
      "write {@paths[Int(slot)]} spoiled"
    }
    :pause => none
  }
}

fn FourNames.write(edit self, slot: Slot, take text: Text) {
  if @files.get(slot) is some(file) {
    @texts[file] = text
    @disturbed.add(file)
  } else {
    @files[slot] = @texts.size
    @texts.push(text)
  }
}

fn play(
  name: Str,
  take model: FourNames,
  commands: List<Command>,
  compare: fn(FourNames, Attempt),
) {
  var coach = Coach.begin(name)
  for command in commands + [Command.pause] {
    if model.apply(command) is some(line) { student.run(line) }
    if command is :pause {
      _ = coach.catch_up()
      compare(model, coach.attempt)
    }
  }
}

test "the hard link lesson is judged as the model is" (commands: List<Command>) {
  start = FourNames {
    paths: ["song.txt", "favorites/song.txt", "x", "x~"],
    files: Map.of_pairs([(Slot.first, 0)]),
    texts: ["song"],
  }

  ending: List<Command> = [:pause, :rm(:spare), :pause, :ln(:first, :second), :ln(:second, :first)]
  play("hard-link", start, commands + ending, (model, attempt) => {
    is_linked = model.files.get(:first) == model.files.get(:second)
    is_done = is_linked and model.text_at(:first) == "song" and not model.files.has(:spare)
    expect (attempt.verdict() is :passed) == is_done
    expect (attempt.verdict() is :destroyed(_))
      == Slot.all.all(slot => model.text_at(slot) != "song")
  })
}

test "nobody who stays within a limit is held to have broken it" (commands: List<Command>) {
  start = FourNames {
    paths: ["server.conf", "update.conf", "x", "x~"],
    files: Map.of_pairs([(Slot.first, 0), (Slot.second, 1)]),
    texts: ["old", "new"],
  }

  ending: List<Command> = [:rm(:spare), :mv(:second, :first)]
  play("replace", start, commands + ending, (model, attempt) => {
    if model.vacated.has(:first) or not model.disturbed.is_empty() { return }
    is_tidy = not model.files.has(:second) and not model.files.has(:spare)
    expect attempt.verdict() is not :over_limit(_)
    expect (attempt.verdict() is :passed) == (is_tidy and model.text_at(:first) == "new")
  })
}

test "the original is never lost track of" (commands: List<Command>) {
  start = FourNames {
    paths: ["report.txt", "archive/report.txt", "x", "x~"],
    files: Map.of_pairs([(Slot.first, 0)]),
    texts: ["report"],
  }

  ending: List<Command> = [:rm(:spare), :mv(:first, :second)]
  play("move", start, commands + ending, (model, attempt) => {
    if model.texts[0] != "report" or not model.files.values().has(0) { return }
    expect attempt.verdict() is not :destroyed(_)
    is_tidy = not model.files.has(:first) and not model.files.has(:spare)
    if is_tidy and model.files.get(:second) == 0 { expect attempt.verdict() == :passed }
    if model.disturbed.is_empty() { expect attempt.history is :complete(_) }
  })
}
