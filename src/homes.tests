import system { FakeDisk }
import ./practice
import ./teacher

with Fs, Disk, FileInfo, FileControl = FakeDisk.new()

test "a record reads back as it was saved" {
  home = Home.open_or_create("home")
  expect home.load() fails Problem(:no_lesson)

  lesson = each(catalog.all() + [teacher.lesson("file a; goal b original a")])
  findings = Findings { saw_all: true, moves_left: 0, moved_out: ["a"], has_loss: true }
  record = Record { lesson, stage: :open, originals: practice.build(home.folder, lesson), findings }
  home.save(record)
  expect Home.open_or_create("home").load() == record
}

test "a record from before findings were saved can still be read" {
  Fs.files["home/{record_name}"] = copy `{"lesson":"move","stage":"open","originals":[]}`.bytes
  expect Home.open("home").load().findings == Findings {}
}

test "a record from before moves were counted can still be read" {
  findings = `{"saw_all":true,"may_move":false,"moved_out":[],"has_loss":false}`
  Fs.files["home/{record_name}"] =
    concat([`{"lesson":"swap","stage":"open","originals":[],"findings":`, findings, "}"])
  expect Home.open("home").load().findings == Findings { saw_all: true }
}

test "someone's own folder is refused, even if it has a practice folder or a file of our name" {
  Fs.files["home/practice/scales.txt"] = []
  expect Home.open_or_create("home") fails Problem(:in_use)

  Fs.files["home/{record_name}"] =
    copy each("", "\{}", `{"lesson":"x","stage":"open","originals":[]}`).bytes
  expect Home.open_or_create("home") fails Problem(:damaged)
}

test "only one coach holds the lock" {
  _lock = Home.open_or_create("home").try_lock(0s) else panic("nobody holds it")
  expect Home.open("home").try_lock(1s) is none
}

test "a home that's moved away is noticed" {
  home = Home.open_or_create("home")
  home.save(Record { lesson: catalog.all()[0], stage: :building })
  home.check_present()
  io.rename("home", "other")
  expect home.check_present() fails Problem(:removed)
}
