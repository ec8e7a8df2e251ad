import system { FakeDisk }
import ./originals
import ./snapshots
import ./student
import ./survey
import ./teacher

with Fs, Disk, FileInfo, FileControl = FakeDisk.new()

test "a restore that a failing disk makes us refuse changes nothing" {
  home = Home.open_or_create("home")
  lesson = teacher.any_lesson("tidy")
  begun = Attempt.begin(home.folder, lesson)
  known = begun.state.originals
  record = Record { lesson, stage: :open, originals: known }
  home.save(record)
  student.run(each("rm cache", "rm cache/results.csv"))
  before = survey.take_snapshot(home.folder, "practice")
  var attempt = Attempt.resume(home.folder, lesson, before, known)

  change = each(0..=60)
  Fs.failing_changes = [change]
  put_back(home, record, edit attempt, "cache/results.csv") catch e {
    expect change < 60  // So no change was left out.
    if e is Refusal(_) {
      expect home.load() == record and attempt.state.originals == known
      expect survey.take_snapshot(home.folder, "practice") == before
      expect home.folder.list_names() == ["coach-attempt.json", "practice"]
      return
    }
  }

  entry = survey.take_snapshot(home.folder, "practice").entries["cache/results.csv"]
  expect home.load().originals.seed_of(entry.identity) == "cache/results.csv"
}

test "nothing is restored in a folder that wasn't fully built" {
  lesson = teacher.any_lesson("move")
  state = State { snapshot: snapshots.Snapshot {}, originals: originals.Originals {} }
  expect allow(lesson, :open, state, "report.txt") == lesson.files[0]
  expect allow(lesson, :building, state, "report.txt") fails Refusal { .. }
}
