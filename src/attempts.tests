import system { Disks, FakeDisk }
import unix { FakeWatch }
import ./catalog
import ./observer { Observer }
import ./student

with Fs, Disk, Disks, FileInfo, FileControl = FakeDisk.new(), Watch = FakeWatch.new()

// A student may type commands one at a time, or paste them all at once.
type Pace = typed | pasted

fn play(name: Str, commands: Str, pace: Pace) -> Attempt {
  home = io.Folder.open_or_create("home")
  var attempt = Attempt.begin(home, catalog.find(name) else panic("it's in the catalog"))
  var watcher = Observer.start("home")
  bursts: List<Str> = if pace is :typed { commands.split(';').list() } else { [commands] }
  for burst in bursts {
    student.run(burst)
    _ = attempt.advance(home, watcher.next(home) else panic("the folder is still"))
  }

  attempt
}

const solutions: List<(Text, Text)> = [
  ("move", "mv report.txt archive/report.txt"),
  ("move", "ln report.txt archive/report.txt; rm report.txt"),
  ("move", "mv-out report.txt; mv-in archive/report.txt"),
  ("move", "rm archive; mkdir x; mv report.txt x/report.txt; mv x archive"),
  ("move", "cp report.txt archive/report.txt; mv report.txt archive/report.txt"),
  ("rename", "mv 'New Folder' holiday"),
  ("copy", "mkdir backup; cp thesis.txt backup/thesis.txt"),
  ("copy", "mkdir backup; mv thesis.txt backup/thesis.txt; cp backup/thesis.txt thesis.txt"),
  ("tidy", "cp cache/results.csv results.csv; rm cache; rm -f"),
  ("swap", "mv cats.txt t; mv dogs.txt cats.txt; mv t dogs.txt"),
  ("swap", "mv cats.txt t~; mv dogs.txt cats.txt; mv t~ dogs.txt"),
  ("swap", "mv-out cats.txt; mv dogs.txt cats.txt; mv-in dogs.txt"),
  ("swap", "ln cats.txt t; mv dogs.txt cats.txt; mv t dogs.txt"),
  ("swap", "exchange cats.txt dogs.txt"),
  ("modes", "chmod 0 diary.txt; chmod 755 greet.sh; chmod 600 diary.txt"),
  ("hard-link", "ln song.txt favorites/song.txt"),
  ("hard-link", "mv song.txt favorites/song.txt; ln favorites/song.txt song.txt"),
  ("symlink", "ln -s ../releases/v2.txt x; mv x site/current.txt"),
  ("edit", "write window.txt open"),
  ("edit", "sed door.txt open; rm window.txt; ln door.txt window.txt"),
  ("replace", "mv update.conf server.conf"),
  ("replace", "cp update.conf x; mv x server.conf; rm update.conf"),
  ("replace", "exchange server.conf update.conf; rm update.conf"),
  ("replace", "exchange update.conf server.conf; rm update.conf"),
]

test "each lesson starts unfinished, and has a solution" {
  lesson = each(catalog.all())
  expect play(lesson.name, "", :typed).verdict() == :unfinished
  expect solutions.any(((name, _)) => name == lesson.name)
}

test "any way to the goal passes, at any pace" {
  (name, commands) = each(solutions)
  attempt = play(name, commands, each(Pace.all))
  expect attempt.verdict() == :passed and attempt.history is :complete(_)
}

test "saving a file in an editor first spoils no solution" {
  (name, commands) = each(solutions)
  seed = (catalog.find(name) else panic("it's in the catalog")).files[0]
  if not seed.also_at.is_empty() { return }  // Such a save really does break a hard link.

  editor = each("vim", "emacs", "idea", "sed")
  attempt = play(name, "{editor} '{seed.path}'; {commands}", each(Pace.all))
  expect attempt.verdict() == :passed and attempt.history is :complete(_)
}

test "reaching the goal outside the limits doesn't pass" {
  (name, commands) = each(
    ("replace", "cp update.conf server.conf; rm update.conf"),
    ("replace", "rm server.conf; mv update.conf server.conf"),
    ("replace", "mv server.conf server.conf~; mv update.conf server.conf"),
    ("swap", "mv cats.txt a; mv dogs.txt b; mv a dogs.txt; mv b cats.txt"),
  )
  attempt = play(name, commands, each(Pace.all))
  expect attempt.state.completes(attempt.lesson) and attempt.verdict() is :over_limit(_)
}

test "a copy breaks the limit on copies" {
  commands = "mkdir holiday; cp 'New Folder/beach.txt' holiday/beach.txt"
  expect play("rename", commands, each(Pace.all)).verdict() == :over_limit(:no_copies)
}

test "what's essential is destroyed only when it's gone for good" {
  pace = each(Pace.all)
  lost = Verdict.destroyed(:file("report.txt"))
  expect play("move", "cp report.txt archive/report.txt; rm report.txt", pace).verdict() == lost
  expect play("move", "cp report.txt x; rm report.txt; cp x archive/report.txt; rm x", pace)
      .verdict()
    == lost
  expect play("move", "mv-out report.txt", pace).verdict() == :unfinished
  expect play("tidy", "rm cache", pace).verdict() == :destroyed(:contents("cache/results.csv"))
  expect play("tidy", "rm cache/thumbnails.db", pace).verdict() == :unfinished
}

test "saving a file first doesn't let a copy pass for a move" {
  commands = "vim report.txt; cp report.txt archive/report.txt; rm report.txt"
  expect play("move", commands, each(Pace.all)).verdict() == :destroyed(:file("report.txt"))
}
