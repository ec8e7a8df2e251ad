import system { Disks, FakeDisk }
import unix { FakeWatch }
import ./catalog
import ./coaches { Coach }
import ./solutions
import ./teacher

with Fs, Disk, Disks, FileInfo, FileControl = FakeDisk.new(), Watch = FakeWatch.new()

// A student may type commands one at a time, or paste them all at once.
type Pace = typed | pasted

fn play(name: Str, commands: Str, pace: Pace) -> Attempt {
  var coach = Coach.begin(name)
  bursts: List<Str> = if pace is :typed { commands.split(';').list() } else { [commands] }
  for burst in bursts { _ = coach.watch(burst) }
  take coach.attempt
}

test "each lesson starts unfinished, and has a solution" {
  lesson = each(catalog.all())
  expect play(lesson.name, "", :typed).verdict() == :unfinished
  expect solutions.all.any(((name, _)) => name == lesson.name)
}

test "any way to the goal passes, at any pace" {
  (name, commands) = each(solutions.all)
  attempt = play(name, commands, each(Pace.all))
  expect attempt.verdict() == :passed and attempt.history is :complete(_)
}

test "saving a file in an editor first spoils no solution" {
  (name, commands) = each(solutions.all)
  lesson = teacher.any_lesson(name)
  seed = lesson.files[0]
  if lesson.links.values().has(seed) { return }  // Such a save really does break a hard link.

  editor = each("vim", "emacs", "idea", "sed")
  attempt = play(name, "{editor} '{seed.path}'; {commands}", each(Pace.all))
  expect attempt.verdict() == :passed and attempt.history is :complete(_)
}

test "reaching the goal outside the limits doesn't pass" {
  (name, commands) = each(
    ("replace", "cp update.conf server.conf; rm update.conf"),
    // The fake disk reports a write under the file's oldest name, whichever one was used.
    (
      "replace",
      "ln update.conf x; mv x server.conf; write update.conf 'port = 443'; rm update.conf",
    ),
    ("replace", "cp server.conf b; cp b server.conf; rm b; mv update.conf server.conf"),
    ("replace", "cp update.conf x; mv x server.conf; cp update.conf server.conf; rm update.conf"),
    (
      "replace",
      "write update.conf half; mv update.conf server.conf; write server.conf 'port = 443'",
    ),
    ("replace", "rm server.conf; mv update.conf server.conf"),
    ("replace", "mv server.conf server.conf~; mv update.conf server.conf"),
    ("swap", "mv cats.txt a; mv dogs.txt b; mv a dogs.txt; mv b cats.txt"),
    ("swap", "mv cats.txt t~; mv-out t~; mv-in t~; mv dogs.txt cats.txt; ln t~ dogs.txt"),
  )
  attempt = play(name, commands, each(Pace.all))
  expect attempt.state.completes(attempt.lesson) and attempt.verdict() is :over_limit(_)
}

test "a file in a folder stays whole only if its path is never missing" {
  lesson = "file etc/app.conf; file new.conf; goal etc/app.conf original new.conf; "
    + "limit whole etc/app.conf"
  broken = Verdict.over_limit(:always_whole("etc/app.conf"))
  (commands, expected) = each(
    ("mv new.conf etc/app.conf", Verdict.passed),
    ("mv new.conf et; mv et etc/app.conf", Verdict.passed),
    ("mv etc old", broken),
    ("mv etc old; mv old etc; mv new.conf etc/app.conf", broken),
    ("mv etc old && mv old etc", broken),
    ("mkdir x && mv etc x/etc", broken),
    ("mv etc etc~", broken),
    ("mv-out etc", broken),
    ("rm etc", broken),
    ("mkdir x; exchange x etc", broken),
    ("exchange etc new.conf", broken),
    ("mkdir x; mv new.conf x/app.conf; exchange x etc; rm x", Verdict.passed),
  )
  expect play(lesson, commands, :typed).verdict() == expected
}

test "a name that has to be separate keeps its contents" {
  lesson = "file a; link b a; goal b separate a"
  expect play(lesson, "rm b; cp a b", :typed).verdict() == :passed
  expect play(lesson, "rm b; write b other", :typed).verdict() == :unfinished
}

test "a hard link doesn't pass for a separate copy" {
  lesson = "file a; goal b contents a; goal b separate a"
  expect play(lesson, "cp a b", :typed).verdict() == :passed
  expect play(lesson, "ln a b", :typed).verdict() == :unfinished
}

test "a hard link from outside isn't a move" {
  commands = "mv cats.txt t; mv-out t; mv dogs.txt cats.txt; ln-in dogs.txt"
  attempt = play("swap", commands, each(Pace.all))
  expect attempt.verdict() == :passed and attempt.history is :complete(_)
}

test "a copy breaks the limit on copies" {
  commands = each(
    "mkdir holiday; cp 'New Folder/beach.txt' holiday/beach.txt",
    "mv 'New Folder/beach.txt' x~; cp x~ y",
  )
  expect play("rename", commands, each(Pace.all)).verdict() == :over_limit(:no_copies)
}

test "what's essential is destroyed only when it's gone for good" {
  pace = each(Pace.all)
  lost = Verdict.destroyed(:file("report.txt"))
  expect play("move", "cp report.txt archive/report.txt; rm report.txt", pace).verdict() == lost
  expect play("move", "cp report.txt x; rm report.txt; cp x archive/report.txt; rm x", pace)
      .verdict()
    == lost
  expect play("move", "mv-out report.txt", pace).verdict() == :unfinished
  expect play("tidy", "rm cache", pace).verdict() == :destroyed(:contents("cache/results.csv"))
  expect play("tidy", "rm cache/thumbnails.db", pace).verdict() == :unfinished
}

test "contents aren't destroyed by adding a lot to them" {
  attempt = play("move", "append notes.txt {"x".repeat(5000)}", :typed)
  expect attempt.verdict() == :unfinished
}

type FewBytes = List<u8> where it.size <= 256

test "written bytes destroy contents only by taking their place" (bytes: FewBytes) {
  var coach = Coach.begin("move")
  is_appended = each(true, false)
  file = coach.home.open_to_write("practice/notes.txt")
  if not is_appended { file.resize(0) }
  file.add(concat([bytes, "x".repeat(each(1, 5000))]))
  _ = coach.watch("mv report.txt archive/report.txt")
  is_kept = is_appended or bytes.contains("Send the report by Friday.\n")
  expect coach.attempt.verdict()
    == if is_kept { Verdict.unfinished } else { :destroyed(:contents("notes.txt")) }
}

test "saving a file first doesn't let a copy pass for a move" {
  commands = each(
    "vim report.txt; cp report.txt archive/report.txt; rm report.txt",
    "cp report.txt x~; vim report.txt; ln x~ archive/report.txt; rm report.txt",
  )
  expect play("move", commands, each(Pace.all)).verdict() == :destroyed(:file("report.txt"))
}

test "a copy that was made earlier doesn't become the original by taking its place" {
  commands = each(
    "cp report.txt report.txt~; mv report.txt~ report.txt",
    "cp report.txt x; mv-out x; mv-in report.txt",
  )
  expect play("move", "{commands}; mv report.txt archive/report.txt", :typed).verdict()
    == :destroyed(:file("report.txt"))
}

test "a save is seen even if the new file gets the inode number of an old backup" {
  // Vim removes that backup, and Emacs moves the file onto it.
  saved = "cp report.txt report.txt~; touch .report.txt.swp; {each("vim", "emacs")} report.txt"
  commands = "{saved}; mv report.txt archive/report.txt"
  expect play("move", commands, :typed).verdict() == :passed
}

test "a copy doesn't pass by reusing the inode number of a saved file that couldn't be read" {
  saved = "vim report.txt && cp report.txt x && chmod 0 report.txt"
  copies = "cp x archive/report.txt; rm x"
  expect play("move", "{saved}; rm report.txt; {copies}", :typed).verdict()
    == :destroyed(:file("report.txt"))

  moves = "rm x; mv-out report.txt; mv-in archive/report.txt; chmod 644 archive/report.txt"
  expect play("move", "{saved}; {moves}", :typed).verdict() == :passed
}

test "mending a typo isn't a copy from the editor's backup" {
  path = "'New Folder/.route'"
  commands = "emacs {path} typo; write {path} 'North along the coast.'; mv 'New Folder' holiday"
  expect play("rename", commands, :typed).verdict() == :passed
}

test "putting an editor's backup away costs no move" {
  tidying = each("mv-out cats.txt~", "mv cats.txt~ old~", "mv-out cats.txt~; mv-in old~")
  commands = "emacs cats.txt; {tidying}; mv cats.txt t; mv dogs.txt cats.txt; mv t dogs.txt"
  expect play("swap", commands, each(Pace.all)).verdict() == :passed
}

test "a file that's moved out isn't destroyed because its backup stays behind" {
  saves = "emacs report.txt typo; emacs report.txt 'The bridge survey found no cracks.'"
  commands = "{saves}; rm '#report.txt#'; mv-out report.txt"
  expect play("move", commands, :typed).verdict() == :unfinished
}

test "Vim's save with a .bak is no copy, and keeps the original" {
  (name, commands) = each(
    ("rename", "save vim .bak 'New Folder/beach.txt'; mv 'New Folder' holiday"),
    ("move", "save vim .bak report.txt; mv report.txt archive/report.txt"),
  )
  attempt = play(name, commands, each(Pace.all))
  expect attempt.verdict() == :passed and attempt.history is :complete(_)
}

test "a .bak is the student's own if the lesson names it, or no save made it" {
  named = `file a "old\n"; goal a.bak original a; goal a line new`
  expect play(named, "save sed .bak a new", :typed).verdict() == :passed

  strict = "file a; file b; goal a line new; limit max-moves 0; limit no-copies"
  (lesson, commands): (Text, Text) = each(
    ("{named}; limit max-moves 1", "save sed .bak a new"),
    ("{strict}; goal a.bak absent", "save vim .bak a new"),
    (strict, "save sed .orig a new"),
    (strict, "mv a b.bak && write a new"),
    (strict, "mv a a.bak"),
    (strict, "cp a a.bak"),
    (strict, "cp b a.bak && write a new"),
    (strict, "write a.bak new; cp a.bak a"),
    (strict, "save sed .bak a new; cp a.bak c"),
    ("replace", "mv server.conf server.conf.bak && cp update.conf server.conf"),
    ("replace", "cp update.conf x && mv server.conf server.conf.bak && mv x server.conf"),
  )
  expect play(lesson, commands, :typed).verdict() is :over_limit(_)
}

test "a backup that a save leaves outside isn't a file that was moved out" {
  saved = "save emacs outside report.txt"
  expect play("move", "{saved}; rm report.txt", each(Pace.all)).verdict()
    == :destroyed(:file("report.txt"))
  expect play("move", "{saved}; mv-out report.txt", :typed).verdict() == :unfinished
}

test "any version that the student moves out survives, if it's intact or can be mended" {
  commands = each(
    "save sed ~ report.txt typo; mv report.txt~ report.txt",
    "save sed ~ report.txt typo; mv-out report.txt~; mv-in report.txt",
    "cp report.txt x; write report.txt oops",
    "append report.txt oops",
  )
  attempt = play("move", "{commands}; mv-out report.txt", :typed)
  expect attempt.verdict() == :unfinished and attempt.state.moved_out == ["report.txt"]
}

test "an editor may take its time over a draft" {
  draft = each(".goutputstream-X1Y2Z3", "report.txt___jb_tmp___", "report.txt.vsctmp")
  commands = "cp report.txt {draft}; mv {draft} report.txt; mv report.txt archive/report.txt"
  expect play("move", commands, :typed).verdict() == :passed
}
