import io
import shlex
import system { Disks, FakeDisk }
import unix { FakeWatch }
import ./catalog
import ./inventions { Invention }
import ./pins { Pins }
import ./plays { Actions, Play }
import ./practice
import ./solutions
import ./student
import ./survey
import ./teacher

with Fs, Disk, Disks, FileInfo, FileControl = FakeDisk.new(), Watch = FakeWatch.new()

fn found_after(name: Str, commands: Str, moves_left: Int? = none) -> List<Mistake> {
  lesson = teacher.any_lesson(name)
  home = io.Folder.open_or_create("home")
  known = practice.build(home, lesson)
  var held = Pins.new()
  held.hold(home, survey.take_snapshot(home, practice.folder_name), known)

  student.run(commands)
  snapshot = survey.take_snapshot(home, practice.folder_name)
  find(lesson, State { snapshot, originals: known }, moves_left)
}

test "a lesson starts with no mistakes, and an editor's files add none" {
  lesson = each(catalog.all())
  path = lesson.files[0].path
  commands = each("", "touch .a.swp; ln -s me@1 .#a", "vim '{path}'", "emacs '{path}'")
  if lesson.name == "edit" and commands.contains(path) {
    // These saves replace the file, which really does break its hard link.
    expect found_after(lesson.name, commands) == [:copy_for_hard_link("window.txt", "door.txt")]
  } else {
    expect found_after(lesson.name, commands) == []
  }
}

test "the wrong kind of move, copy or link is recognized" {
  moved = "archive/report.txt"
  expect found_after("move", "cp report.txt {moved}") == [:copy_for_move(moved, "report.txt")]
  expect found_after("move", "ln report.txt {moved}") == [:link_for_move(moved, "report.txt")]
  expect found_after("move", "mv report.txt archiv") == [:misplaced("archiv", moved)]

  linked = "favorites/song.txt"
  expect found_after("hard-link", "cp song.txt {linked}")
    == [:copy_for_hard_link(linked, "song.txt")]
  expect found_after("hard-link", "ln -s ../song.txt {linked}") == [:symlink_for_file(linked)]
  expect found_after("hard-link", "mv song.txt {linked}") == [:misplaced(linked, "song.txt")]
  expect found_after("edit", "sed door.txt open") == [:copy_for_hard_link("window.txt", "door.txt")]

  expect found_after("copy", "cp thesis.txt backup") == [:not_a_folder("backup")]
  expect found_after("copy", "mkdir backup/thesis.txt") == [:not_a_file("backup/thesis.txt")]
  expect found_after("copy", "mkdir backup; ln thesis.txt backup/thesis.txt")
    == [:hard_link_for_copy("backup/thesis.txt", "thesis.txt")]
}

test "a move isn't advised if it would destroy an original, or the last good contents" {
  expect found_after("swap", "cp cats.txt t; cp dogs.txt cats.txt")
    == [:rewritten("cats.txt", "cats.txt"), :extra("t", Set()), :still_needed("t")]
  expect found_after("move", "cp report.txt archive/report.txt; write report.txt oops")
    == [:rewritten("report.txt", "report.txt")]
}

test "each way to get a symbolic link wrong has its own hint" {
  link = "site/current.txt"
  expect found_after("symlink", "ln releases/v2.txt {link}") == [:not_a_symlink(link)]
  expect found_after("symlink", "ln -s releases/v2.txt {link}") == [:dangling_symlink(link)]
  expect found_after("symlink", "ln -s /here/home/practice/releases/v2.txt {link}")
    == [:symlink_leaves(link)]
  expect found_after("symlink", "ln -s ../releases/v1.txt {link}")
    == [:wrong_target(link, "releases/v2.txt")]
}

const script_lesson = "file run.sh; goal bin/run.sh original run.sh"

test "a right symbolic link may be made before its target" {
  expect found_after("{script_lesson}; goal run symlink bin/run.sh", "ln -s bin/run.sh run") == []
}

test "a symbolic link that's made early is faulted just if it won't pass once the rest is done" {
  link = each("run", "d/run")
  lesson = "{script_lesson}; folder d; goal {link} symlink bin/run.sh"
  start = each("", "./", "../", "..//", "d/../", "../d/../", "nowhere/../", "/")
  target = "{start}{each("bin/run.sh", "bin/./run.sh", "bin/run.sh/", "bin", "run.sh", "run")}"
  is_faulted = not found_after(lesson, "ln -s {target} {link}").is_empty()

  var game = Play.begin(lesson, "")
  student.run("ln -s {target} {link}; mkdir bin; mv run.sh bin/run.sh")
  game.pause()
  expect is_faulted == (game.verdict() != :passed)
}

test "modes are explained as ls shows them" {
  expect found_after("modes", "chmod 764 greet.sh").map(mistake => mistake.hint())
    == ["'greet.sh' is rwxrw-r-- (764), but should be rwxr-xr-x (755)."]
  expect found_after("move", "chmod 0 notes.txt") == [:unreadable_file("notes.txt")]
  expect found_after("move", "chmod 0 archive") == [:unreadable_folder]
}

test "setuid, setgid and the sticky bit have their letters too" {
  (mode, letters) = each(("4755", "rwsr-xr-x"), ("2755", "rwxr-sr-x"), ("1644", "rw-r--r-T"))
  expect found_after("modes", "chmod {mode} greet.sh").map(mistake => mistake.hint())
    == ["'greet.sh' is {letters} ({mode}), but should be rwxr-xr-x (755)."]
}

test "every mode can be read back from its letters" {
  for mode in 0..=0o7777 {
    var total = 0
    for position, letter in mode_in_words(mode).cut(' ').0.char_list() {
      (plain, special) = (0o400 >> position, 0o4000 >> (position / 3))
      total += match (position, letter) {
        (_, '-') => 0
        (0 | 3 | 6, 'r') | (1 | 4 | 7, 'w') | (2 | 5 | 8, 'x') => plain
        (2 | 5, 'S') | (8, 'T') => special
        (2 | 5, 's') | (8, 't') => special + plain
        else => panic("ls shows no such letter there")
      }
    }

    expect total == mode
  }
}

test "side effects are pointed out" {
  expect found_after("move", "append notes.txt oops") == [:wrong_contents("notes.txt")]
  expect found_after("move", "rm archive") == [:missing("archive")]
  expect found_after("move", "touch x; touch y; mkdir z~")
    == [:extra("x", Set<Text>.of(["y", "z~"]))]
}

test "a file that's in the way comes with a warning if the task still needs it" {
  expect found_after("swap", "mv cats.txt t")
    == [:missing("cats.txt"), :extra("t", Set()), :still_needed("t")]
  expect found_after("copy", "mv thesis.txt backup").last() == :still_needed("backup")
}

test "that warning is given however deep the file is in what's faulted" {
  lesson = "file c; goal c absent; goal a contents c; goal a/b absent; goal a/b/c absent"
  expect found_after(lesson, "mkdir a/b; mv c a/b/c") == [:not_a_file("a"), :still_needed("a/b/c")]
}

test "no move is advised once they're used up" {
  commands = "mv cats.txt t; mv t u; mv dogs.txt cats.txt"
  expect found_after("swap", commands, moves_left: 0) == [:out_of_moves(true)]
}

test "a teacher's lesson starts with no mistakes either" {
  goals = each(
    "goal b separate a",
    "goal c original a",
    "goal b original a",
    "goal a folder",
    "goal d line x",
    "goal d mode 700",
    "goal a symlink d",
  )
  expect found_after("file a; link b a; folder d; {goals}", "") == []
}

test "a folder with the wrong mode isn't told to be a file" {
  lesson = "folder d; goal d mode 700"
  expect found_after(lesson, "chmod 750 d") == [:wrong_mode("d", 0o750, 0o700)]
  expect found_after(lesson, "rm d; ln -s . d") == [:not_a_folder("d")]
}

test "a file that's wanted in two places isn't sent from one to the other" {
  expect found_after("file a; goal b original a; goal c contents a", "mv a b") == []
  expect found_after("file a; goal a absent; goal b contents a; goal c contents a", "mv a b") == []

  linked = "file a; goal a original a; goal b original a; goal d folder"
  expect found_after(linked, "ln a b") == []
  expect found_after(linked, "cp a b") == [:copy_for_hard_link("b", "a")]
}

test "a name that an original is to be moved onto isn't also to be removed" {
  lesson = "file a; goal b original a; goal c contents a; goal b separate c"
  expect found_after(lesson, "cp a b; ln b c") == [:copy_for_move("b", "a")]
}

test "no hint advises breaking a limit" {
  rotate = "file log; file new; goal old original log; goal log original new; limit whole log"
  expect found_after(rotate, "cp log old") == [:copy_for_hard_link("old", "log")]
  expect found_after(rotate, "ln log old") == []
  expect found_after(rotate, "", moves_left: 0) == [:out_of_moves(false)]

  limit = each("no-copies", "whole b")
  expect found_after(
    "file a; file b; goal b line x; goal b separate a; limit {limit}",
    "ln a t; mv t b",
  ) == [:wrong_contents("b"), :not_separate("b", "a")]
}

// What a student who takes the hint at its word would type.
fn obedient_commands(lesson: Lesson, mistake: Mistake) -> List<Text> {
  match mistake {
    // These only say what's wrong, and the briefing says that this name mustn't be removed.
    :symlink_for_file(path) | :not_a_file(path) if lesson.limits.has(:always_whole(path)) => []
    :copy_for_move(to, from) | :misplaced(from, to) => ["mv '{from}' '{to}'"]
    :moved_out(_) => ["mv-in free"]
    :copy_for_hard_link(path, other) if lesson.limits.has(:always_whole(path)) => [
      "ln -f '{other}' '{path}'",
    ]
    :copy_for_hard_link(path, other) => ["rm '{path}'", "ln '{other}' '{path}'"]
    :hard_link_for_copy(path, other) => ["rm '{path}'", "cp '{other}' '{path}'"]
    :link_for_move(_, path) | :symlink_for_file(path) | :not_a_file(path) | :not_a_folder(path) => [
      "rm '{path}'",
    ]
    :not_a_symlink(path)
      | :dangling_symlink(path)
      | :symlink_leaves(path)
      | :wrong_target(path, _) => ["rm '{path}'"]
    :extra(first, others) => (others.keys() + [copy first]).map(path => "rm '{path}'")
    else => []
  }
}

fn obey_hints(name: Str, solution: Str, actions: Actions) {
  var played = Play.begin(name, solution)
  played.each_command(actions, (edit game, command) => {
    if not game.run(command) { return }
    game.pause()
    var truth = copy game.model
    if game.verdict() is not :unfinished or not truth.has_essentials_at(truth.paths()) { return }

    found = find(truth.lesson, game.coach.attempt.state, game.coach.attempt.moves_left)
    for line in found.flat_map(mistake => obedient_commands(truth.lesson, mistake)) {
      words = shlex.split(line) else panic("its quotes are closed")
      is_warned_off = words is ["rm", path] | ["ln", "-f", _, path] | ["cp", _, path]
        and found.any(
          mistake => mistake is :still_needed(needed) and "{needed}/".starts_with("{path}/")
        )
      if not is_warned_off { _ = truth.run(words) }
      expect truth.has_essentials_at(truth.paths())
      if game.saw_all() {
        expect not truth.lesson.limits.any(limit => truth.has_broken(limit))
      }
    }
  })
}

test "obeying the hints destroys nothing, and breaks no limit" (actions: Actions) {
  (name, solution) = each(solutions.all)
  obey_hints(name, solution, actions)
}

test "obeying the hints forces no reset in a teacher's lesson" (
  invention: Invention,
  actions: Actions,
) {
  (statements, solution) = invention.lesson()
  obey_hints(statements, solution, actions)
}
