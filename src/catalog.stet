// The course, in order. A lesson's goals have to name everything that may be left in the folder.

import ./lesson_files
import ./lessons { Goal, Lesson, Seed, Want }

pub fn all() -> List<Lesson> {
  [
    move(),
    rename(),
    back_up(),
    tidy(),
    swap_names(),
    modes(),
    hard_link(),
    symlink(),
    edit_shared(),
    replace_live(),
  ]
}

pub fn find(name: Str) -> Lesson? { all().first_where(lesson => lesson.name == name) }

// Undoes `Lesson.source`. No built-in lesson's name is a valid lesson file.
pub fn from_source(source: Str) -> Lesson? {
  if find(source) is some(lesson) { return lesson }
  lesson_files.parse(source, checks_separate_goals: false) catch _ { return none }
}

fn goal(path: Str, take want: Want) -> Goal { Goal { path, want } }
fn kept(seed: Seed) -> Goal { goal(seed.path, :contents_of(seed)) }

fn move() -> Lesson {
  report = Seed { path: "report.txt", text: "The bridge survey found no cracks.\n" }
  notes = Seed { path: "notes.txt", text: "Send the report by Friday.\n" }
  Lesson {
    name: "move",
    title: "Move a file",
    task: "Move report.txt into the folder archive. It has to be the same file, and not a copy.",
    folders: ["archive"],
    files: [report, notes],
    goals: [
      goal("archive", :folder),
      goal("archive/report.txt", :original(report)),
      goal("report.txt", :absent),
      kept(notes),
    ],
  }
}

fn rename() -> Lesson {
  beach = Seed { path: "New Folder/beach.txt", text: "Day one: the tide took our lunch.\n" }
  route = Seed { path: "New Folder/.route", text: "North along the coast.\n" }
  Lesson {
    name: "rename",
    title: "Rename a folder",
    task: "Rename the folder 'New Folder' to holiday, with everything that's in it.",
    folders: ["New Folder"],
    files: [beach, route],
    goals: [
      goal("holiday", :folder),
      goal("holiday/beach.txt", :original(beach)),
      goal("holiday/.route", :original(route)),
      goal("New Folder", :absent),
      goal(beach.path, :absent),
      goal(route.path, :absent),
    ],
    limits: [:no_copies],
  }
}

fn back_up() -> Lesson {
  thesis = Seed { path: "thesis.txt", text: "Chapter 1. Why bees dance.\n" }
  Lesson {
    name: "copy",
    title: "Make a backup",
    task: """
      Make a folder named backup, and put a copy of thesis.txt in it, under the same name.
      A later edit of one mustn't change the other.
      """,
    files: [thesis],
    goals: [
      goal("backup", :folder),
      goal("backup/thesis.txt", :contents_of(thesis)),
      goal("backup/thesis.txt", :separate_from("thesis.txt")),
      kept(thesis),
    ],
  }
}

fn tidy() -> Lesson {
  results = Seed { path: "cache/results.csv", text: "trial,score\n1,87\n2,91\n" }
  thumbnails = Seed { path: "cache/thumbnails.db", text: "These can be made again.\n" }
  accident = Seed { path: "-f", text: "A mistyped command made this file.\n" }
  Lesson {
    name: "tidy",
    title: "Delete with care",
    task: """
      Rescue results.csv from the folder cache, and keep it at the top of the practice folder.
      Then delete cache, and the file named -f.
      """,
    folders: ["cache"],
    files: [results, thumbnails, accident],
    goals: [
      goal("results.csv", :contents_of(results)),
      goal("cache", :absent),
      goal(results.path, :absent),
      goal(thumbnails.path, :absent),
      goal(accident.path, :absent),
    ],
  }
}

fn swap_names() -> Lesson {
  cats = Seed { path: "cats.txt", text: "Dogs bark.\n" }
  dogs = Seed { path: "dogs.txt", text: "Cats purr.\n" }
  Lesson {
    name: "swap",
    title: "Swap two names",
    task: "cats.txt and dogs.txt have each other's names. Swap the files, and not their contents.",
    files: [cats, dogs],
    goals: [goal("cats.txt", :original(dogs)), goal("dogs.txt", :original(cats))],
    limits: [:max_moves(3)],
  }
}

fn modes() -> Lesson {
  script = Seed { path: "greet.sh", text: "#!/bin/sh\necho Hello\n" }
  diary = Seed { path: "diary.txt", text: "Nobody else should read this.\n" }
  Lesson {
    name: "modes",
    title: "Set permissions",
    task: """
      Let everyone read and run greet.sh, but only you write to it.
      Let only you read and write diary.txt, and nobody run it.
      """,
    files: [script, diary],
    goals: [
      goal("greet.sh", :mode(0o755)),
      goal("diary.txt", :mode(0o600)),
      kept(script),
      kept(diary),
    ],
  }
}

fn hard_link() -> Lesson {
  song = Seed { path: "song.txt", text: "Row, row, row your boat.\n" }
  Lesson {
    name: "hard-link",
    title: "Give a file a second name",
    task: "Make favorites/song.txt a hard link to song.txt, so that both names are one file.",
    folders: ["favorites"],
    files: [song],
    goals: [
      goal("favorites", :folder),
      goal("favorites/song.txt", :hard_link_to("song.txt")),
      kept(song),
    ],
  }
}

fn symlink() -> Lesson {
  first = Seed { path: "releases/v1.txt", text: "The first release.\n" }
  second = Seed { path: "releases/v2.txt", text: "The second release.\n" }
  Lesson {
    name: "symlink",
    title: "Point to a file",
    task: """
      Make site/current.txt a symbolic link to releases/v2.txt. Use a relative target, so that the
      link would still work if the practice folder were moved or renamed.
      """,
    folders: ["releases", "site"],
    files: [first, second],
    goals: [
      goal("releases", :folder),
      goal("site", :folder),
      goal("site/current.txt", :symlink_to(second.path)),
      kept(first),
      kept(second),
    ],
  }
}

fn edit_shared() -> Lesson {
  sign = Seed { path: "door.txt", text: "closed\n" }
  Lesson {
    name: "edit",
    title: "Change a file without replacing it",
    task: """
      door.txt and window.txt are two names of one file. Change its only line from closed to open,
      and leave the two names linked.
      """,
    files: [sign],
    links: Map.of_pairs([("window.txt", sign)]),
    goals: [goal("door.txt", :line("open")), goal("window.txt", :hard_link_to("door.txt"))],
  }
}

fn replace_live() -> Lesson {
  live = Seed { path: "server.conf", text: "port = 80\n" }
  update = Seed { path: "update.conf", text: "port = 443\n" }
  Lesson {
    name: "replace",
    title: "Replace a file in one step",
    task: """
      A server may read server.conf at any moment. Replace it with what's in update.conf, so that
      only server.conf is left.
      """,
    files: [live, update],
    goals: [goal("server.conf", :contents_of(update)), goal("update.conf", :absent)],
    limits: [:always_whole("server.conf")],
  }
}
