import ./names
import ./survey

expect find("swap")?.title == "Swap two names" and find("nothing") is none
expect Set.of(all().map(lesson => copy lesson.name)).size == all().size

test "a lesson says what becomes of everything that it starts with" {
  lesson = each(all())
  starting = lesson.folders + lesson.files.map(seed => copy seed.path) + lesson.links.keys()
  for path in starting { expect lesson.goals.any(wanted => wanted.path == path) }
}

test "no goal is about a name that would be taken for an editor's" {
  expect not each(all()).goals.any(wanted => names.is_editor_temporary(wanted.path))
}

test "a lesson's files can be told apart by their contents" {
  files = each(all()).files
  for seed in files {
    expect files.count(other => other.text.contains(seed.text)) == 1
  }
}

test "the briefing states every limit" {
  lesson = each(all())
  for limit in lesson.limits { expect lesson.briefing().contains(limit.statement()) }
}

test "a lesson's files are short enough to be found at the start of a long one" {
  for seed in each(all()).files { expect seed.text.size <= survey.start_bytes }
}
