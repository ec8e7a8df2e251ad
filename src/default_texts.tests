import ./lessons { Goal }

test "the usual choice is a numbered sentence" {
  var texts = DefaultTexts.avoiding([:file("a", "Gas: 40\n", 0o644)])
  expect texts.next() == "This is practice file 1.\n"
    and texts.next() == "This is practice file 2.\n"
}

test "a choice can be told from every other text" (drawn: List<Text>) {
  awkward: Text = each("e", "\n", "1", "\u{2460}", "See: This is practice file 2.\n")
  var all = drawn.filter(text => not text.is_empty()) + [awkward]
  var texts = DefaultTexts.avoiding(all.map(text => Statement.file("a", text, 0o644)))
  for _ in 0..12 {
    chosen = texts.next()
    expect not all.any(text => text.contains(chosen) or chosen.contains(text))
    all.push(chosen)
  }
}

test "a choice isn't a line that the student has to type" {
  line = "This is practice file 1."
  var texts = DefaultTexts.avoiding([:goal(Goal { path: "a", want: :line(line) })])
  expect texts.next().trim_end() != line
}
