// Chooses texts for the files that a teacher gives none. A choice mustn't get the lesson refused or
// meet one of its goals, so it neither contains nor is contained in any other text.

import ./statements { Statement }

pub type DefaultTexts {
  stated: List<Text>,
  used_chars: Set<Char>,
  count: Int = 0,
  last_code: u32 = 0x245f,  // The circled numbers come next.
}

pub fn DefaultTexts.avoiding(all: [Statement]) -> DefaultTexts {
  stated = all.filter_map(statement => match statement {
    :file(_, text, _) => copy text
    :goal(goal) if goal.want is :line(line) and not line.is_empty() => copy line
    else => none
  })

  DefaultTexts { stated, used_chars: Set.of(stated.flat_map(text => text.char_list())) }
}

pub fn DefaultTexts.next(edit self) -> Text {
  @count += 1
  sentence = "This is practice file {@count}.\n"
  is_taken = @stated.any(text => sentence.contains(text) or text.contains(sentence))
  if is_taken { "{@unused_char()}" } else { sentence }
}

// No sentence can avoid a text such as "e" or "\n". A lesson file is too short to use up the
// characters.
fn DefaultTexts.unused_char(edit self) -> Char {
  loop {
    @last_code += 1
    if Char.of(@last_code) is some(char) and not @used_chars.has(char) { return char }
  }
}
