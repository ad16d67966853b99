test "a title loses the spaces at its ends, and is otherwise kept as it was written" {
  words = each("M", "oLD  Meg", "Meg & <Tom>", "\u{1680}Meg\u{1680}", "Si\u{301}le", "a\u{34f}b")
  padding = " ".repeat(each(0, 1, 30))
  expect Title.read("{padding}{words}{padding}")?.words == words
}

test "a title has 1 to 24 code points, however many bytes they take" {
  (character, count) = (each("a", "í", "灯", "🕯", "\u{301}"), each(0, 1, 24, 25))
  expect (Title.read(" {character.repeat(count)} ") is not none) == (count is 1 | 24)
}

test "a title has no control character, even at an end" {
  control = each("\0", "\t", "\n", "\r", "\u{1f}", "\u{7f}", "\u{85}", "\u{9f}")
  expect Title.read(each("{control}Meg", "Old{control}Meg", "Meg{control}")) is none
}

// The runs of code points that make a title bad when they stand between `before` and `after`.
fn refused_between(before: Str, after: Str) -> List<(Int, Int)> {
  var runs = List<(Int, Int)>()
  for code in 0..=0x10ffff {
    character = Char.of(u32(code)) else continue
    if Title.read("{before}{character}{after}") is not none { continue }
    if runs.last()?.1 == code - 1 { runs[runs.size - 1].1 = code } else { runs.push((code, code)) }
  }

  runs
}

test "of all code points, just the controls and README.md's list are refused, anywhere in a title" {
  (before, after) = each(("", "Meg"), ("Old", "Meg"), ("Meg", ""))
  expect refused_between(before, after) == [
    (0x0, 0x1f),
    (0x7f, 0xa0),
    (0xad, 0xad),
    (0x61c, 0x61c),
    (0x2000, 0x200f),
    (0x2028, 0x202f),
    (0x205f, 0x206f),
    (0x3000, 0x3000),
    (0x3164, 0x3164),
    (0xfeff, 0xfeff),
  ]
}

test "a title is taken if another tower has it or began with it, in capitals or not" {
  var titles = Titles {}
  titles.chosen[:st_orrin] = Title { words: "Síle [1]" }
  expect titles.of(:st_orrin) == "Síle [1]" and titles.of(:far_ness) == "Far Ness"
  for words in ["Síle [1]", "síLE [1]", "St Orrin", "ST ORRIN"] {
    expect titles.is_taken(words, :far_ness) and not titles.is_taken(words, :st_orrin)
  }

  for words in ["SÍLE [1]", `Síle {1}`, "Síle", "St  Orrin", "far ness", "Orrinmouth"] {
    expect not titles.is_taken(words, :far_ness)
  }
}
