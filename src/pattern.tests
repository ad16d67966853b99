fn pattern(text: Str) -> Pattern { Pattern.read(text) else panic("not a pattern") }

fn could_show(text: Str, fragment: Str) -> Bool {
  pattern(text).could_show(read_beats(fragment) else panic("not beats"))
}

expect pattern("--*-*") == pattern("*-*--")
expect pattern("-*-*-*") == pattern("*-")
expect pattern("**-*---") != pattern("*-**---")  // One is the other backwards.
expect "{pattern("-*--**")}" == "**-*--"

test "a pattern flashes, and has at most twelve beats" {
  expect Pattern.read(each("", "*", "-", "***", "---", "*-x", "* -", "*------------")) is none
  expect Pattern.read("*-----------") is not none
}

test "a fragment may run over the end of the pattern, and round again" {
  expect could_show("**--", "-**--**-")
  expect could_show("**--", "*--*")
  expect not could_show("**--", "*-*")
  expect not could_show("**--", "***")
}

test "every pattern there is flashes as written, and is the same from each starting point" {
  for size in 2..=12 {
    for bits in 1..(1 << size) - 1 {
      text = bits.to_radix(2, size).replace("1", "*").replace("0", "-")
      written = pattern(text)
      shown = write_beats(written.fragment(0, 3 * size))
      expect shown.contains(text + text) and size % written.period() == 0

      // Each turn by one beat is tried, so each longer turn is too.
      expect pattern("{text[1..]}{text[..1]}") == written
    }
  }
}

test "a pattern could show just what's somewhere in its repeats" (bits: u8, seen: [Bool; 5]) {
  text = "*-" + Int(bits).to_radix(2, 1).replace("1", "*").replace("0", "-")
  expect pattern(text).could_show(seen) == text.repeat(4).contains(write_beats(seen))
}
