import ./samples

fn could_show(text: Str, fragment: Str) -> Bool {
  samples.pattern(text).could_show(samples.beats(fragment))
}

fn spelled(bits: Int, size: Int) -> Text {
  bits.to_radix(2, size).replace("1", "*").replace("0", "-")
}

expect samples.pattern("--*-*") == samples.pattern("*-*--")
expect samples.pattern("-*-*-*") == samples.pattern("*-")
expect samples.pattern("**-*---") != samples.pattern("*-**---")  // One is the other backwards.
expect "{samples.pattern("-*--**")}" == "**-*--"

test "a pattern flashes, and has at most twelve beats" {
  expect Pattern.read(each("", "*", "-", "***", "---", "*-x", "* -", "*------------")) is none
  expect Pattern.read("*-----------") is not none
}

test "a fragment may run over the end of the pattern, and round again" {
  expect could_show("**--", "-**--**-")
  expect could_show("**--", "*--*")
  expect not could_show("**--", "*-*")
  expect not could_show("**--", "***")
}

test "every pattern there is flashes as written, and is the same from each starting point" {
  for size in 2..=12 {
    for bits in 1..(1 << size) - 1 {
      text = spelled(bits, size)
      written = samples.pattern(text)
      shown = write_beats(written.fragment(0, 3 * size))
      expect shown.contains(text + text) and size % written.period() == 0

      // Each turn by one beat is tried, so each longer turn is too.
      expect samples.pattern("{text[1..]}{text[..1]}") == written
    }
  }
}

test "a pattern could show just what's somewhere in its repeats" (bits: u8, seen: List<Bool>) {
  text = "*-" + spelled(bits, 1)
  expect samples.pattern(text).could_show(seen)
    == text.repeat(seen.size + 1).contains(write_beats(seen))
}

// Drawn beats seldom fit once there are eight of them, so this tries all that a lookout can catch.
type PatternSize = Int where 2 <= it <= 12

test "each fragment of four to eight beats fits just the patterns that have it" (
  bits: u16,
  size: PatternSize,
) {
  text = spelled(1 + Int(bits) % ((1 << size) - 2), size)
  (written, repeats) = (samples.pattern(text), text.repeat(5))
  for caught in 4..=8 {
    for seen in 0..1 << caught {
      fragment = spelled(seen, caught)
      expect written.could_show(samples.beats(fragment)) == repeats.contains(fragment)
    }
  }
}

test "the reserve light is the same pattern as a keeper's `*-`" {
  expect Pattern.read(each("*-", "-*", "*-*-")) == Pattern.reserve()
}
