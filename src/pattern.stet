// A light's repeating pattern of flashes, and the fragments of it that a ship catches.

import json { Json }

// A beat is true if the lamp is lit. In text, that's `*`, and a dark beat is `-`.
pub type Beats = List<Bool>

pub const max_beats = 12

// Each way of flashing has just one Pattern, whichever beat its keeper began writing at, and
// however many times they wrote it out. So `==` compares patterns, and no other code knows a
// starting point.
pub type Pattern { beats: Beats } where not beats.is_empty()

pub Pattern is Equal
pub Pattern is Json

pub Pattern is Shown {
  fn text(self) -> Text { write_beats(@beats) }
}

pub Pattern is FromText {
  misfit = "must be 2 to 12 beats of * (lit) and - (dark), with at least one of each"
  fn read(text: Str) -> Pattern? { Pattern.of(try read_beats(text)) }
}

// What a damaged tower flashes, which is `*-`.
pub fn Pattern.reserve() -> Pattern { Pattern { beats: [true, false] } }

pub spec fn Pattern.is_reserve(self) -> Bool { @beats == [true, false] }

pub fn read_beats(text: Str) -> Beats? {
  if not text.bytes.all(mark => mark is '*' | '-') { return none }
  text.bytes.map(mark => mark == '*')
}

pub fn write_beats(beats: [Bool]) -> Text {
  var text = ""
  for is_lit in beats {
    text.push(if is_lit { '*' } else { '-' })
  }

  text
}

// Returns none unless the beats flash, and fit the clockwork.
pub fn Pattern.of(beats: [Bool]) -> Pattern? {
  claim (result is not none) == (beats.size <= 12 and beats.has(true) and beats.has(false))

  if beats.size > max_beats or not beats.has(true) or not beats.has(false) { return none }
  Pattern { beats: shortest_cycle(brightest_start(beats)) }
}

// The same cycle of beats, written from the beat `start` on.
spec fn turned(beats: [Bool], start: Int) -> [Bool] {
  if 0 <= start <= beats.size { beats[start..] + beats[..start] } else { beats }
}

// The spec's rule. No other proof uses it, but it's what README.md calls proved.
pub proof fn starting_point_never_matters(beats: [Bool], other: [Bool], start: Int) {
  require 0 <= start < beats.size, other == beats[start..] + beats[..start]
  claim Pattern.of(other) == Pattern.of(beats)

  // Each turn of one is a turn of the other, so the brightest turn is the same for both.
  prove every at in 0..beats.size {
    turned(other, at) == turned(beats, (start + at) % beats.size)
  }

  prove every at in 0..beats.size {
    turned(beats, at) == turned(other, (at + beats.size - start) % beats.size)
  }

  prove brightest_start(other) == brightest_start(beats)
}

fn started_at(beats: [Bool], start: Int) -> Beats { beats[start..] + beats[..start] }

// Of all the beats to start from, picks the one that puts the most light first.
fn brightest_start(beats: [Bool]) -> Beats {
  claim beats.is_empty() or any start in 0..beats.size { result == turned(beats, start) }
  claim every start in 0..beats.size { turned(beats, start) <= result }

  var best = copy beats
  for start in 1..beats.size {
    candidate = started_at(beats, start)
    if candidate > best { best = candidate }
  }

  best
}

fn shortest_cycle(beats: [Bool]) -> Beats {
  for size in 1..beats.size {
    if started_at(beats, size) == beats { return copy beats[..size] }
  }

  copy beats
}

pub fn Pattern.period(self) -> Int { @beats.size }

// What someone sees who watches for `size` beats, from the beat `start` on.
pub fn Pattern.fragment(self, start: Size, size: Size) -> Beats {
  claim result.size == size and @flashes_from(start, result)

  List.filled_by(size, at => @beats[(start + at) % @beats.size])
}

pub fn Pattern.could_show(self, fragment: [Bool]) -> Bool {
  claim result == @flashes(fragment)

  for start in 0..@beats.size {
    if @fragment(start, fragment.size) == fragment { return true }
  }

  false
}

// Whether these beats come one after another somewhere in the pattern's endless repeats.
pub spec fn Pattern.flashes(self, fragment: [Bool]) -> Bool {
  any start in 0..@beats.size { @flashes_from(start, fragment) }
}

pub spec fn Pattern.flashes_from(self, start: Int, fragment: [Bool]) -> Bool {
  start >= 0 and every at in 0..fragment.size { fragment[at] == @beats[(start + at) % @beats.size] }
}
