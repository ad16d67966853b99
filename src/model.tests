// A plain version of the game, written from README.md, that scenes/random_play.tests compares the
// server with. It imports none of the server's code, so that one slip can't change both.

import json { Json }

pub data Place is Json { x: Int, y: Int }

// The tower shows `seaward` to the southwest, south and southeast, and white elsewhere.
pub data Tower {
  site: Text,
  titles: List<Text>,  // each one that it has had, oldest first
  place: Place,
  cliff: Int,
  first_gale: Int,
  storeys: Int = 0,
  lamps: Int = 0,
  pattern: Text = "",
  seaward: Text = "white",
  hours_left: Int = 6,
  soot: Int = 0,
  damage: Int = 0,
  is_shuttered: Bool = false,
}

pub type Job = storey | lamp | pattern(Text) | seaward(Text)

// Returns false if the job is refused.
pub fn Tower.work(edit self, job: Job) -> Bool {
  var next = copy self
  match job {
    :storey => {
      next.storeys += 1
      next.hours_left -= next.storeys + 1
    }
    :lamp => {
      next.lamps += 1
      next.hours_left -= next.lamps + 1
    }
    :pattern(beats) => if beats.size != @pattern.size or not @pattern.repeat(2).contains(beats) {
      next.pattern = beats
      next.hours_left -= 1
    }
    :seaward(color) => if color != @seaward {
      next.seaward = color
      next.hours_left -= 2
    }
  }

  if next.hours_left < 0 or next.storeys > 5 or next.lamps > 5 { return false }
  self = next
  true
}

pub type Upkeep = cleaning | repairs(Int) | shutters

// The keeper of `towers[own]` works on `towers[at]`. Returns the reply's status and any refusal.
pub fn keep_up(edit towers: List<Tower>, own: Int, at: Int, job: Upkeep, today: Int) -> Text {
  var next = copy towers
  match job {
    :cleaning => {
      if next[at].soot == 0 { return "409 nothing_to_do" }
      next[at].soot = 0
      next[own].hours_left -= 2
    }
    :repairs(hours) => {
      if next[at].damage == 0 { return "409 nothing_to_do" }
      for _ in 0..hours {
        if next[at].damage == 0 { break }
        next[at].damage -= 1
        next[own].hours_left -= 1
      }
    }
    :shutters => {
      if own != at { return "403 not_your_tower" }
      if not next[at].has_gale(today) { return "409 no_gale" }
      if not next[at].is_shuttered { next[at].hours_left -= 2 }
      next[at].is_shuttered = true
    }
  }

  if next[own].hours_left < 0 { return "409 not_enough_hours" }
  towers = next
  "200"
}

pub fn Tower.title(self) -> Text { @titles[@titles.size - 1] }

const refused_in_titles: List<(Int, Int)> = [
  (0xa0, 0xa0),
  (0xad, 0xad),
  (0x61c, 0x61c),
  (0x2000, 0x200f),
  (0x2028, 0x202f),
  (0x205f, 0x206f),
  (0x3000, 0x3000),
  (0x3164, 0x3164),
  (0xfeff, 0xfeff),
]

// The keeper of `towers[own]` names `towers[at]`. Returns the reply's status.
pub fn name_tower(edit towers: List<Tower>, own: Int, at: Int, sent: Str) -> Int {
  title = sent.trim()
  if title == "" or title.char_count() > 24 or sent.has('\n') { return 400 }
  for character in sent.chars {
    if refused_in_titles.any(((first, last)) => first <= Int(character) <= last) { return 400 }
  }

  if own != at { return 403 }
  for other, tower in towers {
    for held in [tower.titles[0], tower.title()] {
      if other != at and held.upper_ascii() == title.upper_ascii() { return 409 }
    }
  }

  towers[at].titles.push(title)
  200
}

fn Tower.has_gale(self, night: Int) -> Bool {
  night >= @first_gale and (night - @first_gale) % 15 == 0
}

// This is empty while the tower is dark.
fn Tower.showing(self) -> Text {
  if @lamps == 0 or @is_shuttered { "" } else if @damage > 0 { "*-" } else { @pattern }
}

pub fn Tower.pass_night(edit self, night: Int) {
  if @showing() != "" {
    if @soot < 8 { @soot += 1 }
    if @has_gale(night) { @damage = 4 + 2 * @storeys }
  }

  @is_shuttered = false
  @hours_left = 6
}

pub fn Tower.as_charted(self) -> Tower { Tower { ..self, soot: 0, is_shuttered: false } }

// What a logbook's JSON says, as a client reads it.
pub data Logbook is Json { ship: Ship, watches: List<Watch> }
pub data Ship { vessel: Text, chart_edition: Int }
pub data Watch { position: Place, reckoning: Place, sighting: Sighting? }

pub data Sighting {
  light: Text,
  color: Text,
  fragment: Text,
  verdict: Text,
  considered: List<Text>,
}

pub table Fog | visibility: Int | beats: Int {
  haze        | 100             | 8
  mist        | 90              | 6
  fog         | 80              | 5
  thick_fog   | 70              | 4
}

pub table Vessel | days_at_sea: Int {
  smack          | 0
  coaster        | 1
  barque         | 3
}

// Whether this tower could give the sighting to a ship that's so many miles east and south of it.
pub fn Tower.could_give(self, sighting: Sighting, east: Int, south: Int, fog: Fog) -> Bool {
  is_seaward = F64(east).atan2(F64(south)).to_degrees().abs() < 67.5
  color: Text = if is_seaward { @seaward } else { "white" }
  var reach = 3 * (@lamps + 1)
  for _ in 0..@soot {
    if reach > 6 { reach -= 1 }
  }

  if color != "white" { reach = 2 * reach / 3 }
  range = min(reach, 3 + @cliff + 2 * @storeys)
  @lamps > 0
    and color != "dark"
    and color == sighting.color
    and @showing().repeat(5).contains(sighting.fragment)
    and 100.0 * F64(east * east + south * south).sqrt() <= F64(range * fog.visibility)
}
