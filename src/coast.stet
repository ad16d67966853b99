// The land, the reefs and the sea, and what can be seen across them.

import ./point { Point }

// A reef wrecks a ship as land does, but is too low to hide a light.
pub type Ground = sea | reef | land

// Each square mile is all one kind of ground, and a Point stands for the middle of its square.
pub type Coast { rows: List<List<Ground>> }

pub const map_text: Str = embed "coast.txt"
pub const home = Coast.parse(map_text)

pub fn Coast.parse(text: Str) -> Coast {
  Coast { rows: text.lines().map(line => line.bytes.map(ground_of)) }
}

fn ground_of(mark: u8) -> Ground {
  match mark {
    '.' => :sea
    '*' => :reef
    '#' => :land
    else => panic("a map has only sea, reefs and land")
  }
}

pub fn Coast.width(self) -> Size { @rows[0].size }
pub fn Coast.height(self) -> Size { @rows.size }

pub fn Coast.is_mapped(self, at: Point) -> Bool {
  0 <= at.y < @rows.size and 0 <= at.x < @rows[at.y].size
}

// Past the map's edges there's open sea.
pub fn Coast.ground(self, at: Point) -> Ground {
  if @is_mapped(at) { @rows[at.y][at.x] } else { :sea }
}

// Whether there's nothing but sea within `moves` of `center`.
pub fn Coast.has_sea_room(self, center: Point, moves: Int) -> Bool {
  claim result == every y in center.y - moves..center.y + moves + 1 {
    every x in center.x - moves..center.x + moves + 1 { @ground(Point { x, y }) is :sea }
  }

  for y in center.y - moves..center.y + moves + 1 {
    for x in center.x - moves..center.x + moves + 1 {
      if @ground(Point { x, y }) is not :sea { return false }
    }
  }

  true
}

// Whether the straight line from a tower to a ship touches no land but the square that the tower
// stands on. Grazing a corner counts, so light doesn't leak between two squares that meet at one.
pub fn Coast.is_in_view(self, tower: Point, ship: Point) -> Bool {
  claim result == @has_clear_line(tower, ship)
  claim if result { @has_no_land_between(tower, ship) } by {
    if result { nothing_is_between(self, tower, ship) }
  }

  for y in min(tower.y, ship.y)..max(tower.y, ship.y) + 1 {
    for x in min(tower.x, ship.x)..max(tower.x, ship.x) + 1 {
      square = Point { x, y }
      if square != tower and @ground(square) is :land and line_touches(tower, ship, square) {
        return false
      }
    }
  }

  true
}

// Whether the endless line through `from` and `to` touches a square.
fn line_touches(from: Point, to: Point, square: Point) -> Bool {
  (line, aside) = (to.minus(from), square.minus(from))
  2 * (line.x * aside.y - line.y * aside.x).abs() <= line.x.abs() + line.y.abs()
}

spec fn lies_between(tower: Point, ship: Point, square: Point) -> Bool {
  (east, south) = (ship.x - tower.x, ship.y - tower.y)
  min(tower.x, ship.x) <= square.x <= max(tower.x, ship.x)
    and min(tower.y, ship.y) <= square.y <= max(tower.y, ship.y)
    and 2 * (east * (square.y - tower.y) - south * (square.x - tower.x)).abs()
      <= east.abs() + south.abs()
}

spec fn Coast.hides(self, square: Point, tower: Point, ship: Point) -> Bool {
  square != tower and @ground(square) is :land and lies_between(tower, ship, square)
}

pub spec fn Coast.has_clear_line(self, tower: Point, ship: Point) -> Bool {
  opaque
  every square: Point { not @hides(square, tower, ship) }
}

// Whether the spot that's `part / whole` of the way from `from` to `to` is in or on a square.
spec fn passes_over(from: Point, to: Point, part: Int, whole: Int, square: Point) -> Bool {
  0 <= part <= whole
    and whole > 0
    and -whole <= 2 * (part * (to.x - from.x) - whole * (square.x - from.x)) <= whole
    and -whole <= 2 * (part * (to.y - from.y) - whole * (square.y - from.y)) <= whole
}

// No spot on the way from the tower to the ship is on land, apart from the tower's own square.
pub spec fn Coast.has_no_land_between(self, tower: Point, ship: Point) -> Bool {
  every square: Point {
    every part: Int {
      every whole: Int {
        if square != tower and passes_over(tower, ship, part, whole, square) {
          @ground(square) is not :land
        }
      }
    }
  }
}

// `is_in_view` tests whole squares, but the spec's rule is about every spot on the line. The prover
// needs this lemma to get from one to the other.
proof fn nothing_is_between(coast: Coast, tower: Point, ship: Point) {
  require coast.has_clear_line(tower, ship)
  claim coast.has_no_land_between(tower, ship)

  prove every square: Point, part: Int, whole: Int {
    if passes_over(tower, ship, part, whole, square) { lies_between(tower, ship, square) }
  }
}
