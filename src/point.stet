// Places on the map's grid of square miles, and the directions between them.

import json { Json }

// `x` is miles east and `y` is miles south. It's also used for the step from one place to another.
pub data Point is Json { x: Int, y: Int }

pub fn Point.plus(self, step: Point) -> Point { Point { x: @x + step.x, y: @y + step.y } }
pub fn Point.minus(self, step: Point) -> Point { Point { x: @x - step.x, y: @y - step.y } }

// The moves that a ship needs to get there on open water, where a diagonal move counts as one.
pub fn Point.moves_to(self, other: Point) -> Int { max((@x - other.x).abs(), (@y - other.y).abs()) }

pub table Compass | x: Int | y: Int {
  n               | 0      | -1
  ne              | 1      | -1
  e               | 1      | 0
  se              | 1      | 1
  s               | 0      | 1
  sw              | -1     | 1
  w               | -1     | 0
  nw              | -1     | -1
}

pub Compass is Json

pub fn Compass.step(self) -> Point { Point { x: @x, y: @y } }

// The compass point that's nearest to this step's direction. The step's angle from an axis is under
// 22.5 degrees if its other part is under (sqrt(2) - 1) times as long, which is squared here.
pub fn Point.direction(self) -> Compass {
  claim @lies_toward(result)

  (across, down) = (@x.abs(), @y.abs())
  both_squared = (across + down) * (across + down)
  if both_squared < 2 * down * down {
    return if @y < 0 { :n } else { :s }
  }

  if both_squared < 2 * across * across {
    return if @x < 0 { :w } else { :e }
  }

  if @y < 0 {
    if @x < 0 { :nw } else { :ne }
  } else if @x < 0 {
    :sw
  } else {
    :se
  }
}

// Whether this step is within 22.5 degrees of a compass point, on either side of it.
spec fn Point.lies_toward(self, direction: Compass) -> Bool {
  along = @x * direction.x + @y * direction.y
  aside = (@x * direction.y - @y * direction.x).abs()
  along >= 0 and (along + aside) * (along + aside) <= 2 * along * along
}

test "a direction is the nearest compass point" {
  for x in -20..=20 {
    for y in -20..=20 {
      if x == 0 and y == 0 { continue }
      eighths =
        (F64(x).atan2(F64(-y)).to_degrees() / 45.0).round().to_int() else panic("not finite")
      expect Point { x, y }.direction() == Compass.all[eighths.floor_mod(8)]
    }
  }
}
