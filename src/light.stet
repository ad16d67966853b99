// A lit tower: what it shows in each direction, and how far. Charts list lights in this form too.

import json { Json }
import ./coast { Coast }
import ./pattern { Pattern }
import ./point { Compass, Point }
import ./sites { Site }

// A dark sector is screened, and shows nothing.
pub type Color = white | red | green | dark
pub Color is Json

// The color that's shown to a ship that lies in each direction from the tower.
pub data Sectors is Json {
  n: Color = :white,
  ne: Color = :white,
  e: Color = :white,
  se: Color = :white,
  s: Color = :white,
  sw: Color = :white,
  w: Color = :white,
  nw: Color = :white,
}

pub fn Sectors.toward(self, direction: Compass) -> Color {
  match direction {
    :n => @n
    :ne => @ne
    :e => @e
    :se => @se
    :s => @s
    :sw => @sw
    :w => @w
    :nw => @nw
  }
}

pub type Miles = Int where 0 <= it <= 100

pub data Light is Json {
  site: Site,
  pattern: Pattern,
  range: Miles,
  colored_range: Miles,  // for red and green, whose glass dims the lamps
  sectors: Sectors,
} where colored_range <= range

// How much of a light's range gets through the air.
pub type Percent = Int where 0 <= it <= 100

// The color that would reach a ship at `offset` from the tower, with no land in the way.
fn Light.color_at(self, offset: Point, visibility: Percent) -> Color? {
  claim every color: Color { (result == some(color)) == @sends(color, offset, visibility) }

  color = @sectors.toward(offset.direction())
  range = match color {
    :white => @range
    :red | :green => @colored_range
    :dark => return none
  }

  reach = range * visibility  // in hundredths of a mile
  if (offset.x * offset.x + offset.y * offset.y) * 10_000 <= reach * reach { color } else { none }
}

// Whether `offset` is in a sector of this color, and within what the air leaves of that color's
// range.
pub spec fn Light.sends(self, color: Color, offset: Point, visibility: Int) -> Bool {
  range = if color is :white { @range } else { @colored_range }
  color is not :dark
    and color == @sectors.toward(offset.direction())
    and 100 * 100 * (offset.x * offset.x + offset.y * offset.y)
      <= (range * visibility) * (range * visibility)
}

// The color that a ship sees, or none if it can't see this light.
pub fn Light.seen_from(self, coast: Coast, ship: Point, visibility: Percent) -> Color? {
  claim if result is not none { can_reach(coast, self, ship) }
  claim every color: Color {
    (result == some(color))
      == (@sends(color, ship.minus(@site.place()), visibility)
        and coast.has_clear_line(@site.place(), ship))
  }

  color = try @color_at(ship.minus(@site.place()), visibility)
  if coast.is_in_view(@site.place(), ship) { color } else { none }
}

// The spec's rule: the ship is within the light's range, and no spot between them is on land, apart
// from the tower's own square.
pub spec fn can_reach(coast: Coast, light: Light, ship: Point) -> Bool {
  tower = Point { x: light.site.x, y: light.site.y }
  (east, south) = (ship.x - tower.x, ship.y - tower.y)
  east * east + south * south <= light.range * light.range
    and coast.has_no_land_between(tower, ship)
}
