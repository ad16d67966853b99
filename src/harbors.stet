// The harbors, and the sailing directions to them that are printed on every chart.

import json { Json }
import ./coast { Coast, home }
import ./point { Compass, Point }

pub table Harbor | title: Str    | x: Int | y: Int {
  saltby         | "Saltby"      | 11     | 7
  orrinmouth     | "Orrinmouth"  | 29     | 5
  sorrow_cove    | "Sorrow Cove" | 40     | 11
  tarn           | "Tarn"        | 50     | 6
}

pub Harbor is Json

pub fn Harbor.place(self) -> Point { Point { x: @x, y: @y } }

// The effort of sailing to one harbor from each square of sea that leads there. Passing close to
// the rocks counts for more than distance, so the least effort keeps to the middle of a channel.
type Directions = Map<Point, Int>

const directions: List<Directions> = Harbor.all.map(harbor => survey(home, harbor.place()))

pub fn Harbor.effort_from(self, place: Point) -> Int? { directions[Int(self)].get(place) }

// Dijkstra's search, outward from the harbor.
fn survey(coast: Coast, harbor: Point) -> Directions {
  var efforts = Map<Point, Int>(), frontier = Heap<(Int, Point)>()
  frontier.push((0, harbor), is_easier)
  while frontier.pop(is_easier) is some((effort, place)) {
    if efforts.has(place) { continue }
    efforts[place] = effort
    onward = effort + danger(coast, place)
    for direction in Compass.all {
      next = place.plus(direction.step())
      if coast.is_mapped(next) and coast.ground(next) is :sea and not efforts.has(next) {
        distance = if direction.x == 0 or direction.y == 0 { 10 } else { 14 }
        frontier.push((onward + distance, next), is_easier)
      }
    }
  }

  efforts
}

fn is_easier(a: (Int, Point), b: (Int, Point)) -> Bool { a.0 < b.0 }

fn danger(coast: Coast, place: Point) -> Int {
  if not coast.has_sea_room(place, 1) { return 60 }
  if not coast.has_sea_room(place, 2) { return 20 }
  if not coast.has_sea_room(place, 3) { return 5 }
  0
}

test "from any sea on the map, there's a move that's nearer to each harbor" {
  harbor = each(Harbor.all)
  expect home.has_sea_room(harbor.place(), 1)
  for y in 0..home.height() {
    for x in 0..home.width() {
      place = Point { x, y }
      expect (harbor.effort_from(place) is not none) == (home.ground(place) is :sea)
      effort = harbor.effort_from(place) else continue
      expect place == harbor.place() or Compass.all.any(direction => {
        harbor.effort_from(place.plus(direction.step())) is some(next) and next < effort
      })
    }
  }
}
