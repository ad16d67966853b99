import ./sites { Site }

fn at(x: Int, y: Int) -> Point { Point { x, y } }

const cove = Coast.parse("""
  #.#..
  .....
  *#...
  .....
  """)

test "a headland hides a light, and a reef doesn't" {
  expect cove.is_in_view(at(0, 0), at(0, 3))
  expect cove.is_in_view(at(0, 0), at(1, 0))
  expect not cove.is_in_view(at(0, 0), at(3, 0))
  expect not cove.is_in_view(at(0, 0), at(2, 3))
}

test "a line that grazes a corner of land is blocked" {
  expect not cove.is_in_view(at(0, 0), at(3, 3))
  expect not cove.is_in_view(at(0, 0), at(3, 1))
  expect cove.is_in_view(at(0, 0), at(2, 1))
}

test "sea room counts reefs and diagonals" {
  expect cove.has_sea_room(at(3, 2), 1)
  expect not cove.has_sea_room(at(3, 2), 2)
  expect not cove.has_sea_room(at(0, 2), 0)
}

// A plain version, which walks along the line in steps that land on every edge that it crosses.
fn walks_over_land(from: Point, to: Point) -> Bool {
  line = to.minus(from)
  whole = 2 * max(line.x.abs(), 1) * max(line.y.abs(), 1)
  for part in 0..=whole {
    (x, y) = (2 * (from.x * whole + part * line.x), 2 * (from.y * whole + part * line.y))
    for column in (x - whole).ceil_div(2 * whole)..=(x + whole).floor_div(2 * whole) {
      for row in (y - whole).ceil_div(2 * whole)..=(y + whole).floor_div(2 * whole) {
        if at(column, row) != from and home.ground(at(column, row)) is :land { return true }
      }
    }
  }

  false
}

test "every tower stands on land, and is in view just where a walk to it meets no other" {
  for site in Site.all {
    expect home.ground(site.place()) is :land
    for y in site.y - 16..=site.y + 16 {
      for x in site.x - 16..=site.x + 16 {
        expect home.is_in_view(site.place(), at(x, y))
          == not walks_over_land(site.place(), at(x, y))
      }
    }
  }
}
