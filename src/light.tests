import ./coast { home }
import ./samples

fn lit(site: Site) -> Light {
  pattern = samples.pattern("*-")
  Light { site, pattern, range: 10, colored_range: 5, sectors: Sectors { sw: :red, e: :dark } }
}

fn seen(site: Site, east: Int, south: Int, visibility: Percent = 100) -> Color? {
  lit(site).seen_from(home, site.place().plus(Point { x: east, y: south }), visibility)
}

test "a light is seen up to its range, and no further" {
  expect seen(:st_orrin, 0, 10) == :white and seen(:st_orrin, 6, 8) == :white
  expect seen(:st_orrin, 1, 10) is none and seen(:st_orrin, 7, 8) is none
}

test "fog and colored glass each shorten the range" {
  expect seen(:st_orrin, 0, 6, 60) == :white and seen(:st_orrin, 0, 7, 60) is none
  expect seen(:st_orrin, -3, 4) == :red and seen(:st_orrin, -4, 4) is none
  expect seen(:st_orrin, -2, 2, 60) == :red and seen(:st_orrin, -3, 2, 60) is none
}

test "a screened sector shows nothing" { expect seen(:st_orrin, 2, 0) is none }

test "Kettle Ness is hidden from the bay behind Widow's Point" {
  expect seen(:kettle_ness, 4, 4) == :white
  expect home.ground(Point { x: 17, y: 8 }) is :sea and seen(:kettle_ness, -6, 0) is none
}

test "each sector has its own color" {
  for painted in Compass.all {
    sectors = json.decode<Sectors>(json.object().put(painted.name, "green").finish())
    expect Compass.all.filter(direction => sectors.toward(direction) is :green) == [painted]
  }
}

test "The Needle lights Sorrow Cove" { expect seen(:the_needle, -2, 1) == :red }
