import ./light { Sectors }
import ./samples

fn charted(site: Site, text: Str, sectors: Sectors = Sectors {}) -> Light {
  Light { site, pattern: samples.pattern(text), range: 12, colored_range: 8, sectors }
}

// Reckons that the ship is at (33, 22), where both St Orrin and Cape Sorrow may lie due north.
fn off_st_orrin(temper: Temper, lights: [Light]) -> Navigator {
  chart = Chart { edition: 1, issued_on_day: 1, lights: copy lights }
  Navigator(chart, :orrinmouth, temper, Point { x: 33, y: 22 })
}

fn due_north(miles: Int, beats: Str, color: Color = :white) -> Glimpse {
  Glimpse { offset: Point { x: 0, y: miles }, color, beats: samples.beats(beats) }
}

const neighbors: List<Light> = [charted(:st_orrin, "*--"), charted(:cape_sorrow, "**--")]

test "a glimpse that fits one light fixes the position" {
  var navigator = off_st_orrin(each(Temper.all), neighbors)
  expect navigator.observe(due_north(7, "-**")) == :recognized(:cape_sorrow)
  expect navigator.reckoning == Point { x: 37, y: 20 } and navigator.doubt == 0
}

test "when two lights fit, a careful navigator waits and a bold one guesses" {
  var careful = off_st_orrin(:careful, neighbors), bold = off_st_orrin(:bold, neighbors)
  expect careful.observe(due_north(7, "*--*")) == :unsure([:st_orrin, :cape_sorrow])
  expect careful.reckoning == Point { x: 33, y: 22 } and careful.doubt == 5
  expect bold.observe(due_north(7, "*--*")) == :guessed(:st_orrin)
  expect bold.reckoning == Point { x: 30, y: 23 }
}

test "patterns that differ only in their starting point can't be told apart" {
  var navigator =
    off_st_orrin(:careful, [charted(:st_orrin, "**-*-"), charted(:cape_sorrow, "-*-**")])
  expect navigator.observe(due_north(7, "**-*-**-*-")) is :unsure(_)
}

test "a colored sector tells twins apart" {
  var navigator = off_st_orrin(:careful, [
    charted(:st_orrin, "*-"),
    charted(:cape_sorrow, "*-", Sectors { s: :red }),
  ])
  expect navigator.observe(due_north(7, "*-*-", :red)) == :recognized(:cape_sorrow)
}

test "a glimpse that fits nothing on the chart is ignored" {
  var navigator = off_st_orrin(:bold, neighbors + [charted(:far_ness, "***-")])
  glimpse = each(
    due_north(7, "*-*"),
    due_north(7, "*--", :green),
    due_north(13, "*--"),
    due_north(7, "***"),
  )
  expect navigator.observe(glimpse) == :not_on_chart
  expect navigator.reckoning == Point { x: 33, y: 22 } and navigator.doubt == 5
}

test "a light is believed if the reckoning would be ten moves out, but not eleven" {
  var navigator = off_st_orrin(:bold, [charted(:black_tooth, "*--")])
  glimpse = due_north(5, "*--*")
  expect navigator.observe(glimpse) == :not_on_chart
  expect navigator.observe(Glimpse { ..glimpse, offset: Point { x: -1, y: 5 } })
    == :recognized(:black_tooth)
}

test "a light that would put the ship on a reef is ruled out" {
  var navigator = off_st_orrin(:careful, neighbors)
  expect home.ground(Point { x: 37, y: 16 }) is :reef
  expect navigator.observe(due_north(3, "*--*")) == :recognized(:st_orrin)
}

test "a light that the chart puts behind a headland is ruled out" {
  lights = [charted(:kettle_ness, "*----"), charted(:cape_sorrow, "*--")]
  chart = Chart { edition: 1, issued_on_day: 1, lights }
  var navigator = Navigator(chart, :orrinmouth, each(:bold, :careful), Point { x: 25, y: 18 })

  // If this were Kettle Ness, the ship would be looking at it through Widow's Point.
  glimpse = Glimpse { ..due_north(7, "--*-"), offset: Point { x: -3, y: 7 } }
  expect navigator.observe(glimpse) == :recognized(:cape_sorrow)
}

test "a wrong guess is put right by a better glimpse" {
  var navigator = off_st_orrin(:bold, neighbors)
  expect navigator.observe(due_north(7, "*--*")) == :guessed(:st_orrin)
  expect navigator.observe(due_north(7, "**--")) == :recognized(:cape_sorrow)
}

test "a ship in doubt anchors offshore, and goes on once it has a fix" {
  var navigator = off_st_orrin(:careful, neighbors)
  for watch in 1..=30 { _ = navigator.steer(watch) }
  expect navigator.steer(31) is none and navigator.steer(32) is none and navigator.reckoning.y >= 22
  expect navigator.observe(due_north(7, "-*--*")) == :recognized(:st_orrin)
  expect navigator.steer(33) is not none
}
