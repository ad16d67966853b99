import ./light { Sectors }
import ./pattern { write_beats }
import ./samples

// What 1,000 lookouts catch of St Orrin from one place. It reaches ten miles, or five in color.
fn glimpses(fog: Fog, east: Int, south: Int, flashes: Str = "**-") -> List<Glimpse> {
  light = Light {
    site: :st_orrin,
    pattern: samples.pattern(flashes),
    range: 10,
    colored_range: 5,
    sectors: Sectors { e: :red, w: :dark },
  }

  ship = light.site.place().plus(Point { x: east, y: south })
  var rng = random.new(1), caught = List<Glimpse>()
  for _ in 0..1_000 {
    if fog.look_out([light], ship, edit rng) is some((_, glimpse)) { caught.push(glimpse) }
  }

  caught
}

// The claims read their numbers from the Fog table, so here they're written out.
test "each fog has its own ranges, its own number of beats and its own chance of a gap" {
  (fog, white_miles, red_miles, beats, percent) = each(
    (Fog.haze, 10, 5, 8, 90),
    (Fog.mist, 9, 4, 6, 80),
    (Fog.fog, 8, 4, 5, 70),
    (Fog.thick_fog, 7, 3, 4, 60),
  )
  (white, red) = (glimpses(fog, 0, white_miles), glimpses(fog, red_miles, 0))
  expect (white.size - 10 * percent).abs() < 40 and red.size == white.size
  expect white.all(glimpse => glimpse.color is :white and glimpse.beats.size == beats)
  expect red.all(glimpse => glimpse.color is :red and glimpse.beats.size == beats)

  expect glimpses(fog, 0, white_miles + 1).is_empty()
  expect glimpses(fog, red_miles + 1, 0).is_empty()
  expect glimpses(fog, -1, 0).is_empty()
}

test "a glimpse may begin at any beat, but always has a flash" {
  caught = glimpses(:thick_fog, 0, 3, "**----").map(glimpse => write_beats(glimpse.beats))
  expect Set.of(caught).keys().sorted() == ["**--", "*---", "-**-", "--**", "---*"]
}
