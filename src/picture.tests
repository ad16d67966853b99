import ./light { Sectors }
import ./map_reader { Drawing, expect_clear_harbors, read_map }
import ./samples
import ./voyage { Watch }

// A ship that was at `midway` during the night, and at `end` by dawn.
fn voyage_by(midway: Point, end: Point) -> Voyage {
  start = Point { x: 30, y: 23 }
  ship = samples.tern(:tarn, start)
  log = [start, midway].map(at => Watch {
    position: at,
    sighting: none,
    reckoning: start,
    heading: :s,
  })

  Voyage { ship, chart_edition: 1, log, end, outcome: :waited_offshore }
}

// Whether each track is wholly inside the picture, and above its caption.
fn shows_all_of(voyages: [Voyage]) -> Bool {
  Drawing { edges, tracks, caption, .. } = read_map(draw("Night 1", [], voyages, Titles {}).xml())
  caption_top = caption.baseline - 18.0
  caption.baseline < edges.bottom and tracks.size == voyages.size and tracks.all(points => {
    points.all(((x, y)) => edges.left < x < edges.right and edges.top < y < caption_top)
  })
}

test "a ship that was led far out to sea is still in the picture" {
  expect shows_all_of([voyage_by(Point { x: 35, y: 26 }, Point { x: 35, y: 29 })])
  expect shows_all_of([voyage_by(Point { x: 35, y: 26 }, Point { x: 38, y: 42 })])
}

// A night's headings and tides can't carry a ship further than this from the map's corner.
type Mile = Int where -60 <= it <= 120

test "wherever ships go, their whole tracks are in the picture" (trips: List<[Mile; 4]>) {
  expect shows_all_of(trips.map(trip => {
    voyage_by(Point { x: trip[0], y: trip[1] }, Point { x: trip[2], y: trip[3] })
  }))
}

type LetterCount = Int where 1 <= it <= 24
type BeatCount = Int where 2 <= it <= 12

// How long one tower's title and pattern are.
data Lengths { letters: LetterCount, beats: BeatCount }

fn Lengths.pattern(self) -> Text { "*{"-".repeat(@beats - 1)}" }

// A map with every tower lit, and titled with a run of this letter.
fn map_with(towers: [Lengths], letter: Str, voyages: [Voyage] = []) -> Drawing {
  var titles = Titles {}, lights = List<Light>()
  for at, site in Site.all {
    titles.chosen[site] = samples.title(letter.repeat(towers[at].letters))
    flashes = samples.pattern(towers[at].pattern())
    lights.push(Light { site, pattern: flashes, range: 3, colored_range: 3, sectors: Sectors {} })
  }

  read_map(draw("Night 1", lights, voyages, titles).xml())
}

test "every tower's title fits on the map, even if its letters are as wide as they're tall" {
  title = samples.title("灯".repeat(each(1..=24)))
  titles = Titles { chosen: Map.of(Site.all, site => (site, title)) }
  shown = read_map(draw("Day 1", [], [], titles).xml()).marks.filter(mark => mark.kind is :title)
  expect shown.size == 12
  for mark in shown { expect 0.0 <= mark.area.left and mark.area.right <= 1200.0 }
}

test "every light's whole pattern is in the clear, for each length of title and pattern" {
  towers = List.filled(12, Lengths { letters: each(1..=24), beats: each(2..=12) })
  drawing = map_with(towers, "W")
  expect drawing.whole(:pattern) == towers.map(tower => tower.pattern())
  expect drawing.crowded(:pattern) == []
}

test "a title that's wide enough to reach a neighbor's pattern doesn't cover it" {
  towers = List.filled(12, Lengths { letters: 24, beats: 12 })
  drawing = map_with(towers, "‱")
  expect drawing.crowded(:pattern) != []
  expect drawing.whole(:pattern) == towers.map(tower => tower.pattern())
}

test "any map shows each light's whole pattern, just under its own tower" (
  towers: [Lengths; 12],
  is_wide: Bool,
  x: Mile,
  y: Mile,
) {
  stray = voyage_by(Point { x, y }, Point { x, y })
  drawing = map_with(towers, if is_wide { "‱" } else { "W" }, [stray])
  expect drawing.whole(:pattern) == towers.map(tower => tower.pattern())

  patterns = drawing.marks.filter(mark => mark.kind is :pattern)
  for at, tower in drawing.marks.filter(mark => mark.kind is :tower) {
    beats = patterns[at].area
    expect beats.left <= tower.area.left and tower.area.right <= beats.right
    expect 0.0 <= beats.top - tower.area.bottom <= 5.0
  }
}

test "nothing touches a harbor's name or mark, for each length of title and pattern" {
  towers = List.filled(12, Lengths { letters: each(1..=24), beats: each(2..=12) })
  expect_clear_harbors(map_with(towers, "W"))
}

test "nothing touches a harbor's name or mark on any map" (
  towers: [Lengths; 12],
  x: Mile,
  y: Mile,
) {
  expect_clear_harbors(map_with(towers, "W", [voyage_by(Point { x, y }, Point { x, y })]))
}
