// Draws the coast as SVG, with the water that each light reaches and the tracks of ships.

import markup
import ./coast { Ground, home }
import ./harbors { Harbor }
import ./light { Color, Light }
import ./point { Point }
import ./report
import ./sites { Site }
import ./title { Titles }
import ./voyage { Outcome, Voyage }

const scale = 20  // pixels in a mile
const caption_height = 44
const title_size = 13
const lit_color = "#ffe27a"

// The patterns are painted after all of the titles, so that no title can cover one.
pub fn draw(caption: Str, lights: [Light], voyages: [Voyage], titles: Titles) -> Html {
  frame = frame_around(voyages)
  (left, top) = (frame.west * scale, frame.north * scale)
  (width, height) = ((frame.east + 1) * scale - left, (frame.south + 1) * scale - top)
  """
    <svg xmlns="http://www.w3.org/2000/svg" viewBox="{left} {top} {width} {height + caption_height}" font-family="Georgia, serif">
    <rect x="{left}" y="{top}" width="{width}" height="{height + caption_height}" fill="#081c3d"/>
    {lights.flat_map(light => beams(light, frame))}
    <path d="{squares_of(:land)}" fill="#4c6b3c" stroke="#4c6b3c" stroke-width="3" stroke-linejoin="round"/>
    {reefs()}
    {voyages.map(voyage => track(voyage, titles))}
    {Harbor.all.map(harbor => harbor_mark(harbor))}
    {Site.all.map(site => tower_mark(site, titles.of(site), lights))}
    {lights.map(light => pattern_label(light))}
    <text x="{left + 16}" y="{top + height + 28}" font-size="18" fill="#e8e2cf">{caption}</text>
    </svg>
    """
}

fn pixel(miles: Int) -> Int { miles * scale + scale / 2 }

// A rectangle of squares, given by its outermost columns and rows.
data Frame { west: Int, north: Int, east: Int, south: Int }

const whole_map = Frame { west: 0, north: 0, east: home.width() - 1, south: home.height() - 1 }

// The map, and as much of the open sea beyond it as these ships strayed into.
fn frame_around(voyages: [Voyage]) -> Frame {
  var frame = whole_map
  for at in voyages.flat_map(voyage => places(voyage)) {
    frame = Frame {
      west: min(frame.west, at.x),
      north: min(frame.north, at.y),
      east: max(frame.east, at.x),
      south: max(frame.south, at.y),
    }
  }

  frame
}

fn Frame.squares_where(self, is_wanted: fn(Point) -> Bool) -> List<Point> {
  var found = List<Point>()
  for y in @north..=@south {
    for x in @west..=@east {
      if is_wanted(Point { x, y }) { found.push(Point { x, y }) }
    }
  }

  found
}

fn outline(squares: [Point]) -> Text {
  squares.map(at => "M{at.x * scale} {at.y * scale}h{scale}v{scale}h-{scale}z").join("")
}

fn squares_of(ground: Ground) -> Text {
  outline(whole_map.squares_where(at => home.ground(at) == ground))
}

fn reefs() -> List<Html> {
  var marks = List<Html>()
  for at in whole_map.squares_where(at => home.ground(at) is :reef) {
    marks.push("""
      <path d="M{pixel(at.x) - 8} {pixel(at.y) + 6}l5 -12l4 7l3 -5l4 10z" fill="#8b8f94"/>
      """)
  }

  marks
}

// The water that the light reaches in clear air, by the same test that ships see it by.
fn beams(light: Light, frame: Frame) -> List<Html> {
  var shapes = List<Html>()
  for (color, fill, opacity) in [
    (Color.white, "#ffe9a8", "0.1"),
    (Color.red, "#ff4d4d", "0.3"),
    (Color.green, "#3ddc84", "0.25"),
  ] {
    lit = frame.squares_where(at => light.seen_from(home, at, 100) == some(color))
    if lit.is_empty() { continue }
    shapes.push("""
      <path d="{outline(lit)}" fill="{fill}" opacity="{opacity}"/>
      """)
  }

  shapes
}

fn tower_mark(site: Site, title: Str, lights: [Light]) -> Html {
  fill = if lights.any(light => light.site == site) { lit_color } else { "#777d80" }
  (x, y) = (pixel(site.x), pixel(site.y))
  """
    <g text-anchor="{title_anchor(title, x)}" stroke="#081c3d" stroke-width="3" paint-order="stroke" stroke-linejoin="round">
    <path d="M{x - 6} {y + 8}l3 -17h6l3 17z" fill="{fill}"/>
    {title_label(title, x, y - 14)}
    </g>
    """
}

// A title is centered on its tower, unless wide letters would then run off the map.
fn title_anchor(title: Str, x: Int) -> Text {
  half_width = (title.char_count() * title_size).ceil_div(2)
  if x < half_width { return "start" }
  if x + half_width > home.width() * scale { "end" } else { "middle" }
}

fn title_label(title: Str, x: Int, y: Int) -> Html {
  // Without `xml:space`, SVG shows a run of spaces as one.
  if title.contains("  ") {
    return """
      <text x="{x}" y="{y}" font-size="{title_size}" fill="#e8e2cf" xml:space="preserve">{title}</text>
      """
  }

  """
    <text x="{x}" y="{y}" font-size="{title_size}" fill="#e8e2cf">{title}</text>
    """
}

fn pattern_label(light: Light) -> Html {
  flashes = "{light.pattern}".replace("*", "●").replace("-", "○")
  (anchor, shift) = pattern_anchor(light.site)
  (x, y) = (pixel(light.site.x) + shift, pixel(light.site.y) + 22)
  """
    <g text-anchor="{anchor}" stroke="#081c3d" stroke-width="3" paint-order="stroke" stroke-linejoin="round">
    <text x="{x}" y="{y}" font-size="11" font-family="sans-serif" fill="{lit_color}">{flashes}</text>
    </g>
    """
}

// Which part of a pattern is fixed, and how many pixels east of its tower. It's centered wherever
// twelve beats have room.
table pattern_anchor(site: Site) -> (Str, Int) {
  :firth_head or :the_needle => ("start", -10)  // A harbor is just to the west.
  :far_ness                  => ("end", 10)     // The map's edge is just to the east.
  else                       => ("middle", 0)
}

fn harbor_mark(harbor: Harbor) -> Html {
  (x, y) = (pixel(harbor.x), pixel(harbor.y))

  // The Needle stands where Sorrow Cove's name would end, if it were centered.
  name_x = if harbor is :sorrow_cove { x - scale } else { x }
  """
    <circle cx="{x}" cy="{y}" r="7" fill="none" stroke="#9fd3ff" stroke-width="2"/>
    <text x="{name_x}" y="{y - 12}" text-anchor="middle" font-size="13" font-style="italic" fill="#9fd3ff">{harbor.title}</text>
    """
}

table track_color(outcome: Outcome) -> Str {
  :arrived         => "#7fe0ff"
  :waited_offshore => "#ffb347"
  :ran_aground     => "#ff5c7a"
}

fn places(voyage: Voyage) -> List<Point> { voyage.log.map(watch => watch.position) + [voyage.end] }

fn track(voyage: Voyage, titles: Titles) -> Html {
  points = places(voyage).map(at => "{pixel(at.x)},{pixel(at.y)}").join(" ")
  color = track_color(voyage.outcome)
  """
    <g><title>{report.story(voyage, titles)}</title>
    <polyline points="{points}" fill="none" stroke="{color}" stroke-width="2" stroke-linejoin="round" opacity="0.75"/>
    <circle cx="{pixel(voyage.end.x)}" cy="{pixel(voyage.end.y)}" r="5" fill="{color}"/>
    </g>
    """
}
