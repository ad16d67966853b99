// Reads back what a map's SVG shows, and where. It imports none of the code that draws the map, and
// its sizes were measured in the DejaVu fonts.

// A rectangle, in pixels.
pub data Area { left: F64, top: F64, right: F64, bottom: F64 }

pub fn Area.holds(self, other: Area) -> Bool {
  @left <= other.left and other.right <= @right and @top <= other.top and other.bottom <= @bottom
}

pub fn Area.overlaps(self, other: Area) -> Bool {
  @left < other.right and other.left < @right and @top < other.bottom and other.top < @bottom
}

pub type Kind = tower | title | pattern | harbor_name | harbor_mark

// A pattern's `text` is in `*` and `-`.
pub data Mark { kind: Kind, text: Text, area: Area }

// The points that a ship's line runs through, each as its x and y.
pub type Track = List<(F64, F64)>

pub data Drawing {
  edges: Area,
  marks: List<Mark>,  // in the order that they're painted
  tracks: List<Track>,
  caption: Caption,
}

pub data Caption { text: Text, baseline: F64 }

// All the texts of this kind, whether or not they can be seen.
pub fn Drawing.texts(self, kind: Kind) -> List<Text> {
  @marks.filter(mark => mark.kind == kind).map(mark => mark.text)
}

// The texts of this kind that are inside the picture, with no other mark painted over them.
pub fn Drawing.whole(self, kind: Kind) -> List<Text> {
  var texts = List<Text>()
  for at, mark in @marks {
    is_covered = @marks[at + 1..].any(later => later.area.overlaps(mark.area))
    if mark.kind == kind and @edges.holds(mark.area) and not is_covered { texts.push(mark.text) }
  }

  texts
}

// The marks of this kind that have another either over or under them.
pub fn Drawing.crowded(self, kind: Kind) -> List<Mark> {
  @marks.filter(mark => {
    mark.kind == kind and @marks.any(other => other != mark and other.area.overlaps(mark.area))
  })
}

// Painting a harbor over a tower's labels would only hide those instead, so nothing may touch one.
pub fn expect_clear_harbors(drawing: Drawing) {
  expect drawing.crowded(:harbor_name) == [] and drawing.crowded(:harbor_mark) == []
  expect drawing.whole(:harbor_name) == ["Saltby", "Orrinmouth", "Sorrow Cove", "Tarn"]
  expect drawing.whole(:harbor_mark).size == 4
}

// An element's own attributes, and those of the elements around it.
data Attributes { values: Map<Text, Text> = Map() }

fn Attributes.numbers(self, name: Str) -> List<F64> {
  value = @values.get(name) else panic("there's no {name}")
  value.replace(",", " ").words().map(word => number(word))
}

fn number(text: Str) -> F64 { text.to_float() else panic("not a number") }

pub fn read_map(svg: Str) -> Drawing {
  var open: List<Attributes> = [Attributes {}], marks = List<Mark>(), tracks = List<Track>()
  var edges: Area? = none, caption: Caption? = none
  for piece in svg.split('<').list()[1..] {
    (tag, content) = piece.cut('>')
    if tag.starts_with("/") {
      _ = open.pop()
      continue
    }

    var element = copy open[open.size - 1]
    for pair in tag.split('"').list().chunks(2) {
      [name, value] = pair else continue
      element.values[(name.words().last() else panic("no name")).trim_suffix("=")] = value
    }

    if tag.starts_with("svg ") {
      [left, top, width, height] = element.numbers("viewBox") else panic("not a box")
      edges = Area { left, top, right: left + width, bottom: top + height }
    }

    if tag.starts_with("polyline ") {
      tracks.push(element.numbers("points").chunks(2).map(point => (point[0], point[1])))
    }

    if tag.contains(`font-size="18"`) {
      caption = Caption { text: content else "", baseline: element.numbers("y")[0] }
    }

    is_blank = tag.starts_with("text ") and content == ""
    if kind_of(tag) is some(kind) and not is_blank {
      marks.push(read_mark(kind, element, content else ""))
    }

    if not tag.ends_with("/") { open.push(element) }
  }

  Drawing {
    edges: edges else panic("not an SVG"),
    marks,
    tracks,
    caption: caption else panic("there's no caption"),
  }
}

fn kind_of(tag: Str) -> Kind? {
  if tag.contains("l3 -17h6l3 17z") { return :tower }
  if tag.contains(`font-family="sans-serif"`) { return :pattern }
  if tag.contains(`font-size="13" fill="#e8e2cf"`) { return :title }
  if tag.contains(`font-style="italic"`) { return :harbor_name }
  if tag.contains(`stroke="#9fd3ff"`) { return :harbor_mark }
  none
}

// Widths are in parts of the font's size.
const width_of_beat = 0.873
const width_in_harbor_name = 0.6  // a little over the average letter in any of the four

// Every letter counts as a W, apart from one that's much wider.
fn width_of(letter: Char) -> F64 {
  if letter == '‱' { 1.735 } else { 1.028 }
}

fn read_mark(kind: Kind, element: Attributes, content: Str) -> Mark {
  if kind is :pattern { expect content.chars.all(beat => beat is '●' | '○') }
  text = content.replace("●", "*").replace("○", "-").replace("&#39;", "'")
  ink = match kind {
    :tower => tower_area(element)
    :title => text_area(element, text.char_list().sum(letter => width_of(letter)))
    :pattern => text_area(element, F64(text.char_count()) * width_of_beat)
    :harbor_name => text_area(element, F64(text.char_count()) * width_in_harbor_name)
    :harbor_mark => circle_area(element)
  }

  // Half of an outline lies outside its shape.
  rim = number(element.values.get("stroke-width") else "0") / 2.0
  area = Area {
    left: ink.left - rim,
    top: ink.top - rim,
    right: ink.right + rim,
    bottom: ink.bottom + rim,
  }

  Mark { kind, text, area }
}

// A tower's path begins at its lower left corner.
fn tower_area(element: Attributes) -> Area {
  path = element.values.get("d") else panic("there's no path")
  [left, bottom] = path[1..].cut('l').0.words().map(word => number(word)) else panic("not a corner")
  Area { left, top: bottom - 17.0, right: left + 12.0, bottom }
}

fn circle_area(element: Attributes) -> Area {
  (x, y, radius) = (element.numbers("cx")[0], element.numbers("cy")[0], element.numbers("r")[0])
  Area { left: x - radius, top: y - radius, right: x + radius, bottom: y + radius }
}

fn text_area(element: Attributes, ems: F64) -> Area {
  (x, y) = (element.numbers("x")[0], element.numbers("y")[0])
  size = element.numbers("font-size")[0]
  left = match element.values.get("text-anchor") else "start" {
    "middle" => x - ems * size / 2.0
    "end" => x - ems * size
    else => x
  }

  Area { left, top: y - 0.93 * size, right: left + ems * size, bottom: y + 0.24 * size }
}
