// A ship's navigator, who has a chart, a reckoning of where the ship is, and the lookout's word.
//
// Nothing here is told where the ship really is, which tower a glimpse came from, or what the
// towers show tonight. Keep it so: that's why a ship steers only by what it saw and by its chart.

import json { Json }
import ./chart { Chart }
import ./coast { home }
import ./harbors { Harbor }
import ./light { can_reach, Color, Light }
import ./pattern { Beats }
import ./point { Compass, Point }
import ./sites { Site }

// Dead reckoning may be this many moves out when the ship comes in from the ocean.
pub const landfall_doubt = 5

// Every second watch, the tide may carry a ship that's under way one move off its course.
pub fn is_tide_watch(watch: Int) -> Bool { watch % 2 == 0 }

// A navigator trusts a light more than the reckoning, and will believe that it's this far out. So
// two lights can be confused if they're this far apart, plus however far out it already is.
const search_moves = 10

// What the lookout catches through a gap in the fog. `offset` is the step from the light to the
// ship.
pub data Glimpse { offset: Point, color: Color, beats: Beats }

// When several lights fit a glimpse, a careful navigator waits for another and a bold one guesses.
pub type Temper = careful | bold
pub Temper is Json

pub type Reading =
  | recognized(Site)    // Just one charted light fits.
  | guessed(Site)       // Several fit, and this one agrees best with the reckoning.
  | unsure(List<Site>)  // Several fit.
  | not_on_chart        // None fits, so the reckoning and its doubt stay as they were.

// The light that the navigator took the ship's position from.
pub fn Reading.taken_for(self) -> Site? {
  match self {
    :recognized(site) | :guessed(site) => site
    :unsure(_) | :not_on_chart => none
  }
}

pub type Navigator {
  pub readonly chart: Chart,
  pub readonly bound_for: Harbor,
  pub readonly temper: Temper,
  pub readonly reckoning: Point,
  pub readonly doubt: Int,  // how many moves the ship may be from the reckoning
}

pub fn Navigator.new(
  take chart: Chart,
  bound_for: Harbor,
  temper: Temper,
  reckoning: Point,
) -> Navigator {
  Navigator { chart, bound_for, temper, reckoning, doubt: landfall_doubt }
}

// Where the ship is, if the glimpse was of this light.
fn Glimpse.position_if(self, site: Site) -> Point { site.place().plus(@offset) }

fn Glimpse.fits(self, charted: Light) -> Bool {
  claim result == @could_be_of(charted)

  position = @position_if(charted.site)
  charted.seen_from(home, position, 100) == some(@color)
    and charted.pattern.could_show(@beats)
    and home.ground(position) is :sea
}

// By the chart, this light would show that color and those beats to a ship on open water, with no
// land in the way.
spec fn Glimpse.could_be_of(self, charted: Light) -> Bool {
  charted.sends(@color, @offset, 100)
    and charted.pattern.flashes(@beats)
    and home.ground(@position_if(charted.site)) is :sea
    and home.has_clear_line(charted.site.place(), @position_if(charted.site))
}

// How far out the reckoning is, if the glimpse was of this light.
fn Navigator.error_if(self, glimpse: Glimpse, site: Site) -> Int {
  glimpse.position_if(site).moves_to(@reckoning)
}

// The glimpse could be of this light, seen from within ten moves of the reckoning.
spec fn Navigator.could_be_seeing(self, charted: Light, glimpse: Glimpse) -> Bool {
  (x, y) = (charted.site.x + glimpse.offset.x, charted.site.y + glimpse.offset.y)
  glimpse.could_be_of(charted) and -10 <= x - @reckoning.x <= 10 and -10 <= y - @reckoning.y <= 10
}

// Every charted light that could be the one is considered, and no other.
pub spec fn Navigator.should_read(self, glimpse: Glimpse, reading: Reading) -> Bool {
  fitting =
    @chart.lights.filter(charted => @could_be_seeing(charted, glimpse)).map(charted => charted.site)
  match reading {
    :not_on_chart => fitting.is_empty()
    :recognized(site) => fitting == [site]
    :unsure(sites) => fitting.size > 1 and @temper is :careful and sites == fitting
    :guessed(site) => fitting.size > 1
      and @temper is :bold
      and fitting.has(site)
      and every other in fitting { @error_if(glimpse, site) <= @error_if(glimpse, other) }
  }
}

fn Navigator.candidates(self, glimpse: Glimpse) -> List<Light> {
  claim result == @chart.lights.filter(charted => @could_be_seeing(charted, glimpse))

  @chart.lights.filter(
    charted => glimpse.fits(charted) and @error_if(glimpse, charted.site) <= search_moves
  )
}

fn Navigator.interpret(self, glimpse: Glimpse) -> Reading {
  claim @should_read(glimpse, result)

  possible = @candidates(glimpse).map(charted => charted.site)
  likeliest = possible.min_by(site => @error_if(glimpse, site)) else return :not_on_chart
  if possible.size == 1 { return :recognized(likeliest) }
  match @temper {
    :careful => :unsure(possible)
    :bold => :guessed(likeliest)
  }
}

// Matches a glimpse against the chart, and corrects the reckoning by it.
pub fn Navigator.observe(edit self, glimpse: Glimpse) -> Reading uses nothing {
  claim @chart == old @chart
  claim (old self).should_read(glimpse, result)
  claim match result.taken_for() {
    some(site) => @doubt == 0
      and @reckoning == glimpse.position_if(site)
      and any charted in @chart.lights { charted.site == site and glimpse.could_be_of(charted) }
    none => @doubt == old @doubt and @reckoning == old @reckoning
  }

  // A navigator never believes that a light was seen through a headland, or beyond its range.
  claim if result.taken_for() is some(site) {
    any charted in @chart.lights {
      charted.site == site and can_reach(home, charted, @reckoning)
    }
  }

  reading = @interpret(glimpse)
  if reading.taken_for() is some(site) {
    @reckoning = glimpse.position_if(site)
    @doubt = 0
  }

  reading
}

// Returns this watch's heading, or none to lie at anchor. The ship only moves if it would be clear
// of the rocks wherever within the doubt it really is.
pub fn Navigator.steer(edit self, watch: Int) -> Compass? uses nothing {
  claim @chart == old @chart

  doubt = @doubt + if is_tide_watch(watch) { 1 } else { 0 }
  heading = try @best_heading(doubt)
  @reckoning = @reckoning.plus(heading.step())
  @doubt = doubt
  heading
}

fn Navigator.best_heading(self, doubt: Int) -> Compass? {
  claim if result is some(heading) { home.has_sea_room(@reckoning.plus(heading.step()), doubt) }

  // Off the edge of the map, any heading that leads back onto it will do.
  var least_effort = @bound_for.effort_from(@reckoning) else Int.max_value(), best: Compass? = none
  for heading in Compass.all {
    next = @reckoning.plus(heading.step())
    effort = @bound_for.effort_from(next) else continue
    if effort < least_effort and home.has_sea_room(next, doubt) {
      least_effort = effort
      best = heading
    }
  }

  best
}

// These two are `observe` and `steer` for claims, which can't make a call that edits.
pub fn Navigator.having_seen(self, glimpse: Glimpse?) -> Navigator uses nothing {
  var next = copy self
  if glimpse is some(seen) { _ = next.observe(seen) }
  next
}

pub fn Navigator.having_steered(self, watch: Int) -> (Navigator, Compass?) uses nothing {
  var next = copy self
  heading = next.steer(watch)
  (next, heading)
}

// Replays a night ashore, from nothing but the lookout's word in each watch.
pub spec fn Navigator.after_watches(self, glimpses: [Glimpse?]) -> Navigator {
  latest = glimpses.last() else return self
  @after_watches(glimpses[..glimpses.size - 1]).having_seen(latest).having_steered(glimpses.size).0
}
