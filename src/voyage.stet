// One ship's night: the sea moves it, the lookout reports, and the navigator steers.

import json { Json }
import random { Rng }
import ./chart { Chart }
import ./coast { home }
import ./harbors { Harbor }
import ./light { Light }
import ./navigator { Glimpse, is_tide_watch, landfall_doubt, Navigator, Reading, Temper }
import ./point { Compass, Point }
import ./sites { Site }
import ./weather { Fog, is_within_reach, pick, Weather }

const watches_till_dawn = 36
const pilot_reach = 1    // A pilot boards a ship that's this many moves from its harbor.
const landfall_row = 23  // where ships reckon that they are at dusk

// A ship carries the chart that was current when it left port, `days_at_sea` ago.
pub table Vessel | days_at_sea: Int {
  smack          | 0
  coaster        | 1
  barque         | 3
}

pub Vessel is Json

// A ship at dusk. It's really at `start`, and its navigator believes that it's at `reckoning`.
pub data Ship {
  name: Text,
  vessel: Vessel,
  temper: Temper,
  bound_for: Harbor,
  start: Point,
  reckoning: Point,
} where start.moves_to(reckoning) <= landfall_doubt

pub fn Ship.draw(name: Str, bound_for: Harbor, edit rng: Rng) -> Ship {
  reckoning = Point { x: bound_for.x + rng.between(-5, 5), y: landfall_row }
  error = Point { x: rng.between(-landfall_doubt, landfall_doubt), y: rng.between(-2, 2) }
  Ship {
    name,
    vessel: pick(edit rng, Vessel.all),
    temper: pick(edit rng, Temper.all),
    bound_for,
    start: reckoning.plus(error),
    reckoning,
  }
}

// `light` is the tower that was really seen, which the navigator is never told.
pub data Sighting { light: Site, glimpse: Glimpse, reading: Reading }

// The other light that this one was taken for, if it was mistaken.
pub fn Sighting.mistaken_for(self) -> Site? {
  claim every other: Site { (result == some(other)) == @was_taken_for_another(other) }

  site = try @reading.taken_for()
  if site == @light { none } else { site }
}

pub spec fn Sighting.was_taken_for_another(self, other: Site) -> Bool {
  other != @light and (@reading == :recognized(other) or @reading == :guessed(other))
}

// A line of the logbook. `reckoning` is after the sighting, and both places are before the move.
pub data Watch { position: Point, sighting: Sighting?, reckoning: Point, heading: Compass? }

pub fn Watch.has_mistake(self) -> Bool {
  @sighting is some(sighting) and sighting.mistaken_for() is not none
}

pub type Outcome = arrived | waited_offshore | ran_aground
pub Outcome is Json

pub data Voyage { ship: Ship, chart_edition: Int, log: List<Watch>, end: Point, outcome: Outcome }

pub fn Voyage.sightings(self) -> List<Sighting> {
  claim every watch in @log {
    if watch.sighting is some(seen) { result.has(seen) }
  }

  claim every seen in result {
    any watch in @log { watch.sighting == some(seen) }
  }

  @log.filter_map(watch => watch.sighting)
}

pub fn sail(ship: Ship, chart: Chart, lights: [Light], weather: Weather, edit rng: Rng) -> Voyage {
  claim result.ship == ship and result.keeps_the_rules(chart, lights, weather)

  var navigator = Navigator(chart, ship.bound_for, ship.temper, ship.reckoning)
  var position = ship.start, log = List<Watch>(), outcome = Outcome.waited_offshore
  for watch in 1..watches_till_dawn + 1 {
    invariant every earlier in log { is_fair(earlier, lights, weather.fog) }
    invariant log.any(earlier => earlier.has_mistake())
      or is_within(position, navigator.reckoning, navigator.doubt)
    invariant log.size == watch - 1
    invariant navigator == navigator_ashore(chart, ship, log)
    invariant is_steered_by(chart, ship, log)

    // The log so far accounts for where the ship really is.
    invariant follows_headings(ship.start, log, position, weather.tide)

    var sighting: Sighting? = none
    if weather.fog.look_out(lights, position, edit rng) is some((light, glimpse)) {
      sighting = Sighting { light, glimpse, reading: navigator.observe(glimpse) }
    }

    reckoning = navigator.reckoning
    heading = navigator.steer(watch)
    spec so_far = log
    log.push(Watch { position, sighting, reckoning, heading })

    // The new line leaves the earlier ones alone, so the replay only has one more watch to follow.
    // The prover needs these steps to carry each invariant over to the longer log.
    prove log[..log.size - 1] == so_far
    prove is_steered_by(chart, ship, log)
    prove follows_headings(ship.start, log[..log.size - 1], position, weather.tide)
    prove every earlier in log { is_fair(earlier, lights, weather.fog) }
    prove log.any(it => it.has_mistake())
      == (so_far.any(it => it.has_mistake()) or log[log.size - 1].has_mistake())

    position = position.plus((heading else continue).step())
    if is_tide_watch(watch) and home.ground(position) is :sea {
      position = position.plus(weather.tide.step())
    }

    if home.ground(position) is not :sea {
      outcome = :ran_aground
      break
    }

    if position.moves_to(ship.bound_for.place()) <= pilot_reach {
      outcome = :arrived
      break
    }
  }

  // A `break` skips the invariants, so these restate what the claim needs from them.
  prove follows_headings(ship.start, log, position, weather.tide)
  prove if outcome is :ran_aground { log.any(it => it.has_mistake()) }
  Voyage { ship, chart_edition: chart.edition, log, end: position, outcome }
}

// All that's claimed of a voyage that was sailed with this chart, past these lights.
pub spec fn Voyage.keeps_the_rules(self, chart: Chart, lights: [Light], weather: Weather) -> Bool {
  opaque
  (every watch in @log { is_fair(watch, lights, weather.fog) })
    and @chart_edition == chart.edition
    and is_steered_by(chart, @ship, @log)
    and follows_headings(@ship.start, @log, @end, weather.tide)
    and @has_true_outcome()
    and (@outcome is not :ran_aground or @log.any(watch => watch.has_mistake()))
}

// Whatever was seen in this watch was lit, in range, and not behind land, and the glimpse is
// what tonight's fog let through of it to where the ship really was.
spec fn is_fair(watch: Watch, lights: [Light], fog: Fog) -> Bool {
  opaque
  if watch.sighting is some(sighting) {
    is_within_reach(lights, sighting.light, watch.position)
      and sighting.glimpse.offset.x == watch.position.x - sighting.light.x
      and sighting.glimpse.offset.y == watch.position.y - sighting.light.y
      and fog.lets_through(sighting.glimpse, lights, sighting.light)
  } else {
    true
  }
}

spec fn is_within(a: Point, b: Point, moves: Int) -> Bool {
  -moves <= a.x - b.x <= moves and -moves <= a.y - b.y <= moves
}

// The spec's rule: in every watch, someone ashore who had the same chart, and was told only the
// glimpses so far, would come to the same reading, the same reckoning and the same heading.
spec fn is_steered_by(chart: Chart, ship: Ship, log: [Watch]) -> Bool {
  watch = log.last() else return true
  earlier = log[..log.size - 1]
  is_steered_by(chart, ship, earlier)
    and is_decided_by(navigator_ashore(chart, ship, earlier), log.size, watch)
}

spec fn is_decided_by(navigator: Navigator, number: Int, watch: Watch) -> Bool {
  opaque
  if watch.sighting is some(seen) and not navigator.should_read(seen.glimpse, seen.reading) {
    return false
  }

  informed = navigator.having_seen(watch.sighting?.glimpse)
  watch.reckoning == informed.reckoning and watch.heading == informed.having_steered(number).1
}

// This navigator isn't told where the ship started, or which towers it saw.
spec fn navigator_ashore(chart: Chart, ship: Ship, log: [Watch]) -> Navigator {
  Navigator(chart, ship.bound_for, ship.temper, ship.reckoning)
    .after_watches(log.map(watch => watch.sighting?.glimpse))
}

// Nothing moves the ship but the logged headings and, every second watch under way, the tide.
spec fn follows_headings(start: Point, log: [Watch], end: Point, tide: Compass) -> Bool {
  watch = log.last() else return end == start
  if not follows_headings(start, log[..log.size - 1], watch.position, tide) { return false }
  heading = watch.heading else return end == watch.position
  steered_to = watch.position.plus(heading.step())
  is_carried = log.size % 2 == 0 and home.ground(steered_to) is :sea
  end == if is_carried { steered_to.plus(tide.step()) } else { steered_to }
}

// The outcome agrees with where the ship ended, and one that waited did so until dawn.
spec fn Voyage.has_true_outcome(self) -> Bool {
  by_place = outcome_at(@end, @ship.bound_for)
  match @outcome {
    :arrived | :ran_aground => @outcome == by_place
    :waited_offshore => @log.size == 36 and (@outcome == by_place or @end == @ship.start)
  }
}

spec fn outcome_at(place: Point, harbor: Harbor) -> Outcome {
  if home.ground(place) is not :sea { return :ran_aground }
  if is_within(place, harbor.place(), 1) { :arrived } else { :waited_offshore }
}
