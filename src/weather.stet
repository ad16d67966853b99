// A night's weather, and what a lookout can catch through it.

import json { Json }
import random { Rng }
import ./coast { home }
import ./light { can_reach, Light, Percent }
import ./navigator { Glimpse }
import ./point { Compass, Point }
import ./sites { Site }

// In each watch the fog parts with `gap_chance`, for as long as `beats`.
pub table Fog | visibility: Percent | gap_chance: Percent | beats: Size {
  haze        | 100                 | 90                  | 8
  mist        | 90                  | 80                  | 6
  fog         | 80                  | 70                  | 5
  thick_fog   | 70                  | 60                  | 4
}

pub data Weather is Json { fog: Fog, tide: Compass }

pub fn Weather.draw(edit rng: Rng) -> Weather {
  Weather { fog: pick(edit rng, Fog.all), tide: pick(edit rng, Compass.all) }
}

pub fn pick<T: Copy>(edit rng: Rng, choices: [T]) -> T { choices[rng.below(choices.size)] }

// Returns a glimpse of one of the lights that reach the ship, with the tower that it came from.
pub fn Fog.look_out(self, lights: [Light], ship: Point, edit rng: Rng) -> (Site, Glimpse)? {
  claim if result is some((site, glimpse)) {
    is_within_reach(lights, site, ship)
      and glimpse.offset.x == ship.x - site.x
      and glimpse.offset.y == ship.y - site.y
  }

  claim if result is some((site, glimpse)) { @lets_through(glimpse, lights, site) }

  if rng.below(100) >= @gap_chance { return none }
  in_sight = lights.filter(light => light.seen_from(home, ship, @visibility) is not none)
  light = try rng.choice(in_sight)
  color = light.seen_from(home, ship, @visibility) else panic("it was in sight just now")
  beats = light.pattern.fragment(rng.below(light.pattern.period()), @beats)
  if not beats.has(true) { return none }  // The fog closed again before it flashed.
  (light.site, Glimpse { offset: ship.minus(light.site.place()), color, beats })
}

pub spec fn is_within_reach(lights: [Light], site: Site, ship: Point) -> Bool {
  any light in lights { light.site == site and can_reach(home, light, ship) }
}

// Whether a glimpse is a true piece of the light at `site`, as this fog lets it be seen: in its
// sector's color, within that color's range in this fog, and for just this fog's number of beats.
pub spec fn Fog.lets_through(self, glimpse: Glimpse, lights: [Light], site: Site) -> Bool {
  glimpse.beats.size == @beats and glimpse.beats.has(true) and any light in lights {
    light.site == site
      and light.sends(glimpse.color, glimpse.offset, @visibility)
      and light.pattern.flashes(glimpse.beats)
  }
}
