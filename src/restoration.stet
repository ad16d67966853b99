// The work of restoring a tower: what each job costs, and what light comes of it.

import ./hours { Hours, spend }
import ./light { Light, Sectors }
import ./pattern { Pattern }
import ./sites { Site }
import ./upkeep { Condition, Soot }

pub const max_level = 5
const pattern_hours = 1
const sectors_hours = 2
const least_reach = 6  // in miles, however much soot there is

pub type Level = Int where 0 <= it <= max_level

// What has been built. A ruin has the defaults.
pub data Works {
  storeys: Level = 0,
  lamps: Level = 0,
  pattern: Pattern? = none,
  sectors: Sectors = Sectors {},
}

pub type Job = add_storey | add_lamp | set_pattern(Pattern) | set_sectors(Sectors)

// The tower has no room for another storey or lamp.
pub data AtTheLimit {}

// The hours that one more storey or lamp takes, or none if there's no room for it.
pub fn hours_to_raise(level: Level) -> Int? {
  if level < max_level { level + 2 } else { none }
}

// Setting what's already set takes no time.
fn Works.hours_for(self, job: Job) -> Int? {
  match job {
    :add_storey => hours_to_raise(@storeys)
    :add_lamp => hours_to_raise(@lamps)
    :set_pattern(pattern) => if @pattern == some(pattern) { 0 } else { pattern_hours }
    :set_sectors(sectors) => if @sectors == sectors { 0 } else { sectors_hours }
  }
}

pub fn Works.carry_out(edit self, job: Job, edit hours_left: Hours) {
  claim if fails { self == old self and hours_left == old hours_left }
  claim hours_left == old hours_left - hours_between(old self, self)

  // A job does just what was asked, and is only refused for lack of room or of hours.
  claim if succeeds { (old self).with_job_done(job) == some(self) }
  claim succeeds
    == ((old self).with_job_done(job) is some(done)
      and hours_between(old self, done) <= old hours_left)

  needed = @hours_for(job) else fail AtTheLimit {}
  spend(edit hours_left, needed)
  match job {
    :add_storey => @storeys += 1
    :add_lamp => @lamps += 1
    :set_pattern(pattern) => @pattern = pattern
    :set_sectors(sectors) => @sectors = sectors
  }
}

spec fn Works.with_job_done(self, job: Job) -> Works? {
  match job {
    :add_storey => if @storeys < 5 { Works { ..self, storeys: @storeys + 1 } } else { none }
    :add_lamp => if @lamps < 5 { Works { ..self, lamps: @lamps + 1 } } else { none }
    :set_pattern(pattern) => Works { ..self, pattern }
    :set_sectors(sectors) => Works { ..self, sectors }
  }
}

// The work that it takes to turn one tower into another. The store's rules judge each change by
// this, so it looks at what was built, and not at which job was asked for. Its prices are
// written out on purpose: if it shared them with `hours_for`, one slip would change both.
pub fn hours_between(before: Works, after: Works) -> Int {
  hours_to_build(after.storeys)
    - hours_to_build(before.storeys)
    + hours_to_build(after.lamps)
    - hours_to_build(before.lamps)
    + (if after.pattern == before.pattern { 0 } else { 1 })
    + (if after.sectors == before.sectors { 0 } else { 2 })
}

table hours_to_build(level: Level) -> Int {
  0    => 0
  1    => 2
  2    => 5
  3    => 9
  4    => 14
  else => 20
}

// How far the tower can be seen before the curve of the sea hides it.
pub fn Works.horizon(self, site: Site) -> Int { 3 + site.cliff + 2 * @storeys }

// How far the lamps shine in a white sector.
pub fn Works.lamp_reach(self, soot: Soot) -> Int {
  if @lamps == 0 { 0 } else { max(3 + 3 * @lamps - soot, least_reach) }
}

// A tower is lit once it has a lamp and a pattern, unless it's shuttered.
pub fn Works.light(self, site: Site, condition: Condition) -> Light? {
  claim every light: Light {
    (result == some(light)) == (light.site == site and @earns(light, condition))
  }

  if @lamps == 0 or condition.is_shuttered { return none }
  chosen = try @pattern
  reach = @lamp_reach(condition.soot)
  Light {
    site,
    pattern: if condition.damage > 0 { Pattern.reserve() } else { chosen },
    range: min(@horizon(site), reach),
    colored_range: min(@horizon(site), reach * 2 / 3),
    sectors: @sectors,
  }
}

// Whether this is the light that README.md promises for these works in this condition, at its site.
pub spec fn Works.earns(self, light: Light, condition: Condition) -> Bool {
  horizon = 3 + light.site.cliff + 2 * @storeys
  reach = 6 + max(3 * (@lamps - 1) - condition.soot, 0)
  @lamps > 0
    and not condition.is_shuttered
    and @pattern is some(chosen)
    and (if condition.damage == 0 { light.pattern == chosen } else { light.pattern.is_reserve() })
    and @sectors == light.sectors
    and light.range == min(horizon, reach)
    and light.colored_range == min(horizon, reach - reach.ceil_div(3))
}

// However long a tower is neglected, it stays lit in the same sectors, and never outshines its
// chart.
pub proof fn wear_only_dims(works: Works, site: Site, condition: Condition) {
  require not condition.is_shuttered
  claim match (works.light(site, Condition {}), works.light(site, condition)) {
    (some(built), some(worn)) => worn.sectors == built.sectors
      and min(built.range, 6) <= worn.range <= built.range
      and min(built.colored_range, 4) <= worn.colored_range <= built.colored_range
    (built, worn) => built is none and worn is none
  }
}
