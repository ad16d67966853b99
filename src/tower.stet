// One tower as it's stored: who keeps it, what light it gives, and how a night wears it.

import ./hours { Hours, hours_per_day }
import ./light { Light }
import ./restoration { Level, Works }
import ./sites { Site }
import ./upkeep { Condition, max_soot }

pub data Keeper { id: Text, name: Text }

// The day's hours belong to the tower, so a change of keeper doesn't bring more of them.
pub data Tower {
  keeper: Keeper? = none,
  works: Works = Works {},
  hours_left: Hours = hours_per_day,
  condition: Condition = Condition {},
}

pub fn Tower.is_kept_by(self, member_id: Str) -> Bool {
  @keeper is some(keeper) and keeper.id == member_id
}

// What the tower really shows tonight, or none if it's dark.
pub fn Tower.light(self, site: Site) -> Light? { @works.light(site, @condition) }

// A chart lists a light as if it were clean and open, but does show damage.
pub fn Tower.light_to_chart(self, site: Site) -> Light? {
  @works.light(site, Condition { damage: @condition.damage })
}

pub fn Tower.shines(self) -> Bool {
  claim every site: Site { result == (@light(site) is not none) }

  @works.lamps > 0 and @works.pattern is not none and not @condition.is_shuttered
}

// The tower as it will be after tonight, with the night's wear and a new day's hours.
pub fn Tower.at_dawn(take self, is_struck: Bool) -> Tower {
  claim result.keeper == @keeper and result.works == @works and result.hours_left == 6
  claim result.condition.soot
    == @condition.soot + if @shines() and @condition.soot < 8 { 1 } else { 0 }
  claim result.condition.damage
    == if @shines() and is_struck { 4 + 2 * @works.storeys } else { @condition.damage }
  claim not result.condition.is_shuttered

  var condition = Condition { ..@condition, is_shuttered: false }
  if @shines() {
    condition.soot = min(condition.soot + 1, max_soot)
    if is_struck { condition.damage = gale_damage(@works.storeys) }
  }

  Tower { ..self, hours_left: hours_per_day, condition }
}

fn gale_damage(storeys: Level) -> Size { 4 + 2 * storeys }
