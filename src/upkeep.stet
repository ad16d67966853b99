// The wear on a tower, and the work of keeping it up. This is kept apart from the tower's works, so
// that neither can change what was built.

import ./hours { Hours, hours_per_day, spend }

pub const max_soot = 8
const cleaning_hours = 2
const shutters_hours = 2

pub type Soot = Int where 0 <= it <= max_soot

// A tower that's as good as new has the defaults.
pub data Condition {
  soot: Soot = 0,
  damage: Size = 0,            // in hours of repair
  is_shuttered: Bool = false,  // until dawn
}

pub type RepairHours = Int where 1 <= it <= hours_per_day

// Work that any keeper may do on any tower.
pub type Chore = clean | repair(RepairHours)

// Why a tower doesn't need the upkeep that was asked for.
pub type NotNeeded = nothing_to_do | no_gale

pub fn Condition.carry_out(edit self, chore: Chore, edit hours_left: Hours) {
  claim if fails { self == old self and hours_left == old hours_left }
  claim old hours_left - hours_left == (old self).hours_of_upkeep() - @hours_of_upkeep()

  // A chore does just what was asked, and is only refused for lack of need or of hours.
  claim if succeeds { self == (old self).with_chore_done(chore) }
  claim succeeds
    == (0
      < (old self).hours_of_upkeep() - (old self).with_chore_done(chore).hours_of_upkeep()
      <= old hours_left)

  match chore {
    :clean => {
      if @soot == 0 { fail NotNeeded.nothing_to_do }
      spend(edit hours_left, cleaning_hours)
      @soot = 0
    }
    :repair(offered) => {
      if @damage == 0 { fail NotNeeded.nothing_to_do }
      hours = min(offered, @damage)
      spend(edit hours_left, hours)
      @damage -= hours
    }
  }
}

spec fn Condition.with_chore_done(self, chore: Chore) -> Condition {
  match chore {
    :clean => Condition { ..self, soot: 0 }
    :repair(hours) => Condition { ..self, damage: max(@damage - hours, 0) }
  }
}

pub fn Condition.close_shutters(edit self, is_struck_tonight: Bool, edit hours_left: Hours) {
  claim self == Condition { ..old self, is_shuttered: succeeds or old @is_shuttered }
  claim old hours_left - hours_left == (old self).hours_of_upkeep() - @hours_of_upkeep()
  claim succeeds == (is_struck_tonight and (old @is_shuttered or old hours_left >= 2))

  if not is_struck_tonight { fail NotNeeded.no_gale }
  if @is_shuttered { return }
  spend(edit hours_left, shutters_hours)
  @is_shuttered = true
}

// The hours that it would take to clean and repair a tower, less those spent on its shutters. The
// store's rules judge each change by how far this falls, and not by which job was asked for. It has
// to be 0 for a ruin, which has no row to count. Its prices are written out on purpose: if it
// shared `cleaning_hours` and `shutters_hours` with the jobs, one slip would change both.
pub fn Condition.hours_of_upkeep(self) -> Int {
  @damage + (if @soot > 0 { 2 } else { 0 }) - (if @is_shuttered { 2 } else { 0 })
}
