// The rules about a tower's keeper, work and wear.
part of state

fn nobody_takes_a_tower(before: State, after: State, edit tx: Tx) {
  holds = all_tower_changes(before, after, (was, now) => {
    is_adopted = was.keeper is none and now.is_kept_by(tx.user_id)
    is_given_up = now.keeper is none and (was.is_kept_by(tx.user_id) or is_harbor_master(tx.role))
    now.keeper == was.keeper or is_adopted or is_given_up
  })

  kept = tx.keeps_rule("nobody takes a tower from its keeper", holds)
  proved require kept
}

fn only_its_keeper_builds_or_spends_hours(before: State, after: State, edit tx: Tx) {
  holds = all_tower_changes(before, after, (was, now) => {
    was.is_kept_by(tx.user_id) or (now.works == was.works and now.hours_left >= was.hours_left)
  })

  kept = tx.keeps_rule("only its keeper builds on a tower or spends its hours", holds)
  proved require kept
}

// A change is a night, or upkeep, or building. The hours that a night gives back are left to
// `wear_only_comes_with_a_night`.
fn all_work_is_paid_for(before: State, after: State, edit tx: Tx) {
  holds = if after.day != before.day {
    builds_nothing(before, after)
  } else if change_in_upkeep(before, after) != 0 {
    pays_for_upkeep(before, after) and builds_nothing(before, after)
  } else {
    pays_for_building(before, after)
  }

  kept = tx.keeps_rule("all work comes out of the day's hours", holds)
  proved require kept
}

fn builds_nothing(before: State, after: State) -> Bool {
  all_tower_changes(before, after, (was, now) => now.works == was.works)
}

// Upkeep may be done on one tower with the hours of another, so it's added up over the coast.
fn change_in_upkeep(before: State, after: State) -> i128 {
  after.towers.total_change(before.towers, tower => tower.condition.hours_of_upkeep())
}

fn pays_for_upkeep(before: State, after: State) -> Bool {
  change_in_hours = after.towers.total_change(before.towers, tower => tower.hours_left)
  change_in_hours == change_in_upkeep(before, after)
    and all_tower_changes(before, after, (was, now) => now.hours_left <= was.hours_left)
}

fn pays_for_building(before: State, after: State) -> Bool {
  all_tower_changes(before, after, (was, now) => {
    now.hours_left == was.hours_left - hours_between(was.works, now.works)
  })
}

// Without this, taking a storey down would count as negative work, and bring its hours back.
fn nothing_is_taken_down(before: State, after: State, edit tx: Tx) {
  holds = all_tower_changes(before, after, (was, now) => {
    now.works.storeys >= was.works.storeys
      and now.works.lamps >= was.works.lamps
      and (now.works.pattern is not none or was.works.pattern is none)
  })

  kept = tx.keeps_rule("nothing that's built is taken down", holds)
  proved require kept
}

// Without this, wear on one tower could pay for the upkeep of another.
fn wear_only_comes_with_a_night(before: State, after: State, edit tx: Tx) {
  holds = all_tower_changes(before, after, (was, now) => {
    if after.day != before.day { return now == was.at_dawn(false) or now == was.at_dawn(true) }
    (now.condition.soot == was.condition.soot or now.condition.soot == 0)
      and now.condition.damage <= was.condition.damage
  })

  kept = tx.keeps_rule("wear only comes with a night, and only goes by work", holds)
  proved require kept
}

fn only_its_keeper_shutters_for_a_gale(before: State, after: State, edit tx: Tx) {
  holds = after.towers.all_changes(before.towers, (name, old_row, new_row) => {
    (was, now) = (old_row else Tower {}, new_row else Tower {})
    match (was.condition.is_shuttered, now.condition.is_shuttered) {
      (false, true) => was.is_kept_by(tx.user_id) and before.is_struck(name)
      (true, false) => after.day != before.day
      else => true
    }
  })

  kept = tx.keeps_rule("only its keeper shutters a tower, for a gale, and until dawn", holds)
  proved require kept
}

// Whether `holds` is true of each tower that changed, given as it was and as it is.
fn all_tower_changes(before: State, after: State, holds: fn(Tower, Tower) -> Bool) -> Bool {
  after.towers.all_changes(before.towers, (_, was, now) => {
    holds(was else Tower {}, now else Tower {})
  })
}
