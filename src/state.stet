// The stored data, and the rules that every change to it has to pass.
part state/charting, state/nightfall

import server/saved_state { Tx }
import server/store
import ./chart { Chart }
import ./gale
import ./light { Light }
import ./night { Night, simulate_night }
import ./restoration { hours_between }
import ./roles { count_harbor_masters, is_harbor_master }
import ./sites { Site }
import ./title { Titles }
import ./tower { Tower }
import ./upkeep { Condition }

pub data TowerIndexes { keeper: store.Index<Text> }

pub TowerIndexes is store.Indexes<Text, Tower> {
  fn add_keys(edit self, _site_name: Text, tower: Tower) {
    if tower.keeper is some(keeper) { @keeper.add_unique(keeper.id) }
  }
}

pub type State {
  // By the site's name. A tower that nobody has ever adopted has no row.
  pub towers: store.Table<Text, Tower, store.InMemory, TowerIndexes> = store.Table(),
  pub charts: store.Table<Int, Chart> = store.Table(),  // by edition, from 1
  pub titles: Titles = Titles {},

  // Only `pass_night` writes these two, so its claims cover every night that's stored.
  pub readonly nights: store.Table<Int, Night> = store.Table(),  // by the day that each one ended
  pub readonly day: Int = 1,
}

pub State is store.Tables

pub const database = saved_state.Database<State>.new()

pub fn State.tower(self, site: Site) -> Tower { @towers.get(site.name) else Tower {} }

pub fn State.site_kept_by(self, member_id: Str) -> Site? {
  (name, _) = try @towers.find(it => it.keeper, member_id)
  Site.from_name(name) else panic("a tower is stored under its site's name")
}

// Frees a removed member's tower.
pub fn State.remove_member(edit self, member_id: Str) {
  // No tower loses anything or gains an hour, and no other keeper is relieved.
  claim every name: Text {
    match ((old @towers).row(name), @towers.row(name)) {
      (some(was), some(now)) => now.works == was.works
        and now.hours_left == was.hours_left
        and now.condition == was.condition
        and now.keeper == if was.is_kept_by(member_id) { none } else { was.keeper }
      (was, now) => was is none and now is none
    }
  }

  // A new table won't compile until it's listed here.
  State { towers: _, charts: _, titles: _, nights: _, day: _ } = self
  site = @site_kept_by(member_id) else return
  @towers.put(site.name, Tower { ..@tower(site), keeper: none })
}

// Whether `holds` is true of each tower that changed, given as it was and as it is.
fn all_tower_changes(before: State, after: State, holds: fn(Tower, Tower) -> Bool) -> Bool {
  after.towers.all_changes(before.towers, (_, was, now) => {
    holds(was else Tower {}, now else Tower {})
  })
}

// Whether `holds` is true of each site whose title changed.
fn all_title_changes(before: State, after: State, holds: fn(Site) -> Bool) -> Bool {
  Site.all.all(site => after.titles.of(site) == before.titles.of(site) or holds(site))
}

pub State is saved_state.Stored {
  keeps_members = true
  keeps_jobs = true

  fn rules(before: State, after: State, edit tx: Tx) {
    // A new table won't compile until it's listed here.
    State { towers, charts, titles, nights, day } = after

    fair_handover = all_tower_changes(before, after, (was, now) => {
      is_adopted = was.keeper is none and now.is_kept_by(tx.user_id)
      is_given_up = now.keeper is none and (was.is_kept_by(tx.user_id) or is_harbor_master(tx.role))
      now.keeper == was.keeper or is_adopted or is_given_up
    })

    kept_fair_handover = tx.keeps_rule("nobody takes a tower from its keeper", fair_handover)
    proved require kept_fair_handover

    only_keeper = all_tower_changes(before, after, (was, now) => {
      was.is_kept_by(tx.user_id) or (now.works == was.works and now.hours_left >= was.hours_left)
    })

    kept_only_keeper =
      tx.keeps_rule("only its keeper builds on a tower or spends its hours", only_keeper)
    proved require kept_only_keeper

    // Upkeep may be done on one tower with the hours of another, so it's added up over the coast.
    hours_change = towers.total_change(before.towers, tower => tower.hours_left)
    upkeep_change = towers.total_change(before.towers, tower => tower.condition.hours_of_upkeep())
    paid_for = all_tower_changes(before, after, (was, now) => {
      if day != before.day { return now.works == was.works }
      if upkeep_change != 0 {
        return hours_change == upkeep_change
          and now.hours_left <= was.hours_left
          and now.works == was.works
      }

      now.hours_left == was.hours_left - hours_between(was.works, now.works)
    })

    kept_paid_for = tx.keeps_rule("all work comes out of the day's hours", paid_for)
    proved require kept_paid_for

    // Without this, taking a storey down would count as negative work, and bring its hours back.
    still_stands = all_tower_changes(before, after, (was, now) => {
      now.works.storeys >= was.works.storeys
        and now.works.lamps >= was.works.lamps
        and (now.works.pattern is not none or was.works.pattern is none)
    })

    kept_still_stands = tx.keeps_rule("nothing that's built is taken down", still_stands)
    proved require kept_still_stands

    // Without this, wear on one tower could pay for the upkeep of another.
    fair_wear = all_tower_changes(before, after, (was, now) => {
      if day != before.day { return now == was.at_dawn(false) or now == was.at_dawn(true) }
      (now.condition.soot == was.condition.soot or now.condition.soot == 0)
        and now.condition.damage <= was.condition.damage
    })

    kept_fair_wear = tx.keeps_rule("wear only comes with a night, and only goes by work", fair_wear)
    proved require kept_fair_wear

    fair_shutters = towers.all_changes(before.towers, (name, old_row, new_row) => {
      (was, now) = (old_row else Tower {}, new_row else Tower {})
      match (was.condition.is_shuttered, now.condition.is_shuttered) {
        (false, true) => was.is_kept_by(tx.user_id) and before.is_struck(name)
        (true, false) => day != before.day
        else => true
      }
    })

    kept_fair_shutters =
      tx.keeps_rule("only its keeper shutters a tower, for a gale, and until dawn", fair_shutters)
    proved require kept_fair_shutters

    named_by_keeper =
      all_title_changes(before, after, site => before.tower(site).is_kept_by(tx.user_id))
    kept_named_by_keeper = tx.keeps_rule("only its keeper changes a tower's title", named_by_keeper)
    proved require kept_named_by_keeper

    free_titles =
      all_title_changes(before, after, site => not titles.is_taken(titles.of(site), site))
    kept_free_titles =
      tx.keeps_rule("no tower takes a title that another has, or began with", free_titles)
    proved require kept_free_titles
    if not tx.skips_proof {
      proved require if before.titles.are_distinct() { titles.are_distinct() }
    }

    only_a_name = all_title_changes(before, after, _ => {
      day == before.day and all_tower_changes(before, after, (was, now) => now == was)
    })

    kept_only_a_name = tx.keeps_rule("a title changes no light and no hours", only_a_name)
    proved require kept_only_a_name

    kept_charts =
      tx.keeps_rule("an issued chart never changes", charts.all_old_rows(before.charts, _ => false))
    proved require kept_charts

    issued_today = charts.all_new_values(
      before.charts,
      issued => issued.issued_on_day,
      issued_on => is_harbor_master(tx.role) and issued_on == day,
    )
    kept_issued_today =
      tx.keeps_rule("only the harbor master issues a chart, and never backdates it", issued_today)
    proved require kept_issued_today

    true_charts = charts.all_changes(before.charts, (edition, was, now) => match (was, now) {
      (none, some(issued)) => issued.lights == before.lights_to_chart()
        and issued.edition == edition
        and edition == before.latest_chart().edition + 1
      else => true
    })

    kept_true_charts = tx.keeps_rule(
      "a new chart is the next edition, and lists the lights as a chart should",
      true_charts,
    )
    proved require kept_true_charts

    kept_nights = tx.keeps_rule(
      "a reported night never changes",
      nights.all_old_rows(before.nights, _ => false),
    )
    proved require kept_nights

    is_next_day =
      day == before.day + 1 and nights.has(before.day) and not before.nights.has(before.day)
    kept_next_day =
      tx.keeps_rule("a new day only comes after a night", day == before.day or is_next_day)
    proved require kept_next_day

    true_nights = nights.all_changes(before.nights, (number, was, now) => match (was, now) {
      (none, some(night)) =>
        number == before.day and day != before.day and night.lights == before.lights()
      else => true
    })

    kept_true_nights =
      tx.keeps_rule("a new night ends today, and has the lights as they stood", true_nights)
    proved require kept_true_nights

    true_titles = nights.all_changes(before.nights, (_, was, now) => match (was, now) {
      (none, some(night)) => night.titles == before.titles
      else => true
    })

    kept_true_titles = tx.keeps_rule("a new night has the titles as they stood", true_titles)
    proved require kept_true_titles

    // Nobody outranks a harbor master, so only a change of their own can remove one.
    is_still_here = tx.members.get(tx.user_id)?.role == tx.role
    tx.guard_rule(
      "the coast keeps a harbor master",
      not is_harbor_master(tx.role) or is_still_here or count_harbor_masters(tx.members) > 0,
    )
  }
}
