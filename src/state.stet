// The stored data, and the rules that every change to it has to pass.
part state/charting, state/nightfall
part state/tower_rules, state/title_rules, state/chart_rules, state/night_rules, state/member_rules

import server/saved_state { Tx }
import server/store
import ./chart { Chart }
import ./gale
import ./light { Light }
import ./night { Night, simulate_night }
import ./restoration { hours_between }
import ./roles { count_harbor_masters, is_harbor_master }
import ./sites { Site }
import ./title { Titles }
import ./tower { Tower }
import ./upkeep { Condition }

pub data TowerIndexes { keeper: store.Index<Text> }

pub TowerIndexes is store.Indexes<Text, Tower> {
  fn add_keys(edit self, _site_name: Text, tower: Tower) {
    if tower.keeper is some(keeper) { @keeper.add_unique(keeper.id) }
  }
}

pub type State {
  // By the site's name. A tower that nobody has ever adopted has no row.
  pub towers: store.Table<Text, Tower, store.InMemory, TowerIndexes> = store.Table(),
  pub charts: store.Table<Int, Chart> = store.Table(),  // by edition, from 1
  pub titles: Titles = Titles {},

  // Only `pass_night` writes these two, so its claims cover every night that's stored.
  pub readonly nights: store.Table<Int, Night> = store.Table(),  // by the day that each one ended
  pub readonly day: Int = 1,
}

pub State is store.Tables

pub const database = saved_state.Database<State>.new()

pub fn State.tower(self, site: Site) -> Tower { @towers.get(site.name) else Tower {} }

pub fn State.site_kept_by(self, member_id: Str) -> Site? {
  (name, _) = try @towers.find(it => it.keeper, member_id)
  Site.from_name(name) else panic("a tower is stored under its site's name")
}

// Frees a removed member's tower.
pub fn State.remove_member(edit self, member_id: Str) {
  // No tower loses anything or gains an hour, and no other keeper is relieved.
  claim every name: Text {
    match ((old @towers).row(name), @towers.row(name)) {
      (some(was), some(now)) => now.works == was.works
        and now.hours_left == was.hours_left
        and now.condition == was.condition
        and now.keeper == if was.is_kept_by(member_id) { none } else { was.keeper }
      (was, now) => was is none and now is none
    }
  }

  // A new table won't compile until it's listed here.
  State { towers: _, charts: _, titles: _, nights: _, day: _ } = self
  site = @site_kept_by(member_id) else return
  @towers.put(site.name, Tower { ..@tower(site), keeper: none })
}

pub State is saved_state.Stored {
  keeps_members = true
  keeps_jobs = true

  // These are all checked on every change. Each `proved require` in them is also proved of every
  // route and job.
  fn rules(before: State, after: State, edit tx: Tx) {
    // A new table won't compile until it's listed here.
    State { towers: _, charts: _, titles: _, nights: _, day: _ } = after

    // state/tower_rules.stet
    nobody_takes_a_tower(before, after, edit tx)
    only_its_keeper_builds_or_spends_hours(before, after, edit tx)
    all_work_is_paid_for(before, after, edit tx)
    nothing_is_taken_down(before, after, edit tx)
    wear_only_comes_with_a_night(before, after, edit tx)
    only_its_keeper_shutters_for_a_gale(before, after, edit tx)

    // state/title_rules.stet
    only_its_keeper_changes_a_title(before, after, edit tx)
    no_tower_takes_anothers_title(before, after, edit tx)
    a_title_changes_no_light_or_hours(before, after, edit tx)

    // state/chart_rules.stet
    an_issued_chart_never_changes(before, after, edit tx)
    a_chart_is_issued_today_by_a_harbor_master(before, after, edit tx)
    a_new_chart_is_next_and_lists_the_lights(before, after, edit tx)

    // state/night_rules.stet
    a_reported_night_never_changes(before, after, edit tx)
    a_new_day_follows_a_night(before, after, edit tx)
    a_new_night_ends_today_with_its_lights(before, after, edit tx)
    a_new_night_has_todays_titles(before, after, edit tx)

    // state/member_rules.stet
    the_coast_keeps_a_harbor_master(edit tx)

    // No two towers ever have the same title. Keep this line here: a function only passes its
    // helpers' `proved require`s on to the routes if it has one of its own.
    if not tx.skips_proof {
      proved require if before.titles.are_distinct() { after.titles.are_distinct() }
    }
  }
}

// Whether `holds` is true of each row that was added to a table, given with its key.
fn all_new_rows<V: Copy + Owned + Equal>(
  before: store.Table<Int, V>,
  after: store.Table<Int, V>,
  holds: fn(Int, V) -> Bool,
) -> Bool {
  after.all_changes(before, (key, was, now) => match (was, now) {
    (none, some(row)) => holds(key, row)
    else => true
  })
}
