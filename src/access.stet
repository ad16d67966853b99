// Who may do what. Each function fails with the refusal that the caller should get.

import error
import server/members { Member, Members }
import server/saved_state { Tx }
import ./hours { hours_per_day }
import ./roles { count_harbor_masters, is_harbor_master }
import ./sites { Site }
import ./state { State }
import ./tower { Tower }

pub fn tower_to_adopt(state: State, tx: Tx, site: Site) -> Tower {
  tower = state.tower(site)
  if tower.keeper is not none {
    fail error.conflict("This tower already has a keeper.", code: "tower_taken")
  }

  if state.site_kept_by(tx.user_id) is not none {
    fail error.conflict("You already keep a tower.", code: "already_a_keeper")
  }

  tower
}

pub fn own_tower(state: State, tx: Tx, site: Site) -> Tower {
  tower = state.tower(site)
  if not tower.is_kept_by(tx.user_id) {
    fail error.new(403, "You aren't this tower's keeper.", code: "not_your_tower")
  }

  tower
}

// Any keeper may help at any tower. Returns the site of their own, whose hours pay for it.
pub fn helpers_site(state: State, tx: Tx) -> Site {
  state.site_kept_by(tx.user_id) else fail error.new(
    403,
    "Adopt a tower first, since help takes its hours.",
    code: "not_a_keeper",
  )
}

// The harbor master may relieve any keeper, so that an absent one doesn't hold a tower for ever.
pub fn tower_to_release(state: State, tx: Tx, site: Site) -> Tower {
  if is_harbor_master(tx.role) { return state.tower(site) }
  tower = own_tower(state, tx, site)

  // Otherwise one supporter could spend the day's hours of every free tower in turn.
  if tower.hours_left < hours_per_day {
    fail error.conflict(
      "This tower was worked on today, so keep it until tomorrow.",
      code: "worked_today",
    )
  }

  tower
}

pub fn check_may_leave(everyone: Members, role: Int) {
  if is_harbor_master(role) and count_harbor_masters(everyone) <= 1 {
    fail error.conflict("The coast needs another harbor master first.", code: "last_harbor_master")
  }
}

pub fn member_to_remove(tx: Tx, name: Str) -> Member {
  if not is_harbor_master(tx.role) { fail error.forbidden() }

  // `by_name` would miss anyone whose name is an email address, since none is confirmed here.
  member = error.found(tx.members.any_by_name(name))
  if is_harbor_master(member.role) {
    fail error.new(403, "A harbor master can only leave, and can't be removed.", code: "outranked")
  }

  member
}
