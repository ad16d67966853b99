// Who may do what to a tower. Each function fails with the refusal that the caller should get.

import error
import server/saved_state { Tx }
import ./sites { Site }
import ./state { State, Tower }

pub fn tower_to_adopt(state: State, tx: Tx, site: Site) -> Tower {
  tower = state.tower(site)
  if tower.keeper is not none {
    fail error.conflict("This tower already has a keeper.", code: "tower_taken")
  }

  if state.towers.count_by(it => it.keeper, tx.user_id) > 0 {
    fail error.conflict("You already keep a tower.", code: "already_a_keeper")
  }

  tower
}
