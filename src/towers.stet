// The routes for towers and their keepers.
import error
import json { Json }
import server/http { Request, Response, SignedIn }
import server/verbs { Verbs }
import ./access
import ./gale
import ./hours { Hours, NotEnoughHours }
import ./light { Sectors }
import ./pattern { Pattern }
import ./point { Point }
import ./restoration { AtTheLimit, hours_to_raise, Job }
import ./sites { Site }
import ./state { database, State }
import ./title { Title }
import ./tower { Keeper, Tower }
import ./upkeep { Chore, NotNeeded, RepairHours }

pub fn add_routes(edit router: http.Router<Text>) {
  router.read("GET /towers", list)
  router.read("GET /towers/:site", show)
  router.write("POST /towers/:site/keeper", adopt)
  router.write("DELETE /towers/:site/keeper", release)
  router.write("PUT /towers/:site/title", set_title)
  router.write("POST /towers/:site/storeys", add_storey)
  router.write("POST /towers/:site/lamps", add_lamp)
  router.write("PUT /towers/:site/pattern", set_pattern)
  router.write("PUT /towers/:site/sectors", set_sectors)
  router.write("POST /towers/:site/shutters", close_shutters)
  router.write("POST /towers/:site/cleaning", clean)
  router.write("POST /towers/:site/repairs", repair)
}

data TowerReply {
  site: Site,
  title: Text,
  place: Point,
  keeper: Text?,
  hours_left: Int,
  storeys: Int,
  horizon: Int,
  hours_for_next_storey: Int?,
  lamps: Int,
  lamp_reach: Int,
  hours_for_next_lamp: Int?,
  pattern: Pattern?,
  same_pattern_as: List<Site>,
  sectors: Sectors,
  range: Int?,  // none while the tower is dark
  colored_range: Int?,
  showing: Pattern?,
  soot: Int,
  damage: Int,
  shuttered: Bool,
}

TowerReply is Json { writes_null = true }

fn tower_reply(state: State, site: Site) -> TowerReply {
  tower = state.tower(site)
  Tower { keeper, works, hours_left, condition } = tower
  light = tower.light(site)
  TowerReply {
    site,
    title: state.titles.of(site),
    place: site.place(),
    keeper: keeper?.name,
    hours_left,
    storeys: works.storeys,
    horizon: works.horizon(site),
    hours_for_next_storey: hours_to_raise(works.storeys),
    lamps: works.lamps,
    lamp_reach: works.lamp_reach(condition.soot),
    hours_for_next_lamp: hours_to_raise(works.lamps),
    pattern: works.pattern,
    same_pattern_as: Site.all.filter(other => {
      other != site
        and works.pattern is not none
        and state.tower(other).works.pattern == works.pattern
    }),
    sectors: works.sectors,
    range: light?.range,
    colored_range: light?.colored_range,
    showing: light?.pattern,
    soot: condition.soot,
    damage: condition.damage,
    shuttered: condition.is_shuttered,
  }
}

data TowersReply is Json { towers: List<TowerReply> }

fn list(_: SignedIn<Text>, request: Request) -> TowersReply {
  database.read(request, state => {
    TowersReply { towers: Site.all.map(site => tower_reply(state, site)) }
  })
}

fn show(_: SignedIn<Text>, request: Request, site: Site) -> TowerReply {
  database.read(request, state => tower_reply(state, site))
}

fn adopt(caller: SignedIn<Text>, request: Request, site: Site) -> Response {
  database.write(request, caller, (state, tx) => {
    var tower = access.tower_to_adopt(state, tx, site)
    member = tx.members.get(tx.user_id) else panic("a signed-in caller is a member")
    tower.keeper = Keeper { id: tx.user_id, name: member.name }
    state.towers.put(site.name, tower)
    http.json_of(200, tower_reply(state, site))
  })
}

fn release(caller: SignedIn<Text>, request: Request, site: Site) -> Response {
  database.write(request, caller, (state, tx) => {
    tower = access.tower_to_release(state, tx, site)
    state.towers.put(site.name, Tower { ..tower, keeper: none })
    http.empty(204)
  })
}

data NewTitle is Json { title: Title }

fn set_title(caller: SignedIn<Text>, request: Request, site: Site, new: NewTitle) -> Response {
  database.write(request, caller, (state, tx) => {
    _ = access.own_tower(state, tx, site)
    if state.titles.is_taken(new.title.words, site) {
      fail error.conflict("Another tower has that title, or began with it.", code: "title_taken")
    }

    state.titles.chosen[site] = new.title
    http.json_of(200, tower_reply(state, site))
  })
}

fn add_storey(caller: SignedIn<Text>, request: Request, site: Site) -> Response {
  work(caller, request, site, :add_storey)
}

fn add_lamp(caller: SignedIn<Text>, request: Request, site: Site) -> Response {
  work(caller, request, site, :add_lamp)
}

data NewPattern is Json { pattern: Pattern }

fn set_pattern(caller: SignedIn<Text>, request: Request, site: Site, new: NewPattern) -> Response {
  work(caller, request, site, :set_pattern(new.pattern))
}

fn set_sectors(caller: SignedIn<Text>, request: Request, site: Site, sectors: Sectors) -> Response {
  work(caller, request, site, :set_sectors(sectors))
}

fn work(caller: SignedIn<Text>, request: Request, site: Site, job: Job) -> Response {
  database.write(request, caller, (state, tx) => {
    var tower = access.own_tower(state, tx, site)
    conflict_if_refused(() => tower.works.carry_out(job, edit tower.hours_left))
    state.towers.put(site.name, tower)
    http.json_of(200, tower_reply(state, site))
  })
}

fn close_shutters(caller: SignedIn<Text>, request: Request, site: Site) -> Response {
  database.write(request, caller, (state, tx) => {
    var tower = access.own_tower(state, tx, site)
    is_struck = gale.strikes(state.day, site)
    conflict_if_refused(() => tower.condition.close_shutters(is_struck, edit tower.hours_left))
    state.towers.put(site.name, tower)
    http.json_of(200, tower_reply(state, site))
  })
}

fn clean(caller: SignedIn<Text>, request: Request, site: Site) -> Response {
  help(caller, request, site, :clean)
}

data Repair is Json { hours: RepairHours }

fn repair(caller: SignedIn<Text>, request: Request, site: Site, wanted: Repair) -> Response {
  help(caller, request, site, :repair(wanted.hours))
}

fn help(caller: SignedIn<Text>, request: Request, site: Site, chore: Chore) -> Response {
  database.write(request, caller, (state, tx) => {
    own_site = access.helpers_site(state, tx)
    var tower = state.tower(site), hours_left: Hours = state.tower(own_site).hours_left
    conflict_if_refused(() => tower.condition.carry_out(chore, edit hours_left))
    state.towers.put(site.name, tower)

    // The helper's tower is read again, since it may be the one that was just saved.
    state.towers.put(own_site.name, Tower { ..state.tower(own_site), hours_left })
    http.json_of(200, tower_reply(state, site))
  })
}

// Does a job, and turns each way that it can be refused into a 409.
fn conflict_if_refused(do_job: fn() fails AtTheLimit | NotNeeded | NotEnoughHours) {
  do_job() catch refusal {
    fail match refusal {
      AtTheLimit {} => error.conflict("The tower has no room for another.", code: "at_the_limit")
      NotNeeded.nothing_to_do =>
        error.conflict("The tower doesn't need that.", code: "nothing_to_do")
      NotNeeded.no_gale => error.conflict("No gale strikes this tower tonight.", code: "no_gale")
      NotEnoughHours { needed, left } => error.conflict(
        "Hours needed: {needed}. Hours left today: {left}.",
        code: "not_enough_hours",
      )
    }
  }
}
