// The routes for towers and their keepers.
import json { Json }
import server/http { Request, Response, SignedIn }
import server/verbs { Verbs }
import ./access
import ./sites { Site }
import ./state { database, Keeper, Tower }

pub fn add_routes(edit router: http.Router<Text>) {
  router.read("GET /towers", list)
  router.read("GET /towers/:site", show)
  router.write("POST /towers/:site/keeper", adopt)
  router.write("DELETE /towers/:site/keeper", release)
}

data TowerReply { site: Site, title: Text, keeper: Text? }
TowerReply is Json { writes_null = true }

fn tower_reply(site: Site, tower: Tower) -> TowerReply {
  TowerReply { site, title: site.title, keeper: tower.keeper?.name }
}

data TowersReply is Json { towers: List<TowerReply> }

fn list(_: SignedIn<Text>, request: Request) -> TowersReply {
  database.read(request, state => {
    TowersReply { towers: Site.all.map(site => tower_reply(site, state.tower(site))) }
  })
}

fn show(_: SignedIn<Text>, request: Request, site: Site) -> TowerReply {
  database.read(request, state => tower_reply(site, state.tower(site)))
}

fn adopt(caller: SignedIn<Text>, request: Request, site: Site) -> Response {
  database.write(request, caller, (state, tx) => {
    var tower = access.tower_to_adopt(state, tx, site)
    member = tx.members.get(tx.user_id) else panic("a signed-in caller is a member")
    tower.keeper = Keeper { id: tx.user_id, name: member.name }
    state.towers.put(site.name, tower)
    http.json_of(200, tower_reply(site, tower))
  })
}

fn release(caller: SignedIn<Text>, request: Request, site: Site) -> Response {
  database.write(request, caller, (state, tx) => {
    tower = access.tower_to_release(state, tx, site)
    state.towers.put(site.name, Tower { ..tower, keeper: none })
    http.empty(204)
  })
}
