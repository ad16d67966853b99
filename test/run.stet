// Plays a year on the built server, with every tower kept, and checks that it outlasts a kill.
//
// This runs in an empty folder, with the program's path in PROGRAM and its address in URL.
import exec
import json { Json }
import settings
import web

data Login is Json { name: Text, password: Text }
data Session is Json { token: Text }

data Tower is Json {
  site: Text,
  hours_left: Int,
  hours_for_next_storey: Int?,
  hours_for_next_lamp: Int?,
  soot: Int,
  damage: Int,
}

data Towers is Json { towers: List<Tower> }
data Chart is Json { edition: Int }
data Night is Json { night: Int, arrived: Int }
data Nights is Json { nights: List<Night> }

const password = "fog on the water"
const patterns: List<Text> = ["*-", "*--", "***-", "**--", "*----", "**-"]

// Starts the server, and waits until it says that it's ready.
fn start() -> exec.Child {
  program = settings.program("PROGRAM") else panic("PROGRAM isn't set")
  options = exec.Start {
    output: :pipe,
    error: :inherit,
    env: [
      exec.Variable { name: "HARBOR_MASTER", value: "master" },
      exec.Variable { name: "HARBOR_MASTER_PASSWORD", value: password },
    ],
    overrides: exec.any_environment(),
  }

  :started(server) = exec.start(program, options) else panic("the server didn't start")
  if Exec.stream(server, :output)?.next() is none { panic("the server didn't start") }
  server
}

fn client(name: Str, is_new: Bool) -> web.Client {
  url = settings.url("URL") else panic("URL isn't set")
  var api = web.Client { site: web.site(url) }
  login = json.encode(Login { name, password })
  session = if is_new {
    api.post_json<Session>("/join", login)
  } else {
    api.post_json<Session>("/login", login)
  }

  api.auth = web.bearer_from_secret(copy session.token, url)
  api
}

// Adds a lamp and a storey, if the day's hours allow.
fn work(keeper: web.Client, site: Str) {
  var tower = keeper.get_json<Tower>("/towers/{site}")
  if tower.hours_for_next_lamp is some(hours) and hours <= tower.hours_left {
    tower = keeper.post_json<Tower>("/towers/{site}/lamps", "\{}")
  }

  if tower.hours_for_next_storey is some(hours) and hours <= tower.hours_left {
    _ = keeper.post_json<Tower>("/towers/{site}/storeys", "\{}")
  }
}

// Spends a keeper's day on repairs wherever they're needed, and then on cleaning their own tower.
fn keep_up(keeper: web.Client, site: Str) {
  own = keeper.get_json<Tower>("/towers/{site}")
  var hours_left = own.hours_left
  for tower in keeper.get_json<Towers>("/towers").towers {
    hours = min(tower.damage, hours_left)
    if hours == 0 { continue }
    _ = keeper.post_json<Tower>(
      "/towers/{tower.site}/repairs",
      json.object().put("hours", hours).finish(),
    )
    hours_left -= hours
  }

  if own.soot > 0 and hours_left >= 2 {
    _ = keeper.post_json<Tower>("/towers/{site}/cleaning", "\{}")
  }
}

fn main() {
  var server = start(), keepers = List<(Text, web.Client)>()
  master = client("master", is_new: false)
  for at, Tower { site, .. } in master.get_json<Towers>("/towers").towers {
    keeper = client("keeper{at}", is_new: true)
    _ = keeper.post_json<Tower>("/towers/{site}/keeper", "\{}")
    body = json.object().put("pattern", patterns[at % patterns.size]).finish()
    _ = keeper.request("/towers/{site}/pattern", web.Request { method: "PUT", body: :json(body) })
    keepers.push((site, keeper))
  }

  for day in 1..=365 {
    for (site, keeper) in keepers {
      if day <= 10 { work(keeper, site) } else { keep_up(keeper, site) }
    }

    if day == 10 { _ = master.post_json<Chart>("/charts", "\{}") }
    _ = master.post_json<Night>("/nights", "\{}")
  }

  before = master.get_json<Nights>("/nights?limit=100").nights
  if before.sum(night => night.arrived) < 1_000 {
    panic("a restored coast brought too few ships in")
  }

  _ = exec.stop(server, :kill, 0s)
  server = start()
  if master.get_json<Nights>("/nights?limit=100").nights != before { panic("nights were lost") }
  _ = master.request("/nights/365/map.svg", web.Request {})
  if exec.stop(server, :term, 10s) is not :exited(0) { panic("the server didn't stop cleanly") }
}
