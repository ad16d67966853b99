// Nightfall, and the routes that report on nights.
import error
import json { Json }
import server/http { Created, Reply, Request, Response, SignedIn, Staff }
import server/jobs
import server/verbs { Verbs }
import ./report { Logbook, NightReport, Summary }
import ./state { database, State }

pub fn add_routes(edit router: http.Router<Text>) {
  router.read("GET /nights", list)
  router.read("GET /nights/:night", show)
  router.read("GET /nights/:night/ships/:ship", show_logbook)
  router.write("POST /nights", call_night)
  router.background(() => jobs.every(database, "nightfall", 24h, (state, _) => {
    _ = fall(edit state)
  }))
}

fn fall(edit state: State) -> Summary {
  number = state.day
  report.summary(number, state.pass_night(seed: Random.below(Int.max_value())))
}

fn call_night(caller: Staff<Text>, request: Request) -> Response {
  database.write(request, caller, (state, _) => Created(fall(edit state)).respond())
}

type PageSize = Int where 1 <= it <= 100
data Wanted is http.Query { from: Text = "", limit: PageSize = 20 }

data NightsReply { nights: List<Summary>, next: Text? }
NightsReply is Json { writes_null = true }

fn list(_: SignedIn<Text>, request: Request, wanted: Wanted) -> NightsReply {
  database.read(request, state => {
    page = state.nights.all()
      .reversed()
      .page(wanted.from, wanted.limit, (number, night) => report.summary(number, night))
    NightsReply { nights: page.items, next: page.next }
  })
}

fn show(_: SignedIn<Text>, request: Request, night: Int) -> NightReport {
  database.read(request, state => report.night_report(night, error.found(state.nights.get(night))))
}

type ShipNumber = Int where it >= 1

fn show_logbook(_: SignedIn<Text>, request: Request, night: Int, ship: ShipNumber) -> Logbook {
  database.read(request, state => {
    shown = error.found(state.nights.get(night))
    report.logbook(ship, error.found(shown.voyages.get(ship - 1)), shown.titles)
  })
}
