// Nightfall, and the routes that report on nights.
import json { Json }
import server/http { Created, Reply, Request, Response, SignedIn, Staff }
import server/jobs
import server/verbs { Verbs }
import ./report { Summary }
import ./state { database, State }

pub fn add_routes(edit router: http.Router<Text>) {
  router.read("GET /nights", list)
  router.write("POST /nights", call_night)
  router.background(() => jobs.every(database, "nightfall", 24h, (state, _) => {
    _ = fall(edit state)
  }))
}

fn fall(edit state: State) -> Summary {
  number = state.day
  report.summary(number, state.pass_night(seed: Random.below(Int.max_value())))
}

fn call_night(caller: Staff<Text>, request: Request) -> Response {
  database.write(request, caller, (state, _) => Created(fall(edit state)).respond())
}

type PageSize = Int where 1 <= it <= 100
data Wanted is http.Query { from: Text = "", limit: PageSize = 20 }

data NightsReply { nights: List<Summary>, next: Text? }
NightsReply is Json { writes_null = true }

fn list(_: SignedIn<Text>, request: Request, wanted: Wanted) -> NightsReply {
  database.read(request, state => {
    page = state.nights.all()
      .reversed()
      .page(wanted.from, wanted.limit, (number, night) => report.summary(number, night))
    NightsReply { nights: page.items, next: page.next }
  })
}
