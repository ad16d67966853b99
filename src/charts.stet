// The routes for charts.
import error
import json { Json }
import server/http { Created, Reply, Request, Response, SignedIn, Staff }
import server/verbs { Verbs }
import ./chart { Chart }
import ./sites { Site }
import ./state { database, State }

pub fn add_routes(edit router: http.Router<Text>) {
  router.read("GET /charts", show_latest)
  router.read("GET /charts/:edition", show)
  router.write("POST /charts", issue)
}

data LatestReply is Json { latest: Chart, out_of_date: List<Site> }

// The towers that a new chart would list differently from the latest one.
fn out_of_date(state: State) -> List<Site> {
  charted = state.latest_chart().lights
  Site.all.filter(site => {
    charted.filter(light => light.site == site)
      != state.lights_to_chart().filter(light => light.site == site)
  })
}

fn show_latest(_: SignedIn<Text>, request: Request) -> LatestReply {
  database.read(request, state => LatestReply {
    latest: state.latest_chart(),
    out_of_date: out_of_date(state),
  })
}

fn show(_: SignedIn<Text>, request: Request, edition: Int) -> Chart {
  if edition == 0 { return chart.old_survey() }
  database.read(request, state => error.found(state.charts.get(edition)))
}

fn issue(caller: Staff<Text>, request: Request) -> Response {
  database.write(request, caller, (state, _) => {
    if out_of_date(state).is_empty() {
      fail error.conflict("No light has changed since the last chart.", code: "nothing_new")
    }

    edition = state.latest_chart().edition + 1
    issued = Chart { edition, issued_on_day: state.day, lights: state.lights_to_chart() }
    state.charts.insert(edition, issued)
    Created(issued).respond()
  })
}
