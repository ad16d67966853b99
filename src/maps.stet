// The routes that show the coast. They have the towers' titles but not their keepers, so anyone may
// see them, as in a browser.
import error
import json { Json }
import markup
import server/http { Anyone, Request, Response }
import server/verbs { Verbs }
import ./coast { map_text }
import ./gale { Gale, next_gale }
import ./harbors { Harbor }
import ./picture
import ./point { Point }
import ./state { database }

pub fn add_routes(edit router: http.Router<Text>) {
  router.read("GET /coast", show_coast)
  router.read("GET /coast/map.svg", draw_today)
  router.read("GET /nights/:night/map.svg", draw_night)
}

data HarborReply { harbor: Harbor, title: Text, place: Point }
data CoastReply is Json { day: Int, next_gale: Gale, harbors: List<HarborReply>, map: List<Text> }

fn show_coast(_: Anyone) -> CoastReply {
  day = database.state().day
  CoastReply {
    day,
    next_gale: next_gale(day),
    harbors: Harbor.all.map(harbor => HarborReply {
      harbor,
      title: harbor.title,
      place: harbor.place(),
    }),
    map: map_text.lines().map(line => "{line}"),
  }
}

fn svg(image: Html) -> Response { http.bytes(200, "image/svg+xml", image.xml().into_bytes()) }

fn draw_today(_: Anyone, request: Request) -> Response {
  svg(database.read(request, state => {
    lights = state.lights()
    picture.draw("Day {state.day}. Towers lit: {lights.size}.", lights, [], state.titles)
  }))
}

fn draw_night(_: Anyone, request: Request, night: Int) -> Response {
  svg(database.read(request, state => {
    shown = error.found(state.nights.get(night))
    caption = "Night {night}, in {shown.weather.fog.name.replace("_", " ")}: "
      + "{shown.count(:arrived)} arrived (blue), "
      + "{shown.count(:waited_offshore)} waited offshore (orange), "
      + "{shown.count(:ran_aground)} ran aground (pink)."
    picture.draw(caption, shown.lights, shown.voyages, shown.titles)
  }))
}
