// The tests in this folder run the real server on a simulated network, disk and clock. Each file
// has one subject, and begins with the helpers that only it uses. Those that are shared are here.
import json
import server/scenarios { BodyType, Reply, TestClient, anonymous, as_user, start }
import ../main
import ../map_reader { Drawing, read_map }

// Starting the server

// Runs a scene on a fresh coast, whose harbor master is `master`.
pub fn with_server(scene: fn()) {
  scenarios.run(
    main.main,
    settings: ["HARBOR_MASTER=master", "HARBOR_MASTER_PASSWORD=master password"],
    scene,
  )
}

// Restarts the server with a new harbor master, and logs them in.
pub fn appoint(name: Str) -> TestClient {
  start(["HARBOR_MASTER={name}", "HARBOR_MASTER_PASSWORD={name} password"])
  log_in(name).client()
}

// Joining and logging in. Ann's password is `ann password`, and so on.

// A try at joining or logging in, which may have been refused.
pub data Attempt { name: Text, reply: Reply }

// This fails the test if the attempt was refused.
pub fn Attempt.client(self) -> TestClient { as_user(@name).with_login(@reply) }

pub fn join(name: Str, invitation: Str? = none, body_type: BodyType = :form) -> Attempt {
  var sent: List<(Text, Text)> = [("name", name), ("password", "{name} password")]
  if invitation is some(phrase) { sent.push(("invitation", phrase)) }
  Attempt { name, reply: post_as_guest("/join", sent, body_type) }
}

pub fn log_in(name: Str, password: Text? = none, body_type: BodyType = :form) -> Attempt {
  sent: List<(Text, Text)> = [("name", name), ("password", password else "{name} password")]
  Attempt { name, reply: post_as_guest("/login", sent, body_type) }
}

fn post_as_guest(path: Str, sent: [(Text, Text)], body_type: BodyType) -> Reply {
  body = if body_type is :form {
    sent.map(((field, value)) => "{field}={value.percent_encode().replace("%20", "+")}").join("&")
  } else {
    json.encode(Map.of_pairs(sent))
  }

  anonymous().post(path, body, body_type)
}

// Requests about a tower

pub fn adopt(client: TestClient, site: Str) -> Reply { client.post("/towers/{site}/keeper", "") }

pub fn set_title(client: TestClient, site: Str, title: Str) -> Reply {
  client.put("/towers/{site}/title", json.object().put("title", title).finish())
}

pub fn set_pattern(client: TestClient, site: Str, pattern: Str) -> Reply {
  client.put("/towers/{site}/pattern", json.object().put("pattern", pattern).finish())
}

pub fn clean(client: TestClient, site: Str) -> Reply { client.post("/towers/{site}/cleaning", "") }

pub fn repair(client: TestClient, site: Str, hours: Int) -> Reply {
  client.post("/towers/{site}/repairs", json.object().put("hours", hours).finish())
}

pub fn shutter(client: TestClient, site: Str) -> Reply {
  client.post("/towers/{site}/shutters", "")
}

// Reading what the server says

pub fn refusal(reply: Reply) -> Text { "{reply.status()} {reply.text_at("error")}" }

// The JSON of each named field of a 200 reply. Spaces separate the names, and the values.
pub fn fields(reply: Reply, names: Str) -> Text {
  expect reply.status() == 200
  names.words().map(name => reply.json_at(name)).join(" ")
}

pub fn title_of(client: TestClient, site: Str) -> Text {
  client.get("/towers/{site}").text_at("title")
}

pub fn hours_left(client: TestClient, site: Str) -> Int {
  client.get("/towers/{site}").int_at("hours_left")
}

pub fn damaged(client: TestClient, night: Int) -> Text {
  client.get("/nights/{night}").json_at("summary.damaged")
}

pub fn map_at(path: Str) -> Drawing { read_map(anonymous().get(path).body) }

// Playing ahead

// A new member adopts a tower and lights it. With the defaults, that takes five of the day's hours.
pub fn light_up(
  name: Str,
  site: Str,
  pattern: Str,
  storeys: Int = 1,
  lamps: Int = 1,
) -> TestClient {
  keeper = join(name).client()
  expect adopt(keeper, site).status() == 200
  for _ in 0..storeys {
    expect keeper.post("/towers/{site}/storeys", "").status() == 200
  }

  for _ in 0..lamps {
    expect keeper.post("/towers/{site}/lamps", "").status() == 200
  }

  expect set_pattern(keeper, site, pattern).status() == 200
  keeper
}

pub fn go_to_day(master: TestClient, wanted: Int) {
  for _ in master.get("/coast").int_at("day")..wanted {
    expect master.post("/nights", "").status() == 201
  }
}
