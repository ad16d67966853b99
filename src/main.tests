// These tests run the real server on a simulated network, disk and clock.
import json
import random
import tasks
import server/access_test { Customer }
import server/request_search
import server/scenarios { Reply, TestClient, anonymous, day, kill, start, wait }
import ./scenes/helpers {
  adopt, clean, fields, go_to_day, hours_left, join, light_up, log_in, map_at, refusal, repair,
  set_pattern, set_title, shutter, title_of, with_server,
}
import ./map_reader { expect_clear_harbors }
import ./model

test "anyone can see the coast, and a night's map has its lights and ships" with scenarios {
  with_server(() => {
    expect anonymous().get("/nights/1/map.svg").status() == 404
    _ = light_up("ann", "st_orrin", "*--")
    expect log_in("master").client().post("/nights", "").status() == 201

    coast = anonymous().get("/coast")
    expect coast.int_at("day") == 2 and coast.int_at("map.size") == 30
    expect anonymous().get("/coast/map.svg").header("content-type").starts_with("image/svg+xml")
    (today, night) = (map_at("/coast/map.svg"), map_at("/nights/1/map.svg"))
    expect today.texts(:pattern) == ["*--"] and today.tracks.size == 0
    expect night.texts(:pattern) == ["*--"] and night.tracks.size == 12
  })
}

// On day 1, Ann spends all of her hours on lighting St Orrin, and Bo only adopts The Maiden.
fn light_one_and_adopt_another() -> (TestClient, TestClient) {
  (ann, bo) = (light_up("ann", "st_orrin", "**--", storeys: 0, lamps: 2), join("bo").client())
  expect hours_left(ann, "st_orrin") == 0 and adopt(bo, "the_maiden").status() == 200
  (ann, bo)
}

test "a keeper names their tower with no hours left, and the title outlasts a crash"
    with scenarios {
  with_server(() => {
    (ann, _) = light_one_and_adopt_another()
    before = ann.get("/towers").body
    expect fields(set_title(ann, "st_orrin", "  Old Meg "), "title site range hours_left")
      == `"Old Meg" "st_orrin" 4 0`
    expect ann.get("/towers").body == before.replace("St Orrin", "Old Meg")

    kill()
    start([])
    expect ann.get("/towers").body == before.replace("St Orrin", "Old Meg")
    map = anonymous().get("/coast/map.svg").body
    expect map.contains("Old Meg") and map.contains("The Maiden") and not map.contains("St Orrin")
    expect set_title(ann, "st_orrin", "  Old Meg ").status() == 200
  })
}

test "a title that another tower has or began with is refused" with scenarios {
  with_server(() => {
    (ann, bo) = light_one_and_adopt_another()
    expect set_title(ann, "st_orrin", "Old Meg").status() == 200
    for title in ["old MEG", "St Orrin", "far ness", " Old Meg "] {
      expect refusal(set_title(bo, "the_maiden", title)) == "409 title_taken"
    }

    expect title_of(bo, "the_maiden") == "The Maiden"
    expect fields(set_title(ann, "st_orrin", "OLD MEG"), "title") == `"OLD MEG"`
    expect fields(set_title(ann, "st_orrin", "St Orrin"), "title") == `"St Orrin"`
    expect fields(set_title(bo, "the_maiden", "Old Meg"), "title") == `"Old Meg"`
  })
}

test "a title that's too long, blank or broken is refused, and the old one stays" with scenarios {
  with_server(() => {
    (ann, _) = light_one_and_adopt_another()
    expect set_title(ann, "st_orrin", "Síle's Light on the Rock").status() == 200
    for title in ["Síle's Light on the Rocks", "", "   ", "Old\nMeg"] {
      expect set_title(ann, "st_orrin", title).status() == 400
    }

    for body in [`{}`, `{"title":null}`, `{"title":7}`, `{"title":"\ud800"}`] {
      expect ann.put("/towers/st_orrin/title", body).status() == 400
    }

    expect title_of(ann, "st_orrin") == "Síle's Light on the Rock"
  })
}

test "a title that's invisible, or hides a character, is bad input from anyone" with scenarios {
  with_server(() => {
    (ann, bo) = (join("ann").client(), join("bo").client())
    expect adopt(ann, "st_orrin").status() == 200
    for title in ["\u{a0}", "Far Ness\u{200b}", "\u{202e}Meg", "Old\u{2028}Meg"] {
      expect [ann, bo].map(caller => set_title(caller, "st_orrin", title).status()) == [400, 400]
    }

    expect title_of(ann, "st_orrin") == "St Orrin"
    for title in ["Síle’s Light", "灯台", "F\u{430}r Ness"] {
      expect fields(set_title(ann, "st_orrin", title), "title") == json.quote(title)
    }
  })
}

test "a map shows a title as it was written, and no title can break its XML" with scenarios {
  with_server(() => {
    (ann, master) = (light_one_and_adopt_another().0, log_in("master").client())
    (title, label) = each(
      ("Meg & <Tom>", ">Meg &amp; &lt;Tom&gt;</text>"),
      ("]]>&amp;", ">]]&gt;&amp;amp;</text>"),
      ("Old   Meg", ` xml:space="preserve">Old   Meg</text>`),
      ("Meg\u{fffe}\u{ffff}", ">Meg\u{fffd}\u{fffd}</text>"),
    )
    expect set_title(ann, "st_orrin", title).text_at("title") == title
    go_to_day(master, 2)
    for path in ["/coast/map.svg", "/nights/1/map.svg"] {
      expect anonymous().get(path).body.contains(label)
    }
  })
}

test "only its keeper names a tower, though bad input is refused first" with scenarios {
  with_server(() => {
    (_, bo) = light_one_and_adopt_another()
    for other in [bo, join("di").client(), log_in("master").client()] {
      for site in ["st_orrin", "far_ness"] {
        expect refusal(set_title(other, site, "Old Meg")) == "403 not_your_tower"
      }
    }

    expect refusal(set_title(bo, "st_orrin", "Far Ness")) == "403 not_your_tower"
    expect set_title(bo, "st_orrin", "").status() == 400
    expect set_title(anonymous(), "st_orrin", "").status() == 401
    expect set_title(bo, "atlantis", "").status() == 404
    expect title_of(bo, "st_orrin") == "St Orrin"
  })
}

test "a title isn't work, dates no chart, and stays with a tower that's given up" with scenarios {
  with_server(() => {
    (ann, bo) = light_one_and_adopt_another()
    (di, master) = (join("di").client(), log_in("master").client())
    expect master.post("/charts", "").int_at("edition") == 1
    expect set_title(ann, "st_orrin", "Old Meg").status() == 200
    expect fields(set_title(bo, "the_maiden", "The Candle"), "hours_left") == "6"
    expect master.get("/charts").json_at("out_of_date") == "[]"
    expect refusal(master.post("/charts", "")) == "409 nothing_new"

    expect bo.delete("/towers/the_maiden/keeper").status() == 204
    expect refusal(set_title(bo, "the_maiden", "Still Mine")) == "403 not_your_tower"
    expect title_of(bo, "the_maiden") == "The Candle"
    expect fields(adopt(di, "the_maiden"), "title") == `"The Candle"`
    expect fields(set_title(di, "the_maiden", "Wee Tam"), "title") == `"Wee Tam"`
  })
}

test "a title stays when its keeper leaves, is removed or is relieved" with scenarios {
  with_server(() => {
    (ann, master) = (light_one_and_adopt_another().0, log_in("master").client())
    expect set_title(ann, "st_orrin", "Old Meg").status() == 200
    path = each("/me", "/members/ann", "/towers/st_orrin/keeper")
    caller = if path == "/me" { ann } else { master }
    expect caller.delete(path).status() == 204
    wait(day)
    expect fields(master.get("/towers/st_orrin"), "keeper title") == `null "Old Meg"`
  })
}

test "when two keepers send the same title at once, only one gets it" with scenarios {
  with_server(() => {
    (ann, bo) = light_one_and_adopt_another()
    rivals = [(ann, "st_orrin"), (bo, "the_maiden")]
    replies = simulate(only: [], () => {
      tasks.map(rivals, ((keeper, site)) => set_title(keeper, site, "Old Meg"))
    })

    loser = if replies[0].status() == 200 { 1 } else { 0 }
    expect replies[1 - loser].status() == 200 and refusal(replies[loser]) == "409 title_taken"
    expect rivals.map(((keeper, site)) => title_of(keeper, site))
      == if loser == 1 { ["Old Meg", "The Maiden"] } else { ["St Orrin", "Old Meg"] }
  })
}

test "later nights' stories and maps have a tower's title, and their fields have its site"
    with scenarios {
  with_server(() => {
    (ann, master) = (light_one_and_adopt_another().0, log_in("master").client())
    expect set_title(ann, "st_orrin", "Old Meg").status() == 200
    go_to_day(master, 31)

    var ships_that_saw_it = 0
    for number in 1..=30 {
      (night, map) = (ann.get("/nights/{number}"), anonymous().get("/nights/{number}/map.svg"))
      expect fields(night, "lights.size lights.0.site") == `1 "st_orrin"`
      expect map.body.contains(">Old Meg<")
      expect not night.contains("St Orrin") and not map.contains("St Orrin")
      for at in 0..12 {
        story = night.text_at("ships.{at}.story")
        if not story.contains("Old Meg") { continue }
        ships_that_saw_it += 1
        expect story.ends_with("She saw Old Meg, but nothing on her chart fitted it.")

        logbook = ann.get("/nights/{number}/ships/{at + 1}")
        expect logbook.text_at("ship.story") == story and map.contains(story)
        seen = json.decode<model.Logbook>(logbook.body).watches.filter_map(watch => watch.sighting)
        expect not seen.is_empty() and seen.all(sighting => sighting.light == "st_orrin")
      }
    }

    expect ships_that_saw_it > 0
  })
}

// Every report, map and logbook of the first nights.
fn records_through(client: TestClient, last_night: Int) -> List<Text> {
  var paths = List<Text>()
  for night in 1..=last_night {
    paths += ["/nights/{night}", "/nights/{night}/map.svg"]
    for ship in 1..=12 { paths.push("/nights/{night}/ships/{ship}") }
  }

  paths.map(path => client.get(path).body)
}

test "a night keeps the titles that it was reported with, even once another tower has one"
    with scenarios {
  with_server(() => {
    (ann, bo) = light_one_and_adopt_another()
    master = log_in("master").client()
    go_to_day(master, 2)
    for _ in 0..2 {
      expect ann.post("/towers/st_orrin/storeys", "").status() == 200
    }

    go_to_day(master, 4)
    expect set_title(ann, "st_orrin", "Old Meg").status() == 200
    go_to_day(master, 8)
    reported = records_through(ann, 7)
    for title in ["St Orrin", "Old Meg"] {
      expect reported.any(record => record.contains("She saw {title},"))
    }

    expect set_title(ann, "st_orrin", "Wee Tam").status() == 200
    expect set_title(bo, "the_maiden", "Old Meg").status() == 200
    kill()
    start([])
    expect records_through(ann, 7) == reported
  })
}

test "a short title leaves all of Far Ness's beats on the maps" with scenarios {
  with_server(() => {
    ann = light_up("ann", "far_ness", "***---*---*-")
    expect set_title(ann, "far_ness", "Meg").status() == 200
    expect map_at("/coast/map.svg").whole(:pattern) == ["***---*---*-"]

    expect set_pattern(ann, "far_ness", "**---*--").status() == 200
    expect set_title(ann, "far_ness", "Hope").status() == 200
    go_to_day(log_in("master").client(), 2)
    for path in ["/coast/map.svg", "/nights/1/map.svg"] {
      expect map_at(path).whole(:pattern) == ["**---*--"]
    }
  })
}

test "a fresh coast's harbors are clear" with scenarios {
  with_server(() => expect_clear_harbors(map_at("/coast/map.svg")))
}

test "long patterns at The Needle and Tarn Quay leave their harbors clear" with scenarios {
  with_server(() => {
    _ = light_up("ann", "the_needle", "***---*---*-")
    bo = light_up("bo", "tarn_quay", "***---*---*-")
    expect set_title(bo, "tarn_quay", "Síle's Light on the Rock").status() == 200
    go_to_day(log_in("master").client(), 2)
    for path in ["/coast/map.svg", "/nights/1/map.svg"] {
      drawing = map_at(path)
      expect_clear_harbors(drawing)
      expect drawing.whole(:pattern) == ["***---*---*-", "***---*---*-"]
      for title in ["The Needle", "Síle's Light on the Rock"] {
        expect drawing.whole(:title).has(title)
      }
    }
  })
}

// A keeper with a lit tower, on a coast that has a chart and a night behind it.
fn set_up_keeper(name: Str) -> Customer {
  site = if name == access_test.names[0] { "st_orrin" } else { "cape_sorrow" }
  (keeper, master) = (light_up(name, site, "*--"), log_in("master").client())
  expect master.post("/charts", "").status() == 201
  expect master.post("/nights", "").status() == 201
  expect keeper.put("/towers/{site}/sectors", `{"s":"red"}`).status() == 200
  expect set_title(keeper, site, "Light of {site}").status() == 200
  Customer { people: [keeper], staff: [master] }
}

// The search seldom meets a gale by chance, so the first keeper plays through one, beside a
// neighbor.
fn set_up_weathered_keeper(name: Str) -> Customer {
  customer = set_up_keeper(name)
  if name != access_test.names[0] { return customer }
  (keeper, master) = (customer.people[0], customer.staff[0])
  _ = light_up("neighbor", "kettle_ness", "**-")
  go_to_day(master, 15)
  expect shutter(keeper, "st_orrin").status() == 200
  go_to_day(master, 16)
  expect repair(keeper, "kettle_ness", 2).status() == 200
  customer
}

// This sends thousands of generated requests, and fails if one breaks a rule in state.stet, causes
// a panic or gets a 500.
test "no sequence of requests breaks a rule" (seed: request_search.Seed) with scenarios {
  set_time_limit(120s)
  request_search.run(with_server, seed, set_up_weathered_keeper)
}

test "a guest can't change anything, or read who keeps the towers" with scenarios {
  with_server(() => {
    _ = set_up_keeper(access_test.names[0])
    for path in ["/towers", "/towers/st_orrin", "/charts", "/charts/1", "/nights", "/nights/1"] {
      expect anonymous().get(path).status() == 401
    }

    for path in ["/charts", "/nights", "/towers/st_orrin/lamps", "/towers/st_orrin/storeys"] {
      expect anonymous().post(path, "").status() == 401
    }

    for job in ["cleaning", "repairs", "shutters"] {
      expect anonymous().post("/towers/st_orrin/{job}", "").status() == 401
    }
  })
}

// Four neighbors, whose lights reach the same ships.
const ruins: List<model.Tower> = [
  model.Tower {
    site: "widows_point",
    titles: ["Widow's Point"],
    place: model.Place { x: 21, y: 13 },
    cliff: 2,
    first_gale: 10,
  },
  model.Tower {
    site: "st_orrin",
    titles: ["St Orrin"],
    place: model.Place { x: 30, y: 16 },
    cliff: 1,
    first_gale: 15,
  },
  model.Tower {
    site: "cape_sorrow",
    titles: ["Cape Sorrow"],
    place: model.Place { x: 37, y: 13 },
    cliff: 2,
    first_gale: 15,
  },
  model.Tower {
    site: "black_tooth",
    titles: ["Black Tooth"],
    place: model.Place { x: 44, y: 17 },
    cliff: 0,
    first_gale: 20,
  },
]

fn draw_job(edit rng: random.Rng) -> model.Job {
  match rng.below(6) {
    0 | 1 => :storey
    2 | 3 => :lamp
    4 => :pattern(["*--", "-*-", "**--", "-*-**--"][rng.below(4)])
    else => :seaward(["white", "red", "green", "dark"][rng.below(4)])
  }
}

fn send_job(keeper: TestClient, site: Str, job: model.Job) -> Reply {
  match job {
    :storey => keeper.post("/towers/{site}/storeys", "")
    :lamp => keeper.post("/towers/{site}/lamps", "")
    :pattern(beats) => set_pattern(keeper, site, beats)
    :seaward(color) => {
      sectors = json.object().put("sw", color).put("s", color).put("se", color).finish()
      keeper.put("/towers/{site}/sectors", sectors)
    }
  }
}

// Sends a drawn job of upkeep, and holds its reply and every tower to the model.
fn expect_true_upkeep(
  keepers: [TestClient],
  edit standing: List<model.Tower>,
  today: Int,
  edit rng: random.Rng,
) {
  own = rng.below(4)
  at = if rng.below(2) == 0 { own } else { rng.below(4) }
  (keeper, site, hours) = (keepers[own], ruins[at].site, rng.between(1, 6))
  (job, reply) = match rng.below(4) {
    0 => (model.Upkeep.cleaning, clean(keeper, site))
    1 => (model.Upkeep.repairs(hours), repair(keeper, site, hours))
    else => (model.Upkeep.shutters, shutter(keeper, site))
  }

  answer: Text = if reply.status() == 200 { "200" } else { refusal(reply) }
  expect answer == model.keep_up(edit standing, own, at, job, today)
  for tower in standing {
    expect fields(keeper.get("/towers/{tower.site}"), "hours_left soot damage shuttered")
      == "{tower.hours_left} {tower.soot} {tower.damage} {tower.is_shuttered}"
  }
}

const tried_titles: List<Text> = [
  "Old Meg",
  " OLD MEG ",
  "Síle",
  "SÍLE",
  "St Orrin",
  "cape sorrow",
  " ",
  "Old\nMeg",
  "Old Meg\u{200b}",
  "\u{a0}",
]

// Sends a drawn title, and holds its reply and the tower to the model.
fn expect_true_naming(
  keepers: [TestClient],
  edit standing: List<model.Tower>,
  edit rng: random.Rng,
) {
  own = rng.below(4)
  at = if rng.below(2) == 0 { own } else { rng.below(4) }
  (keeper, site, title) = (keepers[own], ruins[at].site, tried_titles[rng.below(tried_titles.size)])
  expect set_title(keeper, site, title).status() == model.name_tower(edit standing, own, at, title)
  expect title_of(keeper, site) == standing[at].title()
}

fn tower_at(among: [model.Tower], site: Str) -> model.Tower {
  among.first_where(tower => tower.site == site) else panic("nobody has worked on that tower")
}

// Each sighting has to come from the towers as they stand, and be read by the ship's own chart.
fn expect_true_sightings(
  logbook: model.Logbook,
  fog: model.Fog,
  standing: [model.Tower],
  charted: [model.Tower],
) {
  for watch in logbook.watches {
    sighting = watch.sighting else continue
    source = tower_at(standing, sighting.light)
    (east, south) = (watch.position.x - source.place.x, watch.position.y - source.place.y)
    expect source.could_give(sighting, east, south, fog) and sighting.fragment.size == fog.beats

    for site in sighting.considered {
      candidate = tower_at(charted, site)
      expect candidate.could_give(sighting, east, south, :haze)
      if sighting.verdict != "unsure" {
        expect watch.reckoning
          == model.Place { x: candidate.place.x + east, y: candidate.place.y + south }
      }
    }
  }
}

test "three weeks of drawn work, charts and nights agree with a plain model" (seed: Int)
    with scenarios {
  set_time_limit(120s)
  with_server(() => {
    (master, keepers) =
      (log_in("master").client(), ["ann", "bo", "cy", "di"].map(name => join(name).client()))
    for at, ruin in ruins { expect adopt(keepers[at], ruin.site).status() == 200 }

    var rng = random.new(seed), standing = copy ruins, issue_days = List<Int>()
    var editions: List<List<model.Tower>> = [ruins]
    for today in 1..=21 {
      for _ in 0..12 {
        if rng.below(3) == 0 { expect_true_naming(keepers, edit standing, edit rng) }

        // The first week all goes on building, so that ships have lights to see.
        if today > 7 { expect_true_upkeep(keepers, edit standing, today, edit rng) }

        (at, job) = (rng.below(4), draw_job(edit rng))
        status = send_job(keepers[at], ruins[at].site, job).status()
        expect status == if standing[at].work(job) { 200 } else { 409 }
        expect master.get("/towers/{ruins[at].site}").int_at("hours_left")
          == standing[at].hours_left

        // Charts are issued between jobs, so a day may have several, and its last may be out of
        // date.
        if rng.below(12) == 0 and master.get("/charts").int_at("out_of_date.size") > 0 {
          expect master.post("/charts", "").int_at("edition") == editions.size
          editions.push(standing.map(tower => tower.as_charted()))
          issue_days.push(today)
        }
      }

      night = master.post("/nights", "")
      air = model.Fog.from_name(night.text_at("weather.fog")) else panic("not a fog")
      for ship in 1..=12 {
        logbook = json.decode<model.Logbook>(master.get("/nights/{today}/ships/{ship}").body)
        vessel = model.Vessel.from_name(logbook.ship.vessel) else panic("not a vessel")
        edition = issue_days.count(issued => issued <= today - vessel.days_at_sea)
        expect logbook.ship.chart_edition == edition
        expect_true_sightings(logbook, air, standing, editions[edition])
      }

      for edit tower in standing { tower.pass_night(today) }
    }
  })
}
