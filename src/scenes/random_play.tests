// Plays at random, and compares what the server does with the plain version in model.tests.
import json
import random
import server/scenarios { Reply, TestClient }
import ./helpers {
  adopt, clean, fields, join, log_in, refusal, repair, set_pattern, set_title, shutter, title_of,
  with_server,
}
import ../model

// Four neighbors, whose lights reach the same ships.
const ruins: List<model.Tower> = [
  model.Tower {
    site: "widows_point",
    titles: ["Widow's Point"],
    place: model.Place { x: 21, y: 13 },
    cliff: 2,
    first_gale: 10,
  },
  model.Tower {
    site: "st_orrin",
    titles: ["St Orrin"],
    place: model.Place { x: 30, y: 16 },
    cliff: 1,
    first_gale: 15,
  },
  model.Tower {
    site: "cape_sorrow",
    titles: ["Cape Sorrow"],
    place: model.Place { x: 37, y: 13 },
    cliff: 2,
    first_gale: 15,
  },
  model.Tower {
    site: "black_tooth",
    titles: ["Black Tooth"],
    place: model.Place { x: 44, y: 17 },
    cliff: 0,
    first_gale: 20,
  },
]

const tried_titles: List<Text> = [
  "Old Meg",
  " OLD MEG ",
  "Síle",
  "SÍLE",
  "St Orrin",
  "cape sorrow",
  " ",
  "Old\nMeg",
  "Old Meg\u{200b}",
  "\u{a0}",
]

fn draw_job(edit rng: random.Rng) -> model.Job {
  match rng.below(6) {
    0 | 1 => :storey
    2 | 3 => :lamp
    4 => :pattern(["*--", "-*-", "**--", "-*-**--"][rng.below(4)])
    else => :seaward(["white", "red", "green", "dark"][rng.below(4)])
  }
}

fn send_job(keeper: TestClient, site: Str, job: model.Job) -> Reply {
  match job {
    :storey => keeper.post("/towers/{site}/storeys", "")
    :lamp => keeper.post("/towers/{site}/lamps", "")
    :pattern(beats) => set_pattern(keeper, site, beats)
    :seaward(color) => {
      sectors = json.object().put("sw", color).put("s", color).put("se", color).finish()
      keeper.put("/towers/{site}/sectors", sectors)
    }
  }
}

// Sends a drawn job of upkeep, and holds its reply and every tower to the model.
fn expect_true_upkeep(
  keepers: [TestClient],
  edit standing: List<model.Tower>,
  today: Int,
  edit rng: random.Rng,
) {
  own = rng.below(4)
  at = if rng.below(2) == 0 { own } else { rng.below(4) }
  (keeper, site, hours) = (keepers[own], ruins[at].site, rng.between(1, 6))
  (job, reply) = match rng.below(4) {
    0 => (model.Upkeep.cleaning, clean(keeper, site))
    1 => (model.Upkeep.repairs(hours), repair(keeper, site, hours))
    else => (model.Upkeep.shutters, shutter(keeper, site))
  }

  answer: Text = if reply.status() == 200 { "200" } else { refusal(reply) }
  expect answer == model.keep_up(edit standing, own, at, job, today)
  for tower in standing {
    expect fields(keeper.get("/towers/{tower.site}"), "hours_left soot damage shuttered")
      == "{tower.hours_left} {tower.soot} {tower.damage} {tower.is_shuttered}"
  }
}

// Sends a drawn title, and holds its reply and the tower to the model.
fn expect_true_naming(
  keepers: [TestClient],
  edit standing: List<model.Tower>,
  edit rng: random.Rng,
) {
  own = rng.below(4)
  at = if rng.below(2) == 0 { own } else { rng.below(4) }
  (keeper, site, title) = (keepers[own], ruins[at].site, tried_titles[rng.below(tried_titles.size)])
  expect set_title(keeper, site, title).status() == model.name_tower(edit standing, own, at, title)
  expect title_of(keeper, site) == standing[at].title()
}

fn tower_at(among: [model.Tower], site: Str) -> model.Tower {
  among.first_where(tower => tower.site == site) else panic("nobody has worked on that tower")
}

// Each sighting has to come from the towers as they stand, and be read by the ship's own chart.
fn expect_true_sightings(
  logbook: model.Logbook,
  fog: model.Fog,
  standing: [model.Tower],
  charted: [model.Tower],
) {
  for watch in logbook.watches {
    sighting = watch.sighting else continue
    source = tower_at(standing, sighting.light)
    (east, south) = (watch.position.x - source.place.x, watch.position.y - source.place.y)
    expect source.could_give(sighting, east, south, fog) and sighting.fragment.size == fog.beats

    for site in sighting.considered {
      candidate = tower_at(charted, site)
      expect candidate.could_give(sighting, east, south, :haze)
      if sighting.verdict != "unsure" {
        expect watch.reckoning
          == model.Place { x: candidate.place.x + east, y: candidate.place.y + south }
      }
    }
  }
}

test "three weeks of drawn work, charts and nights agree with a plain model" (seed: Int)
    with scenarios {
  set_time_limit(120s)
  with_server(() => {
    (master, keepers) =
      (log_in("master").client(), ["ann", "bo", "cy", "di"].map(name => join(name).client()))
    for at, ruin in ruins { expect adopt(keepers[at], ruin.site).status() == 200 }

    var rng = random.new(seed), standing = copy ruins, issue_days = List<Int>()
    var editions: List<List<model.Tower>> = [ruins]
    for today in 1..=21 {
      for _ in 0..12 {
        if rng.below(3) == 0 { expect_true_naming(keepers, edit standing, edit rng) }

        // The first week all goes on building, so that ships have lights to see.
        if today > 7 { expect_true_upkeep(keepers, edit standing, today, edit rng) }

        (at, job) = (rng.below(4), draw_job(edit rng))
        status = send_job(keepers[at], ruins[at].site, job).status()
        expect status == if standing[at].work(job) { 200 } else { 409 }
        expect master.get("/towers/{ruins[at].site}").int_at("hours_left")
          == standing[at].hours_left

        // Charts are issued between jobs, so a day may have several, and its last may be out of
        // date.
        if rng.below(12) == 0 and master.get("/charts").int_at("out_of_date.size") > 0 {
          expect master.post("/charts", "").int_at("edition") == editions.size
          editions.push(standing.map(tower => tower.as_charted()))
          issue_days.push(today)
        }
      }

      night = master.post("/nights", "")
      air = model.Fog.from_name(night.text_at("weather.fog")) else panic("not a fog")
      for ship in 1..=12 {
        logbook = json.decode<model.Logbook>(master.get("/nights/{today}/ships/{ship}").body)
        vessel = model.Vessel.from_name(logbook.ship.vessel) else panic("not a vessel")
        edition = issue_days.count(issued => issued <= today - vessel.days_at_sea)
        expect logbook.ship.chart_edition == edition
        expect_true_sightings(logbook, air, standing, editions[edition])
      }

      for edit tower in standing { tower.pass_night(today) }
    }
  })
}
