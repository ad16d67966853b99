// Soot and gales, and the cleaning, shutters and repairs that they call for.
import tasks
import server/scenarios { TestClient, anonymous, kill, start, wait }
import ./helpers {
  adopt, clean, damaged, fields, go_to_day, hours_left, join, light_up, log_in, map_at, refusal,
  repair, set_pattern, shutter, with_server,
}

const first_gale = `{"night":10,"sites":["gull_ness","saltby_pier","the_maiden","widows_point"]}`
const second_gale = `{"night":15,"sites":["kettle_ness","st_orrin","firth_head","cape_sorrow"]}`

data Players { ann: TestClient, bo: TestClient, cy: TestClient, di: TestClient, master: TestClient }

// Plays into day 2. Ann lights Gull Ness, Bo The Maiden and Cy St Orrin, and all are charted. Di
// keeps nothing.
fn play_opening() -> Players {
  ann = light_up("ann", "gull_ness", "**--", storeys: 0, lamps: 2)
  bo = light_up("bo", "the_maiden", "*--", storeys: 0)
  cy = light_up("cy", "st_orrin", "***-", storeys: 0)
  master = log_in("master").client()
  go_to_day(master, 2)
  for _ in 0..2 {
    expect ann.post("/towers/gull_ness/storeys", "").status() == 200
  }

  expect master.post("/charts", "").int_at("edition") == 1
  Players { ann, bo, cy, di: join("di").client(), master }
}

// Plays into day 11. Gull Ness shone through the gale, and The Maiden was cleaned and shuttered.
fn play_first_gale() -> Players {
  players = play_opening()
  go_to_day(players.master, 10)
  expect clean(players.bo, "the_maiden").status() == 200
  expect shutter(players.bo, "the_maiden").status() == 200
  go_to_day(players.master, 11)
  players
}

test "each night's soot takes a mile off the lamps' reach, down to six" with scenarios {
  with_server(() => {
    Players { ann, master, .. } = play_opening()
    for (today, expected) in [
      (2, "1 8 8 5"),
      (3, "2 7 7 4"),
      (5, "4 6 6 4"),
      (9, "8 6 6 4"),
      (10, "8 6 6 4"),
    ] {
      go_to_day(master, today)
      expect fields(ann.get("/towers/gull_ness"), "soot lamp_reach range colored_range") == expected
    }

    expect fields(ann.get("/towers/far_ness"), "soot lamp_reach") == "0 0"
  })
}

test "charts ignore soot" with scenarios {
  with_server(() => {
    master = play_opening().master
    expect fields(master.get("/charts/1"), "lights.0.range lights.0.colored_range") == "9 6"
    go_to_day(master, 3)
    expect master.get("/charts").json_at("out_of_date") == "[]"
    expect refusal(master.post("/charts", "")) == "409 nothing_new"
  })
}

test "cleaning takes two hours, and brings the whole light back" with scenarios {
  with_server(() => {
    Players { ann, master, .. } = play_opening()
    expect refusal(clean(ann, "gull_ness")) == "409 not_enough_hours"
    expect refusal(clean(ann, "far_ness")) == "409 nothing_to_do"
    expect fields(ann.get("/towers/gull_ness"), "soot hours_left") == "1 1"

    go_to_day(master, 10)
    expect fields(clean(ann, "gull_ness"), "soot lamp_reach range colored_range hours_left")
      == "0 9 9 6 4"
    expect refusal(clean(ann, "gull_ness")) == "409 nothing_to_do"
  })
}

test "any keeper may clean any tower, with their own tower's hours" with scenarios {
  with_server(() => {
    Players { ann, bo, cy, di, master } = play_opening()
    go_to_day(master, 3)
    expect refusal(clean(di, "gull_ness")) == "403 not_a_keeper"
    expect refusal(clean(master, "far_ness")) == "403 not_a_keeper"
    expect fields(clean(bo, "gull_ness"), "site soot hours_left") == `"gull_ness" 0 6`
    expect fields(bo.get("/towers/the_maiden"), "soot hours_left") == "2 4"
    expect refusal(bo.delete("/towers/the_maiden/keeper")) == "409 worked_today"
    expect ann.delete("/towers/gull_ness/keeper").status() == 204
    expect refusal(clean(ann, "the_maiden")) == "403 not_a_keeper"

    go_to_day(master, 4)
    expect cy.get("/towers/gull_ness").int_at("soot") == 1
    expect fields(clean(cy, "gull_ness"), "keeper soot hours_left") == "null 0 6"
  })
}

test "anyone can read when the next gale comes, which may be tonight" with scenarios {
  with_server(() => {
    master = log_in("master").client()
    for (today, expected) in [(1, first_gale), (10, first_gale), (11, second_gale)] {
      go_to_day(master, today)
      expect anonymous().get("/coast").json_at("next_gale") == expected
    }
  })
}

test "a gale sets the damage of the towers that shone, and the old jobs work meanwhile"
    with scenarios {
  with_server(() => {
    Players { ann, master, .. } = play_opening()
    go_to_day(master, 10)
    wait(16h)  // This night falls at midnight.
    expect damaged(ann, 10) == `["gull_ness","the_maiden"]`
    expect fields(ann.get("/towers/gull_ness"), "damage same_pattern_as") == "8 []"
    expect fields(ann.get("/towers/the_maiden"), "damage showing") == `4 "*-"`

    expect repair(ann, "gull_ness", 1).status() == 200
    expect set_pattern(ann, "gull_ness", "*---").status() == 200
    expect fields(ann.post("/towers/gull_ness/storeys", ""), "damage pattern showing")
      == `7 "*---" "*-"`

    go_to_day(master, 25)
    expect [5, 11, 15, 20].map(night => damaged(ann, night)) == ["[]", "[]", `["st_orrin"]`, "[]"]
    expect master.post("/nights", "").json_at("damaged") == `["gull_ness","the_maiden"]`
    expect fields(ann.get("/towers"), "towers.0.damage towers.2.damage") == "10 4"
  })
}

test "its keeper may shutter a tower against a gale, and it's dark that night" with scenarios {
  with_server(() => {
    Players { bo, cy, di, master, .. } = play_opening()
    go_to_day(master, 9)
    expect refusal(shutter(bo, "the_maiden")) == "409 no_gale"
    go_to_day(master, 10)
    expect refusal(shutter(cy, "st_orrin")) == "409 no_gale"
    for other in [cy, di, master] {
      expect refusal(shutter(other, "the_maiden")) == "403 not_your_tower"
    }

    expect clean(bo, "the_maiden").status() == 200
    for _ in 0..2 {
      expect fields(shutter(bo, "the_maiden"), "shuttered hours_left showing range colored_range")
        == "true 2 null null null"
    }

    expect fields(bo.get("/towers/the_maiden"), "pattern lamp_reach") == `"*--" 6`
    expect bo.get("/charts").json_at("out_of_date") == "[]"
    expect map_at("/coast/map.svg").texts(:pattern) == ["**--", "***-"]

    go_to_day(master, 11)
    expect fields(bo.get("/nights/10"), "lights.size lights.0.site lights.1.site")
      == `2 "gull_ness" "st_orrin"`
    for ship in 1..=12 {
      expect not fields(bo.get("/nights/10/ships/{ship}"), "watches")
        .contains(`"light":"the_maiden"`)
    }

    expect map_at("/nights/10/map.svg").texts(:pattern) == ["**--", "***-"]
    expect damaged(bo, 10) == `["gull_ness"]`
  })
}

test "a ruin may be shuttered, and stays so until dawn, even if it's lit and freed" with scenarios {
  with_server(() => {
    (ann, master) = (join("ann").client(), log_in("master").client())
    expect adopt(ann, "gull_ness").status() == 200
    go_to_day(master, 10)
    expect fields(shutter(ann, "gull_ness"), "hours_left") == "4"
    expect ann.post("/towers/gull_ness/lamps", "").status() == 200
    expect fields(set_pattern(ann, "gull_ness", "*--"), "showing") == "null"

    expect master.delete("/towers/gull_ness/keeper").status() == 204
    expect fields(master.get("/towers/gull_ness"), "shuttered hours_left") == "true 1"
    expect map_at("/coast/map.svg").caption.text == "Day 10. Towers lit: 0."

    go_to_day(master, 11)
    expect fields(master.get("/towers/gull_ness"), "shuttered soot damage showing")
      == `false 0 0 "*--"`
    expect map_at("/coast/map.svg").caption.text == "Day 11. Towers lit: 1."
  })
}

test "shutters that race the night either save the tower, or are refused and cost nothing"
    with scenarios {
  with_server(() => {
    Players { ann, master, .. } = play_opening()
    go_to_day(master, 10)
    calls = [(ann, "/towers/gull_ness/shutters"), (master, "/nights")]
    replies = simulate(only: [], () => tasks.map(calls, ((client, path)) => client.post(path, "")))

    was_in_time = replies[0].status() == 200
    expect was_in_time or refusal(replies[0]) == "409 no_gale"
    expect ann.get("/nights/10").int_at("lights.size") == if was_in_time { 2 } else { 3 }
    expect fields(ann.get("/towers/gull_ness"), "shuttered hours_left damage")
      == if was_in_time { "false 6 0" } else { "false 6 8" }
  })
}

test "a damaged tower shows the reserve light, and ships learn of it from their charts"
    with scenarios {
  with_server(() => {
    master = play_first_gale().master
    if each(true, false) {
      kill()
      start([])
    }

    expect fields(master.get("/towers/the_maiden"), "shuttered soot damage") == "false 0 0"
    expect fields(master.get("/towers/gull_ness"), "damage storeys lamps pattern showing")
      == `8 2 2 "**--" "*-"`
    expect master.get("/coast").json_at("next_gale") == second_gale
    expect master.get("/charts").json_at("out_of_date") == `["gull_ness"]`
    expect master.post("/charts", "").status() == 201
    expect fields(master.get("/charts/2"), "lights.0.pattern lights.0.range") == `"*-" 9`
    expect master.get("/charts/1").text_at("lights.0.pattern") == "**--"

    go_to_day(master, 12)
    expect map_at("/nights/11/map.svg").texts(:pattern) == ["*-", "*--", "***-"]
    night = master.get("/nights/11")
    for at in 0..12 {
      is_smack = night.text_at("ships.{at}.vessel") == "smack"
      expect night.int_at("ships.{at}.chart_edition") == if is_smack { 2 } else { 1 }
    }
  })
}

test "the reserve light makes no twins, and leaves a charted `*-` up to date" with scenarios {
  with_server(() => {
    _ = light_up("ann", "gull_ness", "-*-*", storeys: 0)
    _ = light_up("bo", "the_maiden", "*--", storeys: 0)
    master = log_in("master").client()
    expect master.post("/charts", "").status() == 201

    go_to_day(master, 11)
    for site in ["gull_ness", "the_maiden"] {
      expect fields(master.get("/towers/{site}"), "damage showing same_pattern_as") == `4 "*-" []`
    }

    expect master.get("/charts").json_at("out_of_date") == `["the_maiden"]`
  })
}

test "repairs cost just the hours removed, and the last brings the chosen pattern back"
    with scenarios {
  with_server(() => {
    Players { ann, bo, di, master, .. } = play_first_gale()
    expect master.post("/charts", "").status() == 201
    go_to_day(master, 12)
    for hours in [-1, 0, 7] { expect repair(ann, "gull_ness", hours).status() == 400 }
    expect refusal(repair(di, "gull_ness", 1)) == "403 not_a_keeper"
    expect fields(repair(ann, "gull_ness", 6), "damage hours_left showing") == `2 0 "*-"`
    expect refusal(repair(ann, "gull_ness", 1)) == "409 not_enough_hours"
    expect ann.get("/charts").json_at("out_of_date") == "[]"

    expect bo.post("/towers/the_maiden/lamps", "").int_at("hours_left") == 3
    expect fields(repair(bo, "gull_ness", 5), "damage showing") == `0 "**--"`
    expect hours_left(bo, "the_maiden") == 1
    expect refusal(repair(ann, "gull_ness", 1)) == "409 nothing_to_do"
    expect ann.get("/charts").json_at("out_of_date") == `["gull_ness"]`
    expect damaged(ann, 10) == `["gull_ness"]`
  })
}

test "repairs are refused for bad input, then for keeping no tower, then for lack of need"
    with scenarios {
  with_server(() => {
    di = join("di").client()
    expect repair(di, "st_orrin", 7).status() == 400
    expect refusal(repair(di, "st_orrin", 1)) == "403 not_a_keeper"
    expect adopt(di, "far_ness").status() == 200
    expect refusal(repair(di, "st_orrin", 1)) == "409 nothing_to_do"
    expect di.delete("/towers/far_ness/keeper").status() == 204  // A refusal isn't work.
  })
}

test "two helpers who repair at once pay for the damage once between them" with scenarios {
  with_server(() => {
    Players { bo, cy, .. } = play_first_gale()
    helpers = [bo, cy]
    statuses = simulate(
      only: [],
      () => tasks.map(helpers, helper => repair(helper, "gull_ness", 6).status()),
    )
    expect statuses == [200, 200]
    expect fields(bo.get("/towers/gull_ness"), "damage hours_left") == "0 6"
    expect [hours_left(bo, "the_maiden"), hours_left(cy, "st_orrin")].sorted() == [0, 4]
  })
}

test "whatever fails, a retried repair is done once and paid for once" with scenarios {
  with_server(() => {
    cy = play_first_gale().cy
    retrying = cy.with_header("idempotency-key", "repair")
    _ = simulate(() => repair(retrying, "gull_ness", 3))
    expect (cy.get("/towers/gull_ness").int_at("damage"), hours_left(cy, "st_orrin")) is (8, 6)
      | (5, 3)

    expect repair(retrying, "gull_ness", 3).status() == 200
    expect fields(cy.get("/towers/gull_ness"), "damage hours_left") == "5 6"
    expect hours_left(cy, "st_orrin") == 3
  })
}
