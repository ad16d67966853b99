// Issuing charts, nightfall, and reading about past nights.
import tasks
import server/scenarios { Reply, day, kill, start, wait }
import ./helpers {
  adopt, fields, go_to_day, join, light_up, log_in, refusal, set_pattern, with_server,
}

// Expects a page of `GET /nights` to have just the nights from `newest` down to `oldest`.
fn expect_nights(page: Reply, newest: Int, oldest: Int) {
  expect page.int_at("nights.size") == newest - oldest + 1
  for night in oldest..=newest { expect page.int_at("nights.{newest - night}.night") == night }
}

test "a chart shows the lights as they were when the harbor master issued it" with scenarios {
  with_server(() => {
    master = log_in("master").client()
    expect refusal(master.post("/charts", "")) == "409 nothing_new"
    ann = light_up("ann", "st_orrin", "*--")
    expect ann.get("/charts").json_at("out_of_date") == `["st_orrin"]`
    expect ann.post("/charts", "").status() == 403
    expect master.post("/charts", "").int_at("edition") == 1
    expect ann.get("/charts").json_at("out_of_date") == "[]"

    expect set_pattern(ann, "st_orrin", "**-").status() == 200
    expect ann.get("/charts").text_at("latest.lights.0.pattern") == "*--"
    expect master.post("/charts", "").text_at("lights.0.pattern") == "**-"
    expect ann.get("/charts/1").text_at("lights.0.pattern") == "*--"
    expect ann.get("/charts/0").int_at("lights.size") == 0
    expect ann.get("/charts/3").status() == 404
  })
}

test "night falls at midnight or when the harbor master calls it, and brings a new day's hours"
    with scenarios {
  with_server(() => {
    ann = light_up("ann", "st_orrin", "*--")
    expect ann.post("/nights", "").status() == 403
    expect log_in("master").client().post("/nights", "").int_at("waited_offshore") == 12
    expect ann.post("/towers/st_orrin/lamps", "").int_at("hours_left") == 3

    wait(14h)  // A scene begins at 09:00.
    expect ann.get("/nights").int_at("nights.size") == 1
    wait(2h)
    expect ann.get("/towers/st_orrin").int_at("hours_left") == 6
    newest = ann.get("/nights?limit=1")
    expect newest.int_at("nights.0.night") == 2
    expect ann.get("/nights?from={newest.text_at("next")}").int_at("nights.0.night") == 1
  })
}

test "if the server was down over several midnights, just one night falls" with scenarios {
  with_server(() => {
    ann = light_up("ann", "st_orrin", "*--")
    wait(1m)
    kill()
    wait(day * 3)
    start([])
    wait(1m)
    expect ann.get("/nights").int_at("nights.size") == 1

    kill()
    start([])
    wait(1m)
    expect ann.get("/nights").int_at("nights.size") == 1
  })
}

test "a job, a chart and a night that are sent at once happen in some order" with scenarios {
  with_server(() => {
    (ann, master) = (join("ann").client(), log_in("master").client())
    expect adopt(ann, "st_orrin").status() == 200
    expect set_pattern(ann, "st_orrin", "*-").status() == 200
    calls = [(ann, "/towers/st_orrin/lamps"), (master, "/charts"), (master, "/nights")]
    replies = simulate(only: [], () => tasks.map(calls, ((client, path)) => client.post(path, "")))
    expect replies[0].status() == 200 and replies[2].status() == 201

    // Either the lamp shone that night, or it came out of the next day's hours.
    has_shone = ann.get("/nights/1").int_at("lights.size") == 1
    expect ann.get("/towers/st_orrin").int_at("hours_left") == if has_shone { 6 } else { 4 }

    if replies[1].status() == 201 {
      expect replies[1].int_at("lights.size") == 1
      expect has_shone or replies[1].int_at("issued_on_day") == 2
    } else {
      expect refusal(replies[1]) == "409 nothing_new"
    }
  })
}

test "whatever fails, a retried job is done once and a retried night falls once" with scenarios {
  with_server(() => {
    (ann, master) = (join("ann").client(), log_in("master").client())
    expect adopt(ann, "gull_ness").status() == 200
    calls = [
      (ann.with_header("idempotency-key", "lamp"), "/towers/gull_ness/lamps"),
      (master.with_header("idempotency-key", "night"), "/nights"),
    ]

    _ = simulate(() => tasks.map(calls, ((client, path)) => client.post(path, "")))
    expect calls.map(((client, path)) => client.post(path, "").status()) == [200, 201]
    expect ann.get("/towers/gull_ness").int_at("lamps") == 1
    expect ann.get("/nights").int_at("nights.size") == 1
  })
}

test "a night's report and logbooks can be read, and are the same after later work and a crash"
    with scenarios {
  with_server(() => {
    (ann, master) = (light_up("ann", "st_orrin", "*--"), log_in("master").client())
    expect ann.get("/nights/1").status() == 404
    expect master.post("/nights", "").status() == 201
    (night, logbook) = (ann.get("/nights/1"), ann.get("/nights/1/ships/12"))
    expect night.int_at("ships.size") == 12 and night.text_at("lights.0.site") == "st_orrin"
    expect logbook.json_at("ship") == night.json_at("ships.11")
      and logbook.int_at("watches.size") == 36
    for ship in [0, 13] { expect ann.get("/nights/1/ships/{ship}").status() == 404 }

    expect set_pattern(ann, "st_orrin", "**-").status() == 200
    expect master.post("/charts", "").status() == 201
    kill()
    start([])
    expect ann.get("/nights/1").body == night.body
      and ann.get("/nights/1/ships/12").body == logbook.body
  })
}

test "nights are listed newest first, twenty to a page unless a limit is given" with scenarios {
  with_server(() => {
    master = log_in("master").client()
    expect fields(master.get("/nights"), "nights next") == "[] null"

    go_to_day(master, 22)
    first_page = master.get("/nights")
    expect_nights(first_page, 21, 2)
    last_page = master.get("/nights?from={first_page.text_at("next")}")
    expect_nights(last_page, 1, 1)
    expect last_page.json_at("next") == "null"

    expect_nights(master.get("/nights?from=3"), 21, 2)
    expect_nights(master.get("/nights?limit=100"), 21, 1)
    for limit in [0, 101] { expect master.get("/nights?limit={limit}").status() == 400 }
  })
}
