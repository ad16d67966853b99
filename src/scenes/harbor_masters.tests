// How harbor masters come and go.
import tasks
import server/scenarios { anonymous, day, start, wait }
import ./helpers { adopt, appoint, join, log_in, refusal, with_server }
import ../main

test "a new HARBOR_MASTER_PASSWORD doesn't change the harbor master's password" with scenarios {
  scenarios.run(main.main, autostart: false, () => {
    start(["HARBOR_MASTER=master", "HARBOR_MASTER_PASSWORD=fog on the water"])
    start(["HARBOR_MASTER=master", "HARBOR_MASTER_PASSWORD=a new tide rises"])
    expect log_in("master", "fog on the water").reply.status() == 200
    expect log_in("master", "a new tide rises").reply.status() == 401
  })
}

test "the only harbor master can't leave" with scenarios {
  with_server(() => {
    master = log_in("master").client()
    expect adopt(master, "st_orrin").status() == 200
    expect refusal(master.delete("/me")) == "409 last_harbor_master"

    wait(1m)
    expect master.get("/towers/st_orrin").text_at("keeper") == "master"
    expect master.post("/nights", "").status() == 201
    expect refusal(anonymous().post("/join", "name=master&password=my+own+password", :form))
      == "409 taken"

    start([])
    expect log_in("master").client().post("/nights", "").status() == 201
  })
}

test "a harbor master is replaced by appointing another, and deleting the old account"
    with scenarios {
  with_server(() => {
    master = log_in("master").client()
    wait(day)
    expect refusal(master.delete("/me")) == "409 last_harbor_master"

    warden = appoint("warden")
    expect warden.delete("/members/master").status() == 403
    expect master.delete("/me").status() == 403  // An old session needs the password.
    expect master.call("DELETE", "/me", `{"password":"a wrong guess"}`).status() == 403
    expect log_in("master").client().delete("/me").status() == 204
    expect master.post("/nights", "").status() == 401
    expect refusal(warden.delete("/me")) == "409 last_harbor_master"
  })
}

test "whoever leaves at once, a harbor master remains, and nobody else is held back"
    with scenarios {
  with_server(() => {
    names = ["master", "warden", "pilot"][..each(1..=3)]
    masters = names.map(name => appoint(name))
    leaving = each(1..=masters.size)
    leavers = [join("ann").client()] + masters[..leaving]
    replies = simulate(only: [], () => tasks.map(leavers, leaver => leaver.delete("/me")))

    expect replies[0].status() == 204
    refusals = replies.filter(reply => reply.status() != 204).map(reply => refusal(reply))
    expect refusals == if leaving == masters.size { ["409 last_harbor_master"] } else { [] }

    start([])
    in_office = masters.count(master => master.post("/nights", "").status() == 201)
    expect in_office == max(masters.size - leaving, 1)
  })
}
