// These tests run the real server on a simulated network, disk and clock.
import tasks
import server/scenarios { Reply, TestClient, anonymous, as_user, day, kill, start, wait }

fn with_server(scenario: fn()) {
  scenarios.run(
    main,
    settings: ["HARBOR_MASTER=master", "HARBOR_MASTER_PASSWORD=master password"],
    scenario,
  )
}

fn log_in(name: Str) -> TestClient {
  as_user(name)
    .with_login(anonymous().post("/login", "name={name}&password={name}+password", :form))
}

fn sign_up(name: Str) -> TestClient {
  as_user(name).with_login(anonymous().post("/join", "name={name}&password={name}+password", :form))
}

fn adopt(client: TestClient, site: Str) -> Reply { client.post("/towers/{site}/keeper", "") }

fn refusal(reply: Reply) -> Text { "{reply.status()} {reply.text_at("error")}" }

test "a supporter adopts one free tower, and still has it after a crash" with scenarios {
  with_server(() => {
    (ann, bo) = (sign_up("ann"), sign_up("bo"))
    expect adopt(anonymous(), "gull_ness").status() == 401
    expect adopt(ann, "atlantis").status() == 404
    expect adopt(ann, "gull_ness").text_at("keeper") == "ann"

    kill()
    start([])
    expect refusal(adopt(bo, "gull_ness")) == "409 tower_taken"
    expect refusal(adopt(ann, "far_ness")) == "409 already_a_keeper"
  })
}

test "when two supporters adopt the same tower at once, only one gets it" with scenarios {
  with_server(() => {
    rivals = [sign_up("ann"), sign_up("bo")]
    statuses =
      simulate(only: [], () => tasks.map(rivals, rival => adopt(rival, "st_orrin").status()))
    expect statuses.sorted() == [200, 409]
  })
}

test "a deleted account's tower is free again" with scenarios {
  with_server(() => {
    (ann, bo) = (sign_up("ann"), sign_up("bo"))
    expect adopt(ann, "gull_ness").status() == 200
    wait(day)
    expect ann.delete("/me").status() == 403  // An old session needs the password.
    expect ann.call("DELETE", "/me", `{"password":"ann password"}`).status() == 204
    wait(1m)
    expect adopt(bo, "gull_ness").text_at("keeper") == "bo"
  })
}

test "a tower is given up only by its keeper or the harbor master" with scenarios {
  with_server(() => {
    (ann, bo) = (sign_up("ann"), sign_up("bo"))
    expect adopt(ann, "gull_ness").status() == 200
    expect refusal(bo.delete("/towers/gull_ness/keeper")) == "403 not_your_tower"
    expect bo.get("/towers").text_at("towers.0.keeper") == "ann"

    expect ann.delete("/towers/gull_ness/keeper").status() == 204
    expect adopt(bo, "gull_ness").status() == 200
    expect log_in("master").delete("/towers/gull_ness/keeper").status() == 204
    expect bo.get("/towers/gull_ness").json_at("keeper") == "null"
  })
}
