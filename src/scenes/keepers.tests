// Adopting a tower, and giving it up.
import tasks
import server/scenarios { anonymous, day, kill, start, wait }
import ./helpers { adopt, join, light_up, log_in, refusal, set_pattern, with_server }

test "a supporter adopts one free tower, and still has it after a crash" with scenarios {
  with_server(() => {
    (ann, bo) = (join("ann").client(), join("bo").client())
    expect adopt(anonymous(), "gull_ness").status() == 401
    expect adopt(ann, "atlantis").status() == 404
    expect adopt(ann, "gull_ness").text_at("keeper") == "ann"

    kill()
    start([])
    expect refusal(adopt(bo, "gull_ness")) == "409 tower_taken"
    expect refusal(adopt(ann, "far_ness")) == "409 already_a_keeper"
  })
}

test "when two supporters adopt the same tower at once, only one gets it" with scenarios {
  with_server(() => {
    rivals = [join("ann").client(), join("bo").client()]
    statuses =
      simulate(only: [], () => tasks.map(rivals, rival => adopt(rival, "st_orrin").status()))
    expect statuses.sorted() == [200, 409]
  })
}

test "a supporter who adopts two towers at once gets only one" with scenarios {
  with_server(() => {
    ann = join("ann").client()
    wanted: List<Text> = ["st_orrin", "far_ness"]
    statuses = simulate(only: [], () => tasks.map(wanted, site => adopt(ann, site).status()))
    expect statuses.sorted() == [200, 409]
  })
}

test "a tower is given up only by its keeper or the harbor master" with scenarios {
  with_server(() => {
    (ann, bo) = (join("ann").client(), join("bo").client())
    expect adopt(ann, "gull_ness").status() == 200
    expect refusal(bo.delete("/towers/gull_ness/keeper")) == "403 not_your_tower"
    expect bo.get("/towers").text_at("towers.0.keeper") == "ann"

    expect ann.delete("/towers/gull_ness/keeper").status() == 204
    expect adopt(bo, "gull_ness").status() == 200
    expect log_in("master").client().delete("/towers/gull_ness/keeper").status() == 204
    expect bo.get("/towers/gull_ness").json_at("keeper") == "null"
  })
}

test "a change of keeper brings no more hours" with scenarios {
  with_server(() => {
    ann = light_up("ann", "gull_ness", "*-")
    expect refusal(ann.delete("/towers/gull_ness/keeper")) == "409 worked_today"
    expect log_in("master").client().delete("/towers/gull_ness/keeper").status() == 204
    tower = adopt(join("bo").client(), "gull_ness")
    expect tower.int_at("hours_left") == 1 and tower.int_at("lamps") == 1
  })
}

test "a tower goes on shining without a keeper" with scenarios {
  with_server(() => {
    (ann, master) = (light_up("ann", "st_orrin", "*--"), log_in("master").client())
    freed = if each(true, false) {
      ann.delete("/me")
    } else {
      master.delete("/towers/st_orrin/keeper")
    }

    expect freed.status() == 204
    wait(1m)

    tower = master.get("/towers/st_orrin")
    expect tower.json_at("keeper") == "null" and tower.int_at("hours_left") == 1
    expect master.post("/nights", "").status() == 201
    expect master.get("/nights/1").text_at("lights.0.site") == "st_orrin"
  })
}

test "a deleted account's tower is free again" with scenarios {
  with_server(() => {
    (ann, bo) = (join("ann").client(), join("bo").client())
    expect adopt(ann, "gull_ness").status() == 200
    wait(day)
    expect ann.delete("/me").status() == 403  // An old session needs the password.
    expect ann.call("DELETE", "/me", `{"password":"ann password"}`).status() == 204
    wait(1m)
    expect adopt(bo, "gull_ness").text_at("keeper") == "bo"
  })
}

test "a tower that's adopted as the account is deleted ends up free" with scenarios {
  with_server(() => {
    ann = join("ann").client()
    statuses = simulate(only: [], () => tasks.map_index(2, at => {
      if at == 0 { ann.delete("/me").status() } else { adopt(ann, "st_orrin").status() }
    }))

    expect statuses == [204, 200] or statuses == [204, 401]
    wait(1m)
    expect adopt(join("bo").client(), "st_orrin").status() == 200
  })
}

test "neither an old token nor a new account of the same name can work on a tower" with scenarios {
  with_server(() => {
    ann = light_up("ann", "st_orrin", "*--")
    expect ann.post("/logout", "").status() == 204
    expect set_pattern(ann, "st_orrin", "*-").status() == 401

    expect log_in("ann").client().delete("/me").status() == 204
    wait(1m)
    expect refusal(set_pattern(join("ann").client(), "st_orrin", "*-")) == "403 not_your_tower"
  })
}
