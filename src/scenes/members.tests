// The harbor master lists the members, and removes them.
import tasks
import server/scenarios { TestClient, anonymous, as_user, kill, start, wait }
import ./helpers {
  adopt, appoint, hours_left, join, light_up, log_in, refusal, set_title, with_server,
}

fn listed_names(master: TestClient) -> List<Text> {
  reply = master.get("/members")
  List.filled_by(reply.int_at("members.size"), at => reply.text_at("members.{at}.name"))
}

test "only the harbor master lists the members, who needn't keep a tower" with scenarios {
  with_server(() => {
    (mo, master) = (join("mo").client(), log_in("master").client())
    expect adopt(mo, "st_orrin").status() == 200
    expect set_title(mo, "st_orrin", "Old Meg").status() == 200
    expect mo.delete("/towers/st_orrin/keeper").status() == 204
    ann = join("ann").client()
    expect adopt(ann, "st_orrin").status() == 200
    zed = join("Zed").client()

    expect master.get("/members").body
      == `{"members":[`
        + `{"name":"Zed","harbor_master":false,"tower":null},`
        + `{"name":"ann","harbor_master":false,"tower":"st_orrin"},`
        + `{"name":"master","harbor_master":true,"tower":null},`
        + `{"name":"mo","harbor_master":false,"tower":null}]}`
    expect [ann, zed, anonymous()].map(caller => caller.get("/members").status()) == [403, 403, 401]

    expect master.delete("/members/mo").status() == 204
    expect listed_names(master) == ["Zed", "ann", "master"]
    kill()
    start([])
    expect listed_names(master) == ["Zed", "ann", "master"]
  })
}

test "names are listed as they were written, by code point, and each one removes its member"
    with scenarios {
  with_server(() => {
    names: List<Text> = ["Bo@Example.COM", "E\u{301}mile", "a  b", "master", "Ída", "Ｚed", "𠮷田"]
    others = names.filter(name => name != "master")
    for name in others.reversed() { expect join(name, body_type: :json).reply.status() == 200 }

    master = log_in("master").client()
    expect listed_names(master) == names
    for name in others {
      expect master.delete("/members/{name.percent_encode()}").status() == 204
    }

    expect listed_names(master) == ["master"]
  })
}

test "the list has every harbor master, and a name that's used again brings no tower"
    with scenarios {
  with_server(() => {
    (warden, ann) = (appoint("warden"), join("ann").client())
    expect adopt(warden, "far_ness").status() == 200 and adopt(ann, "st_orrin").status() == 200
    expect ann.delete("/me").status() == 204
    expect listed_names(warden) == ["master", "warden"]

    _ = join("ann").client()
    expect warden.get("/members").json_at("members")
      == `[{"name":"ann","harbor_master":false,"tower":null},`
        + `{"name":"master","harbor_master":true,"tower":null},`
        + `{"name":"warden","harbor_master":true,"tower":"far_ness"}]`
  })
}

test "a list that races a change of keeper never gives one tower to two members" with scenarios {
  with_server(() => {
    (ann, bo, master) = (join("ann").client(), join("bo").client(), log_in("master").client())
    expect adopt(ann, "st_orrin").status() == 200
    replies = simulate(only: [], () => tasks.map_index(3, at => match at {
      0 => master.get("/members")
      1 => master.delete("/members/ann")
      else => adopt(bo, "st_orrin")
    }))

    expect replies[0].status() == 200 and replies[1].status() == 204
    expect replies[0].body.count("st_orrin") <= 1 and replies[0].body.contains(`"name":"bo"`)
  })
}

test "a removed member is shut out, and their tower is free at once, just as they left it"
    with scenarios {
  with_server(() => {
    ann = light_up("ann", "st_orrin", "*--", storeys: 0)
    (bo, master) = (join("bo").client(), log_in("master").client())
    expect hours_left(ann, "st_orrin") == 3

    expect master.delete("/members/ANN").status() == 204
    tower = master.get("/towers/st_orrin")
    expect tower.json_at("keeper") == "null" and tower.int_at("lamps") == 1
    expect tower.text_at("pattern") == "*--" and tower.int_at("hours_left") == 3
    expect ann.get("/towers").status() == 401 and log_in("ann").reply.status() == 401

    kill()
    start([])
    expect ann.get("/towers").status() == 401 and log_in("ann").reply.status() == 401
    expect adopt(bo, "st_orrin").status() == 200
    expect bo.post("/towers/st_orrin/storeys", "").int_at("hours_left") == 1
    expect refusal(bo.post("/towers/st_orrin/lamps", "")) == "409 not_enough_hours"
  })
}

test "only the harbor master removes a member, and never a harbor master" with scenarios {
  with_server(() => {
    (ann, bo, master) = (join("ann").client(), join("bo").client(), log_in("master").client())
    expect adopt(ann, "st_orrin").status() == 200
    for name in ["ann", "nobody", "master", "a%2Fb"] {
      expect [anonymous(), ann, bo].map(caller => caller.delete("/members/{name}").status())
        == [401, 403, 403]
    }

    expect master.delete("/members/nobody").status() == 404
    expect master.delete("/members/master").status() == 403
    wait(1m)
    expect ann.get("/towers/st_orrin").text_at("keeper") == "ann"
  })
}

test "a removed member's name is free again, and brings no tower with it" with scenarios {
  with_server(() => {
    master = log_in("master").client().with_header("idempotency-key", "remove ann")
    expect adopt(join("ann").client(), "st_orrin").status() == 200
    expect master.delete("/members/ann").status() == 204

    ann = join("ann").client()
    expect not ann.get("/towers").contains(`"keeper":"ann"`)
    expect refusal(ann.post("/towers/st_orrin/lamps", "")) == "403 not_your_tower"
    expect adopt(ann, "gull_ness").status() == 200

    // A retry of the removal is answered as before, and spares the new account.
    expect master.delete("/members/ann").status() == 204
    wait(1m)
    expect ann.get("/towers/gull_ness").text_at("keeper") == "ann"
  })
}

test "no choice of name saves a member from removal, by any spelling that logs in" with scenarios {
  with_server(() => {
    name = each("ann@example.com", "Émile", "a b", "a%2Fb", "a?b#c", "a\\b", "...")
    spelling = each(name, name.upper_ascii(), name.replace("É", "é"), " {name} ")
    expect join(name, body_type: :json).reply.status() == 200
    expect log_in(spelling, "{name} password", :json).reply.status() == 200

    expect log_in("master").client().delete("/members/{spelling.percent_encode()}").status() == 204
    expect log_in(name).reply.status() == 401
  })
}

test "a removal changes no chart, no past night and no other tower" with scenarios {
  with_server(() => {
    (_, bo) = (light_up("ann", "st_orrin", "*--"), light_up("bo", "far_ness", "**-"))
    master = log_in("master").client()
    expect master.post("/charts", "").status() == 201 and master.post("/nights", "").status() == 201
    paths = ["/charts", "/charts/1", "/nights", "/nights/1", "/towers/far_ness"]
    before = paths.map(path => bo.get(path).body)

    expect master.delete("/members/ann").status() == 204
    wait(1m)
    expect paths.map(path => bo.get(path).body) == before
  })
}

test "a member who acts as they're removed is left with no tower and no way in" with scenarios {
  with_server(() => {
    (ann, master) = (join("ann").client(), log_in("master").client())
    replies = simulate(only: [], () => tasks.map_index(3, at => match at {
      0 => {
        expect master.delete("/members/ann").status() == 204
        master.get("/towers/st_orrin")
      }
      1 => adopt(ann, "st_orrin")
      else => log_in("ann").reply
    }))

    (tower, adoption, login) = (replies[0], replies[1], replies[2])
    expect tower.json_at("keeper") == "null"
    expect master.get("/towers/st_orrin").json_at("keeper") == "null"
    expect adoption.status() is 200 | 401
    expect login.status() == 401 or as_user("ann").with_login(login).get("/towers").status() == 401
  })
}

test "whatever fails, a member and their hold on a tower go together" with scenarios {
  with_server(() => {
    (ann, master) = (light_up("ann", "st_orrin", "*--"), log_in("master").client())
    removal = simulate(() => master.delete("/members/ann"))

    tower = master.get("/towers/st_orrin")
    is_free = tower.json_at("keeper") == "null"
    expect ann.get("/towers").status() == if is_free { 401 } else { 200 }
    expect is_free or removal.end is not :status(204)
    expect tower.int_at("range") == 6 and tower.int_at("hours_left") == 1
  })
}
