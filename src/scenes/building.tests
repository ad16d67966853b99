// A keeper's work on storeys, lamps, the pattern and the sectors.
import tasks
import server/scenarios
import ./helpers {
  adopt, fields, go_to_day, join, light_up, log_in, refusal, set_pattern, with_server,
}

test "a keeper lights a tower with a day's work, and nobody else can work on it" with scenarios {
  with_server(() => {
    ann = light_up("ann", "st_orrin", "-*-**")
    expect refusal(ann.post("/towers/st_orrin/lamps", "")) == "409 not_enough_hours"
    expect set_pattern(ann, "st_orrin", "***").status() == 400
    expect refusal(set_pattern(join("bo").client(), "st_orrin", "*-")) == "403 not_your_tower"
    expect refusal(set_pattern(log_in("master").client(), "st_orrin", "*-")) == "403 not_your_tower"

    tower = ann.get("/towers/st_orrin")
    expect tower.text_at("pattern") == "**-*-" and tower.int_at("range") == 6
    expect tower.int_at("hours_left") == 1 and tower.int_at("hours_for_next_lamp") == 3
  })
}

test "the fifth lamp is the last, and unchanged sectors take no hours" with scenarios {
  with_server(() => {
    (ann, master) = (join("ann").client(), log_in("master").client())
    expect adopt(ann, "st_orrin").status() == 200
    for today in [1, 1, 2, 3] {
      go_to_day(master, today)
      expect ann.post("/towers/st_orrin/lamps", "").status() == 200
    }

    go_to_day(master, 4)
    fifth = ann.post("/towers/st_orrin/lamps", "")
    expect fields(fifth, "lamps lamp_reach hours_left hours_for_next_lamp") == "5 18 0 null"
    expect refusal(ann.post("/towers/st_orrin/lamps", "")) == "409 at_the_limit"
    expect refusal(ann.post("/towers/st_orrin/storeys", "")) == "409 not_enough_hours"
    expect fields(ann.put("/towers/st_orrin/sectors", `{}`), "hours_left") == "0"
  })
}

test "sectors that aren't named are white" with scenarios {
  with_server(() => {
    ann = join("ann").client()
    expect adopt(ann, "far_ness").status() == 200
    expect ann.put("/towers/far_ness/sectors", `{"sw":"blue"}`).status() == 400
    expect ann.put("/towers/far_ness/sectors", `{"s":"green"}`).int_at("hours_left") == 4
    tower = ann.put("/towers/far_ness/sectors", `{"sw":"red"}`)
    expect tower.text_at("sectors.sw") == "red" and tower.text_at("sectors.s") == "white"
  })
}

test "keepers are told when their patterns differ only in their starting point" with scenarios {
  with_server(() => {
    ann = light_up("ann", "gull_ness", "**--*-")
    _ = light_up("bo", "far_ness", "-*-**-")
    _ = light_up("cy", "st_orrin", "**-*--")
    expect ann.get("/towers/gull_ness").json_at("same_pattern_as") == `["far_ness"]`
  })
}

test "jobs that are sent at once can't overspend the day" with scenarios {
  with_server(() => {
    ann = join("ann").client()
    expect adopt(ann, "gull_ness").status() == 200
    statuses = simulate(
      only: [],
      () => tasks.map_index(3, _ => ann.post("/towers/gull_ness/lamps", "").status()),
    )
    expect statuses.sorted() == [200, 200, 409]
    expect ann.get("/towers/gull_ness").int_at("lamps") == 2
  })
}
