// Naming a tower, and where its title then shows.
import json
import tasks
import server/scenarios { TestClient, anonymous, day, kill, start, wait }
import ./helpers {
  adopt, fields, go_to_day, hours_left, join, light_up, log_in, refusal, set_title, title_of,
  with_server,
}
import ../model

// On day 1, Ann spends all of her hours on lighting St Orrin, and Bo only adopts The Maiden.
fn light_one_and_adopt_another() -> (TestClient, TestClient) {
  (ann, bo) = (light_up("ann", "st_orrin", "**--", storeys: 0, lamps: 2), join("bo").client())
  expect hours_left(ann, "st_orrin") == 0 and adopt(bo, "the_maiden").status() == 200
  (ann, bo)
}

// Every report, map and logbook of the first nights.
fn records_through(client: TestClient, last_night: Int) -> List<Text> {
  var paths = List<Text>()
  for night in 1..=last_night {
    paths += ["/nights/{night}", "/nights/{night}/map.svg"]
    for ship in 1..=12 { paths.push("/nights/{night}/ships/{ship}") }
  }

  paths.map(path => client.get(path).body)
}

test "a keeper names their tower with no hours left, and the title outlasts a crash"
    with scenarios {
  with_server(() => {
    (ann, _) = light_one_and_adopt_another()
    before = ann.get("/towers").body
    expect fields(set_title(ann, "st_orrin", "  Old Meg "), "title site range hours_left")
      == `"Old Meg" "st_orrin" 4 0`
    expect ann.get("/towers").body == before.replace("St Orrin", "Old Meg")

    kill()
    start([])
    expect ann.get("/towers").body == before.replace("St Orrin", "Old Meg")
    map = anonymous().get("/coast/map.svg").body
    expect map.contains("Old Meg") and map.contains("The Maiden") and not map.contains("St Orrin")
    expect set_title(ann, "st_orrin", "  Old Meg ").status() == 200
  })
}

test "a title that another tower has or began with is refused" with scenarios {
  with_server(() => {
    (ann, bo) = light_one_and_adopt_another()
    expect set_title(ann, "st_orrin", "Old Meg").status() == 200
    for title in ["old MEG", "St Orrin", "far ness", " Old Meg "] {
      expect refusal(set_title(bo, "the_maiden", title)) == "409 title_taken"
    }

    expect title_of(bo, "the_maiden") == "The Maiden"
    expect fields(set_title(ann, "st_orrin", "OLD MEG"), "title") == `"OLD MEG"`
    expect fields(set_title(ann, "st_orrin", "St Orrin"), "title") == `"St Orrin"`
    expect fields(set_title(bo, "the_maiden", "Old Meg"), "title") == `"Old Meg"`
  })
}

test "a title that's too long, blank or broken is refused, and the old one stays" with scenarios {
  with_server(() => {
    (ann, _) = light_one_and_adopt_another()
    expect set_title(ann, "st_orrin", "Síle's Light on the Rock").status() == 200
    for title in ["Síle's Light on the Rocks", "", "   ", "Old\nMeg"] {
      expect set_title(ann, "st_orrin", title).status() == 400
    }

    for body in [`{}`, `{"title":null}`, `{"title":7}`, `{"title":"\ud800"}`] {
      expect ann.put("/towers/st_orrin/title", body).status() == 400
    }

    expect title_of(ann, "st_orrin") == "Síle's Light on the Rock"
  })
}

test "a title that's invisible, or hides a character, is bad input from anyone" with scenarios {
  with_server(() => {
    (ann, bo) = (join("ann").client(), join("bo").client())
    expect adopt(ann, "st_orrin").status() == 200
    for title in ["\u{a0}", "Far Ness\u{200b}", "\u{202e}Meg", "Old\u{2028}Meg"] {
      expect [ann, bo].map(caller => set_title(caller, "st_orrin", title).status()) == [400, 400]
    }

    expect title_of(ann, "st_orrin") == "St Orrin"
    for title in ["Síle’s Light", "灯台", "F\u{430}r Ness"] {
      expect fields(set_title(ann, "st_orrin", title), "title") == json.quote(title)
    }
  })
}

test "only its keeper names a tower, though bad input is refused first" with scenarios {
  with_server(() => {
    (_, bo) = light_one_and_adopt_another()
    for other in [bo, join("di").client(), log_in("master").client()] {
      for site in ["st_orrin", "far_ness"] {
        expect refusal(set_title(other, site, "Old Meg")) == "403 not_your_tower"
      }
    }

    expect refusal(set_title(bo, "st_orrin", "Far Ness")) == "403 not_your_tower"
    expect set_title(bo, "st_orrin", "").status() == 400
    expect set_title(anonymous(), "st_orrin", "").status() == 401
    expect set_title(bo, "atlantis", "").status() == 404
    expect title_of(bo, "st_orrin") == "St Orrin"
  })
}

test "a title isn't work, dates no chart, and stays with a tower that's given up" with scenarios {
  with_server(() => {
    (ann, bo) = light_one_and_adopt_another()
    (di, master) = (join("di").client(), log_in("master").client())
    expect master.post("/charts", "").int_at("edition") == 1
    expect set_title(ann, "st_orrin", "Old Meg").status() == 200
    expect fields(set_title(bo, "the_maiden", "The Candle"), "hours_left") == "6"
    expect master.get("/charts").json_at("out_of_date") == "[]"
    expect refusal(master.post("/charts", "")) == "409 nothing_new"

    expect bo.delete("/towers/the_maiden/keeper").status() == 204
    expect refusal(set_title(bo, "the_maiden", "Still Mine")) == "403 not_your_tower"
    expect title_of(bo, "the_maiden") == "The Candle"
    expect fields(adopt(di, "the_maiden"), "title") == `"The Candle"`
    expect fields(set_title(di, "the_maiden", "Wee Tam"), "title") == `"Wee Tam"`
  })
}

test "a title stays when its keeper leaves, is removed or is relieved" with scenarios {
  with_server(() => {
    (ann, master) = (light_one_and_adopt_another().0, log_in("master").client())
    expect set_title(ann, "st_orrin", "Old Meg").status() == 200
    path = each("/me", "/members/ann", "/towers/st_orrin/keeper")
    caller = if path == "/me" { ann } else { master }
    expect caller.delete(path).status() == 204
    wait(day)
    expect fields(master.get("/towers/st_orrin"), "keeper title") == `null "Old Meg"`
  })
}

test "when two keepers send the same title at once, only one gets it" with scenarios {
  with_server(() => {
    (ann, bo) = light_one_and_adopt_another()
    rivals = [(ann, "st_orrin"), (bo, "the_maiden")]
    replies = simulate(only: [], () => {
      tasks.map(rivals, ((keeper, site)) => set_title(keeper, site, "Old Meg"))
    })

    loser = if replies[0].status() == 200 { 1 } else { 0 }
    expect replies[1 - loser].status() == 200 and refusal(replies[loser]) == "409 title_taken"
    expect rivals.map(((keeper, site)) => title_of(keeper, site))
      == if loser == 1 { ["Old Meg", "The Maiden"] } else { ["St Orrin", "Old Meg"] }
  })
}

test "a map shows a title as it was written, and no title can break its XML" with scenarios {
  with_server(() => {
    (ann, master) = (light_one_and_adopt_another().0, log_in("master").client())
    (title, label) = each(
      ("Meg & <Tom>", ">Meg &amp; &lt;Tom&gt;</text>"),
      ("]]>&amp;", ">]]&gt;&amp;amp;</text>"),
      ("Old   Meg", ` xml:space="preserve">Old   Meg</text>`),
      ("Meg\u{fffe}\u{ffff}", ">Meg\u{fffd}\u{fffd}</text>"),
    )
    expect set_title(ann, "st_orrin", title).text_at("title") == title
    go_to_day(master, 2)
    for path in ["/coast/map.svg", "/nights/1/map.svg"] {
      expect anonymous().get(path).body.contains(label)
    }
  })
}

test "later nights' stories and maps have a tower's title, and their fields have its site"
    with scenarios {
  with_server(() => {
    (ann, master) = (light_one_and_adopt_another().0, log_in("master").client())
    expect set_title(ann, "st_orrin", "Old Meg").status() == 200
    go_to_day(master, 31)

    var ships_that_saw_it = 0
    for number in 1..=30 {
      (night, map) = (ann.get("/nights/{number}"), anonymous().get("/nights/{number}/map.svg"))
      expect fields(night, "lights.size lights.0.site") == `1 "st_orrin"`
      expect map.body.contains(">Old Meg<")
      expect not night.contains("St Orrin") and not map.contains("St Orrin")
      for at in 0..12 {
        story = night.text_at("ships.{at}.story")
        if not story.contains("Old Meg") { continue }
        ships_that_saw_it += 1
        expect story.ends_with("She saw Old Meg, but nothing on her chart fitted it.")

        logbook = ann.get("/nights/{number}/ships/{at + 1}")
        expect logbook.text_at("ship.story") == story and map.contains(story)
        seen = json.decode<model.Logbook>(logbook.body).watches.filter_map(watch => watch.sighting)
        expect not seen.is_empty() and seen.all(sighting => sighting.light == "st_orrin")
      }
    }

    expect ships_that_saw_it > 0
  })
}

test "a night keeps the titles that it was reported with, even once another tower has one"
    with scenarios {
  with_server(() => {
    (ann, bo) = light_one_and_adopt_another()
    master = log_in("master").client()
    go_to_day(master, 2)
    for _ in 0..2 {
      expect ann.post("/towers/st_orrin/storeys", "").status() == 200
    }

    go_to_day(master, 4)
    expect set_title(ann, "st_orrin", "Old Meg").status() == 200
    go_to_day(master, 8)
    reported = records_through(ann, 7)
    for title in ["St Orrin", "Old Meg"] {
      expect reported.any(record => record.contains("She saw {title},"))
    }

    expect set_title(ann, "st_orrin", "Wee Tam").status() == 200
    expect set_title(bo, "the_maiden", "Old Meg").status() == 200
    kill()
    start([])
    expect records_through(ann, 7) == reported
  })
}
