// Opening the data that earlier versions of the program stored.
import server/scenarios { kill, start }
import ./helpers {
  adopt, appoint, damaged, fields, go_to_day, light_up, log_in, map_at, set_title, title_of,
}
import ../main
import ../sites { Site }

// The program from before soot and gales ran upkeep.tests's `play_opening` in a scene, and went on
// to day 12. These are the files that it left, and its report of night 10.
const store_before_upkeep = embed "../before_upkeep/store/"
const report_before_upkeep: Str = embed "../before_upkeep/night_10.json"

// The program from before titles left these files, and this report. Ann had lit St Orrin, and the
// harbor master had issued a chart and called a night.
const store_before_titles = embed "../before_titles/store/"
const report_before_titles: Str = embed "../before_titles/night_1.json"

// The program that still took invisible characters left these files. Ann had titled St Orrin `Meg`
// and U+200B, and the harbor master had called a night.
const store_before_invisibles = embed "../before_invisibles/store/"

// Runs a scene with these files in the data folder. It's left to the scene to start the server.
fn with_store(files: [(Str, [u8])], scene: fn()) {
  scenarios.run(main.main, autostart: false, () => {
    for (name, contents) in files { scenarios.write_file("data/{name}", contents) }
    scene()
  })
}

test "data from before soot and gales opens with clean, sound towers" with scenarios {
  with_store(store_before_upkeep, () => {
    start([])
    master = log_in("master").client()
    coast = master.get("/towers")
    for at in 0..12 {
      expect fields(coast, "towers.{at}.soot towers.{at}.damage towers.{at}.shuttered")
        == "0 0 false"
    }

    expect fields(master.get("/towers/gull_ness"), "keeper showing range") == `"ann" "**--" 9`
    expect damaged(master, 10) == "[]"
    expect master.get("/nights/10").body.replace(`,"damaged":[]`, "") == report_before_upkeep
    expect fields(master.get("/coast"), "day next_gale")
      == `12 {"night":15,"sites":["kettle_ness","st_orrin","firth_head","cape_sorrow"]}`
    expect master.get("/charts").json_at("out_of_date") == "[]"

    go_to_day(master, 16)
    expect damaged(master, 15) == `["st_orrin"]`
  })
}

test "data from before titles opens with each tower under its first title" with scenarios {
  with_store(store_before_titles, () => {
    warden = appoint("warden")  // A scene can't log in by a password that the real server hashed.
    for site in Site.all { expect title_of(warden, site.name) == site.first_title }
    expect fields(warden.get("/towers/st_orrin"), "keeper showing") == `"ann" "**--"`

    expect warden.delete("/members/ann").status() == 204
    expect adopt(warden, "st_orrin").status() == 200
    expect fields(set_title(warden, "st_orrin", "Old Meg"), "title") == `"Old Meg"`
    expect fields(warden.get("/charts"), "latest.edition out_of_date") == "1 []"
    expect report_before_titles.contains("St Orrin")
      and warden.get("/nights/1").body == report_before_titles
  })
}

test "a stored title with an invisible character stays until it's changed, and on past nights"
    with scenarios {
  with_store(store_before_invisibles, () => {
    (warden, old_title) = (appoint("warden"), "Meg\u{200b}")
    expect title_of(warden, "st_orrin") == old_title

    // A scene can't log in as Ann, so the warden takes her place.
    expect warden.delete("/towers/st_orrin/keeper").status() == 204
    expect adopt(warden, "st_orrin").status() == 200
    expect set_title(warden, "st_orrin", old_title).status() == 400

    // Another tower's title and a new night both store the old one again.
    expect set_title(light_up("bo", "far_ness", "*-"), "far_ness", "Hope").status() == 200
    later = warden.post("/nights", "").int_at("night")
    kill()
    start([])
    expect title_of(warden, "st_orrin") == old_title
    expect map_at("/coast/map.svg").whole(:title).has(old_title)

    expect set_title(warden, "st_orrin", "Meg").status() == 200
    for _ in 0..2 {
      expect title_of(warden, "st_orrin") == "Meg"
      for night in [1, later] {
        expect map_at("/nights/{night}/map.svg").whole(:title).has(old_title)
      }

      start([])
    }
  })
}
