// The maps, as the server sends them. picture.tests tries many more layouts.
import server/scenarios { anonymous }
import ./helpers { go_to_day, light_up, log_in, map_at, set_pattern, set_title, with_server }
import ../map_reader { expect_clear_harbors }

test "anyone can see the coast, and a night's map has its lights and ships" with scenarios {
  with_server(() => {
    expect anonymous().get("/nights/1/map.svg").status() == 404
    _ = light_up("ann", "st_orrin", "*--")
    expect log_in("master").client().post("/nights", "").status() == 201

    coast = anonymous().get("/coast")
    expect coast.int_at("day") == 2 and coast.int_at("map.size") == 30
    expect anonymous().get("/coast/map.svg").header("content-type").starts_with("image/svg+xml")
    (today, night) = (map_at("/coast/map.svg"), map_at("/nights/1/map.svg"))
    expect today.texts(:pattern) == ["*--"] and today.tracks.size == 0
    expect night.texts(:pattern) == ["*--"] and night.tracks.size == 12
  })
}

test "a short title leaves all of Far Ness's beats on the maps" with scenarios {
  with_server(() => {
    ann = light_up("ann", "far_ness", "***---*---*-")
    expect set_title(ann, "far_ness", "Meg").status() == 200
    expect map_at("/coast/map.svg").whole(:pattern) == ["***---*---*-"]

    expect set_pattern(ann, "far_ness", "**---*--").status() == 200
    expect set_title(ann, "far_ness", "Hope").status() == 200
    go_to_day(log_in("master").client(), 2)
    for path in ["/coast/map.svg", "/nights/1/map.svg"] {
      expect map_at(path).whole(:pattern) == ["**---*--"]
    }
  })
}

test "a fresh coast's harbors are clear" with scenarios {
  with_server(() => expect_clear_harbors(map_at("/coast/map.svg")))
}

test "long patterns at The Needle and Tarn Quay leave their harbors clear" with scenarios {
  with_server(() => {
    _ = light_up("ann", "the_needle", "***---*---*-")
    bo = light_up("bo", "tarn_quay", "***---*---*-")
    expect set_title(bo, "tarn_quay", "Síle's Light on the Rock").status() == 200
    go_to_day(log_in("master").client(), 2)
    for path in ["/coast/map.svg", "/nights/1/map.svg"] {
      drawing = map_at(path)
      expect_clear_harbors(drawing)
      expect drawing.whole(:pattern) == ["***---*---*-", "***---*---*-"]
      for title in ["The Needle", "Síle's Light on the Rock"] {
        expect drawing.whole(:title).has(title)
      }
    }
  })
}
