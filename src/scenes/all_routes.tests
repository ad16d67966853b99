// What has to hold across the routes, whatever is sent to them.
import server/access_test { Customer }
import server/request_search
import server/scenarios { anonymous }
import ./helpers { go_to_day, light_up, log_in, repair, set_title, shutter, with_server }

// A keeper with a lit tower, on a coast that has a chart and a night behind it.
fn set_up_keeper(name: Str) -> Customer {
  site = if name == access_test.names[0] { "st_orrin" } else { "cape_sorrow" }
  (keeper, master) = (light_up(name, site, "*--"), log_in("master").client())
  expect master.post("/charts", "").status() == 201
  expect master.post("/nights", "").status() == 201
  expect keeper.put("/towers/{site}/sectors", `{"s":"red"}`).status() == 200
  expect set_title(keeper, site, "Light of {site}").status() == 200
  Customer { people: [keeper], staff: [master] }
}

// The search seldom meets a gale by chance, so the first keeper plays through one, beside a
// neighbor.
fn set_up_weathered_keeper(name: Str) -> Customer {
  customer = set_up_keeper(name)
  if name != access_test.names[0] { return customer }
  (keeper, master) = (customer.people[0], customer.staff[0])
  _ = light_up("neighbor", "kettle_ness", "**-")
  go_to_day(master, 15)
  expect shutter(keeper, "st_orrin").status() == 200
  go_to_day(master, 16)
  expect repair(keeper, "kettle_ness", 2).status() == 200
  customer
}

// This sends thousands of generated requests, and fails if one breaks a rule in state.stet, causes
// a panic or gets a 500.
test "no sequence of requests breaks a rule" (seed: request_search.Seed) with scenarios {
  set_time_limit(120s)
  request_search.run(with_server, seed, set_up_weathered_keeper)
}

test "a guest can't change anything, or read who keeps the towers" with scenarios {
  with_server(() => {
    _ = set_up_keeper(access_test.names[0])
    for path in ["/towers", "/towers/st_orrin", "/charts", "/charts/1", "/nights", "/nights/1"] {
      expect anonymous().get(path).status() == 401
    }

    for path in ["/charts", "/nights", "/towers/st_orrin/lamps", "/towers/st_orrin/storeys"] {
      expect anonymous().post(path, "").status() == 401
    }

    for job in ["cleaning", "repairs", "shutters"] {
      expect anonymous().post("/towers/st_orrin/{job}", "").status() == 401
    }
  })
}
