// These tests break each rule in `State.rules` on purpose. The routes never do, so nothing else
// would notice if a rule were weakened or removed.

fn kept_by(id: Str) -> Tower { Tower { keeper: Keeper { id, name: id } } }

fn blank_chart(edition: Int, issued_on_day: Int) -> Chart {
  Chart { edition, issued_on_day, lights: [] }
}

// Whether the rules let `user_id` make this edit, on a coast where Ann keeps Gull Ness.
fn is_allowed(user_id: Str, make_edit: fn(edit State)) -> Bool {
  role = if user_id == "master" { harbor_master_role } else { 0 }
  var before = State {}
  before.towers.put("gull_ness", kept_by("ann"))
  before.charts.put(1, blank_chart(1, 1))
  var after = copy before, tx = saved_state.fake_tx(user_id, Moment.epoch(), role)
  make_edit(edit after)
  saved_state.run_rules(before, after, edit tx)
  tx.broken_rule is none
}

test "nobody takes a tower from its keeper" {
  expect is_allowed("bo", state => state.towers.put("far_ness", kept_by("bo")))
  expect is_allowed("ann", state => state.towers.put("gull_ness", Tower {}))
  expect not is_allowed("bo", state => state.towers.put("far_ness", kept_by("cy")))
  expect not is_allowed("bo", state => state.towers.put("gull_ness", kept_by("bo")))
  expect not is_allowed("bo", state => state.towers.put("gull_ness", Tower {}))
  expect not is_allowed("bo", state => state.towers.remove("gull_ness"))
}

test "the harbor master can free a tower, but not hand it to someone" {
  expect is_allowed("master", state => state.towers.put("gull_ness", Tower {}))
  expect not is_allowed("master", state => state.towers.put("gull_ness", kept_by("bo")))
}

fn with_lamp(id: Str, hours_left: Hours) -> Tower {
  Tower { ..kept_by(id), works: Works { lamps: 1 }, hours_left }
}

test "only its keeper works on a tower" {
  expect is_allowed("ann", state => state.towers.put("gull_ness", with_lamp("ann", 4)))
  expect not is_allowed(
    each("bo", "master"),
    state => state.towers.put("gull_ness", with_lamp("ann", 4)),
  )
}

test "all work comes out of the day's hours" {
  expect not is_allowed(
    "ann",
    state => state.towers.put("gull_ness", with_lamp("ann", each(3, 5, 6))),
  )
}

test "an issued chart never changes" {
  expect not is_allowed("master", state => state.charts.put(1, blank_chart(7, 1)))
  expect not is_allowed("master", state => state.charts.remove(1))
}

test "only the harbor master issues a chart, and never backdates it" {
  expect is_allowed("master", state => state.charts.put(2, blank_chart(2, 1)))
  expect not is_allowed("master", state => state.charts.put(2, blank_chart(2, 0)))
  expect not is_allowed("ann", state => state.charts.put(2, blank_chart(2, 1)))
}

test "a ship takes the last chart that was issued by the day it sailed" {
  var state = State {}
  for at, day in [2, 2, 5] { state.charts.put(at + 1, blank_chart(at + 1, day)) }
  expect [-2, 1, 2, 4, 5, 9].map(day => state.chart_on(day).edition) == [0, 0, 2, 2, 3, 3]
}
