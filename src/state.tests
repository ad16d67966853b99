// These tests break each rule in `State.rules` on purpose. The routes never do, so nothing else
// would notice if a rule were weakened or removed. The tests in state/ use this file's helpers too.

import server/members
import ./hours { Hours }
import ./restoration { Works }
import ./roles { harbor_master_role }
import ./samples
import ./tower { Keeper }

fn kept_by(id: Str) -> Tower { Tower { keeper: Keeper { id, name: id } } }

fn blank_chart(edition: Int, issued_on_day: Int) -> Chart {
  Chart { edition, issued_on_day, lights: [] }
}

// A change by `user_id`, on a coast that has a harbor master.
fn change_by(user_id: Str) -> Tx {
  role = if user_id == "master" { harbor_master_role } else { 0 }
  var tx = saved_state.fake_tx(user_id, Moment.epoch(), role)
  add_member(edit tx, "master", harbor_master_role)
  tx
}

fn add_member(edit tx: Tx, name: Str, role: Int) {
  member = members.add_account(edit tx, name, members.no_password(), database)
  members.set_role(edit tx, member.id, role, members.allowed_by_app(), database)
}

// The name of the rule that stops `user_id` from making this edit, if one does.
fn broken_rule(before: State, user_id: Str, make_edit: fn(edit State)) -> Text? {
  var after = copy before, tx = change_by(user_id)
  make_edit(edit after)
  saved_state.run_rules(before, after, edit tx)
  tx.broken_rule.map(rule => "{rule}")
}

// Whether the rules let `user_id` make this edit, on a coast where Ann keeps Gull Ness.
fn is_allowed(user_id: Str, make_edit: fn(edit State)) -> Bool {
  var before = State {}
  before.towers.put("gull_ness", kept_by("ann"))
  before.charts.put(1, blank_chart(1, 1))
  broken_rule(before, user_id, make_edit) is none
}

test "nobody takes a tower from its keeper" {
  expect is_allowed("bo", state => state.towers.put("far_ness", kept_by("bo")))
  expect is_allowed("ann", state => state.towers.put("gull_ness", Tower {}))
  expect not is_allowed("bo", state => state.towers.put("far_ness", kept_by("cy")))
  expect not is_allowed("bo", state => state.towers.put("gull_ness", kept_by("bo")))
  expect not is_allowed("bo", state => state.towers.put("gull_ness", Tower {}))
  expect not is_allowed("bo", state => state.towers.remove("gull_ness"))
}

test "the harbor master can free a tower, but not hand it to someone" {
  expect is_allowed("master", state => state.towers.put("gull_ness", Tower {}))
  expect not is_allowed("master", state => state.towers.put("gull_ness", kept_by("bo")))
}

fn with_lamp(id: Str, hours_left: Hours) -> Tower {
  Tower { ..kept_by(id), works: Works { lamps: 1 }, hours_left }
}

test "only its keeper builds on a tower" {
  expect is_allowed("ann", state => state.towers.put("gull_ness", with_lamp("ann", 4)))
  expect not is_allowed(
    each("bo", "master"),
    state => state.towers.put("gull_ness", with_lamp("ann", 4)),
  )
}

test "all work comes out of the day's hours" {
  expect not is_allowed(
    "ann",
    state => state.towers.put("gull_ness", with_lamp("ann", each(3, 5, 6))),
  )
}

const half_built = Works { storeys: 2, lamps: 2, pattern: samples.pattern("*--") }

// Ann has lit Gull Ness, and has no hours left today.
fn with_one_light(condition: Condition = Condition {}) -> State {
  var state = State {}
  state.towers.put("gull_ness", Tower {
    ..kept_by("ann"),
    works: half_built,
    hours_left: 0,
    condition,
  })

  state
}

test "hours only come back with a night, and no work is slipped in with one" {
  before = with_one_light()
  rested = Tower { ..before.tower(:gull_ness), hours_left: 6 }
  expect broken_rule(before, "ann", state => state.towers.put("gull_ness", rested))
    == "all work comes out of the day's hours"

  rule = broken_rule(before, "ann", state => {
    _ = state.pass_night(1)
    state.towers.put("gull_ness", Tower { ..rested, works: Works { ..half_built, lamps: 3 } })
  })

  expect rule == "all work comes out of the day's hours"
}

// Ann's tower in this condition, and the hours that she and Bo have left.
fn put_neighbors(edit state: State, condition: Condition, anns_hours: Hours, bos_hours: Hours) {
  state.towers.put("gull_ness", Tower {
    ..kept_by("ann"),
    works: half_built,
    hours_left: anns_hours,
    condition,
  })

  state.towers.put("far_ness", Tower { ..kept_by("bo"), hours_left: bos_hours })
}

const worn = Condition { soot: 3, damage: 5 }
const cleaned = Condition { ..worn, soot: 0 }

// Ann's tower is worn, and she and Bo have four hours each.
fn with_neighbors() -> State {
  var state = State {}
  put_neighbors(edit state, worn, 4, 4)
  state
}

fn rule_against(user_id: Str, condition: Condition, anns_hours: Hours, bos_hours: Hours) -> Text? {
  broken_rule(
    with_neighbors(),
    user_id,
    state => put_neighbors(edit state, condition, anns_hours, bos_hours),
  )
}

test "upkeep comes once out of the worker's own hours, and nobody else's" {
  (worker, anns_hours, bos_hours) = (each("ann", "bo", "master"), each(0..=6), each(0..=6))
  is_fair = (worker, anns_hours, bos_hours) is ("ann", 2, 4) | ("bo", 4, 2)
  done = each(cleaned, Condition { ..worn, damage: 3 })
  expect (rule_against(worker, done, anns_hours, bos_hours) is none) == is_fair
}

test "no building is slipped in with upkeep" {
  rule = broken_rule(with_neighbors(), "bo", state => {
    put_neighbors(edit state, cleaned, 4, 2)
    state.towers.put("far_ness", with_lamp("bo", 2))
  })

  expect rule == "all work comes out of the day's hours"
}

test "wear only comes with a night, and only goes by work" {
  name = "wear only comes with a night, and only goes by work"
  for soot in [2, 4] {
    expect rule_against("ann", Condition { ..worn, soot }, 4, 4) == name
  }

  expect rule_against("ann", Condition { soot: 0, damage: 7 }, 4, 4) == name

  moved = broken_rule(with_neighbors(), "ann", state => {
    put_neighbors(edit state, Condition {}, 4, 4)
    state.towers.put("st_orrin", Tower { condition: worn })
  })

  washed_away = broken_rule(with_neighbors(), "master", state => {
    _ = state.pass_night(1)
    put_neighbors(edit state, cleaned, 6, 6)
  })

  expect moved == name and washed_away == name
}

test "only its keeper shutters a tower, for a gale, and until dawn" {
  name = "only its keeper shutters a tower, for a gale, and until dawn"
  shuttered = Condition { ..worn, is_shuttered: true }
  var before = with_neighbors()
  before.day = each(9, 15)
  expect broken_rule(before, "ann", state => put_neighbors(edit state, shuttered, 2, 4)) == name

  before.day = 10
  expect broken_rule(before, "ann", state => put_neighbors(edit state, shuttered, 2, 4)) is none
  expect broken_rule(before, "bo", state => put_neighbors(edit state, shuttered, 4, 2)) == name
  expect broken_rule(before, "ann", state => put_neighbors(edit state, shuttered, 4, 4))
    == "all work comes out of the day's hours"

  // Opening them mustn't pay for a cleaning.
  put_neighbors(edit before, shuttered, 2, 4)
  expect broken_rule(before, "ann", state => put_neighbors(edit state, cleaned, 2, 4)) == name
}

test "nothing that's built is taken down, even if the hours add up" {
  (works, hours_left) = each(
    (Works { ..half_built, storeys: 1 }, 3),
    (Works { ..half_built, lamps: 1 }, 3),
    (Works { ..half_built, storeys: 0, lamps: 3 }, 1),
  )
  lowered = Tower { ..kept_by("ann"), works, hours_left }
  expect broken_rule(with_one_light(), "ann", state => state.towers.put("gull_ness", lowered))
    == "nothing that's built is taken down"
}

test "a pattern can be changed, but not taken away" {
  var before = with_one_light()
  _ = before.pass_night(1)
  new_pattern = each(some(samples.pattern("*-")), none)
  works = Works { ..half_built, pattern: new_pattern }
  changed = Tower { ..before.tower(:gull_ness), works, hours_left: 5 }
  rule = broken_rule(before, "ann", state => state.towers.put("gull_ness", changed))
  expect (rule is none) == (new_pattern is not none)
}

fn put_title(edit state: State, site: Site, words: Str) {
  state.titles.chosen[site] = samples.title(words)
}

test "only its keeper changes a tower's title" {
  (user_id, site) = (each("ann", "bo", "master", ""), each(Site.gull_ness, Site.far_ness))
  is_keeper = user_id == "ann" and site is :gull_ness
  expect is_allowed(user_id, state => put_title(edit state, site, "Old Meg")) == is_keeper

  var named = with_one_light()
  put_title(edit named, site, "Old Meg")
  expect (broken_rule(named, user_id, state => state.titles = Titles {}) is none) == is_keeper
}

test "no tower takes a title that another has, or began with" {
  var before = with_neighbors()
  put_title(edit before, :gull_ness, "Old Meg")
  words = each("old MEG", "Gull Ness", "st orrin")
  expect broken_rule(before, "bo", state => put_title(edit state, :far_ness, words))
    == "no tower takes a title that another has, or began with"
}

test "a title changes no light and no hours" {
  rule = broken_rule(with_neighbors(), "ann", state => {
    put_title(edit state, :gull_ness, "Old Meg")
    put_neighbors(edit state, cleaned, 2, 4)
  })

  expect rule == "a title changes no light and no hours"
}

test "an issued chart never changes" {
  expect not is_allowed("master", state => state.charts.put(1, blank_chart(7, 1)))
  expect not is_allowed("master", state => state.charts.remove(1))
}

test "only the harbor master issues a chart, and never backdates it" {
  expect is_allowed("master", state => state.charts.put(2, blank_chart(2, 1)))
  expect not is_allowed("master", state => state.charts.put(2, blank_chart(2, 0)))
  expect not is_allowed("ann", state => state.charts.put(2, blank_chart(2, 1)))
}

test "a new chart is the next edition, and lists the lights as a chart should" {
  before = with_one_light(Condition { soot: 2 })
  right = Chart { edition: 1, issued_on_day: 1, lights: before.lights_to_chart() }
  expect broken_rule(before, "master", state => state.charts.put(1, right)) is none

  (edition, wrong) = each(
    (1, blank_chart(1, 1)),
    (1, Chart { ..right, lights: before.lights() }),
    (1, Chart { ..right, lights: [Light { ..right.lights[0], range: 15 }] }),
    (1, Chart { ..right, edition: 2 }),
    (2, Chart { ..right, edition: 2 }),
  )
  expect broken_rule(before, "master", state => state.charts.put(edition, wrong))
    == "a new chart is the next edition, and lists the lights as a chart should"
}

test "a new day only comes after a night" {
  expect is_allowed("", state => { _ = state.pass_night(1) })
  expect not is_allowed("master", state => state.day = each(0, 2))
}

test "a new night ends today, and has the lights as they stood" {
  before = with_one_light(Condition { soot: 2 })
  right = before.lights()
  (number, next_day, lights) = each(
    (1, 2, List<Light>()),
    (1, 2, before.lights_to_chart()),
    (1, 2, right.map(light => Light { ..light, range: 15 })),
    (1, 2, right + [Light { ..right[0], site: :far_ness }]),
    (1, 1, right),
    (2, 1, right),
  )
  rule = broken_rule(before, "master", state => {
    state.nights.put(number, simulate_night(1, lights, 0, _ => chart.old_survey()))
    state.day = next_day
  })

  expect rule == "a new night ends today, and has the lights as they stood"
}

test "a new night has the titles as they stood" {
  var before = State {}
  put_title(edit before, :gull_ness, "Old Meg")
  expect broken_rule(before, "master", state => { _ = state.pass_night(1) }) is none

  rule = broken_rule(before, "master", state => {
    tonight = state.pass_night(1)
    state.nights.put(1, Night { ..tonight, titles: Titles {} })
  })

  expect rule == "a new night has the titles as they stood"
}

test "a reported night never changes" {
  var before = State {}
  var rewritten = before.pass_night(1)
  rewritten.voyages[0].outcome = :arrived
  var after = copy before, tx = change_by("master")
  if each(true, false) { after.nights.put(1, rewritten) } else { after.nights.remove(1) }
  saved_state.run_rules(before, after, edit tx)
  expect tx.broken_rule is not none
}

test "the coast keeps a harbor master" {
  // The caller's account is gone, and one other member is left.
  (callers_role, role_left) = (each(0, harbor_master_role), each(0, harbor_master_role))
  var tx = saved_state.fake_tx("leaver", Moment.epoch(), callers_role)
  add_member(edit tx, "stayer", role_left)
  saved_state.run_rules(State {}, State {}, edit tx)
  expect (tx.broken_rule is not none) == (callers_role == harbor_master_role and role_left == 0)
}
