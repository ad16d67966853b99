import ./hours { NotEnoughHours }
import ./samples

test "a job is refused when the day's hours or the room run out" {
  var works = Works { storeys: 4, lamps: 5 }, hours: Hours = 6
  expect works.carry_out(:add_lamp, edit hours) fails AtTheLimit {}
  works.carry_out(:add_storey, edit hours)
  expect works.storeys == 5 and hours == 0
  job = Job.set_pattern(samples.pattern("*-"))
  expect works.carry_out(job, edit hours) fails NotEnoughHours { needed: 1, left: 0 }
}

test "the same pattern from another starting point takes no work" {
  var works = Works { pattern: samples.pattern("**-*-") }, hours: Hours = 0
  works.carry_out(:set_pattern(samples.pattern("*-**-")), edit hours)
}

test "a tower is dark without both a lamp and a pattern" {
  expect Works { storeys: 5, lamps: 5 }.light(:st_orrin, Condition {}) is none
  expect Works { storeys: 5, pattern: samples.pattern("*-") }.light(:st_orrin, Condition {}) is none
}

fn ranges(site: Site, storeys: Level, lamps: Level) -> (Int, Int)? {
  light = try Works { storeys, lamps, pattern: samples.pattern("*-") }.light(site, Condition {})
  (light.range, light.colored_range)
}

test "the range is the lesser of the horizon and the lamps' reach" {
  expect ranges(:the_maiden, 0, 5) == (3, 3)
  expect ranges(:the_maiden, 5, 1) == (6, 4)
  expect ranges(:cape_sorrow, 3, 3) == (11, 8)
  expect ranges(:cape_sorrow, 5, 5) == (15, 12)
}
