import ./pattern { write_beats }
import ./restoration { Level, Works }
import ./samples
import ./upkeep { Condition }

// Lights every tower, taking the patterns in turn from west to east.
fn lit_coast(level: Level, patterns: [Text]) -> List<Light> {
  Site.all.filter_map(site => {
    pattern = samples.pattern(patterns[Int(site) % patterns.size])
    Works { storeys: level, lamps: level, pattern }.light(site, Condition {})
  })
}

fn chart_of(lights: [Light]) -> Chart {
  Chart { edition: 1, issued_on_day: 1, lights: copy lights }
}

fn sail_one(seed: Int, chart: Chart, lights: [Light], fog: Fog? = none) -> Voyage {
  var rng = random.new(seed)
  ship = Ship.draw("Tern", pick(edit rng, Harbor.all), edit rng)
  drawn = Weather.draw(edit rng)
  sail(ship, chart, lights, Weather { ..drawn, fog: fog else drawn.fog }, edit rng)
}

const varied: List<Text> = ["*-", "*--", "***-", "**--", "*----", "**-"]
const shuffled: List<Text> = varied[1..] + varied[..1]

fn count_of_300(outcome: Outcome, charted: [Light], lights: [Light]) -> Int {
  List
    .filled_by(300, seed => sail_one(seed, chart_of(charted), lights))
    .count(voyage => voyage.outcome == outcome)
}

fn arrivals(lights: [Light]) -> Int { count_of_300(:arrived, lights, lights) }

test "on a dark or uncharted coast, every ship waits offshore" {
  expect count_of_300(:waited_offshore, [], []) == 300
  expect count_of_300(:waited_offshore, [], lit_coast(5, varied)) == 300
}

test "each level of work brings more ships in, and the last brings nearly all" {
  counts = [1, 2, 3, 4, 5].map(level => arrivals(lit_coast(level, varied)))
  expect counts[0] > 0 and counts[4] > 270
  for at in 1..5 { expect counts[at] > counts[at - 1] + 15 }
}

test "when every tower shows one pattern, over a third of the ships don't arrive" {
  expect arrivals(lit_coast(5, ["*-"])) < 200
}

test "a chart that's out of date wrecks ships" {
  expect count_of_300(:ran_aground, lit_coast(4, shuffled), lit_coast(4, varied)) > 30
}

// Few patterns and any mix of towers, so that lights are often alike, uncharted or changed.
type PatternNumber = Int where 0 <= it < 6
data Plan { storeys: Level, lamps: Level, pattern: PatternNumber, sectors: light.Sectors }

fn lights_of(plans: [Plan; 12]) -> List<Light> {
  Site.all.filter_map(site => {
    Plan { storeys, lamps, pattern, sectors } = plans[Int(site)]
    Works { storeys, lamps, pattern: samples.pattern(varied[pattern]), sectors }.light(
      site,
      Condition {},
    )
  })
}

test "a logbook's glimpses and the chart are enough to repeat every heading" (
  seed: Int,
  charted: [Plan; 12],
  shown: [Plan; 12],
) {
  chart = chart_of(each(lights_of(charted), lights_of(shown), lit_coast(5, shuffled)))
  voyage = sail_one(seed, chart, each(lights_of(shown), lit_coast(5, varied)))
  var ashore = Navigator(chart, voyage.ship.bound_for, voyage.ship.temper, voyage.ship.reckoning)
  for at, watch in voyage.log {
    if watch.sighting is some(sighting) {
      expect ashore.observe(sighting.glimpse) == sighting.reading
    }

    expect ashore.steer(at + 1) == watch.heading
  }
}

test "a glimpse is a true piece of the light that was seen, cut short by the night's fog" (
  seed: Int,
  fog: Fog,
  shown: [Plan; 12],
) {
  lights = each(lights_of(shown), lit_coast(5, varied))
  for watch in sail_one(seed, chart_of(lights), lights, fog).log {
    Sighting { light, glimpse, .. } = watch.sighting else continue
    source = lights.first_where(it => it.site == light) else panic("a dark tower was seen")
    expect light.place().plus(glimpse.offset) == watch.position
    expect source.seen_from(home, watch.position, fog.visibility) == glimpse.color
    expect glimpse.beats.size == fog.beats
    expect glimpse.beats.has(true)
      and "{source.pattern}".repeat(5).contains(write_beats(glimpse.beats))
  }
}

test "a careful navigator with a true chart never mistakes a light" (seed: Int, shown: [Plan; 12]) {
  lights = each(lights_of(shown), lit_coast(5, ["*-"]))
  voyage = sail_one(seed, chart_of(lights), lights)
  if voyage.ship.temper is :careful {
    expect not voyage.log.any(watch => watch.has_mistake()) and voyage.outcome is not :ran_aground
  }
}

test "the tide never lifts a ship over a rock" {
  for seed in 0..300 {
    voyage = sail_one(seed, chart_of(lit_coast(4, shuffled)), lit_coast(4, varied))
    for watch in voyage.log {
      steered_to = watch.position.plus((watch.heading else continue).step())
      if home.ground(steered_to) is not :sea {
        expect voyage.outcome is :ran_aground and voyage.end == steered_to
      }
    }
  }
}

// `sail` only looks for rocks and pilots once a ship has moved.
test "a ship starts on open water, well off its harbor" (seed: Int, harbor: Harbor) {
  var rng = random.new(seed)
  start = Ship.draw("Tern", harbor, edit rng).start
  expect home.has_sea_room(start, 3) and start.moves_to(harbor.place()) >= 10
}
