import ./navigator { Glimpse, Reading }
import ./picture
import ./samples
import ./voyage { Watch }

const offing = Point { x: 30, y: 22 }

// A voyage with a watch at anchor for each reading of St Orrin. In a none, nothing was seen.
fn voyage_with(outcome: Outcome, readings: [Reading?]) -> Voyage {
  ship = samples.tern(:orrinmouth, offing)
  glimpse = Glimpse { offset: Point { x: 0, y: 6 }, color: :red, beats: [false, true, true] }
  log = readings.map(reading => {
    Watch {
      position: offing,
      sighting: reading.map(it => Sighting { light: :st_orrin, glimpse, reading: it }),
      reckoning: offing,
      heading: none,
    }
  })

  Voyage { ship, chart_edition: 1, log, end: offing, outcome }
}

fn story_of(outcome: Outcome, readings: List<Reading?>) -> Text {
  story(voyage_with(outcome, readings), Titles {})
}

test "a story says how the ship ended, and what went wrong" {
  expect story_of(:arrived, [:guessed(:st_orrin)]) == "The smack Tern arrived at Orrinmouth."
  expect story_of(:ran_aground, [:recognized(:cape_sorrow), :guessed(:cape_sorrow)])
    == "The smack Tern mistook St Orrin for Cape Sorrow, and ran aground on the way to Orrinmouth."
  expect story_of(:waited_offshore, [])
    == "The smack Tern waited off Orrinmouth until dawn. She saw no light all night."
  expect story_of(:waited_offshore, [:unsure([:st_orrin, :cape_sorrow])])
    .ends_with("She couldn't tell St Orrin from Cape Sorrow.")
  expect story_of(:waited_offshore, [:not_on_chart])
    .ends_with("She saw St Orrin, but nothing on her chart fitted it.")
  expect story_of(:waited_offshore, [:recognized(:st_orrin), none])
    .ends_with("She lost sight of St Orrin, and found no light to go on by.")
  expect story_of(:waited_offshore, [:recognized(:st_orrin)])
    .ends_with("She had St Orrin in sight, but found no safe way on.")
}

test "every kind of story calls the towers by their titles" {
  var titles = Titles {}
  for (site, words) in [(Site.st_orrin, "Old Meg"), (Site.cape_sorrow, "Wee Tam")] {
    titles.chosen[site] = samples.title(words)
  }

  sailed = voyage_with(each(Outcome.all), [each(kinds_of_watch), each(kinds_of_watch)])
  expect story(sailed, titles)
    == story(sailed, Titles {}).replace("St Orrin", "Old Meg").replace("Cape Sorrow", "Wee Tam")
}

// A ship that's at anchor at dawn, having seen `light` and been unsure which it was.
fn unsure_of(light: Site, candidates: List<Site>) -> Voyage {
  var sailed = voyage_with(:waited_offshore, [:recognized(:st_orrin), :unsure(candidates), none])
  if edit sailed.log[1].sighting is some(seen) { seen.light = light }
  sailed
}

test "a ship that was unsure among other lights is said to have seen the real one" {
  expect story(unsure_of(:black_tooth, [:st_orrin, :cape_sorrow]), Titles {})
    .ends_with(". She saw Black Tooth, but couldn't tell whether it was St Orrin or Cape Sorrow.")
  expect story(unsure_of(:cape_sorrow, [:st_orrin, :cape_sorrow]), Titles {})
    .ends_with(". She couldn't tell St Orrin from Cape Sorrow.")
}

test "the report, the logbook and the map all name the real light, by its title that night" {
  sailed = unsure_of(:black_tooth, [:st_orrin, :cape_sorrow, :the_needle])
  var past = Night {
    weather: Weather { fog: :mist, tide: :n },
    lights: [],
    voyages: [sailed],
    perfect_nights_in_a_row: 0,
  }

  past.titles.chosen[:black_tooth] = samples.title("Old Meg")
  told = "The smack Tern waited off Orrinmouth until dawn. "
    + "She saw Old Meg, but couldn't tell whether it was St Orrin or Cape Sorrow or The Needle."
  expect night_report(1, past).ships[0].story == told
  expect logbook(1, sailed, past.titles).ship.story == told
  expect picture.draw("Night 1", [], past.voyages, past.titles)
    .xml()
    .contains("<title>{told.replace("'", "&#39;")}</title>")
}

test "any story of a ship that couldn't tell lights apart names the one that she last saw" (
  outcome: Outcome,
  log: List<Watch>,
) {
  sailed = Voyage { ..voyage_with(outcome, []), log }
  told = story(sailed, Titles {})
  if told.contains("couldn't tell") {
    last = log.filter_map(watch => watch.sighting).last() else panic("she saw nothing")
    expect told.contains(last.light.first_title)
  }
}

test "a ship that's still sailing by a light at dawn isn't said to have lost it" {
  var late = voyage_with(:waited_offshore, [:recognized(:st_orrin)])
  late.log[0].heading = :n
  expect story(late, Titles {}) == "The smack Tern was still making for Orrinmouth at dawn."
}

const kinds_of_watch: List<Reading?> = [
  none,
  :recognized(:st_orrin),
  :guessed(:st_orrin),
  :guessed(:cape_sorrow),
  :unsure([:st_orrin, :cape_sorrow]),
  :not_on_chart,
]

test "whatever a ship saw and did, her logbook bears out all that her story says" {
  var sailed = voyage_with(each(Outcome.all), [each(kinds_of_watch), each(kinds_of_watch)])
  for edit watch in sailed.log { watch.heading = each(none, some(Compass.n)) }
  (told, dawn, seen) = (story(sailed, Titles {}), sailed.log[1], sailed.sightings())
  is_offshore = sailed.outcome is :waited_offshore

  expect told.contains("arrived") == (sailed.outcome is :arrived)
  expect told.contains("ran aground") == (sailed.outcome is :ran_aground)
  expect told.contains("mistook") == sailed.log.any(watch => watch.has_mistake())
  expect told.contains("waited") == (is_offshore and dawn.heading is none)
  expect told.contains("still making for") == (is_offshore and dawn.heading is not none)

  // Only a ship that lay at anchor needs a reason, and a mistake is one already.
  expect told.contains(". She ") == (told.contains("waited") and not told.contains("mistook"))
  if told.contains("saw no light") { expect seen.is_empty() }
  if told.contains("lost sight") { expect dawn.sighting is none and not seen.is_empty() }
  if told.contains("in sight") { expect dawn.sighting is not none }
  if told.contains("couldn't tell") { expect seen.last()?.reading is some(:unsure(_)) }
  if told.contains("nothing on her chart") { expect seen.last()?.reading is some(:not_on_chart) }
}

test "a light's report counts each glimpse of it once" {
  readings: List<Reading?> = [
    :recognized(:st_orrin),
    :guessed(:st_orrin),
    :guessed(:cape_sorrow),
    :not_on_chart,
    :unsure([:widows_point, :st_orrin]),
  ]

  sightings = voyage_with(:arrived, readings).sightings()
  expect light_report(:cape_sorrow, sightings).glimpsed == 0
  expect light_report(:st_orrin, sightings) == LightReport {
    site: :st_orrin,
    glimpsed: 5,
    identified: 2,
    mistaken: 1,
    unsure: 1,
    not_on_chart: 1,
    confused_with: [:widows_point, :cape_sorrow],
  }
}

test "a logbook has what was seen beside what it was taken for" {
  expect logbook(1, voyage_with(:arrived, [:guessed(:cape_sorrow)]), Titles {}).watches[0].sighting
    == SightingReport {
      light: :st_orrin,
      bearing: :n,
      color: :red,
      fragment: "-**",
      verdict: "guessed",
      considered: [:cape_sorrow],
    }
}
