// What keepers read in the morning.

import json { Json }
import ./harbors { Harbor }
import ./light { Color }
import ./navigator { Temper }
import ./night { Night }
import ./pattern { write_beats }
import ./point { Compass, Point }
import ./sites { Site }
import ./title { Titles }
import ./voyage { Outcome, Sighting, Vessel, Voyage }
import ./weather { Weather }

pub data Summary is Json {
  night: Int,
  weather: Weather,
  arrived: Int,
  waited_offshore: Int,
  ran_aground: Int,
  perfect_nights_in_a_row: Int,
  damaged: List<Site>,
}

pub fn summary(number: Int, night: Night) -> Summary {
  claim result.arrived == night.voyages.count(voyage => voyage.outcome is :arrived)
    and result.waited_offshore == night.voyages.count(voyage => voyage.outcome is :waited_offshore)
    and result.ran_aground == night.voyages.count(voyage => voyage.outcome is :ran_aground)

  Summary {
    night: number,
    weather: night.weather,
    arrived: night.count(:arrived),
    waited_offshore: night.count(:waited_offshore),
    ran_aground: night.count(:ran_aground),
    perfect_nights_in_a_row: night.perfect_nights_in_a_row,
    damaged: night.damaged,
  }
}

pub data NightReport is Json {
  summary: Summary,
  ships: List<ShipReport>,
  lights: List<LightReport>,
}

pub fn night_report(number: Int, night: Night) -> NightReport {
  claim result.summary == summary(number, night)
  claim result.ships.size == night.voyages.size
  claim every at in 0..night.voyages.size { result.ships[at].tells_of(at + 1, night.voyages[at]) }

  var ships = List<ShipReport>()
  for at, voyage in night.voyages { ships.push(ship_report(at + 1, voyage, night.titles)) }
  sightings = night.voyages.flat_map(voyage => voyage.sightings())
  NightReport {
    summary: summary(number, night),
    ships,
    lights: night.lights.map(light => light_report(light.site, sightings)),
  }
}

pub data Mistake is Json { saw: Site, took_it_for: Site }

pub data ShipReport is Json {
  ship: Int,
  name: Text,
  vessel: Vessel,
  temper: Temper,
  bound_for: Harbor,
  chart_edition: Int,
  outcome: Outcome,
  ended_at: Point,
  mistakes: List<Mistake>,
  story: Text,
}

// The report has the ship's own chart and outcome, each mistake that it made, and none that it
// didn't.
spec fn ShipReport.tells_of(self, number: Int, voyage: Voyage) -> Bool {
  @ship == number
    and @chart_edition == voyage.chart_edition
    and @outcome == voyage.outcome
    and every mistake: Mistake { @mistakes.has(mistake) == was_made(mistake, voyage) }
}

spec fn was_made(mistake: Mistake, voyage: Voyage) -> Bool {
  any watch in voyage.log { watch.sighting is some(seen) and was_made_at(mistake, seen) }
}

spec fn was_made_at(mistake: Mistake, seen: Sighting) -> Bool {
  seen.light == mistake.saw and seen.was_taken_for_another(mistake.took_it_for)
}

fn ship_report(number: Int, voyage: Voyage, titles: Titles) -> ShipReport {
  claim result.tells_of(number, voyage)

  ShipReport {
    ship: number,
    name: voyage.ship.name,
    vessel: voyage.ship.vessel,
    temper: voyage.ship.temper,
    bound_for: voyage.ship.bound_for,
    chart_edition: voyage.chart_edition,
    outcome: voyage.outcome,
    ended_at: voyage.end,
    mistakes: mistakes(voyage),
    story: story(voyage, titles),
  }
}

fn mistakes(voyage: Voyage) -> List<Mistake> {
  claim every mistake: Mistake { result.has(mistake) == was_made(mistake, voyage) }

  var found = List<Mistake>()
  sightings = voyage.sightings()
  for at, sighting in sightings {
    invariant every mistake: Mistake {
      found.has(mistake) == any seen in sightings[..at] { was_made_at(mistake, seen) }
    }

    found.push_unique(Mistake {
      saw: sighting.light,
      took_it_for: sighting.mistaken_for() else continue,
    })
  }

  found
}

pub fn story(voyage: Voyage, titles: Titles) -> Text {
  claim if voyage.sightings().last() is some(last) and was_left_unsure(voyage, last) {
    result.contains(titles.of(last.light))
  }

  harbor = voyage.ship.bound_for.title
  is_under_way = voyage.log.last()?.heading is not none
  ending: Text = match voyage.outcome {
    :arrived => "arrived at {harbor}"
    :waited_offshore if is_under_way => "was still making for {harbor} at dawn"
    :waited_offshore => "waited off {harbor} until dawn"
    :ran_aground => "ran aground on the way to {harbor}"
  }

  opening = "The {voyage.ship.vessel} {voyage.ship.name}"
  errors =
    mistakes(voyage).map(mistake => "{titles.of(mistake.saw)} for {titles.of(mistake.took_it_for)}")
  if not errors.is_empty() {
    return "{opening} mistook {errors.join(", then ")}, and {ending}."
  }

  if voyage.outcome is not :waited_offshore or is_under_way { return "{opening} {ending}." }
  "{opening} {ending}. {reason_to_wait(voyage, titles)}"
}

// She made no mistake, but lay at anchor at dawn, unsure of her last sighting.
spec fn was_left_unsure(voyage: Voyage, last: Sighting) -> Bool {
  voyage.outcome is :waited_offshore
    and voyage.log.last()?.heading is none
    and mistakes(voyage).is_empty()
    and last.reading is :unsure(_)
}

fn reason_to_wait(voyage: Voyage, titles: Titles) -> Text {
  claim if voyage.sightings().last() is some(seen) and seen.reading is :unsure(_) {
    result.contains(titles.of(seen.light))
  }

  last = voyage.sightings().last() else return "She saw no light all night."
  is_in_sight = voyage.log.last()?.sighting is not none
  match last.reading {
    :recognized(site) | :guessed(site) if is_in_sight =>
      "She had {titles.of(site)} in sight, but found no safe way on."
    :recognized(site) | :guessed(site) =>
      "She lost sight of {titles.of(site)}, and found no light to go on by."
    :unsure(sites) => could_not_tell(last.light, sites, titles)
    :not_on_chart => "She saw {titles.of(last.light)}, but nothing on her chart fitted it."
  }
}

// The light that she really saw may not be among the candidates, as when her chart is out of date.
fn could_not_tell(seen: Site, candidates: [Site], titles: Titles) -> Text {
  claim result.contains(titles.of(seen))

  (name, names) = (titles.of(seen), candidates.map(site => titles.of(site)))
  if candidates.has(seen) {
    proof join_contains(names, " from ", name)
    return "She couldn't tell {names.join(" from ")}."
  }

  "She saw {name}, but couldn't tell whether it was {names.join(" or ")}."
}

// `could_not_tell` needs this, since the prover doesn't know that a join keeps each word whole.
proof fn join_contains(words: [[u8]], separator: [u8], word: [u8]) {
  require words.has(word)
  claim words.join(separator).contains(word)

  if words[words.size - 1] != word { join_contains(words[..words.size - 1], separator, word) }
}

// What ships made of one light. The last four counts add up to the first.
pub data LightReport is Json {
  site: Site,
  glimpsed: Int,
  identified: Int,
  mistaken: Int,
  unsure: Int,
  not_on_chart: Int,
  confused_with: List<Site>,
}

fn light_report(site: Site, all_sightings: [Sighting]) -> LightReport {
  sightings = all_sightings.filter(sighting => sighting.light == site)
  LightReport {
    site,
    glimpsed: sightings.size,
    identified: sightings.count(sighting => sighting.reading.taken_for() == some(site)),
    mistaken: sightings.count(sighting => sighting.mistaken_for() is not none),
    unsure: sightings.count(sighting => sighting.reading is :unsure(_)),
    not_on_chart: sightings.count(sighting => sighting.reading is :not_on_chart),
    confused_with: Site.all.filter(
      other => other != site and sightings.any(sighting => considered(sighting).has(other))
    ),
  }
}

// The charted lights that the navigator settled on, or couldn't choose between.
fn considered(sighting: Sighting) -> List<Site> {
  match sighting.reading {
    :recognized(site) | :guessed(site) => [site]
    :unsure(sites) => sites
    :not_on_chart => []
  }
}

pub data Logbook is Json { ship: ShipReport, watches: List<WatchReport> }

pub data WatchReport is Json {
  watch: Int,
  position: Point,
  sighting: SightingReport?,
  reckoning: Point,
  heading: Compass?,
}

pub data SightingReport is Json {
  light: Site,
  bearing: Compass,  // from the ship to the light
  color: Color,
  fragment: Text,
  verdict: Text,
  considered: List<Site>,
}

pub fn logbook(number: Int, voyage: Voyage, titles: Titles) -> Logbook {
  var watches = List<WatchReport>()
  for at, watch in voyage.log {
    sighting = watch.sighting.map(it => sighting_report(it, watch.position))
    watches.push(WatchReport {
      watch: at + 1,
      position: watch.position,
      sighting,
      reckoning: watch.reckoning,
      heading: watch.heading,
    })
  }

  Logbook { ship: ship_report(number, voyage, titles), watches }
}

fn sighting_report(sighting: Sighting, position: Point) -> SightingReport {
  SightingReport {
    light: sighting.light,
    bearing: sighting.light.place().minus(position).direction(),
    color: sighting.glimpse.color,
    fragment: write_beats(sighting.glimpse.beats),
    verdict: match sighting.reading {
      :recognized(_) => "recognized"
      :guessed(_) => "guessed"
      :unsure(_) => "unsure"
      :not_on_chart => "not_on_chart"
    },
    considered: considered(sighting),
  }
}
