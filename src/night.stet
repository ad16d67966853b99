// A whole night: its weather, its fleet, and what became of each ship.

import random
import ./chart { Chart }
import ./harbors { Harbor }
import ./light { Light }
import ./sites { Site }
import ./title { Titles }
import ./voyage { Outcome, sail, Ship, Voyage }
import ./weather { Weather }

const ships_per_harbor = 3

const ship_names: List<Text> = [
  "Albatross", "Brave Margaret", "Cormorant", "Dunlin", "Evening Star", "Fulmar", "Good Intent",
  "Halcyon", "Isabel Grey", "Jackdaw", "Kittiwake", "Late Again", "Merganser", "Northern Lass",
  "Osprey", "Patience", "Quiet Sister", "Razorbill", "Second Thoughts", "Three Brothers",
  "Undaunted", "Violet", "Whimbrel", "Young Tom",
]

pub data Night {
  weather: Weather,
  lights: List<Light>,  // what the towers really showed
  voyages: List<Voyage>,
  perfect_nights_in_a_row: Int,  // up to and including this one
  damaged: List<Site> = [],      // by its gale, after the ships had sailed
  titles: Titles = Titles {},    // as they were, so that a later title doesn't rewrite its stories
}

pub fn Night.count(self, outcome: Outcome) -> Int {
  @voyages.count(voyage => voyage.outcome == outcome)
}

// `chart_from` is given a number of days, and returns the chart that was current that long ago.
pub fn simulate_night(
  seed: Int,
  lights: [Light],
  perfect_nights_before: Int,
  chart_from: fn(Int) -> Chart,
) -> Night {
  claim result.lights == lights and result.voyages.size == 12
  claim every voyage in result.voyages {
    voyage.keeps_the_rules(chart_from(voyage.ship.vessel.days_at_sea), lights, result.weather)
  }

  var rng = random.new(seed), voyages = List<Voyage>()
  weather = Weather.draw(edit rng)
  for at, name in rng.sample(ship_names, ships_per_harbor * Harbor.all.size) {
    ship = Ship.draw(name, Harbor.all[at / ships_per_harbor], edit rng)
    voyages.push(sail(ship, chart_from(ship.vessel.days_at_sea), lights, weather, edit rng))
  }

  is_perfect = voyages.all(voyage => voyage.outcome is :arrived)
  Night {
    weather,
    lights: copy lights,
    voyages,
    perfect_nights_in_a_row: if is_perfect { perfect_nights_before + 1 } else { 0 },
  }
}
