// What shines tonight, and how a night ends the day.
part of state

// What really shines tonight.
pub fn State.lights(self) -> List<Light> {
  claim @shows(result)

  Site.all.filter_map(site => @tower(site).light(site))
}

// Whether these are all of the lights that the towers give as they stand, and no others.
spec fn State.shows(self, lights: [Light]) -> Bool {
  every light: Light {
    lights.has(light)
      == (@towers.row(light.site.name) is some(tower) and tower.works.earns(light, tower.condition))
  }
}

// Whether tonight's gale strikes the tower that's stored under this name.
fn State.is_struck(self, name: Str) -> Bool {
  claim every site: Site {
    if site.name == name { result == gale.strikes(@day, site) }
  }

  Site.from_name(name) is some(site) and gale.strikes(@day, site)
}

// Sails tonight's ships, wears the towers, and begins the next day with its hours of work.
pub fn State.pass_night(edit self, seed: Int) -> Night {
  claim (old self).could_end_in(result)
  claim @nights.row(old @day) == some(result) and @day == old @day + 1
  claim every name: Text {
    @towers.row(name)
      == (old @towers).row(name).map(tower => tower.at_dawn((old self).is_struck(name)))
  }

  claim every site: Site {
    result.damaged.has(site) == (gale.strikes(old @day, site) and (old self).tower(site).shines())
  }

  perfect_nights = @nights.get(@day - 1)?.perfect_nights_in_a_row else 0
  var tonight =
    simulate_night(seed, @lights(), perfect_nights, days_ago => @chart_on(@day - days_ago))
  tonight.damaged = Site.all.filter(site => gale.strikes(@day, site) and @tower(site).shines())
  tonight.titles = @titles
  @nights.insert(@day, tonight)
  for name in @towers.all().keys() {
    is_struck = @is_struck(name)
    _ = @towers.update(name, tower => { tower = tower.at_dawn(is_struck) })
  }

  @day += 1
  tonight
}

// Whether this night had the lights that the towers show now, and twelve ships that sailed by the
// rules past just those lights, each with the chart that was current when it left port.
spec fn State.could_end_in(self, night: Night) -> Bool {
  @shows(night.lights) and night.voyages.size == 12 and every voyage in night.voyages {
    carried = @chart_on(@day - voyage.ship.vessel.days_at_sea)
    voyage.keeps_the_rules(carried, night.lights, night.weather)
  }
}
