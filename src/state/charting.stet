// What a new chart would list, and which chart a ship carries.
part of state

// What a chart would list if it were issued now.
pub fn State.lights_to_chart(self) -> List<Light> {
  claim every light: Light {
    result.has(light)
      == (@towers.row(light.site.name) is some(tower)
        and tower.works.earns(light, Condition { ..tower.condition, soot: 0, is_shuttered: false }))
  }

  Site.all.filter_map(site => @tower(site).light_to_chart(site))
}

// The chart that a ship took with it if it left port on the evening of `day`.
pub fn State.chart_on(self, day: Int) -> Chart {
  claim result.issued_on_day <= day or result.lights.is_empty()
  claim @is_current_on(day, result)

  for row in @charts.all().reversed() {
    issued = row.value()
    if issued.issued_on_day <= day { return issued }
  }

  chart.old_survey()
}

// Whether this is the last edition that was issued by `day`, or the old survey if there was none.
spec fn State.is_current_on(self, day: Int, carried: Chart) -> Bool {
  if every edition: Int { not @was_issued_by(edition, day) } {
    return carried.edition == 0 and carried.lights.is_empty()
  }

  any edition: Int {
    @charts.row(edition) == some(carried) and @was_issued_by(edition, day) and every later: Int {
      if later > edition { not @was_issued_by(later, day) }
    }
  }
}

spec fn State.was_issued_by(self, edition: Int, day: Int) -> Bool {
  @charts.row(edition) is some(issued) and issued.issued_on_day <= day
}

pub fn State.latest_chart(self) -> Chart { @chart_on(@day) }
