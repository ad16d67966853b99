import ../light { Sectors }
import ../restoration { Works }
import ../samples

test "a free tower wears too, even if all of its sectors are dark" {
  sectors = Sectors {
    n: :dark,
    ne: :dark,
    e: :dark,
    se: :dark,
    s: :dark,
    sw: :dark,
    w: :dark,
    nw: :dark,
  }

  var state = State { day: 20 }
  state.towers.put("far_ness", Tower { works: Works { ..half_built, storeys: 5, sectors } })
  state.towers.put("tarn_quay", Tower { works: Works { ..half_built, pattern: none } })
  state.towers.put("the_needle", Tower { works: half_built })
  expect state.pass_night(1).damaged == [:the_needle, :far_ness]
  expect state.tower(:far_ness).condition == Condition { soot: 1, damage: 14 }
  expect state.tower(:tarn_quay).condition == Condition {}
}

test "a title changes no ship's course" (seed: Int) {
  var plain = with_one_light()
  plain.towers.put("st_orrin", Tower { works: Works { ..half_built, storeys: 5, lamps: 5 } })
  plain.charts.put(1, Chart { edition: 1, issued_on_day: 1, lights: plain.lights_to_chart() })
  var named = copy plain
  for site in Site.all { put_title(edit named, site, "Light {99 - Int(site)}") }
  expect named.pass_night(seed).voyages == plain.pass_night(seed).voyages
}

test "perfect nights are counted until a ship fails to arrive" {
  var state = State {}, in_a_row = 0, longest = 0
  patterns = ["*-", "*--", "***-", "**--", "*----", "**-"]
  for site in Site.all {
    works = Works { storeys: 5, lamps: 5, pattern: samples.pattern(patterns[Int(site) % 6]) }
    state.towers.put(site.name, Tower { works })
  }

  state.charts.put(1, Chart { edition: 1, issued_on_day: 1, lights: state.lights() })
  restored = copy state.towers
  for seed in 0..40 {
    state.towers = copy restored  // as if the keepers made good all wear each day
    tonight = state.pass_night(seed)
    in_a_row = if tonight.count(:arrived) == 12 { in_a_row + 1 } else { 0 }
    longest = max(longest, in_a_row)
    expect tonight.perfect_nights_in_a_row == in_a_row
  }

  expect 3 <= longest < 30
}
