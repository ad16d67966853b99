// When gales come, and which towers they strike.

import json { Json }
import ./sites { Site }

const first_night = 10
const nights_between = 5
const towers_struck = 4

pub data Gale is Json { night: Int, sites: List<Site> }

// The first gale on or after the night that ends `day`.
pub fn next_gale(day: Int) -> Gale {
  night = first_night + max(day - first_night, 0).round_up(nights_between)
  Gale { night, sites: Site.all.filter(site => strikes(night, site)) }
}

pub fn strikes(night: Int, site: Site) -> Bool {
  claim result
    == (night >= 10
      and night % 15 == match site {
        :gull_ness | :saltby_pier | :the_maiden | :widows_point => 10
        :kettle_ness | :st_orrin | :firth_head | :cape_sorrow => 0
        :the_needle | :black_tooth | :tarn_quay | :far_ness => 5
      })

  if night < first_night or (night - first_night) % nights_between != 0 { return false }
  earlier_gales = (night - first_night) / nights_between
  Int(site) / towers_struck == earlier_gales % (Site.all.size / towers_struck)
}

test "gales go from west to east, and round again" {
  days = [1, 5, 10, 11, 15, 16, 20, 21, 26]
  expect days.map(day => next_gale(day).night) == [10, 10, 10, 15, 15, 20, 20, 25, 30]
  expect next_gale(10).sites + next_gale(15).sites + next_gale(20).sites == Site.all
  expect next_gale(25).sites == next_gale(10).sites
}

test "no gale strikes unless that day's forecast names it" (day: u32, site: Site) {
  forecast = next_gale(day)
  expect forecast.night >= day and forecast.sites.size == 4
  expect strikes(day, site) == (forecast.night == day and forecast.sites.has(site))
}
