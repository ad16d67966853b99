// What keepers read in the morning.

import json { Json }
import ./night { Night }
import ./weather { Weather }

pub data Summary is Json {
  night: Int,
  weather: Weather,
  arrived: Int,
  waited_offshore: Int,
  ran_aground: Int,
  perfect_nights_in_a_row: Int,
}

pub fn summary(number: Int, night: Night) -> Summary {
  Summary {
    night: number,
    weather: night.weather,
    arrived: night.count(:arrived),
    waited_offshore: night.count(:waited_offshore),
    ran_aground: night.count(:ran_aground),
    perfect_nights_in_a_row: night.perfect_nights_in_a_row,
  }
}
