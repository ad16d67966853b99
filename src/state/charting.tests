test "a ship takes the last chart that was issued by the day it sailed" {
  var state = State {}
  for at, day in [2, 2, 5] { state.charts.put(at + 1, blank_chart(at + 1, day)) }
  expect [-2, 1, 2, 4, 5, 9].map(day => state.chart_on(day).edition) == [0, 0, 2, 2, 3, 3]
}

test "a new chart reaches smacks at once, coasters a night later, and barques three nights later" {
  var state = State {}
  state.charts.put(1, blank_chart(1, 1))
  for number in 1..=4 {
    for voyage in state.pass_night(number).voyages {
      first_night = match voyage.ship.vessel {
        :smack => 1
        :coaster => 2
        :barque => 4
      }

      expect voyage.chart_edition == if number >= first_night { 1 } else { 0 }
    }
  }
}
