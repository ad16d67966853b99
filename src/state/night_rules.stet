// The rules about nights, and the days that they end.
part of state

fn a_reported_night_never_changes(before: State, after: State, edit tx: Tx) {
  holds = after.nights.all_old_rows(before.nights, _ => false)
  kept = tx.keeps_rule("a reported night never changes", holds)
  proved require kept
}

fn a_new_day_follows_a_night(before: State, after: State, edit tx: Tx) {
  is_next_day = after.day == before.day + 1
    and after.nights.has(before.day)
    and not before.nights.has(before.day)
  holds = after.day == before.day or is_next_day
  kept = tx.keeps_rule("a new day only comes after a night", holds)
  proved require kept
}

fn a_new_night_ends_today_with_its_lights(before: State, after: State, edit tx: Tx) {
  holds = all_new_rows(before.nights, after.nights, (number, night) => {
    number == before.day and after.day != before.day and night.lights == before.lights()
  })

  kept = tx.keeps_rule("a new night ends today, and has the lights as they stood", holds)
  proved require kept
}

fn a_new_night_has_todays_titles(before: State, after: State, edit tx: Tx) {
  holds = all_new_rows(before.nights, after.nights, (_, night) => night.titles == before.titles)
  kept = tx.keeps_rule("a new night has the titles as they stood", holds)
  proved require kept
}
