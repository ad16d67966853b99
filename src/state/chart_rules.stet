// The rules about charts.
part of state

fn an_issued_chart_never_changes(before: State, after: State, edit tx: Tx) {
  holds = after.charts.all_old_rows(before.charts, _ => false)
  kept = tx.keeps_rule("an issued chart never changes", holds)
  proved require kept
}

fn a_chart_is_issued_today_by_a_harbor_master(before: State, after: State, edit tx: Tx) {
  holds = after.charts.all_new_values(
    before.charts,
    issued => issued.issued_on_day,
    issued_on => is_harbor_master(tx.role) and issued_on == after.day,
  )
  kept = tx.keeps_rule("only the harbor master issues a chart, and never backdates it", holds)
  proved require kept
}

fn a_new_chart_is_next_and_lists_the_lights(before: State, after: State, edit tx: Tx) {
  holds = all_new_rows(before.charts, after.charts, (edition, issued) => {
    issued.lights == before.lights_to_chart()
      and issued.edition == edition
      and edition == before.latest_chart().edition + 1
  })

  kept =
    tx.keeps_rule("a new chart is the next edition, and lists the lights as a chart should", holds)
  proved require kept
}
