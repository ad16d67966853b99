// The rules about the towers' titles.
part of state

fn only_its_keeper_changes_a_title(before: State, after: State, edit tx: Tx) {
  holds = all_title_changes(before, after, site => before.tower(site).is_kept_by(tx.user_id))
  kept = tx.keeps_rule("only its keeper changes a tower's title", holds)
  proved require kept
}

fn no_tower_takes_anothers_title(before: State, after: State, edit tx: Tx) {
  holds =
    all_title_changes(before, after, site => not after.titles.is_taken(after.titles.of(site), site))
  kept = tx.keeps_rule("no tower takes a title that another has, or began with", holds)
  proved require kept
}

fn a_title_changes_no_light_or_hours(before: State, after: State, edit tx: Tx) {
  holds = all_title_changes(before, after, _ => {
    after.day == before.day and all_tower_changes(before, after, (was, now) => now == was)
  })

  kept = tx.keeps_rule("a title changes no light and no hours", holds)
  proved require kept
}

// Whether `holds` is true of each site whose title changed.
fn all_title_changes(before: State, after: State, holds: fn(Site) -> Bool) -> Bool {
  Site.all.all(site => after.titles.of(site) == before.titles.of(site) or holds(site))
}
