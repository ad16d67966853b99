# Notes

## Open questions about the spec
None.

## Rules that must always hold
1. A ship steers only by what it saw and the chart it sailed with.
2. Two patterns that differ only in their starting point count as identical.
3. A light is never seen through a headland or beyond its range.
4. Nobody else works on my tower, except to clean or repair it, or takes it while I keep it. Only the harbor master can relieve me of it.
5. Every hour of work, on any tower, comes once out of the six of the worker's own tower, and work that's refused costs nothing. Nothing that's built can be taken down.
6. A chart that has been issued and a night that has been reported never change. A past night does get today's wording and map layout, since neither changes what happened.
7. No ship runs aground unless it mistook one light for another.
8. A coast that has a harbor master never loses its last one, even if two try to leave at once.
9. While an invitation is set, nobody joins without it.
10. Only I or the harbor master can remove my account, and removing it takes nothing from my tower and gives it no more hours.
11. Neither weather nor a helper ever changes my storeys, lamps, sectors or chosen pattern, and no helper spends my hours. Cleaned, repaired and open, my light is exactly what I built.
12. Ships see only what really shone: never a shuttered light, one beyond its sooted range, or anything but `*-` from a damaged tower.
13. Nobody but its keeper changes a tower's title, and no two towers ever have the same one.
14. A title changes no light, no hours and no ship's course.
15. Every map shows each light's whole pattern.
16. A story that says that a ship couldn't tell lights apart names the one that she really saw last.
17. Only a harbor master can list the members.

## Other rules
- A coast has twelve towers, one to a supporter. A thirteenth can watch, but has to wait for a tower to be given up.
- Two towers may show the same pattern, and their keepers are told. `*-*-` is the same pattern as `*-`.
- Night falls at midnight UTC, and whenever the harbor master calls it.
- A glimpse gives the light's exact bearing and distance, so one recognized light fixes a ship's place.
- Fog and tide may spoil a night even on a finished coast.
- The harbor master may keep a tower too, and may work on each free tower in turn, or help anywhere with its hours.
- A keeper's login name is shown to other members.
- A token stops working 30 days after its login, even if it's used daily.
- The harbor master's account is made once for each name in `HARBOR_MASTER`. A new `HARBOR_MASTER_PASSWORD` doesn't change its password, and if the account is deleted, it takes a new name to make another.
- The last harbor master's `DELETE /me` is refused before any password is asked for or checked.
- While `INVITATION` is set, a join without exactly that text gets 403 `not_invited`, even if its body is malformed. One over the size limit gets 413. Spaces and capitals count. The phrase's least length is eight characters, and not bytes. The harbor master's account is made without it.
- The harbor master may remove any member who isn't a harbor master, even one whose name is an email address. As at login, capitals and spaces around the name don't matter. A path that can't be read, such as one with a control character, gets 400 from any caller.
- A tower keeps its light, soot, damage, shutters and remaining hours when it's freed. It goes on shining without a keeper, and so goes on gaining soot and damage.
- A keeper can't give up a tower that has been worked on today. The harbor master can free it, and so does deleting or removing the account.
- Setting the pattern or the sectors that a tower already has takes no hours.
- A tower shone if it had a lamp and a pattern and wasn't shuttered, even if no ship saw it or all of its sectors are dark.
- Shutters can't be opened before dawn. An unlit tower may be shuttered too, for the same two hours. Anyone but its keeper gets 403 `not_your_tower`, even a member with no tower, and `no_gale` comes ahead of `not_enough_hours`.
- For cleaning and repairs, bad input is refused first, then `not_a_keeper`, and then `nothing_to_do`.
- Only plain spaces (U+0020) are dropped from a title's ends. A tab or a line break there is refused, like any other control character (U+0000 to U+001F, and U+007F to U+009F). A guest's 401 and an unknown site's 404 come ahead of a bad title's 400.
- Nobody can strike a title out of a past night, even once its author has been removed.
- A member may rename free towers in turn, or leave, join again and spend another tower's hours. The remedy is a new invitation and removal.
- Titles that only look alike are different, such as `Síle` and `SÍLE`, or two that are spaced differently. A tower may take a harbor's or a ship's name.
- A map shows U+FFFE or U+FFFF in a title as U+FFFD, since XML can't hold them.
- A pattern is shown in its shortest form, from the beat that puts the most light first, so `-*--**` comes back as `**-*--`.
- A sector is named for where the ship lies from the tower, so `s` is seen from the south.
- A line of sight that grazes a corner of land is blocked. Reefs hide nothing, and no height sees over land.
- A chart is refused if it would list the same lights as the last one. Edition 0 is the old survey, which has no lights.
- A ship counts a glimpse against a charted light only within that light's charted range and color, and where no land would hide it. So a longer range does little until it's charted.
- A lookout catches at most one glimpse in a watch, of any one light in sight. A night has 36 watches.
- A ship that hasn't arrived or grounded by dawn counts as having waited offshore. If she was under way in the last watch, her story says that she was still making for harbor, and blames no light. Each night has a new fleet.
- A ship that waited because she was unsure gets "She couldn't tell A from B." If the light that she last saw, C, isn't among those that she considered, it's "She saw C, but couldn't tell whether it was A or B."
- For `GET /nights`, a `from` that isn't a `next` gives the newest page.
- Nights fall whether or not anyone plays. If the server was down over several midnights, just one night falls.
