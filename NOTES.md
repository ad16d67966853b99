# Notes

## Rules that must always hold
1. A ship steers only by what it saw and the chart it sailed with.
2. Two patterns that differ only in their starting point count as identical.
3. A light is never seen through a headland or beyond its range. Ships see only what really shone: never a shuttered light, one beyond its sooted range, or anything but `*-` from a damaged tower.
4. No ship runs aground unless it mistook one light for another.
5. Only its keeper builds on a tower, shutters it or spends its hours. Others may only clean or repair it. Every hour of work comes once out of the six of the worker's own tower, and work that's refused costs nothing. Nothing that's built is taken down, or changed by weather or a helper: cleaned, repaired and open, a light is exactly what was built.
6. Nobody takes a tower from its keeper. Only a member or the harbor master frees that member's tower or removes their account, and that takes nothing from the tower and gives it no more hours.
7. Only its keeper changes a tower's title, and no two towers ever have the same one. A title changes no light, no hours and no ship's course.
8. A chart that has been issued and a night that has been reported never change. A past night does get today's wording and map layout, since neither changes what happened.
9. A story that says that a ship couldn't tell lights apart names the one that she really saw last.
10. Every map shows each light's whole pattern.
11. While an invitation is set, nobody joins without it.
12. Only a harbor master can list the members.
13. A coast that has a harbor master never loses its last one, even if two try to leave at once.

## Other rules

### Members
- A keeper's login name is shown to other members.
- The harbor master's account is made once for each name in `HARBOR_MASTER`, and needs no invitation. A new `HARBOR_MASTER_PASSWORD` doesn't change its password, and if the account is deleted, it takes a new name to make another.
- The last harbor master's `DELETE /me` is refused before any password is asked for or checked.
- A join without the invitation gets its 403 even if the body is malformed, but one over the size limit gets 413.
- The harbor master can remove a member whose name is an email address. As at login, capitals and spaces around the name don't matter. A path that can't be read, such as one with a control character, gets 400 from any caller.

### Towers and work
- A thirteenth supporter can join and watch, but has to wait for a tower to be given up.
- The harbor master may keep a tower too, and may work on each free tower in turn, or help anywhere with its hours.
- A tower keeps its light, soot, damage, shutters and remaining hours when it's freed. It goes on shining without a keeper, and so goes on gaining soot and damage.
- Setting the pattern or the sectors that a tower already has takes no hours.
- Shutters can't be opened before dawn. An unlit tower may be shuttered too, for the same two hours. Anyone but its keeper gets 403 `not_your_tower`, even a member with no tower, and `no_gale` comes ahead of `not_enough_hours`.
- For cleaning and repairs, bad input is refused first, then `not_a_keeper`, and then `nothing_to_do`.

### Lights
- Two towers may choose the same pattern, and each then lists the other in `same_pattern_as`.
- A pattern is shown in its shortest form, from the beat that puts the most light first. So `*-*-` is the same pattern as `*-`, and `-*--**` comes back as `**-*--`.
- A sector is named for where the ship lies from the tower, so `s` is seen from the south.
- A line of sight that grazes a corner of land is blocked. Reefs hide nothing, and no height sees over land.
- A tower shone if it had a lamp and a pattern and wasn't shuttered, even if no ship saw it or all of its sectors are dark.

### Titles
- Only plain spaces (U+0020) are dropped from a title's ends. A tab or a line break there is refused, like any other control character (U+0000 to U+001F, and U+007F to U+009F). A guest's 401 and an unknown site's 404 come ahead of a bad title's 400.
- `Síle` and `SÍLE` are different titles, and so are two that are spaced differently. A tower may take a harbor's or a ship's name.
- A map shows U+FFFE or U+FFFF in a title as U+FFFD, since XML can't hold them.

### Charts and nights
- A chart is refused if it would list the same lights as the last one. Edition 0 is the old survey, which has no lights.
- A ship counts a glimpse against a charted light only within that light's charted range and color, and where no land would hide it. So a longer range does little until it's charted.
- A glimpse may be of any one light in sight. It gives that light's exact bearing and distance, so one recognized light fixes a ship's place.
- Fog and tide may spoil a night even on a finished coast.
- A ship that hasn't arrived or grounded by dawn counts as having waited offshore. If she was under way in the last watch, her story says that she was still making for harbor, and blames no light. Each night has a new fleet.
- A ship that waited because she was unsure gets "She couldn't tell A from B." If the light that she last saw, C, isn't among those that she considered, it's "She saw C, but couldn't tell whether it was A or B."
- Nights fall whether or not anyone plays. If the server was down over several midnights, just one night falls.
- For `GET /nights`, `limit` is 1 to 100, and is 20 if it's left out. A `from` that isn't a `next` gives the newest page.
