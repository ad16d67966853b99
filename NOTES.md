# Notes

## Open questions about the spec
- **How many supporters are there?** A server has one coast with twelve towers, and a supporter keeps one. A thirteenth can watch, but has to wait for a tower to be given up.
- **May two towers show the same pattern?** The spec says when patterns are identical, and not that it's forbidden. Here it's allowed, the keepers are told, and the ships bear the cost.
- **Is `*-*-` the same pattern as `*-`?** The spec only speaks of starting points. No sailor could tell these apart either, so here they're identical too.
- **When is it night?** At midnight UTC, and also whenever the harbor master calls it, so that a group can play many days in one evening.
- **Who counts as a supporter?** Anyone may sign up, as often as they like. So one stranger can take all twelve towers within a second, and take them again when the harbor master frees them. The alternative is invitations, or letting the harbor master bar an account.
- **How much does a glimpse tell a ship?** Here it gives the light's exact bearing and distance, so one recognized light fixes her place. With a bearing alone she'd need two lights, and the game would be much harder.
- **Should a finished coast bring every ship in?** With every tower at its limit, varied patterns and a true chart, about four nights in ten still aren't perfect. Fog can hide every light from a ship, and a tide that sets south can leave her short of harbor at dawn. A longer night or a nearer landfall would ease that.

## Rules that must always hold
1. A ship steers only by what it saw and the chart it sailed with.
2. Two patterns that differ only in their starting point count as identical.
3. A light is never seen through a headland or beyond its range.
4. Nobody else changes my light, or takes my tower while I keep it. Only the harbor master can relieve me of it.
5. No tower gets more than one day's work in a day, and work that's refused costs nothing. Nothing that's built can be taken down.
6. A chart that has been issued and a night that has been reported never change.
7. No ship runs aground unless it mistook one light for another.
8. A coast that has a harbor master never loses its last one, even if two try to leave at once.

## Other rules
- A keeper's login name is shown to other members.
- The harbor master's account is made once for each name in `HARBOR_MASTER`. A new `HARBOR_MASTER_PASSWORD` doesn't change its password, and if the account is deleted, it takes a new name to make another.
- The last harbor master's `DELETE /me` is refused before any password is asked for or checked.
- A tower keeps its light and its remaining hours when it's freed, and goes on shining without a keeper.
- A keeper can't give up a tower that has been worked on today. The harbor master can free it, and so does deleting the account. The harbor master may keep a tower too, and so can work on each free tower in turn.
- Setting the pattern or the sectors that a tower already has takes no hours.
- A pattern is shown in its shortest form, from the beat that puts the most light first, so `-*--**` comes back as `**-*--`.
- A sector is named for where the ship lies from the tower, so `s` is seen from the south.
- A line of sight that grazes a corner of land is blocked. Reefs hide nothing, and no height sees over land.
- A chart is refused if no light has changed since the last one. Edition 0 is the old survey, which has no lights.
- A ship counts a glimpse against a charted light only within that light's charted range and color, and where no land would hide it. So a longer range does little until it's charted.
- A lookout catches at most one glimpse in a watch, of any one light in sight, and knows its bearing and distance. A night has 36 watches.
- A ship that hasn't arrived or grounded by dawn counts as having waited offshore. If she was under way in the last watch, her story says that she was still making for harbor, and blames no light. Each night has a new fleet.
- Nights fall whether or not anyone plays. If the server was down over several midnights, just one night falls.
