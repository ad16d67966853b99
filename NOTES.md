# Notes

## Open questions about the spec
- **How many supporters are there?** A server has one coast with twelve towers, and a supporter keeps one. A thirteenth can watch, but has to wait for a tower to be given up.
- **May two towers show the same pattern?** The spec says when patterns are identical, and not that it's forbidden. Here it's allowed, the keepers are told, and the ships bear the cost.
- **Is `*-*-` the same pattern as `*-`?** The spec only speaks of starting points. No sailor could tell these apart either, so here they're identical too.
- **When is it night?** At midnight UTC, and also whenever the harbor master calls it, so that a group can play many days in one evening.

## Rules that must always hold
1. A ship steers only by what it saw and the chart it sailed with.
2. Two patterns that differ only in their starting point count as identical.
3. A light is never seen through a headland or beyond its range.
4. Nobody else changes my light, or takes my tower while I keep it. Only the harbor master can relieve me of it.
5. No tower gets more than one day's work in a day, and work that's refused costs nothing.
6. A chart that has been issued and a night that has been reported never change.
7. No ship runs aground unless it mistook one light for another.
