# Lights Along the Coast

This is a cooperative game for the supporters of a lighthouse restoration, played through an HTTP
service. Up to twelve players each adopt a ruined tower on an invented coast, and become its keeper.
They spend each day's hours on rebuilding it, and choose the pattern that it flashes. A harbor master
issues charts of the lights.

Each night twelve ships catch fragments of those patterns through fog, match them against their charts,
and steer for harbor. In the morning, the keepers read which ships arrived, which waited offshore and
which mistook one light for another. A night is perfect if they all arrive. The aim is to manage as many
perfect nights in a row as you can, while soot gathers and gales strike.

## Run it

Build the server, which takes a few minutes the first time. Then start it with a name and a password for
the harbor master:

    stet build
    HARBOR_MASTER=master HARBOR_MASTER_PASSWORD='fog on the water' tmp/main

It listens on 127.0.0.1:8080, and keeps its data in the folder `data`. Set `HOST`, `PORT` or `DATA` to
change those. Open http://127.0.0.1:8080/coast/map.svg to see the coast. Before you let anyone else
reach the server, [set an invitation](#keep-the-coast).

## Play a first day

In another shell, join as Ann and log in as the harbor master. Each gets a token, which goes with their
later requests. **A token lasts 30 days,** even if it's used daily, and then you have to log in again.

    U=127.0.0.1:8080
    token() { sed 's/.*"token":"\([^"]*\)".*/Authorization: Bearer \1/'; }
    ANN=$(curl -s $U/join --json '{"name":"ann","password":"a long password"}' | token)
    MASTER=$(curl -s $U/login --json '{"name":"master","password":"fog on the water"}' | token)

Ann adopts St Orrin, and gives it a storey, a lamp and a pattern:

    curl -H "$ANN" -X POST $U/towers/st_orrin/keeper
    curl -H "$ANN" -X POST $U/towers/st_orrin/storeys
    curl -H "$ANN" -X POST $U/towers/st_orrin/lamps
    curl -H "$ANN" -X PUT $U/towers/st_orrin/pattern --json '{"pattern":"**-*--"}'

Each reply is the tower, as JSON. The last has `"showing":"**-*--"`, `"range":6` and `"hours_left":1`.
So the tower is lit and reaches six miles, and Ann has one of today's six hours left.

The harbor master puts the new light on a chart and calls the night, and then Ann reads its report:

    curl -H "$MASTER" -X POST $U/charts
    curl -H "$MASTER" -X POST $U/nights
    curl -H "$ANN" $U/nights/1

The report is one long line of JSON, with three parts to look for:

- `summary` counts the ships that `arrived`, `waited_offshore` and `ran_aground`.
- `ships` has each ship's `story`, which says in plain words how her night went.
- `lights` says how often St Orrin was `glimpsed`, and how often it was rightly `identified`.

This prints just the twelve stories:

    curl -s -H "$ANN" $U/nights/1 | grep -o '"story":"[^"]*"'

The fleet and the weather are random, but most of the stories will end in "She saw no light all night."
One small light brings few ships in, if any. It takes most of the towers, and about a week's work. Open
http://127.0.0.1:8080/nights/1/map.svg to see where the ships went.

## How to play

A day ends at midnight UTC, or sooner if the harbor master calls the night. Each tower has six hours of
work a day, which can't be saved up. It's lit once it has a lamp and a pattern, and its range is the
lesser of its horizon and its lamps' reach.

| Job | Hours | What it does |
|-|-|-|
| A storey, up to five | 2, 3, 4, 5, then 6 | The horizon is 3 miles, plus up to 2 for a cliff, plus 2 for each storey |
| A lamp, up to five | 2, 3, 4, 5, then 6 | The first reaches 6 miles, and each other adds 3 |
| A pattern | 1 | 2 to 12 beats of `*` (lit) and `-` (dark), with at least one of each |
| Sectors | 2 | `white`, `red`, `green` or `dark` toward each of `n`, `ne` … `nw`. Red and green cut the lamps' reach by a third |

### Guide the ships

A night has 36 *watches*, which are the ships' turns. In each watch, a ship's lookout may glimpse one
light, and her navigator then sails on or lies at anchor. The navigator goes by the *reckoning*, which is
where they believe the ship to be. It may be miles out at dusk, and the tide adds to the error. A light
that's rightly recognized corrects the reckoning, but one that's mistaken can lead her onto the rocks.

- **Be unlike your neighbors.** A lookout catches only 4 to 8 beats, and `*--*` could come from `*--`
  or from `**--`. If several charted lights fit, a careful navigator waits and a bold one guesses. A
  navigator will believe that the reckoning is ten miles out, and it may be wrong already, so lights
  fifteen miles apart or more can be confused. A colored sector tells similar lights apart.
- **Change with care.** A *smack*, which is a small fishing boat, carries today's chart. A *coaster*, which
  trades along the shore, has yesterday's, and an ocean-going *barque* has the one of three days ago.
  Until a new chart reaches them, your light may be ignored, or taken for another.
- **Light the whole way in.** Without a known light, a navigator grows less sure of the ship's place,
  and anchors sooner than risk the rocks. Land hides a light, and fog cuts up to 30% off its range.

### Soot, gales and good neighbors

**Soot.** After the ships have sailed, each tower that shone gains 1 soot, up to 8. Each takes a mile
off the lamps' reach, but never below 6. Red and green get two thirds of what's left, rounded down.

**Gales.** On night 10, and every fifth night after, a gale strikes four towers: the western four, then
the middle, then the eastern, and round again. It changes no fog or tide. After the ships have sailed,
each of the four that shone has its damage set to 4 hours, plus 2 for each storey.

**The reserve light.** A tower with any damage flashes `*-`, with its usual sectors and range. It keeps
its chosen pattern, and shows it again once the damage is 0. You can go on building meanwhile.

| Job | Who | Hours | What it does |
|-|-|-|-|
| Cleaning | any keeper | 2 | Removes all soot |
| Repairs | any keeper | 1 to 6 | Removes as much damage as you ask, or what's left, and costs just the hours removed |
| Shutters | its keeper | 2 | The tower is dark tonight, gains no soot or damage, and opens at dawn. Repeating it is free |

- **Agree on who stays lit.** Shutters save a tower, but ships need its light. They only close when a
  gale strikes that tower tonight, and otherwise get 409 `no_gale`.
- **Help each other.** You may clean or repair any tower, even a free one. The hours come from your own
  tower, which you then can't give up until tomorrow. A member with no tower gets 403 `not_a_keeper`.
  With nothing to clean or repair, it's 409 `nothing_to_do`, ahead of `not_enough_hours`.
- **Mind the charts.** They list a light as if it were clean and open, but they do show the reserve
  `*-`. Ships learn of damage only from their charts, and both damage and repair can put one out of date.

`GET /coast` has `next_gale`, with its `night`, which may be tonight, and its `sites`. A night's summary
lists the towers that its gale `damaged`. Both lists run west to east. A tower has its `soot`, its
`damage`, whether it's `shuttered`, and the pattern that it's `showing` tonight. Its `lamp_reach`, `range`
and `colored_range` allow for soot. While it's dark, `showing` and both ranges are null. `pattern` and
`same_pattern_as` go by the chosen patterns. Nights and maps have the lights as they really shine.

### Name your tower

Its keeper may give a tower a new `title` at any time, and it takes no hours. The tower goes by it from
then on, in the ships' stories and on the maps, and keeps it when it's freed. Its `site` never changes.

- **Titles are public,** since anyone can see the maps. Each night keeps the titles that the towers had
  when it fell, so a new title doesn't take an old one off a past night's map.
- Spaces at either end are dropped. What's left has 1 to 24 Unicode code points, and no control
  characters. Anything else gets 400, ahead of the 403 `not_your_tower` that any other member gets.
- A new title also gets 400 if it has any of these invisible characters: U+00A0, U+00AD, U+061C, U+2000
  to U+200F, U+2028 to U+202F, U+205F to U+206F, U+3000, U+3164 or U+FEFF. That list is the whole rule.
  So joined emoji are refused, for their U+200D, and other look-alikes still pass, such as `Far Ness`
  with a Cyrillic `а`. A tower that already has such a title keeps it until it's renamed.
- A title that another tower has now, or began with, gets 409 `title_taken`. For this, the capitals A
  to Z match their small letters. So you can always go back to your tower's first title, by sending it.

### Give up your tower

You can keep one tower at a time, and `DELETE /towers/:site/keeper` gives it up. **You can't give it up
once you've spent any of its hours today,** whether on that tower or in helping at another. That gets
409 `worked_today`, so wait until the next day. A neighbor's help doesn't hold you back, and nor does a
new title. The harbor master can free a tower at any time, and deleting your account frees yours.

### Read the maps

Every map has each light's whole pattern under its tower, as `●` (lit) and `○` (dark), whatever the
titles. No tower, title or pattern covers a harbor's name or mark, so long as a title's letters are no
wider than `W`. A title of wider letters may cover a harbor or run off the map, and two neighbors' long
titles may run into each other. All of this is measured in the DejaVu fonts.

## Routes

| Route | Who | What |
|-|-|-|
| `POST /join`, `POST /login` | anyone | Send `name` and `password`, and get a bearer token. Joining may take an `invitation` too |
| `POST /logout`, `DELETE /me` | members | Leave. After ten minutes, deleting an account takes its `password` |
| `GET /members` | harbor master | Every member's `name`, whether they're a `harbor_master`, and their `tower` or null |
| `DELETE /members/:name` | harbor master | Remove a member who isn't a harbor master, and free their tower |
| `GET /coast`, `/coast/map.svg` | anyone | The day, the next gale, the harbors and the map, or a picture of where the lights reach |
| `GET /towers`, `/towers/:site` | members | Keepers, work done, wear and what the next job costs |
| `POST /towers/:site/keeper` | members | Adopt a free tower |
| `DELETE /towers/:site/keeper` | its keeper, harbor master | Free it |
| `PUT /towers/:site/title` | its keeper | `{"title":"Old Meg"}`. It answers with the tower |
| `POST /towers/:site/storeys`, `/lamps` | its keeper | Add one |
| `PUT /towers/:site/pattern` | its keeper | `{"pattern":"**-*--"}` |
| `PUT /towers/:site/sectors` | its keeper | `{"sw":"red","se":"green"}`. The rest are white |
| `POST /towers/:site/shutters` | its keeper | Close it against tonight's gale |
| `POST /towers/:site/cleaning` | any keeper | Remove its soot |
| `POST /towers/:site/repairs` | any keeper | `{"hours":3}`. Like every job, it answers with the tower in the path |
| `GET /charts`, `/charts/:edition` | members | The latest chart and the towers that it's wrong about, or any edition |
| `POST /charts` | harbor master | Issue a chart of the lights as they are now, but clean and open |
| `POST /nights` | harbor master | End the day now. It also ends at midnight UTC |
| `GET /nights?limit=&from=` | members | Each night's totals, newest first. Pass `next` as `from` |
| `GET /nights/:night` | members | Who arrived, waited or mistook a light, and how each light was read |
| `GET /nights/:night/ships/:ship` | members | The logbook of ship 1 to 12, watch by watch |
| `GET /nights/:night/map.svg` | anyone | The ships' tracks |

Send an `idempotency-key` header with a write to make it safe to retry.

## Keep the coast

**Set an invitation,** or one stranger can join twelve times and take every tower. With
`INVITATION='keep the lamps lit'`, `POST /join` needs a field `invitation` with exactly that text, and
otherwise gets 403 `not_invited`. The phrase has to have at least eight characters, or the server won't
start. Choose a long one, since wrong guesses aren't slowed down. It may change at each start, and
those who have joined log in without it.

**Remove a member** as the harbor master, with `DELETE /members/:name`. Their tokens and password stop
working, and their name and tower are free at once. The tower keeps its light and its hours. To keep
them from joining again, change the invitation first. `GET /members` has everyone's name, as it was
written at joining, sorted by code point.

**Replace a harbor master.** The last one can't leave: `DELETE /me` gets 409 `last_harbor_master`. If
the password leaks, start the server with a new `HARBOR_MASTER` name, which no member has, and a new
password. Then log in to the old account, and delete it with `DELETE /me`.

**Upgrade** by starting the new build on the same data. A coast from before soot and gales opens with
clean, sound towers, and one from before titles has each tower under its first title. Take a backup
first, since the old build won't open what the new one has written.

## What's proved and what's only tested

**Proved** means that the compiler has shown it for every input. **Only tested** means that it held in
the cases that the tests try. In each table, the right column has the related things that have no proof.

Three gaps are shared. No proof rules out a panic. Those about stored data trust the library's store and
sign-in. Those about ships and lights rely on two lookups that are only tested: where the land and reefs
are, and which color a tower shows toward a compass point.

### The three rules in SPEC.md

| Proved | Only tested |
|-|-|
| **A ship steers only by what it saw and the chart it sailed with.** In each watch, it decides just as a navigator ashore would, who began with the same chart, harbor, temper and reckoning, and is told only what the lookout has glimpsed. Nothing moves it but its own steering and the tide. | Its steering leads to harbor. |
| **Two patterns that differ only in their starting point count as identical.** | A pattern still flashes as it was written, which is tried on every possible pattern. Keepers are told when they share one. |
| **A light is never seen through a headland or beyond its range.** Every sighting is of one of that night's lights, with no land on the straight line to it but the square that the tower stands on. It's within the range of its color in that night's fog. | Each fog has the right numbers, and lookouts do catch glimpses. |

### Ships and lights

| Proved | Only tested |
|-|-|
| A sighting is never from a dark sector, and has its sector's color. Its beats are a true piece of the pattern, as many as the fog allows. | |
| A ship carries the last chart that was issued by the day it left port, and the old survey, which has no lights, only if there was none. | Each kind of vessel left the right number of days ago. |
| A navigator matches a glimpse to just the charted lights that fit it. A light fits if it would show that color and those beats to a ship on open water, and would put the ship within ten miles of its reckoning, both north to south and east to west. So no navigator believes that a light was seen through a headland or beyond its charted range. | |
| If one light fits, it's recognized. If several do, a careful navigator takes none, and a bold one takes one that agrees best with the reckoning. | A careful navigator with a true chart never mistakes a light. |
| No ship runs aground unless it mistook one light for another. A ship that arrived ended beside its harbor, one that grounded ended on land or a reef, and one that waited stayed out until dawn. | Ships do arrive, and more work and clearer patterns bring in more of them. |
| A night is stored with just the lights that the towers gave that evening: none from a shuttered tower, `*-` from a damaged one, and the ranges given above, allowing for soot. Its twelve ships sailed past those lights and no others, by all the rules above. | |
| Cleaned, repaired and open, a light is exactly what was built. Soot and damage never put it out, change its sectors or lengthen its range. | |

### Reports

| Proved | Only tested |
|-|-|
| A night's totals count its ships' outcomes. Its report has each ship with its own chart's edition and outcome, every mistake that it made, and no others. | The counts for each light, the count of perfect nights and the logbook's lines are right. The routes find the right night, and send it as JSON. |
| If a ship made no mistake, and lay at anchor at dawn unsure of her last sighting, her story names the light that she really saw. | No other ship is said to have been unsure. The rest of each story is right, and it reaches the report, the logbook and the map. |

### Work and weather

| Proved | Only tested |
|-|-|
| A job does just what was asked, at its price in hours. It's only refused for lack of room, of hours, of anything to clean or repair, or of a gale, and then costs nothing. | Each route asks for the right job on the right tower, lets the right keepers in, and names the right refusal. |
| A night gives every tower its six hours back, opens it, adds just the soot and damage described above, and leaves the rest of it alone. Gales strike on just the nights and towers given above, and a night is stored with just the towers that were damaged. | That list runs west to east, the forecast in `next_gale` is right, and all of this is sent correctly as JSON. |

### Members

| Proved | Only tested |
|-|-|
| `POST /join` is the only route that signs people up with a password, and they first have to pass the invitation's check. While an invitation is set, that passes its exact phrase and nothing else. | The check is given the right phrases, from `INVITATION` and from the request. The phrase is in no reply, log or stored file. |
| `GET /members` is behind the library's check for staff. | Only harbor masters count as staff, and the list is right. |
| Freeing a removed member's tower leaves every tower's work and hours as they were, and every other keeper in place. | The tower does get freed when its keeper leaves, or by the time of the harbor master's reply when they're removed. |

### Every change to the stored data

These are proved of every route and background job, and the server also checks them as it runs.

| Proved | Only tested |
|-|-|
| Nobody but its keeper changes a tower's storeys, lamps, sectors or chosen pattern, spends its hours or shutters it, and nobody but its keeper or the harbor master frees it. | |
| All work, on any tower, comes once out of the day's six hours of a tower that the worker keeps. That limits each tower, and not each person: someone who deletes their account and joins again can adopt another free tower, and spend its hours too. | A keeper can't give up a tower whose hours were spent today. |
| No storey or lamp is taken down, and a pattern is never taken away. | |
| Soot and damage only come with a night. Shutters only close for that night's gale, and only open at dawn. | |
| Nobody but its keeper changes a tower's title, and never to one that another tower has or began with. So no two towers ever have the same title, though two can look the same, and a tower's first title is never taken from it. | The route takes just the titles that are well formed, saves the one that was sent, and names the right refusal. Replies, stories and maps look up the right title. |
| A change of title leaves the day, and every tower's keeper, works, wear and hours, as they were. | A title changes no ship's course. The code that sails the ships isn't given the titles. |
| Only the harbor master issues a chart. It's the next edition, is dated today, and has the lights as they would be if clean and open, with `*-` for a damaged one. | |
| A new day only comes after a night. A new night ends the day, and has the lights and titles as they stood. | Night falls at midnight, or at the harbor master's call. No other keeper can call one, and so get more hours. |
| An issued chart and a stored night never change. | Later work and titles don't change a night's stories or picture. They aren't stored, but are made from its logbooks and its own titles when they're read. |

### Only tested, with no proof

- A supporter keeps at most one tower, and the coast never loses its last harbor master. The server also
  checks both on every change.
- Only its owner or the harbor master removes an account, which the library also checks on every
  removal. Its tokens and password then stop working.
- Guests can't read the towers, the charts or the nights' reports, and a token lasts 30 days.
- The maps show what's described above.
- Requests that race get the right answers, and the server recovers from crashes and disk faults.
- Older data still opens. The samples are in src/before_upkeep, src/before_titles and
  src/before_invisibles.
- The routes put all of this together. A test plays three weeks of random work, upkeep, titles, charts
  and nights over HTTP, and compares the hours, the wear, the titles, the charts carried and every
  sighting with a plain model in src/model.tests.

To check all of it, run `stet prove --thorough` and then `stet test --thorough --scripts`. AGENTS.md says
where things are in the code.
