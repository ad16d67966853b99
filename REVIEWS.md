# Reviews

## 2027-01-08, of dad1d11: no bug found

### What was tried
All of it was over HTTP, on the built server.
- **Play.** Three coasts of 300 nights each (random work, fully built, and half built) agreed with a
  separate model written for this review. It checked hours, refusals, wear, titles, the charts issued
  and carried, the count of perfect nights, and some 119,000 sightings, by its own test for headlands.
  Every report and map read the same at the end, after later titles and six kills.
- **Odd input.** 38 titles (24 and 25 code points, markup, half a surrogate pair, controls), with the
  maps parsed as XML; broken bodies; extreme numbers in paths; and 32 odd login names. The harbor
  master could remove every one that could join.
- **Strangers, repeats and races.** Guests and plain members on routes that aren't theirs; wrong
  invitations; reused idempotency keys; twelve keepers racing for one title, 200 times; two harbor
  masters leaving at once; and 32 callers reading a map while nights fell.
- **Stored data.** Twelve kills during writes lost no title or night that had been acknowledged. With
  each file in turn cut in half, the server either had every night or refused to start. A second
  server on the same folder didn't start. A linked folder and both samples of older data opened. With
  10,300 nights (200 MB), it restarted in 2 s, and the reads that were timed took under 10 ms.
- **Not tried:** a real midnight, a full disk, or looking at a rendered map.

### For the owner to decide
None of these breaks the spec, but each was seen, and could hurt a player.
1. **Should one supporter be able to spend every free tower's hours?** `ann` adopted a tower, spent its
   six hours, sent `DELETE /me`, joined again and took the next. In one day she spent 72 hours, and left
   all twelve towers with every sector dark. That goes round 409 `worked_today`. An invitation wouldn't
   stop a member who knows it. NOTES.md says that deleting an account frees its tower.
2. **Should one member be able to rename every free tower?** Naming isn't work, so `ann` adopted, renamed
   and gave up all twelve in turn. The title that an earlier keeper left on a free tower can go that way.
3. **Should an offensive title stay public for good?** This is already open in NOTES.md. After its author
   was removed and the tower renamed, a guest still saw it on the map of the night that it stood.
4. **Should titles that look the same, or blank, be refused?** Another tower got 200 for `Far Ness`
   followed by U+200B, for `Far Ness` with a Cyrillic `а`, and for a lone U+00A0. So two towers can't be
   told apart in a story, or one has no visible name. U+202E is accepted too, and goes into stories
   unclosed, where it asks a reader's screen to reverse the rest of the sentence.

### Smaller things
- NOTES.md says that a keeper can't give up "a tower that has been worked on today". One that only a
  neighbor has cleaned can be given up, as the ticket on soot asked. What counts is its own hours.
- `GET /nights?from=3`, or other text that isn't a `next`, gives the newest page and no error.
- The tide largely decides a perfect night on a finished coast: 29 of 121 were perfect when it set `s`,
  `se` or `sw`, and 122 of 165 otherwise. The owner has already settled that it may spoil one.

## 2027-01-08, again, of fbfde91: one small bug, on the maps

### The bug: a short title cuts the end off Far Ness's pattern
- **Input.** On fresh data, `ann` adopts `far_ness`, adds a lamp, sets `***---*---*-` and sends the
  title `Meg`. Then render `/coast/map.svg`.
- **Right answer.** All twelve beats, as the map showed before she named it. README.md says that maps
  "have the lights as they really shine", and a title changes no light.
- **What it did.** The beats run off the picture's right edge. Nine are whole, so it reads `***---*--`,
  which is another pattern, with a flash missing. That night's map is the same. `Hope` with `**---*--`
  loses its last beat, and `Megan` loses none of the twelve. The SVG's text has every beat, so only
  the picture is wrong. It was rendered by librsvg with DejaVu fonts, and another font may lose less.

### What was tried
This looked where the review above didn't. It was on the built server, except where it says simulated.
- **Rendered maps,** with short and long titles, twelve-beat patterns, colored sectors, reserve lights
  and a ship that strayed off the map.
- **Midnight,** on a simulated clock. Forty in a row each brought one night. Setting the clock back over
  midnight brought no second one, and nights went on after a clock that ran a year ahead was put right.
- **A full disk.** Simulated over midnight, writes and logins got 507 and changed nothing, and the night
  fell once when there was room. Under a real limit on file size, no acknowledged night was lost.
- **Upgrades** through real builds of 053c06f and 9175959, killing each. Tokens, charts, reports,
  logbooks, maps, closed shutters and an idempotency key all carried over. Both old builds refused the
  new data, and left it whole. A copy of the folder opened too.
- **Reports.** On 3,000 nights of a finished coast, the counts for each light, `confused_with` and
  500,000 bearings agreed with the logbooks. On 1,500 nights of damage and stale charts, each reason
  that a story gave for not arriving was of the kind in the logbook. Paging while nights fell skipped
  and repeated none.
- **Settings and input.** 15 odd invitations, 9 odd harbor masters' names and passwords, a member's
  name as `HARBOR_MASTER`, and 17 odd bodies for sectors. A misspelled sector is refused at no cost.
- **Not tried:** a browser, or midnight on a real clock.

### For the owner to decide
These are besides the four above.
1. **How is the harbor master to learn whom to remove?** Removal takes a name, but a name only shows
   while its member keeps a tower. `mallory` adopted St Orrin, renamed it and gave it up. No route lists
   members, and the log had only an id. After a restart with an invitation, she adopted it again.
2. **Should "She couldn't tell…" name the light that she really saw?** A barque that saw only Black
   Tooth was reported as "She couldn't tell Cape Sorrow from The Needle." That's what her navigator
   thought, but it points at two keepers whose lights she never saw. On the damaged coast, 41 of 1,577
   such stories left out the real light. The logbook and `confused_with` do give it.

### Smaller things
- With a twelve-beat pattern, The Needle's beats cover Sorrow Cove's mark. Tarn Quay's cover the
  harbor's name, `Tarn`, once the tower has a long title, such as one of 23 characters.
- A token stops working after 30 days, even if it's used daily. README.md and NOTES.md don't say so.
