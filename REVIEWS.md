# Reviews

## 2027-01-08, of dad1d11: no bug found

### What was tried
All of it was over HTTP, on the built server.
- **Play.** Three coasts of 300 nights each (random work, fully built, and half built) agreed with a
  separate model written for this review. It checked hours, refusals, wear, titles, the charts issued
  and carried, the count of perfect nights, and some 119,000 sightings, by its own test for headlands.
  Every report and map read the same at the end, after later titles and six kills.
- **Odd input.** 38 titles (24 and 25 code points, markup, half a surrogate pair, controls), with the
  maps parsed as XML; broken bodies; extreme numbers in paths; and 32 odd login names. The harbor
  master could remove every one that could join.
- **Strangers, repeats and races.** Guests and plain members on routes that aren't theirs; wrong
  invitations; reused idempotency keys; twelve keepers racing for one title, 200 times; two harbor
  masters leaving at once; and 32 callers reading a map while nights fell.
- **Stored data.** Twelve kills during writes lost no title or night that had been acknowledged. With
  each file in turn cut in half, the server either had every night or refused to start. A second
  server on the same folder didn't start. A linked folder and both samples of older data opened. With
  10,300 nights (200 MB), it restarted in 2 s, and the reads that were timed took under 10 ms.
- **Not tried:** a real midnight, a full disk, or looking at a rendered map.

### For the owner to decide
None of these breaks the spec, but each was seen, and could hurt a player.
1. **Should one supporter be able to spend every free tower's hours?** `ann` adopted a tower, spent its
   six hours, sent `DELETE /me`, joined again and took the next. In one day she spent 72 hours, and left
   all twelve towers with every sector dark. That goes round 409 `worked_today`. An invitation wouldn't
   stop a member who knows it. NOTES.md says that deleting an account frees its tower.
2. **Should one member be able to rename every free tower?** Naming isn't work, so `ann` adopted, renamed
   and gave up all twelve in turn. The title that an earlier keeper left on a free tower can go that way.
3. **Should an offensive title stay public for good?** This is already open in NOTES.md. After its author
   was removed and the tower renamed, a guest still saw it on the map of the night that it stood.
4. **Should titles that look the same, or blank, be refused?** Another tower got 200 for `Far Ness`
   followed by U+200B, for `Far Ness` with a Cyrillic `а`, and for a lone U+00A0. So two towers can't be
   told apart in a story, or one has no visible name. U+202E is accepted too, and goes into stories
   unclosed, where it asks a reader's screen to reverse the rest of the sentence.

### Smaller things
- NOTES.md says that a keeper can't give up "a tower that has been worked on today". One that only a
  neighbor has cleaned can be given up, as the ticket on soot asked. What counts is its own hours.
- `GET /nights?from=3`, or other text that isn't a `next`, gives the newest page and no error.
- The tide largely decides a perfect night on a finished coast: 29 of 121 were perfect when it set `s`,
  `se` or `sw`, and 122 of 165 otherwise. The owner has already settled that it may spoil one.
