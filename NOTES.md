# Notes

## Open questions
1. **Is it a repeat to send a pit again with the values that were filled in?** For now, yes. It gets
   200 and the stored pit, as the original form does, since the summary would count a copy twice.

SPEC.md left the following open, and the owner has decided them.

1. **How much does each sign count?** As README.md says. The points are modeled on the usual field
   checklists, and haven't been tried against real avalanches.
2. **Which side of an interface gets the credit?** A hardness jump counts for the softer layer, and
   a jump in grain size for the coarser one. A change of grain type counts for both, and so does a
   fracture that's exactly on the interface.
3. **What if no layer shows any sign?** The pit is stored with no failure layer. That doesn't say
   that the slope is safe.
4. **What's the recorded depth?** The observer gives it with the upload, and the layers have to
   reach from the surface to exactly that depth. A file that was cut short is then a gap.
5. **What format is a profile file?** CSV, with depths measured down from the surface. CAAML isn't
   read.
6. **Who may use the service?** Only people whom the forecast office has added, since a made-up pit
   could mislead a forecast. Each of them sees every pit.
7. **Does a fracture count for a layer that it just misses?** Yes, by 2.0 cm or less, if the layer has
   a hardness jump or a grain change of its own.
8. **May the top layer be chosen with no fracture that counts for it?** Only if no test broke the
   snow, and its hardness and its grains then score at most 1 point each.
9. **Which pits belong on the map?** Of those that match its filter, the 200 that were dug last.
10. **Do a member's layers have a quota?** No, since the office chooses its members and can withdraw
    pits.
11. **Who may shut out an office account?** An office account that was made after it.
12. **May an `area` cross the 180th meridian?** No. One whose west is east of its east is taken for a
    backwards range, and gets 400.
13. **Should a filter's address survive logging in?** No. The login form leads to the unfiltered map.
14. **May filling in make two pits alike?** Yes, but only older data can hold such a pair. Either can
    be filled in, and both stay until one is withdrawn.

## What must always hold
1. The layer that I'm shown is one of the profile's own, and lies within the pit's recorded depth.
2. No layer scores more than the one that I'm shown, and of two that score the same I get the
   shallower.
3. I'm never shown a layer that has no hardness jump, no grain change and no test fracture.
4. If a test broke the snow, I'm never told that the pit has no failure layer.
5. A profile whose layers overlap or leave a gap is rejected, and I'm told at which depths.
6. Once I'm told that my pit is stored, it stays as I sent it, with its files, until I or the office
   withdraw it. Only an elevation or an aspect that it lacks can be added. Sending it again doesn't
   make a second one, even after that.
7. An open map shows each new pit that's among the 200 matches dug last, and keeps its table and its
   summary up to date, without my reloading it. If it can't, it stops saying "Live." within 90 seconds.
8. A near miss never gives points to a layer that has no hardness jump and no grain change.
9. If a test broke the snow, I'm never shown the top layer unless a fracture counts for it.
10. I'm never shown a pit that doesn't match my filter, and no match is left off the map while
    there's room, or in favor of one that was dug before it.
11. The summary counts each matching pit exactly once, in its own cell or as unplaced, even beyond the
    map's 200, and counts no other.
12. Filling in never replaces an elevation or an aspect that a pit already has, and a refused request
    changes nothing.
13. Only a pit's observer or the office can fill it in.
14. Sending my stored pit again with other photos, another elevation or another aspect never makes a
    second pit, and never changes the first.
15. A pit where a test broke the snow never has the color of one where none did.
16. Only the office can list the members.

## Other rules
- A pit may be dated up to 24 hours ahead of the server's clock, to allow for a wrong time zone.
- A gap between two layers is named even if it's below the pit's recorded depth, since that depth may
  be what's wrong.
- A disabled member's pits are kept. Someone who forgets their password needs a new account.
- The page's login form tells a disabled member so, with 403, but only if their password is right. A
  name that nobody could have, such as a space, gets the form with 400 and "Wrong name or password."
- Office accounts go by the order in which they were made, whatever the clock said. Those from before
  that order was stored come first, and only among themselves go by the clock. `GET /members` goes by
  the clock alone, so its order doesn't say which may disable which.
- A session lasts 30 days, and an open map then goes back to the login form.
- Logging out ends only that session, and a new password ends all of the member's earlier ones. An
  ended session's live updates stop within 30 seconds, and an upload that it was sending is refused.
- A form with a field that we don't know is refused, so that a misspelled `test` isn't lost. So is a
  fracture that's deeper than its pit, or a second value for any field but `test` and `photo`. An
  empty `test` is skipped.
- A pit's failure layer is worked out each time it's shown, so a change to the points applies to old
  pits too.
- Uploads that are on their way share a quarter of the server's memory. One that can't get room
  within 30 seconds gets 503.
- A photo is stored as it was sent, with any record in it of where it was taken.
- An upload is a repeat if the same member has a stored pit with the same fields and files, in the
  same order. A value that was filled in may be given or left out, and the reply has it either way.
  If that fits two pits, one that was sent just like this comes first. The `idempotency-key` header
  plays no part in that.
- A form whose tests are in another order, or whose profile file differs by even a byte, is another
  pit, and doesn't get 409. Nor does one that another member sends.
- In a `PATCH`, an empty aspect is a bad value, since only null counts as left out. A bad body gets
  400 before any 403, 404 or 409.
- A pit doesn't show who filled it in, or when.
- An open map also asks for the pits every 30 seconds, in case its stream has died, and waits 30
  seconds for each reply.
- The map is scaled to fit the pits that it shows, so one with wrong coordinates shrinks the rest
  until it's withdrawn. Pits at the same place hide each other on it, but each has a row below.
- A range whose ends are equal isn't backwards. With `since` equal to `before`, nothing matches.
- A filter's elevations and degrees have the same limits as an upload's, and an elevation has no sign.
  `grain_type` takes no subclass, such as FCxr.
- Spaces around a value, or around an item of a list, are ignored. An empty item is a bad value.
- But `from` has to be exactly a `next`. With spaces around it, or from a build whose cursors had another
  form, it gets 400.
- A parameter that's repeated or unknown gets 400 even if it's empty. `bands` is unknown to `GET /pits`,
  and `limit` and `from` to the others. `bands` alone isn't a filter.
- The page for a bad value isn't live, and a stranger gets the login form whatever the address has.
- An ECTN counts as `broke`. The unplaced counts have no link, and show their zeros.
