# Notes

There are no open questions about the spec.

## What must always hold
1. The layer that I'm shown is one of the profile's own, and lies within the pit's recorded depth. No
   layer scores more, and of two that score the same I get the shallower.
2. I'm never shown a layer that has no hardness jump, no grain change and no test fracture. A near miss
   never gives points to a layer that has neither of the first two.
3. If a test broke the snow, the pit has a failure layer, which isn't the top layer unless a fracture
   counts for that. Such a pit never has the color of one where no test broke the snow.
4. A profile whose layers overlap or leave a gap is rejected, and I'm told at which depths.
5. Once I'm told that my pit is stored, it stays as I sent it, with its files, until I or the office
   withdraw it. The only change is that I or the office may fill in an elevation or an aspect that it
   lacks, and a refused request changes nothing. Sending it again never changes it or makes a second
   pit, even once it's filled in, or with other photos, another elevation or another aspect.
6. I'm never shown a pit that doesn't match my filter, and no match is left off the map while there's
   room, or in favor of one that was dug before it.
7. The summary counts each matching pit exactly once, in its own cell or as unplaced, even beyond the
   map's 200, and counts no other.
8. An open map shows each new pit that's among the 200 matches dug last, and keeps its table and its
   summary up to date, without my reloading it. If it can't, it stops saying "Live." within 90 seconds.
9. Only people whom the office has added may use the service, and each of them sees every pit. Only the
   office can list them.

## Other rules

### Accounts
- A disabled member can't be enabled again, and their name can't be added again. Their pits are kept.
- Someone who forgets their password needs a new account.
- A session lasts at most 30 days. It may end sooner, since a member has at most 20, and one more login
  ends the one that was used least recently. An open map then goes back to the login form.
- Logging out ends only that session, and a new password ends all of the member's earlier ones. An
  ended session's live updates stop within 30 seconds, and an upload that it was sending is refused.
- The page's login form tells a disabled member so, with 403, but only if their password is right. A
  name that nobody could have, such as a space, gets the form with 400 and "Wrong name or password."
- Office accounts go by the order in which they were made, whatever the clock said. Those from before
  that order was stored come first, and only among themselves go by the clock. So the order of
  `GET /members` doesn't say which may disable which.

### Uploads
- A pit may be dated up to 24 hours ahead of the server's clock, to allow for a wrong time zone.
- A form with a field that we don't know is refused, so that a misspelled `test` isn't lost. So is a
  fracture that's deeper than its pit, or a second value for any field but `test` and `photo`. An
  empty `test` is skipped.
- A profile file that has lost whole rows is refused for the gap that they leave. One that's cut inside
  its last cell may be accepted, since a final line break isn't needed, and may then get another
  failure layer.
- A gap between two layers is named even if it's below the pit's recorded depth, since that depth may
  be what's wrong.
- Uploads that are on their way share a quarter of the server's memory. One that can't get room
  within 30 seconds gets 503.
- A photo is stored as it was sent, with any record in it of where it was taken.

### Sending a pit again, and filling it in
- An upload is a repeat if the same member has a stored pit with the same fields and files, in the
  same order, whatever its `idempotency-key` header. A value that was filled in may be given or left
  out, and the reply has it either way.
- A form whose tests are in another order, or whose profile file differs by even a byte, is another
  pit. So is one that another member sends.
- A withdrawn pit is forgotten, so a late retry of its form brings it back, even if the office withdrew it.
- Older data may hold one pit twice. Either copy can be filled in, even to match the other, and both
  stay until one is withdrawn. If a repeat fits both, it gets the one that was sent just like it.
- In a `PATCH`, an empty aspect is a bad value. A bad body gets 400 before any 403, 404 or 409.
- A pit doesn't show who filled it in, or when.

### The map
- A pit's failure layer is worked out each time it's shown, so a change to the points applies to old
  pits too.
- An open map also asks for the pits every 30 seconds, in case its stream has died, and waits 30
  seconds for each reply.
- The map is scaled to fit the pits that it shows, so one with wrong coordinates shrinks the rest
  until it's withdrawn. Pits at the same place hide each other on it, but each has a row below.
- A stranger gets the login form whatever the address has, and it leads to the unfiltered map.
- The page for a filter with a bad value isn't live.

### Filters, the list and the summary
- A range whose ends are equal isn't backwards. With `since` equal to `before`, nothing matches.
- An `area` can't cross the 180th meridian. One whose west is east of its east is a backwards range.
- A filter's elevations and degrees have the same limits as an upload's, and an elevation has no sign.
  `grain_type` takes no subclass, such as FCxr.
- Spaces around a value, or around an item of a list, are ignored. An empty item is a bad value.
- `from` has to be exactly a `next`. With spaces around it, or from a build whose cursors had another
  form, it gets 400.
- A parameter that's repeated or unknown gets 400 even if it's empty. `bands` is unknown to `GET /pits`,
  and `limit` and `from` to the others. `bands` alone isn't a filter.
- An ECTN counts as `broke`. The unplaced counts have no link, and show their zeros.
