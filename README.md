# Snow Pit Stability Reader

An HTTP service for an avalanche forecast office. Observers upload snow pits: a profile file, stability
test results and photos. It finds the layer that's most likely to fail, stores the pit, and shows it on
a live map, with a summary by elevation and aspect. The score ranks the layers of one pit. It doesn't rate a slope's danger.

## Running it

    stet build
    OFFICE_NAME=office OFFICE_PASSWORD='a long password' tmp/main

The map is then at http://127.0.0.1:8080/. Those two settings make the office's account on the first
start. `HOST` and `PORT` change the address, and `DATA` the folder for its data, which is data/.

The office adds an observer, who logs in and sends a pit:

    curl -c /tmp/office 127.0.0.1:8080/login --json '{"name": "office", "password": "a long password"}'
    curl -b /tmp/office 127.0.0.1:8080/members --json '{"name": "ann", "password": "her own password"}'
    curl -c /tmp/ann 127.0.0.1:8080/login --json '{"name": "ann", "password": "her own password"}'
    curl -b /tmp/ann 127.0.0.1:8080/pits -F 'site=North Bowl' -F latitude=46.83 -F longitude=9.81 \
      -F observed_at=2027-01-06T10:30:00+01:00 -F depth_cm=120 -F test=ECTP14@35 -F test=CTN \
      -F elevation_m=2450 -F aspect=NE -F profile=@examples/north-bowl.csv

The reply is the stored pit, which includes:

    "failure_layer":{"number":3,"top_cm":35.0,"bottom_cm":36.0,"hardness":"F","grain_type":"SH","grain_size_mm":4.00,"score":{"hardness":3,"grains":4,"tests":7,"total":14}}

### If the office's password is stolen

1. Restart with a new `OFFICE_NAME` and `OFFICE_PASSWORD`. The name has to be one that no account has, or
   nothing is added.
2. Log in as the new account, and disable the old one:

       curl -c /tmp/office 127.0.0.1:8080/login --json '{"name": "office2", "password": "a new password"}'
       curl -b /tmp/office -X POST 127.0.0.1:8080/members/office/disable

3. List the accounts, which come oldest first, and disable any whom the thief added. Step 2 doesn't undo those.

       curl -b /tmp/office 127.0.0.1:8080/members
       curl -b /tmp/office -X POST 127.0.0.1:8080/members/NAME/disable

4. Withdraw any made-up pits.

The old account's sessions end, and it stays disabled through restarts, whatever `OFFICE_NAME` says. An
office account may disable one that was made before it. Disabling itself or a later one gets 403.

## The upload

Besides `site`, `latitude`, `longitude`, `observed_at` and `depth_cm`, the form has these. It may be 50 MB in all.

- **`profile`:** a CSV file like [examples/north-bowl.csv](examples/north-bowl.csv), of up to 1,000 layers
  and 500 KB. It's UTF-8, with decimal points, and up to 100 columns separated by commas, semicolons, tabs
  or bars. Depths are measured down from the surface. The rows may be in any order, and blank rows and other
  columns are ignored. CAAML isn't read. Hardness is F, 4F, 1F, P, K or I, with an optional + or -. The grain type is PP, MM,
  DF, RG, FC, DH, SH, MF or IF, and a subclass such as FCxr counts as its class. The size may be empty.
  A quote is ordinary text, as in `6" wind slab`, unless it begins its cell. Then it opens a quoted cell,
  which runs to the next quote that isn't doubled, even on a later row. So a ditto mark (`"`) can't be a
  note unless it's written `""""`. It may swallow the rows below it, and the error may then name a gap.
- **`test`,** up to 100 times: a score and its fracture's depth in cm, as in `CT12@35`, `CTV@35`,
  `ECTP14@35`, `ECTN20@35` or `RB3@35`. A test with no fracture is `CTN`, `ECTX` or `RB7`.
- **`photo`,** up to 20 times: a JPEG, PNG or WebP file.
- **`elevation_m`,** if it's known: a whole number from 0 to 9000.
- **`aspect`,** if it's known: N, NE, E, SE, S, SW, W, NW or flat, in either case. Like the elevation, it's
  null in replies if it was empty or left out, or if the pit was stored before these fields existed.
  Either can be filled in later.

A bad field gets 400, and a bad profile 422. The layers have to cover the pit's depth exactly, so with
`depth_cm=130` the example gets:

    {"error":"bad_layers","message":"no layer covers 120.0 to 130.0 cm","faults":[{"kind":"gap","from_cm":120.0,"to_cm":130.0}]}

### Sending a pit again

The same upload again gets 200 and the stored pit. One that differs from a pit of that member's only in its
photos, elevation or aspect gets 409 with that pit's `id`, and nothing is stored:

    {"error":"already_stored","message":"this pit is already stored, and differs only in its photos, elevation or aspect. Fill it in, or withdraw it and send it again","id":"…"}

A missing elevation or aspect can be filled in. To add photos, or to change a value, withdraw the pit first.

## Filling in an elevation or an aspect

A pit's observer or the office can give it the values that it lacks:

    curl -b /tmp/ann -X PATCH 127.0.0.1:8080/pits/ID --json '{"elevation_m": 2450, "aspect": "NE"}'

The body has either or both. They take the values that an upload does, with the elevation as a number, and a
null counts as left out. The reply is the pit, as `GET /pits/:id` gives it. The filters, the summary and any
open page then use the new values, and the rest of the pit stays as it was. Sending its upload again still gets
200 and that pit.

A value that the pit already has may be given again, but never changed. A refused request fills in nothing:

| Status | For |
|-|-|
| 400 | A bad value or any other field, which `field` names, or a body with neither value |
| 401, 403 | No session, or another member |
| 404 | An unknown or withdrawn pit |
| 409 | A value that differs from the pit's, which `field` names. If both do, that's `elevation_m` |

## How the layer is chosen

Each layer gets points for three signs. For each sign, only its worst interface or its worst test counts.

| Sign | Points |
|-|-|
| Hardness jump | 1 for each whole step that it's softer than a neighbor, up to 3. A + or - is a third of a step |
| Grain change | 1 if a neighbor's type differs, or 3 if this layer is also FC, DH or SH. 1 more if its grains are at least 0.5 mm coarser than that neighbor's |
| Test fracture | 7 for up to 10 taps or RB1 to RB3, 5 for up to 20 taps, RB4 or RB5, and otherwise 3. 2 more for ECTP |

A fracture counts for every layer that it touches, even at the top or bottom. It also counts, with the same
points, for a layer that it misses by 2.0 cm or less, if that layer has a hardness jump or a grain change of
its own. Either way, the map marks the layer as one that a test broke. So of two thin layers close together,
the one that broke may lose.

The top layer has no slab on it, so unless a fracture counts for it, its hardness and its grains score at
most 1 point each.

The highest total wins, and a tie goes to the shallower layer. If no layer has any points, `failure_layer` is null.
That doesn't mean that the slope is safe.

A pit's marker and the dot in its row have one of four colors:

| Color | The legend says | When |
|-|-|-|
| Red | A test broke the likely layer | A fracture counts for the failure layer |
| Violet | A test broke another layer | A test broke the snow, but no fracture counts for the failure layer |
| Amber | Chosen by hardness or grains alone | It has a failure layer, and no test broke the snow |
| Gray | No layer stands out | It has no failure layer |

## Filters

`GET /`, `GET /pits` and `GET /summary` take these, as in `/?since=2027-01-04&aspect=N,NE`. A pit has to match
all that are given, and one that lacks a value matches no filter on it.

| Parameter | Matches |
|-|-|
| `since`, `before` | Pits dug at or after `since`, and before `before`. Write one like `observed_at`, with its + as %2B, or as a date, which means its start in UTC |
| `min_elevation_m`, `max_elevation_m` | Elevations in that range, including its ends |
| `aspect` | One or more aspects, separated by commas, in either case |
| `grain_type` | One or more of the nine classes, likewise, for the failure layer |
| `area` | Places within south,west,north,east in degrees, including the edges |

An empty one is ignored. A bad value, a backwards range, or a repeated or unknown parameter gets 400, and the
reply names it. The page has a form for them all, and stays live under its filter.

## The summary

`GET /summary?since=2027-01-04` counts all the matches, and needs `since`. `bands` is one to five rising
elevations from 1 to 9000, and defaults to `2000,2500`. A pit on a boundary is in the band above. `cells` has
each band from the lowest, and within it each aspect, even if it's empty:

    {"from_m":2000,"to_m":2500,"aspect":"NE","pits":2,"persistent":0,"broke":1,"propagated":1}

`persistent` counts the pits whose failure layer is FC, DH or SH, `broke` those where any test broke the snow,
and `propagated` those with an ECTP on any layer. `from_m` and `to_m` are null at the open ends. `unplaced` has
the same counts for matches that lack an elevation or an aspect.

Whenever `since` is given, the page shows the summary above the map, with the highest band first. A cell
links to the map of the pits that it counts, or else says "No pits".

## Routes

All need a session's cookie, apart from logging in and `/healthz`.

| Route | What it does |
|-|-|
| `GET /` | The map of the 200 matches that were dug last, on a grid of latitude and longitude, or else a login form |
| `POST /pits` | Stores a pit, with 201. The same upload again gets 200 and the same pit, or 409 if its photos, elevation or aspect differ |
| `GET /pits?limit=50&from=CURSOR` | Lists the matches, with the latest to arrive first. `next` is the next page's cursor, to send with the same filter. It still works after its pit is withdrawn, or a restart. An empty `from` is the first page, and one that isn't a whole cursor gets 400 |
| `GET /summary?since=DATE` | Counts the matches by elevation band and aspect |
| `GET /pits/:id` | One pit, with its layers |
| `GET /pits/:id/profile`, `GET /pits/:id/photos/:number` | Its files, as they were sent. Photos count from 1 |
| `PATCH /pits/:id` | Fills in a missing elevation or aspect, for its observer or the office |
| `DELETE /pits/:id` | Withdraws a pit, for its observer or the office. To correct one, withdraw it and send it again |
| `GET /updates` | Server-sent events: `changed` at once, and whenever the pits change |
| `POST /login`, `POST /logout` | Begins or ends a session |
| `PUT /me/password` | Takes `password` and `new_password` |
| `GET /members` | For the office: `{"members":[…]}` has every account, oldest first by the server's clock. Each is as `POST /members` gives it, and `shut` is true if it's disabled |
| `POST /members`, `POST /members/:name/disable` | For the office: adds a member, or shuts one out |

The map and its table go by `observed_at`, with the latest first and drawn on top. Of two dug at the same
moment, the later to arrive comes first.

Each member may store 20 GB, in 100,000 files. There's no quota on layers, which are kept in memory. One
member's pits of 1,000 layers can take 3.6 GB, and once memory is full, everyone's uploads get 507 until
pits are withdrawn.

## What's proved, and what's tested

Proved of a profile, for any depth and layers:

- It's accepted just when each depth of the pit is in exactly one layer, and no layer goes below the pit's
  recorded depth. It then has just the layers that were sent.
- A rejection's `faults` name every gap, every overlap and any snow below the recorded depth, and each is
  really there at the depths that it names. Its `message`, and that the route sends that rejection with 422,
  are only tested.

Proved of the failure layer, for any profile and fractures:

- It's one of the profile's own layers, and lies within the pit's recorded depth.
- No layer scores more, and none that scores the same is shallower.
- It has a hardness jump, a grain change or a fracture that counts for it, as they're defined above. A layer
  is chosen whenever any has one.
- A layer gets the points of the worst fracture that counts for it, the same for a near miss as for a touch.
  A near miss never gives points to a layer with no hardness jump and no grain change.
- If a test broke the snow, the top layer is never chosen unless a fracture counts for it.
- Neither checking a profile nor choosing its layer can panic.

Proved of sending, showing and withdrawing a pit:

- The pit that an upload stores, or is found to repeat, has each of the form's tests and no others, and the
  layers that were read from its file. What a test's code or a file's row is read as is only tested.
- An upload leaves every earlier pit as it was. A withdrawal removes the pit that it names, and no other.
- An upload that repeats a stored pit, with or without the values that were filled in, gets a pit that it
  repeats. Any other is turned away just when it differs from one of its member's pits only in its photos,
  elevation or aspect. Neither changes any pit. The replies' statuses, and the 409's `id`, are only tested.
- A pit, alone or in a list, is shown with the layer that's chosen from all of its stored fractures, with
  that layer's own depths and score. If a test broke the snow, it's never shown with no failure layer, or
  with a top layer that no fracture counts for.
- The color that's picked for a pit where a test broke the snow is never that of a pit where none did. Which
  color each gets, and that its marker and its dot are drawn in it, are only tested.

Proved of the list, the map and the summary, for any filter and bands:

- Each pit in the list or on the map matches the filter.
- The pits for the map are in order of `observed_at`, with the latest first. No match is left out while
  there's room, or in favor of one that was dug before it.
- The summary counts each match exactly once, in its own cell or as unplaced, and counts no other pit. Its
  four counts are as they're defined above. The page has one just when the filter has `since`, and it's made
  from the same pits as the page's map.
- The filter for a cell's link matches just the pits that the cell counts.

`GET /pits` and `GET /summary` are proved to use the filter and the bands that were read from their address.
That the page, its live updates and its links use those of the page's address is only tested.

Proved of filling in, for any pit and values:

- It's accepted just when the pit is stored, the caller is its observer or the office, and neither value differs
  from one that the pit has. The pit then has the values that it had, and those given that it lacked.
- A refusal changes nothing, and no other pit is ever changed.

That `PATCH` fills in just the pit in its address, with the values in its body, is only tested.

Proved of every route, and checked again by the store at each change:

- None edits a stored pit, except to fill in an elevation or an aspect that it lacks. So neither is ever
  replaced or cleared.
- None stores a pit under another member's name, or fills in or removes one for anyone but its observer or the
  office.
- None adds a pit that its member already has, even with other photos, another elevation or another aspect,
  or once it has been filled in. Two files count as the same if their SHA-256 hashes are.
- Each change to the pits raises a counter, which never falls. That an open map is told when it rises is only
  tested.

It's also proved that every route needs a session, apart from the two logins, `/healthz`, the map's script
and styles, and `GET /`, which reads no stored data for a stranger's page. `GET /members` is proved to need an
office account's.

The proofs assume that Stet's store does its own job, such as keeping its indexes complete and in order. They
stop before a reply is written as JSON or drawn on the page.

Only tested:

- The number of points for each sign, the top layer's 1 point for each, and the scales of hardness and
  grain type. The proofs take those as the code has them. The points and the choice are compared with a
  plain model, on generated pits with every kind of layer and test.
- Reading the site, place, time, elevation, aspect, depth and photos from the form, and that a valid form is
  accepted.
- Reading a `PATCH`'s body, its reply, and which status and field a refusal has. Filling in and repeats are
  compared with a plain list, and tried with requests that overlap, crashes and disk faults.
- Reading a filter and the bands from an address, refusing bad ones, and writing a link's address.
- That a damaged cursor is refused, and that a real one outlasts its pit and a restart.
- That the list leaves out no match, and that its pages are full. Under drawn filters, the list, the map, the
  summary, its grid and each cell's link are compared with a plain list.
- That a pit from before elevations and aspects opens with neither, and that older pits can be filled in, even
  one that was stored twice, on journals that the earlier builds wrote.
- That a pit's files come back as they were sent, and which pits are on each page of the list. The server
  is compared with a plain list, through uploads, repeats, withdrawals and power failures.
- That the search for a pit that's sent again reads no other stored pit, so that uploads don't slow down as
  pits pile up.
- That a pit and its files survive crashes and disk faults, and requests that overlap.
- Who may add or disable members, which office account may disable which, and what the list of members has,
  through restarts. That logging out, a new password or being disabled ends a session, and that neither a
  stranger nor a disabled member can tell from a reply that a pit was sent.
- What the page's login form says to a wrong name or password, and to a disabled member.
- That the map has room for 200 pits and shows each once, and the order of those dug at the same moment.
  It's compared with a plain sorted list, as pits come and go.
- Writing the JSON and the page, with its form, its grid, its caption, and each marker's place, color and order.
- Live updates. The map's script is tested against a stand-in for a browser, on networks that delay and lose
  requests and streams. The page hasn't been tried in a real browser.
- Speed, on the built server with 40,000 pits of ten layers. The filters that read every pit answer within 2
  seconds, and took under 0.1. Old pits don't slow the unfiltered page, or a page or a summary with `since`.

The points haven't been tried against real avalanches. NOTES.md has the rules that must always hold.
