# Snow Pit Stability Reader

This is an HTTP service for an avalanche forecast office. An observer digs a snow pit, and uploads its
profile of layers with the results of stability tests and any photos. The service finds the layer that's
most likely to fail, stores the pit, and shows it to the forecasters on a live map, with a summary by
elevation and aspect. Its score ranks the layers of one pit, and doesn't rate a slope's danger.

## Running it

Build the server and start it, from this folder:

    stet build
    OFFICE_NAME=office OFFICE_PASSWORD='a long password' tmp/main

Those two settings make the office's account on the first start. `HOST` and `PORT` change the address,
and `DATA` changes the folder for its data, which is data/.

In a second terminal, in the same folder, have the office add an observer, who logs in and sends a pit:

    curl -c /tmp/office 127.0.0.1:8080/login --json '{"name": "office", "password": "a long password"}'
    curl -b /tmp/office 127.0.0.1:8080/members --json '{"name": "ann", "password": "her own password"}'
    curl -c /tmp/ann 127.0.0.1:8080/login --json '{"name": "ann", "password": "her own password"}'
    curl -b /tmp/ann 127.0.0.1:8080/pits -F 'site=North Bowl' -F latitude=46.83 -F longitude=9.81 \
      -F observed_at=2027-01-06T10:30:00+01:00 -F depth_cm=120 -F test=ECTP14@35 -F test=CTN \
      -F elevation_m=2450 -F aspect=NE -F profile=@examples/north-bowl.csv

The reply is the stored pit, which includes:

    "failure_layer":{"number":3,"top_cm":35.0,"bottom_cm":36.0,"hardness":"F","grain_type":"SH","grain_size_mm":4.00,"score":{"hardness":3,"grains":4,"tests":7,"total":14}}

So the layer that's most likely to fail is the surface hoar that's buried 35 cm down. To see the pit on
the map, open http://127.0.0.1:8080/ and log in with either account.

## The upload

The form needs `site`, `latitude`, `longitude`, `observed_at` and `depth_cm`, as in the example, and a
`profile`. It may be 50 MB in all.

- **`profile`** is a CSV file like [examples/north-bowl.csv](examples/north-bowl.csv), of up to 1,000 layers
  and 500 KB. It's UTF-8, with decimal points, and up to 100 columns separated by commas, semicolons, tabs
  or bars. Depths are measured down from the surface. The rows may be in any order, and blank rows and other
  columns are ignored. Hardness is F, 4F, 1F, P, K or I, with an optional + or -. The grain type is PP, MM,
  DF, RG, FC, DH, SH, MF or IF, and a subclass such as FCxr counts as its class. The size may be empty.
  A quote is ordinary text, as in `6" wind slab`, unless it begins its cell. Then it opens a quoted cell,
  which runs to the next quote that isn't doubled, even on a later row. So a ditto mark (`"`) can't be a
  note unless it's written `""""`. It may swallow the rows below it, and the error may then name a gap.
  Other formats, such as CAAML, aren't read.
- **`test`** may be sent up to 100 times. Each is a score and its fracture's depth in cm, as in `CT12@35`,
  `CTV@35`, `ECTP14@35`, `ECTN20@35` or `RB3@35`. A test with no fracture is `CTN`, `ECTX` or `RB7`.
- **`photo`** may be sent up to 20 times. Each is a JPEG, PNG or WebP file.
- **`elevation_m`** is a whole number from 0 to 9000, if it's known.
- **`aspect`** is N, NE, E, SE, S, SW, W, NW or flat, in either case, if it's known. Like the elevation, it's
  null in replies if it was empty or left out, or if the pit was stored before these fields existed.
  Either can be filled in later.

A bad field gets 400, and a bad profile 422. The layers have to cover the pit's depth exactly, so with
`depth_cm=130` the example gets:

    {"error":"bad_layers","message":"no layer covers 120.0 to 130.0 cm","faults":[{"kind":"gap","from_cm":120.0,"to_cm":130.0}]}

### Sending a pit again

The same upload again gets 200 and the stored pit. One that differs from a pit of that member's only in its
photos, elevation or aspect gets 409 with that pit's `id`, and nothing is stored:

    {"error":"already_stored","message":"this pit is already stored, and differs only in its photos, elevation or aspect. Fill it in, or withdraw it and send it again","id":"…"}

A missing elevation or aspect can be filled in. To add photos, or to change a value, withdraw the pit first.

## Filling in an elevation or an aspect

A pit's observer or the office can give it the values that it lacks:

    curl -b /tmp/ann -X PATCH 127.0.0.1:8080/pits/ID --json '{"elevation_m": 2450, "aspect": "NE"}'

The body has either or both. They take the values that an upload does, with the elevation as a number, and a
null counts as left out. The reply is the pit, as `GET /pits/:id` gives it. The filters, the summary and any
open page then use the new values, and the rest of the pit stays as it was. Sending its upload again still gets
200 and that pit.

A value that the pit already has may be given again, but never changed. A refused request fills in nothing:

| Status | For |
|-|-|
| 400 | A bad value or any other field, which `field` names, or a body with neither value |
| 401, 403 | No session, or another member |
| 404 | An unknown or withdrawn pit |
| 409 | A value that differs from the pit's, which `field` names. If both do, that's `elevation_m` |

## How the layer is chosen

Each layer gets points for three signs. For each sign, only its worst interface or its worst test counts.

| Sign | Points |
|-|-|
| Hardness jump | 1 for each whole step that it's softer than a neighbor, up to 3. A + or - is a third of a step |
| Grain change | 1 if a neighbor's type differs, or 3 if this layer is also FC, DH or SH. 1 more if its grains are at least 0.5 mm coarser than that neighbor's |
| Test fracture | 7 for up to 10 taps or RB1 to RB3, 5 for up to 20 taps, RB4 or RB5, and otherwise 3. 2 more for ECTP |

A fracture counts for every layer that it touches, even at the top or bottom. It also counts, with the same
points, for a layer that it misses by 2.0 cm or less, if that layer has a hardness jump or a grain change of
its own. Either way, the map marks the layer as one that a test broke. So of two thin layers close together,
the one that broke may lose.

The top layer has no slab on it, so unless a fracture counts for it, its hardness and its grains score at
most 1 point each.

The highest total wins, and a tie goes to the shallower layer. If no layer has any points, `failure_layer` is null.
That doesn't mean that the slope is safe.

A pit's marker and the dot in its row have one of four colors:

| Color | The legend says | When |
|-|-|-|
| Red | A test broke the likely layer | A fracture counts for the failure layer |
| Violet | A test broke another layer | A test broke the snow, but no fracture counts for the failure layer |
| Amber | Chosen by hardness or grains alone | It has a failure layer, and no test broke the snow |
| Gray | No layer stands out | It has no failure layer |

## Filters

`GET /`, `GET /pits` and `GET /summary` take these, as in `/?since=2027-01-04&aspect=N,NE`. A pit has to match
all that are given, and one that lacks a value matches no filter on it.

| Parameter | Matches |
|-|-|
| `since`, `before` | Pits dug at or after `since`, and before `before`. Write one like `observed_at`, with its + as %2B, or as a date, which means its start in UTC |
| `min_elevation_m`, `max_elevation_m` | Elevations in that range, including its ends |
| `aspect` | One or more aspects, separated by commas, in either case |
| `grain_type` | One or more of the nine classes, likewise, for the failure layer |
| `area` | Places within south,west,north,east in degrees, including the edges |

An empty one is ignored. A bad value, a backwards range, or a repeated or unknown parameter gets 400, and the
reply names it. The page has a form for them all, and stays live under its filter.

## The summary

`GET /summary?since=2027-01-04` counts all the matches, and needs `since`. `bands` is one to five rising
elevations from 1 to 9000, and defaults to `2000,2500`. A pit on a boundary is in the band above. `cells` has
each band from the lowest, and within it each aspect, even if it's empty:

    {"from_m":2000,"to_m":2500,"aspect":"NE","pits":2,"persistent":0,"broke":1,"propagated":1}

`persistent` counts the pits whose failure layer is FC, DH or SH, `broke` those where any test broke the snow,
and `propagated` those with an ECTP on any layer. `from_m` and `to_m` are null at the open ends. `unplaced` has
the same counts for matches that lack an elevation or an aspect.

Whenever `since` is given, the page shows the summary above the map, with the highest band first. A cell
links to the map of the pits that it counts, or else says "No pits".

## Routes

Each of these needs a session's cookie, apart from logging in. `/healthz` needs none either.

| Route | What it does |
|-|-|
| `GET /` | The map of the 200 matches that were dug last, on a grid of latitude and longitude, or else a login form |
| `POST /pits` | Stores a pit, with 201. The same upload again gets 200 and the same pit, or 409 if its photos, elevation or aspect differ |
| `GET /pits?limit=50&from=CURSOR` | Lists the matches, with the latest to arrive first. `next` is the next page's cursor, to send with the same filter. It still works after its pit is withdrawn, or a restart. An empty `from` is the first page, and one that isn't a whole cursor gets 400 |
| `GET /summary?since=DATE` | Counts the matches by elevation band and aspect |
| `GET /pits/:id` | One pit, with its layers |
| `GET /pits/:id/profile`, `GET /pits/:id/photos/:number` | Its files, as they were sent. Photos count from 1 |
| `PATCH /pits/:id` | Fills in a missing elevation or aspect, for its observer or the office |
| `DELETE /pits/:id` | Withdraws a pit, for its observer or the office. To correct one, withdraw it and send it again |
| `GET /updates` | Server-sent events: `changed` at once, and whenever the pits change |
| `POST /login`, `POST /logout` | Begins or ends a session |
| `PUT /me/password` | Takes `password` and `new_password` |
| `GET /members` | For the office: `{"members":[…]}` has every account, oldest first by the server's clock. Each is as `POST /members` gives it, and `shut` is true if it's disabled |
| `POST /members`, `POST /members/:name/disable` | For the office: adds a member, or shuts one out |

The map and its table go by `observed_at`, with the latest first and drawn on top. Of two dug at the same
moment, the later to arrive comes first.

Each member may store 20 GB, in 100,000 files. There's no quota on layers, which are kept in memory. One
member's pits of 1,000 layers can take 3.6 GB, and once memory is full, everyone's uploads get 507 until
pits are withdrawn.

## Accounts

Nobody signs up, since a made-up pit could mislead a forecast. The office adds each observer and forecaster,
and can disable them.

### If the office's password is stolen

1. Restart with a new `OFFICE_NAME` and `OFFICE_PASSWORD`. The name has to be one that no account has, or
   nothing is added.
2. Log in as the new account, and disable the old one:

       curl -c /tmp/office 127.0.0.1:8080/login --json '{"name": "office2", "password": "a new password"}'
       curl -b /tmp/office -X POST 127.0.0.1:8080/members/office/disable

3. List the accounts, which come oldest first, and disable any whom the thief added. Step 2 doesn't undo those.

       curl -b /tmp/office 127.0.0.1:8080/members
       curl -b /tmp/office -X POST 127.0.0.1:8080/members/NAME/disable

4. Withdraw any made-up pits.

The old account's sessions end, and it stays disabled through restarts, whatever `OFFICE_NAME` says. An
office account may disable one that was made before it. Disabling itself or a later one gets 403.

## What's proved, and what's tested

Some rules are proved, which means that they hold for every possible pit, and not just for those that were
tried. It's proved that the chosen layer is one of the pit's own, shows a sign of weakness, and has the
highest score, with a tie going to the shallower layer. It's proved that layers with a gap or an overlap are
refused, that a stored pit's observations are never changed, and that the summary counts each matching pit
once. Reading an upload, the number of points for each sign, drawing the page and keeping it live are only
tested. The points are modeled on the usual field checklists, and haven't been tried against real avalanches.

In more detail, these are proved:

- **The layers.** They're accepted just when each depth of the pit is in exactly one, and none goes below
  the pit's recorded depth. A rejection's `faults` name every gap, every overlap and any snow below that
  depth, and each is really there.
- **The failure layer.** It lies within the recorded depth, and one is chosen just when some layer has a
  hardness jump, a grain change or a fracture that counts for it. A layer gets the points of the worst such
  fracture, and a near miss gives none to a layer with no other sign. If a test broke the snow, the pit has a
  failure layer, which isn't the top one unless a fracture counts for it, and the color that's picked for it
  is never that of a pit where none did. Neither checking the layers nor choosing one can panic.
- **Uploads.** A pit has just the tests and the layers that were read from its form, and is shown with the
  layer that's chosen from all of its fractures. A repeat gets a pit that it repeats. No route adds a pit
  that its member already has, even with other photos, another elevation or another aspect. Two files count
  as the same if their SHA-256 hashes are.
- **Stored pits.** An upload leaves the earlier pits as they were, and a withdrawal removes just the pit that
  it names. No route edits a pit, except to fill in a value that it lacks. Filling in is accepted just when
  the pit is stored, the caller is its observer or the office, and neither value differs from one that it
  has. The pit then has the values that were given, no other pit changes, and a refusal changes nothing.
- **Filters and the summary.** Each pit in the list or on the map matches the filter. The map's pits are in
  order, and no match is left out while there's room, or in favor of one that was dug before it. The summary
  counts each match once, in its own cell or as unplaced, and counts no other pit. The filter for a cell's
  link matches just the pits that the cell counts.
- **Access.** Every route needs a session, apart from the two logins, `/healthz`, the map's script and
  styles, and `GET /`, which reads no stored data for a stranger's page. `GET /members` needs the office's.
  No route stores a pit under another member's name, or changes or removes one for anyone but its observer
  or the office.

The proofs assume that Stet's store does its own job, such as keeping its indexes complete and in order. They
stop before a reply is written as JSON or drawn on the page. All the rest is only tested:

- **The points.** The proofs take the points, the top layer's limit, and the scales of hardness and grain
  type as the code has them. Tests compare the choice with a plain model, on generated pits.
- **Requests and replies.** Tests cover reading a form, a profile's rows, a test's code, a `PATCH`, a filter
  and a cursor, and that a valid form is accepted. They also cover each reply's status, message and JSON.
- **The list and the page.** Tests compare them with a plain list, to check that the list misses no match,
  that the map shows up to 200 pits once each, and that the page and its links use the filter in their
  address. They read back the page's form, grid, caption and markers.
- **Live updates.** It's proved that each change to the pits raises a counter, but only tested that an open
  map hears of it. The map's script is run against a stand-in for a browser, on networks that delay and lose
  requests. The page hasn't been tried in a real browser.
- **Keeping the data.** Tests check that a pit and its files survive crashes, disk faults and requests that
  overlap, and that the data of earlier builds opens.
- **Accounts.** Tests cover who may add or disable whom, the list of members, logging in, what ends a
  session, and that neither a stranger nor a disabled member can tell that a pit was sent.
- **Speed.** On the built server with 40,000 pits of ten layers, the slowest filters answer within 2 seconds.
  Old pits don't slow the unfiltered page, or a page or a summary with `since`. The search for a pit that's
  sent again reads no unrelated pit.

`stet prove --thorough` checks the proofs, and `stet test --thorough --scripts` runs the tests. Those of the
whole server are in src/scenes/, with a file for each subject. NOTES.md has the rules that must always hold.
