# Snow Pit Stability Reader

An HTTP service for an avalanche forecast office. Observers upload snow pits: a profile file, stability
test results and photos. It finds the layer that's most likely to fail, stores the pit, and shows it on
a live map. The score ranks the layers of one pit. It doesn't rate a slope's danger.

## Running it

    stet build
    OFFICE_NAME=office OFFICE_PASSWORD='a long password' tmp/main

The map is then at http://127.0.0.1:8080/. Those two settings make the office's account on the first
start. `HOST` and `PORT` change the address, and `DATA` the folder for its data, which is data/.

The office adds an observer, who logs in and sends a pit:

    curl -c /tmp/office 127.0.0.1:8080/login --json '{"name": "office", "password": "a long password"}'
    curl -b /tmp/office 127.0.0.1:8080/members --json '{"name": "ann", "password": "her own password"}'
    curl -c /tmp/ann 127.0.0.1:8080/login --json '{"name": "ann", "password": "her own password"}'
    curl -b /tmp/ann 127.0.0.1:8080/pits -F 'site=North Bowl' -F latitude=46.83 -F longitude=9.81 \
      -F observed_at=2027-01-06T10:30:00+01:00 -F depth_cm=120 -F test=ECTP14@35 -F test=CTN \
      -F profile=@examples/north-bowl.csv

The reply is the stored pit, which includes:

    "failure_layer":{"number":3,"top_cm":35.0,"bottom_cm":36.0,"hardness":"F","grain_type":"SH","grain_size_mm":4.00,"score":{"hardness":3,"grains":4,"tests":7,"total":14}}

### If the office's password is stolen

1. Restart with a new `OFFICE_NAME` and `OFFICE_PASSWORD`. The name has to be one that no account has, or
   nothing is added.
2. Log in as the new account, and disable the old one:

       curl -c /tmp/office 127.0.0.1:8080/login --json '{"name": "office2", "password": "a new password"}'
       curl -b /tmp/office -X POST 127.0.0.1:8080/members/office/disable

3. Disable any members whom the thief added, and withdraw any made-up pits. Step 2 doesn't undo those.

The old account's sessions end, and it stays disabled through restarts, whatever `OFFICE_NAME` says. An
office account may disable one that was made before it. Disabling itself or a later one gets 403.

## The upload

Besides `site`, `latitude`, `longitude`, `observed_at` and `depth_cm`, the form has these. It may be 50 MB in all.

- **`profile`:** a CSV file like [examples/north-bowl.csv](examples/north-bowl.csv), of up to 1,000 layers
  and 500 KB. It's UTF-8, with decimal points, and up to 100 columns separated by commas, semicolons, tabs
  or bars. Depths are measured down from the surface. The rows may be in any order, and blank rows and other
  columns are ignored. Hardness is F, 4F, 1F, P, K or I, with an optional + or -. The grain type is PP, MM,
  DF, RG, FC, DH, SH, MF or IF, and a subclass such as FCxr counts as its class. The size may be empty.
- **`test`,** up to 100 times: a score and its fracture's depth in cm, as in `CT12@35`, `CTV@35`,
  `ECTP14@35`, `ECTN20@35` or `RB3@35`. A test with no fracture is `CTN`, `ECTX` or `RB7`.
- **`photo`,** up to 20 times: a JPEG, PNG or WebP file.

A bad field gets 400, and a bad profile 422. The layers have to cover the pit's depth exactly, so with
`depth_cm=130` the example gets:

    {"error":"bad_layers","message":"no layer covers 120.0 to 130.0 cm","faults":[{"kind":"gap","from_cm":120.0,"to_cm":130.0}]}

## How the layer is chosen

Each layer gets points for three signs. For each sign, only its worst interface or its worst test counts.

| Sign | Points |
|-|-|
| Hardness jump | 1 for each whole step that it's softer than a neighbor, up to 3. A + or - is a third of a step |
| Grain change | 1 if a neighbor's type differs, or 3 if this layer is also FC, DH or SH. 1 more if its grains are at least 0.5 mm coarser than that neighbor's |
| Test fracture | 7 for up to 10 taps or RB1 to RB3, 5 for up to 20 taps, RB4 or RB5, and otherwise 3. 2 more for ECTP |

A fracture counts for every layer that it touches, even at the top or bottom. It also counts, with the same
points, for a layer that it misses by 2.0 cm or less, if that layer has a hardness jump or a grain change of
its own. Either way, the map marks the layer as one that a test broke. So of two thin layers close together,
the one that broke may lose.

The top layer has no slab on it, so unless a fracture counts for it, its hardness and its grains score at
most 1 point each.

The highest total wins, and a tie goes to the shallower layer. If no layer has any points, `failure_layer` is null.

## Routes

All need a session's cookie, apart from logging in and `/healthz`.

| Route | What it does |
|-|-|
| `GET /` | The map of the 200 pits that were dug last, on a grid of latitude and longitude, or else a login form |
| `POST /pits` | Stores a pit, with 201. The same upload again gets 200 and the same pit |
| `GET /pits?limit=50&from=CURSOR` | Lists pits, with the latest to arrive first. `next` is the next page's cursor |
| `GET /pits/:id` | One pit, with its layers |
| `GET /pits/:id/profile`, `GET /pits/:id/photos/:number` | Its files, as they were sent. Photos count from 1 |
| `DELETE /pits/:id` | Withdraws a pit, for its observer or the office. To correct one, withdraw it and send it again |
| `GET /updates` | Server-sent events: `changed` at once, and whenever the pits change |
| `POST /login`, `POST /logout` | Begins or ends a session |
| `PUT /me/password` | Takes `password` and `new_password` |
| `POST /members`, `POST /members/:name/disable` | For the office: adds a member, or shuts one out |

The map and its table go by `observed_at`, with the latest first and drawn on top. Of two dug at the same
moment, the later to arrive comes first.

Each member may store 20 GB, in 100,000 files. There's no quota on layers, which are kept in memory. One
member's pits of 1,000 layers can take 3.6 GB, and once memory is full, everyone's uploads get 507 until
pits are withdrawn.

## What's proved, and what's tested

Proved of a profile, for any depth and layers:

- It's accepted just when each depth of the pit is in exactly one layer, and no layer goes below the floor.
  It then has just the layers that were sent.
- A rejection's `faults` name every gap, every overlap and any snow below the floor, and each is really
  there at the depths that it names. Its `message`, and that the route sends that rejection with 422, are
  only tested.

Proved of the failure layer, for any profile and fractures:

- It's one of the profile's own layers, and lies within the pit's recorded depth.
- No layer scores more, and none that scores the same is shallower.
- It has a hardness jump, a grain change or a fracture that counts for it, as they're defined above. A layer
  is chosen whenever any has one.
- A layer gets the points of the worst fracture that counts for it, the same for a near miss as for a touch.
  A near miss never gives points to a layer with no hardness jump and no grain change.
- If a test broke the snow, the top layer is never chosen unless a fracture counts for it.
- Neither checking a profile nor choosing its layer can panic.

Proved on the way from the form to the reply:

- The pit that an upload stores, or is found to repeat, has each of the form's tests and no others, and the
  layers that were read from its file. What a test's code or a file's row is read as is only tested.
- The change that an upload makes leaves every earlier pit as it was. A withdrawal's removes the pit that it
  names, and no other.
- A pit, alone or in a list, is shown with the layer that's chosen from all of its stored fractures, with
  that layer's own depths and score. If a test broke the snow, it's never shown with no failure layer, or
  with a top layer that no fracture counts for.
- The pits for the map are in order of `observed_at`, with the latest first. None is left out while there's
  room, or in favor of one that was dug before it. This takes the store's word for the order of an index.

Those last two stop at the record that's handed on to be written as JSON or drawn on the map.

Proved of every route, taking the store's word for its own work. The store also checks these at each change:

- None edits a stored pit, stores one under another member's name, or removes one for anyone but its
  observer or the office.
- None stores an upload that's already stored. Two files count as the same if their SHA-256 hashes are.
- Each change to the pits raises the revision that an open map waits for, and it never falls. Sending the
  event is only tested.

It's also proved that every route needs a session, apart from the two logins, `/healthz`, the map's script
and styles, and `GET /`, which reads no stored data for a stranger's page.

Only tested:

- The number of points for each sign, the top layer's 1 point for each, and the scales of hardness and
  grain type. The proofs take those as the code has them. The points and the choice are compared with a
  plain model, on generated pits with every kind of layer and test.
- Reading the site, place, time, depth and photos from the form, and that a valid form is accepted.
- That a pit's files come back as they were sent, and which pits are on each page of the list. The server
  is compared with a plain list, through uploads, repeats, withdrawals and power failures.
- That the search for a repeat reads no other stored pit, so that uploads don't slow down as pits pile up.
- That a pit and its files survive crashes and disk faults, and requests that overlap.
- Who may manage members, and which office account may disable which, through restarts. That logging out, a
  new password or being disabled ends a session, and that neither a stranger nor a disabled member can tell
  from a reply that a pit was sent.
- What the page's login form says to a wrong name or password, and to a disabled member.
- That the map has room for 200 pits and shows each once, and the order of those dug at the same moment.
  It's compared with a plain sorted list, as pits come and go.
- Writing the JSON and the map, with its caption, and each marker's place, color and order.
- Live updates. The map's script is tested against a stand-in for a browser, on networks that delay and lose
  requests and streams. The page hasn't been tried in a real browser.

That the map doesn't slow down as pits pile up was only measured by hand: it took under 1 ms with 200 pits,
and with 40,000.

The points haven't been tried against real avalanches. NOTES.md has the owner's decisions, and the rules that
must always hold.
