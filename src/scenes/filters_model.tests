// Compares the list, the map and the summary with a plain list, under drawn filters.
import json
import random
import server/scenarios { TestClient }
import /src/main { with_server }
import ./support/forms { dig_times, hoar, PitForm, plain, send, storm }
import ./support/pages { grid_cells, grid_lines, sites_on_map }
import ./support/people { log_in }
import ./support/replies { aspects, counts_at, listed_ids }

// A profile and its tests, with what a summary should make of them. `grains` is the failure layer's
// grain type, or "" if there's none.
data Snowpack {
  profile: Text,
  tests: List<Text>,
  grains: Text,
  broke: Bool = false,
  propagated: Bool = false,
}

const snowpacks: List<Snowpack> = [
  Snowpack {
    profile: hoar,
    tests: ["CTN", "ECTPV@35"],
    grains: "SH",
    broke: true,
    propagated: true,
  },
  Snowpack { profile: hoar.replace("SH", "FCxr"), tests: ["ECTN12@35"], grains: "FC", broke: true },
  Snowpack { profile: hoar.replace("SH", "DH"), tests: ["ECTX", "RB7"], grains: "DH" },
  Snowpack { profile: hoar.replace("SH", "DF"), tests: ["RB3@35"], grains: "DF", broke: true },
  Snowpack {
    profile: storm,
    tests: ["CT3@5", "ECTP22@50"],
    grains: "PP",
    broke: true,
    propagated: true,
  },
  Snowpack { profile: plain, tests: [], grains: "" },
]

// There are few of each, so that pits often lie on the edge of a filter or a band.
const elevations: List<Int> = [0, 1, 1_999, 2_000, 2_499, 2_500, 8_999, 9_000]
const band_lists: List<List<Int>> = [[2_000, 2_500], [1], [9_000], [1, 1_999, 2_000, 2_500, 9_000]]

// `time` is a position in `dig_times`. An aspect of "" wasn't given.
data PlainPit {
  id: Text = "",
  site: Text,
  time: Int,
  elevation: Int?,
  aspect: Text,
  latitude: Int,
  longitude: Int,
  snow: Snowpack,
}

fn rank_of(time: Int) -> Int { dig_times[time].1 }

fn one_of<T: Copy>(edit rng: random.Rng, choices: [T]) -> T { choices[rng.below(choices.size)] }

fn draw_pit(edit rng: random.Rng, site: Str) -> PlainPit {
  PlainPit {
    site,
    time: rng.below(dig_times.size),
    elevation: if rng.below(8) == 0 { none } else { one_of(edit rng, elevations) },
    aspect: if rng.below(8) == 0 { "" } else { one_of(edit rng, aspects) },
    latitude: rng.below(3) - 1,
    longitude: rng.below(3) - 1,
    snow: one_of(edit rng, snowpacks),
  }
}

fn PlainPit.form(self) -> PitForm {
  PitForm {
    site: @site,
    latitude: "{@latitude}",
    longitude: "{@longitude}",
    observed_at: dig_times[@time].0,
    elevation_m: @elevation.map(meters => "{meters}") else "",
    aspect: @aspect,
    tests: @snow.tests,
    profile: @snow.profile,
  }
}

// Draws a filter that has `since` if `is_dated`, and returns its query string and its matches.
fn draw_filter(edit rng: random.Rng, pits: [PlainPit], is_dated: Bool) -> (Text, List<PlainPit>) {
  var params = List<Text>(), matches = copy pits
  (since, lowest) =
    (if is_dated { rng.below(dig_times.size) } else { 0 }, rng.below(elevations.size))
  if is_dated {
    params.push("since={dig_times[since].0.percent_encode()}")
    matches.retain(pit => rank_of(pit.time) >= rank_of(since))
  }

  if rng.below(4) == 0 {
    before = since + rng.below(dig_times.size - since)
    params.push("before={dig_times[before].0.percent_encode()}")
    matches.retain(pit => rank_of(pit.time) < rank_of(before))
  }

  if rng.below(4) == 0 {
    params.push("min_elevation_m={elevations[lowest]}")
    matches.retain(pit => pit.elevation is some(meters) and meters >= elevations[lowest])
  }

  if rng.below(4) == 0 {
    highest = one_of(edit rng, elevations[lowest..])
    params.push("max_elevation_m={highest}")
    matches.retain(pit => pit.elevation is some(meters) and meters <= highest)
  }

  if rng.below(4) == 0 {
    wanted: List<Text> = [one_of(edit rng, aspects), one_of(edit rng, aspects), "flat"]
    params.push("aspect={wanted.join(",")}")
    matches.retain(pit => wanted.has(pit.aspect))
  }

  if rng.below(4) == 0 {
    wanted: List<Text> = [
      one_of(edit rng, ["SH", "FC", "RG"]),
      one_of(edit rng, ["DH", "PP", "DF"]),
    ]
    params.push("grain_type={wanted.join(",")}")
    matches.retain(pit => wanted.has(pit.snow.grains))
  }

  if rng.below(4) == 0 {
    (south, west, north, east) = (-rng.below(2), -rng.below(2), rng.below(2), rng.below(2))
    params.push("area={south},{west},{north},{east}")
    matches.retain(pit => south <= pit.latitude <= north and west <= pit.longitude <= east)
  }

  (params.join("&"), matches)
}

fn plain_counts(pits: [PlainPit]) -> Text {
  persistent = pits.count(pit => ["FC", "DH", "SH"].has(pit.snow.grains))
  (broke, propagated) = (pits.count(pit => pit.snow.broke), pits.count(pit => pit.snow.propagated))
  "{pits.size} {persistent} {broke} {propagated}"
}

// `pits` has the latest to arrive first, and the sort keeps that order among equals.
fn expect_map(client: TestClient, path: Str, pits: [PlainPit]) {
  if pits.is_empty() {
    expect client.get(path).contains("No pits match.")
  } else {
    last_dug = pits.sorted_by(pit => -rank_of(pit.time))
    expect sites_on_map(client, path) == last_dug.first_items(200).map(pit => pit.site)
  }
}

fn expect_summary(client: TestClient, filter: Str, bands: [Int], matches: [PlainPit]) {
  query = "{filter}&bands={bands.map(it => "{it}").join(",")}"
  (reply, page) = (client.get("/summary?{query}"), client.get("/?{query}"))
  grid = grid_cells(page)
  expect reply.int_at("cells.size") == grid.size == (bands.size + 1) * aspects.size
  for band in 0..=bands.size {
    for column, aspect in aspects {
      inside = matches.filter(pit => {
        pit.aspect == aspect
          and pit.elevation is some(meters)
          and bands.count(it => it <= meters) == band
      })

      expect counts_at(reply, "cells.{band * aspects.size + column}") == plain_counts(inside)
      shown = grid[(bands.size - band) * aspects.size + column]
      expect shown.counts == if inside.is_empty() { "" } else { plain_counts(inside) }
      if not inside.is_empty() { expect_map(client, shown.link, inside) }
    }
  }

  unplaced = plain_counts(matches.filter(pit => pit.elevation is none or pit.aspect == ""))
  expect counts_at(reply, "unplaced") == unplaced
    and grid_lines(page).last() == "unplaced: {unplaced}"
}

// Fills in one value, for the earliest pit to arrive that lacks any.
fn fill_in_oldest(edit rng: random.Rng, client: TestClient, edit pits: List<PlainPit>) {
  edit pit = pits.last_where(it => it.elevation is none or it.aspect == "") else return
  body = if pit.elevation is none {
    pit.elevation = one_of(edit rng, elevations)
    json.object().put("elevation_m", pit.elevation).finish()
  } else {
    pit.aspect = one_of(edit rng, aspects)
    json.object().put("aspect", pit.aspect).finish()
  }

  expect client.patch("/pits/{pit.id}", body).status() == 200
}

test "under any filter, the list, the map, the summary and its links agree with a plain list"
    with scenarios {
  set_time_limit(5m)
  with_server(() => {
    office = log_in("office")
    var rng = random.new(each(1, 2)), model = List<PlainPit>()
    for step in 0..330 {
      if step % 10 == 9 {
        expect office.delete("/pits/{model.remove(rng.below(model.size)).id}").status() == 204
      } else {
        pit = draw_pit(edit rng, "Site {step}")
        model.insert(0, PlainPit { ..pit, id: send(office, pit.form()).text_at("id") })
      }

      if step % 10 == 4 { fill_in_oldest(edit rng, office, edit model) }
      if step % 30 != 5 and step < 300 { continue }
      is_dated = rng.below(3) > 0
      (filter, matches) = draw_filter(edit rng, model, is_dated)
      expect listed_ids(office, filter, 25) == matches.map(pit => pit.id)
      expect_map(office, "/?{filter}", matches)
      if is_dated {
        expect_summary(office, filter, one_of(edit rng, band_lists), matches)
      }
    }

    // A drawn filter seldom has more matches than the map has room for.
    matches = model.filter(pit => pit.elevation is not none)
    expect matches.size > 200
    expect_map(office, "/?min_elevation_m=0", matches)
    expect_summary(office, "since=0001-01-01", one_of(edit rng, band_lists), model)
  })
}
