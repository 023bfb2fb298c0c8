// The summary by elevation and aspect.
import server/scenarios { anonymous, Reply }
import /src/main { with_server }
import ./support/forms { pit_a, pit_b, PitForm, send, send_five_pits }
import ./support/pages { grid_cells, grid_lines, open_map, sites_on_map }
import ./support/people { log_in }
import ./support/replies { aspects, path_of, refuses, summary }

test "the summary has a cell for each band and aspect, even if it's empty" with scenarios {
  with_server(() => {
    zeros = `"pits":0,"persistent":0,"broke":0,"propagated":0`
    var cells = List<Text>()
    for (from, to) in [("null", "2000"), ("2000", "2500"), ("2500", "null")] {
      for aspect in aspects {
        cells.push("\{\"from_m\":{from},\"to_m\":{to},\"aspect\":\"{aspect}\",{zeros}}")
      }
    }

    expect log_in("office").get("/summary?since=2027-01-01").body
      == "\{\"cells\":[{cells.join(",")}],\"unplaced\":\{{zeros}}}"
  })
}

test "the summary counts each match in its cell, or as unplaced" with scenarios {
  with_server(() => {
    ann = send_five_pits()
    expect summary(ann, "since=2027-01-01")
      == ["2000 to 2500, NE: 2 0 1 1", "2500 to null, N: 1 1 1 1", "unplaced: 1 1 1 0"]

    expect ann.get("/summary?since=2026-12-01&bands=2000").int_at("cells.size") == 18
    expect summary(ann, "since=2026-12-01&bands=2000") == [
      "null to 2000, flat: 1 1 0 0",
      "2000 to null, N: 1 1 1 1",
      "2000 to null, NE: 2 0 1 1",
      "unplaced: 1 1 1 0",
    ]
  })
}

test "the summary needs a session, `since` and rising bands" with scenarios {
  with_server(() => {
    expect anonymous().get("/summary?since=2027-01-01").status() == 401
    cases = [
      ("", "since"),
      ("?since=&before=2027-01-01", "since"),
      ("?since=2027-01-01&bands=2500,2500", "bands"),
      ("?since=2027-01-01&limit=1", "limit"),
    ]

    for (query, name) in cases {
      expect refuses(log_in("office").get("/summary{query}"), 400, name)
    }
  })
}

// ## On the page

test "with `since`, the page has the summary, with the highest band first" with scenarios {
  with_server(() => {
    ann = send_five_pits()
    page = ann.get("/?since=2027-01-01")
    expect grid_lines(page)
      == ["2500 m and above, N: 1 1 1 1", "2000 to under 2500 m, NE: 2 0 1 1", "unplaced: 1 1 1 0"]

    expect grid_cells(page).size == 27 and page.body.count("No pits") == 25
    expect page.body.replace("\n", " ").contains(
      "<b>2 pits,</b> <span>0 persistent,</span> <span>1 broke,</span> <span>1 propagated</span>"
    )

    no_match = ann.get("/?since=2027-01-07&bands=1,2,3,4,5")
    expect no_match.body.count(">No pits<") == 54 and no_match.contains("No pits match.")
    expect not ann.get(each("/", "/?aspect=W", "/?bands=2000")).contains("summary")
  })
}

fn link_at(page: Reply, place: Str) -> Text {
  (grid_cells(page).first_where(cell => cell.place == place) else panic("no such cell")).link
}

test "a cell links to the map of just the pits that it counts" with scenarios {
  with_server(() => {
    ann = send_five_pits()
    cases = [
      ("since=2027-01-01", "C B"),
      ("since=2027-01-06", "C"),
      ("since=2027-01-01&min_elevation_m=2001", "B"),
      ("since=2027-01-01&max_elevation_m=2498", "C"),
      ("since=2027-01-06T00:30:00%2B01:00&grain_type=PP", "B"),
    ]

    _ = send(ann, PitForm { ..pit_b, site: "Above", elevation_m: "2500" })
    _ = send(ann, PitForm { ..pit_b, site: "Below", elevation_m: "1999" })
    for (filter, sites) in cases {
      link = link_at(ann.get("/?{filter}"), "2000 to under 2500 m, NE")
      expect sites_on_map(ann, link).join(" ") == sites
    }

    // D faces north too, but has no elevation.
    link = link_at(ann.get("/?since=2027-01-01&bands=9000"), "Under 9000 m, N")
    expect sites_on_map(ann, link) == ["A"] and grid_cells(ann.get(link)).size == 18
  })
}

test "an open page's table and summary follow the pits, under its filter" with scenarios {
  with_server(() => {
    ann = send_five_pits()
    (live, refresh) = (open_map(ann), "/map/pits?since=2027-01-01&aspect=N")
    expect ann.get("/?since=2027-01-01&aspect=N").body.contains(ann.get(refresh).body)

    pit_f = PitForm { ..pit_a, site: "F", observed_at: "2027-01-06T13:00:00Z" }
    for form in [pit_f, PitForm { ..pit_f, site: "G", aspect: "S" }] {
      _ = send(ann, form)
      expect live.next(2s).header("event") == "changed"
    }

    expect sites_on_map(ann, refresh) == ["F", "A", "D"]
    expect grid_lines(ann.get(refresh)) == ["2500 m and above, N: 2 2 2 2", "unplaced: 1 1 1 0"]

    expect ann.delete(path_of(send(ann, pit_a))).status() == 204
    expect live.next(2s).header("event") == "changed"
    expect sites_on_map(ann, refresh) == ["F", "D"]
    expect grid_lines(ann.get(refresh)) == ["2500 m and above, N: 1 1 1 1", "unplaced: 1 1 1 0"]
  })
}
