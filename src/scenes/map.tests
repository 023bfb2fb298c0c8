// The map's page, with no filter.
import random
import server/scenarios { anonymous, move_clock, start }
import /src/main { with_server }
import /src/samples { profile_text }
import ./support/forms { dig_times, jpeg, pit_b, pit_d, pit_e, PitForm, send }
import ./support/pages { after, numbered_sites, open_map, sites_on_map }
import ./support/people { log_in, new_member }
import ./support/replies { path_of }

// ## What it shows of a pit

test "a forecaster logs in on the page, and sees each pit's failure layer" with scenarios {
  with_server(() => {
    ann = new_member("ann")
    expect ann.get("/map/pits").contains("No pits have arrived yet.")
    added = send(ann, PitForm { site: "<b>Bowl</b>", photos: [jpeg("wall")] })
    _ = send(ann, PitForm { profile: profile_text("0,120,P,RG,1"), tests: [] })

    var browser = anonymous().with_cookies()
    expect browser.get("/").contains("Log in") and not browser.get("/").contains("Bowl")
    expect browser.get("/map/pits").status() == 401
    expect browser.post("/map/login", "name=office&password=guess").contains("Wrong name")

    map = browser.post("/map/login", "name=office&password=office+password").body
    expect map.contains("<td>35.0 to 36.0 cm: SH 4 mm, hardness F</td>")
    expect map.contains("<td>14 (hardness 3, grains 4, tests 7)</td><td>ECTP14@35, CTN</td>")
    expect map.contains("<td>2027-03-01 08:30</td><td>ann</td>")
    expect map.contains("<td>None found</td>") and map.contains(added.text_at("photos.0"))
    expect map.contains("&lt;b&gt;Bowl") and not map.contains("<b>")
    expect map.contains(browser.get("/map/pits").body)
  })
}

test "a pit's elevation and aspect are in its reply and on the map" with scenarios {
  with_server(() => {
    ann = new_member("ann")
    (b, d, e) = (send(ann, pit_b), send(ann, pit_d), send(ann, pit_e))
    expect b.body.contains(`"elevation_m":2499,"aspect":"NE"`)
    expect d.body.contains(`"elevation_m":null,"aspect":"N"`)
    expect e.body.contains(`"elevation_m":1999,"aspect":"flat"`)

    map = ann.get("/").body
    expect map.contains("<th>Site</th><th>Elevation</th><th>Aspect</th>")
    expect after(map, "<td>B</td>").trim().starts_with("<td>2499 m</td><td>NE</td>")
    expect after(map, "<td>D</td>").trim().starts_with("<td></td><td>N</td>")
  })
}

test "a pit's marker is drawn where it was dug, and names its layer" with scenarios {
  with_server(() => {
    office = log_in("office")
    crust = PitForm { profile: profile_text("0,120,K,MFcr,"), tests: ["CT5@9"] }
    _ = send(office, PitForm { site: "Northwest", latitude: "1", longitude: "-1" })
    _ = send(office, PitForm { ..crust, site: "Southeast", latitude: "-1", longitude: "1" })

    map = office.get("/map/pits").body
    northwest = after(map, "<title>Northwest: 35.0 to 36.0 cm: SH 4 mm, hardness F</title>")
    southeast = after(map, "<title>Southeast: 0.0 to 120.0 cm: MF, hardness K</title>")
    expect northwest.trim().starts_with(`<circle cx="260" cy="50"`)
    expect southeast.trim().starts_with(`<circle cx="640" cy="430"`)
  })
}

// ## Its colors

// The color of the first circle in this markup.
fn first_fill(markup: Str) -> Text {
  rest = markup.replace("'", "\"").cut_text(`fill="`).1 else panic("nothing has a color")
  Text(rest.cut('"').0)
}

fn legend_of(map: Str) -> List<Text> {
  after(map, `<ul class="legend">`).split_text("<li>").list()[1..].map(entry => Text(entry))
}

// What the legend says of this pit's color, which its marker and its row have to share.
fn meaning_of(map: Str, number: Int, site: Str) -> Text {
  color = first_fill(after(map, "<a href=\"#pit-{number}\"><title>{site}:"))
  expect first_fill(after(map, "<tr id=\"pit-{number}\">")) == color
  [entry] = legend_of(map).filter(entry => first_fill(entry) == color) else panic("not one meaning")
  Text(after(entry, "</svg> ").cut_text("</li>").0)
}

test "a pit's marker and its row have the color that the legend gives its kind" with scenarios {
  with_server(() => {
    office = log_in("office")
    even_snow = profile_text("0,120,P,RG,1")
    cases = [
      ("A test broke the likely layer", PitForm { tests: ["CT12@35"] }),
      ("A test broke the likely layer", PitForm { profile: even_snow, tests: ["RB6@80"] }),
      ("A test broke the likely layer", PitForm { tests: ["CT30@33"] }),  // a near miss
      ("Chosen by hardness or grains alone", PitForm { tests: ["CTN"] }),
      ("A test broke another layer", PitForm { tests: ["CTN", "CT30@80"] }),
      ("No layer stands out", PitForm { profile: even_snow, tests: ["ECTX"] }),
    ]

    for at, (_, form) in cases {
      expect send(office, PitForm { ..form, site: "Site {at}" }).status() == 201
    }

    map = office.get("/map/pits").body
    expect legend_of(map).size == 4
    for at, (meaning, _) in cases {
      expect meaning_of(map, cases.size - at, "Site {at}") == meaning
    }
  })
}

test "a pit that broke away from its failure layer has a color of its own" with scenarios {
  with_server(() => {
    ann = new_member("ann")
    profile = profile_text("0,30,F,DF,1 30,50,4F,DF,1 50,70,1F,DF,1 70,100,P,RG,0.5 100,120,F,DH,4")
    cases = [
      ("ECTP22@30", 7, "A test broke another layer"),
      ("ECTN25@30", 7, "A test broke another layer"),
      ("CT25@97.9", 7, "A test broke another layer"),
      ("CT25@98", 10, "A test broke the likely layer"),
      ("ECTX", 7, "Chosen by hardness or grains alone"),
    ]

    for (code, total, meaning) in cases {
      added = send(ann, PitForm { site: code, profile, tests: [code] })
      expect added.int_at("failure_layer.number") == 5
      expect added.int_at("failure_layer.score.total") == total
      expect meaning_of(ann.get("/").body, 1, code) == meaning and not added.contains("broke")
    }

    colors = legend_of(ann.get("/").body).map(entry => first_fill(entry))
    expect colors == ["#b3261e", "#7b1fd6", "#a15c00", "#55697b"]
  })
}

// ## Which pits are on it

test "last winter's pits don't push today's off the map" with scenarios {
  set_time_limit(120s)
  with_server(() => {
    ann = new_member("ann")
    today = send(ann, PitForm { site: "Today", observed_at: "2027-01-06T10:00:00Z" })
    for number in 1..=200 {
      _ = send(ann, PitForm { site: "Old {number}", observed_at: "2026-02-01T10:00:00Z" })
    }

    for is_restarted in [false, true] {
      if is_restarted { start([]) }
      for path in ["/", "/map/pits"] {
        expect sites_on_map(ann, path) == ["Today"] + numbered_sites("Old", 200, 2)
      }

      expect ann.get("/pits").text_at("pits.0.site") == "Old 200"
    }

    order = "with the latest first. Of two dug at the same moment, the later to arrive is first."
    expect ann.get("/").contains("<caption>Only the last 200 pits to be dug, {order}</caption>")

    expect ann.delete(path_of(today)).status() == 204
    expect sites_on_map(ann) == numbered_sites("Old", 200, 1)
    expect ann.get("/").contains("<caption>All pits, by when they were dug, {order}</caption>")
  })
}

test "the map goes by the moment that a pit was dug, whatever its time zone" with scenarios {
  with_server(() => {
    ann = new_member("ann")
    _ = send(ann, PitForm { site: "A", observed_at: "2027-01-06T09:30:00Z" })
    _ = send(ann, PitForm { site: "B", observed_at: "2027-01-06T10:00:00+01:00" })
    expect sites_on_map(ann) == ["A", "B"]
  })
}

test "of two pits dug at one moment, the later to arrive is first, even if the clock went back"
    with scenarios {
  with_server(() => {
    observed_at = "2027-01-06T09:30:00Z"
    _ = send(log_in("office"), PitForm { site: "A", observed_at })
    move_clock(-48h)
    start([])
    _ = send(log_in("office"), PitForm { site: "B", observed_at })
    expect sites_on_map(log_in("office")) == ["B", "A"]
  })
}

data DugPit { id: Text, site: Text, rank: Int }

// Generated lists are too short to fill the map, so this draws a long run from a seed.
test "as pits come and go, the map holds the 200 that were dug last" with scenarios {
  set_time_limit(120s)
  with_server(() => {
    office = log_in("office")
    var rng = random.new(each(1, 2)), model = List<DugPit>(), live = open_map(office)
    for step in 0..320 {
      if step >= 190 and rng.below(5) < 2 {
        expect office.delete("/pits/{model.remove(rng.below(model.size)).id}").status() == 204
      } else {
        (site, (observed_at, rank)) = ("Site {step}", dig_times[rng.below(dig_times.size)])
        id = send(office, PitForm { site, observed_at }).text_at("id")
        model.insert(model.count(pit => pit.rank > rank), DugPit { id, site, rank })
      }

      expect live.next(2s).header("event") == "changed"
      expect sites_on_map(office) == model.first_items(200).map(pit => pit.site)
      expect office.get("/map/pits").body.contains("<caption>All pits") == (model.size <= 200)
    }

    expect model.size > 200
  })
}

// ## Live updates

test "a listener hears when a pit arrives or is withdrawn, and of nothing else" with scenarios {
  with_server(() => {
    ann = new_member("ann")
    expect anonymous().get("/updates").status() == 401
    live = open_map(log_in("office"))

    path = path_of(send(ann))
    expect live.next(1s).header("event") == "changed"

    expect send(ann).status() == 200 and send(ann, PitForm { depth_cm: "130" }).status() == 422
    _ = new_member("bo")
    expect live.next(5s).end is :gave_up

    expect ann.delete(path).status() == 204
    expect live.next(1s).header("event") == "changed"
  })
}
