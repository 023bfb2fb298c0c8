// Filtering the list and the map.
import server/scenarios { Reply, start }
import /src/main { with_server }
import /src/query { Field }
import ./support/forms { hoar_pit, PitForm, plain, send, send_five_pits }
import ./support/pages { after, grid_lines, numbered_sites, sites_on_map }
import ./support/people { log_in }
import ./support/replies { refuses, sites_in, summary }

// ## The list

test "the list has just the pits that match every filter" with scenarios {
  with_server(() => {
    ann = send_five_pits()
    cases = [
      ("since=2027-01-05&before=2027-01-06", "B A"),
      ("since=2027-01-06", "C"),
      ("min_elevation_m=2000&max_elevation_m=2499", "C B"),
      ("aspect=n,flat&since=", "E D A"),
      ("aspect=N&min_elevation_m=0", "A"),
      ("area=46.9,9.9,47,10", "C"),
      ("grain_type=SH,fc", "E D A"),
    ]

    for (filter, sites) in cases {
      expect sites_in(ann.get("/pits?{filter}")).join(" ") == sites
    }
  })
}

test "the list refuses a bad filter, and names the parameter" with scenarios {
  with_server(() => {
    office = log_in("office")
    cases = [
      ("aspet=N", "aspet"),
      ("aspect=N&aspect=S", "aspect"),
      ("since=2027-02-30", "since"),
      ("since=2027-01-06&before=2027-01-05", "before"),
      ("area=47,9,46,10", "area"),
      ("bands=2000", "bands"),
    ]

    for (filter, name) in cases { expect refuses(office.get("/pits?{filter}"), 400, name) }
  })
}

// ## The map

test "the map has just the matches, and its caption gives the filter" with scenarios {
  with_server(() => {
    (ann, path) = (send_five_pits(), each("/", "/map/pits"))
    expect sites_on_map(ann, "{path}?since=2027-01-01") == ["C", "B", "A", "D"]
    expect sites_on_map(ann, "{path}?since=2027-01-05T10:00:00Z&before=2027-01-06") == ["B", "A"]
    expect ann.get("{path}?aspect=W").contains("<p>No pits match.</p>")

    filter = "since=2027-01-01&before=2027-01-06T00:30:00%2B01:00&min_elevation_m=0"
      + "&max_elevation_m=2500&aspect=n,FLAT&grain_type=sh&area=46.8,9,47.25,10"
    expect ann.get("{path}?{filter}").contains(
      "<caption>Dug since: 2027-01-01. Dug before: 2027-01-05T23:30:00.000Z. "
        + "Lowest elevation (m): 0. Highest elevation (m): 2500. Aspect: N,flat. "
        + "Failure layer's grain type: SH. Area: 46.8,9,47.25,10. All matching pits, by when"
    )
  })
}

test "a filter reaches past the 200 pits that were dug last" with scenarios {
  set_time_limit(120s)
  with_server(() => {
    ann = send_five_pits()
    form = PitForm {
      ..hoar_pit,
      observed_at: "2027-01-06T12:00:00Z",
      elevation_m: "1500",
      aspect: "S",
      tests: [],
      profile: plain,
    }

    for number in 1..=250 {
      expect send(ann, PitForm { ..form, site: "New {number}" }).status() == 201
      if number == 200 {
        expect ann.get("/?aspect=S").contains("Aspect: S. All matching pits")
      }
    }

    for is_restarted in [false, true] {
      if is_restarted { start([]) }
      expect sites_on_map(ann, "/") == numbered_sites("New", 250, 51)
      expect sites_on_map(ann, "/?aspect=N") == ["A", "D"]
      expect sites_on_map(ann, "/?aspect=N,S") == numbered_sites("New", 250, 51)
      expect ann.get("/?aspect=S").contains("Aspect: S. Only the last 200 matching pits")
      expect summary(ann, "since=2027-01-01").has("null to 2000, S: 250 0 0 0")
      expect grid_lines(ann.get("/?since=2027-01-01")).has("Under 2000 m, S: 250 0 0 0")
    }
  })
}

// ## The page's form

// The query string that a browser would send, if the form were submitted as it is.
fn form_query(page: Reply) -> Text {
  form = after(page.body, "<form class='filter' method='get' action='/'>").cut_text("</form>").0
  inputs = form.split_text(`<input name="`).list()[1..]
  inputs.map(input => "{input.cut('"').0}={after(input, `value="`).cut('"').0}").join("&")
}

const empty_form =
  "since=&before=&min_elevation_m=&max_elevation_m=&aspect=&grain_type=&area=&bands="

test "the form holds the page's filter, and isn't in the part that an update replaces"
    with scenarios {
  with_server(() => {
    ann = send_five_pits()
    expect form_query(ann.get("/")) == empty_form
    expect ann.get("/map/pits?{empty_form}").body == ann.get("/map/pits").body

    query = "since=2027-01-01&before=2027-01-07&min_elevation_m=0&max_elevation_m=2499"
      + "&aspect=ne,N&grain_type=pp&area=46,9,47,10&bands=1000"
    page = ann.get("/?{query}")
    expect form_query(page) == query and sites_on_map(ann, "/?{query}") == ["B"]
    expect not after(page.body, "<main>").contains("<input")
  })
}

test "after a bad value, the page has the form as it was typed, the reason and no pits"
    with scenarios {
  with_server(() => {
    ann = send_five_pits()
    cases = [
      ("aspect=up", "aspect=up", "aspect: must be one or more of N, NE"),
      ("since=2027-01-01&bands=2,1", "bands=2,1", "bands: must be 1 to 5 rising"),
      ("aspet=N&area=1,2,3,4", "area=1,2,3,4", "aspet: isn"),
      ("since=%22%3E%3Cb%3E", "since=&quot;&gt;&lt;b&gt;", "since: must be like"),
      ("%3Cb%3E=1", empty_form, "&lt;b&gt;: isn"),
    ]

    for (query, kept, reason) in cases {
      page = ann.get("/?{query}")
      expect page.status() == 400 and form_query(page).contains(kept)
      expect after(page.body, `<p role="alert">`).starts_with(reason)
      expect not ["<table", "<svg", "<script", "<b>"].any(tag => page.body.contains(tag))
    }
  })
}

test "whatever is typed in a filter, a member gets the page" (field: Field, text: Text)
    with scenarios {
  with_server(() => {
    (office, params) = (log_in("office"), "{field.name}={text.percent_encode()}")
    page = office.get("/?{params}")
    expect page.status() is 200 | 400 and page.status() == office.get("/pits?{params}").status()
    expect form_query(page).contains("{field.name}=")
  })
}
