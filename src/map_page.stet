// The map page's markup.
import markup
import time
import ./filter { Filter }
import ./grid
import ./plot { Marker }
import ./query { Field, Query }
import ./selection { LastDug, Overview }
import ./state { has_broken, Pit }
import ./summary { Bands }
import ./views { FindingView, PitView, shows_pit }

// A pit's color says whether a test broke the snow, and if so, whether that counts for its failure
// layer. If none did, it says whether the pit has one. It isn't a rating of the danger.
table Category | color: Str | meaning: Str {
  fractured    | "#b3261e"  | "A test broke the likely layer"
  elsewhere    | "#7b1fd6"  | "A test broke another layer"
  structural   | "#a15c00"  | "Chosen by hardness or grains alone"
  no_sign      | "#55697b"  | "No layer stands out"
}

fn category_of(pit: PitView) -> Category {
  found = pit.failure_layer else return :no_sign
  if found.score.tests > 0 { :fractured } else if pit.broke { :elsewhere } else { :structural }
}

// The harm: a forecaster who scans the map takes a pit that broke for one that held.
pub proof fn broken_pits_stand_out(broken: Pit, as_broken: PitView, held: Pit, as_held: PitView) {
  require has_broken(broken.report) and shows_pit(as_broken, broken)
  require not has_broken(held.report) and shows_pit(as_held, held)
  claim category_of(as_broken).color != category_of(as_held).color
}

fn document(body: Html) -> Html {
  """
    <!doctype html><html lang="en"><meta charset="utf-8">
    <meta name="viewport" content="width=device-width, initial-scale=1">
    <title>Snow pits</title><link rel="stylesheet" href="/map.css">
    <h1>Snow pits</h1>{body}</html>
    """
}

pub fn login(problem: Str = "") -> Html {
  document("""
    <form method="post" action="/map/login">
      <label>Name <input name="name" autocomplete="username" required></label>
      <label>Password <input name="password" type="password" autocomplete="current-password" required></label>
      <button>Log in</button><p role="alert">{problem}</p>
    </form>
    """)
}

// map.js replaces what's inside `main`, and writes the status. The form is outside it, so that an
// update leaves what's being typed alone.
pub fn whole(query: Query, live_part: Html) -> Html {
  document("""
    {filter_form(query)}<p id="status" role="status">Not live yet.</p>
    <main>{live_part}</main><script src="/map.js"></script>
    """)
}

// It has no script, since there's nothing to keep up to date.
pub fn refusal(query: Query, reason: Str) -> Html {
  document("{filter_form(query)}<p role=\"alert\">{reason}</p>")
}

// Each input is plain text, since one for a date or a number wouldn't show a bad value as typed.
fn filter_form(query: Query) -> Html {
  var inputs = Field.all.map(field => input(query, field.name, field.label, field.hint))
  inputs.push(input(query, "bands", "Summary's bands (m)", "2000,2500"))
  "<form class='filter' method='get' action='/'>{inputs}<button>Show</button></form>"
}

fn input(query: Query, name: Str, label: Str, hint: Str) -> Html {
  """
    <label>{label} <input name="{name}" value="{query.typed(name)}" placeholder="{hint}"></label>
    """
}

pub fn draw_overview(shown: Overview, filter: Filter, bands: Bands) -> Html {
  above: Html = if shown.summary is some(summary) { grid.draw(summary, filter, bands) } else { "" }
  "{above}{pits(shown.map, filter)}"
}

fn pits(shown: LastDug, filter: Filter) -> Html {
  if shown.pits.is_empty() {
    return if filter.is_empty() {
      "<p>No pits have arrived yet.</p>"
    } else {
      "<p>No pits match.</p>"
    }
  }

  var markers = List<Marker>(), rows = List<Html>(), legend = List<Html>()
  for at, pit in shown.pits {
    markers.push(marker(at + 1, pit))
    rows.push(row(at + 1, pit))
  }

  for category in Category.all { legend.push("<li>{dot(category)} {category.meaning}</li>") }
  """
    {plot.draw(markers)}<ul class="legend">{legend}</ul>
    <table><caption>{caption(shown, filter)}</caption>
    <tr><th>Pit</th><th>Site</th><th>Elevation</th><th>Aspect</th>
    <th>Likely failure layer</th><th>Score</th><th>Tests</th><th>Dug (UTC)</th><th>Observer</th><th>Files</th></tr>
    {rows}</table>
    """
}

fn caption(shown: LastDug, filter: Filter) -> Text {
  kind = if filter.is_empty() { "pits" } else { "matching pits" }
  extent = if shown.is_all {
    "All {kind}, by when they were dug"
  } else {
    "Only the last {shown.pits.size} {kind} to be dug"
  }

  order = "with the latest first. Of two dug at the same moment, the later to arrive is first."
  if filter.is_empty() { return "{extent}, {order}" }

  parts =
    Field.all.filter_map(field => field.value_in(filter).map(value => "{field.label}: {value}."))
  "{parts.join(" ")} {extent}, {order}"
}

fn marker(number: Int, pit: PitView) -> Marker {
  title = "{pit.site}: {describe(pit.failure_layer)}"
  Marker {
    latitude: pit.latitude,
    longitude: pit.longitude,
    number,
    title,
    color: category_of(pit).color,
  }
}

fn row(number: Int, pit: PitView) -> Html {
  var links: List<Html> = ["<a href='{pit.profile_file}'>profile</a>"]
  for at, path in pit.photos { links.push(" <a href='{path}'>photo {at + 1}</a>") }
  elevation = pit.elevation_m.map(meters => "{meters} m") else ""
  score = pit.failure_layer.map(found => explain_score(found)) else ""
  dug = "{time.date(pit.observed_at)} {time.time_of_day(pit.observed_at).text().first_bytes(5)}"
  """
    <tr id="pit-{number}"><td>{dot(category_of(pit))} {number}</td><td>{pit.site}</td>
    <td>{elevation}</td><td>{pit.aspect else ""}</td>
    <td>{describe(pit.failure_layer)}</td><td>{score}</td><td>{pit.tests.join(", ")}</td>
    <td>{dug}</td><td>{pit.observer}</td><td>{links}</td></tr>
    """
}

fn describe(finding: FindingView?) -> Text {
  found = finding else return "None found"
  layer = found.layer.value
  size = layer.grain_size_mm.map(mm => " {mm.text().without_trailing_zeros()} mm") else ""
  "{layer.top_cm} to {layer.bottom_cm} cm: {layer.grain_type}{size}, hardness {layer.hardness}"
}

fn explain_score(found: FindingView) -> Text {
  score = found.score
  "{score.total} (hardness {score.hardness}, grains {score.grains}, tests {score.tests})"
}

fn dot(category: Category) -> Html {
  "<svg class='dot' viewBox='0 0 2 2'><circle cx='1' cy='1' r='1' fill='{category.color}'/></svg>"
}
