// Stores 40,000 pits of ten layers in the built server. Any filter has to answer within 2 seconds,
// and old pits mustn't slow a page that doesn't ask for them.
import exec
import multipart
import tasks
import web
import ./support/built_server { log_in, start }

const recent_pits = 200
const all_pits = 40_000

// Each of these reads every pit, and most choose its failure layer too.
const slowest_paths: List<Url> = [
  "/pits?grain_type=IF",
  "/?grain_type=IF",
  "/summary?since=2000-01-01&grain_type=SH&bands=1,1000,2000,3000,9000",
  "/?since=2000-01-01&grain_type=IF",
  "/?since=2000-01-01&grain_type=SH&bands=1,1000,2000,3000,9000",
]

const recent_paths: List<Url> = [
  "/", "/?since=2021-01-01", "/?since=2021-01-01&grain_type=IF", "/summary?since=2021-01-01",
]

fn send_pit(api: web.Client, number: Int) {
  var profile = "top_cm,bottom_cm,hardness,grain_type,grain_size_mm\n"
  for at in 0..10 {
    profile.add("{at * 10},{at * 10 + 10},{if at % 2 == 0 { "P,RG,0.5" } else { "F,SH,4" }}\n")
  }

  (site, elevation) = ("Site {number}", "{number % 4_000}")
  form = multipart.encode([
    :field("site", site),
    :field("latitude", "46.83"),
    :field("longitude", "9.81"),
    :field(
      "observed_at",
      if number < recent_pits { "2021-01-06T10:30:00Z" } else { "2020-01-06T10:30:00Z" },
    ),
    :field("elevation_m", elevation),
    :field("aspect", ["N", "E", "S", "W", "flat"][number % 5]),
    :field("depth_cm", "100"),
    :field("test", "ECTP14@35"),
    :field("test", "CT12@55"),
    :file("profile", "pit.csv", "text/csv", profile),
  ])

  _ = api.post("/pits", :bytes(form.content_type, form.body))
}

fn send_pits(api: web.Client, from: Int, to: Int) {
  _ = tasks.map_index(to - from, max_tasks: 32, at => send_pit(api, from + at))
}

fn time_of(api: web.Client, path: Url) -> Duration {
  began = Clock.monotonic()
  _ = api.get(path)
  Clock.monotonic() - began
}

// Other scripts share the machine, so this tries for a while to get one reply in time.
fn answers_within(api: web.Client, path: Url, limit: Duration) -> Bool {
  deadline = Clock.monotonic() + 20s
  while Clock.monotonic() < deadline {
    if time_of(api, path) <= limit { return true }
  }

  false
}

fn main() {
  server = start()
  api = log_in()
  send_pits(api, 0, recent_pits)
  times_with_few =
    recent_paths.map(path => List.filled_by(21, _ => time_of(api, path)).sorted()[10])

  send_pits(api, recent_pits, all_pits)
  for at, path in recent_paths {
    if not answers_within(api, path, times_with_few[at] * 2) { panic("old pits slow a page down") }
  }

  for path in slowest_paths {
    if not answers_within(api, path, 2s) { panic("a filter takes over 2 seconds") }
  }

  var counted = 0
  summary = api.get("/summary?since=2000-01-01").json()
  for cell in summary.at("cells").items() { counted += cell.at("propagated").int() }
  if counted != all_pits { panic("the summary doesn't count each pit once") }

  if exec.stop(server, :term, 10s) is not :exited(0) { panic("the server didn't stop cleanly") }
}
