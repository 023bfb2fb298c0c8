// The routes for the forecast office's map.
import markup
import server/http { Anyone, IfSignedIn, NoLimit, Request, Response, SignedIn }
import server/members
import server/page
import server/saved_state
import server/updates
import server/verbs { Verbs }
import ./filter { Filter }
import ./map_page
import ./query { Query }
import ./selection { Overview }
import ./state { database, State }
import ./summary { Bands }

const pits_on_map = 200

const script: Literal = embed "map.js"
const style: Literal = embed "map.css"

pub fn add_routes(edit router: http.Router<Text>) {
  router.read("GET /", show_map)
  router.read("GET /map/pits", show_pits)
  router.read("GET /map.js", (_: Anyone) => http.asset("text/javascript; charset=utf-8", script))
  router.read("GET /map.css", (_: Anyone) => http.asset("text/css; charset=utf-8", style))
  router.with(members.slow, group => group.write("POST /map/login", log_in))
  router.stream("GET /updates", watch)
}

fn show_map(visitor: IfSignedIn<Text>, request: Request) -> Response {
  claim if visitor.caller is none { read_overview never called }

  // Nor are the pits read in any other way, even to count them.
  claim never uses saved_state.Store except [read_overview]

  if visitor.caller is none { return page.html(200, map_page.login()) }

  query = Query(request.target())
  (filter, bands) = query.filter_and_bands() catch e {
    return page.html(e.status, map_page.refusal(query, e.public_message()))
  }

  page.html(200, map_page.whole(query, live_part(request, filter, bands)))
}

// An open page asks for this, with the query string of its own address.
fn show_pits(_: SignedIn<Text>, request: Request) -> Response {
  (filter, bands) = Query(request.target()).filter_and_bands()
  page.html(200, live_part(request, filter, bands))
}

fn live_part(request: Request, filter: Filter, bands: Bands) -> Html {
  map_page.draw_overview(read_overview(request, filter, bands, pits_on_map), filter, bands)
}

fn read_overview(request: Request, filter: Filter, bands: Bands, limit: Size) -> Overview {
  claim if succeeds {
    last saved_state.Database<State>.state returned state
      and selection.is_overview(result, state, filter, bands, limit)
  }

  // The members are read last, so that they include each pit's observer.
  (state, people) = (database.state(), database.members())
  request.compute(() => selection.overview(state, people, filter, bands, limit))
}

fn log_in(_: Anyone<NoLimit>, request: Request) -> Response {
  members.log_in(
    request,
    members.login_in(request, "name"),
    database,
    (_, _) => http.redirect("/"),
  ) catch e {
    problem = if e.server_kind() is :shut_out {
      "This account is disabled."
    } else if e.status is 400 | 401 {
      "Wrong name or password."  // 400 is for a name that nobody could have, such as a space.
    } else {
      fail e
    }

    page.html(e.status, map_page.login(problem))
  }
}

// Sends `changed` at once too, so a page that reconnects catches up on what it missed.
fn watch(caller: SignedIn<Text>, edit out: http.Stream, request: Request) {
  updates.notify_on_change(request, caller.id, edit out, () => some(database.state().revision))
}
