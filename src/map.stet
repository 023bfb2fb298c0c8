// The routes for the forecast office's map.
import server/http { Request, SignedIn }
import server/updates
import server/verbs { Verbs }
import ./state { database }

pub fn add_routes(edit router: http.Router<Text>) { router.stream("GET /updates", watch) }

// Sends `changed` at once too, so a page that reconnects catches up on what it missed.
fn watch(caller: SignedIn<Text>, edit out: http.Stream, request: Request) {
  updates.notify_on_change(request, caller.id, edit out, () => some(database.state().revision))
}
