// The routes for pits.
import json { Json }
import multipart
import server/http { Request, Response, SignedIn }
import server/verbs { Verbs }
import ./state { database, Pit }
import ./upload

pub fn add_routes(edit router: http.Router<Text>) { router.write("POST /pits", add_pit) }

data Added is Json { id: Text }

fn add_pit(caller: SignedIn<Text>, request: Request, form: multipart.Form) -> Response {
  visit = upload.read_visit(form.fields, Clock.now())
  database.write(request, caller, (state, tx) => {
    id = tx.new_id()
    state.pits.insert(id, Pit { observer_id: tx.user_id, received_at: tx.now, visit })
    http.json_of(201, Added { id })
  })
}
