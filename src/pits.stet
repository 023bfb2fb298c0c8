// The routes for pits. Every member may see every pit.
import error
import json
import multipart
import server/attachments
import server/http { Request, Response, SignedIn }
import server/verbs { Verbs }
import ./profile { BadProfile }
import ./profile_file { BadFile }
import ./state { database, Pit }
import ./upload
import ./views

const upload_limits = http.Options { max_body: 50_000_000, cpu: 5s }

pub fn add_routes(edit router: http.Router<Text>) {
  router.with(upload_limits, group => group.write("POST /pits", add_pit))
  router.read("GET /pits/:id", show_pit)
}

fn add_pit(caller: SignedIn<Text>, form: multipart.Form) -> Response {
  sent = (upload.read(form, Clock.now()) catch BadFile(bad) {
    return http.json(422, json.encode(views.bad_file(bad)))
  }) catch BadProfile(bad) {
    return http.json(422, json.encode(views.bad_layers(bad)))
  }

  contents = [sent.profile_file]
  details = attachments.create_many(
    caller,
    caller.id,
    database.upload_folder(),
    contents,
    database,
    (state, tx, files) => {
      id = tx.new_id()
      pit = Pit {
        observer_id: tx.user_id,
        received_at: tx.now,
        report: sent.report,
        profile_file: files[0],
      }

      state.pits.insert(id, pit)
      views.details(id, pit, tx.members)
    },
  )

  http.json_of(201, details)
}

fn show_pit(_: SignedIn<Text>, id: Str) -> views.Details {
  views.details(id, find_pit(id), database.members())
}

fn find_pit(id: Str) -> Pit { error.found(database.state().pits.get(id)) }
