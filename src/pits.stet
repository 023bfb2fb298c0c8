// The routes for pits. Every member may see every pit.
import error
import json
import multipart
import server/attachments
import server/http { Request, Response, SignedIn }
import server/saved_state { Tx }
import server/verbs { Verbs }
import ./cursor
import ./filling
import ./filter { Filter }
import ./profile { BadProfile }
import ./profile_file { BadFile }
import ./query { Query }
import ./refusals { bad_field }
import ./selection
import ./state { are_twins, database, is_repeat, Photo, Pit, State }
import ./summary { Bands, counts_the_matches, Summary }
import ./upload { Upload }
import ./views

const upload_limits = http.Options { max_body: 50_000_000, cpu: 5s }

pub fn add_routes(edit router: http.Router<Text>) {
  router.with(upload_limits, group => group.write("POST /pits", add_pit))
  router.read("GET /pits", list_pits)
  router.read("GET /pits/:id", show_pit)
  router.read("GET /summary", summarize)
  router.write("PATCH /pits/:id", fill_in_pit)
  router.write("DELETE /pits/:id", withdraw_pit)
  router.stream("GET /pits/:id/profile", send_profile_file)
  router.stream("GET /pits/:id/photos/:number", show_photo)
}

fn add_pit(caller: SignedIn<Text>, form: multipart.Form) -> Response {
  // The report that's stored is the one that was read from this form.
  claim before store_once(_, _, pit) {
    any upload.read(given, _) returned sent { identical(given, form) and pit.report == sent.report }
  }

  claim before views.details(id, pit, _) {
    any store_once returned stored {
      stored.id == id and stored.pit == pit and stored.outcome is not :twin
    }
  }

  sent = (upload.read(form, Clock.now()) catch BadFile(bad) {
    return http.json(422, json.encode(views.bad_file(bad)))
  }) catch BadProfile(bad) {
    return http.json(422, json.encode(views.bad_layers(bad)))
  }

  (folder, contents) = (database.upload_folder(), contents_of(sent))
  attachments.create_many(caller, caller.id, folder, contents, database, (state, tx, files) => {
    // The store's rules would let an upload remove its sender's earlier pits.
    claim keeps_every_pit(old state, state)

    stored = store_once(edit state, edit tx, new_pit(tx, sent, files))
    match stored.outcome {
      :added => http.json_of(201, views.details(stored.id, stored.pit, tx.members))
      :repeat => http.json_of(200, views.details(stored.id, stored.pit, tx.members))
      :twin => http.json(409, json.encode(views.already_stored(stored.id)))
    }
  })
}

// The stored pit that an upload became, or that it repeats, or that it's only a twin of.
data Stored { id: Text, pit: Pit, outcome: Outcome }
type Outcome = added | repeat | twin

// An observer whose signal dropped can't tell whether their pit arrived, and sends it again.
// same_pit.stet says what repeats and twins are.
fn store_once(edit state: State, edit tx: Tx, pit: Pit) -> Stored {
  // The harms: a pit is taken for a repeat or a twin of a different one, and is lost.
  claim state.pits.row(result.id) == result.pit and are_twins(pit, result.pit)

  // Or it's sent again with other photos or terrain, and that changes what's stored.
  claim every id: Text {
    if (old state).pits.row(id) is some(earlier) and are_twins(earlier, pit) {
      identical(state, old state)
    }
  }

  claim if result.outcome is :twin {
    every id: Text {
      if state.pits.row(id) is some(other) { not is_repeat(pit, other) }
    }
  } else {
    is_repeat(pit, result.pit)
  }

  claim (result.outcome is :added) == not (old state).pits.has(result.id)
  claim keeps_every_pit(old state, state)

  if state.find_repeat(pit) is some((id, earlier)) {
    return Stored { id, pit: earlier, outcome: :repeat }
  }

  if state.find_twin(pit) is some((id, earlier)) {
    return Stored { id, pit: earlier, outcome: :twin }
  }

  id = tx.new_id()
  state.pits.insert(id, pit)
  Stored { id, pit, outcome: :added }
}

spec fn keeps_every_pit(before: State, after: State) -> Bool {
  every id: Text {
    if before.pits.row(id) is some(pit) { after.pits.row(id) == pit }
  }
}

fn contents_of(sent: Upload) -> List<[u8]> {
  var contents: List<[u8]> = [sent.profile_file]
  for photo in sent.photos { contents.push(photo.content) }
  contents
}

// `files` are in the order of `contents_of`.
fn new_pit(tx: Tx, sent: Upload, files: [attachments.File]) -> Pit {
  claim result.report == sent.report

  Pit {
    observer_id: tx.user_id,
    received_at: tx.now,
    report: sent.report,
    profile_file: files[0],
    photos: List.filled_by(sent.photos.size, at => Photo {
      file: files[at + 1],
      format: sent.photos[at].format,
    }),
  }
}

type PageSize = Int where 1 <= it <= 200
data Wanted is http.Query { from: Text = "", limit: PageSize = 50 }

fn list_pits(_: SignedIn<Text>, request: Request, wanted: Wanted) -> views.Listing {
  claim if succeeds {
    Query(request.target()).filter(["from", "limit"]) returns filter
      and last list_matches(_, filter, _) returned listing
      and result == listing
  }

  list_matches(request, Query(request.target()).filter(["from", "limit"]), wanted)
}

fn list_matches(request: Request, filter: Filter, wanted: Wanted) -> views.Listing {
  claim if succeeds {
    last saved_state.Database<State>.state returned state
      and selection.shows_matches(result.pits, state, filter)
  }

  last_seen = read_cursor(wanted.from)

  // The members are read last, so that they include each pit's observer.
  (state, people) = (database.state(), database.members())
  request.compute(() => selection.listing(state, people, filter, last_seen, wanted.limit))
}

// Returns the id of the previous page's last pit, or none for the first page.
fn read_cursor(from: Str) -> Text? {
  if from.is_empty() { return none }
  cursor.id_in(from) else fail bad_field("from", "must be empty, or a page's whole `next`")
}

fn summarize(_: SignedIn<Text>, request: Request) -> views.SummaryView {
  claim if succeeds {
    Query(request.target()).filter_and_bands() returns (filter, bands)
      and last count_matches(_, filter, bands) returned summary
      and views.shows_summary(result, summary)
  }

  (filter, bands) = Query(request.target()).filter_and_bands()
  if filter.since is none { fail bad_field("since", "is needed") }
  views.summary_view(count_matches(request, filter, bands))
}

fn count_matches(request: Request, filter: Filter, bands: Bands) -> Summary {
  claim if succeeds {
    last saved_state.Database<State>.state returned state
      and counts_the_matches(result, state, filter, bands)
  }

  state = database.state()
  request.compute(() => Summary(state, filter, bands))
}

fn show_pit(_: SignedIn<Text>, id: Str) -> views.Details {
  claim if succeeds {
    last find_pit(id) returned pit and views.shows_pit(result.pit.value, pit)
  }

  views.details(id, find_pit(id), database.members())
}

fn fill_in_pit(caller: SignedIn<Text>, request: Request, id: Str, body: filling.Body) -> Response {
  given = filling.read(body)
  database.write(request, caller, (state, tx) => {
    pit = filling.apply(edit state, tx, id, given)
    http.json_of(200, views.details(id, pit, tx.members))
  })
}

fn withdraw_pit(caller: SignedIn<Text>, request: Request, id: Str) -> Response {
  database.write(request, caller, (state, tx) => {
    // The store's rules would let the office remove any others along with it.
    claim every other: Text {
      if other != id { state.pits.row(other) == (old state).pits.row(other) }
    }

    claim if succeeds { state.pits.row(id) is none }

    if not error.found(state.pits.get(id)).may_be_changed_by(tx) { fail error.forbidden() }
    state.pits.remove(id)
    http.empty(204)
  })
}

fn send_profile_file(_: SignedIn<Text>, edit out: http.Stream, request: Request, id: Str) {
  file = find_pit(id).profile_file
  attachments.send(request, database.upload_folder(), file, "text/csv", "pit-{id}.csv", edit out)
}

type PhotoNumber = Int where it >= 1

fn show_photo(
  _: SignedIn<Text>,
  edit out: http.Stream,
  request: Request,
  id: Str,
  number: PhotoNumber,
) {
  pit = find_pit(id)
  photo = error.found(pit.photos.get(number - 1))
  attachments.show(request, database.upload_folder(), photo.file, photo.format.media_type, edit out)
}

fn find_pit(id: Str) -> Pit {
  claim if succeeds {
    last saved_state.Database<State>.state returned state and state.pits.row(id) == result
  }

  error.found(database.state().pits.get(id))
}
