// Filling in a pit's elevation or aspect.
import json
import tasks
import server/scenarios {
  anonymous, becomes_true, count_files_containing, power_loss, start, TestClient, wait,
}
import /src/main { with_server }
import ./support/forms { high_northeast, hoar_pit, jpeg, PitForm, send }
import ./support/pages { after, grid_lines, open_map, sites_on_map }
import ./support/people { everyone, log_in, new_member, Person }
import ./support/replies { listed_ids, path_of, refuses, sites_in, summary, terrain_of }

test "pits are filled in, and the replies, the filters, the summary and an open page follow"
    with scenarios {
  with_server(() => {
    (ann, bo, office) = (new_member("ann"), new_member("bo"), log_in("office"))
    form_b = PitForm {
      ..hoar_pit,
      site: "B",
      observed_at: "2027-01-06T10:00:00Z",
      elevation_m: "1900",
      tests: [],
    }

    form_c = PitForm {
      ..hoar_pit,
      site: "C",
      observed_at: "2027-01-04T10:00:00Z",
      tests: ["CT12@35"],
    }

    sent_a = send(ann, hoar_pit)
    (a, b, c) = (path_of(sent_a), path_of(send(ann, form_b)), path_of(send(ann, form_c)))
    since = "since=2027-01-01"
    expect summary(ann, since) == ["unplaced: 3 3 2 1"]

    // Both values are filled in, and the pit keeps the rest, and its places.
    filled = ann.patch(a, high_northeast)
    expect filled.status() == 200 and filled.body == ann.get(a).body
    expect filled.body
      == sent_a.body.replace(`"elevation_m":null,"aspect":null`, `"elevation_m":2500,"aspect":"NE"`)
    expect summary(ann, since) == ["2500 to null, NE: 1 1 1 1", "unplaced: 2 2 1 0"]
    expect sites_in(ann.get("/pits?aspect=NE")) == ["A"]
    expect sites_in(ann.get("/pits")) == ["C", "B", "A"] and sites_on_map(ann) == ["B", "A", "C"]
    expect after(ann.get("/").body, "<td>A</td>").trim().starts_with("<td>2500 m</td><td>NE</td>")

    // They may be given again, but not changed.
    again = ann.patch(a, high_northeast)
    expect again.status() == 200 and again.body == filled.body
    expect refuses(ann.patch(a, `{"aspect":"E"}`), 409, "aspect")
    expect refuses(ann.patch(a, `{"elevation_m":2400,"aspect":"E"}`), 409, "elevation_m")
    expect ann.get(a).body == filled.body

    // One value that differs stops the other from being filled in.
    expect refuses(ann.patch(b, `{"elevation_m":2100,"aspect":"S"}`), 409, "elevation_m")
    expect terrain_of(ann.get(b)) == "1900 null"
    expect ann.patch(b, `{"elevation_m":1900,"aspect":"S"}`).status() == 200
    expect summary(ann, since)
      == ["null to 2000, S: 1 1 0 0", "2500 to null, NE: 1 1 1 1", "unplaced: 1 1 1 0"]

    // Nothing comes of a wrong caller or a bad body.
    expect bo.patch(c, `{"aspect":"N"}`).status() == 403
    expect anonymous().patch(c, `{"aspect":"N"}`).status() == 401
    expect refuses(ann.patch(c, `{"elevation_m":9001}`), 400, "elevation_m")
    expect refuses(ann.patch(c, `{"elevation_m":2499.5}`), 400, "elevation_m")
    expect refuses(ann.patch(c, `{"elevation_m":2000,"aspect":"NNE"}`), 400, "aspect")
    expect refuses(ann.patch(c, `{"aspect":"N","site":"Gully"}`), 400, "site")
    expect ann.patch(c, `{}`).status() == 400 and ann.patch(c, `{"aspect":null}`).status() == 400
    expect terrain_of(ann.get(c)) == "null null"

    // An open page follows the office as it fills in one value at a time.
    (live, refresh) = (open_map(bo), "/map/pits?{since}&aspect=N")
    expect bo.get("/?{since}&aspect=N").contains("No pits match.")
    expect office.patch(c, `{"elevation_m":null,"aspect":"N"}`).status() == 200
    expect live.next(2s).header("event") == "changed"
    expect sites_on_map(bo, refresh) == ["C"] and bo.get(refresh).contains("<td>ann</td>")
    expect grid_lines(bo.get(refresh)) == ["unplaced: 1 1 1 0"]

    expect office.patch(c, `{"elevation_m":2000}`).status() == 200
    expect live.next(2s).header("event") == "changed"
    expect grid_lines(bo.get(refresh)) == ["2000 to under 2500 m, N: 1 1 1 0", "unplaced: 0 0 0 0"]

    live.close()
    power_loss()
    start([])
    expect [a, b, c].map(path => terrain_of(ann.get(path))).join(", ")
      == `2500 "NE", 1900 "S", 2000 "N"`

    // A withdrawn pit leaves its new cell.
    expect ann.delete(a).status() == 204
    expect summary(ann, since)
      == ["null to 2000, S: 1 1 0 0", "2000 to 2500, N: 1 1 1 0", "unplaced: 0 0 0 0"]
    expect ann.patch(a, high_northeast).status() == 404
  })
}

test "filling in takes the values that an upload does, and names what it refuses" with scenarios {
  with_server(() => {
    office = log_in("office")
    path = path_of(send(office, hoar_pit))
    cases = [
      (`{"elevation_m":-1}`, "elevation_m"),
      (`{"elevation_m":"2450"}`, "elevation_m"),
      (`{"elevation_m":99999999999999999999}`, "elevation_m"),
      (`{"elevation_m":2000,"aspect":""}`, "aspect"),
      (`{"aspect":45}`, "aspect"),
      (`{"aspect":"N","aspect":"S"}`, "aspect"),
      (`{"aspect":"N","elevation":null}`, "elevation"),
    ]

    for (body, field) in cases { expect refuses(office.patch(path, body), 400, field) }
    for body in ["", "null", "[]", "aspect=N"] { expect office.patch(path, body).status() == 400 }
    expect office.patch("/pits/unknown", high_northeast).status() == 404

    meters = each(0, 9_000)
    body = json.object().put("elevation_m", meters).put("aspect", " FLAT ").finish()
    expect terrain_of(office.patch(path, body)) == "{meters} \"flat\""
  })
}

test "a bad body is refused before a withdrawn pit is missed" with scenarios {
  with_server(() => {
    ann = new_member("ann")
    path = path_of(send(ann, hoar_pit))
    expect ann.delete(path).status() == 204

    expect refuses(ann.patch(path, `{"aspect":"NNE"}`), 400, "aspect")
    expect refuses(ann.patch(path, `{"elevation_m":9001}`), 400, "elevation_m")
    expect ann.patch(path, `{}`).status() == 400
    expect ann.patch(path, `{"aspect":"N"}`).status() == 404
  })
}

test "a pit that's been filled in keeps its files until it's withdrawn" with scenarios {
  with_server(() => {
    (ann, form) = (new_member("ann"), PitForm { ..hoar_pit, photos: [jpeg("the north wall")] })
    filled = log_in("office").patch(path_of(send(ann, form)), high_northeast)
    wait(5m)  // for any file that's no longer needed to be deleted
    expect ann.get(filled.text_at("profile_file")).body == form.profile
    expect ann.get(filled.text_at("photos.0")).bytes() == form.photos[0]

    expect ann.delete(path_of(filled)).status() == 204
    expect becomes_true(1m, () => count_files_containing("the north wall") == 0)
  })
}

// ## At the same time, or after a fault

test "of two different values that are given at once, one is kept and the other refused"
    with scenarios {
  with_server(() => {
    (ann, office) = (new_member("ann"), log_in("office"))
    path = path_of(send(ann, hoar_pit))
    (by_ann, by_office, again) = simulate(only: [], () => {
      tasks.all(
        () => ann.patch(path, `{"aspect":"N"}`),
        () => office.patch(path, `{"elevation_m":2000,"aspect":"S"}`),
        () => send(ann, hoar_pit),
      )
    })

    expect [by_ann.status(), by_office.status()].sorted() == [200, 409]
    expect terrain_of(ann.get(path)) == if by_ann.status() == 200 { `null "N"` } else { `2000 "S"` }
    expect again.status() == 200 and path_of(again) == path
  })
}

test "filling in doesn't bring back a pit that's withdrawn at the same time" with scenarios {
  with_server(() => {
    (ann, office) = (new_member("ann"), log_in("office"))
    path = path_of(send(ann, hoar_pit))
    (filled, withdrawn) = simulate(only: [], () => {
      tasks.all(() => office.patch(path, high_northeast), () => ann.delete(path))
    })

    expect filled.status() is 200 | 404 and withdrawn.status() == 204
    expect listed_ids(ann).is_empty()
  })
}

test "whatever fails, both values are filled in or neither, and acknowledged ones are kept"
    with scenarios {
  set_time_limit(120s)
  with_server(() => {
    ann = new_member("ann")
    path = path_of(send(ann, hoar_pit))
    reply = simulate(() => ann.patch(path, high_northeast))
    kept = terrain_of(ann.get(path))
    expect kept == `2500 "NE"` or (kept == "null null" and reply.end is not :status(200))
    expect terrain_of(ann.patch(path, high_northeast)) == `2500 "NE"`
  })
}

// ## Against a plain list

// Each value is left out, or is one of two.
type Choice = left_out | first | second
data Values { elevation: Choice, aspect: Choice }

fn Values.elevation_m(self) -> Int? {
  if @elevation is :left_out { none } else { Int(@elevation) * 1_000 }
}

fn Values.aspect_code(self) -> Text? { [none, some(Text("N")), some(Text("S"))][Int(@aspect)] }

// Ann sends every pit. A `u8` picks one of those stored.
data FillForm { is_second_site: Bool, has_photo: Bool, values: Values }
type FillAction = send(FillForm) | fill_in(Person, u8, Values) | withdraw(u8) | lose_power
type FillActions = List<FillAction> where it.size <= 16

data FilledPit { id: Text, sent: FillForm, now: Values }

fn FilledPit.is_repeated_by(self, form: FillForm) -> Bool {
  form.has_photo == @sent.has_photo
    and [@sent.values.elevation, @now.elevation].has(form.values.elevation)
    and [@sent.values.aspect, @now.aspect].has(form.values.aspect)
}

fn send_values(ann: TestClient, edit model: List<FilledPit>, form: FillForm) {
  reply = send(ann, PitForm {
    ..hoar_pit,
    site: if form.is_second_site { "B" } else { "A" },
    elevation_m: form.values.elevation_m().map(meters => "{meters}"),
    aspect: form.values.aspect_code(),
    photos: if form.has_photo { [jpeg("wall")] } else { [] },
  })

  id = reply.text_at("id")
  if model.first_where(pit => pit.sent.is_second_site == form.is_second_site) is some(pit) {
    expect id == pit.id and reply.status() == if pit.is_repeated_by(form) { 200 } else { 409 }
  } else {
    expect reply.status() == 201
    model.insert(0, FilledPit { id, sent: form, now: form.values })
  }
}

fn patch_values(client: TestClient, person: Person, edit pit: FilledPit, given: Values) {
  body = json.object().put("elevation_m", given.elevation_m()).put("aspect", given.aspect_code())
  reply = client.patch("/pits/{pit.id}", body.finish())
  if given.elevation is :left_out and given.aspect is :left_out {
    expect reply.status() == 400
  } else if person is :bo {
    expect reply.status() == 403
  } else if (pit.now.elevation, given.elevation) is (:first, :second) | (:second, :first) {
    expect refuses(reply, 409, "elevation_m")
  } else if (pit.now.aspect, given.aspect) is (:first, :second) | (:second, :first) {
    expect refuses(reply, 409, "aspect")
  } else {
    expect reply.status() == 200 and reply.body == client.get("/pits/{pit.id}").body
    if given.elevation is not :left_out { pit.now.elevation = given.elevation }
    if given.aspect is not :left_out { pit.now.aspect = given.aspect }
  }
}

test "filling in, repeats and an open map agree with a plain list" (actions: FillActions)
    with scenarios {
  set_time_limit(5m)
  with_server(() => {
    clients = everyone()
    ann = clients[0]
    var model = List<FilledPit>()
    values = Values { elevation: :left_out, aspect: :left_out }
    send_values(ann, edit model, FillForm { is_second_site: false, has_photo: false, values })
    var live = open_map(ann)
    for action in actions {
      before = copy model
      match action {
        :send(form) => send_values(ann, edit model, form)
        :fill_in(person, pick, given) => if not model.is_empty() {
          at = Int(pick) % model.size
          patch_values(clients[Int(person)], person, edit model[at], given)
        }
        :withdraw(pick) => if not model.is_empty() {
          expect ann.delete("/pits/{model.remove(Int(pick) % model.size).id}").status() == 204
        }
        :lose_power => {
          live.close()
          power_loss()
          start([])
          live = open_map(ann)
        }
      }

      expect live.read_for(2s).size == if model == before { 0 } else { 1 }
      expect listed_ids(ann) == model.map(pit => pit.id)
      for pit in model {
        stored = ann.get("/pits/{pit.id}")
        expect stored.int_at("photos.size") == if pit.sent.has_photo { 1 } else { 0 }
        expect terrain_of(stored)
          == "{json.encode(pit.now.elevation_m())} {json.encode(pit.now.aspect_code())}"
      }
    }
  })
}
