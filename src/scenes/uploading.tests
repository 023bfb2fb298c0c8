// Uploading a pit: what's stored, and what's refused.
import server/scenarios { anonymous, kill, power_loss, start, stored_rows }
import /src/main { with_server }
import /src/samples { profile_text }
import ./support/forms { hoar, hoar_pit, jpeg, PitForm, png, send, send_parts, webp }
import ./support/people { log_in, new_member }
import ./support/replies { path_of, refuses }

test "a pit is stored with its failure layer, and survives a crash" with scenarios {
  with_server(() => {
    expect send(anonymous()).status() == 401
    ann = new_member("ann")
    added = send(ann)
    expect added.status() == 201
    expect added.text_at("observer") == "ann" and added.text_at("site") == "North Bowl"
    expect added.json_at("tests") == `["ECTP14@35","CTN"]` and added.int_at("layers.size") == 4
    expect added.json_at("failure_layer")
      == `{"number":3,"top_cm":35.0,"bottom_cm":36.0,`
        + `"hardness":"F","grain_type":"SH","grain_size_mm":4.00,`
        + `"score":{"hardness":3,"grains":4,"tests":7,"total":14}}`

    kill()
    start([])
    path = path_of(added)
    expect log_in("office").get(path).body == added.body
    expect anonymous().get(path).status() == 401
    expect ann.get("/pits/unknown").status() == 404
  })
}

test "a pit keeps the place and time that were sent, and is stamped when it arrives"
    with scenarios {
  with_server(() => {
    // That's just under 24 hours ahead of the server's clock.
    observed_at = "2027-03-02T09:59:00+01:00"
    added =
      send(log_in("office"), PitForm { latitude: "-43.5", longitude: "170.123456", observed_at })
    expect added.json_at("latitude") == "-43.500000" and added.json_at("longitude") == "170.123456"
    expect added.text_at("observed_at") == "2027-03-02T08:59:00.000Z"
    expect added.is_time_near("received_at", 0s)
  })
}

test "a pit's files come back as they were sent, after a power failure" with scenarios {
  with_server(() => {
    (ann, office) = (new_member("ann"), log_in("office"))
    form = PitForm { photos: [jpeg("wall"), png("crystals")] }
    added = send(ann, form)

    power_loss()
    start([])
    expect office.get(added.text_at("profile_file")).body == form.profile
    for at, media_type in ["image/jpeg", "image/png"] {
      photo = office.get(added.text_at("photos.{at}"))
      expect photo.bytes() == form.photos[at] and photo.header("content-type") == media_type
    }

    for path in ["profile_file", "photos.0"] {
      expect anonymous().get(added.text_at(path)).status() == 401
    }

    for number in [Int.min_value(), 0, 3] {
      expect office.get("{path_of(added)}/photos/{number}").status() == 404
    }
  })
}

test "a form at its limits is stored, and another member gets its files with their types"
    with scenarios {
  with_server(() => {
    (ann, bo) = (new_member("ann"), new_member("bo"))
    added = send(ann, PitForm {
      ..hoar_pit,
      site: "é".repeat(120),
      latitude: "-90",
      longitude: "180",
      photos: [webp("wall")],
    })

    expect added.status() == 201
    expect bo.get(added.text_at("photos.0")).header("content-type") == "image/webp"

    (file, name) = (bo.get(added.text_at("profile_file")), "pit-{added.text_at("id")}.csv")
    expect file.header("content-type") == "text/csv"
    expect file.header("content-disposition")
      == "attachment; filename=\"{name}\"; filename*=UTF-8''{name}"
  })
}

// ## Its failure layer

test "a pit with no sign of weakness is stored with no failure layer" with scenarios {
  with_server(() => {
    form = PitForm { profile: profile_text("0,50,P,RG,1 50,120,P,RG,1"), tests: ["", "ECTX"] }
    expect send(log_in("office"), form).json_at("failure_layer") == "null"
  })
}

test "a fracture at the pit's very floor gives it a failure layer" with scenarios {
  with_server(() => {
    form = PitForm { profile: profile_text("0,50,P,RG,1 50,120,P,RG,1"), tests: ["RB6@120"] }
    expect send(log_in("office"), form).int_at("failure_layer.number") == 2
  })
}

test "the reply and the map show the points that an unbroken top layer is held to" with scenarios {
  with_server(() => {
    office = log_in("office")
    form = PitForm { profile: profile_text("0,1,F,SH,6 1,120,P,RG,0.3"), tests: [] }
    expect send(office, form).json_at("failure_layer.score")
      == `{"hardness":1,"grains":1,"tests":0,"total":2}`
    expect office.get("/").contains("<td>2 (hardness 1, grains 1, tests 0)</td>")
  })
}

// ## Its profile file

test "gaps and overlaps are rejected with their depths" with scenarios {
  with_server(() => {
    form = PitForm { profile: profile_text("0,20,F,PP,1 22.5,60,P,RG,1 55,130,P,RG,1") }
    reply = send(log_in("office"), form)
    expect reply.status() == 422 and reply.text_at("error") == "bad_layers"
    expect reply.text_at("message")
      == "no layer covers 20.0 to 22.5 cm; "
        + "layers overlap from 55.0 to 60.0 cm; the layers reach 130.0 cm, but the pit is 120.0 cm deep"
    expect reply.json_at("faults")
      == `[{"kind":"gap","from_cm":20.0,"to_cm":22.5},`
        + `{"kind":"overlap","from_cm":55.0,"to_cm":60.0},`
        + `{"kind":"below_pit","from_cm":120.0,"to_cm":130.0}]`
    expect stored_rows("pits").is_empty()
  })
}

test "a profile file that can't be read is rejected with its line" with scenarios {
  with_server(() => {
    reply =
      send(log_in("office"), PitForm { profile: profile_text("0,20,F,PP,1 20,120,hard,RG,1") })
    expect reply.status() == 422 and reply.text_at("error") == "bad_profile_file"
    expect reply.text_at("message").starts_with("profile, line 3: hardness must be")
  })
}

test "a file that loses its last row has a gap, but one that's cut in its last cell is accepted"
    with scenarios {
  with_server(() => {
    (ann, form) = (new_member("ann"), PitForm { ..hoar_pit, tests: [] })
    file =
      profile_text("0,40,1F,RG,0.3 40,60,4F,FC,0.6 60,100,1F,RG,1 100,120,4F,FC,1.5").trim_end()
    for (lost_bytes, depths, total) in [
      (0, `"top_cm":100.0,"bottom_cm":120.0`, 5),
      (2, `"top_cm":40.0,"bottom_cm":60.0`, 4),
    ] {
      added = send(ann, PitForm { ..form, profile: file.first_bytes(file.size - lost_bytes) })
      expect added.status() == 201 and added.json_at("failure_layer").contains(depths)
      expect added.int_at("failure_layer.score.total") == total
    }

    refusal = send(ann, PitForm { ..form, profile: file.cut_last('\n').0 })
    expect refusal.status() == 422
    expect refusal.json_at("faults") == `[{"kind":"gap","from_cm":100.0,"to_cm":120.0}]`
  })
}

fn profile_with_notes(first_bottom: Str, first_note: Str, separator: Str) -> Text {
  rows: List<List<Text>> = [
    ["top_cm", "bottom_cm", "hardness", "grain_type", "grain_size_mm", "note"],
    ["0", first_bottom, "1F", "RG", "0.3", first_note],
    ["35", "36", "F", "SH", "4", `2" hoar`],
    ["36", "120", "P", "RG", "0.5", ""],
  ]

  rows.map(row => "{row.join(separator)}\n").join("")
}

test "an inch mark is ordinary text in a note, but not in a depth" with scenarios {
  with_server(() => {
    (office, separator) = (log_in("office"), each(",", "\t"))
    for note in [`6" wind slab`, `"6"" slab, soft"`, "\"wind slab\non top\""] {
      form = PitForm { profile: profile_with_notes("35", note, separator) }
      added = send(office, form)
      expect added.status() == 201 and added.int_at("failure_layer.score.total") == 14
      expect added.contains(`"failure_layer":{"number":2,"top_cm":35.0,"bottom_cm":36.0,`)
      expect office.get(added.text_at("profile_file")).body == form.profile
    }

    refusal =
      send(office, PitForm { profile: profile_with_notes(`35"`, `6" wind slab`, separator) })
    expect refusal.status() == 422
    expect refusal.text_at("message").starts_with("profile, line 2: bottom_cm must be")
  })
}

// ## Its fields

test "a misspelled field is refused, and not ignored" with scenarios {
  with_server(() => {
    form = PitForm {}
    var parts = form.parts()
    parts.push(each(:field("tests", "CT3@35"), :file("tests", "tests.txt", "", "CT3@35")))
    expect refuses(send_parts(log_in("office"), parts), 400, "tests")
  })
}

test "a second depth or profile is refused, and not ignored" with scenarios {
  with_server(() => {
    form = PitForm {}
    var parts = form.parts()
    parts.push(each(:field("depth_cm", "130"), :file("profile", "other.csv", "text/csv", "")))
    expect send_parts(log_in("office"), parts).status() == 400 and stored_rows("pits").is_empty()
  })
}

test "a bad field is refused by its name" with scenarios {
  with_server(() => {
    office = log_in("office")
    cases = [
      ("site", PitForm { site: none }),
      ("site", PitForm { site: " " }),
      ("site", PitForm { site: "é".repeat(121) }),
      ("latitude", PitForm { latitude: "90.000001" }),
      ("latitude", PitForm { latitude: "NaN" }),
      ("longitude", PitForm { longitude: "-181" }),
      ("observed_at", PitForm { observed_at: "2027-03-01" }),
      ("observed_at", PitForm { observed_at: "2027-03-02T10:00:00Z" }),
      ("elevation_m", PitForm { elevation_m: "9001" }),
      ("elevation_m", PitForm { elevation_m: "2499.5" }),
      ("aspect", PitForm { aspect: "NNE" }),
      ("depth_cm", PitForm { depth_cm: none }),
      ("depth_cm", PitForm { depth_cm: "0" }),
      ("test", PitForm { tests: ["CT12@35", "CT12"] }),
      ("test", PitForm { tests: ["CT12@120.1"] }),
      ("test", PitForm { tests: List.filled(101, "CTN") }),
      ("profile", PitForm { profile: none }),
      ("profile", PitForm { profile: "\n".repeat(500_001) }),
      ("photo", PitForm { photos: [jpeg("wall"), copy "<svg onload='steal()'/>".bytes] }),
      ("photo", PitForm { photos: List.filled(21, jpeg("wall")) }),
    ]

    for (field, form) in cases { expect refuses(send(office, form), 400, field) }

    expect stored_rows("pits").is_empty()
  })
}

test "a bad aspect is refused before bad layers, and those before a bad photo" with scenarios {
  with_server(() => {
    (ann, form) = (new_member("ann"), PitForm { ..hoar_pit, photos: [copy "not a picture".bytes] })
    expect refuses(send(ann, PitForm { ..form, aspect: "NNE", depth_cm: "130" }), 400, "aspect")

    too_deep = send(ann, PitForm { ..form, aspect: none, depth_cm: "130" })
    expect too_deep.status() == 422 and too_deep.text_at("error") == "bad_layers"
    expect refuses(send(ann, PitForm { ..form, aspect: none }), 400, "photo")
  })
}
