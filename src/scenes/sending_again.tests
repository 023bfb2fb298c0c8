// A pit that's sent again is counted once. A repeat gets 200 and the stored pit, and a form that
// differs only in its photos, elevation or aspect gets 409.
import tasks
import server/scenarios { becomes_true, count_files_containing, start, stored_rows, wait }
import /src/main { with_server }
import ./support/forms { high_northeast, hoar, hoar_pit, jpeg, numbered_form, pit_b, PitForm, send }
import ./support/people { log_in, new_member }
import ./support/replies { clashes_with, listed_ids, path_of, summary }

test "a form that's sent again gets the stored pit, and only another pit is stored" with scenarios {
  with_server(() => {
    ann = new_member("ann")
    form = PitForm { photos: [jpeg("wall")] }
    first = send(ann, form)
    again = send(ann, form)
    expect first.status() == 201 and again.status() == 200 and again.body == first.body

    expect send(new_member("bo"), form).status() == 201
    expect send(ann, PitForm { ..form, tests: ["CT3@35"] }).status() == 201
    expect send(ann, PitForm { ..form, latitude: "46.84" }).status() == 201
    expect clashes_with(send(ann, PitForm { ..form, photos: [jpeg("other wall")] }), first)
  })
}

test "a repeat may spell its tests another way, but not reorder them or change its file"
    with scenarios {
  with_server(() => {
    (ann, form) = (new_member("ann"), PitForm { ..hoar_pit, tests: ["ECTP14@35", "CTN"] })
    first = send(ann, form)
    again = send(ann, PitForm { ..form, tests: ["ectp14 @ 35.0", "ctn"] })
    expect first.status() == 201 and again.status() == 200 and again.body == first.body

    expect send(ann, PitForm { ..form, tests: ["CTN", "ECTP14@35"] }).status() == 201
    expect send(ann, PitForm { ..form, profile: "{hoar}\n" }).status() == 201
  })
}

test "an upload that differs in elevation or aspect isn't a repeat" with scenarios {
  with_server(() => {
    ann = new_member("ann")
    first = send(ann, pit_b)
    again = send(ann, PitForm { ..pit_b, aspect: "NE" })
    expect again.status() == 200 and again.body == first.body

    expect clashes_with(send(ann, PitForm { ..pit_b, elevation_m: "2498" }), first)
    expect clashes_with(send(ann, PitForm { ..pit_b, aspect: "E" }), first)
    expect clashes_with(send(ann, PitForm { ..pit_b, aspect: "" }), first)
  })
}

test "a pit that's sent again with a photo, or other values, is refused and counted once"
    with scenarios {
  with_server(() => {
    (ann, bo) = (new_member("ann"), new_member("bo"))
    form = PitForm { ..hoar_pit, elevation_m: "2450", aspect: "W" }
    with_photo = PitForm { ..form, photos: [jpeg("the west wall")] }
    first = send(ann, form)
    expect first.status() == 201

    for other in [
      with_photo,
      PitForm { ..form, aspect: "S" },
      PitForm { ..form, aspect: none },
      PitForm { ..form, elevation_m: "2500" },
    ] {
      refusal = send(ann, other)
      expect clashes_with(refusal, first) and refusal.text_at("error") == "already_stored"
      expect refusal.text_at("message").ends_with("Fill it in, or withdraw it and send it again")
    }

    again = send(ann, form)
    expect again.status() == 200 and again.body == first.body and again.json_at("photos") == "[]"
    expect summary(ann, "since=2027-01-01") == ["2000 to 2500, W: 1 1 1 1", "unplaced: 0 0 0 0"]
    expect becomes_true(1m, () => count_files_containing("the west wall") == 0)

    expect send(bo, with_photo).status() == 201
    expect send(ann, PitForm { ..with_photo, tests: ["ECTP15@35"] }).status() == 201
    expect summary(ann, "since=2027-01-01") == ["2000 to 2500, W: 3 3 3 3", "unplaced: 0 0 0 0"]
  })
}

// ## After it's been filled in

test "a form is a repeat with or without what was filled in, but not with another value"
    with scenarios {
  with_server(() => {
    ann = new_member("ann")
    filled = log_in("office").patch(path_of(send(ann, hoar_pit)), high_northeast)
    if each(false, true) { start([]) }

    again = send(ann, PitForm { ..hoar_pit, elevation_m: each("", "2500"), aspect: each("", "NE") })
    expect again.status() == 200 and again.body == filled.body

    expect clashes_with(
      send(ann, PitForm { ..hoar_pit, elevation_m: "2400", aspect: "NE" }),
      filled,
    )
    expect clashes_with(send(ann, PitForm { ..hoar_pit, aspect: "E" }), filled)
  })
}

test "a pit gets its aspect by being filled in, or withdrawn and sent again" with scenarios {
  with_server(() => {
    (ann, form) = (new_member("ann"), PitForm { ..hoar_pit, elevation_m: "2450" })
    first = send(ann, form)
    expect first.status() == 201 and clashes_with(send(ann, PitForm { ..form, aspect: "N" }), first)

    expect log_in("office").patch(path_of(first), `{"aspect":"N"}`).status() == 200
    for aspect in ["N", ""] { expect send(ann, PitForm { ..form, aspect }).status() == 200 }
    expect clashes_with(send(ann, PitForm { ..form, aspect: "S" }), first)

    expect ann.delete(path_of(first)).status() == 204
    expect send(ann, PitForm { ..form, aspect: "S" }).status() == 201
    expect summary(ann, "since=2027-01-01") == ["2000 to 2500, S: 1 1 1 1", "unplaced: 0 0 0 0"]
  })
}

// ## At the same time, or after a fault

test "when a form is sent twice at once, one pit is stored" with scenarios {
  with_server(() => {
    ann = new_member("ann")
    replies = simulate(only: [], () => tasks.map_index(2, _ => send(ann)))
    expect replies.map(reply => reply.status()).sorted() == [200, 201]
    expect replies[0].body == replies[1].body
  })
}

test "of eight forms that are sent at once, each with its own photo, one is stored" with scenarios {
  set_time_limit(120s)
  with_server(() => {
    ann = new_member("ann")
    replies = simulate(only: [], () => {
      tasks.map_index(8, i => send(ann, PitForm {
        ..hoar_pit,
        elevation_m: "2450",
        photos: [jpeg("wall {i}")],
      }))
    })

    kept = replies.find_where(reply => reply.status() == 201) else panic("none was stored")
    expect replies.count(reply => clashes_with(reply, replies[kept])) == 7
    expect listed_ids(ann) == [replies[kept].text_at("id")]
    expect ann.get(replies[kept].text_at("photos.0")).bytes() == jpeg("wall {kept}")
  })
}

test "a pit that's sent again while it's withdrawn is either gone, or stored anew and whole"
    with scenarios {
  with_server(() => {
    (ann, office, form) = (new_member("ann"), log_in("office"), numbered_form(0))
    first = send(ann, form)
    path = path_of(first)
    (again, by_ann, by_office) = simulate(only: [], () => {
      tasks.all(() => send(ann, form), () => ann.delete(path), () => office.delete(path))
    })

    expect [by_ann.status(), by_office.status()].sorted() == [204, 404]
    wait(5m)  // for the withdrawn pit's files to be deleted
    if again.status() == 200 {
      expect again.body == first.body and listed_ids(ann).is_empty()
    } else {
      expect again.status() == 201 and listed_ids(ann) == [again.text_at("id")]
      expect ann.get(again.text_at("profile_file")).body == form.profile
      expect ann.get(again.text_at("photos.0")).bytes() == form.photos[0]
    }
  })
}

test "whatever fails, an acknowledged pit is kept whole, and a retry doesn't store it twice"
    with scenarios {
  set_time_limit(120s)
  with_server(() => {
    ann = new_member("ann")
    replies = simulate(() => tasks.map_index(2, i => send(ann, numbered_form(i))))
    for i, reply in replies {
      form = numbered_form(i)
      retry = send(ann, form)
      if reply.end is :status(201) { expect retry.status() == 200 and retry.body == reply.body }
      expect ann.get(retry.text_at("profile_file")).body == form.profile
      expect ann.get(retry.text_at("photos.0")).bytes() == form.photos[0]
    }

    expect stored_rows("pits").size == 2
  })
}
