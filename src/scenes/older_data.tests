// The server on data that earlier builds wrote.
import server/scenarios { move_clock, wait }
import /src/main { restart_with_unrecorded_office, with_journal, with_unrecorded_office }
import ./support/forms { high_northeast, hoar_pit, PitForm, send }
import ./support/people { disable, log_in, restart_with_office }
import ./support/replies { clashes_with, listed_ids, summary, terrain_of }

// The last build without elevations and aspects wrote this, in a scene where the office sent it
// `old_pit`.
const old_journal: [u8] = embed "journals/before_elevations.journal"
const old_pit = PitForm { observed_at: "2027-01-06T10:00:00Z" }

// The last build without `PATCH` wrote this, in a scene where Ann sent it `hoar_pit`.
const unfilled_journal: [u8] = embed "journals/before_filling_in.journal"

// The last build that could store a pit twice wrote this, in a scene where Ann sent it
// `hoar_pit` at 2450 m, and then the same with the aspect W.
const doubled_journal: [u8] = embed "journals/one_pit_stored_twice.journal"

test "a pit from before elevations and aspects has neither, and isn't stored again" with scenarios {
  with_journal(old_journal, () => {
    office = log_in("office")
    stored = office.get("/pits/{office.get("/pits").text_at("pits.0.id")}")
    expect stored.body.contains(`"elevation_m":null,"aspect":null`)
    expect summary(office, "since=2027-01-06") == ["unplaced: 1 1 1 1"]

    again = send(office, each(old_pit, PitForm { ..old_pit, elevation_m: "", aspect: "" }))
    expect again.status() == 200 and again.body == stored.body
  })
}

test "a pit that an earlier build stored can be filled in, and isn't stored again" with scenarios {
  (journal, name, form) =
    each((unfilled_journal, "ann", hoar_pit), (old_journal, "office", old_pit))
  with_journal(journal, () => {
    observer = log_in(name)
    filled = observer.patch("/pits/{observer.get("/pits").text_at("pits.0.id")}", high_northeast)
    expect filled.status() == 200 and terrain_of(filled) == `2500 "NE"`
    expect summary(observer, "since=2027-01-01")
      == ["2500 to null, NE: 1 1 1 1", "unplaced: 0 0 0 0"]

    again = send(observer, form)
    expect again.status() == 200 and again.body == filled.body
  })
}

test "a pit that an earlier build stored twice can be filled in, and each form finds its own"
    with scenarios {
  with_journal(doubled_journal, () => {
    (ann, form) = (log_in("ann"), PitForm { ..hoar_pit, elevation_m: "2450" })
    ids = listed_ids(ann)
    [west, bare] = ids else panic("both are listed")
    for is_filled_in in [false, true] {
      if is_filled_in {
        expect ann.patch("/pits/{bare}", `{"aspect":"W"}`).status() == 200
      }

      for (aspect, id) in [("", bare), ("W", west)] {
        again = send(ann, PitForm { ..form, aspect })
        expect again.status() == 200 and again.body == ann.get("/pits/{id}").body
      }

      south = send(ann, PitForm { ..form, aspect: "S" })
      expect south.status() == 409 and ids.has(south.text_at("id")) and listed_ids(ann) == ids
    }

    // Either one is enough to refuse a third.
    (withdrawn, left) = each((west, bare), (bare, west))
    expect ann.delete("/pits/{withdrawn}").status() == 204
    expect clashes_with(send(ann, PitForm { ..form, aspect: "S" }), ann.get("/pits/{left}"))
  })
}

test "office accounts in older data keep their order, and come before a new one" with scenarios {
  with_unrecorded_office("zed", () => {
    wait(1s)
    restart_with_unrecorded_office("ann")
    move_clock(-48h)
    restart_with_office("office")

    (zed, ann, office) = (log_in("zed"), log_in("ann"), log_in("office"))
    expect disable(zed, "ann") == 403 and disable(ann, "ann") == 403
    expect disable(zed, "office") == 403 and disable(ann, "office") == 403
    expect disable(ann, "zed") == 204 and disable(office, "ann") == 204
  })
}
