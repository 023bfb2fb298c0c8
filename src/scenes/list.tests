// The list of pits, and its pages.
import server/scenarios { anonymous, start }
import /src/main { with_server }
import ./support/forms { hoar_pit, numbered_form, PitForm, send, send_five_pits }
import ./support/people { log_in, new_member }
import ./support/replies { path_of, refuses, sites_in }

test "pits are listed in pages, with the latest to arrive first" with scenarios {
  with_server(() => {
    (ann, office) = (new_member("ann"), log_in("office"))
    for number in 0..3 { expect send(ann, numbered_form(number)).status() == 201 }

    first = office.get("/pits?limit=2")
    expect first.text_at("pits.0.site") == "Site 2" and first.text_at("pits.1.site") == "Site 1"
    expect first.int_at("pits.0.failure_layer.number") == 3
    second = office.get("/pits?limit=2&from={first.text_at("next")}")
    expect second.text_at("pits.0.site") == "Site 0" and second.json_at("next") == "null"
    expect anonymous().get("/pits").status() == 401
  })
}

test "a page has 50 pits, or a `limit` of up to 200, and a bad parameter is named" with scenarios {
  with_server(() => {
    ann = new_member("ann")
    for number in 0..51 { expect send(ann, numbered_form(number)).status() == 201 }

    (first, whole) = (ann.get("/pits"), ann.get("/pits?limit=200"))
    expect first.int_at("pits.size") == 50 and first.json_at("next") != "null"
    expect whole.int_at("pits.size") == 51 and whole.json_at("next") == "null"

    for limit in ["0", "201", "x"] { expect refuses(ann.get("/pits?limit={limit}"), 400, "limit") }
    expect refuses(ann.get("/pits?from=zzz&aspect=up"), 400, "aspect")
    expect refuses(ann.get("/pits?from=%20{first.text_at("next")}"), 400, "from")
  })
}

test "the list pages through the matches" with scenarios {
  with_server(() => {
    ann = send_five_pits()
    first = ann.get("/pits?aspect=NE&limit=1")
    second = ann.get("/pits?aspect=NE&limit=1&from={first.text_at("next")}")
    expect sites_in(first) == ["C"] and sites_in(second) == ["B"]
    expect second.json_at("next") == "null"
  })
}

// ## Cursors

test "a bad cursor is refused, and a real one outlasts its pit and a restart" with scenarios {
  with_server(() => {
    ann = new_member("ann")
    added = ["P1", "P2", "P3", "P4"].map(site => send(ann, PitForm { ..hoar_pit, site }))
    first = ann.get("/pits?limit=2")
    next = first.text_at("next")
    expect sites_in(first) == ["P4", "P3"] and ann.get("/pits?limit=2&from=").body == first.body
    for from in [next.first_bytes(next.size - 1), "null", "zzz"] {
      expect refuses(ann.get("/pits?limit=2&from={from}"), 400, "from")
    }

    expect ann.delete(path_of(added[2])).status() == 204
    start([])
    expect sites_in(ann.get("/pits?limit=2&from={next}")) == ["P2", "P1"]
  })
}

// What may become of a cursor on its way back. A `u8` picks a place in it.
type Damage = lose_end(u8) | lose_start(u8) | change(u8, u8) | append(List<u8>) | other(List<u8>)

fn Damage.apply(self, cursor: [u8]) -> List<u8> {
  match self {
    :lose_end(pick) => copy cursor[..Int(pick) % cursor.size]
    :lose_start(pick) => copy cursor[Int(pick) % cursor.size..]
    :change(pick, byte) => {
      at = Int(pick) % cursor.size
      concat([cursor[..at], [byte], cursor[at + 1..]])
    }
    :append(bytes) => concat([cursor, bytes])
    :other(bytes) => bytes
  }
}

test "the list takes no `from` but an empty one, or a cursor that it gave" (damages: List<Damage>)
    with scenarios {
  set_time_limit(120s)
  with_server(() => {
    office = log_in("office")
    for site in ["A", "B"] {
      expect send(office, PitForm { ..hoar_pit, site }).status() == 201
    }

    next = office.get("/pits?limit=1").text_at("next")
    for damage in damages {
      from = damage.apply(next)
      reply = office.get("/pits?limit=1&from={from.percent_encode()}")
      if from.is_empty() {
        expect sites_in(reply) == ["B"]
      } else if from == next.bytes {
        expect sites_in(reply) == ["A"]
      } else {
        expect refuses(reply, 400, "from")
      }
    }
  })
}
