// These tests run the real server on a simulated network, disk and clock.
import json
import multipart
import server/scenarios { Reply, TestClient, anonymous, as_user, kill, start, stored_rows }

fn with_server(scene: fn()) {
  scenarios.run(main, settings: ["OFFICE_NAME=office", "OFFICE_PASSWORD=office password"], scene)
}

fn log_in(name: Str) -> TestClient {
  as_user(name)
    .with_login(anonymous().post("/login", "name={name}&password={name}+password", :form))
}

fn add_member(by: TestClient, name: Str) -> Reply {
  by.post("/members", json.object().put("name", name).put("password", "{name} password").finish())
}

// Has the office add a member, and returns them logged in.
fn new_member(name: Str) -> TestClient {
  expect add_member(log_in("office"), name).status() == 201
  log_in(name)
}

// The form for a valid pit, which a test can change. A field that's none is left out.
data PitForm {
  site: Text? = "North Bowl",
  latitude: Text? = "46.83",
  longitude: Text? = "9.81",
  observed_at: Text? = "2027-03-01T09:30:00+01:00",
}

fn PitForm.parts(self) -> List<multipart.Part> {
  var parts = List<multipart.Part>()
  if @site is some(text) { parts.push(:field("site", text)) }
  if @latitude is some(text) { parts.push(:field("latitude", text)) }
  if @longitude is some(text) { parts.push(:field("longitude", text)) }
  if @observed_at is some(text) { parts.push(:field("observed_at", text)) }
  parts
}

fn send_parts(client: TestClient, parts: [multipart.Part]) -> Reply {
  form = multipart.encode(parts)
  client.with_header("content-type", form.content_type).call_with_bytes("POST", "/pits", form.body)
}

fn send(client: TestClient, form: PitForm = PitForm {}) -> Reply {
  send_parts(client, form.parts())
}

test "a pit is stored, and survives a crash" with scenarios {
  with_server(() => {
    expect send(anonymous()).status() == 401
    expect send(log_in("office")).status() == 201

    kill()
    start([])
    expect stored_rows("pits").size == 1
  })
}

test "a bad field is refused by its name" with scenarios {
  with_server(() => {
    office = log_in("office")
    cases = [
      ("site", PitForm { site: none }),
      ("site", PitForm { site: " " }),
      ("site", PitForm { site: "é".repeat(121) }),
      ("latitude", PitForm { latitude: "90.000001" }),
      ("latitude", PitForm { latitude: "NaN" }),
      ("longitude", PitForm { longitude: "-181" }),
      ("observed_at", PitForm { observed_at: "2027-03-01" }),
      ("observed_at", PitForm { observed_at: "2027-03-02T10:00:00Z" }),
    ]

    for (field, form) in cases {
      reply = send(office, form)
      expect reply.status() == 400 and reply.text_at("field") == field
    }

    expect stored_rows("pits").is_empty()
  })
}

test "only the office adds and disables members" with scenarios {
  with_server(() => {
    (office, ann, bo) = (log_in("office"), new_member("ann"), new_member("bo"))
    expect add_member(anonymous(), "eve").status() == 401
    expect add_member(ann, "eve").status() == 403
    expect add_member(office, "ann").status() == 409

    expect bo.post("/members/ann/disable", "").status() == 403
    expect send(ann).status() == 201
    expect office.post("/members/ann/disable", "").status() == 204
    expect send(ann).status() == 401
    expect office.post("/members/eve/disable", "").status() == 404
  })
}

test "a member can replace the password that the office gave them" with scenarios {
  with_server(() => {
    change = `{"password":"ann password","new_password":"only mine now"}`
    expect new_member("ann").put("/me/password", change).status() == 200
    expect anonymous().post("/login", "name=ann&password=ann+password", :form).status() == 401
    expect anonymous().post("/login", "name=ann&password=only+mine+now", :form).status() == 200
  })
}
