// Sends the largest upload that the limits allow to the built server, fills the map with pits of
// the most layers and tests, fills in the largest, and checks that they're on the disk after a
// kill.
import exec
import multipart
import web
import ./support/built_server { log_in, start }

const max_layers = 1_000
const max_tests = 100
const max_photos = 20
const pits_on_map = 200
const max_body_bytes = 65_536

// Twenty of these come to just under the limit on a whole form.
const photo_bytes = 2_470_000

// Hard snow and surface hoar in turn, so that hundreds of layers tie. The notes fill the file
// with inch marks.
fn profile_file(inch_marks: Size) -> Text {
  var file = "top_cm,bottom_cm,hardness,grain_type,grain_size_mm,notes\n"
  for at in 0..max_layers {
    snow = if at % 2 == 0 { "P,RG,0.5" } else { "F,SH,4" }
    file.add("{at * 10},{at * 10 + 10},{snow},6{"\"".repeat(inch_marks)}\n")
  }

  file
}

fn upload(api: web.Client, site: Str, profile: Str, photos: [List<u8>]) -> web.Response {
  var parts: List<multipart.Part> = [
    :field("site", site),
    :field("latitude", "46.83"),
    :field("longitude", "9.81"),
    :field("observed_at", "2020-01-06T10:30:00Z"),
    :field("depth_cm", "10000"),
    :file("profile", "pit.csv", "text/csv", profile),
  ]

  for _ in 0..max_tests { parts.push(:field("test", "ECTP14@9980")) }
  for photo in photos { parts.push(:file("photo", "wall.jpg", "image/jpeg", photo)) }
  form = multipart.encode(parts)
  call = web.Request { method: "POST", body: :bytes(form.content_type, form.body) }
  :response(reply) = api.send("/pits", call) else panic("an upload got no reply")
  reply
}

fn send_pit(api: web.Client, site: Str, profile: Str, photos: [List<u8>]) -> Text {
  pit = upload(api, site, profile, photos).json()
  if pit.at("failure_layer").at("number").int() != 998 { panic("the wrong layer was chosen") }
  pit.at("id").text()
}

fn main() {
  var server = start()
  api = log_in()

  photos =
    List.filled_by(max_photos, at => concat([[0xff, 0xd8, 0xff], List.filled(photo_bytes, u8(at))]))
  (long_profile, short_profile) = (profile_file(478), profile_file(0))
  id = send_pit(api, "Largest", long_profile, photos)
  for number in 0..pits_on_map { _ = send_pit(api, "Site {number}", short_profile, []) }

  // The spaces bring this to the limit on a body.
  values = `{"elevation_m":9000,"aspect":"flat"}`.pad_end(max_body_bytes)
  _ = api.request("/pits/{id}", web.Request { method: "PATCH", body: :json(values) })

  _ = exec.stop(server, :kill, 0s)
  server = start()
  if send_pit(api, "Largest", long_profile, photos) != id { panic("a repeat was stored") }
  refusal = upload(api, "Largest", long_profile, photos.reversed())
  if refusal.status != 409 or refusal.json().at("id").text() != id {
    panic("a pit with other photos wasn't refused")
  }

  if api.get("/pits/{id}/profile").text() != long_profile { panic("the profile file is lost") }
  for at, photo in photos {
    if api.get("/pits/{id}/photos/{at + 1}").body != photo { panic("a photo is lost") }
  }

  if api.get("/pits/{id}").json().at("layers").items().count() != max_layers {
    panic("layers are lost")
  }

  if api.get("/pits?limit=200").text().count(`"number":998`) != pits_on_map {
    panic("pits are lost")
  }

  map = api.get("/")
  if map.text().count("<tr id=") != pits_on_map
      or not map.text().contains("Only the last 200 pits") {
    panic("the map doesn't have the last 200 pits")
  }

  // Only the largest pit has an elevation and an aspect, and each has to have its layer chosen.
  summary = api.get("/summary?since=2020-01-06&grain_type=SH").json()
  if summary.at("unplaced").at("persistent").int() != pits_on_map
      or summary.at("cells").item(26).at("persistent").int() != 1 {
    panic("the summary doesn't count every pit")
  }

  if exec.stop(server, :term, 10s) is not :exited(0) { panic("the server didn't stop cleanly") }
}
