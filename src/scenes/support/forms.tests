// The forms that the scenes upload.
import multipart
import server/scenarios { Reply, TestClient }
import /src/samples { profile_text }
import ./people { new_member }

// The form for a valid pit, which a test can change. A field that's none is left out.
pub data PitForm {
  site: Text? = "North Bowl",
  latitude: Text? = "46.83",
  longitude: Text? = "9.81",
  observed_at: Text? = "2027-03-01T09:30:00+01:00",
  elevation_m: Text? = none,
  aspect: Text? = none,
  depth_cm: Text? = "120",
  tests: List<Text> = ["ECTP14@35", "CTN"],
  profile: Text? = profile_text("0,15,F,PP,1 15,35,1F,RG,0.3 35,36,F,SH,4 36,120,P,RG,"),
  photos: List<List<u8>> = [],
}

pub fn PitForm.parts(self) -> List<multipart.Part> {
  var parts = List<multipart.Part>()
  if @site is some(text) { parts.push(:field("site", text)) }
  if @latitude is some(text) { parts.push(:field("latitude", text)) }
  if @longitude is some(text) { parts.push(:field("longitude", text)) }
  if @observed_at is some(text) { parts.push(:field("observed_at", text)) }
  if @elevation_m is some(text) { parts.push(:field("elevation_m", text)) }
  if @aspect is some(text) { parts.push(:field("aspect", text)) }
  if @depth_cm is some(text) { parts.push(:field("depth_cm", text)) }
  for text in @tests { parts.push(:field("test", text)) }
  if @profile is some(text) { parts.push(:file("profile", "pit.csv", "text/csv", text)) }
  for bytes in @photos { parts.push(:file("photo", "wall.jpg", "image/jpeg", bytes)) }
  parts
}

pub fn send_parts(client: TestClient, parts: [multipart.Part]) -> Reply {
  form = multipart.encode(parts) catch _ { panic("a part has a name that no form can have") }
  client.with_header("content-type", form.content_type).call_with_bytes("POST", "/pits", form.body)
}

pub fn send(client: TestClient, form: PitForm = PitForm {}) -> Reply {
  send_parts(client, form.parts())
}

pub fn jpeg(name: Str) -> List<u8> { concat([[0xff, 0xd8, 0xff], name]) }
pub fn png(name: Str) -> List<u8> { concat([[0x89], "PNG\r\n\u{1a}\n", name]) }
pub fn webp(name: Str) -> List<u8> { concat(["RIFF1234WEBP", name]) }

// ## Samples

pub fn numbered_form(number: Int) -> PitForm {
  PitForm { site: "Site {number}", photos: [jpeg("wall {number}")] }
}

pub const hoar = profile_text("0,35,1F,RG,0.3 35,36,F,SH,4 36,120,P,RG,0.5")
pub const storm = profile_text("0,8,F,PP,2 8,50,P,RG,0.3 50,55,1F,FC,0.7 55,120,P,RG,0.5")
pub const plain = profile_text("0,120,P,RG,0.5")

// A test broke its buried surface hoar. Its elevation and aspect were left empty.
pub const hoar_pit = PitForm {
  site: "A",
  latitude: "46.8",
  longitude: "9.8",
  observed_at: "2027-01-05T10:00:00Z",
  elevation_m: "",
  aspect: "",
  tests: ["ECTP14@35"],
  profile: hoar,
}

// A body that fills in both.
pub const high_northeast = `{"elevation_m":2500,"aspect":"ne"}`

// Values for `observed_at`. Each comes with its rank. Two are one moment, and one is a microsecond
// after them.
pub const dig_times: List<(Text, Int)> = [
  ("0001-01-01T00:00:00Z", 0),
  ("1969-12-31T23:59:59Z", 1),
  ("2026-02-01T10:00:00Z", 2),
  ("2027-01-06T10:00:00+01:00", 3),
  ("2027-01-06T09:00:00Z", 3),
  ("2027-01-06T09:00:00.000001Z", 4),
  ("2027-01-05T23:30:00-10:00", 5),
  ("2027-03-02T08:00:00Z", 6),  // ahead of the server's clock
]

// ## Five pits that the filters and the summary tell apart

pub const pit_a = PitForm {
  ..hoar_pit,
  elevation_m: "2500",
  aspect: "N",
  tests: ["ECTP14@35", "ECTP16@35"],
}

pub const pit_b = PitForm {
  ..hoar_pit,
  site: "B",
  observed_at: "2027-01-06T00:30:00+01:00",
  elevation_m: "2499",
  aspect: "ne",
  tests: ["CT3@5", "ECTP22@50"],
  profile: storm,
}

pub const pit_c = PitForm {
  site: "C",
  latitude: "47",
  longitude: "10",
  observed_at: "2027-01-06T00:00:00Z",
  elevation_m: "2000",
  aspect: "NE",
  tests: ["ECTX"],
  profile: plain,
}

pub const pit_d = PitForm {
  ..hoar_pit,
  site: "D",
  observed_at: "2027-01-04T10:00:00Z",
  aspect: "N",
  tests: ["CT12@35"],
}

pub const pit_e = PitForm {
  ..hoar_pit,
  site: "E",
  observed_at: "2026-12-01T10:00:00Z",
  elevation_m: "1999",
  aspect: "FLAT",
  tests: [],
}

// Returns the member who sent them.
pub fn send_five_pits() -> TestClient {
  ann = new_member("ann")
  for form in [pit_a, pit_b, pit_c, pit_d, pit_e] { expect send(ann, form).status() == 201 }
  ann
}
