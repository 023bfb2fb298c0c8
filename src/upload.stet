// Reads the form that an observer uploads.
import multipart { Fields, Form }
import time
import unicode
import ./coordinates { Degrees, Latitude, Longitude }
import ./photo
import ./profile { PitDepth, Profile }
import ./profile_file
import ./refusals { bad_field }
import ./snow
import ./stability { TestResult }
import ./state { Report, SiteName, Visit }
import ./terrain { aspect_need, elevation_need }

// A wrong time zone can put an honest observer's time this far ahead of the server's.
const clock_slack = 24h

const max_profile_bytes = 500_000
const max_tests = 100
const max_photos = 20

const text_fields = [
  "site", "latitude", "longitude", "observed_at", "elevation_m", "aspect", "depth_cm", "test",
]

const file_fields = ["profile", "photo"]

// It borrows its files from the form.
pub data Upload { report: Report, profile_file: [u8], photos: List<SentPhoto> }
pub data SentPhoto { content: [u8], format: photo.Format }

pub fn read(form: Form, now: Moment) -> Upload {
  claim if succeeds { are_the_tests_in(form.fields, result.report.tests) }

  // The layers are those of the file that's kept with them.
  claim if succeeds {
    form.file("profile") returns some(file)
      and result.profile_file == file.content
      and profile_file.read_layers(file.content) returns layers
      and is_permutation(result.report.profile.layers, layers)
  }

  refuse_unknown_parts(form)
  visit = read_visit(form.fields, now)
  depth = read_field(form.fields, "depth_cm", "must be 0.1 to 10000, to at most 1 place", text => {
    PitDepth.of(try snow.parse_depth(text))
  })

  tests = read_tests(form.fields, depth)
  file = form.file("profile") else fail bad_field("profile", "is needed")
  if file.content.size > max_profile_bytes {
    fail bad_field("profile", "may have at most {max_profile_bytes} bytes")
  }

  layers = profile_file.read_layers(file.content)
  report = Report(visit, Profile(depth, layers), tests)
  Upload { report, profile_file: file.content, photos: read_photos(form) }
}

// If a misspelled `test` were ignored, its fracture would be silently left out of the score.
fn refuse_unknown_parts(form: Form) {
  for (name, _) in form.fields.all {
    if not text_fields.has(name) { fail bad_field(name, "isn't one of this form's text fields") }
  }

  for file in form.files {
    name = file.header.field_name
    if not file_fields.has(name) { fail bad_field(name, "isn't one of this form's file fields") }
  }
}

fn read_tests(fields: Fields, pit_depth: PitDepth) -> List<TestResult> {
  claim if succeeds { state.break_within(pit_depth, result) }
  claim if succeeds { are_the_tests_in(fields, result) }

  var tests = List<TestResult>()
  for i, text in fields.get_all("test") {
    if text.is_blank() { continue }  // A browser sends the inputs that were left empty.
    if tests.size == max_tests {
      fail bad_field("test", "may be sent at most {max_tests} times")
    }

    test = stability.parse(text)
      else fail bad_field("test", "number {i + 1} must be like CT12@35, ECTP14@35, RB3@40 or ECTX")

    if test is :broke(fracture) and fracture.depth > pit_depth {
      fail bad_field("test", "a fracture at {fracture.depth} cm is below the pit's {pit_depth} cm")
    }

    tests.push(test)
  }

  tests
}

// No test that was sent is left out, and none is made up.
spec fn are_the_tests_in(fields: Fields, tests: [TestResult]) -> Bool {
  sent = fields.get_all("test")
  (every text in sent {
    text.is_blank() or (stability.parse(text) is some(test) and tests.has(test))
  })
    and every test in tests {
      any text in sent { stability.parse(text) == test }
    }
}

fn read_photos(form: Form) -> List<SentPhoto> {
  var photos = List<SentPhoto>()
  for file in form.files {
    if file.header.field_name != "photo" { continue }
    if photos.size == max_photos {
      fail bad_field("photo", "may be sent at most {max_photos} times")
    }

    format = photo.format_of(file.content)
      else fail bad_field("photo", "number {photos.size + 1} must be a JPEG, a PNG or a WebP")

    photos.push(SentPhoto { content: file.content, format })
  }

  photos
}

fn read_visit(fields: Fields, now: Moment) -> Visit {
  site = read_field(fields, "site", "must have 1 to 120 characters", text => SiteName.of(text))
  latitude = read_field(fields, "latitude", "must be -90 to 90, to at most 6 places", text => {
    Latitude.of(try Degrees.read(text))
  })

  longitude = read_field(fields, "longitude", "must be -180 to 180, to at most 6 places", text => {
    Longitude.of(try Degrees.read(text))
  })

  observed_at = read_field(
    fields,
    "observed_at",
    "must be like 2027-01-06T10:30:00+01:00",
    text => { time.parse(text) },
  )

  if observed_at > now + clock_slack { fail bad_field("observed_at", "is in the future") }

  elevation =
    read_optional(fields, "elevation_m", elevation_need, text => terrain.parse_elevation(text))
  aspect = read_optional(fields, "aspect", aspect_need, text => terrain.parse_aspect(text))

  Visit { site, latitude, longitude, observed_at, elevation, aspect }
}

// Reads a required field. `need` tells the observer what it takes, if `parse` returns none.
fn read_field<T: Owned>(fields: Fields, name: Str, need: Literal, parse: fn(Str) -> T?) -> T {
  text = fields.get(name) else fail bad_field(name, "is needed")
  parse(unicode.trim(text)) else fail bad_field(name, "{need}")
}

// Returns none if the field is left out or empty.
fn read_optional<T: Owned>(fields: Fields, name: Str, need: Literal, parse: fn(Str) -> T?) -> T? {
  if unicode.trim(try fields.get(name)).is_empty() { return none }
  read_field(fields, name, need, parse)
}
