// Reads the form that an observer uploads.
import error
import multipart { Fields }
import time
import unicode
import ./state { Degrees, Latitude, Longitude, SiteName, Visit }

// A wrong time zone can put an honest observer's time this far ahead of the server's.
const clock_slack = 24h

pub fn read_visit(fields: Fields, now: Moment) -> Visit {
  site = read_field(fields, "site", "must have 1 to 120 characters", text => SiteName.of(text))
  latitude = read_field(fields, "latitude", "must be -90 to 90, to at most 6 places", text => {
    Latitude.of(try Degrees.read(text))
  })

  longitude = read_field(fields, "longitude", "must be -180 to 180, to at most 6 places", text => {
    Longitude.of(try Degrees.read(text))
  })

  observed_at = read_field(
    fields,
    "observed_at",
    "must be like 2027-01-06T10:30:00+01:00",
    text => { time.parse(text) },
  )

  if observed_at > now + clock_slack { fail bad_field("observed_at", "is in the future") }
  Visit { site, latitude, longitude, observed_at }
}

// Reads a required field. `need` tells the observer what it takes, if `parse` returns none.
fn read_field<T: Owned>(fields: Fields, name: Str, need: Literal, parse: fn(Str) -> T?) -> T {
  text = fields.get(name) else fail bad_field(name, "is needed")
  parse(unicode.trim(text)) else fail bad_field(name, "{need}")
}

fn bad_field(name: Str, take reason: error.Sentence) -> error.Error {
  error.with_field(error.bad_request(reason, code: "bad_field"), name)
}
