// Reads a filter and the summary's bands from a request's address. An `http.Query` record would
// ignore a misspelled parameter, and the forecaster would then take all pits for the matches.
import error
import time
import unicode
import url
import ./coordinates { Degrees, Latitude, Longitude }
import ./filter { Area, Filter }
import ./refusals { bad_field }
import ./snow { GrainType }
import ./summary { Bands, Boundary }
import ./terrain

const default_bands: Bands = [2_000, 2_500]

// A filter's parameters, and how the page shows them.
pub table Field   | label: Str                   | hint: Str {
  since           | "Dug since"                  | "YYYY-MM-DD"
  before          | "Dug before"                 | "YYYY-MM-DD"
  min_elevation_m | "Lowest elevation (m)"       | ""
  max_elevation_m | "Highest elevation (m)"      | ""
  aspect          | "Aspect"                     | "such as N,NE,flat"
  grain_type      | "Failure layer's grain type" | "such as FC,DH,SH"
  area            | "Area"                       | "south,west,north,east"
}

table need(field: Field) -> Literal {
  :since or :before                    => "must be like 2027-01-06 or 2027-01-06T10:30:00+01:00"
  :min_elevation_m or :max_elevation_m => terrain.elevation_need
  :aspect                              => "must be one or more of N, NE, E, SE, S, SW, W, NW and flat, with commas between"
  :grain_type                          => "must be one or more of PP, MM, DF, RG, FC, DH, SH, MF and IF, with commas between"
  :area                                => "must be south,west,north,east in degrees, to at most 6 places"
}

pub fn map_address(wanted: Filter, bands: Bands) -> Text {
  var params = ""
  for field in Field.all {
    if field.value_in(wanted) is some(value) { url.add_param(edit params, field.name, value) }
  }

  if bands != default_bands {
    url.add_param(edit params, "bands", bands.map(it => "{it}").join(","))
  }

  "/?{params}"
}

// Returns this part of the filter as it's written in an address, or none if it wasn't given.
pub fn Field.value_in(self, wanted: Filter) -> Text? {
  match self {
    :since => moment_text(try wanted.since)
    :before => moment_text(try wanted.before)
    :min_elevation_m => "{try wanted.min_elevation}"
    :max_elevation_m => "{try wanted.max_elevation}"
    :aspect => list_text(wanted.aspects.map(aspect => Text(aspect.code)))
    :grain_type => list_text(wanted.grain_types.map(grain_type => Text(grain_type.code)))
    :area => {
      area = try wanted.area
      edges: List<Degrees> = [area.south, area.west, area.north, area.east]
      list_text(edges.map(edge => edge.text().without_trailing_zeros()))
    }
  }
}

fn moment_text(moment: Moment) -> Text {
  date = time.date(moment)
  if date.start_of_day() == moment { "{date}" } else { time.format(moment) }
}

fn list_text(items: [Text]) -> Text? {
  if items.is_empty() { none } else { items.join(",") }
}

// The parameters as they were sent.
pub type Query { params: List<url.Param> }

// `target` is a path, and perhaps a query string.
pub fn Query.new(target: Str) -> Query {
  Query { params: url.parse_query(target.cut('?').1 else "") }
}

// Returns "" if the parameter wasn't sent.
pub fn Query.typed(self, name: Str) -> Str {
  (@params.first_where(param => param.name == name) else return "").value
}

// `other_names` are the route's parameters that aren't part of the filter.
pub fn Query.filter(self, other_names: [Str]) -> Filter {
  for at, param in @params {
    if Field.from_name(param.name) is none and not other_names.has(param.name) {
      fail bad_field(param.name, "isn't one of this address's parameters")
    }

    if @params[..at].any(earlier => earlier.name == param.name) {
      fail bad_field(param.name, "may be sent only once")
    }
  }

  wanted = Filter {
    since: @read(:since, parse_moment),
    before: @read(:before, parse_moment),
    min_elevation: @read(:min_elevation_m, terrain.parse_elevation),
    max_elevation: @read(:max_elevation_m, terrain.parse_elevation),
    aspects: @read(:aspect, text => parse_list(text, terrain.parse_aspect)) else [],
    grain_types: @read(:grain_type, text => parse_list(text, parse_grain_class)) else [],
    area: @read(:area, parse_area),
  }

  refuse_backwards_ranges(wanted)
  wanted
}

// For a route that can show the summary.
pub fn Query.filter_and_bands(self) -> (Filter, Bands) { (@filter(["bands"]), @bands()) }

fn Query.bands(self) -> Bands {
  text = unicode.trim(@typed("bands"))
  if text.is_empty() { return default_bands }
  parse_bands(text)
    else fail bad_field("bands", "must be 1 to 5 rising elevations from 1 to 9000, like 2000,2500")
}

fn refuse_backwards_ranges(wanted: Filter) {
  if wanted.since is some(since) and wanted.before is some(before) and before < since {
    fail bad_field("before", "can't be earlier than since")
  }

  if wanted.min_elevation is some(low) and wanted.max_elevation is some(high) and high < low {
    fail bad_field("max_elevation_m", "can't be less than min_elevation_m")
  }

  if wanted.area is some(area) and (area.north < area.south or area.east < area.west) {
    fail bad_field("area", "its north can't be less than its south, or its east than its west")
  }
}

// Returns none if the parameter is left out or empty.
fn Query.read<T: Owned>(self, field: Field, parse: fn(Str) -> T?) -> T? {
  text = unicode.trim(@typed(field.name))
  if text.is_empty() { return none }
  parse(text) else fail bad_field(field.name, "{need(field)}")
}

fn parse_list<T: Owned>(text: Str, parse_item: fn(Str) -> T?) -> List<T>? {
  var items = List<T>()
  for item in text.split(',') { items.push(try parse_item(unicode.trim(item))) }
  items
}

fn parse_moment(text: Str) -> Moment? {
  time.Date.parse(text)?.start_of_day() else time.parse(text)
}

// A subclass is refused, since only a layer's class is stored, and FCxr would match any FC.
fn parse_grain_class(text: Str) -> GrainType? {
  GrainType.all.first_where(grain_type => text.equals_no_case_ascii(grain_type.code))
}

fn parse_area(text: Str) -> Area? {
  [south, west, north, east] = (try parse_list(text, item => Degrees.read(item))) else return none
  Area {
    south: try Latitude.of(south),
    west: try Longitude.of(west),
    north: try Latitude.of(north),
    east: try Longitude.of(east),
  }
}

fn parse_bands(text: Str) -> Bands? {
  Bands.of(try parse_list(text, item => Boundary.of(try terrain.parse_elevation(item))))
}
