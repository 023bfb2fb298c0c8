import sim

fn filter_in(text: Str) -> Filter { Query("/pits?{text}").filter(["limit"]) }

// The parameter that's named when this query is refused.
fn refused_name(text: Str) -> Text {
  _ = filter_in(text) catch e {
    expect e.status == 400
    return Text(error.field_of(e))
  }

  panic("it was accepted")
}

expect Query("/pits").filter([]) == Filter {}
expect filter_in("limit=3&since=&before=+&min_elevation_m&aspect=&grain_type=&area=&") == Filter {}

test "each parameter is read into its own part" {
  text =
    "since=2027-01-05&before=2027-01-06T00:30:00%2B01:00&min_elevation_m=0&max_elevation_m=9000"
      + "&aspect=ne,+FLAT&grain_type=sh%2CFC&area=-90,-180,46.9,9.000001"
  expect filter_in(text) == Filter {
    since: time.parse("2027-01-05T00:00:00Z"),
    before: time.parse("2027-01-05T23:30:00Z"),
    min_elevation: 0,
    max_elevation: 9_000,
    aspects: [:northeast, :flat],
    grain_types: [:surface_hoar, :faceted],
    area: Area { south: -90, west: -180, north: 46.9, east: 9.000001 },
  }
}

test "a range whose ends are equal isn't backwards" {
  expect filter_in(
    each(
      "since=2027-01-05&before=2027-01-05T00:00:00Z",
      "min_elevation_m=7&max_elevation_m=7",
      "area=1,2,1,2",
    )
  ) != Filter {}
}

test "a bad value is refused by its name" {
  text = each(
    "since=2027-02-30",
    "since=2027-01-05T10:00:00",
    "since=0000-01-01T00:00:00%2B01:00",
    "before=9999-12-31T23:59:59-01:00",
    "before=yesterday",
    "min_elevation_m=-1",
    "max_elevation_m=9001",
    "max_elevation_m=1.5",
    "aspect=N,NNE",
    "aspect=N,",
    "aspect=%FF",
    "grain_type=FCxr",
    "area=1,2,3",
    "area=1,2,3,4,5",
    "area=0,0,91,1",
    "area=0,-181,1,1",
  )

  expect refused_name(text) == text.cut('=').0
}

expect refused_name("since=2027-01-06&before=2027-01-05") == "before"
expect refused_name("min_elevation_m=8&max_elevation_m=7") == "max_elevation_m"
expect refused_name(each("area=47,9,46,10", "area=46,10,47,9")) == "area"
expect refused_name(each("aspect=N&aspect=S", "aspect=N&aspect=N", "aspect=&aspect=N")) == "aspect"
expect refused_name(each("aspet=N", "aspect=N&aspet=")) == "aspet"

expect Query(each("/summary", "/summary?bands=")).bands() == [2_000, 2_500]
expect Query("/summary?bands=1,+2,3,4,9000").bands() == [1, 2, 3, 4, 9_000]

expect parse_bands(each("0", "9001", "2500,2500", "2500,2000", "1,2,3,4,5,6", "2000,", "1.5"))
  is none

// A generated Moment may be outside the years that an address can have.
const moments: List<Text> = [
  "0000-01-01", "1969-12-31T23:59:59.999999Z", "2027-01-06T01:00:00+01:00",
  "2027-01-06T00:00:00.000001Z", "9999-12-31T23:59:59.999999Z",
]

test "a link's address is read as the filter and the bands that it was made from" (
  drawn: Filter,
  bands: Bands,
) {
  since = parse_moment(sim.one_of(moments))
  before = drawn.before.map(_ => parse_moment(sim.one_of(moments)) else panic("a bad moment"))
  wanted = Filter { ..drawn, since, before }
  refuse_backwards_ranges(wanted) catch _ { return }

  expect Query(map_address(wanted, bands)).filter_and_bands() == (wanted, bands)
}
