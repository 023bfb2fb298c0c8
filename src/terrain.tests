expect parse_elevation("0") == 0 and parse_elevation("9000") == 9_000
expect parse_elevation(each("", "9001", "-1", "2499.5", "2e3", "99999999999999999999")) is none

test "an aspect is read in either case" {
  code = each("N", "NE", "E", "SE", "S", "SW", "W", "NW", "flat")
  expect parse_aspect(each(code.lower_ascii(), code.upper_ascii()))?.code == code
}

expect parse_aspect(each("", "NNE", "north", "N,S")) is none
