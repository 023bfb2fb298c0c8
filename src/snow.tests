test "each hardness reads back from its code" (hardness: Hardness) {
  expect parse_hardness(hardness.code()) == hardness
  expect parse_hardness(hardness.code().lower_ascii()) == hardness
}

test "the hardness scale rises by a third of a step at each grade" {
  scale = "F- F F+ 4F- 4F 4F+ 1F- 1F 1F+ P- P P+ K- K K+ I- I I+"
  for i, code in scale.words().list() { expect parse_hardness(code)?.thirds() == i + 2 }
}

test "an unknown hardness is refused" {
  expect parse_hardness(each("", "+", "2F", "F++", "F-4F", "4")) is none
}

test "each grain type reads back from its code" {
  grain_type = each(GrainType.all)
  expect parse_grain_type(grain_type.code) == grain_type
}

expect parse_grain_type("FCxr") == :faceted
expect parse_grain_type("mfcr") == :melt_forms

test "an unknown grain type is refused" {
  expect parse_grain_type(each("", "F", "XX", "FCcr", "FCx", "RG/FC", "FC so")) is none
}
