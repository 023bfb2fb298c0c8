expect parse("CT12@35") == :broke(Fracture { trigger: :compression(12), depth: 35 })
expect parse("ectp14 @ 35.5") == :broke(Fracture { trigger: :propagating_column(14), depth: 35.5 })
expect parse("ECTN30@100") == :broke(Fracture { trigger: :arrested_column(30), depth: 100 })
expect parse("ECTPV@8") == :broke(Fracture { trigger: :propagating_column(0), depth: 8 })
expect parse("RB3@40") == :broke(Fracture { trigger: :rutschblock(3), depth: 40 })
expect parse("CTN") == :held(:compression)
expect parse("ECTX") == :held(:extended_column)
expect parse("RB7") == :held(:rutschblock)

test "a result reads back from its code" (test: TestResult) { expect parse(test.code()) == test }

test "a fracture needs a depth below the surface, and a test that held has none" {
  expect parse(each("CT12", "CT12@", "CT12@0", "CT12@-3", "CT12@3@4", "CTN@35", "RB7@35")) is none
}

test "a score that its test can't have is refused" {
  expect parse(each("", "CT@35", "CT31@35", "CT-1@35", "ECT12@35", "RB0@35", "XT3@35")) is none
  expect parse("CT18446744073709551615@35") is none
}

test "no text causes a panic" (text: Text) { _ = parse(each("", "CT", "RB3@") + text) }
