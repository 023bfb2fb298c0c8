// What an observer records about one layer of snow. The codes are those of the International
// Classification for Seasonal Snow on the Ground.

pub type Centimeters = Decimal(1)

// Measured down from the surface.
pub type Depth = Centimeters where 0 <= it <= 10_000

pub fn parse_depth(text: Str) -> Depth? { Depth.of(try Centimeters.read(text)) }

pub type Millimeters = Decimal(2)
pub type GrainSize = Millimeters where 0 < it <= 1_000

pub fn parse_grain_size(text: Str) -> GrainSize? { GrainSize.of(try Millimeters.read(text)) }

// The hand test: the largest thing that can be pushed into the layer.
pub table HandTest | code: Str | step: Int {
  fist             | "F"       | 1
  four_fingers     | "4F"      | 2
  one_finger       | "1F"      | 3
  pencil           | "P"       | 4
  knife            | "K"       | 5
  ice              | "I"       | 6
}

// A + or a - after a hand test's code moves it by a third of a step.
pub table Grade | code: Str | thirds: Int {
  softer        | "-"       | -1
  exact         | ""        | 0
  harder        | "+"       | 1
}

pub data Hardness { hand_test: HandTest, grade: Grade = :exact }

pub const thirds_per_step = 3

pub fn Hardness.thirds(self) -> Int { @hand_test.step * thirds_per_step + @grade.thirds }

pub fn Hardness.code(self) -> Text { "{@hand_test.code}{@grade.code}" }

pub fn parse_hardness(text: Str) -> Hardness? {
  for hand_test in HandTest.all {
    for grade in Grade.all {
      hardness = Hardness { hand_test, grade }
      if text.equals_no_case_ascii(hardness.code()) { return hardness }
    }
  }

  none
}

// The main classes of grain. A persistent one can stay weak for weeks after it's buried.
pub table GrainType | code: Str | is_persistent: Bool | subclasses: Str {
  new_snow          | "PP"      | false               | "co nd pl sd ir gp hl ip rm"
  machine_made      | "MM"      | false               | "rp ci"
  decomposing       | "DF"      | false               | "dc bk"
  rounded           | "RG"      | false               | "sr lr wp xf"
  faceted           | "FC"      | true                | "so sf xr"
  depth_hoar        | "DH"      | true                | "cp pr ch la xr"
  surface_hoar      | "SH"      | true                | "su cv xr"
  melt_forms        | "MF"      | false               | "cl pc sl cr"
  ice               | "IF"      | false               | "il ic bi rc sc"
}

// A subclass, such as FCxr, is read as its main class.
pub fn parse_grain_type(text: Str) -> GrainType? {
  lower = text.lower_ascii()
  for grain_type in GrainType.all {
    subclass = lower.strip_prefix(grain_type.code.lower_ascii()) else continue
    if subclass.is_empty() or grain_type.subclasses.words().has(subclass) { return grain_type }
  }

  none
}

// A crust or an ice lens often has no grain size.
pub data Layer {
  top: Depth,
  bottom: Depth,
  hardness: Hardness,
  grain_type: GrainType,
  grain_size: GrainSize?,
} where top < bottom
