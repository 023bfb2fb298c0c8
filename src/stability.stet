// The results of stability tests, as observers write them: CT12@35, ECTP14@35, RB3@40 or ECTX.
import ./snow { Depth }

// With 0 taps, the column broke while it was being cut. That's written as V, for "very easy".
pub type Taps = Int where 0 <= it <= 30

// A rutschblock that scores 7 didn't slide.
pub type LoadingStep = Int where 1 <= it <= 6

// What broke the snow. In an extended column test, the crack may or may not cross the whole column.
pub type Trigger =
  | compression(Taps)
  | propagating_column(Taps)
  | arrested_column(Taps)
  | rutschblock(LoadingStep)

pub type FractureDepth = Depth where it > 0
pub data Fracture { trigger: Trigger, depth: FractureDepth }

pub table Unbroken | code: Str {
  compression      | "CTN"
  extended_column  | "ECTX"
  rutschblock      | "RB7"
}

pub type TestResult = broke(Fracture) | held(Unbroken)

pub fn fractures_of(results: [TestResult]) -> List<Fracture> {
  // No fracture is left out, and none is made up.
  claim every test in results {
    if test is :broke(fracture) { result.has(fracture) }
  }

  claim every fracture in result { results.has(:broke(fracture)) }

  results.filter_map(test => if test is :broke(fracture) { some(fracture) } else { none })
}

pub fn parse(text: Str) -> TestResult? {
  upper = text.upper_ascii()
  (score, depth) = upper.cut('@')
  code = score.trim()
  if depth is some(depth_text) {
    trigger = try parse_trigger(code)
    :broke(Fracture {
      trigger,
      depth: try FractureDepth.of(try snow.parse_depth(depth_text.trim())),
    })
  } else {
    :held(try Unbroken.all.first_where(kind => kind.code == code))
  }
}

fn parse_trigger(code: Str) -> Trigger? {
  if code.strip_prefix("CT") is some(taps) { return :compression(try parse_taps(taps)) }
  if code.strip_prefix("ECTP") is some(taps) { return :propagating_column(try parse_taps(taps)) }
  if code.strip_prefix("ECTN") is some(taps) { return :arrested_column(try parse_taps(taps)) }
  :rutschblock(try LoadingStep.of(try parse_count(try code.strip_prefix("RB"))))
}

fn parse_taps(text: Str) -> Taps? {
  if text == "V" { 0 } else { Taps.of(try parse_count(text)) }
}

fn parse_count(text: Str) -> Int? { Int.of(try text.to_u64()) }

pub fn TestResult.code(self) -> Text {
  match self {
    :broke(fracture) => "{fracture.trigger.code()}@{fracture.depth.text().without_trailing_zeros()}"
    :held(kind) => kind.code
  }
}

fn Trigger.code(self) -> Text {
  match self {
    :compression(taps) => "CT{taps_code(taps)}"
    :propagating_column(taps) => "ECTP{taps_code(taps)}"
    :arrested_column(taps) => "ECTN{taps_code(taps)}"
    :rutschblock(step) => "RB{step}"
  }
}

fn taps_code(taps: Taps) -> Text {
  if taps == 0 { "V" } else { "{taps}" }
}
