import ./snow { Centimeters, Hardness }

fn cm(whole: Int) -> Depth {
  Depth.of(Centimeters.units(whole * 10)) else panic("too deep")
}

fn layers_at(spans: [(Int, Int)]) -> List<Layer> {
  hardness = Hardness { hand_test: :fist }
  spans.map(((top, bottom)) => {
    Layer { top: cm(top), bottom: cm(bottom), hardness, grain_type: :rounded, grain_size: none }
  })
}

fn faults_of(depth: PitDepth, spans: [(Int, Int)]) -> List<Fault> {
  _ = Profile(depth, layers_at(spans)) catch e { return e.faults }
  []
}

fn faults_text(depth: PitDepth, spans: [(Int, Int)]) -> Text {
  faults_of(depth, spans).map(fault => "{fault}").join("; ")
}

test "layers that are listed from the ground up are put in order" {
  expect Profile(50, layers_at([(20, 50), (0, 20)])).layers == layers_at([(0, 20), (20, 50)])
}

expect faults_text(50, [(0, 20), (25, 50)]) == "no layer covers 20.0 to 25.0 cm"
expect faults_text(50, [(5, 50)]) == "no layer covers 0.0 to 5.0 cm"
expect faults_text(50, [(0, 45)]) == "no layer covers 45.0 to 50.0 cm"
expect faults_text(50, []) == "no layer covers 0.0 to 50.0 cm"
expect faults_text(50, [(0, 30), (25, 50)]) == "layers overlap from 25.0 to 30.0 cm"
expect faults_text(50, [(0, 50), (0, 50)]) == "layers overlap from 0.0 to 50.0 cm"
expect faults_text(50, [(0, 60)]) == "the layers reach 60.0 cm, but the pit is 50.0 cm deep"

test "layers inside another are overlaps, with no gap between them" {
  expect faults_text(50, [(0, 50), (10, 20), (30, 40)])
    == "layers overlap from 10.0 to 20.0 cm; layers overlap from 30.0 to 40.0 cm"
}

test "below the pit's floor, a gap is named only if there's a layer under it" {
  expect faults_text(50, [(0, 50), (60, 70)])
    == "no layer covers 50.0 to 60.0 cm; the layers reach 70.0 cm, but the pit is 50.0 cm deep"
}

type Mark = Int where 0 <= it <= 8
data Span { top: Mark, bottom: Mark } where top < bottom

test "the faults name just the centimeters that don't have exactly one layer" (spans: List<Span>) {
  depth = each(1..=8)
  faults = faults_of(cm(depth), spans.map(span => (span.top, span.bottom)))
  for at in 0..8 {
    covering = spans.count(span => span.top <= at < span.bottom)
    named = faults.filter(fault => fault.from <= cm(at) < fault.to).map(fault => fault.kind)
    expect named.has(:overlap) == (covering > 1)
    if at < depth {
      expect named.has(:gap) == (covering == 0) and not named.has(:below_pit)
    } else {
      expect named.has(:below_pit) == spans.any(span => span.bottom > at)
    }
  }
}
