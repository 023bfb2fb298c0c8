import ./profile { PitDepth }
import ./samples { fractures_in, layers_in }

fn find_in(rows: Str, tests: Str) -> Finding? {
  layers = layers_in(rows)
  depth = layers.map(layer => layer.bottom).max() else panic("a file has layers")
  find(Profile(PitDepth(depth), layers), fractures_in(tests))
}

// The position of the layer that's chosen.
fn chosen(rows: Str, tests: Str = "") -> Int? { find_in(rows, tests)?.at }

// The chosen layer's number, which counts from 1, and its points for hardness, grains and tests.
fn verdict(rows: Str, tests: Str = "") -> Text {
  found = find_in(rows, tests) else return "no layer"
  "layer {found.at + 1}: {found.score.hardness} + {found.score.grains} + {found.score.tests}"
}

// New snow, a slab, buried surface hoar, old snow, and depth hoar on the ground.
const midwinter = "0,15,F,PP,1 15,35,1F,RG,0.3 35,36,F,SH,4 36,100,P,RG,0.5 100,120,4F,DH,3"

test "buried surface hoar is chosen over the slab that a fracture also touches" {
  expect chosen(midwinter, each("", "CT12@35", "ECTP14@36", "CTN ECTX")) == 2
}

test "a fracture outweighs a slightly worse structure" { expect chosen(midwinter, "CT25@100") == 4 }

test "of two layers that score the same, the shallower is chosen" {
  expect chosen("0,10,P,RG,1 10,11,F,SH,3 11,20,P,RG,1 20,21,F,SH,3 21,30,P,RG,1") == 1
  expect chosen("21,30,P,RG,1 20,21,F,SH,3 11,20,P,RG,1 10,11,F,SH,3 0,10,P,RG,1") == 1
  expect chosen("0,10,F,RG,1 10,20,F,RG,1 20,30,F,RG,1", "CT5@25 CT8@15") == 1
}

test "even snow has no failure layer, unless a test breaks it" {
  expect chosen("0,10,F,SH,5") is none
  expect chosen("0,10,1F,RG,1 10,20,1F+,RG,1.2", "CTN") is none
  expect chosen("0,10,1F,RG,1 10,20,1F+,RG,1.2", "CT30@20") == 1
}

test "a fracture counts for buried hoar that it misses by 2 cm or less" {
  buried_hoar = "0,35,1F,RG,0.3 35,36,F,SH,4 36,120,P,RG,0.5"
  expect verdict(buried_hoar, each("ECTP8@34.9", "ECTP8@33", "ECTP8@38")) == "layer 2: 3 + 4 + 9"
  expect verdict(buried_hoar, "ECTP8@32.9") == "layer 1: 0 + 1 + 9"
  expect verdict(buried_hoar, "ECTP8@38.1") == "layer 3: 0 + 1 + 9"
}

test "a near miss counts for nothing in even snow" {
  even_snow = "0,20,P,RG,0.5 20,40,P,RG,0.5 40,60,P,RG,0.5"
  expect verdict(even_snow, "CT5@21") == "layer 2: 0 + 0 + 7"
  expect verdict(even_snow, "CT5@41") == "layer 3: 0 + 0 + 7"
  expect verdict(even_snow) == "no layer"
}

test "of two thin layers close together, the one that broke may lose" {
  facets_over_hoar = "0,34,1F,RG,0.3 34,35,4F,FC,1 35,36,F,SH,4 36,120,P,RG,0.5"
  expect verdict(facets_over_hoar, "CT5@34.5") == "layer 3: 3 + 4 + 7"
}

test "hoar on the surface doesn't beat buried facets, unless a fracture counts for it" {
  hoar_over_facets = "0,1,F,SH,6 1,40,P,RG,0.3 40,45,1F,FC,0.5 45,120,P,RG,0.5"
  expect verdict(hoar_over_facets, "CT25@40") == "layer 3: 1 + 3 + 3"
  expect verdict(hoar_over_facets) == "layer 3: 1 + 3 + 0"
  expect verdict(hoar_over_facets, each("CT5@1", "CT5@3")) == "layer 1: 3 + 4 + 7"
}

test "hoar on the surface is chosen if nothing else stands out" {
  hoar_over_even_snow = "0,1,F,SH,6 1,120,P,RG,0.3"
  expect verdict(hoar_over_even_snow) == "layer 1: 1 + 1 + 0"
  expect verdict(hoar_over_even_snow, "CT25@60") == "layer 2: 0 + 1 + 3"
}

// ## A plain model, written from README.md's table. Its depths are in millimeters.

// Each is a third of a step harder than the last.
const scale = "F- F F+ 4F- 4F 4F+ 1F- 1F 1F+ P- P P+ K- K K+ I- I I+"
const deepest_pit = 100_000

type Thickness = Int where 1 <= it <= deepest_pit
type Rank = Int where 0 <= it <= 17
type Crystal = rg | pp | fc | sh | mm | df | dh | mf | ifil

// With sizes in half millimeters, some neighbors differ by exactly the size that gets a point.
type Amount = Int where 1 <= it <= 120
type Grains = hundredths(Amount) | halves(Amount) | empty

data Row { thickness: Thickness, rank: Rank, crystal: Crystal, size: Grains }

fn Row.hundredths(self) -> Int? {
  match @size {
    :hundredths(size) => size
    :halves(size) => size * 50
    :empty => none
  }
}

// The top of each row, and then the pit's floor. Rows are thinned if the pit would be too deep.
fn edges_of(rows: [Row]) -> List<Int> {
  var edges: List<Int> = [0]
  for at, row in rows {
    edges.push(edges[at] + min(row.thickness, deepest_pit / rows.size))
  }

  edges
}

type TapCount = Int where 0 <= it <= 30
type Load = Int where 1 <= it <= 6
type Trial = ct(TapCount) | ectp(TapCount) | ectn(TapCount) | rb(Load) | ctn | ectx | rb7

// A near miss ends at 20 mm, so the last two places are on either side of that limit.
type Miss = Int where 19 <= it <= 21
type Place = just_under_top | middle | just_over_bottom | bottom | above(Miss) | below(Miss)
data Break { trial: Trial, row: u16, place: Place }

fn Break.depth(self, edges: [Int]) -> Int {
  at = Int(@row) % (edges.size - 1)
  (top, bottom) = (edges[at], edges[at + 1])
  match @place {
    :just_under_top => top + 1
    :middle => (top + bottom + 1) / 2
    :just_over_bottom => max(bottom - 1, 1)
    :bottom => bottom
    :above(miss) => max(top - miss, 1)
    :below(miss) => min(bottom + miss, edges[edges.size - 1])
  }
}

fn Break.code(self, edges: [Int]) -> Text {
  depth = centimeters(@depth(edges))
  match @trial {
    :ct(taps) => "CT{taps}@{depth}"
    :ectp(taps) => "ECTP{taps}@{depth}"
    :ectn(taps) => "ECTN{taps}@{depth}"
    :rb(load) => "RB{load}@{depth}"
    :ctn => "CTN"
    :ectx => "ECTX"
    :rb7 => "RB7"
  }
}

fn centimeters(millimeters: Int) -> Text { "{millimeters / 10}.{millimeters % 10}" }

fn model_trial_points(trial: Trial) -> Int {
  match trial {
    :ct(0..=10) | :ectn(0..=10) | :rb(1..=3) => 7
    :ct(11..=20) | :ectn(11..=20) | :rb(4..=5) => 5
    :ct(_) | :ectn(_) | :rb(_) => 3
    :ectp(0..=10) => 9
    :ectp(11..=20) => 7
    :ectp(_) => 5
    :ctn | :ectx | :rb7 => 0
  }
}

// The points for hardness, for grains and for tests.
fn model_points(rows: [Row], edges: [Int], at: Int, breaks: [Break]) -> (Int, Int, Int) {
  row = rows[at]
  var hardness = 0, grains = 0, tests = 0
  for other in [at - 1, at + 1].filter_map(i => rows.get(i)) {
    hardness = max(hardness, [3, 6, 9].count(thirds => other.rank >= row.rank + thirds))
    var here = 0
    if row.crystal != other.crystal {
      here = if row.crystal is :fc | :dh | :sh { 3 } else { 1 }
    }

    if row.hundredths() is some(mine) and other.hundredths() is some(theirs) {
      if mine >= theirs + 50 { here += 1 }
    }

    grains = max(grains, here)
  }

  for one in breaks {
    miss = max(edges[at] - one.depth(edges), one.depth(edges) - edges[at + 1])
    if miss <= 0 or (miss <= 20 and hardness + grains > 0) {
      tests = max(tests, model_trial_points(one.trial))
    }
  }

  if at == 0 and tests == 0 { return (min(hardness, 1), min(grains, 1), 0) }
  (hardness, grains, tests)
}

test "the choice agrees with a plain model" (
  first: Row,
  rest: List<Row>,
  breaks: List<Break>,
  is_ground_up: Bool,
) {
  rows = [first] + rest
  (edges, hardness) = (edges_of(rows), scale.words().list())
  var lines = List<Text>()
  for at, row in rows {
    span = "{centimeters(edges[at])},{centimeters(edges[at + 1])}"
    size = row.hundredths().map(size => "{size}e-2") else ""
    lines.push("{span},{hardness[row.rank]},{row.crystal},{size}")
  }

  if is_ground_up { lines.reverse() }
  (file, codes) = (lines.join(" "), breaks.map(one => one.code(edges)).join(" "))
  (layers, fractures) = (layers_in(file).sorted_by(layer => layer.top), fractures_in(codes))
  var totals = List<Int>()
  for at in 0..rows.size {
    points = model_points(rows, edges, at, breaks)
    score = scoring.score(layers, at, fractures)
    expect (Int(score.hardness), Int(score.grains), Int(score.tests)) == points
    totals.push(points.0 + points.1 + points.2)
  }

  expected = totals.find_where(mine => mine > 0 and totals.all(other => other <= mine))
  expect chosen(file, codes) == expected
}
