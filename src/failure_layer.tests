import ./profile { PitDepth }
import ./samples { fractures_in, layers_in }

// The position of the layer that's chosen.
fn chosen(rows: Str, tests: Str = "") -> Int? {
  layers = layers_in(rows)
  depth = layers.map(layer => layer.bottom).max() else panic("a file has layers")
  find(Profile(PitDepth(depth), layers), fractures_in(tests))?.at
}

// New snow, a slab, buried surface hoar, old snow, and depth hoar on the ground.
const midwinter = "0,15,F,PP,1 15,35,1F,RG,0.3 35,36,F,SH,4 36,100,P,RG,0.5 100,120,4F,DH,3"

test "buried surface hoar is chosen over the slab that a fracture also touches" {
  expect chosen(midwinter, each("", "CT12@35", "ECTP14@36", "CTN ECTX")) == 2
}

test "a fracture outweighs a slightly worse structure" { expect chosen(midwinter, "CT25@100") == 4 }

test "of two layers that score the same, the shallower is chosen" {
  expect chosen("0,10,P,RG,1 10,11,F,SH,3 11,20,P,RG,1 20,21,F,SH,3 21,30,P,RG,1") == 1
  expect chosen("21,30,P,RG,1 20,21,F,SH,3 11,20,P,RG,1 10,11,F,SH,3 0,10,P,RG,1") == 1
  expect chosen("0,10,F,RG,1 10,20,F,RG,1 20,30,F,RG,1", "CT5@25 CT8@15") == 1
}

test "even snow has no failure layer, unless a test breaks it" {
  expect chosen("0,10,F,SH,5") is none
  expect chosen("0,10,1F,RG,1 10,20,1F+,RG,1.2", "CTN") is none
  expect chosen("0,10,1F,RG,1 10,20,1F+,RG,1.2", "CT30@20") == 1
}

// ## A plain model, written from README.md's table. Each layer is 10 cm thick.

type Step = Int where 0 <= it <= 5
type Tenths = Int where 1 <= it <= 12
type Crystal = rg | pp | fc | sh
data Row { step: Step, crystal: Crystal, tenths: Tenths }

type TapCount = Int where 0 <= it <= 30
data Break { taps: TapCount, spread: Bool, place: u8 }

fn Break.depth(self, rows: [Row]) -> Int { (Int(@place) % (2 * rows.size) + 1) * 5 }

fn model_points(rows: [Row], at: Int, breaks: [Break]) -> Int {
  row = rows[at]
  var hardness = 0, grains = 0, tests = 0
  for other in [at - 1, at + 1].filter_map(i => rows.get(i)) {
    hardness = max(hardness, min(other.step - row.step, 3))
    var here = if row.tenths >= other.tenths + 5 { 1 } else { 0 }
    if row.crystal != other.crystal {
      here += if row.crystal is :fc | :sh { 3 } else { 1 }
    }

    grains = max(grains, here)
  }

  for one in breaks.filter(one => at * 10 <= one.depth(rows) <= at * 10 + 10) {
    ease = if one.taps <= 10 { 7 } else if one.taps <= 20 { 5 } else { 3 }
    tests = max(tests, if one.spread { ease + 2 } else { ease })
  }

  hardness + grains + tests
}

test "the choice agrees with a plain model" (first: Row, rest: List<Row>, breaks: List<Break>) {
  rows = [first] + rest
  hardness = ["F", "4F", "1F", "P", "K", "I"]
  lines = List.filled_by(rows.size, at => {
    "{at * 10},{at * 10 + 10},{hardness[rows[at].step]},{rows[at].crystal},{rows[at].tenths}e-1"
  })

  codes = breaks.map(one => "{if one.spread { "ECTP" } else { "CT" }}{one.taps}@{one.depth(rows)}")
  points = List.filled_by(rows.size, at => model_points(rows, at, breaks))
  expected = points.find_where(mine => mine > 0 and points.all(other => other <= mine))
  expect chosen(lines.join(" "), codes.join(" ")) == expected
}
