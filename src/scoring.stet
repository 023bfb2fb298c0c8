// Scores a layer by the signs that it may fail. README.md has the same points as a table.
import ./snow { Depth, Layer, Millimeters, thirds_per_step }
import ./stability { Fracture, Taps, Trigger }

pub type Points = Int where 0 <= it <= 9
pub data Score { hardness: Points, grains: Points, tests: Points }

pub fn Score.total(self) -> Int { @hardness + @grains + @tests }

// Nobody measures a fracture finely, so one counts for a weak layer that it misses by this much.
const near_miss: Depth = 2.0

pub fn score(layers: [Layer], at: Int, fractures: [Fracture]) -> Score {
  require 0 <= at < layers.size
  claim (result.hardness > 0) == has_hardness_jump(layers, at)
  claim (result.grains > 0) == has_grain_change(layers, at)
  claim (result.tests > 0) == has_fracture(layers, at, fractures)

  // The worst fracture that counts gives its points in full, whether it touches the layer or not.
  claim every fracture in fractures {
    if counts_for(fracture, layers, at) { result.tests >= trigger_points(fracture.trigger) }
  }

  claim result.tests == 0 or any fracture in fractures {
    counts_for(fracture, layers, at) and result.tests == trigger_points(fracture.trigger)
  }

  // The harm: a layer that nothing sets apart is given points for a fracture in another.
  claim if result.tests > 0
      and not has_hardness_jump(layers, at)
      and not has_grain_change(layers, at) {
    any fracture in fractures { layers[at].top <= fracture.depth <= layers[at].bottom }
  }

  // The surface and the pit's floor aren't interfaces. There a layer stands in for its missing
  // neighbor, and so shows no change.
  layer = layers[at]
  above = if at > 0 { layers[at - 1] } else { layer }
  below = if at + 1 < layers.size { layers[at + 1] } else { layer }
  hardness = max(hardness_points(layer, above), hardness_points(layer, below))
  grains = max(grain_points(layer, above), grain_points(layer, below))
  reach: Depth = if hardness > 0 or grains > 0 { near_miss } else { 0 }
  tests = test_points(layer, reach, fractures)

  // The top layer has no slab on it. Its two points at most are fewer than any fracture gives.
  if at == 0 and tests == 0 {
    return Score { hardness: min(hardness, 1), grains: min(grains, 1), tests }
  }

  Score { hardness, grains, tests }
}

// A point for each whole step that the layer is softer by, up to three.
fn hardness_points(layer: Layer, neighbor: Layer) -> Points {
  ((neighbor.hardness.thirds() - layer.hardness.thirds()) / thirds_per_step).clamp(0, 3)
}

const size_jump: Millimeters = 0.5

fn grain_points(layer: Layer, neighbor: Layer) -> Points {
  for_type = if layer.grain_type == neighbor.grain_type {
    0
  } else if layer.grain_type.is_persistent {
    3
  } else {
    1
  }

  is_coarser = layer.grain_size is some(size)
    and neighbor.grain_size is some(other)
    and size - other >= size_jump
  if is_coarser { for_type + 1 } else { for_type }
}

// Only the weakest result counts, so that repeating a test doesn't outweigh a worse one. A fracture
// counts for every layer within `reach` of it, and their other signs decide between them.
fn test_points(layer: Layer, reach: Depth, fractures: [Fracture]) -> Points {
  var most: Points = 0
  for fracture in fractures {
    if layer.top - reach <= fracture.depth <= layer.bottom + reach {
      most = max(most, trigger_points(fracture.trigger))
    }
  }

  most
}

fn trigger_points(trigger: Trigger) -> Points {
  match trigger {
    :compression(taps) | :arrested_column(taps) => tap_points(taps)
    :propagating_column(taps) => tap_points(taps) + 2
    :rutschblock(1..=3) => 7
    :rutschblock(4..=5) => 5
    :rutschblock(_) => 3
  }
}

// The first ten taps are from the wrist, the next ten from the elbow and the rest from the
// shoulder.
table tap_points(taps: Taps) -> Points {
  0..=10  => 7
  11..=20 => 5
  else    => 3
}

// ## The three signs, for claims. They say nothing of points.

// A neighbor is at least one step harder.
pub spec fn has_hardness_jump(layers: [Layer], at: Int) -> Bool {
  any other in 0..layers.size {
    are_neighbors(at, other) and layers[other].hardness.thirds() >= layers[at].hardness.thirds() + 3
  }
}

// A neighbor's grains are of another type, or at least half a millimeter finer.
pub spec fn has_grain_change(layers: [Layer], at: Int) -> Bool {
  any other in 0..layers.size {
    are_neighbors(at, other)
      and (layers[other].grain_type != layers[at].grain_type
        or (layers[at].grain_size is some(size)
          and layers[other].grain_size is some(finer)
          and finer + 0.5 <= size))
  }
}

pub spec fn has_fracture(layers: [Layer], at: Int, fractures: [Fracture]) -> Bool {
  any fracture in fractures { counts_for(fracture, layers, at) }
}

// It touches the layer, or misses by 2 cm or less one that has another sign of its own.
spec fn counts_for(fracture: Fracture, layers: [Layer], at: Int) -> Bool {
  0 <= at < layers.size
    and (layers[at].top <= fracture.depth <= layers[at].bottom
      or (layers[at].top - 2.0 <= fracture.depth <= layers[at].bottom + 2.0
        and (has_hardness_jump(layers, at) or has_grain_change(layers, at))))
}

spec fn are_neighbors(a: Int, b: Int) -> Bool { a == b + 1 or b == a + 1 }
