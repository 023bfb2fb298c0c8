// Chooses the layer of a profile that's most likely to fail.
import ./profile { Profile }
import ./scoring { has_fracture, has_grain_change, has_hardness_jump, Score }
import ./snow { Layer }
import ./stability { Fracture }

// `at` is the layer's position in its profile.
pub data Finding { at: Size, layer: Layer, score: Score }

// Returns none if no layer shows any sign of weakness.
pub fn find(pit: Profile, fractures: [Fracture]) -> Finding? {
  // Every pit on the map goes through this, so one that panicked would take the whole map down.
  claim never panics

  claim if result is some(found) {
    found.at < pit.layers.size
      and found.layer == pit.layers[found.at]
      and found.score == scoring.score(pit.layers, found.at, fractures)
  }

  claim if result is some(found) { 0 <= found.layer.top and found.layer.bottom <= pit.depth }

  // No layer scores more, and any that scores the same is no shallower.
  claim if result is some(found) {
    every at in 0..pit.layers.size {
      total = scoring.score(pit.layers, at, fractures).total()
      total < found.score.total()
        or (total == found.score.total() and found.layer.top <= pit.layers[at].top)
    }
  }

  claim if result is some(found) {
    shows_a_sign(pit.layers, found.at, fractures)
  } else {
    every at in 0..pit.layers.size { not shows_a_sign(pit.layers, at, fractures) }
  }

  // The harms, whatever the points are: a pit is given no failure layer, though a test broke it or
  // two neighboring layers differ in hardness by a whole step.
  claim if fractures.any(fracture => fracture.depth <= pit.depth) { result is not none }
  claim if result is none {
    every at in 1..pit.layers.size {
      -3 < pit.layers[at].hardness.thirds() - pit.layers[at - 1].hardness.thirds() < 3
    }
  }

  // Or a test broke the snow further down, and the top layer is chosen.
  claim if result is some(found) and found.at == 0 {
    has_fracture(pit.layers, 0, fractures)
      or every fracture in fractures { fracture.depth > pit.depth }
  }

  prove every upper in 0..pit.layers.size {
    every lower in upper..pit.layers.size {
      pit.layers[upper].top <= pit.layers[lower].top
        and pit.layers[upper].bottom <= pit.layers[lower].bottom
    }
  } by {
    // An earlier layer is a shallower one, and none goes deeper than the last.
    profile.layers_descend(pit, upper, lower)
  }

  prove every fracture in fractures {
    if fracture.depth <= pit.depth {
      any at in 0..pit.layers.size {
        pit.layers[at].top <= fracture.depth <= pit.layers[at].bottom
      }
    }
  } by {
    // The layers leave no gap, so a fracture in the pit touches one of them.
    profile.each_depth_has_one_layer(pit, fracture.depth)
  }

  var best: Finding? = none
  for at, layer in pit.layers {
    invariant if best is some(found) {
      found.at < at
        and found.layer == pit.layers[found.at]
        and found.score.total() > 0
        and found.score == scoring.score(pit.layers, found.at, fractures)
    }

    invariant every earlier in 0..at {
      total = scoring.score(pit.layers, earlier, fractures).total()
      if best is some(found) {
        total < found.score.total() or (total == found.score.total() and found.at <= earlier)
      } else {
        total == 0
      }
    }

    score = scoring.score(pit.layers, at, fractures)

    // The layers go downward, so one that only ties doesn't replace a shallower one.
    to_beat = best?.score.total() else 0
    if score.total() > to_beat { best = Finding { at, layer, score } }
  }

  best
}

spec fn shows_a_sign(layers: [Layer], at: Int, fractures: [Fracture]) -> Bool {
  0 <= at < layers.size
    and (has_hardness_jump(layers, at)
      or has_grain_change(layers, at)
      or has_fracture(layers, at, fractures))
}
