// A pit's layers, once they're known to fit together.
import server/store
import ./snow { Depth, Layer }

pub type PitDepth = Depth where it > 0

pub type Profile { pub readonly depth: PitDepth, pub readonly layers: List<Layer> }
  claim fit_together(@depth, @layers)

pub Profile is store.Row

// `below_pit` means that the layers go deeper than the pit's recorded depth.
pub type FaultKind = gap | overlap | below_pit
pub data Fault { kind: FaultKind, from: Depth, to: Depth }

pub data BadProfile { faults: List<Fault> }

// The layers may be in any order.
pub fn Profile.new(depth: PitDepth, layers: [Layer]) -> Profile {
  claim if succeeds {
    result.depth == depth and is_permutation(result.layers, layers)
  }

  claim if fails BadProfile(bad) {
    bad.faults.size > 0 and every fault in bad.faults { is_real(fault, depth, layers) }
  }

  claim if fails BadProfile(bad) {
    every level: Depth { all_are_named_at(level, bad.faults, depth, layers) }
  }

  // The harm: a good pit is turned away. This says nothing of faults, or of what makes one real.
  claim succeeds == cover_exactly(depth, layers)
  claim never panics

  sorted = layers.sorted_by(layer => layer.top)
  faults = find_faults(depth, sorted)
  if not faults.is_empty() {
    proof fault_spoils_cover(faults[0], depth, layers)
    fail BadProfile { faults }
  }

  Profile { depth, layers: sorted }
}

fn find_faults(depth: PitDepth, layers: [Layer]) -> List<Fault> {
  proved require every i in 0..layers.size {
    every j in i..layers.size { layers[i].top <= layers[j].top }
  }

  claim every fault in result { is_real(fault, depth, layers) }
  claim every level: Depth { all_are_named_at(level, result, depth, layers) }
  claim if result.is_empty() { fit_together(depth, layers) }

  var faults = List<Fault>(), reached: Depth = 0
  spec var deepest = 0  // The layer that ends at `reached`.
  for at, layer in layers {
    invariant every i in 0..at { layers[i].bottom <= reached }
    invariant if at == 0 {
      reached == 0
    } else {
      0 <= deepest < at and layers[deepest].bottom == reached
    }

    invariant if faults.is_empty() and at > 0 { fit_together(reached, layers[..at]) }
    invariant every level: Depth {
      if count_at(level, layers[..at]) >= 2 { are_named(faults, :overlap, level) }
    }

    invariant every level: Depth {
      if level < reached and count_at(level, layers[..at]) == 0 { are_named(faults, :gap, level) }
    }

    if layer.top > reached {
      faults.push(Fault { kind: :gap, from: reached, to: layer.top })
    } else if layer.top < reached {
      faults.push(Fault { kind: :overlap, from: layer.top, to: min(layer.bottom, reached) })
    }

    spec deepest = if layer.bottom > reached { at } else { deepest }
    reached = max(reached, layer.bottom)
  }

  if reached < depth {
    faults.push(Fault { kind: :gap, from: reached, to: depth })
  } else if reached > depth {
    faults.push(Fault { kind: :below_pit, from: depth, to: reached })
  }

  faults
}

// Whether the layers go from the surface down to `depth`, each starting where the last one ends.
spec fn fit_together(depth: Depth, layers: [Layer]) -> Bool {
  layers.size > 0
    and layers[0].top == 0
    and layers[layers.size - 1].bottom == depth
    and (every i in 1..layers.size { layers[i].top == layers[i - 1].bottom })
}

// How many layers there are at this level. An interface belongs to the layer below it.
spec fn count_at(level: Depth, layers: [Layer]) -> Int {
  layers.count(layer => layer.top <= level < layer.bottom)
}

// Whether each level of the pit has one layer, and there's none below its floor.
spec fn cover_exactly(depth: Depth, layers: [Layer]) -> Bool {
  every level: Depth {
    count_at(level, layers) == if level < depth { 1 } else { 0 }
  }
}

// Whether the layers really have this fault, at all of the depths that it names. Below the pit's
// floor, a stretch with no layer is only a gap if there's a layer under it.
spec fn is_real(fault: Fault, depth: Depth, layers: [Layer]) -> Bool {
  fault.from < fault.to and match fault.kind {
    :gap => (every layer in layers { layer.bottom <= fault.from or fault.to <= layer.top })
      and (fault.to <= depth or any layer in layers { layer.top == fault.to })
    :overlap => layers.count(layer => layer.top <= fault.from and fault.to <= layer.bottom) >= 2
    :below_pit => fault.from == depth and any layer in layers { layer.bottom == fault.to }
  }
}

// Whether the faults name everything that's wrong at this level.
spec fn all_are_named_at(level: Depth, faults: [Fault], depth: Depth, layers: [Layer]) -> Bool {
  count = count_at(level, layers)
  has_snow_below = any layer in layers { level < layer.bottom }
  (if count >= 2 { are_named(faults, :overlap, level) })
    and (if count == 0 and (level < depth or has_snow_below) { are_named(faults, :gap, level) })
    and (if level >= depth and has_snow_below { are_named(faults, :below_pit, level) })
}

spec fn are_named(faults: [Fault], kind: FaultKind, level: Depth) -> Bool {
  any fault in faults { fault.kind == kind and fault.from <= level < fault.to }
}

Fault is Shown {
  fn text(self) -> Text {
    match @kind {
      :gap => "no layer covers {@from} to {@to} cm"
      :overlap => "layers overlap from {@from} to {@to} cm"
      :below_pit => "the layers reach {@to} cm, but the pit is {@from} cm deep"
    }
  }
}

// Said without the rule about neighbors: no depth of a profile is left out, or is in two layers.
pub proof fn each_depth_has_one_layer(profile: Profile, depth: Depth) {
  claim profile.layers.count(layer => layer.top <= depth < layer.bottom)
    == if depth < profile.depth { 1 } else { 0 }

  count_down_to(profile.layers, profile.depth, depth)
}

// A real fault leaves some level with the wrong number of layers.
proof fn fault_spoils_cover(fault: Fault, depth: Depth, layers: [Layer]) {
  require is_real(fault, depth, layers)
  claim not cover_exactly(depth, layers)
}

proof fn count_down_to(layers: [Layer], floor: Depth, depth: Depth) {
  require fit_together(floor, layers)
  claim layers.count(layer => layer.top <= depth < layer.bottom)
    == if depth < floor { 1 } else { 0 }

  last = layers.size - 1
  if last > 0 { count_down_to(layers[..last], layers[last].top, depth) }
}

pub proof fn layers_descend(profile: Profile, upper: Int, lower: Int) {
  require 0 <= upper <= lower < profile.layers.size
  claim profile.layers[upper].top <= profile.layers[lower].top
  claim profile.layers[upper].bottom <= profile.layers[lower].bottom
  decreases lower

  if upper < lower { layers_descend(profile, upper, lower - 1) }
}
