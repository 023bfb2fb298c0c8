// A pit's layers, once they're known to fit together.
import server/store
import ./snow { Depth, Layer }

pub type PitDepth = Depth where it > 0

pub type Profile { pub readonly depth: PitDepth, pub readonly layers: List<Layer> }
  claim fit_together(@depth, @layers)

pub Profile is store.Row

// `below_pit` means that the layers go deeper than the pit's recorded depth.
pub type FaultKind = gap | overlap | below_pit
pub data Fault { kind: FaultKind, from: Depth, to: Depth }

pub data BadProfile { faults: List<Fault> }

// The layers may be in any order.
pub fn Profile.new(depth: PitDepth, layers: [Layer]) -> Profile {
  claim if succeeds {
    result.depth == depth and is_permutation(result.layers, layers)
  }

  claim if fails BadProfile(bad) {
    bad.faults.size > 0 and every fault in bad.faults { is_real(fault, depth, layers) }
  }

  sorted = layers.sorted_by(layer => layer.top)
  faults = find_faults(depth, sorted)
  if not faults.is_empty() { fail BadProfile { faults } }
  Profile { depth, layers: sorted }
}

fn find_faults(depth: PitDepth, layers: [Layer]) -> List<Fault> {
  proved require every i in 0..layers.size {
    every j in i..layers.size { layers[i].top <= layers[j].top }
  }

  claim every fault in result { is_real(fault, depth, layers) }
  claim if result.is_empty() { fit_together(depth, layers) }

  var faults = List<Fault>(), reached: Depth = 0
  spec var deepest = 0  // The layer that ends at `reached`.
  for at, layer in layers {
    invariant every i in 0..at { layers[i].bottom <= reached }
    invariant if at == 0 {
      reached == 0
    } else {
      0 <= deepest < at and layers[deepest].bottom == reached
    }

    invariant if faults.is_empty() and at > 0 { fit_together(reached, layers[..at]) }

    if layer.top > reached {
      faults.push(Fault { kind: :gap, from: reached, to: layer.top })
    } else if layer.top < reached {
      faults.push(Fault { kind: :overlap, from: layer.top, to: min(layer.bottom, reached) })
    }

    spec deepest = if layer.bottom > reached { at } else { deepest }
    reached = max(reached, layer.bottom)
  }

  if reached < depth {
    faults.push(Fault { kind: :gap, from: reached, to: depth })
  } else if reached > depth {
    faults.push(Fault { kind: :below_pit, from: depth, to: reached })
  }

  faults
}

// Whether the layers go from the surface down to `depth`, each starting where the last one ends.
spec fn fit_together(depth: Depth, layers: [Layer]) -> Bool {
  layers.size > 0
    and layers[0].top == 0
    and layers[layers.size - 1].bottom == depth
    and (every i in 1..layers.size { layers[i].top == layers[i - 1].bottom })
}

// Whether the layers really have this fault, at all of the depths that it names.
spec fn is_real(fault: Fault, depth: Depth, layers: [Layer]) -> Bool {
  fault.from < fault.to and match fault.kind {
    :gap => every layer in layers { layer.bottom <= fault.from or fault.to <= layer.top }
    :overlap => layers.count(layer => layer.top <= fault.from and fault.to <= layer.bottom) >= 2
    :below_pit => fault.from == depth and any layer in layers { layer.bottom == fault.to }
  }
}

Fault is Shown {
  fn text(self) -> Text {
    match @kind {
      :gap => "no layer covers {@from} to {@to} cm"
      :overlap => "layers overlap from {@from} to {@to} cm"
      :below_pit => "the layers reach {@to} cm, but the pit is {@from} cm deep"
    }
  }
}

// Said without the rule about neighbors: no depth of a profile is left out, or is in two layers.
pub proof fn each_depth_has_one_layer(profile: Profile, depth: Depth) {
  claim profile.layers.count(layer => layer.top <= depth < layer.bottom)
    == if depth < profile.depth { 1 } else { 0 }

  count_down_to(profile.layers, profile.depth, depth)
}

proof fn count_down_to(layers: [Layer], floor: Depth, depth: Depth) {
  require fit_together(floor, layers)
  claim layers.count(layer => layer.top <= depth < layer.bottom)
    == if depth < floor { 1 } else { 0 }

  last = layers.size - 1
  if last > 0 { count_down_to(layers[..last], layers[last].top, depth) }
}

pub proof fn layers_descend(profile: Profile, upper: Int, lower: Int) {
  require 0 <= upper <= lower < profile.layers.size
  claim profile.layers[upper].top <= profile.layers[lower].top
  claim profile.layers[upper].bottom <= profile.layers[lower].bottom
  decreases lower

  if upper < lower { layers_descend(profile, upper, lower - 1) }
}
