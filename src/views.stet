// What clients are sent. These are types of their own, so that a stored row can change without
// changing the API.
import format { Flat }
import json { Json }
import server/members { Members }
import ./coordinates { Latitude, Longitude }
import ./failure_layer { Finding }
import ./profile { BadProfile, FaultKind }
import ./profile_file { BadFile }
import ./snow { Depth, GrainSize, Layer }
import ./stability
import ./state { has_broken, Pit }
import ./summary { Counts, Summary }
import ./terrain { Elevation }

// ## Pits

pub data LayerView {
  top_cm: Depth,
  bottom_cm: Depth,
  hardness: Text,
  grain_type: Text,
  grain_size_mm: GrainSize?,
}

pub LayerView is Json { writes_null = true }

pub data ScoreView { hardness: Int, grains: Int, tests: Int, total: Int }

// `number` counts the layers from the surface, starting at 1.
pub data FindingView { number: Int, layer: Flat<LayerView>, score: ScoreView }

// `profile_file` and `photos` are the paths to fetch them from. `broke` says whether any test broke
// the snow, and is only for the page.
pub data PitView {
  id: Text,
  site: Text,
  latitude: Latitude,
  longitude: Longitude,
  elevation_m: Elevation?,
  aspect: Text?,
  observed_at: Moment,
  received_at: Moment,
  observer: Text,
  depth_cm: Depth,
  failure_layer: FindingView?,
  tests: List<Text>,
  profile_file: Text,
  photos: List<Text>,
  broke: Bool = false,
}

pub PitView is Json {
  writes_null = true
  skip broke
}

// `next` is the cursor for the following page.
pub data Listing { pits: List<PitView>, next: Text? }
pub Listing is Json { writes_null = true }

pub data Details { pit: Flat<PitView>, layers: List<LayerView> }

pub Details is Json

pub fn pit_view(id: Str, pit: Pit, people: Members) -> PitView {
  claim result.id == id and shows_pit(result, pit)

  // The harm: a test broke the snow, and the reply says that the pit has no failure layer.
  claim if pit.report.tests.any(test => test is :broke(_)) { result.failure_layer is not none }

  // Or it shows the top layer, with no fracture that counts for it.
  claim if pit.report.tests.any(test => test is :broke(_)) and result.failure_layer is some(shown) {
    shown.layer.value.top_cm > 0 or shown.score.tests > 0
  }

  // The layer is shown with points for tests just when a stored test broke it. If it's shown with
  // other points too, the fracture may be up to 2 cm away.
  claim if result.failure_layer is some(shown) {
    layer = shown.layer.value
    miss: Depth = if shown.score.hardness > 0 or shown.score.grains > 0 { 2.0 } else { 0 }
    (shown.score.tests > 0) == any test in pit.report.tests {
      test is :broke(fracture) and layer.top_cm - miss <= fracture.depth <= layer.bottom_cm + miss
    }
  }

  (report, visit) = (pit.report, pit.report.visit)
  observer = people.get(pit.observer_id) else panic("a member is never removed")
  PitView {
    id,
    site: visit.site,
    latitude: visit.latitude,
    longitude: visit.longitude,
    elevation_m: visit.elevation,
    aspect: visit.aspect.map(aspect => Text(aspect.code)),
    observed_at: visit.observed_at,
    received_at: pit.received_at,
    observer: observer.name,
    depth_cm: report.profile.depth,
    failure_layer: report.failure_layer().map(found => finding_view(found)),
    tests: report.tests.map(test => test.code()),
    profile_file: "/pits/{id}/profile",
    photos: List.filled_by(pit.photos.size, at => "/pits/{id}/photos/{at + 1}"),
    broke: report.broke(),
  }
}

pub fn details(id: Str, pit: Pit, people: Members) -> Details {
  claim result.pit.value.id == id and shows_pit(result.pit.value, pit)
  claim result.layers.size == pit.report.profile.layers.size
    and every at, layer in pit.report.profile.layers { shows_layer(result.layers[at], layer) }

  // SPEC.md's first rule, as a client can check it from the reply alone.
  claim if result.pit.value.failure_layer is some(shown) {
    result.layers.get(shown.number - 1) == shown.layer.value
      and shown.layer.value.bottom_cm <= result.pit.value.depth_cm
  }

  Details {
    pit: Flat(pit_view(id, pit, people)),
    layers: pit.report.profile.layers.map(layer => layer_view(layer)),
  }
}

fn finding_view(found: Finding) -> FindingView {
  score = found.score
  FindingView {
    number: found.at + 1,
    layer: Flat(layer_view(found.layer)),
    score: ScoreView {
      hardness: score.hardness,
      grains: score.grains,
      tests: score.tests,
      total: score.total(),
    },
  }
}

fn layer_view(layer: Layer) -> LayerView {
  LayerView {
    top_cm: layer.top,
    bottom_cm: layer.bottom,
    hardness: layer.hardness.code(),
    grain_type: layer.grain_type.code,
    grain_size_mm: layer.grain_size,
  }
}

// ## The summary

pub data CellView { from_m: Elevation?, to_m: Elevation?, aspect: Text, counts: Flat<Counts> }
pub CellView is Json { writes_null = true }

pub data SummaryView is Json { cells: List<CellView>, unplaced: Counts }

pub fn summary_view(summary: Summary) -> SummaryView {
  claim shows_summary(result, summary)

  cells = summary.cells.map(cell => CellView {
    from_m: cell.band.from,
    to_m: cell.band.to,
    aspect: cell.aspect.code,
    counts: Flat(cell.counts),
  })

  SummaryView { cells, unplaced: summary.unplaced }
}

// ## Uploads that are turned away

pub data FaultView { kind: FaultKind, from_cm: Depth, to_cm: Depth }

// It has the same `error` and `message` as the server's other errors.
pub data Rejection is Json {
  error: Text,
  message: Text,
  faults: List<FaultView>? = none,
  id: Text? = none,
}

pub fn bad_layers(bad: BadProfile) -> Rejection {
  // Each fault is passed on, with its own kind and depths.
  claim result.faults is some(shown)
    and shown.size == bad.faults.size
    and every at, fault in bad.faults {
      shown[at].kind == fault.kind
        and shown[at].from_cm == fault.from
        and shown[at].to_cm == fault.to
    }

  Rejection {
    error: "bad_layers",
    message: bad.faults.map(fault => "{fault}").join("; "),
    faults: bad.faults.map(fault => FaultView {
      kind: fault.kind,
      from_cm: fault.from,
      to_cm: fault.to,
    }),
  }
}

pub fn bad_file(bad: BadFile) -> Rejection {
  place = if bad.line is some(line) { "profile, line {line}" } else { "profile" }
  Rejection { error: "bad_profile_file", message: "{place}: {bad.problem}" }
}

pub fn already_stored(id: Str) -> Rejection {
  message = "this pit is already stored, and differs only in its photos, elevation or aspect. "
    + "Fill it in, or withdraw it and send it again"
  Rejection { error: "already_stored", message, id }
}

// ## What a view has to say, for claims

// Whether it has the pit's place, time and depth, whether it broke, and the layer that's chosen
// from all of its fractures.
pub spec fn shows_pit(shown: PitView, pit: Pit) -> Bool {
  report = pit.report
  chosen = failure_layer.find(report.profile, stability.fractures_of(report.tests))
  shown.site == report.visit.site
    and shown.latitude == report.visit.latitude
    and shown.longitude == report.visit.longitude
    and shown.elevation_m == report.visit.elevation
    and shown.aspect == report.visit.aspect?.code
    and shown.observed_at == report.visit.observed_at
    and shown.depth_cm == report.profile.depth
    and shown.broke == has_broken(report)
    and if chosen is some(found) {
      shown.failure_layer is some(finding) and shows_finding(finding, found)
    } else {
      shown.failure_layer is none
    }
}

spec fn shows_finding(shown: FindingView, found: Finding) -> Bool {
  shown.number == found.at + 1
    and shows_layer(shown.layer.value, found.layer)
    and shown.score.hardness == found.score.hardness
    and shown.score.grains == found.score.grains
    and shown.score.tests == found.score.tests
    and shown.score.total == shown.score.hardness + shown.score.grains + shown.score.tests
}

spec fn shows_layer(shown: LayerView, layer: Layer) -> Bool {
  shown.top_cm == layer.top
    and shown.bottom_cm == layer.bottom
    and shown.hardness == layer.hardness.code()
    and shown.grain_type == layer.grain_type.code
    and shown.grain_size_mm == layer.grain_size
}

pub spec fn shows_summary(shown: SummaryView, summary: Summary) -> Bool {
  shown.unplaced == summary.unplaced
    and shown.cells.size == summary.cells.size
    and every at, cell in summary.cells {
      shown.cells[at].from_m == cell.band.from
        and shown.cells[at].to_m == cell.band.to
        and shown.cells[at].aspect == cell.aspect.code
        and shown.cells[at].counts.value == cell.counts
    }
}
