// Which pits a forecaster wants to see.
import ./coordinates { Latitude, Longitude }
import ./failure_layer
import ./snow { GrainType }
import ./stability
import ./state { Report, State }
import ./terrain { Aspect, Elevation }

pub data Area { south: Latitude, west: Longitude, north: Latitude, east: Longitude }

// A part that's none or empty wasn't given, and lets every pit through.
pub data Filter {
  since: Moment? = none,
  before: Moment? = none,
  min_elevation: Elevation? = none,
  max_elevation: Elevation? = none,
  aspects: List<Aspect> = [],
  grain_types: List<GrainType> = [],
  area: Area? = none,
}

pub fn Filter.is_empty(self) -> Bool { self == Filter {} }

// Returns the ids of the matches that were dug last, up to `limit`. The latest comes first, and of
// two that were dug at the same moment, the later to arrive.
pub fn Filter.last_dug(self, state: State, limit: Int) -> List<Text> {
  require limit >= 0
  claim are_last_dug(result, state, self, limit)

  // With no filter, only these pits are reached, however many are stored.
  if @is_empty() {
    return state.pits.all_by(it => it.dug).reversed().limit(limit).keys()
  }

  candidates = dug_between(state, @since, @before)
  var ids = List<Text>()
  for at, id in candidates {
    invariant ids.size <= limit
    invariant every kept in ids { is_stored_match(kept, state, self) }
    invariant is_latest_first(ids, state)
    invariant every kept in ids {
      every later in at..candidates.size { dug_at(kept, state) >= dug_at(candidates[later], state) }
    }

    invariant every seen in 0..at {
      if is_stored_match(candidates[seen], state, self) { ids.has(candidates[seen]) }
    }

    if ids.size == limit { break }
    if state.pits.read(id, pit => @matches(pit.report)) == true { ids.push(id) }
  }

  ids
}

// The other pits are never reached. It returns a list, since a proof doesn't know the order of a
// loop over the walk itself.
fn dug_between(state: State, since: Moment?, before: Moment?) -> List<Text> {
  claim is_latest_first(result, state)
  claim every id: Text {
    if is_stored_match(id, state, Filter { since, before }) { result.has(id) }
  }

  walk = state.pits.all_by(it => it.dug).before(before)
  if since is some(start) { walk.from(start).reversed().keys() } else { walk.reversed().keys() }
}

pub fn Filter.matches(self, report: Report) -> Bool {
  claim result == is_match(self, report)

  visit = report.visit
  if @since is some(since) and visit.observed_at < since { return false }
  if @before is some(before) and visit.observed_at >= before { return false }
  if @min_elevation is some(lowest) and (visit.elevation else return false) < lowest {
    return false
  }

  if @max_elevation is some(highest) and (visit.elevation else return false) > highest {
    return false
  }

  if not @aspects.is_empty() and not @aspects.has(visit.aspect else return false) { return false }
  if @area is some(area) and not area.has(visit.latitude, visit.longitude) { return false }

  // This comes last, since choosing the layer takes the longest.
  @grain_types.is_empty()
    or @grain_types.has(report.failure_layer()?.layer.grain_type else return false)
}

fn Area.has(self, latitude: Latitude, longitude: Longitude) -> Bool {
  @south <= latitude <= @north and @west <= longitude <= @east
}

// They're matches, in order, and none is left out while there's room, or for one dug before it.
pub spec fn are_last_dug(ids: [Text], state: State, filter: Filter, limit: Int) -> Bool {
  ids.size <= limit
    and (every id in ids { is_stored_match(id, state, filter) })
    and is_latest_first(ids, state)
    and every other: Text {
      if is_stored_match(other, state, filter) and not ids.has(other) {
        ids.size == limit and every id in ids { dug_at(id, state) >= dug_at(other, state) }
      }
    }
}

pub spec fn is_stored_match(id: Str, state: State, filter: Filter) -> Bool {
  state.pits.row(id) is some(pit) and is_match(filter, pit.report)
}

spec fn is_latest_first(ids: [Text], state: State) -> Bool {
  every at in 0..ids.size {
    every earlier in 0..at { dug_at(ids[earlier], state) >= dug_at(ids[at], state) }
  }
}

spec fn dug_at(id: Str, state: State) -> Moment {
  state.pits.row(id)?.report.visit.observed_at else Moment.epoch()
}

// It has to match every part that's given, and a pit that lacks a value matches no filter on it.
pub spec fn is_match(filter: Filter, report: Report) -> Bool {
  visit = report.visit
  (if filter.since is some(since) { since <= visit.observed_at })
    and (if filter.before is some(before) { visit.observed_at < before })
    and (if filter.min_elevation is some(lowest) {
      visit.elevation is some(elevation) and lowest <= elevation
    })
    and (if filter.max_elevation is some(highest) {
      visit.elevation is some(elevation) and elevation <= highest
    })
    and (if filter.aspects.size > 0 { visit.aspect is some(aspect) and filter.aspects.has(aspect) })
    and (if filter.grain_types.size > 0 {
      failure_layer.find(report.profile, stability.fractures_of(report.tests)) is some(found)
        and filter.grain_types.has(found.layer.grain_type)
    })
    and (if filter.area is some(area) {
      area.south <= visit.latitude <= area.north and area.west <= visit.longitude <= area.east
    })
}
