// Fills in the elevation or the aspect that a stored pit lacks.
import error
import json { Json }
import unicode
import server/saved_state { Tx }
import ./refusals { bad_field }
import ./state { office_role, Pit, State }
import ./terrain { Aspect, aspect_need, Elevation }

pub data Body is Json { elevation_m: Elevation? = none, aspect: Text? = none }

// A value that's none was left out.
pub data Given { elevation: Elevation?, aspect: Aspect? }

pub fn read(body: Body) -> Given {
  if body.elevation_m is none and body.aspect is none {
    fail error.bad_request("elevation_m or aspect is needed")
  }

  Given { elevation: body.elevation_m, aspect: body.aspect.map(text => read_aspect(text)) }
}

fn read_aspect(text: Str) -> Aspect {
  terrain.parse_aspect(unicode.trim(text)) else fail bad_field("aspect", "{aspect_need}")
}

// Returns the pit as it's now stored.
pub fn apply(edit state: State, tx: Tx, id: Str, given: Given) -> Pit {
  claim succeeds == ((old state).pits.row(id) is some(was) and may_fill_in(tx, was, given))

  claim if succeeds {
    (old state).pits.row(id) is some(was)
      and state.pits.row(id) == result
      and result.report.visit.elevation == (was.report.visit.elevation else given.elevation)
      and result.report.visit.aspect == (was.report.visit.aspect else given.aspect)
  }

  // The harm: a refused request leaves one value filled in, or another pit is changed.
  claim if fails { identical(state, old state) }
  claim every other: Text {
    if other != id { state.pits.row(other) == (old state).pits.row(other) }
  }

  var pit = error.found(state.pits.get(id))
  if not pit.may_be_changed_by(tx) { fail error.forbidden() }
  if differ(pit.report.visit.elevation, given.elevation) { fail already_set("elevation_m") }
  if differ(pit.report.visit.aspect, given.aspect) { fail already_set("aspect") }

  pit.fill_in(given.elevation, given.aspect)
  state.pits.put(id, pit)
  pit
}

// It's for the observer or the office, and each value is new to the pit or the same as it has.
spec fn may_fill_in(tx: Tx, pit: Pit, given: Given) -> Bool {
  visit = pit.report.visit
  (tx.user_id == pit.observer_id or tx.role >= office_role)
    and (if visit.elevation is some(has) and given.elevation is some(meters) { meters == has })
    and (if visit.aspect is some(has) and given.aspect is some(aspect) { aspect == has })
}

fn differ<T: Equal>(stored: T?, given: T?) -> Bool {
  stored is not none and given is not none and stored != given
}

fn already_set(name: Str) -> error.Error {
  error.with_field(error.conflict("the pit already has a different one", code: "already_set"), name)
}
