// The summary: how many pits show each sign of weakness, by elevation band and aspect.
import ./filter { failing_grains, Filter }
import ./state { Report, State }
import ./terrain { Aspect, Elevation }

pub type Boundary = Elevation where it >= 1

// The elevations at which one band ends and the next begins.
pub type Bands = List<Boundary>
  where 1 <= it.size <= 5, every at in 1..it.size { it[at - 1] < it[at] }

// It includes `from`, but not `to`. An open end is none.
pub data Band { from: Boundary?, to: Boundary? }

fn Band.has(self, elevation: Elevation) -> Bool {
  (if @from is some(from) { from <= elevation } else { true })
    and (if @to is some(to) { elevation < to } else { true })
}

pub data Counts { pits: Int, persistent: Int, broke: Int, propagated: Int }
pub data Cell { band: Band, aspect: Aspect, counts: Counts }

// Narrows the summary's filter to the pits that this cell counts.
pub fn Cell.narrow(self, filter: Filter) -> Filter {
  var narrowed = Filter { ..filter, aspects: [@aspect] }
  if @band.from is some(from) {
    narrowed.min_elevation = max(from, filter.min_elevation else from)
  }

  if @band.to is some(to) {
    narrowed.max_elevation = min(to - 1, filter.max_elevation else to)
  }

  narrowed
}

// `cells` has each band from the lowest, and within it each aspect. `unplaced` counts the pits that
// lack an elevation or an aspect.
pub data Tally { cells: List<Cell>, unplaced: Counts }

// All that the summary needs of a pit, so that each is read only once.
data Signs {
  elevation: Elevation?,
  aspect: Aspect?,
  is_persistent: Bool,
  broke: Bool,
  propagated: Bool,
}

pub fn Tally.new(state: State, filter: Filter, bands: Bands) -> Tally {
  var pits = List<Signs>()
  for id in filter.last_dug(state, Int.max_value()) {
    signs = state.pits.read(id, pit => signs_of(pit.report))
    pits.push(signs else panic("the ids are those of stored pits"))
  }

  cells = List.filled_by((bands.size + 1) * Aspect.all.size, at => {
    cell(pits, band(bands, at / Aspect.all.size), Aspect.all[at % Aspect.all.size])
  })

  Tally { cells, unplaced: counts(pits.filter(pit => pit.elevation is none or pit.aspect is none)) }
}

fn signs_of(report: Report) -> Signs {
  Signs {
    elevation: report.visit.elevation,
    aspect: report.visit.aspect,
    is_persistent: failing_grains(report) is some(grains) and grains.is_persistent,
    broke: report.tests.any(test => test is :broke(_)),
    propagated: report.tests.any(test => {
      test is :broke(fracture) and fracture.trigger is :propagating_column(_)
    }),
  }
}

// The lowest band is number 0.
fn band(bands: Bands, number: Int) -> Band {
  Band { from: bands.get(number - 1), to: bands.get(number) }
}

fn cell(pits: [Signs], band: Band, aspect: Aspect) -> Cell {
  inside = pits.filter(pit => {
    pit.aspect == aspect and pit.elevation is some(elevation) and band.has(elevation)
  })

  Cell { band, aspect, counts: counts(inside) }
}

fn counts(pits: [Signs]) -> Counts {
  Counts {
    pits: pits.size,
    persistent: pits.count(pit => pit.is_persistent),
    broke: pits.count(pit => pit.broke),
    propagated: pits.count(pit => pit.propagated),
  }
}
