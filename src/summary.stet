// The summary: how many pits show each sign of weakness, by elevation band and aspect.
part summary_proofs

import ./failure_layer
import ./filter { Filter, is_match, is_stored_match }
import ./stability
import ./state { has_broken, Report, State }
import ./terrain { Aspect, Elevation }

pub type Boundary = Elevation where it >= 1

// The elevations at which one band ends and the next begins.
pub type Bands = List<Boundary>
  where 1 <= it.size <= 5, every at in 1..it.size { it[at - 1] < it[at] }

// It includes `from`, but not `to`. An open end is none.
pub data Band { from: Boundary?, to: Boundary? }

fn Band.has(self, elevation: Elevation) -> Bool {
  (if @from is some(from) { from <= elevation } else { true })
    and (if @to is some(to) { elevation < to } else { true })
}

pub data Counts { pits: Int, persistent: Int, broke: Int, propagated: Int }
pub data Cell { band: Band, aspect: Aspect, counts: Counts }

// Narrows the summary's filter to the pits that this cell counts.
pub fn Cell.narrow(self, filter: Filter) -> Filter {
  // Every cell that has a pit, and so a link, meets this condition.
  claim if (filter.aspects.is_empty() or filter.aspects.has(@aspect))
      and (@band.from is not none or @band.to is not none) {
    every report: Report {
      is_match(result, report)
        == (is_match(filter, report)
          and belongs_in(self, report.visit.elevation, report.visit.aspect))
    }
  }

  var narrowed = Filter { ..filter, aspects: [@aspect] }
  if @band.from is some(from) {
    narrowed.min_elevation = max(from, filter.min_elevation else from)
  }

  if @band.to is some(to) {
    narrowed.max_elevation = min(to - 1, filter.max_elevation else to)
  }

  narrowed
}

// `cells` has each band from the lowest, and within it each aspect. `unplaced` counts the pits that
// lack an elevation or an aspect.
pub data Summary { cells: List<Cell>, unplaced: Counts }

// All that the summary needs of a pit, so that each is read only once.
data Signs {
  elevation: Elevation?,
  aspect: Aspect?,
  is_persistent: Bool,
  broke: Bool,
  propagated: Bool,
}

pub fn Summary.new(state: State, filter: Filter, bands: Bands) -> Summary {
  claim counts_the_matches(result, state, filter, bands)

  // The harm: a pit on a boundary falls between two cells, or is counted in both.
  claim every elevation: Elevation, aspect: Aspect {
    is_in_one_cell(elevation, aspect, result.cells)
  }

  ids = all_matches(state, filter)
  pits = read_signs(state, ids)
  cells = List.filled_by((bands.size + 1) * Aspect.all.size, at => {
    cell(pits, band(bands, at / Aspect.all.size), Aspect.all[at % Aspect.all.size])
  })

  unplaced = count_unplaced(pits)
  prove every elevation: Elevation, aspect: Aspect { is_in_one_cell(elevation, aspect, cells) } by {
    one_cell_each(elevation, aspect, cells, bands)
  }

  prove every each in cells { are_counts_of(each.counts, state, ids, each) } by {
    counts_carry_over(pits, state, ids, each)
  }

  proof counts_carry_over(pits, state, ids, none)
  Summary { cells, unplaced }
}

fn all_matches(state: State, filter: Filter) -> List<Text> {
  claim are_all_matches(result, state, filter)

  // No id comes twice from the store's index, but a proof only knows that of a Set.
  Set.of(filter.last_dug(state, Int.max_value())).keys()
}

fn read_signs(state: State, ids: [Text]) -> List<Signs> {
  claim are_signs_of(result, state, ids)

  var pits = List<Signs>()
  for id in ids {
    signs = state.pits.read(id, pit => signs_of(pit.report))
    pits.push(signs else panic("the ids are those of stored pits"))
  }

  pits
}

fn signs_of(report: Report) -> Signs {
  claim has_signs(report, result)

  Signs {
    elevation: report.visit.elevation,
    aspect: report.visit.aspect,
    is_persistent: report.failure_layer() is some(found) and found.layer.grain_type.is_persistent,
    broke: report.broke(),
    propagated: report.tests.any(test => {
      test is :broke(fracture) and fracture.trigger is :propagating_column(_)
    }),
  }
}

// The lowest band is number 0.
fn band(bands: Bands, number: Int) -> Band {
  Band { from: bands.get(number - 1), to: bands.get(number) }
}

fn cell(pits: [Signs], band: Band, aspect: Aspect) -> Cell {
  claim result.band == band and result.aspect == aspect
  claim are_counts_of_signs(result.counts, pits, result)

  inside = pits.filter(pit => {
    pit.aspect == aspect and pit.elevation is some(elevation) and band.has(elevation)
  })

  Cell { band, aspect, counts: counts(inside) }
}

fn count_unplaced(pits: [Signs]) -> Counts {
  claim are_counts_of_signs(result, pits, none)

  counts(pits.filter(pit => pit.elevation is none or pit.aspect is none))
}

fn counts(pits: [Signs]) -> Counts {
  Counts {
    pits: pits.size,
    persistent: pits.count(pit => pit.is_persistent),
    broke: pits.count(pit => pit.broke),
    propagated: pits.count(pit => pit.propagated),
  }
}

// ## What a summary has to say, for claims

// Its counts are those of a list that has each match once, and no other pit.
pub spec fn counts_the_matches(
  summary: Summary,
  state: State,
  filter: Filter,
  bands: Bands,
) -> Bool {
  are_laid_out(summary.cells, bands) and any ids: List<Text> {
    are_all_matches(ids, state, filter)
      and (every cell in summary.cells { are_counts_of(cell.counts, state, ids, cell) })
      and are_counts_of(summary.unplaced, state, ids, none)
  }
}

// The eight points of the compass, and flat.
const aspects_per_band = 9

// There's one for each band from the lowest, and within it each aspect.
spec fn are_laid_out(cells: [Cell], bands: Bands) -> Bool {
  cells.size == (bands.size + 1) * aspects_per_band and every at, cell in cells {
    cell.band.from == bands.get(at / aspects_per_band - 1)
      and cell.band.to == bands.get(at / aspects_per_band)
      and Int(cell.aspect) == at % aspects_per_band
  }
}

spec fn are_all_matches(ids: [Text], state: State, filter: Filter) -> Bool {
  ids.all_distinct(id => id)
    and every id: Text { ids.has(id) == is_stored_match(id, state, filter) }
}

// A `cell` of none stands for the unplaced pits.
spec fn are_counts_of(counts: Counts, state: State, ids: [Text], cell: Cell?) -> Bool {
  counts.pits == count_in(cell, state, ids, _ => true)
    and counts.persistent
      == count_in(cell, state, ids, report => fails_on_persistent_grains(report))
    and counts.broke == count_in(cell, state, ids, report => has_broken(report))
    and counts.propagated == count_in(cell, state, ids, report => has_propagated(report))
}

spec fn count_in(cell: Cell?, state: State, ids: [Text], has_sign: fn(Report) -> Bool) -> Int {
  ids.count(id => {
    state.pits.row(id) is some(pit)
      and belongs_in(cell, pit.report.visit.elevation, pit.report.visit.aspect)
      and has_sign(pit.report)
  })
}

// A pit on a boundary is in the band above it.
spec fn belongs_in(place: Cell?, elevation: Elevation?, aspect: Aspect?) -> Bool {
  cell = place else return elevation is none or aspect is none
  aspect == cell.aspect
    and elevation is some(meters)
    and (if cell.band.from is some(from) { meters >= from })
    and (if cell.band.to is some(to) { meters < to })
}

spec fn is_in_one_cell(elevation: Elevation, aspect: Aspect, cells: [Cell]) -> Bool {
  any at in 0..cells.size {
    every other, cell in cells { belongs_in(cell, elevation, aspect) == (other == at) }
  }
}

spec fn fails_on_persistent_grains(report: Report) -> Bool {
  failure_layer.find(report.profile, stability.fractures_of(report.tests)) is some(found)
    and found.layer.grain_type is :faceted | :depth_hoar | :surface_hoar
}

spec fn has_propagated(report: Report) -> Bool {
  any test in report.tests {
    test is :broke(fracture) and fracture.trigger is :propagating_column(_)
  }
}
