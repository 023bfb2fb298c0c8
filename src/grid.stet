// The summary's markup, for the map's page.
import markup
import ./filter { Filter }
import ./query
import ./summary { Band, Bands, Cell, Counts, Summary }
import ./terrain { Aspect }

// `summary` was made with this filter and these bands.
pub fn draw(summary: Summary, filter: Filter, bands: Bands) -> Html {
  var headings = List<Html>(), rows = List<Html>()
  for aspect in Aspect.all { headings.push("<th scope='col'>{aspect.code}</th>") }
  for cells in summary.cells.chunks(Aspect.all.size) {
    var row = List<Html>()
    for cell in cells { row.push(draw_cell(cell, filter, bands)) }
    rows.insert(0, "<tr><th scope='row'>{label(cells[0].band)}</th>{row}</tr>")  // highest first
  }

  """
    <table class="summary" aria-label="Summary by elevation and aspect">
    <tr><th scope="col">Elevation</th>{headings}</tr>
    {rows}</table>
    <p>Unplaced, with no elevation or no aspect: {draw_counts(summary.unplaced)}</p>
    """
}

fn draw_cell(cell: Cell, filter: Filter, bands: Bands) -> Html {
  // Zeros would make a slope that nobody visited look safe.
  if cell.counts.pits == 0 { return "<td class='empty'>No pits</td>" }
  "<td><a href='{query.map_address(cell.narrow(filter), bands)}'>{draw_counts(cell.counts)}</a></td>"
}

fn draw_counts(counts: Counts) -> Html {
  """
    <b>{counts.pits.with_noun("pit", "pits")},</b> <span>{counts.persistent} persistent,</span>
    <span>{counts.broke} broke,</span> <span>{counts.propagated} propagated</span>
    """
}

fn label(band: Band) -> Text {
  match (band.from, band.to) {
    (some(from), some(to)) => "{from} to under {to} m"
    (some(from), none) => "{from} m and above"
    (none, some(to)) => "Under {to} m"
    (none, none) => panic("there's at least one boundary")
  }
}
