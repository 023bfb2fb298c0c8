// Reads the map's page.
import server/scenarios { OpenStream, Reply, TestClient }

pub fn after(markup: Str, start: Str) -> Text {
  Text(markup.cut_text(start).1 else panic("the page lacks {start}"))
}

pub fn is_login_form(reply: Reply, problem: Str) -> Bool {
  reply.header("content-type").starts_with("text/html")
    and reply.body.contains(`<form method="post" action="/map/login">`)
    and reply.body.contains("<p role=\"alert\">{problem}</p>")
    and not reply.contains("set-cookie")
}

// ## The map

// Listens for changes as an open page does, and reads the event that comes at once.
pub fn open_map(client: TestClient) -> OpenStream {
  live = client.stream("/updates")
  expect live.next(1s).header("event") == "changed"
  live
}

// The sites in the map's table, from its first row. Their markers have to be drawn in the opposite
// order, so that the first is on top.
pub fn sites_on_map(client: TestClient, path: Str = "/map/pits") -> List<Text> {
  map = after(client.get(path).body, "<svg")
  rows = map.split_text("<tr id=").list()[1..].map(row => Text(after(row, "</td><td>").cut('<').0))
  markers = map.split_text("<title>").list()[1..].map(marker => Text(marker.cut(':').0))
  expect markers == rows.reversed()
  rows
}

// From "{name} {first}" down to "{name} {last}".
pub fn numbered_sites(name: Str, first: Int, last: Int) -> List<Text> {
  List.filled_by(first - last + 1, at => "{name} {first - at}")
}

// ## The summary

// `counts` are the numbers that it shows. A cell that says "No pits" has none, and no link.
pub data GridCell { place: Text, counts: Text, link: Text }

pub fn grid_cells(page: Reply) -> List<GridCell> {
  rows = after(page.body, `<table class="summary"`).cut_text("</table>").0.split_text("<tr>").list()
  headings = rows[1].split_text("<th scope='col'>").list()[1..].map(it => Text(it.cut('<').0))
  var cells = List<GridCell>()
  for row in rows[2..] {
    band = Text(after(row, "<th scope='row'>").cut('<').0)
    for at, cell in row.split_text("<td").list()[1..] {
      place = "{band}, {headings[at]}"
      if cell.contains(">No pits</td>") {
        cells.push(GridCell { place, counts: numbers_in(cell), link: "" })
      } else {
        link = after(cell, "href='").cut('\'').0.replace("&amp;", "&")
        cells.push(GridCell { place, counts: numbers_in(cell), link })
      }
    }
  }

  cells
}

// A line for each cell that has counts, from the top left, and then one for the unplaced pits.
pub fn grid_lines(page: Reply) -> List<Text> {
  unplaced = numbers_in(after(after(page.body, "</table>"), "<p>Unplaced").cut_text("</p>").0)
  lines = grid_cells(page).filter(it => it.counts != "").map(it => "{it.place}: {it.counts}")
  lines + ["unplaced: {unplaced}"]
}

fn numbers_in(markup: Str) -> Text {
  markup.replace(">", " ").words().filter(word => word.to_int() is not none).join(" ")
}
