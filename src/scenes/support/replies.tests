// Reads the server's JSON replies.
import server/scenarios { Reply, TestClient }

// Whether it has this status, and names this field or parameter.
pub fn refuses(reply: Reply, status: Int, field: Str) -> Bool {
  reply.status() == status and reply.text_at("field") == field
}

// ## One pit

pub fn path_of(pit: Reply) -> Text { "/pits/{pit.text_at("id")}" }

pub fn terrain_of(pit: Reply) -> Text { "{pit.json_at("elevation_m")} {pit.json_at("aspect")}" }

// Whether an upload was turned away because that pit is already stored.
pub fn clashes_with(reply: Reply, stored: Reply) -> Bool {
  reply.status() == 409 and reply.text_at("id") == stored.text_at("id")
}

// ## The list

pub fn sites_in(page: Reply) -> List<Text> {
  List.filled_by(page.int_at("pits.size"), at => page.text_at("pits.{at}.site"))
}

// The ids on every page of the list. All but the last have to be full.
pub fn listed_ids(client: TestClient, filter: Str = "", limit: Int = 2) -> List<Text> {
  var ids = List<Text>(), cursor = ""
  loop {
    page = client.get("/pits?limit={limit}&from={cursor}&{filter}")
    for at in 0..page.int_at("pits.size") { ids.push(page.text_at("pits.{at}.id")) }
    if page.json_at("next") == "null" { return ids }
    expect page.int_at("pits.size") == limit
    cursor = page.text_at("next")
  }
}

// ## The summary

// In the order of a band's cells.
pub const aspects = ["N", "NE", "E", "SE", "S", "SW", "W", "NW", "flat"]

pub fn counts_at(reply: Reply, path: Str) -> Text {
  ["pits", "persistent", "broke", "propagated"]
    .map(name => reply.json_at("{path}.{name}"))
    .join(" ")
}

// A line for each cell that isn't all zeros, and then one for the unplaced pits.
pub fn summary(client: TestClient, query: Str) -> List<Text> {
  reply = client.get("/summary?{query}")
  var lines = List<Text>()
  for at in 0..reply.int_at("cells.size") {
    (from, to) = (reply.json_at("cells.{at}.from_m"), reply.json_at("cells.{at}.to_m"))
    (aspect, counts) = (reply.text_at("cells.{at}.aspect"), counts_at(reply, "cells.{at}"))
    if counts != "0 0 0 0" { lines.push("{from} to {to}, {aspect}: {counts}") }
  }

  lines + ["unplaced: {counts_at(reply, "unplaced")}"]
}
