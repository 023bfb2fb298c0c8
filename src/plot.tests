fn marker_at(latitude: Latitude, longitude: Longitude) -> Marker {
  Marker { latitude, longitude, number: 1, title: "Bowl", color: "red" }
}

test "every marker is inside the picture" (first: Marker, rest: List<Marker>) {
  markers = [first] + rest
  (x_axis, y_axis) = fit(markers)
  for marker in markers {
    expect margin <= x_axis.position(to_float(marker.longitude)).round() <= width - margin
    expect margin <= y_axis.position(to_float(marker.latitude)).round() <= height - margin
  }

  expect x_axis.grid(180.0).size <= 11 and y_axis.grid(90.0).size <= 6
}

test "north is up and east is right" {
  svg = draw([marker_at(1, -1), marker_at(-1, 1)]).into_text()
  expect svg.contains(`cx="260" cy="50"`) and svg.contains(`cx="640" cy="430"`)
  expect svg.contains(">0.5°S<") and svg.contains(">2°E<")
}

test "a single marker is in the middle, even at a pole" {
  expect draw([marker_at(each(46.83, 90, -90), 180)]).text().contains(`cx="450" cy="240"`)
}
