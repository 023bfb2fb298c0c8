// Draws markers on a grid of latitude and longitude, scaled to fit them all. It has no terrain,
// since that would have to come from another site.
import markup
import ./coordinates { Degrees, Latitude, Longitude }

const width = 900.0
const height = 480.0
const margin = 50.0

// About 2 km, so that a single marker still has a scale.
const min_span = 0.02

const grid_steps = [0.01, 0.02, 0.05, 0.1, 0.2, 0.5, 1.0, 2.0, 5.0, 10.0, 20.0]
const widest_grid_step = 45.0
const min_grid_pixels = 90.0

// `number` is written on the marker, which links to the element whose id is `pit-NUMBER`.
pub data Marker { latitude: Latitude, longitude: Longitude, number: Int, title: Text, color: Text }

// One direction of the picture: the degrees at its middle, and the pixels in each degree.
data Axis { middle: F64, scale: F64, pixels: F64 }

fn Axis.position(self, degrees: F64) -> F64 { @pixels / 2.0 + (degrees - @middle) * @scale }

// The degrees at which to draw lines, which are at most `limit` from zero.
fn Axis.grid(self, limit: F64) -> List<F64> {
  step = grid_steps.first_where(it => it * @scale.abs() >= min_grid_pixels) else widest_grid_step
  reach = @pixels / 2.0 / @scale.abs()
  var lines = List<F64>(), count = (max(@middle - reach, -limit) / step).ceil()
  while count * step <= min(@middle + reach, limit) {
    lines.push(count * step)
    count += 1.0
  }

  lines
}

fn to_float(degrees: Degrees) -> F64 { F64(degrees.units) / 1e6 }

fn middle_and_span(values: [Degrees]) -> (F64, F64) {
  low = to_float(values.min() else panic("there's a marker"))
  high = to_float(values.max() else panic("there's a marker"))
  ((low + high) / 2.0, max(high - low, min_span))
}

// Returns the axes for longitude and latitude, on which a kilometer is about the same length.
fn fit(markers: [Marker]) -> (Axis, Axis) {
  (longitude, across) = middle_and_span(markers.map(marker => Degrees(marker.longitude)))
  (latitude, down) = middle_and_span(markers.map(marker => Degrees(marker.latitude)))
  narrowing = max(latitude.to_radians().cos(), 0.01)  // At a pole, it would be 0.
  scale = min((width - 2.0 * margin) / (across * narrowing), (height - 2.0 * margin) / down)
  (
    Axis { middle: longitude, scale: scale * narrowing, pixels: width },
    Axis { middle: latitude, scale: -scale, pixels: height },
  )
}

// Where markers overlap, the earlier one is on top.
pub fn draw(markers: [Marker]) -> Html {
  require not markers.is_empty()

  (x_axis, y_axis) = fit(markers)
  var parts = List<Html>()
  for degrees in x_axis.grid(180.0) {
    x = x_axis.position(degrees).round()
    parts.push("<line x1='{x}' x2='{x}' y1='0' y2='{height}' stroke='#cfdae4'/>")
    parts.push("<text x='{x + 4.0}' y='{height - 6.0}'>{label(degrees, "E", "W")}</text>")
  }

  for degrees in y_axis.grid(90.0) {
    y = y_axis.position(degrees).round()
    parts.push("<line x1='0' x2='{width}' y1='{y}' y2='{y}' stroke='#cfdae4'/>")
    parts.push("<text x='4' y='{y - 4.0}'>{label(degrees, "N", "S")}</text>")
  }

  for _, marker in reverse markers {
    x = x_axis.position(to_float(marker.longitude)).round()
    y = y_axis.position(to_float(marker.latitude)).round()
    parts.push("""
      <a href="#pit-{marker.number}"><title>{marker.title}</title>
      <circle cx="{x}" cy="{y}" r="13" fill="{marker.color}" stroke="#fff" stroke-width="2"/>
      <text x="{x}" y="{y + 4.0}" fill="#fff" text-anchor="middle">{marker.number}</text></a>
      """)
  }

  "<svg viewBox='0 0 {width} {height}' font-size='12' fill='#55697b' aria-label='Map of pits'>{parts}</svg>"
}

fn label(degrees: F64, positive: Str, negative: Str) -> Text {
  "{degrees.abs().round_to(2)}°{if degrees < 0.0 { negative } else { positive }}"
}
