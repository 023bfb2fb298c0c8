// The slope that a pit was dug on, in the terms that a bulletin uses.

// In meters above sea level.
pub type Elevation = Int where 0 <= it <= 9_000

// What someone is told whose elevation can't be read.
pub const elevation_need: Literal = "must be a whole number from 0 to 9000"

pub fn parse_elevation(text: Str) -> Elevation? { Elevation.of(try Int.of(try text.to_u64())) }

// The way that a slope faces. A summary lists them in this order.
pub table Aspect | code: Str {
  north          | "N"
  northeast      | "NE"
  east           | "E"
  southeast      | "SE"
  south          | "S"
  southwest      | "SW"
  west           | "W"
  northwest      | "NW"
  flat           | "flat"
}

// What someone is told whose aspect can't be read.
pub const aspect_need: Literal = "must be N, NE, E, SE, S, SW, W, NW or flat"

pub fn parse_aspect(text: Str) -> Aspect? {
  Aspect.all.first_where(aspect => text.equals_no_case_ascii(aspect.code))
}
