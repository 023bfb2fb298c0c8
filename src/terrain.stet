// The slope that a pit was dug on, in the terms that a bulletin uses.

// In meters above sea level.
pub type Elevation = Int where 0 <= it <= 9_000

pub fn parse_elevation(text: Str) -> Elevation? { Elevation.of(try Int.of(try text.to_u64())) }

// The way that a slope faces. A summary lists them in this order.
pub table Aspect | code: Str {
  north          | "N"
  northeast      | "NE"
  east           | "E"
  southeast      | "SE"
  south          | "S"
  southwest      | "SW"
  west           | "W"
  northwest      | "NW"
  flat           | "flat"
}

pub fn parse_aspect(text: Str) -> Aspect? {
  Aspect.all.first_where(aspect => text.equals_no_case_ascii(aspect.code))
}
