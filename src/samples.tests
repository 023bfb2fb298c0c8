// Helpers that several files' tests share.
import ./profile_file
import ./snow { Layer }
import ./stability { Fracture }

// A profile file with these rows, which are separated by spaces.
pub fn profile_text(rows: Str) -> Text {
  "top_cm,bottom_cm,hardness,grain_type,grain_size_mm\n{rows.replace(" ", "\n")}\n"
}

pub fn layers_in(rows: Str) -> List<Layer> { profile_file.read_layers(profile_text(rows)) }

pub fn fractures_in(codes: Str) -> List<Fracture> {
  stability.fractures_of(codes.words().map(code => stability.parse(code) else panic("a bad code")))
}
