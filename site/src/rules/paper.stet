// Works out how large a sheet of paper a printed map needs.
import ./plate { Plate }
import ./survey { Tube }

// Type that's smaller than this can't be read, in points.
pub const least_points = 5

// A browser rounds a size of type down, by up to this much.
const rounding = 0.01

// The smallest type on a map, in drawing units, as tubesheet.css sets it.
const plug_type = 11.5
const row_number_type = 13.0

// In portrait, a map is as wide as its paper, less the two margins that printout.css sets.
const margins_mm = 24
const points_a_mm = 72.0 / 25.4

pub table Paper | label: Str | width_mm: Int {
  a4            | "A4"       | 210
  a3            | "A3"       | 297
  a2            | "A2"       | 420
  a1            | "A1"       | 594
}

pub fn least_paper_for(tubes: [Tube]) -> Paper {
  smallest = if tubes.any(tube => tube.is_plugged()) { plug_type } else { row_number_type }
  share_of_width = smallest / F64(2 * Plate.around(tubes).reach())
  Paper.all.first_where(
    paper => share_of_width * paper.map_points() >= F64(least_points) + rounding
  ) else panic("the largest bundle can be read on A1")
}

fn Paper.map_points(self) -> F64 { F64(@width_mm - margins_mm) * points_a_mm }
