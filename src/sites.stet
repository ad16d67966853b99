// The twelve places where a ruined tower stands, from west to east.

import json { Json }
import ./point { Point }

// `x` is miles east and `y` is miles south of the map's corner. `cliff` is the miles of horizon
// that the ground gives a tower before any of it is rebuilt.
pub table Site | first_title: Str | x: Int | y: Int | cliff: Int {
  gull_ness    | "Gull Ness"      | 3      | 10     | 2
  saltby_pier  | "Saltby Pier"    | 11     | 3      | 0
  the_maiden   | "The Maiden"     | 14     | 16     | 0
  widows_point | "Widow's Point"  | 21     | 13     | 2
  kettle_ness  | "Kettle Ness"    | 23     | 8      | 1
  st_orrin     | "St Orrin"       | 30     | 16     | 1
  firth_head   | "Firth Head"     | 33     | 4      | 1
  cape_sorrow  | "Cape Sorrow"    | 37     | 13     | 2
  the_needle   | "The Needle"     | 42     | 10     | 1
  black_tooth  | "Black Tooth"    | 44     | 17     | 0
  tarn_quay    | "Tarn Quay"      | 54     | 4      | 0
  far_ness     | "Far Ness"       | 58     | 15     | 2
}

pub Site is Json

pub fn Site.place(self) -> Point { Point { x: @x, y: @y } }
