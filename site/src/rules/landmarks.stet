// The map of the county, in feet from the millstone.
import json { Json }

import ./flight { Point }

// The targets, lowest first. Each has a ring that rests on top of it, for the pea to fly through.
pub table Target | label: Str   | height: Int | east: F64 | ring_radius: F64 {
  porch          | "Porch roof" | 16          | -13.0     | 2.0
  barn           | "Barn"       | 35          | 30.0      | 4.0
  windmill       | "Windmill"   | 70          | -48.0     | 7.0
  pine           | "Old pine"   | 130         | 92.0      | 12.0
  steeple        | "Steeple"    | 240         | -170.0    | 21.0
  kite           | "Kite"       | 450         | 230.0     | 38.0
  geese          | "Geese"      | 850         | -380.0    | 68.0
  mountain       | "Mountain"   | 1_600       | 1_150.0   | 125.0
  balloon        | "Balloon"    | 2_900       | -1_100.0  | 220.0
  clouds         | "Clouds"     | 5_280       | 1_000.0   | 400.0
}

pub Target is Json

pub fn Target.ring(self) -> Point { Point { x: @east, y: F64(@height) + @ring_radius } }

// Landmarks on the ground, which a leaning shot may go past.
pub table Place | east: F64 {
  county_line   | -2_400.0
  bridge        | -560.0
  haystack      | -90.0
  pump          | 9.0
  scarecrow     | 62.0
  railroad      | 420.0
}
