// Where things stand on the stage, in the units of its picture, with y pointing down.
import math { pi }
import ./kit { Drum }
import ./show { Aim }
import ./throws { Height, highest, lowest }

pub const stage_height = 760.0
pub const line_gap = 44.0

const top_line = 56.0
const side_margin = 40.0

pub data Point { x: F64 = 0.0, y: F64 = 0.0 }
pub Point is vector

// As SVG's paths and transforms want it.
pub fn Point.pair(self) -> Text { "{@x.to_fixed(1)} {@y.to_fixed(1)}" }

pub data Layout { width: F64 }

pub const wide = Layout { width: 1000.0 }
pub const narrow = Layout { width: 620.0 }

pub fn Layout.column_width(self) -> F64 { (@width - 2.0 * side_margin) / F64(Drum.all.size) }

// The spot that a ball strikes. The kit curves round the drummer.
pub fn Layout.drum(self, drum: Drum) -> Point {
  from_middle = F64(Int(drum)) - F64(Drum.all.size - 1) / 2.0
  Point {
    x: @width / 2.0 + from_middle * @column_width(),
    y: 648.0 - 2.0 * from_middle * from_middle,
  }
}

// The line that a throw of this height just reaches.
pub fn line_y(height: Int) -> F64 { top_line + F64(highest - height) * line_gap }

// A point aims at the drum below it, and at the nearest line.
pub fn Layout.aim_at(self, point: Point) -> Aim {
  column = ((point.x - side_margin) / @column_width()).floor().to_int_clamped(0, Drum.all.size - 1)
  lines_down = ((point.y - top_line) / line_gap).round().to_int_clamped(0, highest - lowest)
  Aim { drum: Drum.all[column], height: highest - lines_down }
}

pub fn Layout.chest(self) -> Point { Point { x: @width / 2.0, y: 560.0 } }

// Arms grow on alternate sides, so that a ball crosses the stage on its way to the next hand.
pub fn side_of(hand: Int) -> F64 {
  if hand % 2 == 0 { -1.0 } else { 1.0 }
}

// This goes from 0 to 1 as the arms have to squeeze together.
pub fn crowding(arms: F64) -> F64 { ((arms - 8.0) / 8.0).clamp(0.0, 1.0) }

// The hands fan out from the chest. `arms` has a fraction while the newest one is growing.
pub fn Layout.hand(self, hand: Int, arms: F64) -> Point {
  rank = hand / 2
  degrees = 6.0 + F64(rank) * 58.0 / max((arms - 1.0) / 2.0, 2.5)
  span = min(0.6 + 0.05 * arms, 1.0)
  stagger = if rank % 2 == 1 { 1.0 - 0.27 * crowding(arms) } else { 1.0 }
  reach = span * stagger * growth(hand, arms)
  across = side_of(hand) * min(@width * 0.4, 340.0) * (degrees * pi / 180.0).cos()
  @chest() + Point { x: across, y: -210.0 * (degrees * pi / 180.0).sin() } * reach
}

pub fn growth(hand: Int, arms: F64) -> F64 { (arms - F64(hand)).clamp(0.0, 1.0) }
