test "pointing where a line crosses a drum's column aims there" (aim: Aim) {
  layout = each(wide, narrow)
  wobble = Point { x: each(-35.0, 35.0), y: each(-21.0, 21.0) }
  expect layout.aim_at(Point { x: layout.drum(aim.drum).x, y: line_y(aim.height) } + wobble) == aim
}

test "pointing off the stage aims at the nearest corner" {
  expect wide.aim_at(Point { x: -90.0, y: -90.0 }) == Aim { drum: :kick, height: 8 }
  expect wide.aim_at(Point { x: 2000.0, y: 900.0 }) == Aim { drum: :bell, height: 2 }
}

test "every hand is on the stage, under the lowest line and over the drums" {
  layout = each(wide, narrow)
  for arms in 2..=40 {
    for hand in 0..arms {
      point = layout.hand(hand, F64(arms))
      expect 30.0 < point.x < layout.width - 30.0 and line_y(2) + 40.0 < point.y < 600.0
    }
  }
}
