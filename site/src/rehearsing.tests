// Shows that are played by the rules alone, with no page, for several files of tests.
import ./kit { Drum }
import ./show { Aim, Show, bar_beats }

pub fn play_to(edit show: Show, beat: Int) {
  for _ in show.beat..beat { show.tick() }
}

// Two balls are thrown in each chorus that has an even number of arms, all at height 8.
const starts = [
  1, 3, 61, 77, 114, 130, 182, 198, 236, 252, 297, 313, 359, 375, 406, 422, 473, 482, 524, 540, 587,
  603, 633, 649, 687, 703, 743, 759, 828, 830, 854, 870, 912, 928, 953, 962, 996, 1012, 1054, 1084,
  1111, 1127, 1179, 1195, 1242, 1258, 1305, 1321, 1342, 1358, 1391, 1407, 1433, 1442, 1511, 1527,
  1557, 1573, 1630, 1646, 1688, 1704, 1750, 1766, 1787, 1803, 1824, 1840,
]

// The longest show that a search has found with no calls.
pub fn long_show() -> Show {
  var show = Show()
  for ball, start in starts {
    arms = ball / 2 * 2 + 2
    for _ in show.beat..start {
      if start - show.beat <= (arms - show.arms) * bar_beats { show.hurry() }
      show.tick()
    }

    expect show.throw(Aim { drum: Drum.all[ball % Drum.all.size], height: 8 }) is :joined
  }

  show
}
