// The pattern that the drummer is juggling when the page opens.
import ./pattern { Pattern }
import ./throws { Throw }

const parts = [
  Throw { start: 1, height: 4, drum: :kick, hands: 2 },
  Throw { start: 12, height: 6, drum: :bell, hands: 2 },
  Throw { start: 4, height: 8, drum: :conga, hands: 3 },
  Throw { start: 8, height: 3, drum: :pan, hands: 4 },
  Throw { start: 6, height: 2, drum: :hat, hands: 6 },
  Throw { start: 15, height: 4, drum: :snare, hands: 6 },
  Throw { start: 43, height: 6, drum: :pan, hands: 8 },
  Throw { start: 23, height: 3, drum: :bass, hands: 8 },
]

pub fn house_pattern() -> Pattern {
  var pattern = Pattern()
  for throw in parts {
    if pattern.add(throw) is not none { panic("the house's throws don't clash") }
  }

  pattern
}
