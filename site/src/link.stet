// A pattern as text for a link, such as "kick.4.2.1_hat.2.2.4". Each throw is its drum, height,
// hands and starting beat.
import ./kit { Drum }
import ./pattern { Pattern }
import ./show { chorus_beats }
import ./throws { HandCount, Height, Throw }

// Anyone can write a link, so this keeps one from asking for more than the page could draw.
const most_arms = 64

pub fn encode(pattern: Pattern) -> Text {
  pattern.throws
    .map(throw => "{throw.drum.name}.{throw.height}.{throw.hands}.{throw.start}")
    .join("_")
}

// This is none if the text is damaged, or if its throws clash.
pub fn decode(text: Str) -> Pattern? {
  var pattern = Pattern()
  for part in text.split('_') {
    if pattern.throws.size == most_arms { return none }
    if pattern.add(try decode_throw(part)) is not none { return none }
  }

  pattern
}

fn decode_throw(text: Str) -> Throw? {
  [drum, height, hands, start] = text.split('.').list() else return none
  throw = Throw {
    drum: try Drum.from_name(drum),
    height: try Height.of(try height.to_int()),
    hands: try HandCount.of(try hands.to_int()),
    start: try start.to_int(),
  }

  if throw.hands <= most_arms and 1 <= throw.start <= most_arms * chorus_beats {
    throw
  } else {
    none
  }
}
