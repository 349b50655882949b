// A pattern as text for a link, such as "kick.4.2.1_hat.2.2.4". Each throw is its drum, height,
// hands and starting beat.
import ./kit { Drum }
import ./pattern { Pattern }
import ./show { Show, chorus_beats }
import ./throws { HandCount, Height, Throw }

// Anyone can write a link, so this keeps one from asking for more than the page could draw. The
// longest show that a search has found needs 118.
const most_arms = 128

// This is none if the pattern is one that `decode` would turn away.
pub fn encode(pattern: Pattern) -> Text? {
  claim (result is not none) == has_link(pattern)
  claim if result is some(text) { spells(text, pattern.throws) }

  if not (1 <= pattern.throws.size <= most_arms and pattern.throws.all(is_drawable)) { return none }
  pattern.throws.map(encode_throw).join("_")
}

fn encode_throw(throw: Throw) -> Text {
  claim spells_throw(result, throw) and not result.has('_')

  "{throw.drum.name}.{throw.height}.{throw.hands}.{throw.start}"
}

// This is none if the text is damaged, or if its throws clash.
pub fn decode(text: Str) -> Pattern? {
  claim if result is some(linked) { has_link(linked) }
  claim every built: Pattern {
    if has_link(built) and spells(text, built.throws) { result == built }
  }

  var pattern = Pattern()
  for ball, part in text.split('_').list() {
    invariant every built: Pattern {
      if has_link(built) and spells(text, built.throws) { pattern.throws == built.throws[..ball] }
    }

    if pattern.throws.size == most_arms { return none }
    if pattern.add(try decode_throw(part)) is not none { return none }
  }

  pattern
}

fn decode_throw(text: Str) -> Throw? {
  claim every thrown: Throw {
    if is_drawable(thrown) and spells_throw(text, thrown) { result == thrown }
  }

  [drum, height, hands, start] = text.split('.').list() else return none
  throw = Throw {
    drum: try Drum.from_name(drum),
    height: try Height.of(try height.to_int()),
    hands: try HandCount.of(try hands.to_int()),
    start: try start.to_int(),
  }

  if is_drawable(throw) { throw } else { none }
}

fn is_drawable(throw: Throw) -> Bool {
  throw.hands <= most_arms
    and 1 <= throw.start <= most_arms * chorus_beats
    and not throw.is_called()
}

pub spec fn has_link(pattern: Pattern) -> Bool {
  1 <= pattern.throws.size <= most_arms and every throw in pattern.throws { is_drawable(throw) }
}

pub spec fn spells(text: [u8], throws: [Throw]) -> Bool {
  parts = text.parts('_')
  parts.size == throws.size
    and every ball in 0..throws.size { spells_throw(parts[ball], throws[ball]) }
}

spec fn spells_throw(text: [u8], throw: Throw) -> Bool {
  text.parts('.') == [
    throw.drum.name.bytes,
    signed_decimal(throw.height),
    signed_decimal(throw.hands),
    signed_decimal(throw.start),
  ]
}

// A link reads back as the pattern that it was made from.
pub proof fn reads_back(pattern: Pattern) {
  claim if encode(pattern) is some(text) { decode(text) == pattern }
}

// The 128 is written out, so that a lower `most_arms` breaks this proof.
pub proof fn a_show_has_a_link(show: Show) {
  require show.arms <= 128 and not show.pattern.throws.is_empty()
  claim has_link(show.lasting_pattern())
}
