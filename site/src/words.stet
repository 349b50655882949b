// Phrases that several views share.
import ./throws { Throw }

// A number of waiting balls, of which there are never more than four.
pub fn spelled(count: Int) -> Str { ["no", "one", "two", "three", "four"][count] }

pub fn capitalized(text: Str) -> Text { text[..1].upper_ascii() + text[1..] }

pub fn name_of(throw: Throw) -> Text {
  "the {throw.drum.label.lower_ascii()} at height {throw.height}"
}
