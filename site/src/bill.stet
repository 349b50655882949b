// What's on in the lobby.
import ./house { house_pattern }
import ./link
import ./pattern { Pattern }

pub table Source | caption: Str {
  house          | "This is the house pattern."
  encore         | "Encore! This is the pattern that you built."
  shared         | "Someone built this pattern for you to hear."
  broken_link    | "That link’s pattern can’t be juggled, so here’s the house’s."
}

pub data Bill { pattern: Pattern, source: Source }

pub fn opening_bill(linked: Str?) -> Bill {
  text = linked else return Bill { pattern: house_pattern(), source: :house }
  pattern = link.decode(text) else return Bill { pattern: house_pattern(), source: :broken_link }
  Bill { pattern, source: :shared }
}
