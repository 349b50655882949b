import ./house { house_pattern }
import ./rehearsing { long_show }

fn read_back(pattern: Pattern) -> Pattern? { decode(try encode(pattern)) }

expect decode("pan.5.3.40")?.throws == [Throw { start: 40, height: 5, drum: :pan, hands: 3 }]
expect read_back(house_pattern()) == house_pattern()

test "a link that's damaged, too large or clashing is refused" {
  text = each(
    "",
    "kick.4.2",
    "kick.4.2.1_",
    "gong.4.2.1",
    "kick.9.2.1",
    "kick.4.1.1",
    "kick.4.129.1",
    "kick.4.2.4097",
    "kick.4.2.0",
    "kick.4.2.9223372036854775807",
    "kick.4.2.1_hat.4.2.9",
  )
  expect decode(text) is none
}

test "a link may have 128 balls, and no more" {
  parts = List.filled_by(129, ball => "hat.8.128.{ball + 1}")
  expect decode(parts[..128].join("_")) is not none
  expect decode(parts.join("_")) is none
}

test "no link is made that would be turned away" {
  var pattern = Pattern()
  expect encode(pattern) is none
  _ = pattern.add(Throw { start: 4096, height: 8, drum: :hat, hands: 128 })
  expect encode(pattern) == "hat.8.128.4096"
  _ = pattern.add(Throw { start: 1, height: 8, drum: :hat, hands: 129 })
  expect encode(pattern) is none
}

test "the link of a show with 68 balls reads back" {
  pattern = long_show().pattern
  expect pattern.throws.size == 68
  expect read_back(pattern) == pattern
}
