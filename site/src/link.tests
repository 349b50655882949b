import ./house { house_pattern }

expect decode("pan.5.3.40")?.throws == [Throw { start: 40, height: 5, drum: :pan, hands: 3 }]
expect decode(encode(house_pattern())) == house_pattern()

test "a link that's damaged, too large or clashing is refused" {
  text = each(
    "",
    "kick.4.2",
    "kick.4.2.1_",
    "gong.4.2.1",
    "kick.9.2.1",
    "kick.4.1.1",
    "kick.4.65.1",
    "kick.4.2.0",
    "kick.4.2.9223372036854775807",
    "kick.4.2.1_hat.4.2.9",
  )
  expect decode(text) is none
}

test "a link may have 64 balls, and no more" {
  parts = List.filled_by(65, ball => "hat.8.64.{ball + 1}")
  expect decode(parts[..64].join("_")) is not none
  expect decode(parts.join("_")) is none
}
