fn peak(sound: [F32]) -> F64 { F64(sound.map(sample => sample.abs()).max() else 0.0) }

test "every drum speaks at once, never clips, and dies away before its sound ends" {
  for drum in Drum.all {
    sound = samples(drum)
    expect peak(sound[..sample_rate / 100]) > 0.15
    expect peak(sound) <= 1.0
    expect peak(sound[sound.size - 200..]) < 0.005
  }
}

test "the bass log is tuned to 110 hertz" {
  half_second = samples(:bass)[sample_rate / 2..sample_rate]
  var rises = 0
  for i in 1..half_second.size {
    if half_second[i - 1] < 0.0 and half_second[i] >= 0.0 { rises += 1 }
  }

  expect 54 <= rises <= 55
}

test "every note is in the minor pentatonic scale" (drum: Drum, hand: u8) {
  expect [0, 3, 5, 7, 10].has(semitones(drum, hand).floor_mod(12))
}

test "the steel pan's tune has a note for each of eight hands, and then repeats" {
  expect List.filled_by(10, hand => semitones(:pan, hand)) == [0, 7, 3, 10, 5, 12, 7, -2, 0, 7]
}
