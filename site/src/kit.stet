// The drums, from left to right.
pub table Drum | label: Str {
  kick         | "Kick"
  bass         | "Bass log"
  snare        | "Snare"
  conga        | "Conga"
  hat          | "Hi-hat"
  pan          | "Steel pan"
  bell         | "Bell"
}
