import ./tug { ticks_per_second }

// What the sea gives up, with the length of the stroke that raises each.
pub table Treasure | pixels: Int {
  poison           | 170
  moon             | 190
  cow              | 220
  conch            | 120
  elephant         | 250
  tree             | 250
  nectar           | 250
}

// How many ticks it takes to lift out and reach its place. Shiva is never hurried.
pub fn Treasure.rising_ticks(self) -> Int {
  ticks_per_second * (if self == :poison { 11 } else { 7 })
}
