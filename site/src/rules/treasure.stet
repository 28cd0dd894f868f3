import ./rhythm { Rhythm, rhythm }
import ./tug { ticks_per_second }

// What the sea gives up, in order, with the length and the time of the stroke that raises each.
pub table Treasure | pixels: Int | milliseconds: Int {
  poison           | 170         | 1800
  moon             | 190         | 2900
  cow              | 220         | 4000
  conch            | 120         | 1200
  elephant         | 250         | 4800
  tree             | 250         | 2300
  nectar           | 250         | 6000
}

pub fn Treasure.rhythm(self) -> Rhythm { rhythm(@pixels, @milliseconds) }

// How many ticks it takes to lift out and reach its place. Shiva is never hurried.
pub fn Treasure.rising_ticks(self) -> Int {
  ticks_per_second * (if self == :poison { 11 } else { 7 })
}
