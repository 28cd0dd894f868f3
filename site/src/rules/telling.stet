// The story is told three times, and each telling has its own order and its own paces.
import json { Json }
import ./rhythm { Rhythm, rhythm }
import ./treasure { Treasure }

pub type Telling = first | second | third
pub Telling is Json

pub table Telling.next(self) -> Telling? {
  :first  => Telling.second
  :second => Telling.third
  :third  => none
}

pub table Telling.order(self) -> List<Treasure> {
  // The poison comes first, the nectar last, and each treasure rises once.
  claim result.size == Treasure.all.size
  claim result.first() == some(Treasure.poison) and result.last() == some(Treasure.nectar)
  claim every treasure: Treasure { result.count(other => other == treasure) == 1 }

  :first  => [:poison, :moon, :cow, :conch, :elephant, :tree, :nectar]
  :second => [:poison, :tree, :conch, :elephant, :moon, :cow, :nectar]
  :third  => [:poison, :elephant, :moon, :tree, :cow, :conch, :nectar]
}

// The time of the stroke that raises a treasure.
pub table Telling.milliseconds(self, treasure: Treasure) -> Int {
  _       | :poison   => 1800
  _       | :conch    => 1200
  :first  | :moon     => 2900
  :first  | :cow      => 4000
  :first  | :elephant => 4800
  :first  | :tree     => 2300
  :first  | :nectar   => 6000
  :second | :tree     => 3200
  :second | :elephant => 3600
  :second | :moon     => 2200
  :second | :cow      => 5200
  :second | :nectar   => 7600
  :third  | :elephant => 6000
  :third  | :moon     => 4000
  :third  | :tree     => 1800
  :third  | :cow      => 3000
  :third  | :nectar   => 4400
}

pub fn Telling.rhythm(self, treasure: Treasure) -> Rhythm {
  rhythm(treasure.pixels, @milliseconds(treasure))
}
