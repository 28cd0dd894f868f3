// The order that a telling is played in, once some of its treasures have been put off.
import ./telling { Telling }
import ./treasure { Treasure }

// The poison at place 0 and the nectar at place 6 never move, so a treasure can only be put off at
// places 1 to 4. This says, for each of those, whether it has changed places with the next.
pub type Swaps = [Bool; 4]

pub const no_swaps: Swaps = [false; 4]

pub fn can_swap_at(place: Int) -> Bool { 1 <= place <= no_swaps.size }

pub fn order_of(telling: Telling, swaps: Swaps) -> List<Treasure> {
  // The poison comes first, the nectar last, and no treasure is lost or rises twice.
  claim result.size == Treasure.all.size
  claim result.first() == some(Treasure.poison) and result.last() == some(Treasure.nectar)
  claim every treasure: Treasure { result.count(other => other == treasure) == 1 }
  claim if swaps == no_swaps { result == telling.order() }
  claim every place in 0..7 { result[place] == telling.order()[usual_place(swaps, place)] }

  var order = telling.order()
  for place in 1..=swaps.size {
    if swaps[place - 1] { order.swap(place, place + 1) }
  }

  order
}

// A treasure either comes forward by one place, or is carried back by the swaps just before it.
spec fn usual_place(swaps: Swaps, place: Int) -> Int {
  if has_swap(swaps, place) { return place + 1 }
  if not has_swap(swaps, place - 1) { return place }
  if not has_swap(swaps, place - 2) { return place - 1 }
  if not has_swap(swaps, place - 3) { return place - 2 }
  if not has_swap(swaps, place - 4) { place - 3 } else { place - 4 }
}

spec fn has_swap(swaps: Swaps, place: Int) -> Bool { 1 <= place <= 4 and swaps[place - 1] }

// The last place with a swap, or 0 if there's none.
pub fn last_swap(swaps: Swaps) -> Int {
  claim 0 <= result <= swaps.size and (result == 0) == (swaps == no_swaps)
  claim result == 0 or has_swap(swaps, result)
  claim every place in 1..=swaps.size { place <= result or not has_swap(swaps, place) }

  for place in reverse 1..=swaps.size {
    if swaps[place - 1] { return place }
  }

  0
}

// A second swap at the same place undoes the first.
pub fn swapped_at(take swaps: Swaps, place: Int) -> Swaps {
  require can_swap_at(place)

  swaps[place - 1] = not swaps[place - 1]
  swaps
}
