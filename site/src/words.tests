import ./rules/order { Swaps, last_swap, no_swaps, order_of }
import ./rules/playing { all_swaps, kept_after }
import ./rules/progress { Progress }

// What the first telling's clues mean by each word, in milliseconds a stroke.
const pace_words = [
  ("quick strokes", 1000, 1500), ("brisk", 1700, 2400), ("easy", 2700, 3300),
  ("unhurried", 3500, 4500), (" slow", 4700, 8000),
]

// The headline as the search begins for the treasure at this place.
fn clue_at(telling: Telling, place: Int, swaps: Swaps = no_swaps) -> Text {
  caption(Story.resumed(Progress { ..kept_after(3 * place, telling: telling), swaps })).headline
}

test "each clue has one word for its pace, and any comparison with the last treasure is true" {
  (telling, swaps) = (each(Telling.all), each(all_swaps))
  (order, place) = (order_of(telling, swaps), each(last_swap(swaps)..7))
  (treasure, previous) = (order[place], order[max(place - 1, 0)])
  words = clue_at(telling, place, swaps: swaps).lower_ascii()
  time = telling.milliseconds(treasure)
  paces = pace_words.filter(((word, _, _)) => words.replace("slow to", "").contains(word))
  expect paces.size == 1 and paces[0].1 <= time <= paces[0].2

  if words.contains("slow to") or words.contains("further out") {
    expect time > telling.milliseconds(previous)
  }

  if words.contains("quicken") or words.contains("nearer in") {
    expect time < telling.milliseconds(previous)
  }
}

test "in the usual order, the clues that compare still do" {
  expect clue_at(:first, 1) == "Something pale lies further out. Slow to an easy swing."
  expect clue_at(:second, 3) == "Something vast lies further out. Go long and unhurried."
  expect clue_at(:second, 4) == "Something pale lies nearer in. Quicken to a brisk swing."
  expect clue_at(:third, 2) == "Something pale lies nearer in. Make unhurried strokes."
}
