// Where the holes are drawn.
import ./churn { Churn }
import ./cut { cut_for, tolerance }
import ./sea { Sea, ring_count }
import ./telling { Telling }
import ./treasure { Treasure }

// How far each ring's holes are from their place in the picture. No hand is exact, so as they come
// close they're eased the rest of the way, and a meeting always shows the picture whole. They're
// always measured from one side of the cut, so that they don't jump when the other becomes nearer.
pub fn offsets(churn: Churn) -> List<Int> {
  claim result.size == ring_count
  claim if churn.is_lined_up() {
    every offset in result { offset == 0 }
  }

  claim if churn.cut.distance_from(churn.sea) >= 2 * tolerance {
    every ring in 0..ring_count {
      result[ring] == churn.sea.turns[ring] - churn.cut.slowing.turns[ring]
    }
  }

  excess = (churn.cut.distance_from(churn.sea) - tolerance).clamp(0, tolerance)
  List.filled_by(
    ring_count,
    ring => (churn.sea.turns[ring] - churn.cut.slowing.turns[ring]) * excess / tolerance,
  )
}

test "no treasure's holes are in line while the sea is still" {
  expect cut_for(each(Telling.all), each(Treasure.all)).distance_from(Sea.still()) > 3 * tolerance
}
