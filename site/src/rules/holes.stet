// Where the holes are drawn.
import ./churn { Churn, cut_for, tolerance }
import ./sea { Sea, ring_count }
import ./treasure { Treasure }

// How far each ring's holes are from their place in the picture. No hand is exact, so as they come
// close they're eased the rest of the way, and a meeting always shows the picture whole.
pub fn offsets(churn: Churn) -> List<Int> {
  claim result.size == ring_count
  claim if churn.is_lined_up() {
    every offset in result { offset == 0 }
  }

  claim if churn.sea.distance_to(churn.cut) >= 2 * tolerance {
    every ring in 0..ring_count {
      result[ring] == churn.sea.turns[ring] - churn.cut.turns[ring]
    }
  }

  excess = (churn.sea.distance_to(churn.cut) - tolerance).clamp(0, tolerance)
  List.filled_by(
    ring_count,
    ring => (churn.sea.turns[ring] - churn.cut.turns[ring]) * excess / tolerance,
  )
}

test "no treasure's holes are in line while the sea is still" {
  expect Sea.still().distance_to(cut_for(each(Treasure.all))) > 3 * tolerance
}
