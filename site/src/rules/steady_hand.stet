// The proof that every treasure can be raised by a steady hand, however the sea has been stirred
// before. The page never runs this file.
//
// Two seas that get the same strokes draw together. One of them is the player's, and the other is
// the one that the treasure was cut from, so the player's holes have to line up.
import ./churn { Churn, all_meetings, rehearsed, settling_ticks, ticks_to_cut, treasure_after }
import ./rhythm { Manner }
import ./sea { Sea, ring_count, widest_turn }
import ./treasure { Treasure }
import ./tug { fastest_draw, fastest_haul, longest_draw, ticks_per_second }

// For each meeting, the hand lets go for a second, and then keeps the treasure's rhythm, either
// slowing into each flag or at an even speed.
pub fn raise_everything(start: Churn, manner: Manner) -> Churn {
  claim every treasure: Treasure { result.raised().has(treasure) }

  var churn = copy start
  for meeting in start.meetings..all_meetings {
    invariant churn.meetings == meeting

    churn = let_go(churn)
    if churn.meetings == meeting and treasure_after(meeting) is some(treasure) {
      churn = keep_rhythm(churn, treasure, manner)
    }
  }

  churn
}

// Waits for the gods to haul him back, unless the holes happen to meet first.
fn let_go(start: Churn) -> Churn {
  claim result.meetings == start.meetings + 1
    or (result.meetings == start.meetings and result.tug.turn == 0)

  var churn = copy start
  for tick in 0..ticks_per_second {
    invariant churn.meetings == start.meetings
    invariant churn.tug.turn <= max(0, longest_draw - tick * fastest_haul)

    churn = churn.after_tick(0)
    if churn.meetings > start.meetings { return churn }
  }

  churn
}

// Strokes until the holes meet, which takes less than a minute.
fn keep_rhythm(start: Churn, treasure: Treasure, manner: Manner) -> Churn {
  proved require start.tug.turn == 0 and treasure_after(start.meetings) == some(treasure)

  claim result.meetings == start.meetings + 1

  var churn = copy start
  for tick in 0..ticks_to_cut(treasure, manner) {
    invariant churn.meetings == start.meetings and churn.ticks_since_meeting >= tick
    invariant churn.tug == rehearsed(treasure, manner, tick).0
    invariant are_close(churn.sea, rehearsed(treasure, manner, tick).1, slack_after(tick))
    invariant tick < settling_ticks or not churn.is_lined_up()

    next = churn.after_tick(treasure.rhythm().draw_at(tick, manner: manner))
    if next.meetings > start.meetings { return next }
    proof seas_draw_together(
      churn.sea,
      rehearsed(treasure, manner, tick).1,
      next.tug.turn - churn.tug.turn,
      slack_after(tick),
    )
    churn = next
  }

  proof slack_runs_out(ticks_to_cut(treasure, manner))
  churn
}

// A difference between two seas travels outward, so each ring is allowed more than the last.
spec fn are_close(a: Sea, b: Sea, slack: Int) -> Bool {
  every ring in 0..ring_count { (a.turns[ring] - b.turns[ring]).abs() <= (ring + 1) * slack }
}

spec fn tightened(slack: Int) -> Int {
  if slack > 1000 { slack - slack / 500 } else { slack }
}

spec fn slack_after(ticks: Int) -> Int {
  claim result >= 900

  if ticks <= 0 { 2 * widest_turn } else { tightened(slack_after(ticks - 1)) }
}

proof fn seas_draw_together(a: Sea, b: Sea, spin: Int, slack: Int) {
  require -fastest_draw <= spin <= fastest_draw and slack >= 900 and are_close(a, b, slack)

  claim are_close(a.stirred(spin), b.stirred(spin), tightened(slack))
}

// For as long as the slack is over `floor`, each tick takes at least a 500th of that off it.
proof fn slack_falls(from: Int, ticks: Int, floor: Int) {
  require from >= 0 and ticks >= 0 and floor >= 1000

  claim slack_after(from + ticks) <= max(floor, slack_after(from) - ticks * (floor / 500))

  if ticks > 0 { slack_falls(from, ticks - 1, floor) }
}

// So it halves in every 500 ticks.
proof fn slack_halves(times: Int) {
  require 0 <= times <= 12

  claim slack_after(500 * times) <= 8_192_000 >> times

  if times > 0 {
    slack_halves(times - 1)
    slack_falls(500 * (times - 1), 500, 8_192_000 >> times)
  }
}

proof fn slack_runs_out(ticks: Int) {
  require ticks >= settling_ticks

  claim slack_after(ticks) <= 2000

  // Twelve halvings are enough, which is where `settling_ticks` comes from.
  slack_halves(12)
  slack_falls(settling_ticks, ticks - settling_ticks, 2000)
}
