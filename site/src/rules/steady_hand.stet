// The proof that every treasure can be raised by a steady hand, once the serpent is wound, however
// the sea has been stirred since. It plays as the page does, by giving `Story.tick` a pointer. The
// page never runs this file.
//
// Two seas that get the same strokes draw together. One of them is the player's, and the other is
// the one that the treasure was cut from, so the player's holes have to line up.
import ./churn { all_meetings, treasure_after }
import ./cut { cut_for, rehearsed, settling_ticks, ticks_to_cut, tolerance }
import ./hand { Hand }
import ./order { Swaps }
import ./plane { Point }
import ./rhythm { Manner }
import ./sea { Sea, ring_count, widest_turn }
import ./steady_warm_up { is_on_course, stays_on_course }
import ./story { Story }
import ./telling { Telling }
import ./treasure { Treasure }
import ./tug { fastest_draw, fastest_haul, longest_draw, pixel, ticks_per_second }

const minute = 60 * ticks_per_second

// A story, and how many ticks it has been played for. Only `play` changes either.
pub type Game { pub readonly story: Story, pub readonly ticks: Int = 0 }

fn Game.play(edit self, hand: Hand) {
  @story.tick(hand)
  @ticks += 1
}

fn Game.meetings(self) -> Int { @story.churn.meetings }
fn Game.telling(self) -> Telling { @story.churn.telling }
fn Game.swaps(self) -> Swaps { @story.churn.swaps }

// A pointer that asks for this draw. It aims at the middle of a unit, so rounding can't lose one.
fn pointer_for(wanted: Int) -> Hand {
  claim result is :pointing(_, draw)
    and (draw * F64(pixel)).to_int_clamped() == wanted.clamp(0, longest_draw)

  :pointing(Point { x: 0.0, y: 0.0 }, (F64(wanted.clamp(0, longest_draw)) + 0.5) / F64(pixel))
}

// The hand either slows into each flag or keeps an even speed.
pub fn raise_everything(start: Story, manner: Manner) -> Game {
  require start.winding.is_wound()

  claim every treasure: Treasure { result.story.churn.raised().has(treasure) }
  claim result.ticks <= 4 * ticks_per_second + (all_meetings - start.churn.meetings) * minute

  var game = Game { story: start }
  wait_for_teams(edit game)
  for meeting in start.churn.meetings..all_meetings {
    invariant game.story.act == :churning and game.meetings() == meeting

    // Each meeting so far has taken under a minute.
    invariant game.ticks <= 4 * ticks_per_second + (meeting - start.churn.meetings) * minute

    make_holes_meet(edit game, manner)
  }

  game
}

fn wait_for_teams(edit game: Game) {
  proved require game.story.winding.is_wound()

  claim game.story.act == :churning and game.story.churn == old game.story.churn
  claim game.ticks - old game.ticks < 4 * ticks_per_second

  if game.story.act == :leading { game.play(:away) }
  while game.story.act != :churning {
    invariant game.story.act != :leading and game.story.churn == old game.story.churn
    invariant game.ticks + game.story.ticks_to_wait() - old game.ticks < 4 * ticks_per_second
    decreases game.story.ticks_to_wait()

    game.play(:away)
  }
}

// Lets go for a second, and then keeps the rhythm of the treasure that's sought.
fn make_holes_meet(edit game: Game, manner: Manner) {
  proved require game.story.act == :churning and game.meetings() < all_meetings

  claim game.story.act == :churning and game.meetings() == old game.meetings() + 1
  claim game.ticks - old game.ticks < minute

  meetings = game.meetings()
  let_go(edit game)
  if game.meetings() == meetings
      and treasure_after(game.telling(), game.swaps(), meetings) is some(treasure) {
    keep_rhythm(edit game, treasure, manner)
  }
}

// Waits for the gods to haul him back, unless the holes happen to meet first.
fn let_go(edit game: Game) {
  proved require game.story.act == :churning

  claim game.story.act == :churning and game.ticks - old game.ticks <= ticks_per_second
  claim game.meetings() == old game.meetings() + 1
    or (game.meetings() == old game.meetings() and game.story.churn.tug.turn == 0)

  meetings = game.meetings()
  for tick in 0..ticks_per_second {
    invariant game.meetings() == meetings
    invariant game.story.churn.tug.turn <= max(0, longest_draw - tick * fastest_haul)

    game.play(:away)
    if game.meetings() > meetings { return }
  }
}

// Strokes until the holes meet.
fn keep_rhythm(edit game: Game, treasure: Treasure, manner: Manner) {
  proved require game.story.act == :churning and game.story.churn.tug.turn == 0
  proved require treasure_after(game.telling(), game.swaps(), game.meetings()) == some(treasure)

  claim game.story.act == :churning and game.meetings() == old game.meetings() + 1
  claim game.ticks - old game.ticks < 59 * ticks_per_second

  (telling, meetings) = (game.telling(), game.meetings())
  rhythm = telling.rhythm(treasure)
  for tick in 0..ticks_to_cut(telling, treasure, manner) {
    invariant game.story.act == :churning and game.ticks == old game.ticks + tick
    invariant game.telling() == telling and game.swaps() == old game.swaps()
    invariant game.meetings() == meetings and game.story.churn.ticks_since_meeting >= tick
    invariant game.story.churn.ticks_since_swap >= tick
    invariant game.story.churn.cut == cut_for(telling, treasure)
    invariant game.story.churn.tug == rehearsed(rhythm, manner, tick).0
    invariant are_close(game.story.churn.sea, rehearsed(rhythm, manner, tick).1, slack_after(tick))
    invariant is_on_course(game.story.churn.warm_up, rhythm, tick)
    invariant tick < settling_ticks or not game.story.churn.is_lined_up()

    spec before = game.story.churn
    wanted = rhythm.draw_at(tick, manner: manner)
    game.play(pointer_for(wanted))
    if game.meetings() > meetings { return }

    // The pointer has drawn him just as the rehearsal did.
    prove game.story.churn.tug == before.tug.pulled(wanted)
    proof stays_on_course(before.warm_up, telling, treasure, manner, tick)
    proof seas_draw_together(
      before.sea,
      rehearsed(rhythm, manner, tick).1,
      game.story.churn.tug.turn - before.tug.turn,
      slack_after(tick),
    )
  }

  proof slack_runs_out(ticks_to_cut(telling, treasure, manner))

  // By now the holes would have met, so the loop never gets this far.
  spec settled = rehearsed(rhythm, manner, ticks_to_cut(telling, treasure, manner)).1
  prove settled == game.story.churn.cut.slowing or settled == game.story.churn.cut.even
  prove game.story.churn.sea.distance_to(settled) <= tolerance
}

// A difference between two seas travels outward, so each ring is allowed more than the last.
spec fn are_close(a: Sea, b: Sea, slack: Int) -> Bool {
  every ring in 0..ring_count { (a.turns[ring] - b.turns[ring]).abs() <= (ring + 1) * slack }
}

spec fn tightened(slack: Int) -> Int {
  if slack > 1000 { slack - slack / 500 } else { slack }
}

spec fn slack_after(ticks: Int) -> Int {
  claim result >= 900

  if ticks <= 0 { 2 * widest_turn } else { tightened(slack_after(ticks - 1)) }
}

proof fn seas_draw_together(a: Sea, b: Sea, spin: Int, slack: Int) {
  require -fastest_draw <= spin <= fastest_draw and slack >= 900 and are_close(a, b, slack)

  claim are_close(a.stirred(spin), b.stirred(spin), tightened(slack))
}

// For as long as the slack is over `floor`, each tick takes at least a 500th of that off it.
proof fn slack_falls(from: Int, ticks: Int, floor: Int) {
  require from >= 0 and ticks >= 0 and floor >= 1000

  claim slack_after(from + ticks) <= max(floor, slack_after(from) - ticks * (floor / 500))

  if ticks > 0 { slack_falls(from, ticks - 1, floor) }
}

// So it halves in every 500 ticks.
proof fn slack_halves(times: Int) {
  require 0 <= times <= 12

  claim slack_after(500 * times) <= 8_192_000 >> times

  if times > 0 {
    slack_halves(times - 1)
    slack_falls(500 * (times - 1), 500, 8_192_000 >> times)
  }
}

proof fn slack_runs_out(ticks: Int) {
  require ticks >= settling_ticks

  claim slack_after(ticks) <= 2000

  // Twelve halvings are enough, which is where `settling_ticks` comes from.
  slack_halves(12)

  // It never grows again.
  slack_falls(settling_ticks, ticks - settling_ticks, 2000)
}
