// The whole story, a tick at a time: Vasuki is led round the mountain, his coils tighten as the
// teams take hold, and then the sea is churned.
import ./churn { Churn }
import ./coach { Coach }
import ./coils { Twist, coiled }
import ./hand { Hand, resting_rear }
import ./plane { ease, mix }
import ./progress { Progress, start_of }
import ./sea { Sea }
import ./serpent { Serpent }
import ./telling { Telling }
import ./treasure { Treasure }
import ./tug { Tug, ticks_per_second }
import ./winding { Winding }

const tightening_ticks = 3 * ticks_per_second

// The most that a joint moves in a tick while the coils tighten, in pixels.
const fastest_tightening = 36.0

const unaided_tries = 5

pub type Act = leading | tightening(ticks: Int, pose: Serpent) | churning

pub type Story {
  pub readonly act: Act,
  pub readonly winding: Winding,
  pub readonly churn: Churn,
  pub readonly coach: Coach,
  // How long it is since the search for a treasure began or was resumed. The lamp swings by this
  // clock, the track fades in by it, and the holes open by it.
  pub readonly search_ticks: Int,
  // The angle through which his neck curls up.
  rear: F64,
}
  // The mountain doesn't turn, and nothing rises, until the coils have gripped it.
  claim @act == :churning or (@churn.tug.turn == 0 and @churn.meetings == 0)
  claim @act == :churning or @churn.sea == Sea.still()
  claim if @act is :tightening(ticks, _) { 0 <= ticks <= tightening_ticks }
  // The coils grip it only once he's been led round it.
  claim @act == :leading or @winding.is_wound()

pub fn Story.new(telling: Telling) -> Story {
  claim result.act == :leading and result.progress() == start_of(telling)

  Story {
    act: :leading,
    winding: Winding(),
    churn: Churn(telling),
    coach: Coach(0),
    search_ticks: 0,
    rear: resting_rear,
  }
}

// The story as it's found on a return.
pub fn Story.resumed(kept: Progress) -> Story {
  // Leaving and returning wins nothing, and loses nothing.
  claim result.progress() == kept
  claim result.act == (if kept.twist is none { Act.leading } else { Act.churning })
  claim result.churn.tug == Tug() and result.churn.sea == Sea.still()

  // A rising that was cut short plays from its start, and the tries and the advice start afresh.
  claim if kept.is_rising { result.churn.ticks_since_meeting == 0 }
  claim result.coach.tries == 0 and result.coach.advice is none

  twist = kept.twist else return Story(kept.telling)
  Story {
    act: :churning,
    winding: Winding.wound(twist),
    churn: Churn.resumed(kept.telling, kept.swaps, kept.meetings, kept.is_rising),
    coach: Coach(0),
    search_ticks: 0,
    rear: resting_rear,
  }
}

pub fn Story.progress(self) -> Progress {
  Progress {
    telling: @churn.telling,
    twist: if @act == :churning { @winding.twist() } else { none },
    meetings: @churn.meetings,
    is_rising: @churn.phase() is :rising(_),
    swaps: @churn.swaps,
  }
}

pub fn Story.tick(edit self, hand: Hand) {
  // The churning gets the hand on every tick once it has begun, and nothing else ever changes it.
  claim if old @act == :churning {
    @act == :churning
      and @churn == (old @churn).after_tick(hand.wanted_draw(old @churn.tug, old @churn.rhythm()))
  } else {
    @churn == old @churn
  }

  // Nothing that's been won is lost.
  claim old @churn.meetings <= @churn.meetings <= old @churn.meetings + 1
  claim @churn.swaps == old @churn.swaps
  claim @churn.telling == old @churn.telling and not @progress().is_behind(old @progress())

  // A wound serpent is never left swimming, and then the churning comes whatever the hand does.
  claim (@act == :leading) == not @winding.is_wound()
  claim if old @act != :leading {
    identical(@winding, old @winding) and @ticks_to_wait() == max(old @ticks_to_wait() - 1, 0)
  }

  match @act {
    :leading => @lead(hand)
    :tightening(ticks, pose) if ticks < tightening_ticks => {
      @act = :tightening(ticks + 1, @tightened(pose, ticks + 1))
    }
    :tightening(_, _) => @act = :churning
    :churning => @pull(hand)
  }
}

// How long a wound serpent still has to wait for the churning.
pub spec fn Story.ticks_to_wait(self) -> Int {
  if @act is :tightening(ticks, _) { tightening_ticks + 1 - ticks } else { 0 }
}

fn Story.lead(edit self, hand: Hand) {
  proved require @act == :leading

  match hand {
    :pointing(at, _) => @winding.follow(at)
    :holding_key => @winding.follow(@winding.way_round())
    :away | :released_key => {}
  }

  if @winding.is_wound() { @act = :tightening(0, @winding.serpent()) }
}

// The ends of a blend can whip round, so he follows it at a limited speed.
fn Story.tightened(self, pose: Serpent, ticks: Int) -> Serpent {
  share = ease(F64(ticks) / F64(tightening_ticks), 0.0, 0.75)
  pose.moved_toward(@winding.serpent().blended(@wound_pose(), share), fastest_tightening)
}

fn Story.pull(edit self, hand: Hand) {
  proved require @act == :churning

  wanted = hand.wanted_draw(@churn.tug, @churn.rhythm())
  @churn = @churn.after_tick(wanted)
  @rear = mix(@rear, hand.wanted_rear(), 0.05)
  if @churn.phase() is :seeking(_) {
    @search_ticks += 1
    @coach.watch(
      @churn.tug.turn,
      wanted,
      @churn.rhythm(),
      is_by_key: hand is :holding_key | :released_key,
    )
  } else {
    @restart_search()
  }
}

fn Story.restart_search(edit self) {
  @coach = Coach(@churn.tug.turn)
  @search_ticks = 0
}

// The telling that can be begun, once the nectar has finished rising.
pub fn Story.next_telling(self) -> Telling? {
  claim (result is not none) == (@churn.phase() == :finished and @churn.telling != :third)
  claim if result is some(next) { Int(next) == Int(@churn.telling) + 1 }

  if @churn.phase() == :finished { @churn.telling.next() } else { none }
}

pub fn Story.sought(self) -> Treasure? {
  if @act == :churning and @churn.phase() is :seeking(treasure) { treasure } else { none }
}

// A lamp shows the pace of the first treasure, and of any other that's proving hard to find.
pub fn Story.is_lamp_lit(self) -> Bool {
  @churn.raised().is_empty() or @coach.tries >= unaided_tries
}

pub fn Story.can_put_off(self) -> Bool {
  // It takes the lamp, and holes that haven't met. The poison stays first, and the nectar last.
  claim result
    == (@sought() is some(treasure)
      and @is_lamp_lit()
      and @churn.meetings == 3 * @churn.raised().size
      and treasure is not :poison | :nectar
      and @churn.order()[@churn.raised().size + 1] != :nectar)

  @is_lamp_lit() and @churn.can_swap()
}

// The treasure that's sought changes places with the next.
pub fn Story.put_off(edit self) {
  spec place = old @churn.raised().size
  spec was = old @churn.order()
  claim if old @can_put_off() {
    @sought() == some(was[place + 1]) and @churn.order()[place + 1] == was[place]
  } else {
    identical(self, old self)
  }

  claim every other, treasure in was {
    other == place or other == place + 1 or @churn.order()[other] == treasure
  }

  // It wins no meeting, loses none, and changes nothing that has been raised.
  claim @churn.meetings == old @churn.meetings and @churn.raised() == old @churn.raised()
  claim @progress() == Progress { ..old @progress(), swaps: @churn.swaps }

  // Vasuki and the sea go on as they were, and the tries and the advice start afresh.
  claim @churn.tug == old @churn.tug and @churn.sea == old @churn.sea
  claim identical(@winding, old @winding) and identical(@rear, old @rear)
  claim if old @can_put_off() {
    @coach.tries == 0 and @coach.advice is none and not @is_lamp_lit()
  }

  // The wait that keeps the sea from winning a meeting by chance begins now.
  claim if old @can_put_off() { @churn.ticks_since_swap == 0 }

  if not @can_put_off() { return }
  @churn = @churn.after_swap()
  @restart_search()
}

// This goes from 0, while he swims free, to 1, once both teams have hold of him.
pub fn Story.tightness(self) -> F64 {
  match @act {
    :leading => 0.0
    :tightening(ticks, _) => F64(ticks) / F64(tightening_ticks)
    :churning => 1.0
  }
}

// The teams reach for him once he has nearly settled.
pub fn Story.hold(self) -> F64 { ease(@tightness(), 0.65, 1.0) }

pub fn Story.serpent(self) -> Serpent {
  match @act {
    :leading => @winding.serpent()
    :tightening(_, pose) => pose
    :churning => @wound_pose()
  }
}

fn Story.wound_pose(self) -> Serpent { coiled(@churn.tug, @winding.twist(), @rear) }
