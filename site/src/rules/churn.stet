// The churning: the tug turns the mountain, the mountain stirs the sea, and each time that the
// rings' holes meet, the treasure that they picture comes a step closer to lifting out.
import ./cut { Cut, cut_for, tolerance }
import ./order { Swaps, can_swap_at, last_swap, no_swaps, order_of, swapped_at }
import ./rhythm { Rhythm }
import ./sea { Sea }
import ./telling { Telling }
import ./treasure { Treasure }
import ./tug { Tug, ticks_per_second }
import ./warm_up { WarmUp }

pub const meetings_to_raise = 3
pub const all_meetings = meetings_to_raise * Treasure.all.size

// A meeting that was this many ticks ago is no longer news, and any rising that it began is over.
const long_ago = 60 * ticks_per_second

pub type Phase = seeking(Treasure) | rising(Treasure) | finished

pub type Churn {
  pub readonly telling: Telling,
  pub readonly swaps: Swaps,
  pub readonly tug: Tug,
  pub readonly sea: Sea,
  pub readonly warm_up: WarmUp,
  // The cut of the treasure that's sought.
  pub readonly cut: Cut,
  pub readonly meetings: Int,
  pub readonly ticks_since_meeting: Int,
  pub readonly ticks_since_swap: Int,
}
  claim 0 <= @meetings <= all_meetings and @ticks_since_meeting >= 0 and @ticks_since_swap >= 0
  claim if treasure_after(@telling, @swaps, @meetings) is some(treasure) {
    @cut == cut_for(@telling, treasure)
  }
  // Nothing has been put off before it was sought.
  claim last_swap(@swaps) <= place_reached(@meetings, @rising() is not none)

pub fn Churn.new(telling: Telling) -> Churn {
  claim result.telling == telling and result.swaps == no_swaps and result.meetings == 0

  // Unlike a return, a new churning makes the holes wait for half a stroke, as a meeting does.
  Churn { ..Churn.resumed(telling, no_swaps, 0, false), ticks_since_meeting: 0 }
}

// The churning as it's found on a return: he's at rest, and the sea is still.
pub fn Churn.resumed(telling: Telling, swaps: Swaps, meetings: Int, is_rising: Bool) -> Churn {
  require 0 <= meetings <= all_meetings and last_swap(swaps) <= place_reached(meetings, is_rising)

  Churn {
    telling,
    swaps,
    tug: Tug(),
    sea: Sea.still(),
    warm_up: WarmUp(0),
    cut: cut_for(telling, treasure_after(telling, swaps, meetings) else Treasure.nectar),
    meetings,
    ticks_since_meeting: if is_rising { 0 } else { long_ago },
    ticks_since_swap: long_ago,
  }
}

pub fn treasure_after(telling: Telling, swaps: Swaps, meetings: Int) -> Treasure? {
  order_of(telling, swaps).get(meetings / meetings_to_raise)
}

// The place in the order of the treasure that's sought or rising.
pub fn place_reached(meetings: Int, is_rising: Bool) -> Int {
  meetings / meetings_to_raise - (if is_rising { 1 } else { 0 })
}

pub fn Churn.order(self) -> List<Treasure> { order_of(@telling, @swaps) }

// The treasures that have left the sea, including one that's still rising.
pub fn Churn.raised(self) -> List<Treasure> {
  claim if result.first() is some(first) { first == :poison }
  claim if result.has(:nectar) {
    result.last() == some(Treasure.nectar) and every treasure: Treasure { result.has(treasure) }
  }

  claim every treasure: Treasure { result.count(other => other == treasure) <= 1 }

  // Each takes three meetings, and keeps its place as the others are added.
  claim 3 * result.size <= @meetings < 3 * (result.size + 1)
  claim every place, treasure in result { treasure == @order()[place] }

  @order()[..@meetings / meetings_to_raise]
}

pub fn Churn.phase(self) -> Phase {
  // What's shown agrees with what's been raised, and the holes are cut for what's sought.
  claim match result {
    :seeking(treasure) =>
      treasure == @order()[@raised().size] and @cut == cut_for(@telling, treasure)
    :rising(treasure) => @raised().last() == some(treasure)
    :finished => @raised().size == Treasure.all.size
  }

  if @rising() is some(treasure) { return :rising(treasure) }
  if treasure_after(@telling, @swaps, @meetings) is some(treasure) {
    :seeking(treasure)
  } else {
    :finished
  }
}

fn Churn.rising(self) -> Treasure? {
  if @meetings == 0 or @meetings % meetings_to_raise != 0 { return none }
  treasure = try treasure_after(@telling, @swaps, @meetings - 1)
  if @ticks_since_meeting < treasure.rising_ticks() { treasure } else { none }
}

// The rhythm of the treasure that's sought next. After the last, any gentle one will do.
pub fn Churn.rhythm(self) -> Rhythm {
  @telling.rhythm(treasure_after(@telling, @swaps, @meetings) else Treasure.moon)
}

pub fn Churn.is_lined_up(self) -> Bool { @cut.distance_from(@sea) <= tolerance }

// The holes stay together for several ticks, and that's only one meeting. After a swap, the sea may
// be passing through the new picture by chance, and that's no meeting at all. Nor is it one when a
// lone stroke carries the holes past their places.
fn Churn.awaits_meeting(self) -> Bool {
  :seeking(treasure) = @phase() else return false
  @warm_up.is_done()
    and min(@ticks_since_meeting, @ticks_since_swap) >= @telling.rhythm(treasure).period / 2
}

// The churning one tick later, when the hand asks for Vasuki to be drawn out by `wanted`.
pub fn Churn.after_tick(self, wanted: Int) -> Churn {
  claim result.telling == @telling and result.swaps == @swaps

  // Only the serpent turns the mountain, and only the mountain stirs the sea.
  claim result.tug == @tug.pulled(wanted)
  claim result.sea == @sea.stirred(result.tug.turn - @tug.turn)

  // Nothing that's been won is lost, and nothing is won unless the holes line up.
  claim result.meetings == @meetings or result.meetings == @meetings + 1
  claim result.meetings == @meetings
    or result.sea.distance_to(@cut.slowing) <= tolerance
    or result.sea.distance_to(@cut.even) <= tolerance

  // Holes that linger together aren't counted again until half a stroke has passed, and nor are
  // any for half a stroke after a swap.
  claim result.ticks_since_swap == @ticks_since_swap + 1
  claim result.ticks_since_meeting
    == if result.meetings > @meetings { 0 } else { @ticks_since_meeting + 1 }
  claim if result.meetings > @meetings {
    treasure_after(@telling, @swaps, @meetings) is some(treasure)
      and @ticks_since_meeting + 1 >= @telling.rhythm(treasure).period / 2
      and @ticks_since_swap + 1 >= @telling.rhythm(treasure).period / 2
  }

  // Holes count only once the warm-up is done.
  claim result.warm_up == @warm_up.after_tick(result.tug.turn, @rhythm().period)
  claim if result.meetings > @meetings { result.warm_up.is_done() }

  // No stroke cuts a rising short, so Shiva always has time to drink the poison.
  claim if result.meetings > @meetings and @phase() is :rising(treasure) {
    @ticks_since_meeting + 1 >= treasure.rising_ticks()
  }

  // At any other time, holes that have lined up are counted.
  claim if @phase() is :seeking(treasure)
      and result.warm_up.is_done()
      and @ticks_since_meeting >= @telling.rhythm(treasure).period / 2
      and @ticks_since_swap >= @telling.rhythm(treasure).period / 2 {
    (result.meetings > @meetings) == (@cut.distance_from(result.sea) <= tolerance)
  }

  pulled = @tug.pulled(wanted)
  next = Churn {
    ..copy self,
    tug: pulled,
    sea: @sea.stirred(pulled.turn - @tug.turn),
    warm_up: @warm_up.after_tick(pulled.turn, @rhythm().period),
    ticks_since_meeting: @ticks_since_meeting + 1,
    ticks_since_swap: @ticks_since_swap + 1,
  }

  if next.awaits_meeting() and next.is_lined_up() { next.after_meeting() } else { next }
}

fn Churn.after_meeting(self) -> Churn {
  proved require @meetings < all_meetings

  meetings = @meetings + 1
  cut = match treasure_after(@telling, @swaps, meetings) {
    some(treasure) if meetings % meetings_to_raise == 0 => cut_for(@telling, treasure)
    else => @cut
  }

  Churn { ..self, cut, meetings, ticks_since_meeting: 0 }
}

// Whether the treasure that's sought is free to change places with the next.
pub fn Churn.can_swap(self) -> Bool {
  @phase() is :seeking(_)
    and @meetings % meetings_to_raise == 0
    and can_swap_at(@meetings / meetings_to_raise)
}

pub fn Churn.after_swap(self) -> Churn {
  proved require @can_swap()

  place = @meetings / meetings_to_raise
  swaps = swapped_at(@swaps, place)
  cut = cut_for(@telling, order_of(@telling, swaps)[place])
  Churn { ..copy self, swaps, cut, warm_up: WarmUp(@tug.turn), ticks_since_swap: 0 }
}
