// How far a story has got, which is all that's kept of it from one visit to the next.
import json { Json }
import ./churn { all_meetings, meetings_to_raise, place_reached }
import ./coils { Twist }
import ./order { Swaps, last_swap, no_swaps }
import ./telling { Telling }

// There's no `twist` until the churning begins. Text that breaks the `where` can't be read.
pub data Progress {
  telling: Telling,
  twist: Twist?,
  meetings: Int,
  is_rising: Bool,
  swaps: Swaps = no_swaps,
}
  where 0 <= meetings <= all_meetings
    and (meetings == 0 or twist is not none)
    and (not is_rising or (meetings > 0 and meetings % meetings_to_raise == 0))
    and last_swap(swaps) <= place_reached(meetings, is_rising)

pub Progress is Json { is_saved = true }

pub fn start_of(telling: Telling) -> Progress {
  Progress { telling, twist: none, meetings: 0, is_rising: false, swaps: no_swaps }
}

// Whatever is missing, unreadable or impossible counts as the first telling's start.
pub fn read(kept: Str?) -> Progress {
  json.try_decode<Progress>(kept else "") else start_of(:first)
}

pub proof fn reads_back(progress: Progress) { claim read(json.encode(progress)) == progress }

pub fn Progress.is_behind(self, other: Progress) -> Bool {
  // The later telling is further, and then the more meetings.
  claim if @telling != other.telling { result == (Int(@telling) < Int(other.telling)) }
  claim if @telling == other.telling and @meetings != other.meetings {
    result == (@meetings < other.meetings)
  }

  @rank() < other.rank()
}

fn Progress.rank(self) -> (Int, Int, Bool, Bool) {
  (Int(@telling), @meetings, @twist is not none, not @is_rising)
}

// Whether it has a meeting or a finished telling to lose.
pub fn Progress.has_won(self) -> Bool { @meetings > 0 or @telling != :first }

// Whether a tab's story takes the place of the kept one, which was at least as far as `last_safe`.
pub fn should_save(now: Progress, is_meeting: Bool, last_safe: Progress, kept: Progress) -> Bool {
  // No save loses a telling, a meeting or a winding, or has a finished rising play again.
  claim if result { Int(now.telling) >= Int(kept.telling) }
  claim if result and now.telling == kept.telling {
    now.meetings >= kept.meetings and (now.twist is not none or kept.twist is none)
  }

  claim if result and now.telling == kept.telling and now.meetings == kept.meetings {
    kept.is_rising or not now.is_rising
  }

  // The further story is saved, except that only a meeting brings back one that's been wiped.
  claim if kept.is_behind(now) { result == (is_meeting or not kept.is_behind(last_safe)) }

  was_wiped = kept.is_behind(last_safe)
  not now.is_behind(kept) and (is_meeting or not was_wiped)
}
