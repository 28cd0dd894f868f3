// How far a story has got, which is all that's kept of it from one visit to the next.
import json { Json }
import ./churn { all_meetings, meetings_to_raise }
import ./coils { Twist }
import ./telling { Telling }

// There's no `twist` until the churning begins. Text that breaks the `where` can't be read.
pub data Progress { telling: Telling, twist: Twist?, meetings: Int, is_rising: Bool }
  where 0 <= meetings <= all_meetings
    and (meetings == 0 or twist is not none)
    and (not is_rising or (meetings > 0 and meetings % meetings_to_raise == 0))

pub Progress is Json { is_saved = true }

pub fn start_of(telling: Telling) -> Progress {
  Progress { telling, twist: none, meetings: 0, is_rising: false }
}

// Whatever is missing, unreadable or impossible counts as the first telling's start.
pub fn read(kept: Str?) -> Progress {
  json.try_decode<Progress>(kept else "") else start_of(:first)
}

pub proof fn reads_back(progress: Progress) { claim read(json.encode(progress)) == progress }
