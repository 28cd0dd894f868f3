import ./playing {
  Stroke, even_stroke, fumble, goals, kept_after, make_strokes, pointer, returning,
}
import ./telling { Telling }
import ./tug { ticks_per_second }

// A pull of any length and speed, which is held for a time and then let go.
data Pull { pixels: Pixels, out: Ticks, held: Ticks, back: Ticks }
type Pixels = Int where 0 <= it <= 260
type Ticks = Int where 1 <= it <= 400

fn Pull.stroke(self) -> LoneStroke {
  far = F64(@pixels)
  LoneStroke {
    before: [],
    out: pointer(@out + @held, tick => far * F64(min(tick + 1, @out)) / F64(@out)),
    back: pointer(@back + 3 * ticks_per_second, tick => far * F64(@back - tick) / F64(@back)),
  }
}

test "no pull after a return wins a meeting" (pull: Pull) {
  set_time_limit(2m)
  for goal in goals {
    kept = kept_after(goal.meetings_before(), telling: goal.telling)
    expect after_return(kept, pull.stroke()).churn.meetings == kept.meetings
  }
}

test "no pull after a press wins a meeting" (telling: Telling, pull: Pull) {
  set_time_limit(2m)
  for place in 1..=4 {
    var story = returning(telling, 3 * place)
    fumble(edit story, 5)
    expect after_press(story, pull.stroke()).churn.meetings == 3 * place
  }
}

test "no pull wins a meeting after a trembling rest, wherever that was" (spot: Pixels, pull: Pull) {
  set_time_limit(2m)
  for goal in goals {
    var story = returning(goal.telling, goal.meetings_before())
    make_strokes(edit story, Stroke { ..even_stroke(30, 400), from: F64(spot) }, 25)
    rest = pointer(goal.rhythm().period, tick => F64(spot + tick / 6 % 2 * 20))
    stroke = LoneStroke { ..pull.stroke(), before: List.filled(ticks_per_second, Hand.away) }
    expect after_rest(story, spot * pixel, rest, stroke)?.churn.meetings == story.churn.meetings
  }
}
