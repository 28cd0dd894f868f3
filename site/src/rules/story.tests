import ./plane { point }
import ./playing { is_whole }
import ./tug { pixel }

fn Story.play(edit self, hand: Hand, ticks: Int) {
  for _ in 0..ticks { @tick(hand) }
}

fn ready_to_churn() -> Story {
  var story = Story()
  while story.act != :churning { story.tick(:holding_key) }
  story
}

test "he keeps his length, and never jumps, from the first tick until he's wound" {
  var story = Story(), before = story.serpent()
  while story.act != :churning {
    story.tick(:holding_key)
    now = story.serpent()
    expect is_whole(now)
    for i, joint in now.joints {
      expect (joint.on_stage() - before.joints[i].on_stage()).length() < 40.0
    }

    before = now
  }
}

test "drawing him out turns the mountain, and when the hand leaves the gods haul him back" {
  var story = ready_to_churn()
  story.play(:pointing(point(-700.0, -200.0), 150.0), 120)
  expect story.churn.tug.turn == 150 * pixel
  story.play(:away, 120)
  expect story.churn.tug.turn == 0
}

test "his head rises and falls with the pointer, without turning the mountain" {
  var story = ready_to_churn()
  story.play(:pointing(point(-540.0, -400.0), 0.0), 120)
  raised = story.serpent().head()
  story.play(:pointing(point(-540.0, 100.0), 0.0), 120)
  expect story.serpent().head().y > raised.y + 30.0 and story.churn.tug.turn == 0
}

test "one key, pressed and let go in time, raises every treasure within five minutes" {
  var story = ready_to_churn()
  for tick in 0..300 * ticks_per_second {
    period = story.rhythm().period
    story.tick(if tick % period < period / 2 { :holding_key } else { :released_key })
  }

  expect story.churn.phase() == :finished
}
