// What the page says at each point of the story.
import ./rules/churn { Churn }
import ./rules/coach { Advice }
import ./rules/story { Story }
import ./rules/telling { Telling }
import ./rules/treasure { Treasure }

pub data Caption { headline: Text, detail: Text }

pub fn caption(story: Story) -> Caption {
  match story.act {
    :leading => Caption {
      headline: if story.winding.turns() < 1.0 {
        "Lead Vasuki twice around the mountain."
      } else {
        "Once more around."
      },
      detail: "The great serpent follows your pointer or your finger. Or hold the ← key.",
    }
    :tightening(_, _) => Caption {
      headline: "His coils close on Mount Mandara.",
      detail: "The asuras take hold at his neck, and the devas at his tail.",
    }
    :churning => churning_caption(story)
  }
}

fn churning_caption(story: Story) -> Caption {
  telling = story.churn.telling
  match story.churn.phase() {
    :seeking(treasure) => Caption {
      headline: clue(telling, treasure, is_slower(story.churn, treasure)),
      detail: hint(story),
    }
    :rising(treasure) => Caption { headline: title(treasure), detail: legend(treasure) }
    :finished => Caption {
      headline: if telling.next() is none {
        "The nectar is won, and all three tellings are told."
      } else {
        "The nectar is won, and morning comes."
      },
      detail: "Neither side could have raised it alone. Churn on for as long as you like.",
    }
  }
}

pub fn hint(story: Story) -> Str {
  match story.coach.hint(story.churn) {
    :met_once => "The holes met. Twice more."
    :met_twice => "They met again. Once more."
    :how_to_stroke if story.is_lamp_lit() =>
      "Draw him out to the left flag and ease back, in time with the lamp."
    :how_to_stroke => "Go from flag to flag, and watch the holes."
    :advice(advice) => say(advice)
  }
}

pub table say(advice: Advice) -> Str {
  :longer     => "Longer strokes. Go all the way from flag to flag."
  :shorter    => "Shorter strokes. Turn at the flags."
  :slower     => "More slowly."
  :quicker    => "More quickly."
  :smoother   => "More smoothly. Turn at each flag, without resting."
  :evener     => "More evenly. Keep one speed, out and back."
  :evener_key => "More evenly. Hold the key, and release it for just as long."
  :steady     => "That is the rhythm. Hold it while the sea follows."
}

pub table name(telling: Telling) -> Str {
  :first  => "First telling"
  :second => "Second telling"
  :third  => "Third telling"
}

// Whether a treasure takes slower strokes than the one that rose last.
fn is_slower(churn: Churn, treasure: Treasure) -> Bool {
  last = churn.raised().last() else return false
  churn.telling.milliseconds(treasure) > churn.telling.milliseconds(last)
}

// "Brisk" is about 2 seconds a stroke, "easy" 3, "unhurried" 4, and "slow" 5 or more. A changed
// order can make a comparison false, and then the clue does without it.
table clue(telling: Telling, treasure: Treasure, is_slower: Bool) -> Str {
  _       | :poison   | _     => "Something dark lies near. Brisk strokes will stir it."
  _       | :conch    | _     => "Something small lies close in. Make short, quick strokes."
  :first  | :moon     | true  => "Something pale lies further out. Slow to an easy swing."
  :first  | :moon     | false => "Something pale waits for an easy swing."
  :first  | :cow      | _     => "Something gentle waits for long, unhurried strokes."
  :first  | :elephant | _     => "Something vast reaches the outer rings. Go long and slow."
  :first  | :tree     | _     => "Something is rooted deep. Pull long and briskly."
  :first  | :nectar   | _     => "One thing remains. Draw as slowly as a deep breath."
  :second | :tree     | _     => "Something is rooted deep. Pull long, with an easy swing."
  :second | :elephant | true  => "Something vast lies further out. Go long and unhurried."
  :second | :elephant | false => "Something vast waits for long, unhurried strokes."
  :second | :moon     | false => "Something pale lies nearer in. Quicken to a brisk swing."
  :second | :moon     | true  => "Something pale waits for a brisk swing."
  :second | :cow      | _     => "Something gentle waits for long, slow strokes."
  :second | :nectar   | _     => "One thing remains. Draw as slowly as your deepest breath."
  :third  | :elephant | _     => "Something vast lies far out. Go long and very slow."
  :third  | :moon     | false => "Something pale lies nearer in. Make unhurried strokes."
  :third  | :moon     | true  => "Something pale waits for unhurried strokes."
  :third  | :tree     | _     => "Something is rooted deep. Pull long and very briskly."
  :third  | :cow      | _     => "Something gentle waits for a long, easy swing."
  :third  | :nectar   | _     => "One thing remains. Draw long, unhurried strokes."
}

table title(treasure: Treasure) -> Str {
  :poison   => "Halahala, the poison"
  :moon     => "Chandra, the moon"
  :cow      => "Kamadhenu, the cow of plenty"
  :conch    => "Shankha, the conch"
  :elephant => "Airavata, the white elephant"
  :tree     => "Parijata, the flowering tree"
  :nectar   => "Amrita, the nectar of immortality"
}

pub table legend(treasure: Treasure) -> Str {
  :poison   => "It would burn all the worlds. Shiva calmly drinks it, and holds it in his throat."
  :moon     => "He rises cool and bright, and Shiva wears his crescent."
  :cow      => "She grants every wish, and goes to live among the sages."
  :conch    => "Its sound is a blessing, and Vishnu takes it up."
  :elephant => "He is as bright as a cloud, and will carry Indra, king of the devas."
  :tree     => "Its blossoms never fade, and their scent fills heaven."
  :nectar   => "Last of all comes what they churned for."
}

// The picture, for someone who can't see it.
pub fn describe(story: Story) -> Text {
  scene = if story.act == :leading { "Vasuki swims beside" } else { "Vasuki is wound around" }
  raised = story.churn.raised().map(treasure => title(treasure)).join("; ")
  "{scene} Mount Mandara, in the sea of milk."
    + (if raised.is_empty() { "" } else { " Raised: {raised}." })
}
