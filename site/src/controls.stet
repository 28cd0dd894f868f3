// The buttons in the picture's border.
import icons { Icon }
import widgets/dialog
import widgets/tooltips
import ./keeping
import ./play
import ./sound

pub view Controls() {
  var is_reading = false

  <div class="controls">
    <IconButton
      label="Sound"
      icon={if sound.is_on { icons.volume_2 } else { icons.volume_x }}
      aria-pressed={sound.is_on}
      on.click={sound.toggle()}
    />
    <IconButton label="The story" icon={icons.book_open} on.click={@is_reading = true}/>
    <IconButton label="Begin again" icon={icons.rotate_ccw} on.click={await begin_again()}/>
    if @is_reading { <Tale on.close={@is_reading = false}/> }
    <dialog.ConfirmDialog/>
    <tooltips.Tooltips/>
  </div>
}

view IconButton(label: Str, icon: icons.Drawing, ...button) {
  <button class="icon ghost" aria-label={label} data-tip={label} ...><Icon name={icon}/></button>
}

fn begin_again() {
  if play.story.progress().has_won() or keeping.load().has_won() {
    is_sure = await dialog.confirm(
      "Begin again?",
      detail: "All the tellings will go, and all that you have raised will return to the sea.",
      accept: "Return it to the sea",
      decline: "Keep churning",
    )
    if not is_sure { return }
  }

  play.begin_again()
}

view Tale(on.close) {
  <dialog.Dialog class="tale" aria-labelledby="tale-title" on.close={on.close()}>
    <h2 id="tale-title" tabindex="-1" autofocus>"The churning of the ocean"</h2>
    <p>
      "The devas had lost their strength, and only the nectar hidden in the ocean of milk could "
      "restore it. Vishnu counseled them to make peace with their rivals, the asuras, and to churn "
      "the ocean together."
    </p>
    <p>
      "Mount Mandara was their churning rod, and Vasuki, king of the serpents, agreed to be their "
      "rope. When the mountain began to sink, Vishnu became the tortoise Kurma and bore it on his "
      "back."
    </p>
    <p>
      "The first thing to rise was poison. Shiva drank it for the sake of every living thing, and "
      "is called Nilakantha, the blue-throated. Then came the treasures, and the goddess Lakshmi, "
      "and at last the physician Dhanvantari, carrying the nectar."
    </p>
    <p class="source">
      "This is the Samudra Manthana, a sacred Hindu story that is told in the Mahabharata and the "
      "Puranas. The tellings differ in what rose, and in what order. This page shows only a part, "
      "and the orders of its three tellings are its own, and not scripture's."
    </p>
    <h3>"How to churn"</h3>
    <p>
      "Lead Vasuki twice around the mountain. Then move left to draw him out, and right to let the "
      "devas haul him back, or hold and release the ← key. Slow strokes reach the outer rings, and "
      "quick ones stir only the nearest. When the holes have met three times, the treasure rises."
    </p>
    <button class="primary" on.click={on.close()}>"Back to the sea"</button>
  </dialog.Dialog>
}
