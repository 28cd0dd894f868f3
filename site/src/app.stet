import ./controls { Controls }
import ./keeping
import ./layout
import ./play
import ./rules/churn { meetings_to_raise }
import ./rules/treasure { Treasure }
import ./speaker { Speaker, WebAudio }
import ./stage { Stage }
import ./words

with Speaker = WebAudio {}

// Only Begin again takes the kept story backward, since `keeping.save` never does.
claim never uses Storage.set except [keeping.save, keeping.wipe]
claim never uses keeping.wipe except [controls.begin_again]

const draw_key = "ArrowLeft"

// With Alt or Command, the same key is the browser's Back.
fn press_key(event: KeyEvent) {
  if event.key != draw_key or event.alt or event.meta { return }
  event.prevent_default()
  play.hear(:key_down)
}

view Page() {
  <main
    class="dark"
    on.keydown={press_key(event)}
    on.keyup={if event.key == draw_key { play.hear(:key_up) }}
  >
    <div class="stage">
      <Stage/>
      if play.story.next_telling() is not none {
        <button class="primary again" on.click={play.tell_again()}>"Tell it again"</button>
      }
      if play.story.can_put_off() { <TryAnother/> }
      <p class="unkept" role="status">
        if keeping.has_failed { "The story can't be kept in this browser." }
      </p>
    </div>
    <footer>
      <hgroup>
        <h1>"The Serpent and the Mountain"</h1>
        <p class="telling">{words.name(play.story.churn.telling)}</p>
        <Tally/>
      </hgroup>
      <Inscription/>
      <Controls/>
    </footer>
  </main>
}

view TryAnother() {
  live perch = layout.perch(stage.picture_size.0, stage.picture_size.1)

  <button
    class="primary another"
    class.perched={@perch is not none}
    style.bottom={if @perch is some(at) { "calc(50% - {at.drop}cqw + {at.gap}px)" } else { none }}
    on.click={play.put_off()}
  >
    "Try another first"
  </button>
}

view Inscription() {
  live caption = words.caption(play.story)

  <div class="inscription">
    <p class="headline" role="status">{@caption.headline}</p>
    <p class="detail" role="status">{@caption.detail}</p>
  </div>
}

// There's a bead for each treasure, which fills a little more each time that its holes meet.
view Tally() {
  live meetings = play.story.churn.meetings
  live raised = play.story.churn.raised().size

  <p class="tally" role="img" aria-label="{@raised} of {Treasure.all.size} raised">
    for place in 0..Treasure.all.size {
      met = (@meetings - place * meetings_to_raise).clamp(0, meetings_to_raise)
      <span style.background-size="100% {100 * met / meetings_to_raise}%"></span>
    }
  </p>
}
