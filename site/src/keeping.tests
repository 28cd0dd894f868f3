// Reloads, other tabs, and a browser that won't save.
import test_tabs { BrowserTab, TestColor, becomes_true, css, wait }
import ./gestures {
  beads, caption, circle, color_at, is_serpent_at, key_stroke, key_times, open_page, open_small,
  point_to, raise_by_key, reload, wind, wind_by_key,
}
import ./rules/playing { kept_after }

with test_tabs

const lead_him = "Lead Vasuki twice around the mountain."
const poison_rises = "Halahala, the poison"
const seek_moon = "Something pale lies further out. Slow to an easy swing."
const unkept = "The story can't be kept in this browser."

fn meetings(tab: BrowserTab) -> Int { beads(tab).sum(full => (full + 1) / 33) }

// Plays the first telling by the key, and lets go at the meeting that brings it to `count`.
fn play_to(tab: BrowserTab, count: Int) {
  for _ in 0..40 {
    half = key_times[meetings(tab) / 3] / 2
    tab.key_down("left")
    has_met = becomes_true(half, () => meetings(tab) == count)
    tab.key_up("left")
    if has_met or becomes_true(half, () => meetings(tab) == count) { return }
  }

  panic("the holes never met")
}

fn meetings_in_new_tab() -> Int {
  tab = open_small()
  found = meetings(tab)
  tab.close()
  found
}

fn begin_again(tab: BrowserTab) {
  tab.click("Begin again")
  expect tab.has_text(css("dialog"), "All the tellings will go")
  tab.click("Return it to the sea")
}

// The sea's holes, the mountain's crags, the night sky and the coils, which show how he's wound.
fn still_picture(tab: BrowserTab) -> List<TestColor> {
  List.filled_by(12, i => color_at(tab, 40.0 * F64(i - 6), 290.0))
    + List.filled_by(12, i => color_at(tab, 120.0, -200.0 + 10.0 * F64(i)))
    + [color_at(tab, 30.0, -250.0), color_at(tab, -880.0, -120.0)]
}

test "a reload finds him wound and at rest, with the sky, Shiva and the beads as they were" {
  set_time_limit(10m)
  tab = open_small()
  wind_by_key(tab)
  play_to(tab, 7)
  tab.resize(1280, 800)
  point_to(tab, -820.0, -200.0)
  wait(600ms)
  expect is_serpent_at(tab, -700.0, -93.0)
  tab.press_in("Sound", "enter")
  reload(tab)
  wait(1s)
  found = still_picture(tab)
  for reloads in 0..=5 {
    expect tab.stored(:local, "story") == json.encode(kept_after(7))
    expect beads(tab) == [100, 100, 33, 0, 0, 0, 0] and still_picture(tab) == found
    expect is_serpent_at(tab, 600.0, -93.0) and not is_serpent_at(tab, -700.0, -93.0)
    expect color_at(tab, 752.0, -403.0) == TestColor { r: 47, g: 86, b: 181, a: 255 }
    expect color_at(tab, 723.0, -475.0).b > 200 and color_at(tab, -716.0, -432.0).b > 200
    expect caption(tab)[1] == "Go from flag to flag, and watch the holes."
    expect tab.attribute("Sound", "aria-pressed") == "false"
    if reloads < 5 { reload(tab) }
    wait(1s)
  }

  tab.resize(800, 400)
  wait(1m)
  expect meetings(tab) == 7
  expect raise_by_key(tab, 4s) == "Kamadhenu, the cow of plenty"
}

test "the way that he was wound is kept once the churning has begun, and not before" {
  set_time_limit(3m)
  tab = open_page()
  circle(tab, 0, 18)
  expect caption(tab)[0] == "His coils close on Mount Mandara."
  reload(tab)
  expect caption(tab)[0] == lead_him

  if each(true, false) { wind(tab) } else { wind_by_key(tab) }

  // A pointer that's left over the picture would hold his head up.
  tab.hover(css("h1"))
  wait(3s)
  left = still_picture(tab)
  reload(tab)
  wait(1s)
  expect still_picture(tab) == left
}

test "a rising that's cut short plays again from its start, and a finished one doesn't" {
  set_time_limit(3m)
  tab = open_small()
  wind_by_key(tab)
  play_to(tab, 3)
  wait(4s)
  reload(tab)
  wait(10400ms)
  expect caption(tab)[0] == poison_rises
  wait(600ms)
  expect caption(tab)[0] == seek_moon
  tab.reload()
  expect caption(tab)[0] == seek_moon
}

test "the further of two tabs is kept, and one that was wiped saves again at its next meeting" {
  set_time_limit(10m)
  (first, second) = (open_small(kept: kept_after(4)), open_small())
  second.hide()
  play_to(first, 9)
  first.hide()
  second.show()
  play_to(second, 5)
  expect meetings_in_new_tab() == 9

  begin_again(second)
  expect caption(second)[0] == lead_him
  second.hide()
  expect meetings_in_new_tab() == 0

  // The cow finishes rising, which isn't a meeting.
  first.show()
  wait(8s)
  expect caption(first)[0].starts_with("Something small")
  expect first.stored(:local, "story") is none
  play_to(first, 10)
  first.hide()
  expect meetings_in_new_tab() == 10
}

test "two tabs that churn at once never take what's kept backward" {
  set_time_limit(5m)
  tabs = [open_small(kept: kept_after(1)), open_small(kept: kept_after(10))]
  for _ in 0..8 {
    for tab in tabs { tab.key_down("left") }
    wait(600ms)
    for tab in tabs { tab.key_up("left") }
    wait(600ms)
    expect progress.read(tabs[0].stored(:local, "story")).meetings == meetings(tabs[1])
  }

  expect meetings(tabs[1]) == 12
}

test "beginning again asks first after the nectar, and at the start of a later telling" {
  set_time_limit(3m)
  kept = each(kept_after(21), start_of(:second))
  tab = open_small(kept: kept)
  left = tab.screen()
  tab.click("Begin again")
  tab.click("Keep churning")
  expect caption(tab).all(words => left.contains(words))
  reload(tab)
  expect tab.screen() == left and tab.stored(:local, "story") == json.encode(kept)

  begin_again(tab)
  for _ in 0..2 {
    expect caption(tab)[0] == lead_him and meetings(tab) == 0
    expect tab.stored(:local, "story") is none
    reload(tab)
  }

  tab.click("Begin again")
  expect tab.count(css("dialog")) == 0
}

test "beginning again asks first if only another tab has won something" {
  set_time_limit(3m)
  tab = open_small()
  tab.store(:local, "story", json.encode(kept_after(1)), is_heard: false)
  begin_again(tab)
  expect tab.stored(:local, "story") is none
}

test "if what's kept is unreadable or impossible, the first telling starts and is kept" {
  set_time_limit(3m)
  tab = open_small()
  tab.store(
    :local,
    "story",
    each(
      "nonsense",
      `{"telling":"fourth","twist":"clockwise","meetings":1,"is_rising":false}`,
      `{"telling":"second","twist":"clockwise","meetings":22,"is_rising":false}`,
      `{"telling":"second","meetings":4,"is_rising":false}`,
    ),
  )
  reload(tab)
  expect caption(tab)[0] == lead_him and meetings(tab) == 0
  wind_by_key(tab)
  play_to(tab, 1)
  reload(tab)
  expect tab.stored(:local, "story") == json.encode(kept_after(1)) and meetings(tab) == 1
}

test "with the storage full the story plays on, and the page says so until a save works" {
  set_time_limit(5m)
  tab = open_page(width: 568, height: 320)
  tab.set_storage_full(true)
  wind_by_key(tab)
  expect raise_by_key(tab, 2s) == poison_rises
  wait(11s)
  for _ in 0..3 { key_stroke(tab, 1200ms) }
  expect caption(tab) == [seek_moon, "More slowly."] and tab.is_visible(unkept)
  expect not tab.bounding_box(css(".unkept")).overlaps(tab.bounding_box(css(".inscription")))
  expect raise_by_key(tab, 2800ms) == "Chandra, the moon" and tab.is_visible(unkept)

  tab.set_storage_full(false)
  wait(7s)
  expect not tab.is_visible(unkept) and tab.stored(:local, "story") == json.encode(kept_after(6))
}

test "beginning again wipes what's kept, even with the storage full" {
  set_time_limit(3m)
  tab = open_small(kept: kept_after(4))
  tab.set_storage_full(true)
  begin_again(tab)
  reload(tab)
  expect caption(tab)[0] == lead_him
}
