import test_tabs { css, role, wait }
import ./gestures {
  beads, caption, key_stroke, open_page, open_small, raise_by_key, reload, wind_by_key,
}
import ./rules/music { Note }
import ./rules/playing { kept_after }
import ./speaker { Speaker }

with test_tabs

test "the story can be read, and put away" {
  set_time_limit(3m)
  tab = open_page()
  tab.click("The story")
  expect tab.has_text(role(:dialog), "Samudra Manthana")
  expect tab.has_text(role(:dialog), "three tellings are its own, and not scripture's")
  tab.click("Back to the sea")
  expect tab.count(role(:dialog)) == 0
}

test "beginning again asks first, but only if something would be lost" {
  set_time_limit(3m)
  tab = open_small()
  start = caption(tab)
  wind_by_key(tab)
  tab.click("Begin again")
  expect caption(tab) == start

  wind_by_key(tab)
  expect raise_by_key(tab, 2s) == "Halahala, the poison"
  tab.click("Begin again")
  tab.click("Keep churning")
  expect tab.name_of(css(".tally")) == "1 of 7 raised"
  tab.click("Begin again")
  tab.click("Return it to the sea")
  wait(1s)
  expect caption(tab) == start and tab.name_of(css(".tally")) == "0 of 7 raised"
}

test "sound is off until it's asked for, and the key still works after the button" {
  set_time_limit(3m)
  tab = open_small()
  expect tab.attribute("Sound", "aria-pressed") == "false"
  tab.click("Sound")
  expect tab.attribute("Sound", "aria-pressed") == "true"
  wind_by_key(tab)
  expect raise_by_key(tab, 2s) == "Halahala, the poison"
  tab.click("Sound")
  expect tab.attribute("Sound", "aria-pressed") == "false"
}

// Its notes never fade.
shared type FakeSpeaker { sounding: List<Note> = [] }

FakeSpeaker is Speaker {
  fn play(edit self, note: Note) { @sounding.push(note) }
  fn silence(edit self) { @sounding.clear() }
}

test "notes sound only while the sound is on" with Speaker = FakeSpeaker {} {
  set_time_limit(3m)
  tab = open_small()
  wind_by_key(tab)
  key_stroke(tab, 2s)
  expect Speaker.sounding.is_empty()
  tab.click("Sound")
  expect raise_by_key(tab, 2s) == "Halahala, the poison"

  // There's a bell for each of the first two meetings, and a peal of six for the third.
  expect Speaker.sounding.count(note => note.voice == :bell) == 8
  tab.click("Sound")
  key_stroke(tab, 2s)
  expect Speaker.sounding.is_empty()
}

test "Escape closes Begin again's question and the story, and loses nothing" {
  set_time_limit(3m)
  tab = open_page(kept: kept_after(7))
  for button in ["Begin again", "The story"] {
    tab.click(button)
    expect tab.count(css("dialog")) == 1
    tab.press("escape")
    expect tab.count(css("dialog")) == 0
  }

  expect beads(tab) == [100, 100, 33, 0, 0, 0, 0]
  reload(tab)
  expect beads(tab) == [100, 100, 33, 0, 0, 0, 0]
}

test "beginning again lets go of a held key, and leaves the sound on" {
  set_time_limit(3m)
  tab = open_page(kept: kept_after(7))
  tab.click("Sound")
  tab.key_down("left")
  tab.press_in("Begin again", "enter")
  tab.press_in("Return it to the sea", "enter")
  wait(12s)
  expect caption(tab)[0] == "Lead Vasuki twice around the mountain."
  expect beads(tab) == List.filled(7, 0)
  expect tab.attribute(role(:button, "Sound"), "aria-pressed") == "true"
}
