# Reviews

## 2027-01-08, at 829ec50

No bug was found.

### What was tried

The built page, in Chromium:

- All three tellings from the winding to the nectar, two by the mouse and one by a finger, with up to five presses of "Try another first" and with reloads. Each treasure rose once, in the right order, within seven strokes.
- The button in 1,522 window sizes, with and without a touch screen. It covered no figure, flag or lamp, nor the place where the holes meet.
- Releasing ← or lifting a finger behind a dialog, releasing ← after the button has gone, two fingers, and holding Enter on Begin again.
- Two tabs with different orders, a wipe with another tab open, a browser that denies storage, and windows from 1 by 1 to 4000 by 100.

A scratch copy of the sea's arithmetic was used to search for hard cases:

- Every stroke tried at the edges of what's called the rhythm raised its treasure, in twelve manners and by an even key.
- In 150,000 ragged stirrings, no pointer that kept still or let go after a press won a meeting.

### For the owner to decide

Each was seen on the page. The likeliest to hurt come first.

1. **A short phone's button takes touches that are meant for the near flag.** At 375 by 553, with the elephant sought and the lamp lit, the button is 4 pixels above that flag. Put a thumb of radius 22 on the flag's pennant, at (300, 254). A drag from there doesn't draw Vasuki, and a tap puts the elephant off. The button takes that touch at 360 by 568 and 414 by 620 too. A thumb on the track's marker works. Should the button keep a thumb's width away?
2. **The treasure just before the nectar can't be put off.** The ticket has no such exception, and README.md makes it so that the nectar stays last. In the first telling, put the moon off four times. It's then sought with the lamp lit and no button, so the player who can't find it is stuck again.
3. **A level tab can take a treasure out of the kept sky.** Open two tabs with the first telling's moon sought. In one, put it off and raise the cow. In the other, raise the moon. Reload the first: the cow has gone, and the moon is there instead. Both have six meetings, so the later was kept.
4. **An old tab undoes Begin again.** With two tabs at six meetings, begin again in one and wind Vasuki. Make the holes meet in the other, and reload the first. The wiped story is back, and the new one has gone without a word.
5. **A key that's held through a press can win a meeting.** In the first telling, with the cow sought, make eight strokes by holding ← for 0.8 seconds and releasing it for as long. Tab to the button, hold ← again, press Enter within a tenth of a second, and do nothing more. The conch's holes meet 0.6 seconds later, so it can't be put off to get the cow back. It isn't counted as a bug, since the held key goes on drawing him, which is half a stroke. Is that within "The press wins no meeting"?
6. **The conch hardly needs its rhythm.** It asks for strokes of 1.2 seconds. Four key strokes of 12 seconds raise it, and so do nine of 1.8. Strokes of 3 seconds don't, but make its holes meet once, which takes the button away for good.
7. **"Further out" and "nearer in" go by pace, and not by where the holes are.** When the tree rose last, the moon "lies further out" in the first telling and "lies nearer in" in the second, though neither picture has moved. The pace that each clue gives is right.

## 2027-01-08, at 5c6143a

A second look at the same code, where the first didn't look. Two bugs were found. Neither loses anything that's kept.

### What was tried

The built page, in headless Chromium, with emulated touches:

- Leaving by the browser's Back and returning by Forward, and reloading with the mouse over the picture.
- Flicks, taps and lone strokes for every treasure. A scratch copy of the sea's arithmetic found the hard ones, which were then played on the page.
- Over 3,000 random steps, with 235 doubled presses of "Try another first", 299 reloads, 42 new tellings, 31 wipes, resizing, and frames from 0 to 1,000 seconds long. The beads, the clues, what had risen and the kept count always agreed with a model, and nothing panicked.
- The lamp's hand in whole pixels, in four windows at 10 to 144 frames a second. It raised each treasure, and was told no fault.
- The captions in 23 window sizes, a stylus, turning the sound on and off 22 times, a double tap on Begin again, and forced colors.

### Bugs

1. **After Back and Forward, a ← key that was released is still held, and the pointer does nothing.**
   - Input: come to the page from another, with the first telling's cow sought. Hold ←, and press the mouse's Back button. Release ← on the other page, and go Forward.
   - Right answer: he's let go, and the pointer's next move takes over. README.md says "A hand that has gone lets go", and "On a return he's at rest in a still sea". Switching tabs with the key held does let go.
   - What it did: he stays at the far flag with no key down. Moving and clicking the mouse do nothing, until ← is pressed and released again. If the page is left in the same way during the winding, he winds himself on the return, and the churning begins and is kept with no hand on him.
2. **Three lone strokes raise the second telling's nectar.**
   - Input: at 1280 by 800, with that nectar sought, rest the mouse on the near flag at (267, 450) for 20 seconds. Flick it to (144, 450), about three quarters of the way to the far flag, keep it there for 2 seconds, and flick it back. Do that three times.
   - Right answer: the nectar stays in the sea. README.md says, of all three tellings, "Three lone strokes with long rests raise the conch, but nothing else". This one asks for strokes of 7.6 seconds, the slowest of all.
   - What it did: each flick won a meeting, and "Amrita, the nectar of immortality" rose. Holding ← for 2.3 or 2.35 seconds, three times with the same rests, raised it too at an even 60 frames a second. Holds of 2.2 and 2.5 seconds won nothing.

### For the owner to decide

Each was seen on the page.

1. **The conch's holes meet with no stroke at all.** From a still sea, a pointer only has to turn up between a third and three quarters of the way to the far flag, at any height. This goes further than case 6 above, and it comes close to two rules. They aren't counted as bugs, since the pointer does draw him.
   - "Leaving and returning never wins a meeting": at 1280 by 800, with the conch sought, rest the mouse at (224, 450), reload, and move it one pixel. The holes meet, and three reloads raise the conch. A mouse that doesn't move wins nothing.
   - "The press wins no meeting": at 390 by 800, the left end of the button lies over that stretch. With the first telling's cow sought and the lamp lit, rest for 6 seconds and tap the button at (246, 590). Tap there again 0.6 seconds later, for 0.15 seconds. The conch's holes meet, so the cow can't be brought back. A mouse that moves one pixel, a second after its click, does the same.
   - In that window, three such taps on the sky at (246, 200), 3 seconds apart, raise the conch.
2. **With forced colors, as in a high contrast theme, the beads never fill.** At ten meetings all seven are empty rings, and nothing else that's shown gives the count.
3. **In a window that's zoomed far in, the button covers the devas.** At 320 by 256, which is 1280 by 1024 at 400%, the picture is 80 pixels high and the button hides their whole team. At 320 by 200 the picture is 24 pixels high. README.md promises nothing for windows so small, but the ticket gives no least size.
