# Reviews

## 2027-01-08, at 829ec50

No bug was found.

### What was tried

The built page, in Chromium:

- All three tellings from the winding to the nectar, two by the mouse and one by a finger, with up to five presses of "Try another first" and with reloads. Each treasure rose once, in the right order, within seven strokes.
- The button in 1,522 window sizes, with and without a touch screen. It covered no figure, flag or lamp, nor the place where the holes meet.
- Releasing ← or lifting a finger behind a dialog, releasing ← after the button has gone, two fingers, and holding Enter on Begin again.
- Two tabs with different orders, a wipe with another tab open, a browser that denies storage, and windows from 1 by 1 to 4000 by 100.

A scratch copy of the sea's arithmetic was used to search for hard cases:

- Every stroke tried at the edges of what's called the rhythm raised its treasure, in twelve manners and by an even key.
- In 150,000 ragged stirrings, no pointer that kept still or let go after a press won a meeting.

### For the owner to decide

Each was seen on the page. The likeliest to hurt come first.

1. **A short phone's button takes touches that are meant for the near flag.** At 375 by 553, with the elephant sought and the lamp lit, the button is 4 pixels above that flag. Put a thumb of radius 22 on the flag's pennant, at (300, 254). A drag from there doesn't draw Vasuki, and a tap puts the elephant off. The button takes that touch at 360 by 568 and 414 by 620 too. A thumb on the track's marker works. Should the button keep a thumb's width away?
2. **The treasure just before the nectar can't be put off.** The ticket has no such exception, and README.md makes it so that the nectar stays last. In the first telling, put the moon off four times. It's then sought with the lamp lit and no button, so the player who can't find it is stuck again.
3. **A level tab can take a treasure out of the kept sky.** Open two tabs with the first telling's moon sought. In one, put it off and raise the cow. In the other, raise the moon. Reload the first: the cow has gone, and the moon is there instead. Both have six meetings, so the later was kept.
4. **An old tab undoes Begin again.** With two tabs at six meetings, begin again in one and wind Vasuki. Make the holes meet in the other, and reload the first. The wiped story is back, and the new one has gone without a word.
5. **A key that's held through a press can win a meeting.** In the first telling, with the cow sought, make eight strokes by holding ← for 0.8 seconds and releasing it for as long. Tab to the button, hold ← again, press Enter within a tenth of a second, and do nothing more. The conch's holes meet 0.6 seconds later, so it can't be put off to get the cow back. It isn't counted as a bug, since the held key goes on drawing him, which is half a stroke. Is that within "The press wins no meeting"?
6. **The conch hardly needs its rhythm.** It asks for strokes of 1.2 seconds. Four key strokes of 12 seconds raise it, and so do nine of 1.8. Strokes of 3 seconds don't, but make its holes meet once, which takes the button away for good.
7. **"Further out" and "nearer in" go by pace, and not by where the holes are.** When the tree rose last, the moon "lies further out" in the first telling and "lies nearer in" in the second, though neither picture has moved. The pace that each clue gives is right.
