# Reviews

The bugs below have since been fixed, and the questions settled. README.md has the rules.

## 2027-01-08, after "To dawn"

One bug, which is cosmetic. Nothing went wrong with a sheep's order or coat, a boast or a poster.

### Bug: in a tall window on a laptop, leaping sheep still cover a boast's letters

- **Input:** a window of 960 by 1040, which is half of a laptop's 1920 by 1200 screen. Open
  `/?baker=3&barber=4&pen=12`, press "Stampede", and don't scroll.
- **Right answer:** both boasts stay clear. README.md says "At the top of the view on a laptop, no
  sheep covers a letter of a flying ribbon", and TICKET.md asks for the same. Neither sets tall
  windows apart, though the ticket's case names only two wide ones.
- **What it did:** sheep leap in front of "Stop splitting hairs!". With the tally at 104, sheep 111
  hides most of the "ing". A window of 864 by 990 is much the same.

These are the frames, out of 150 in five seconds, in which a sheep was painted over some lettering:

| Window | Pen | Mostly covered | Stampede | Trot |
|-|-|-|-|-|
| 960 by 1040 | 12 | "Stop splitting hairs!" | 126 | 6 |
| 960 by 1040 | 3 | "says the baker" | 150 | 30 |
| 960 by 1040 | 9 | | 69 | 2 |
| 1366 by 650 | 3, 9 and 12 | nothing | 0 | 0 |

### For the owner to decide

- **Should the picture keep its size with a wider font?** README.md names fonts as a gap. The page
  is tested in Liberation Serif, but asks first for Iowan Old Style, Palatino or Georgia, none of
  which I had. With Liberation Serif enlarged by a tenth, the buttons take a second row at 1366 by
  650, and the picture's height falls from 526 to 489 pixels. Before "To dawn", it stayed at 526. At
  8% larger it's fine. It's worth a look on Windows and on a Mac.
- **Should the ribbons be clear on an upright phone too?** The rule is only for laptops. At 390 by
  800 in a pen of 3, sheep clip the lettering in 114 of 150 frames at Stampede, though only slightly.
- **May a held fence hide numbers?** In a pen of 9 at 1366 by 650, hold the fence 16 pixels to the
  left. The last column is squeezed behind its neighbors, so 999 reads as "9" for as long as it's
  held. It looks deliberate, and the proofs leave it out.

### What I tried, and found right

All but the last of these used the built page in Chromium.

- 1,250 random presses, drags, scrolls and resizes, starting from five windows, down to 200 by 150.
  Nothing panicked, and after each one, the keepers who gloated were those that the arithmetic gives.
- A poster after waiting for dawn, and one after skipping from an empty pen in mid-scramble. They
  have the same bytes, and the skip played gold's chord once. Also posters of 1 and 1000 sheep in a
  pen of 2, and the stepped-back view of pens of 2, 9 and 20.
- The fence by arrow keys through every width in five windows, Escape in a drag, a canceled touch,
  and stepping back with a finger on it.
- Addresses with numbers that are out of range, huge, repeated or badly encoded.
- The controls in windows from 320 to 1920 wide, through the samples, a pause and dawn. None
  overlapped or was cut off at the sides, and the picture never changed size.
- The frame rate with a thousand sheep and a width that changes in every frame. It was 24 a second
  at worst, when stepped back.
- The tests' own check of leaps against letters, on nine more sizes of wide picture.

## 2027-01-08, a second look

The code is the same as in the review above, so its bug is still there. I looked where it didn't,
and found two more. Both are in the layout after a scroll, and neither touches a sheep's order or
coat, who gloats, or a poster.

### Bug: on a phone, "Back to the top" covers the fence's knob in a narrow pen

- **Input:** a touch screen of 390 by 800. Open `/?baker=3&barber=4&pen=9`, press "To dawn", and
  drag the picture up by 400 pixels. Drag the knob left to a pen of 3, let go, and drag it back.
- **Right answer:** the knob stays in sight, and the second drag widens the pen. It's the only mark
  that the fence can be dragged, which is the main control in SPEC.md.
- **What it did:** the knob slid under "Back to the top", and was wholly hidden. The second drag,
  from where the first had ended, did nothing. The bare fence lower down could still be dragged.

The button is over the knob's middle in pens of 2, 3 and 4 at 390 by 800, 360 by 740 and 667 by 375,
and in pens of 2 and 3 at 430 by 900. It's clear at 844 by 390, 768 by 1024 and 1366 by 650.

### Bug: in a zoomed window, the wheel scrolls the page along with the heap

- **Input:** a window of 1366 by 650 at 200% zoom, which is 683 by 325 to the page. Open
  `/?baker=3&barber=4&pen=9`, press "To dawn", and turn the wheel down one notch over the picture.
- **Right answer:** just the heap moves, and the boast stays in sight. README.md says "Scroll or drag
  the picture to visit the squashed", and "Flying ribbons stay in the picture as you scroll down".
- **What it did:** the whole page moved up by 30 of its pixels too. The ribbon and nearly all of the
  knob left the window, and an empty black strip came in at the bottom. At 250%, the page moved by 95
  of the window's 260 pixels. At 300% and 400%, three notches took the whole picture out of the
  window. At 150% and 175% it's fine.

### For the owner to decide

- **Is the close view fast enough for a slow phone?** README.md names the gap that the night slows
  below four frames a second. At 390 by 800 with three pixels to one, a pen of 20 and 600 sheep, it
  drew 11 frames a second. With the processor slowed four times it drew 2, and Stampede landed 6
  sheep a second, against the usual 14 when stepped back. There's no GPU here, so try a real phone.
- **Should "Save" make a loud chord?** With the sound on at Stampede, the notes of all the sheep that
  land while the poster is painted play together. With about 700 sheep, the peak was twice the usual
  for 3 and 4. For 2 and 2 it was three times, and once reached full volume.
- **Should there be a quick way down the heap?** Page Down, End and Space don't move it, and a pen of
  2 is 500 rows high at dawn.
- **Should a second finger end a drag of the fence?** After one taps the fence, the first no longer
  moves it. A tap elsewhere in the picture does no harm.

### What I tried, and found right

All of these used the built page in Chromium.

- All 2,299 choices of the three numbers, by the dials, at dawn. The captions' sums, their stripes
  and spirals, the gold count and who gloats agreed with arithmetic of my own.
- Ten seconds of Stampede at 30, 59.94, 144 and 240 frames a second, which each landed 126 sheep.
- A hidden tab, leaving the page and coming back, and addresses with `index.html`, a `#` or other
  parameters.
- Eight posters of 5 to 999 sheep, by eye, including those just before and after a boast is earned.
- Keys pressed during a drag of the fence, and three clicks at once on a dial that's near its end.
- By eye: both high-contrast themes, a default font of 24 pixels, phones on their sides, tablets, and
  windows of 2560 by 1000 and 1080 by 1800.
- The sound that's really put out. At Stampede, it usually peaks under a third of full volume.
