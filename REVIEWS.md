# Reviews

## 2027-01-08, after "To dawn"

One bug, which is cosmetic. Nothing went wrong with a sheep's order or coat, a boast or a poster.

### Bug: in a tall window on a laptop, leaping sheep still cover a boast's letters

- **Input:** a window of 960 by 1040, which is half of a laptop's 1920 by 1200 screen. Open
  `/?baker=3&barber=4&pen=12`, press "Stampede", and don't scroll.
- **Right answer:** both boasts stay clear. README.md says "At the top of the view on a laptop, no
  sheep covers a letter of a flying ribbon", and TICKET.md asks for the same. Neither sets tall
  windows apart, though the ticket's case names only two wide ones.
- **What it did:** sheep leap in front of "Stop splitting hairs!". With the tally at 104, sheep 111
  hides most of the "ing". A window of 864 by 990 is much the same.

These are the frames, out of 150 in five seconds, in which a sheep was painted over some lettering:

| Window | Pen | Mostly covered | Stampede | Trot |
|-|-|-|-|-|
| 960 by 1040 | 12 | "Stop splitting hairs!" | 126 | 6 |
| 960 by 1040 | 3 | "says the baker" | 150 | 30 |
| 960 by 1040 | 9 | | 69 | 2 |
| 1366 by 650 | 3, 9 and 12 | nothing | 0 | 0 |

### For the owner to decide

- **Should the picture keep its size with a wider font?** README.md names fonts as a gap. The page
  is tested in Liberation Serif, but asks first for Iowan Old Style, Palatino or Georgia, none of
  which I had. With Liberation Serif enlarged by a tenth, the buttons take a second row at 1366 by
  650, and the picture's height falls from 526 to 489 pixels. Before "To dawn", it stayed at 526. At
  8% larger it's fine. It's worth a look on Windows and on a Mac.
- **Should the ribbons be clear on an upright phone too?** The rule is only for laptops. At 390 by
  800 in a pen of 3, sheep clip the lettering in 114 of 150 frames at Stampede, though only slightly.
- **May a held fence hide numbers?** In a pen of 9 at 1366 by 650, hold the fence 16 pixels to the
  left. The last column is squeezed behind its neighbors, so 999 reads as "9" for as long as it's
  held. It looks deliberate, and the proofs leave it out.

### What I tried, and found right

All but the last of these used the built page in Chromium.

- 1,250 random presses, drags, scrolls and resizes, starting from five windows, down to 200 by 150.
  Nothing panicked, and after each one, the keepers who gloated were those that the arithmetic gives.
- A poster after waiting for dawn, and one after skipping from an empty pen in mid-scramble. They
  have the same bytes, and the skip played gold's chord once. Also posters of 1 and 1000 sheep in a
  pen of 2, and the stepped-back view of pens of 2, 9 and 20.
- The fence by arrow keys through every width in five windows, Escape in a drag, a canceled touch,
  and stepping back with a finger on it.
- Addresses with numbers that are out of range, huge, repeated or badly encoded.
- The controls in windows from 320 to 1920 wide, through the samples, a pause and dawn. None
  overlapped or was cut off at the sides, and the picture never changed size.
- The frame rate with a thousand sheep and a width that changes in every frame. It was 24 a second
  at worst, when stepped back.
- The tests' own check of leaps against letters, on nine more sizes of wide picture.
