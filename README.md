# Two Shopkeepers Count Sheep

A sleepless baker and barber paint rival claims on passing sheep: red for one, blue for the other,
and gold leaf for both. The sheep pile up in a pen, and the arithmetic turns the heap into stripes,
checks, spirals and zigzags. At the thousandth sheep it's dawn, and the two finally fall asleep.

It's a web page on a 2D canvas, written in Stet. Stet's pages are experimental, and this one has
only been tried in Chromium.

    stet run --watch    # serves the page, and needs Node 22.15 or later
    stet test --scripts # the page tests need Chromium, and the scripts need Python too
    stet prove

## How to use it

- **Set each keeper's count,** from 2 to 12, with the red and blue buttons.
- **Drag the fence** to make the pen from 2 to 20 sheep wide. It takes the arrow keys too, and
  Escape undoes a drag.
- **Scroll or drag the picture** to visit the squashed.
- **Step back** to see every landed sheep at once, and **Save** to keep them as a poster.
- Skip **To dawn** to have the whole thousand now.
- Try a sample pattern, change the pace, or turn on the sound to hear one count against the other.
- A wider font may give the buttons a second row, and a slow phone may slow the night.
- No button drops the keyboard's focus. One that becomes unavailable keeps it, and does nothing when
  it's pressed. If "Back to the top" goes while it has the focus, the picture gets it.
- The address holds the three numbers, once they've been left alone for 0.4 seconds. So a link
  shares your pattern and a reload keeps it, though the count begins again.

The page opens with four rows already in the pen, and opens paused if your device asks for less
motion. "Start over" empties the pen and keeps your numbers.

## The whole sign

"Step back" turns on and off, and the page opens with it off. While it's on:

- The heap is cut between rows into framed boards, which stand left to right with at least a sheep's
  width between their frames. Each is as wide as the pen, fills from its bottom left, and carries on
  from the one before. All but the last have equally many rows, and the last is cut to fit.
- The boards are laid out for the whole thousand, so a landing moves nobody. A sheep appears when
  the tally counts it.
- Sheep are as large as fits: at least 18 pixels wide in a window of 1366 by 650, and 8 in one of
  390 by 800. They're drawn more simply, and those under 16 pixels have no numerals.
- After a new width, each travels to its new place in 1.3 seconds, while the old boards fade into
  the new. None teleports or leaves the picture, even if the width changes again midway.
- The keepers' faces and ribbons are above the boards, and a falling ribbon stays clear of them too.
- There's no fence, no scrolling and no "Back to the top". Stepping back lets go of a held fence.
  Turning it off returns to where you'd scrolled. It returns to the top if you hadn't, if you've
  started over, or if the pen is now so wide that the top is in view from there.

"Save" downloads a PNG named for the two counts and the width, such as sheep-3-4-9.png. It works in
either view, and is unavailable while the tally is 0.

- The poster has just the sheep that had landed at the press, lying in their places for the current
  numbers, even in a scramble. Its boards are cut for those sheep, so no board or row is empty.
- Each sheep is from 48 to 120 pixels wide, and wears its number. The title, the three numbers and
  any current boasts are lettered on it.
- Neither side is over 4096 pixels, and nothing on it depends on the window.

Two rules always hold:

- The whole sign, on the screen or saved, has each landed sheep exactly once, and no other. At rest,
  each is wholly in the picture, in counting order, with the coat and column that it has in the pen.
- Stepping back, returning and saving never change the night: the same sheep land at the same
  moments, and the same keepers gloat.

## Skipping to dawn

"To dawn" works in either view, at any pace, in a pause, and with the pen empty. It's unavailable
once the night is over.

- Every sheep that hasn't landed, even one in the air, joins the heap at once. The night is then over
  as usual: the sky has dawned, the keepers sleep, and the tally reads "Asleep at last".
- Boasts follow the usual rules, so a ribbon whose boast is unchanged keeps flying.
- The close view goes straight to the new top. If you've scrolled down, it stays where it is.
- If the sound is on, just sheep 1000's notes play, once.
- The three numbers, the pace and "Step back" stay as they were. "Start over" then begins an ordinary
  night.
- A scramble that's under way goes on, with the newcomers in it, and ends on time. A held fence stays
  in the hand.
- The button takes no room from the picture in a window of 1366 by 650 or 390 by 800. In the first,
  all the buttons show their words.

Two rules always hold:

- Skipping ends in the same sign, boasts and poster as waiting for dawn with the same numbers.
- The button changes nothing in a night that isn't skipped: the same sheep land at the same moments,
  to the same notes.

## The close view

- Every sheep enters the pen from above. Outside a drag or a scramble, a leaper's middle never
  crosses either fence below its top, in any window, at any width or pace, however low the heap is.
- At the top of the view, in every window, no sheep covers a letter of a flying ribbon, and no ribbon
  covers a sheep's number. In a wide window the ribbons hang at the top right, beyond the leaps, and
  are smaller where the sky is narrow. In an upright one the sheep leap under them. Sheep may still
  pass in front of a tail, or of a ribbon that's falling.
- Flying ribbons stay in the picture as you scroll down. They shrink, and move over the shops if
  those are beside the pen.
- In every window, at every width and scroll, the fence's knob and "Back to the top" are wholly in
  sight, and clear of each other and of a ribbon's words. In an upright or narrow picture, the knob
  stops below the button. The picture is never taller than the window.
- A held fence may squeeze the last column, and a second finger on the fence may end a drag.
- "Drag the fence" never covers a sheep. It's outside the pen if there's room, and otherwise above
  the heap. It scrolls away with the top, and leaping sheep pass in front of it.
- A notch of the wheel over the picture moves the heap or the page, never both. The page only moves
  when the heap can go no further that way, or when you've stepped back, and it ends where the
  controls do. Once it's moving, the browser may keep the rest of that spin for it. Ctrl with the
  wheel zooms.
- Page Down and End don't scroll the heap.
- Sheep take turns at several arcs, so that a stampede spreads out, and under one leaper in ten has
  a partly hidden number. In a pen of 2 that's beside the shops, as on a laptop, it's under one in
  five. Every leap takes one second.
- The caption for a spiral to the right gives the width as one short of a multiple of the count, as
  in "15 = 4 × 4 − 1".

## The sound

- Notes that start together, for whatever reason, add up to no more loudness than one gold sheep's
  chord. Each still plays, softened in proportion, and a sheep that lands alone isn't softened.
- A chord waits until the last one is 30 milliseconds old, by the speaker's clock. Sheep that land
  meanwhile join it.

## Where the brief was open

- A keeper gloats exactly when their count divides the width, which makes unbroken columns, and one
  of their landed sheep has its place directly on another of theirs. Sheep in the air don't count,
  and "Start over" spoils a boast. The ribbons, the faces and what a screen reader is told all follow
  that, and the words for a tie appear only while both gloat.
- A column with gaps earns no boast, as with every 8th sheep in a pen of 4.
- A gold sheep belongs to both keepers, so both can gloat at once, and so can one whose sheep are all
  gold. They gloat in their sleep, too.
- New numbers are judged at once, by the new places, without waiting for the scramble.
- The captions go by the three numbers alone, so they can name stripes before anyone gloats.
- Every scramble takes 1.3 seconds, however far the fence has moved.
- A new count repaints the sheep that are already in the pen.
- The view follows the sheep that have landed, so it eases into a new pace about a second after the
  line does. Sheep in the air take up no room, and squash nobody.

## The rules that it keeps

**Proved,** of the heap:

- Its sheep are numbered 1, 2, 3 and so on, with none skipped or doubled. Changing the width neither
  adds nor loses one.
- Sheep 1's place is at the bottom left. Each other sheep's is just right of the one before, or at
  the start of the next row when that row is full. No two share a place.
- A sheep in the heap is red if just the baker's count divides its number, blue if just the
  barber's does, gold if both do, and otherwise white. One in the line has a keeper's paint only
  once it has reached their brush.
- A drag sets the width to the nearest whole number from 2 to 20. It leaves alone the counts, the
  line, and when each sheep lands.
- A new width starts a scramble, and the same width doesn't. If the fence is then left alone, every
  sheep is at its place within 1.3 seconds.

Of the night:

- As time passes, exactly as many sheep jump as the pace calls for, until the thousandth. None jumps
  in a pause, unless you skip to dawn.
- Sheep land in the order that they jumped. The tally counts just those that have landed, and
  neither time nor the fence lowers it. The night is over exactly when all thousand have landed.
- Skipping to dawn ends the night. It leaves alone the three numbers, the fence, and how long a
  scramble has left.
- With the same three numbers, every night ends in the same coats, boasts and poster, whether it was
  skipped or not. Once any scramble is over, each sheep is in the same place too.

Of the keepers:

- A keeper gloats exactly when their sheep make unbroken columns, and at least one of those is two
  landed sheep high. So nobody gloats over a single row, and nobody has to wait for a third.
- Just the keepers who gloat have a ribbon flying, and it has their current boast. The words for a
  tie appear exactly while both gloat.
- Until dawn, a keeper looks smug exactly while they gloat. They sulk exactly while just their rival
  gloats, once any ribbon of their own has fallen.

Of the close view:

- It shows no sheep twice, and each has its right coat. It has the line as far back as the picture's
  edge, every sheep in the air, and every landed one that's in view.
- A sheep only lies down in its own place, and anywhere else its legs are out. Once a scramble is
  over, every landed sheep lies down.

Of the whole sign, stepped back or saved:

- It has each landed sheep once, in its coat, and no other. On a poster, or once a scramble is over,
  each is lying in its place.
- Sheep 1's place is at the first board's bottom left. Each other sheep's is just right of the one
  before, or starts the next row, or the next board when that one is full.
- Each place is inside its board's frame, in the column that the sheep has in the pen. No two places
  overlap, and the frames are at least a sheep's width apart.
- The boards are as wide as the pen. They're cut for the whole thousand on the screen, and for just
  the landed sheep on a poster.
- A poster has the night's three numbers, as many sheep as its tally, and the same keepers gloating.

Of the sound:

- The chord for any sheep that are heard together has all of their notes, and none is silent. It's no
  louder in all than one gold sheep's, and a sheep that's alone keeps its own loudness. Gathering
  the sheep into one chord, and keeping two chords apart, are only tested.

**Where the proofs stop:**

- They don't cover the controls or the clock. That "Pause" pauses, that "To dawn" skips, and that
  the fence follows your hand are only tested. So is the timing of frames: a long one counts as a
  quarter of a second, plus any time spent on a poster. The line therefore waits in a hidden tab, and
  slows down below four frames a second, as it may on a slow phone.
- They say what's to be painted, and not how it comes out. Where a place is on the screen or the
  poster is only tested, and so is a sheep's path there. A fence that's held between two widths can
  squeeze the last column partly behind the one beside it, though no sheep has left its place.
- They take as given the paces, the length of a leap and of a scramble, and where the brushes are.
- They say nothing of code that stops with a panic. The ranges of the counts, the width and a
  sheep's number are checked at run time, wherever the compiler can't see that they hold.

**Only tested:**

- Turning places into points on the screen, and painting them. Page tests read these from the canvas:
  - The color of every sheep that's wholly in a risen view, at each width and for each sample, and
    after a scroll.
  - The numbers on 56 sheep from 1 to 1000, digit by digit, and every digit on every coat.
    These are sheep at rest in the heap, on a laptop.
  - The numbers on sheep that are walking, leaping and clambering: all those that nothing covers,
    five times a second through one scramble.
  - A ribbon's color, and the words of all twelve boasts, one after another in a single visit.
  - Both keepers' faces, as boasts are earned and spoiled.
- No sheep teleports on the screen when the fence moves, whether it's in the air, in the heap or in
  the middle of another scramble. Tests follow each one by the millisecond, for generated moves.
  - After any nudge of one sheep's width, each travels in small steps. A bigger move is faster.
  - One that's in the air stays in the picture, and lands in its new place.
- Fitting the boards into the picture: that the sheep are as large as fits, wholly in view and below
  the ribbons, at every width on five screens, and that a landing moves nobody.
- Stepped back, no sheep teleports or leaves the picture. Tests follow each one fifty times a
  second, for generated changes of width.
- Painting the whole sign. Page tests read all thousand coats from the canvas on a laptop and a
  phone. On the laptop they find ink on every sheep, and read the numbers of 50. They read the faces
  and ribbons too, and check where returning leaves the view.
- The poster's sizes, for every width and tally. Tests decode saved files of 12, 36 and 1000 sheep,
  and read every coat, number and boast, and one's title and three numbers. A phone and the
  stepped-back view give the same bytes.
- Stepping back, returning and saving change no landing, boast or note, even if a poster takes
  seconds to make (site/test/slow_save.py).
- What a skip to dawn shows and plays:
  - For generated evenings, the view is at the new top at once, or stays where it was scrolled to,
    and no landed sheep moves in a scrolled or stepped-back view.
  - Page tests read the sky, the faces, the empty line, the top rows, the boards and a ribbon that
    keeps flying. A skipped night's saved file has the same bytes as one that was waited for.
  - Just sheep 1000 is heard, whether the skip lands two sheep or all of them. The next night's
    first landings and notes are the usual ones.
- Sheep come in over the fences. Tests follow them frame by frame for generated windows, widths and
  paces, and try every arc at every width and many depths, in pictures of twelve shapes.
- No sheep comes near a letter of any of the twelve boasts. Tests check that frame by frame on six
  sizes of laptop and those twelve shapes, at every width and for generated moves of the fence. A
  page test reads the boasts and the highest sheep's coats through ten seconds of Stampede, in three
  pens and four windows.
- The knob and "Back to the top" are in sight and apart, in 14 windows from 273 by 130 up, at five
  widths and seven scrolls. On phones, each takes a touch.
- Ribbons can be read after a scroll, and "Drag the fence" stays above the heap and behind leapers.
- At Stampede, under one in ten of the sheep in the air has over a fifth of its number behind
  another that's in the air, on average. They all leave one spot, so a few still cross. In a pen of 2
  beside the shops it's about one in seven, and the test allows one in five.
- The view rises with the heap, and stays where it's scrolled to. Unless you've scrolled away, the
  following hold. Tests check them frame by frame, for generated paces, pauses and fence moves on
  five sizes of laptop and phone. A page test checks that the canvas really has those sizes.
  - The last sheep to land is in the picture and below the waiting line, even in a scramble.
  - Outside a scramble, so are the top two full rows, once that many have landed.
  - Every pace shows as much of the heap as Amble does, to within one row.
  - The view doesn't jump or jerk at a landing, a change of pace or a pause.
- A key, the wheel and a finger each scroll by the right distance at six scales, and the wheel works
  over everything in the picture.
- A notch moves the heap or the page, to the ends of both, in seven windows. Ctrl, scroll bars and a
  spin that the browser has kept are in site/test/zoomed_wheel.py.
- No button drops the focus. Tests press each one 20 times by Enter and by Space, wait for dawn on
  "Pause", and make "Back to the top" go in five ways.
- The picture keeps its size as the captions change, in windows from 321 to 1361 pixels wide. That's
  with the fonts of the machine that runs the tests, and a much wider font could still make it jump.
  One that's a tenth wider gives the buttons a second row at 1366 by 650.
- In a small or zoomed window, the picture keeps two fifths of each side.
- The picture comes back after the browser's graphics are reset (site/test/graphics_reset.py).
- A gloater flies no more than one ribbon, and it falls when it's spoiled.
- A brush comes down as its paint goes on, and the fence follows the hand that drags it.
- A landing plays the notes of that sheep's coat, even if several land in one frame. Tests hear the
  pitches that the page asks for, at each pace.
- No two chords start together after quick presses, a slow save or a stop of the speaker's clock.
  site/test/loud_save.py adds up what the browser's own audio is asked for.
- The patterns' names, the captions, the tally's text, the boasts that a screen reader is told, the
  controls, the address and the phone layout.

The rest of the artwork was checked by eye. A test runs the code that turns a pitch into a tone,
but nothing listens to the tone itself.

## The code

The page is under site/src.

- rules/ has the arithmetic, the heap, the boards and most claims. It knows nothing of the page.
- scene/ works out where everything is in a frame or a poster, also with plain functions.
- paint/ draws that. The canvas uses no fonts: alphabet.stet has each character's brush strokes.
- The files beside them have the state and the views.

Of Stet's own parts, the page uses the look, icons, extra/gestures for scrolling, and the divider
of extra/panes for the fence. It leaves extra/zoomable, because the heap keeps growing and only
scrolls one way, and stepping back rearranges it. It leaves widgets/shortcuts too, because each key
belongs to the control that has the focus.
