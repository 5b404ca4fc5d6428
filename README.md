# Two Shopkeepers Count Sheep

This is a toy for seeing multiples as patterns. A sleepless baker and barber paint rival claims on
passing sheep: red for one, blue for the other, and gold leaf for both. The sheep pile up in a pen,
and the arithmetic turns the heap into stripes, checks, spirals and zigzags. At the thousandth sheep
it's dawn, and the two keepers finally fall asleep.

It's a web page on a 2D canvas, written in Stet. Stet's pages are experimental, and this one has
only been tried in Chromium.

## Running it

With Stet and Node 22.15 or later, run this in the project's folder:

    stet run --watch

Then open <http://127.0.0.1:8080/?baker=3&barber=4&pen=9>. The baker paints every 3rd sheep, the
barber paints every 4th, and the pen is 9 sheep wide. Four rows are already in it, and more sheep
are trotting in. Since 3 divides 9, the baker's sheep stand in three straight columns, and a red
ribbon says "Straight as a baguette!".

Now drag the fence's brass knob one sheep to the left. Every sheep clambers to its place in rows of
8, and the baker's columns twist into a spiral. The red ribbon falls, the barber's sheep line up in
two columns, and a blue ribbon says "Not a hair out of place!".

To check a change, run these two. The tests need Chromium and Python, and take about a quarter of an
hour, so name one file while you work, as in `stet test site/src/scene/leaps.tests`.

    stet prove
    stet test --scripts

## The rules

Each rule is given once, under its subject. One that's **proved** holds for every input, and one
that's **only tested** holds for the cases that the tests try. The page's known limits are listed
with the tested rules, though few of them have a test. The proofs stop at these points:

- They say what's to be painted, and not how it comes out. Turning places into points on the screen
  or the poster is only tested, and so is painting the coats, numbers, faces and words. The rest of
  the artwork was checked by eye.
- They don't cover the controls or the clock, so it's only tested that a button does what it says.
- They take as given the paces, the length of a leap and of a scramble, and where the brushes are.
- They say nothing of code that stops with a panic. The ranges of the counts, the width and a
  sheep's number are checked at run time, wherever the compiler can't see that they hold.

### The controls

These are only tested:

- The three numbers are each keeper's count, from 2 to 12, and the pen's width, from 2 to 20. Each
  has a dial, and a sample pattern sets all three. Other buttons change the pace, pause, and turn on
  the sound.
- The address holds the three numbers, once they've been left alone for 0.4 seconds. So a link
  shares your pattern and a reload keeps it, though the count begins again.
- The page opens with four rows in the pen, and opens paused if your device asks for less motion.
  "Start over" empties the pen and keeps your numbers.
- The captions go by the three numbers alone, so they can name stripes before anyone gloats. For a
  spiral to the right, they give the width as one short of a multiple, as in "15 = 4 × 4 − 1".
- No button drops the keyboard's focus. One that becomes unavailable keeps it, and does nothing when
  it's pressed. If "Back to the top" goes while it has the focus, the picture gets it.

### The heap

These are proved:

- The sheep are numbered 1, 2, 3 and so on, with none skipped or doubled.
- Sheep 1's place is at the bottom left. Each other sheep's is just right of the one before, or at
  the start of the next row when that row is full. No two share a place.
- A sheep in the heap is red if just the baker's count divides its number, blue if just the
  barber's does, gold if both do, and otherwise white. So a new count repaints the heap.
- A sheep in the line has a keeper's paint only once it has reached their brush.

It's only tested that each sheep wears its number, and that a brush comes down as its paint goes on.

### The fence

These are proved:

- A drag sets the width to the nearest whole number from 2 to 20. It leaves alone the counts, the
  line, and when each sheep lands.
- A new width neither adds nor loses a sheep. It starts a scramble, and the same width doesn't. If
  the fence is then left alone, every sheep is at its place within 1.3 seconds.

These are only tested:

- The fence follows the hand that drags it. It takes the arrow keys too, and Escape undoes a drag. A
  second finger on the fence may end a drag.
- Every scramble takes 1.3 seconds, so after a nudge each sheep travels in small steps, and after a
  bigger move it goes faster.
- No sheep teleports in either view, even if it's in the air or the width changes again midway. One
  that's in the air stays in the picture, and lands in its new place.
- A fence that's held between two widths may squeeze the last column partly behind the one beside
  it, though no sheep has left its place.
- "Drag the fence" never covers a sheep. It's outside the pen if there's room, and otherwise above
  the heap. It scrolls away with the top, and leaping sheep pass in front of it.

### The night

These are proved:

- As time passes, exactly as many sheep jump as the pace calls for, until the thousandth. None jumps
  in a pause, unless you skip to dawn.
- Sheep land in the order that they jumped. The tally counts just those that have landed, and
  neither time nor the fence lowers it. The night is over exactly when all thousand have landed.

These are only tested:

- When the night is over, the sky has dawned, the keepers sleep, and the tally reads "Asleep at
  last".
- A long frame counts as a quarter of a second, plus any time spent on a poster. So the line waits
  in a hidden tab, and slows down below four frames a second, as it may on a slow phone.

### Skipping to dawn

These are proved:

- Skipping ends the night, so every sheep that hasn't landed, even one in the air, joins the heap at
  once. It leaves alone the three numbers, a held fence, and how long a scramble has left.
- With the same three numbers, every night ends in the same coats, boasts and poster, whether it was
  skipped or not. Once any scramble is over, each sheep is in the same place too.

These are only tested:

- "To dawn" works in either view, at any pace, in a pause, and with the pen empty. It's unavailable
  once the night is over.
- The newcomers join any scramble that's under way, and the pace and "Step back" stay as they were.
  "Start over" then begins an ordinary night.
- The close view goes straight to the new top. If you've scrolled down, it stays where it is.

### The leaps

These are only tested:

- Every leap takes one second, and every sheep enters the pen from above. Outside a drag or a
  scramble, a leaper's middle never crosses either fence below its top, in any window, at any width
  or pace, however low the heap is.
- Sheep take turns at several arcs, so that a stampede spreads out. On average, under one leaper in
  ten has over a fifth of its number hidden by another. In a pen of 2 that's beside the shops, as on
  a laptop, it's under one in five.
- Sheep in the air take up no room in the heap, and squash nobody.

### The boasts

These are proved:

- A keeper gloats exactly when their count divides the width, which makes unbroken columns, and one
  of their landed sheep has its place directly on another of theirs. So nobody gloats over an empty
  pen or a single row, and nobody has to wait for a third. A column with gaps earns no boast, as
  with every 8th sheep in a pen of 4.
- A gold sheep belongs to both keepers, so both can gloat at once, and so can one whose sheep are
  all gold. They gloat in their sleep, too.
- New numbers are judged at once, by the new places, without waiting for the scramble.
- Just the keepers who gloat have a ribbon flying, and it has their current boast. The words for a
  tie appear exactly while both gloat.
- Until dawn, a keeper looks smug exactly while they gloat. They sulk exactly while just their rival
  gloats, once any ribbon of their own has fallen.

These are only tested:

- A gloater flies one ribbon, and a screen reader is told the same words. It keeps flying while its
  boast is unchanged, even through a skip to dawn, and falls when that's spoiled, as by "Start
  over".
- At the top of the close view, in every window, no sheep covers a letter of a flying ribbon, and no
  ribbon covers a sheep's number. Sheep may pass in front of a tail, or of a ribbon that's falling.
- In a wide window the ribbons hang at the top right, beyond the leaps, and are smaller where the
  sky is narrow. In an upright one the sheep leap under them.
- Flying ribbons stay in the picture as you scroll down. They shrink, and move over the shops if
  those are beside the pen.
- When you've stepped back, the keepers' faces and ribbons are above the boards, and a falling
  ribbon stays clear of the boards too.

### The close view

These are proved:

- It shows no sheep twice, and each has its right coat. It has the line as far back as the picture's
  edge, every sheep in the air, and every landed one that's in view.
- A sheep only lies down in its own place, and anywhere else its legs are out. Once a scramble is
  over, every landed sheep lies down.

These are only tested:

- The view rises with the sheep that have landed, so it eases into a new pace about a second after
  the line does. It doesn't jump or jerk at a landing, a change of pace or a pause.
- Unless you've scrolled away, the last sheep to land is in the picture and below the line, even in
  a scramble. Outside a scramble, so are the top two full rows, once that many have landed. Every
  pace shows as much of the heap as Amble does, to within one row.
- You can visit the squashed by the wheel, an arrow key or a drag of the picture, and the view stays
  where it's scrolled to. Each scrolls by the right distance at any scale, and the wheel works over
  everything in the picture. Page Down and End don't scroll the heap.
- A notch of the wheel over the picture moves the heap or the page, never both. The page only moves
  when the heap can go no further that way, or when you've stepped back, and it ends where the
  controls do. Once it's moving, the browser may keep the rest of that spin for it. Ctrl with the
  wheel zooms.

### The whole sign

"Step back" shows every landed sheep at once, and "Save" keeps them as a poster. In both, the heap
is cut between rows into framed boards, which stand from left to right.

These are proved:

- The sign has each landed sheep once, in its coat, and no other. On a poster, or once a scramble is
  over, each is lying in its place.
- Sheep 1's place is at the first board's bottom left. Each other sheep's is just right of the one
  before, or starts the next row, or the next board when that one is full.
- Each place is inside its board's frame, in the column that the sheep has in the pen. No two places
  overlap, and the frames are at least a sheep's width apart.
- The boards are as wide as the pen. They're cut for the whole thousand on the screen, and for just
  the landed sheep on a poster.
- A poster has the night's current three numbers, even in a scramble. It has as many sheep as the
  tally, and the same keepers gloating.

These are only tested:

- All the boards but the last have equally many rows, and the last is cut to fit. At rest, each
  sheep is wholly in the picture.
- Stepping back, returning and saving never change the night. The same sheep land at the same
  moments, to the same notes, and the same keepers gloat.
- "Step back" turns on and off, and the page opens with it off. While it's on, there's no fence, no
  scrolling and no "Back to the top", and it lets go of a held fence.
- Turning it off returns to where you'd scrolled. It returns to the top if you hadn't, if you've
  started over, or if the pen is now so wide that the top is in view from there.
- On the screen, a sheep appears when the tally counts it, and a landing moves nobody. In a scramble
  the old boards fade into the new, and no sheep leaves the picture.
- Sheep there are as large as fits: at least 18 pixels wide in a window of 1366 by 650, and 8 in one
  of 390 by 800. They're drawn more simply, and those under 16 pixels have no numerals.
- "Save" downloads a PNG of the sheep that had landed at the press, named for the three numbers,
  such as sheep-3-4-9.png. It works in either view, and is unavailable while the tally is 0.
- On a poster, no board or row is empty. Each sheep is from 48 to 120 pixels wide, and wears its
  number. The title, the three numbers and any current boasts are lettered on it.
- Neither side of a poster is over 4096 pixels, and nothing on it depends on the window.

### The sound

It's proved that the chord for any sheep that are heard together has all of their notes, and that
none is silent. It's no louder in all than one gold sheep's, and a sheep that's alone keeps its own
loudness.

These are only tested:

- While the sound is on, a landing plays the notes of that sheep's coat, even if several land in one
  frame. A skip to dawn plays just sheep 1000's, once.
- Notes that start together, for whatever reason, are gathered into one chord. If that would be too
  loud, each is softened in proportion.
- A chord waits until the last one is 30 milliseconds old, by the speaker's clock. Sheep that land
  meanwhile join it.

The tests hear the pitches and loudness that the page asks for. Nothing listens to the tone itself.

### The window

These are only tested:

- The picture is never taller than the window. In a small or zoomed window, it keeps two fifths of
  each side.
- It keeps its size as the captions change. "To dawn" takes no room from it in a window of 1366 by
  650 or 390 by 800, and in the first, all the buttons show their words.
- Those sizes go by the fonts of the machine that runs the tests. A font that's a tenth wider gives
  the buttons a second row at 1366 by 650, and a much wider one could make the picture jump.
- In every window, at every width and scroll, the fence's knob and "Back to the top" are wholly in
  sight, and clear of each other and of a ribbon's words. In an upright or narrow picture, the knob
  stops below the button.
- The picture comes back after the browser's graphics are reset.

## The code

The page is under site/src, and most files have their tests beside them.

- rules/ has the arithmetic, the heap, the boards and most claims. It knows nothing of the page.
- scene/ works out where everything is in a frame or a poster, also with plain functions. Before you
  change the stage's sizes, read the top of scene/leaps.stet, since the arcs depend on them.
- paint/ draws that. The canvas uses no fonts: alphabet.stet has each character's brush strokes.
- The files beside those folders have the state, the frame loop, the scrolling, the sound and the
  views.
- testing/ has what the tests share: their sizes, their generated visits, the steps that drive the
  page, and the readers of its pixels.

The scripts in site/test drive a real Chromium, for what a page test can't do, such as a slow save.

Some checks look like copies of the code: the spec functions, `coat_by_arithmetic`,
`is_over_or_inside`, `all_boasts`, the notes in chimes.tests, and the numbers that tests expect.
Don't merge them with what they check, or one slip would change both.

Of Stet's own parts, the page uses the look, icons, extra/gestures for scrolling, and the divider
of extra/panes for the fence. It leaves extra/zoomable, because the heap keeps growing and only
scrolls one way, and stepping back rearranges it. It leaves widgets/shortcuts too, because each key
belongs to the control that has the focus.
