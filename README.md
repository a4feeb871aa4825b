# Map of Every Swing

A pendulum that hangs from another can swing gently or tumble wildly, depending on how it's let go.
This web page is a map of all the ways to let one go. Its axes are the two arms' starting angles,
and each point's color says how soon the lower arm flips over the top. You zoom in to look for calm
islands amid the chaos, and collect the looping figures that the pendulum traces there.

## Try it

You need Stet, and Node 22.15 or later. Run this in the project's folder, and open
http://127.0.0.1:8080.

    stet run --watch

Then find and pin a loop. Keep the cursor off the map meanwhile, since the page follows it there.

1. Enter 100 as "Upper arm" and 75 as "Lower arm". The page says "Outlasts the 30 s test".
2. Press "Find a loop". The angles become 99.101771027 and 77.207873391, and the page says "Repeats
   every 3.03 s, tracing one clean figure."
3. Press "Pin this swing". Card number 1 appears under "Your figures", and says "Loop" and "Repeats
   in 3.0 s". Click it to replay the swing, even after a reload.

The ⓘ button opens a guide, which lists the shortcuts. Stet's pages are experimental, and this one
has been tried only in Chromium.

## The words used here

- A **release** is a pair of starting angles, and its **swing** is what the pendulum then does. The
  pendulum has two one-meter arms, equal weights and no friction, and starts from rest. It's
  simulated in Runge-Kutta **steps** of 1/120 s, and "the same swing" always means the same
  simulated one.
- A **test** follows a swing for 30 seconds, or for 300 if the "Long test" switch is on.
- A release has one of three **fates** in a test. In the hatched **lowland** it's **too low**, which
  means that it hasn't the energy to flip. In the **sea** it flips. On a golden **island** it has
  the energy, but **outlasts** the test.
- A **spot** is a release together with a zoom, which is called its **own zoom**. At first that's
  the zoom at which it was picked.
- **The fifteen** are the pendulums that swing beside the map. They start from a small ring round
  the spot that's being watched, and the closer its own zoom, the less of the map that ring covers.
  Each has a **dot**, which takes the color of its fate.
- The **readout**, below them, gives that spot's angles and fate.
- A **loop** is a swing that repeats, and a **pin** is a spot that you've kept. A pin has a numbered
  **marker** on the map, and a **card** with the **figure** that the pendulum's tip traces. The
  **known islands** are six loops whose cards come with the page.
- The map is worked out in **tiles** of 32 by 32 points. Each is the **parent** of four with twice
  its detail.

## What is proved, and what is only tested

Stet's compiler proves claims about the calculations, for every input. In short, it's proved that
the map and the readout give each release the same fate, that no swing passes the check for a loop
unless it repeats, that a release always replays the same swing, and that changing one pin leaves
the others alone. Each rule below says exactly how much of it is proved. Whatever isn't called
proved is only tested, and that always includes:

- what the page draws and says, and that each control uses the right calculation under the chosen
  test;
- keeping pins in the browser, and getting them back;
- that the steps follow the textbook's equations and keep the energy;
- that a calculation ends, and without a panic.

## The rules

### Choosing a spot

Point at the map to watch the spot under the cursor. Click or tap to choose a spot, or type its
angles. The fifteen stay there until the cursor moves on or zooms the map, and go back whenever it's
off the map. A double click's first click chooses too.

A typed angle is the number that was typed, or is refused. It may end with one degree sign. Enter or
a move to another control enters it, Escape drops it, and a visit to another tab or window leaves it
as typed. The link button copies a link to the exact swing. A link's angles are read like typed
ones, and it counts as damaged if one is refused.

- It's proved that a spot has fifteen pendulums, which have all taken the same number of steps. The
  first has the spot's exact angles, and no other's angle differs from those by over a hundredth of
  the view at the spot's zoom. They all differ, unless the map's edge is nearer than that.
- Turning the cursor into a spot, and reading angles and links, are only tested.

### Zooming

Drag to pan, and scroll, pinch or double-click to zoom, up to 50 million times. Zooming never
changes the chosen angles or a pin, and never widens a spot. When the map comes to rest with the
chosen spot in view, and closer than its own zoom, the spot takes the map's zoom. Its fifteen start
again, and its ring, its link, "Find a loop" and a new pin use that zoom. A search that's under way
still gives its answer. The map is at rest once a glide has ended, a drag or a pinch is let go, and
the wheel has been still for 0.15 s. A pin, a known island or a link brings its own zoom.

- It's proved that a spot takes the map's zoom exactly when it's in view and that zoom is closer,
  and that it keeps its angles. The middle of the view stays on the map, and the zoom within its
  limits.
- What's in view, and when the map is at rest, are only tested.

### Fates

Too little energy is never confused with outlasting the test.

- It's proved that a point is called too low exactly when it fails the energy check, which no
  release with the lower arm upright does. The readout's flip is the swing's first, and a swing that
  outlasts a test has no flip in it. Neither of the two fates that don't flip shares its color with
  any other.
- It's proved that the map's faster code gives every release the readout's fate, to the step, under
  either test. Each pixel of a tile has the color of its own point's fate, and is left clear for the
  hatching exactly when that's too low.
- It's only tested that the check puts the lowland's shore in its place, to two billionths of a
  degree, and that too-low releases really don't flip. So are what counts as a flip, the angles of a
  tile's points, the sea's shades, putting a tile together from parts, and that the map's Wasm and
  the readout's JavaScript work out the same numbers.

### Detail

Detail goes first where neighboring points disagree, which they do if their fates are of different
kinds, or if one flips over a fifth later than the other. A view gets a coarse first look, then
detail where there's disagreement, from coarse to fine, and last of all detail everywhere else.

The map keeps at most 10,000 tiles' pictures, of 4 KB each or 8 with islands, for both tests
together. Past that it drops all but the newest 4,000, the coarsest, and those that the view needs
or that stand in for them. It works a tile out again if it's wanted.

- It's proved that two fates disagree exactly as that says, and that a quarter of a tile agrees
  exactly when none of its points disagrees with any of its four neighbors, even one in the next
  tile.
- It's proved that tiles are chosen in that order, each judged by its quarter of its parent, and
  that among those of one size the most disputed goes first. None is chosen that's finished or under
  way, and any other waits only for its parent. So work goes on until the view is finished, if its
  list of tiles has their parents.
- It's proved that no tile is forgotten that the view needs, or that stands in for a needed one.
- That list, the count of disputed points when it isn't zero, and that workers never take the same
  tile at once are only tested. So is which pictures are dropped, with smaller limits. No test
  checks that the browser frees one at once.

### Loops

A loop doesn't flip in the first 30 s, and brings both arms to a stop together, to within a
ten-thousandth of their top speed until then. Its period is twice the time to its first stop, which
comes in the first 15 s. For all 30 s it keeps two distances: its tip is within 5 cm of its start at
every whole period, and is never over 20 cm from where it was at that point of its first lap. Those
times are taken at the nearest step, and a stop on a straight line between two steps. Any other
swing is shown by its fate, even if its pin is named "Loop".

Under the long test, a loop is **lasting** if it doesn't flip, and keeps both distances, for all
300 s. Any other is **brief**, and is shown with the first step at which it fails. Nothing is
promised after the chosen test ends. Lotus, one of the known islands, is a loop, and flips at about
101 s.

"Find a loop" moves to a nearby loop that lasts the chosen test, and brings it into view. It's
offered for a swing that has no flip in the first 30 s, and isn't such a loop already. Under the
long test it never goes into the lowland from outside it.

- These rules are checked on every call and every search, by replaying the swing. It's proved that
  the check gives a period exactly to the loops, that it's the period above under either test, and
  that a brief loop's step is the first at which it fails, while a lasting one has no such step.
- It's proved that a search finds only loops that last the chosen test, that it keeps to the rule
  about the lowland, and that it's offered exactly as that says.
- That a search ever finds a loop is only tested. So are the formulas for a distance and for how
  near a step comes to a stop, since the proofs use the same ones.

### Switching tests

The long test tells calm from lucky. Its switch, by the legend or on the T key, is off when the page
opens, unless the link has `test=300`, as one that's copied with it on does.

Nothing is gold, or is said to outlast the chosen test, on the strength of a shorter one. With the
switch on, gold means no flip in 300 s, on the map, in the readout and in the fifteen's dots. A flip
after the first 30 s is red, lighter the later it comes, and is called only lucky. The words on
cards and in pins' dialogs follow the switch, but figures and saved pictures don't, so a lucky
swing's figure is gold above "Flips at 34.6 s". Switching keeps the view, the map's size, the chosen
spot, the fifteen and every pin, and drops a search that's under way. Switching back gives exactly
the same answers.

The map keeps its picture through a switch. Each place is drawn from the test that has it in more
detail, or from the chosen one if they're equal. That holds through pans, zooms and more switches,
and only a place that neither test has reached is blank. A rougher look never replaces the sea or
the lowland. Switching on turns the islands gray, until the long test's gold and red fill in their
outlines, roughly at first. A point stays gray while the rough look has it in the sea or the
lowland. Switching off turns the red to gold at once. "Adding detail…" shows until the chosen test
has finished the view, which is then exactly that of a page opened there under that test.

- It's proved that whatever is too low, or flips within 30 s, has the same fate and color under both
  tests. Any other swing is on an island under both, where it outlasts the long test or flips after
  30 s, and only those flips are red. The tiles that are worked out for a test, and the dots' fates,
  are that test's own.
- It's proved that each place gets the most detailed tile that either test has there, up to the
  detail that the zoom calls for, so neither a switch nor new work takes detail away. Once the
  chosen test has the place in full detail, its own tile is the one.
- It's proved that recoloring a tile changes only its islands, and leaves each in an island's color
  or gray. For the long test, that color comes from a rougher tile of its own.
- It's only tested that it comes from the same place, that every red turns back to gold, and that
  the reds and the gray are far from every other color. So are what each frame shows, and what a
  switch keeps.

### Pins

Any swing can be pinned, calm or not. A pin stores its exact starting angles, as whole billionths of
a degree, and replays the same swing. A new one is named "Loop" only if it's a loop that lasts the
chosen test. Click its card or its marker to replay it, or open the card to name it, save it as SVG
or remove it. A double click or tap that starts on a marker does just what a single one does. Undo
puts a removed pin back, unless another now has its swing or its number, and then the page says so,
with the old name.

- It's proved that a pendulum's pose follows from its release and its count of steps alone, to the
  last bit, whatever the frame rate or the speed. Once it has swung far enough, its fate is the
  readout's.
- It's proved that a new pin has the spot and the name that it was given, and the next number by a
  count that never goes down. A spot reads back from its JSON unchanged, and no two pins share a
  number or a swing.
- It's proved that adding, renaming, removing or restoring one pin changes no other, adds no other,
  and leaves the rest in their order. Undo is refused only as that says, and then changes nothing.
  Pins that are in the order of their numbers stay so, and then undoing a removal at once gives back
  the very same pins.
- The JSON of the whole list is only tested, as is that the step's arithmetic stays as it was when a
  pin was saved.

### Keeping pins

Pins are kept in this browser, even if it's killed, and so are an older build's. Outside the limits
below, no pin is lost without a word, since a change counts as saved only if it reads back.

If the storage is full or blocked, a change still shows, and lasts until the tab is closed or
reloaded. Each such change says "Your changes couldn't be saved on this device.", unless that notice
is still up. Once there's room, the next change saves them all, and so does the notice's "Try
again". Meanwhile the tab goes on showing what other tabs save, and never saves over it. Saved pins
keep their numbers. An unsaved pin gets a new number only if its own was taken, and gives way to a
saved pin of the same swing. An unsaved name or removal gives way if another tab has since renamed
or removed that pin.

If the saved text is damaged, every pin that can be read is still shown, with its number and name,
even from text that's cut off or isn't JSON. A later pin with the number or the swing of one that's
shown counts as unreadable. The page says how many couldn't be read, or that none could, or that
more may be missing, at each opening until the pins are next changed. The damaged text then stays in
the browser, in `:local` if an older build saved it, and otherwise under
`map-of-every-swing.pins.unread`, `.unread.2` and so on. A damaged pin's number isn't used again,
unless the saved count of numbers is lost too.

- It's proved that merging a tab's unsaved changes leaves each saved pin as it is, unless that tab
  renamed or removed it and no other has changed it. A renamed one keeps its number, and there's no
  pin but the two tabs'.
- It's proved that each unsaved pin's swing is then pinned. Unless a saved pin had that swing, it
  has its own spot and name, and its own number too if that's beyond the saved count.
- It's proved that each pin that's found in damaged text is kept with its number, name and spot,
  unless an earlier one that's kept has its number or its swing. No other pin is added.
- It's only tested that the page merges and saves at each change, that a taken number isn't used
  again, and that an unsaved Undo keeps its number. So are the notices, and finding, counting and
  keeping what's in damaged text.

### Windows and browsers

The page fits any window from 320 by 180 pixels up, with a map of at least 200 by 100, every control
in reach and no sideways scrolling. Where the panel won't fit beside the map it goes below, and
under 240 pixels high the line beneath the title is left out. In a high-contrast theme, the map, the
legend, the readout's swatch, the dots, the rings and the markers keep their ordinary colors, and
the pendulums and the figures keep their dark background. Without workers, the page works out the
map and finds loops itself. If the clipboard is refused, the link is shown until it's dismissed. All
of this is only tested, and the themes only by DevTools' emulation.

## Limits

- Pinning just as the page reopens after a crash can lose the new pin or recent ones, without a
  word.
- Two tabs that pin at the same instant can lose one of the pins, without a word.
- An older build's later pins don't show. Older builds saved pins in another place, `:local`, which
  this build reads only until it first changes a pin. After that, neither sees the other's changes.
- After the browser's graphics restart, the map is blank until it's moved.
- Clicking the map with an angle half typed, or pointing at it between the two angles, can choose
  another spot.
- A held key repeats. P pins at each repeat while the cursor moves, and T switches at each.
- A late flip's time is the simulation's own, since in the chaos any simulation parts from a real
  pendulum after some seconds. Finer steps move about 40% of the flips between 20 and 30 s, and make
  about 5% of the gold points flip.
- A typed angle is read to the nearest billionth of a degree, so a tenth decimal place is rounded.
- A loop may stray by 20 cm from its first lap. About one in 17 of those that are found strays by
  over 10 cm, as Tweezers does.
- A loop needn't finish a second lap in the 30 s test. One whose period is over 15 s doesn't, such
  as Lotus or Moth.
- A period goes by the first stop, and so can be a multiple of the one that shows. 99.1°, 77.22°
  repeats every 3.03 s, and 99.1°, 77.3°, which just misses that stop, every 21.22 s.
- The fifteen stop at the map's edge, so fewer may differ there. In a corner, as few as 11 do.
- 180° and -180° each mean a hair short of upright, on their own side, and so can have different
  fates. 30°, 180° flips after 1.58 s, and 30°, -180° after 0.01 s.
- The long test takes up to ten times as long over a golden view. Switching it on also holds the
  page up while the cards are judged, by about 5 ms for each calm pin among them. A browser without
  workers is held up for a whole search, which can be half a second.
- A switch recolors the islands in view before its first frame. That takes up to about a fifth of a
  second if they fill a large map.

## The code

    stet prove           # proves the claims
    stet test --scripts  # runs the tests, which need Chromium
    stet release         # writes the site to site/dist

The rules and all the proved claims are in site/src/rules. Start with pendulum.stet, fate.stet and
atlas.stet. AGENTS.md says where the rest is.

Of Stet's parts, the page uses the look, gestures, zoomable's buttons, tabs, dialog, toasts,
tooltips, shortcuts and icons. It leaves three:

- `Zoomable` itself scales a finished picture, and this map is worked out afresh at each zoom. Its
  guide points to gestures for a canvas.
- Sortable isn't needed, since pins stay in the order of the numbers on their markers.
- Panes aren't used, since the panel's width suits its contents, and on a phone it's one page.
