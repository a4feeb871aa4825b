# Map of Every Swing

A map in which every point is a different release of a double pendulum. The axes are the two
starting angles, and the color is how soon the lower arm flips over the top. Golden islands outlast
the 30-second test, and the hatched lowland hasn't the energy to flip at all.

- **Point** at the map to swing fifteen pendulums from under the cursor. **Click** or tap to choose
  a spot, or type its angles. The pendulums stay there until the cursor moves on or zooms the map,
  and go back there whenever it's off the map. A double click's first click chooses too.
- **A typed angle** is entered by Enter or by moving to another control, and dropped by Escape. Going to
  another tab or window leaves it as typed. It may end with one degree sign.
- **Drag** to pan. Scroll, pinch or double-click to zoom, up to 50 million times. Whenever the map
  comes to rest with the chosen spot in view, and closer than the spot's own zoom, the spot takes the
  map's zoom. Its fifteen start again, and its ring, its link, "Find a loop" and a new pin use that
  zoom. A pin, a known island or a link still gives its own.
- **Find a loop** moves from an island to a nearby swing that repeats, and so traces one clean figure.
  It repeats for the length of the chosen test, and nothing is promised after that.
- **Pin this swing** keeps its figure in this browser. Click its card or its marker to replay it, or
  open the card to name it, save it as SVG or remove it. Any swing can be pinned, calm or not. A double
  click or tap that starts on a marker does just what a single one does.
- **Long test**, by the legend or with T, makes the test last 300 seconds, to tell calm from lucky.
  Nothing is promised after 300 s.
- The ⓘ button has a guide and the shortcuts, and the link button copies a link to the exact swing.

In a high-contrast theme, the legend, the readout's swatch, the dots, the rings and the markers keep their
ordinary colors, as the map does. The pendulums and the figures keep their dark background.

It's written in Stet, whose pages are experimental. It has been tried only in Chromium.

    stet run --watch     # serves it at http://127.0.0.1:8080
    stet prove           # proves the claims
    stet test --scripts  # runs the tests, which need Node 22.15 or later, and Chromium
    stet release         # writes the site to site/dist

## The long test

The switch is off when the page opens, unless the link has `test=300`, as one that's copied with it on
does. With it on:

- **Gold means no flip in 300 s,** on the map, in the readout and in the dots of the fifteen. A flip
  after the first 30 s is red, lighter the later it comes, and is called only lucky.
- **A loop is lasting** if it doesn't flip, and keeps both the 5 cm and the 20 cm, for all 300 s. Any
  other is brief, and is shown with the first step at which it fails. Its period is the same.
- **Find a loop** finds only lasting ones, and never goes into the lowland from outside it. It can be
  pressed on any swing that has no flip in the first 30 s and isn't a lasting loop.
- **Cards and pins' dialogs follow the switch.** A new pin is named "Loop" only if it's lasting.
  Figures and saved pictures are the same under either test, in their color too, so a lucky swing's
  figure is still drawn in gold above "Flips at 34.6 s".

Switching keeps the view, the chosen spot, the fifteen and every pin, and drops a search that's under
way.

### The map after a switch

The map keeps its picture, in as much detail as before, and the chosen test's work fills in over it.
Each place is drawn from the test that has it in more detail, or from the chosen one if they're equal.
That holds through pans, zooms and more switches, and only a place that neither has reached is blank.

- **The sea and the lowland stay as they were,** since the two tests agree on them. A rougher look
  never replaces them.
- **Switching on turns the islands gray,** because 30 s isn't enough to call them gold. They keep their
  outlines, and the long test's gold and red fill them in, roughly at first. A point stays gray while
  the rough look has it in the sea or the lowland.
- **Switching off turns the red to gold** at once, since a late flip did outlast 30 s.
- **"Adding detail…" shows until the chosen test has finished the view,** even if nothing seems to
  change. The map is then exactly that of a page opened there under that test, and has no gray islands.

## Pins that can't be saved

If the browser's storage is full or blocked, a change to the pins still shows, and lasts until the tab is
closed or reloaded. Each such change says "Your changes couldn't be saved on this device.", unless that
notice is still up. Once there's room, the next change saves them all, and so does the notice's "Try again".

Meanwhile the tab goes on showing what other tabs save, and never saves over it:
- **Saved pins keep their numbers.** An unsaved pin gets a new one only if its own was taken.
- **An unsaved pin gives way** to a saved pin of the same swing.
- **An unsaved name or removal gives way** if another tab has since renamed or removed that pin.

## Limits

- **Pinning just as the page reopens after a crash** can lose the new pin or recent ones, without a word.
- **Two tabs that pin at the same instant** can lose one of the pins, without a word.
- **An older build's later pins don't show.** Older builds saved pins in another place, `:local`. This
  build reads them from there only until it first changes a pin. After that, neither sees the other's changes.
- **After the browser's graphics restart,** the map is blank until it's moved.
- **Clicking the map with an angle half typed,** or pointing at it between the two angles, can choose
  another spot.
- **A held key repeats.** P pins at each repeat while the cursor moves, and T switches at each.
- **A late flip's time is the simulation's own.** Finer steps move about 40% of the flips between 20 and
  30 s, and make about 5% of the gold points flip.
- **A typed angle is read to the nearest billionth of a degree,** so a tenth decimal place is rounded.
- **A loop may stray by 20 cm** from its first lap. About one in 17 of those that are found strays by
  over 10 cm, as Tweezers does.
- **A loop needn't finish a second lap in the 30 s test.** One whose period is over 15 s doesn't, such as
  Lotus or Moth.
- **A period goes by the first stop,** and so can be a multiple of the one that shows. 99.1°, 77.22°
  repeats every 3.03 s, and 99.1°, 77.3°, which just misses that stop, every 21.22 s.
- **The fifteen stop at the map's edge,** so fewer may differ there: in a corner, as few as 11.
- **180° and -180° each mean a hair short of upright,** on their own side, and so can have different
  fates. 30°, 180° flips after 1.58 s, and 30°, -180° after 0.01 s.
- **The long test takes up to ten times as long** over a golden view. Switching it on also holds the
  page up while the cards are judged, by about 5 ms for each calm pin on the shelf. A browser without
  workers is held up for a whole search, which can be half a second.
- **A switch recolors the islands in view before its first frame.** That takes up to about a fifth of a
  second if they fill a large map.

The page fits any window from 320 by 180 pixels up, with a map of at least 200 by 100, every control
in reach and no sideways scrolling. That's tested at a range of sizes. Where the panel won't fit beside
the map it goes below, and under 240 pixels high the line beneath the title is left out.

## The pendulum

It has two one-meter arms, equal weights and no friction, and is let go from rest. It's simulated
in Runge-Kutta steps of 1/120 s. "The same swing" below means the same simulated swing: in the
chaos, any simulation parts from a real pendulum after some seconds, so a late flip time is this
simulation's own. That the steps follow the textbook's equations and keep the energy is only tested.

## The rules that it keeps

A *release* is a pair of starting angles. Its *fate* is that it's too low to flip, flips at some step,
or outlasts the test. A *spot* is a release with a zoom, and the *readout* gives its fate beside the map.
The map is worked out in *tiles* of 32 by 32 points, and each tile is the *parent* of four with twice
its detail.

The proofs cover the calculations. For every rule below, these are only tested:
- What the page draws and says, and that each control uses the right calculation, under the chosen test.
- Keeping pins in the browser, and getting them back.
- That a calculation ends, and without a panic.

**Too little energy is never confused with outlasting the test.**
- Proved: a point is called too low exactly when it fails the energy check, both on the map and in
  the readout. No release with the lower arm upright fails that check.
- Proved: the readout's flip is the swing's first, and one that it says outlasts the test has no flip
  in that test's 30 or 300 seconds. Neither of the two fates that don't flip shares its color with
  any other.
- Proved: the map's faster code gives every release the readout's fate, to the step, under either
  test. Each pixel of a tile has the color of its own point's fate, and is left clear, for the
  hatching, exactly when that's too low.
- Only tested: that the check puts the lowland's shore in its place, to two billionths of a degree,
  what counts as a flip, and that releases that are too low really don't flip. So are the angles of a
  tile's points, the sea's shades, and that the map's Wasm and the readout's JavaScript work out the
  same numbers. So is putting a tile together from parts, which a browser without workers does for the
  long test.

**Nothing is gold, or said to outlast the chosen test, on the strength of a shorter one. The long test
only carries the same swing on.**
- Proved: what's too low, or flips within 30 s, has the same fate in the long test, to the step. Any
  other swing outlasts it or flips after 30 s, and only those flips are red.
- Proved: the tiles that are worked out for a test, and the fates of the fifteen's dots, are that
  test's own.
- Proved: when a short test's tile is recolored for the long one, each pixel of its islands turns gray,
  or takes a color from a rougher tile of the long test. That it's the color at the same place is only
  tested.
- Only tested: that tiles are recolored from the first frame after a switch, and that the reds and the
  gray are far from every other color.

**A switch never takes away the sea's bands or the lowland's shore, and the finished map owes nothing
to the other test.**
- Proved: a release is on an island under both tests or under neither, and off the islands it has the
  same color under both. Recoloring a tile changes only its islands, and leaves each in an island's
  color or gray.
- Proved: each place gets the most detailed tile that either test has there, up to the detail that the
  zoom calls for. So it has as much detail after a switch, and never less as more tiles come in. Once
  the chosen test has that place in full detail, its own tile is the one.
- Only tested: that switching off turns every red to gold, and that the map shows those tiles in every
  frame, through pans, zooms and early switches. So are "Adding detail…", and that the map ends the
  same, pixel for pixel, as one that never switched.

**Switching never changes a pin, and switching back gives exactly the same answers.** That's only
tested. So are that it keeps the view, the map's size and the fifteen, and that it drops a search.

**Detail goes first where neighboring points disagree.** They disagree if their fates are of
different kinds, or if one flips over a fifth later than the other. A view gets a coarse first look,
then detail where there's disagreement, from coarse to fine, and last of all detail everywhere else.
- Proved: two fates disagree exactly as that says. A quarter of a tile counts as agreeing exactly
  when none of its points disagrees with any of its four neighbors, even one in the next tile.
- Proved: tiles are chosen in that order, each judged by the quarter of its parent that it covers.
  Among those of one size, the one with the most points that disagree goes first.
- Proved: no tile is chosen that's finished or under way, and any other waits only for its parent. So
  there's work until the view is finished, provided that its list of tiles has their parents too.
- Only tested: that list, the count of points that disagree when it isn't zero, and that several workers
  never take the same tile at once.

**The map keeps at most 10,000 tiles' pictures, for both tests together.** Past that it drops all but
the newest 4,000, the coarsest, and those that the view needs or that stand in for them. It surveys a
tile again if it's wanted. A tile with islands also keeps its 4 KB of pixels, to be recolored from.
- Proved: no tile that the view needs is forgotten, and nor is the one of either test that stands in
  for a needed tile that isn't known yet.
- Only tested, with smaller limits: which tiles are forgotten, and that their pictures go and no
  others. No test checks that the browser frees a dropped picture at once.

**Fifteen pendulums come from under the cursor.**
- Proved: a spot has fifteen, which have all taken the same number of steps. The first has the
  spot's exact angles, and no other's angle differs from those by over a hundredth of the view at
  the spot's zoom. They all differ, unless the map's edge is nearer than that.
- Only tested: turning the cursor into a spot, whether that spot or the chosen one is watched, how
  many steps a frame takes, and the words for how close they stay.

**A typed angle is the number that was typed, or is refused.** That's only tested: on every text of up to
five keys from a set of digits, signs, marks and spaces, and with a visit to another tab after each key.
A link's angles are read in the same way, and a link with one that's refused counts as damaged.

**Zooming never changes the chosen angles, or any saved pin, and never widens a spot.** The map is at
rest once a glide has ended, a drag or a pinch is let go, and the wheel has been still for 0.15 s.
- Proved: a spot that takes the map's zoom keeps its angles. It takes it exactly when it's in view and
  the map's zoom is closer than its own.
- Only tested: what's in view, that this happens when the map comes to rest, that the pins are left
  alone, and that a search that's under way still gives its answer.

**A pin stores its exact starting angles, and replays the same swing.** Angles are whole billionths
of a degree, so nothing rounds them.
- Proved: a pendulum's pose follows from its release and its count of steps alone, to the last bit,
  whatever the frame rate or the speed. Once it has swung far enough, its fate is the readout's.
- Proved: a new pin has the spot and the name that it was given, and the next number by the saved count,
  which never goes down. A spot reads back from its JSON unchanged, and no release is pinned twice.
- Proved: adding, renaming, removing or restoring one pin changes no other, adds no other, and
  leaves the rest in their order. Pins that are in the order of their numbers stay so, and then
  undoing a removal at once gives back the very same pins.
- Proved: an Undo puts the pin back unless another now has its swing or its number, and then it changes
  nothing. That the page then says so, with the old name, is only tested.
- Only tested: the JSON of the whole list of pins, links and the figures. So are that the step's
  arithmetic stays as it was when a pin was saved, that a pin outlasts a browser that's killed, and that
  an older build's pins are kept.

**Outside the limits above, no pin is lost without a word.** A change counts as saved only if it reads
back from the browser.
- Proved: when a tab's unsaved changes are merged with the saved pins, each saved pin stays as it is,
  unless that tab renamed or removed it and no other has changed it. A renamed one keeps its number.
- Proved: each unsaved pin's swing is then pinned. Unless a saved pin had that swing, it has its own spot
  and name, and its own number too if that's beyond the saved count. There's no pin but those of the two
  tabs, and no two share a number or a swing.
- Only tested: that a number that was taken isn't used again, that an unsaved Undo keeps its number, that the
  page merges and saves at each change, and that it says so each time that it can't.

**Every saved pin that can be read is shown, with its number and name, and replays exactly the same
swing. The page says so if any can't be.** Pins are read one at a time, and a later one
with the number or the swing of one that's shown counts as unreadable. The page says how many
couldn't be read, or that none could. If the text is cut off or isn't JSON, its whole pins still
show, and the page says that more may be missing. It says so at each opening until the pins are next
changed. The damaged text then stays in the browser, in `:local` if an older build saved it, and
otherwise under `map-of-every-swing.pins.unread`, `.unread.2` and so on.
- Proved: each pin that's found in damaged text is kept with its number, name and spot, unless an
  earlier one that's kept has its number or its swing. No other pin is added.
- Only tested: finding the pins in the text, the count, showing the notice, and keeping the text.
- A damaged pin's number isn't used again, unless the saved count of numbers is lost too.

**Whatever is called a loop repeats for the whole 30 s test.** A loop doesn't flip in it, and brings
both arms to a stop together, to within a ten-thousandth of their top speed until then. Its period is
twice the time to its first stop, which comes in the first 15 seconds. In its own replay, its tip is
within 5 cm of its start at every whole period in the test, and is never over 20 cm from where it was
at that point of its first lap. Those times are taken at the nearest step, and a stop on a straight
line between two steps. Any other swing is shown by its fate, even if its pin is named "Loop".
That promises nothing after the 30 seconds: Lotus is a loop, and flips at about 101 s.
- Checked on every call, by replaying the swing. It's proved that a swing gets a period exactly when
  the readout gives it no flip, it has such a stop, and it keeps both distances, and that the period
  is twice the time to the first stop. The search finds no other kind of swing.
- Only tested: the formulas for a distance and for how near a step comes to a stop, since the proofs
  use the same ones. So are that a search ever finds a loop, and that it's then brought into view.

**A lasting loop repeats for all 300 s.** Nothing is promised after 300 s.
- Checked on every call, by replaying the swing. It's proved that the long test has the same loops,
  with the same periods, and that a brief one's step is the first at which it flips or breaks either
  distance. A lasting one has no such step.
- Checked on every search. It's proved that a search under the long test finds only lasting loops, and
  never ends in the lowland unless it started there.
- Proved: the rule for offering "Find a loop". It's offered exactly when the swing has no flip in the
  first 30 s, and isn't already a loop that lasts the chosen test.
- Only tested: that a search ever finds a lasting loop, and that a new pin is named "Loop" only if
  it's lasting.

It's also proved that the middle of the view stays on the map, and the zoom within its limits.

## The code

site/src/rules has the rules and all the proved claims, with no vars or views. Start with
pendulum.stet, fate.stet and atlas.stet. The files above it hold the page's state (navigation,
surveyor, probe and pinboard) and its views. Tiles are surveyed by workers, in Wasm.

The scripts in site/test try the built page in browsers that a page test can't give. One is killed.
One can't start workers, so the page surveys the map and finds loops itself. One refuses the
clipboard, so the link is shown until it's dismissed. One blocks site data, one is left for another tab
while an angle is typed, and one has forced colors, by DevTools' emulation. long-test.mjs counts the map's
pixels as the test is switched, with workers and without, and switch.mjs compares each frame after a switch
with the one before it. site/slow/switch.mjs does that at 1280 by 720, and is run by hand, as its top says.

Of Stet's parts it uses the look, gestures, zoomable's buttons, tabs, dialog, toasts, tooltips,
shortcuts and icons. It leaves these:
- `Zoomable` itself scales a finished picture, and this map is worked out afresh at each zoom. Its
  guide points to gestures for a canvas.
- Sortable isn't needed, since pins stay in the order of the numbers on their markers.
- Panes aren't used, since the panel's width suits its contents, and on a phone it's one page.
