# Map of Every Swing

A map in which every point is a different release of a double pendulum. The axes are the two
starting angles, and the color is how soon the lower arm flips over the top. Golden islands outlast
the 30-second test, and the hatched lowland hasn't the energy to flip at all.

- **Point** at the map to swing fifteen pendulums from under the cursor. **Click** or tap to choose
  a spot, or type its angles. Off the map, the pendulums go back to the chosen spot.
- **Drag** to pan. Scroll, pinch or double-click to zoom, up to 50 million times.
- **Find a loop** moves from an island to a nearby swing that repeats, and so traces one clean figure.
  It repeats for the 30 seconds of the test, and nothing is promised after that.
- **Pin this swing** keeps its figure in this browser. Click its card or its marker to replay it, or
  open the card to name it, save it as SVG or remove it. Any swing can be pinned, calm or not.
- The ⓘ button has a guide and the shortcuts, and the link button copies a link to the exact swing.

It's written in Stet, whose pages are experimental. It has been tried only in Chromium.

    stet run --watch    # serves it at http://127.0.0.1:8080
    stet prove          # proves the claims
    stet test           # runs the tests, which need Node 22.15 or later, and Chromium
    stet release        # writes the site to site/dist

## An open question

Is 20 cm the right limit on how far a loop may stray? The ticket asks that a loop be within 5 cm of
its start at each whole period, and also that it repeat for the whole test. The first doesn't give
the second: 82.849760014°, -66.943832813° is back at 10.5 s and 21.0 s, and then strays by 2.1 m. So
such a swing isn't a loop either, and "Find a loop" passes over it. The limit is `widest_stray` in
site/src/rules/loops.stet, and the claim `never_strays` has it too.

## The pendulum

It has two one-meter arms, equal weights and no friction, and is let go from rest. It's simulated
in Runge-Kutta steps of 1/120 s. "The same swing" below means the same simulated swing: in the
chaos, any simulation parts from a real pendulum after some seconds, so a late flip time is this
simulation's own. That the steps follow the textbook's equations and keep the energy is only tested.

## The rules that it keeps

**Too little energy is never confused with outlasting the test.**
- Proved: a point is called too low exactly when its starting height fails the energy check, both on
  the map and in the readout. No pose with the lower arm upright is low enough to fail that check.
- Proved: the readout's flip is the swing's first, and one that it says outlasts the test has no flip
  in those 30 seconds. Neither of the two fates that don't flip shares its color with any other.
- Only tested: the formula for the height, what counts as a flip, and that releases that are too low
  really don't flip. So is the painting, and that the map's faster code finds the readout's flips.

**Detail goes first where neighboring points disagree.** They disagree if their fates are of
different kinds, or if one flips over a fifth later than the other. A view gets a coarse first look,
then detail where there's disagreement, from coarse to fine, and last of all detail everywhere else.
- Proved: a tile whose points agreed is chosen only when no tile with a disagreement is ready. One
  that's known or under way is never chosen, and some tile is chosen for as long as any is ready.
- Proved: a quarter of a tile counts as agreeing exactly when none of its points disagrees with a
  neighbor, and fates of different kinds always disagree.
- Only tested: finding a point's neighbors, which tiles are in view, matching each to its quarter of
  its parent, and the order among disagreements.

**Fifteen pendulums come from under the cursor.**
- Proved: a spot has fifteen, which have all taken the same number of steps. The first has the
  spot's exact angles, and no other's angle differs from those by over a hundredth of the view.
- Only tested: turning the cursor into a spot, that the fifteen differ (at the map's edge, some may
  not), the words for how close they stay, and the drawing.

**A pin stores its exact starting angles, and replays the same swing.** Angles are whole billionths
of a degree, so nothing rounds them.
- Proved: a pendulum's pose follows from its release and its count of steps alone, to the last bit,
  whatever the frame rate or the speed. Once it has swung far enough, its fate is the readout's.
- Proved: a new pin has the spot that it was given, and a spot reads back from its JSON unchanged.
  Adding, renaming, removing or restoring one pin changes no other, and no release is pinned twice.
- Only tested: the browser's storage, links, the figures, and the buttons that lead to all of this.

**Whatever is called a loop repeats for the whole test.** A loop doesn't flip in the test, and brings
both arms to a stop together, to within a ten-thousandth of their top speed. Its period is twice the
time to its first stop. In its own replay, its tip is within 5 cm of its start at every whole period
in the test, and is never over 20 cm from where it was at that point of its first lap. Times are
taken at the nearest step. Any other swing is shown by its fate, even if its pin is named "Loop".
Nothing is promised after the 30 seconds: Lotus is a loop, and flips at about 101 s.
- Checked on every call, by replaying the swing. It's proved that a swing that flips in the test, or
  breaks either distance, gets no period and is never what the search finds. It's also proved that
  the replay's check refuses a swing only if it breaks one of those distances.
- Only tested: finding the stop and so the period, measuring a distance, that the search finds any
  loop, and that the readout, the names, the cards and the pictures all follow this rule.

It's also proved that the middle of the view stays on the map, and the zoom within its limits.

## The code

site/src/rules has the rules and all the claims, with no vars or views. Start with pendulum.stet,
fate.stet and atlas.stet. The files above it hold the page's state (navigation, surveyor, probe and
pinboard) and its views. Tiles are surveyed by workers, in Wasm.

Of Stet's parts it uses the look, gestures, zoomable's buttons, tabs, dialog, toasts, tooltips,
shortcuts and icons. It leaves these:
- `Zoomable` itself scales a finished picture, and this map is worked out afresh at each zoom. Its
  guide points to gestures for a canvas.
- Sortable isn't needed, since pins stay in the order of the numbers on their markers.
- Panes aren't used, since the panel's width suits its contents, and on a phone it's one page.
