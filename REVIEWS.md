# Reviews

## 2027-01-09, at 1282c5b

I drove the built page in Chromium with real mouse, touch and key events, at 1280 by 720 unless said.
I found three bugs, all of them hard to run into, and none in switching tests.

### Bugs, worst first

**1. After a crash, a pin that's made as the page opens erases the last pins, without a word.**
- Input: in a new profile, pin three swings. Wait 3 s, and kill the browser with SIGKILL. Open the page
  again, and press P or "Pin this swing" as soon as it shows, before the three cards have come back.
- Right answer: four pins, or a notice. README.md says that a pin outlasts a browser that's killed,
  and that the page never loses one without saying so.
- What it did: there's only the new pin, as number 1, with no notice, and a reload doesn't bring the
  three back. That happened in all 8 tries. If the cards come back first, all four are kept.
- How likely: the press has to come within about 0.2 s of the page showing, or 0.8 s with the CPU slowed
  six times. Pins that were 10 s old at the kill were safe.

**2. The map goes blank when the browser's graphics restart, and stays blank until it's moved.**
- Input: let the whole map finish, and restart the GPU process, as a driver's reset would. I used
  DevTools' `Browser.crashGpuProcess`. The canvas gets `contextlost` and then `contextrestored`.
- Right answer: the map comes back, as the pendulums do. README.md has only a place that neither test
  has reached as blank.
- What it did: every pixel was still blank 15 s later, after pointing and clicking, and "Adding detail…"
  didn't show. A drag brought back the very same picture.

**3. A degree sign inside a typed angle joins the digits on either side.**
- Input: type `1°30` in "Upper arm", and press Enter.
- Right answer: 1.5°, or the refusal that `12°30′` and `1,5` get. Nobody means 130° by it.
- What it did: it chose 130°, with no notice.

### For the owner to decide

- **Should two tabs be able to pin at the same instant?** With P sent to both at once, only 11 of 20 pins
  were kept, and neither tab said so. With 5 ms between the presses all were, so one person can't do it.
- **Should the page say when an older build has pins that it doesn't show?** README.md names this gap. Once
  this build has changed the pins, one that's saved in an older build's place never shows, and there's no
  notice. A tab that was left open through an update could save one there.
- **Should a cursor that strays over the map replace an angle that was just entered?** I entered 100 as
  the upper angle, typed 75 as the lower, moved the cursor onto the map and pressed Enter. It chose
  162.65060241°, 75°, which is what the fields showed by then.

### What held

- **Switching:** three runs of 120 random switches, drags, zooms, searches and replays, in small windows
  at densities of 1, 1.5 and 2, and a switch that passed the real limit of 10,000 tiles. Each ended with the
  pixels of a freshly opened page. In the switch that I watched for each, no frame lost any sea or lowland.
- **Too low:** in a C copy of the step, none of 750,000 releases just inside the shore flipped in 30 s, and
  none of 400,000 in 300 s. An independent simulation agreed with three loops and their periods.
- **Pins:** 500 of them, names with quotes, markup and emoji, six removals and their Undos beside a second
  tab, saved text that's cut short, a kill with no early press, and a saved SVG.
- **The rest:** the map's corners, the closest zoom, damaged links, 45 searches from the whole map, a tap
  and a pinch on a phone's screen, and a server that's missing the Wasm or the workers' script.

## 2027-01-09, at f7add4d

I drove the same build in Chromium, at 1280 by 720 unless said, and looked where the review above didn't:
saves that fail, input that's interrupted, the browser's settings, hosting, and the step's accuracy.
I found five more bugs. I didn't try the three above again.

### Bugs, worst first

**1. After one failed save, a tab can stop saving pins for good, though there's room, and not say so.**
- Input: pin a swing, fill the site's local storage, and pin another. Dismiss "Your changes couldn't be
  saved on this device.", and free the storage. Pin a swing in a second tab, and close that tab. Back in the
  first, pin three more, wait 5 s and reload.
- Right answer: the last three pins are kept, as they are without the second tab's pin, or else there's a
  notice. README.md says that the page never loses a pin without saying so.
- What it did: each of the three got a card and a marker, with no notice, and all were gone after the reload.
  The first tab never showed the second's pin. If the notice isn't dismissed it stays up, and the same pins
  are lost.
- How likely: the storage has to be full once, which would take another page at the same origin. This isn't
  one of README.md's "two known cases".

**2. Leaving the tab halfway through typing an angle changes its digits.**
- Input: type `82.30` in "Upper arm". Go to another tab, as if to read the rest of the number, and come back.
  Type `4`, and press Enter.
- Right answer: 82.304°, as it is without the visit. Those are the keys that were typed.
- What it did: it chose 82.34°, with no notice. In the same way `1.` and `5` chose 15°, and `-0.` and `5`
  chose 5°. The field had been rewritten while the tab was away.

**3. A double click on a pin's marker zooms in on another place.**
- Input: on the whole map, click 300 pixels from the left and 200 from the top, and press P. That pins
  -84.3°, 79.5°. Double-click the marker's head, at 300 and 183, with 0.2 s between the clicks.
- Right answer: a closer view of what was under the cursor, as anywhere else on the map, or the pin's own view.
- What it did: it zoomed to ×4 in the map's corner, with -167°, 168° under the cursor in place of -84°, 90°,
  and the pin out of view. The pin was out of view for gaps of 0.17 to 0.24 s, and at 0.14 s the cursor was
  still 50° off on each axis. A pin that was made at Lotus's zoom stayed in view.

**4. In a high-contrast theme the legend has no colors, and in a light one the pendulums vanish.**
- Input: open the page with `forced-colors: active`, which Windows' contrast themes set. I used DevTools'
  emulation, both dark and light. Visit Wings, and then point at the sea.
- Right answer: the legend explains the map, which keeps its colors, and the fifteen can be seen.
- What it did: the time scale and every swatch are blank, so nothing says which color is "too little energy"
  and which "outlasts". The fifteen's dots stay empty at "15 of 15 flipped", and the cursor has no ring.
  In the light theme the pendulums are white on white while they're together, so a calm island shows
  little but the trail.

**5. A click on the map, after typing an angle without Enter, chooses one place and goes to another.**
- Input: visit Lotus, type `100` in "Upper arm", and click the middle of the map, where Lotus is.
- Right answer: the clicked spot, 117.86°, is chosen and stays in view, or else the typed one is.
- What it did: it chose 117.82°, 117.70° or 117.57°, further off the longer the button was held (40 to
  150 ms), and the last isn't on the island. Meanwhile the map flew to 100°, where the chosen spot is out of view.

### For the owner to decide

- **Should each pin that can't be saved say so?** With site data blocked in the browser's settings, the first
  pin gets the notice. Once that's dismissed, later pins look saved and get none, and a reload loses them all.
- **Should a held key act only once?** Holding P while the cursor moves makes a pin at each repeat, 21 in my
  try, and they can only be removed one at a time. Holding T flips the test at each repeat.
- **Should the page say that a late flip's time is the simulation's own?** README.md names this gap, but the
  guide doesn't, and the readout gives hundredths. In a C copy of the step, over 40,000 random releases, steps
  16 times finer moved a flip by over 0.05 s for 1 in 19,000 of those within 5 s, 3% of those from 5 to 10 s,
  17% from 10 to 20 s and 40% from 20 to 30 s. They made 5% of the gold points flip.

### What held

- **Random use:** 3,156 moves, clicks, drags, wheel turns, keys and resizes, at densities from 0.67 to 1.25,
  with no panic and at most 11 MB of script heap. Each of 12 links that were copied on the way opened the
  same angles, fate and test.
- **Long swings:** in the C copy, none of 1,500 releases just inside the shore flipped in an hour, and nine
  swings each kept their energy to 0.1% for 300 s.
- **Pins:** naming through an input method and beside a second tab, Back to a page whose pins another tab had
  changed, a full storage that's freed with one tab open, and double clicks and taps on Open and Remove.
- **The browser:** Back with and without its page cache, under either test, large default fonts, 1, 2 and 64
  cores, a window of 3840 by 2160, three fingers, and shortcuts with a dialog open or a button just disabled.
- **The rest:** serving from a folder under the release's security policy, 24 odd ways to type an angle, and
  pins at 0°, 0°, at the upright balances and exactly on the shore.
