# Reviews

## 2027-01-09, at 1282c5b

I drove the built page in Chromium with real mouse, touch and key events, at 1280 by 720 unless said.
I found three bugs, all of them hard to run into, and none in switching tests.

### Bugs, worst first

**1. After a crash, a pin that's made as the page opens erases the last pins, without a word.**
- Input: in a new profile, pin three swings. Wait 3 s, and kill the browser with SIGKILL. Open the page
  again, and press P or "Pin this swing" as soon as it shows, before the three cards have come back.
- Right answer: four pins, or a notice. README.md says that a pin outlasts a browser that's killed,
  and that the page never loses one without saying so.
- What it did: there's only the new pin, as number 1, with no notice, and a reload doesn't bring the
  three back. That happened in all 8 tries. If the cards come back first, all four are kept.
- How likely: the press has to come within about 0.2 s of the page showing, or 0.8 s with the CPU slowed
  six times. Pins that were 10 s old at the kill were safe.

**2. The map goes blank when the browser's graphics restart, and stays blank until it's moved.**
- Input: let the whole map finish, and restart the GPU process, as a driver's reset would. I used
  DevTools' `Browser.crashGpuProcess`. The canvas gets `contextlost` and then `contextrestored`.
- Right answer: the map comes back, as the pendulums do. README.md has only a place that neither test
  has reached as blank.
- What it did: every pixel was still blank 15 s later, after pointing and clicking, and "Adding detail…"
  didn't show. A drag brought back the very same picture.

**3. A degree sign inside a typed angle joins the digits on either side.**
- Input: type `1°30` in "Upper arm", and press Enter.
- Right answer: 1.5°, or the refusal that `12°30′` and `1,5` get. Nobody means 130° by it.
- What it did: it chose 130°, with no notice.

### For the owner to decide

- **Should two tabs be able to pin at the same instant?** With P sent to both at once, only 11 of 20 pins
  were kept, and neither tab said so. With 5 ms between the presses all were, so one person can't do it.
- **Should the page say when an older build has pins that it doesn't show?** README.md names this gap. Once
  this build has changed the pins, one that's saved in an older build's place never shows, and there's no
  notice. A tab that was left open through an update could save one there.
- **Should a cursor that strays over the map replace an angle that was just entered?** I entered 100 as
  the upper angle, typed 75 as the lower, moved the cursor onto the map and pressed Enter. It chose
  162.65060241°, 75°, which is what the fields showed by then.

### What held

- **Switching:** three runs of 120 random switches, drags, zooms, searches and replays, in small windows
  at densities of 1, 1.5 and 2, and a switch that passed the real limit of 10,000 tiles. Each ended with the
  pixels of a freshly opened page. In the switch that I watched for each, no frame lost any sea or lowland.
- **Too low:** in a C copy of the step, none of 750,000 releases just inside the shore flipped in 30 s, and
  none of 400,000 in 300 s. An independent simulation agreed with three loops and their periods.
- **Pins:** 500 of them, names with quotes, markup and emoji, six removals and their Undos beside a second
  tab, saved text that's cut short, a kill with no early press, and a saved SVG.
- **The rest:** the map's corners, the closest zoom, damaged links, 45 searches from the whole map, a tap
  and a pinch on a phone's screen, and a server that's missing the Wasm or the workers' script.
