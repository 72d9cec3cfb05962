# Reviews

## 2027-01-08, at a0d9eb8

I played the built site in Chromium with a mouse, keys and emulated touch, from 320 to 1400 pixels
wide, and in a subfolder. I tried mulligans, nudges and repeated keys, drags that end off the page,
Back, two tabs, 40 quick changes of hole, odd and damaged links, a scorecard of 999 holes, full,
refused and damaged storage, and workers or Wasm that fail to load.

In about 900 random steps, Space always struck the shot that was shown, and M always handed back the
last one. Of 400,000 shots on 333 holes, none stuck or took over 2.8 seconds. The finishes of 59
links on the page agreed with a native build's. I didn't try another browser or a real phone, or
listen to the sound.

### Bug: in a match on a small sideways phone, a tap meant for Mulligan wipes the round

The line is 351 at 23%, 30 at 68%, 324 at 39%, 1 at 69%, 101 at 21%, 18 at 32% and 346 at 31%.

- **Input.** On a touch screen of 568 × 320, open
  `?hole=1&rival=351x23_30x68_324x39_1x69_101x21_18x32_346x31_70x29_0m`. Play the line, and putt 15
  at 40%, which misses. Tap (440, 301), the middle of Mulligan while the putt rolls, just after the
  ball has halved. That's 0.6 seconds after it stops, which is when a player reacts to a miss.
- **Right answer.** The putt is taken back, or at worst nothing happens. The ticket offers Mulligan
  "for a rolling ball or a putt too", and going for it shouldn't cost the seven strokes before.
- **What it did.** Start over had taken that place: Mulligan was at x = 403 to 476, and Start over
  is at 421 to 485. The ball went back to the tee, and neither M nor the saved round had the strokes.
  The scorecard kept an earlier, better finish, so there was no link to them either.

Start over takes Mulligan's place at widths of 480, 533 and 599 too. It doesn't at 600 or more, on
an upright phone, or outside a match.

### For the owner to decide

I saw each of these. All but the first and the last are in README.md or a test, so they may be meant.

1. **A double click on Mulligan after the putt takes back one stroke, and drops its shot.** The
   button moves after the first click, so the second misses it, at all seven sizes that I tried.
2. **An old tab can wipe a later round.** Open hole 1 in two tabs after one stroke, play five more in
   the first, and press M in the second. Reloading the first gives the tee, with no warning.
3. **Full storage loses an unfinished round without a word,** including the strokes that had been
   saved. A finish that can't be saved does get a notice.
4. **A match can look wrongly decided.** Play the line and putt 200 at 1%, against a link with the
   line, `180x1` and `5m`. Both finishes read 1.3 m, and I had no mulligans to the rival's five, but
   the page says "Your rival wins". It compares centimeters that it doesn't show.
5. **"A perfect eight" can be faked,** by changing a link's count to `0m`, or by trying each stroke
   in a second tab first.
6. **Large text breaks a phone's panels.** At 390 × 664, with the browser's text at 24 pixels,
   Previous hole is off the screen, and the toolbar covers part of "To flag".
7. **A scorecard that can't be read looks empty,** with no notice, and the next finish starts a new
   one. The old text is kept under `scorecard.unread`, which the page never offers.

## 2027-01-08, a second look, at 3028dac

I played the released site in Chromium, looking where the review above didn't: pinches and long
presses, a reset of the browser's graphics, other keyboard layouts, the keys after each button and
dialog, ten seconds of scrubbing, and which buttons give their place to Start over, at 21 sizes.

All 999 holes opened in turn in one tab with no error, the slowest in 2.5 seconds. Of 305,760 shots
on 60 holes in a native build, none stopped dead at speed or ran out of hops. Touch and the GPU were
emulated, and I didn't try another browser or a real phone, or listen to the sound.

Both bugs start on hole 1 after 351 at 23% and 30 at 68%: Bay, 3 of 8, 81 m from the flag.

### Bug: a phone that's zoomed in on a dialog stays zoomed, and zooming out plays a stroke

- **Input.** On a touch screen of 390 × 664, open the scorecard. Spread two fingers about
  (270, 400), from 100 to 220 pixels apart, which zooms the page 1.7 times. Tap Close. Pinch to zoom
  out again, and then swipe down to look for the buttons.
- **Right answer.** The player gets the whole page back, with the round as it was. Enlarging small
  text is an ordinary thing to do, and shouldn't cost strokes or the controls.
- **What it did.** The page stayed zoomed, with every button off the screen, Mulligan included.
  Neither gesture moved the view, and each played a stroke, which left Inlet, 5 of 8, 40 m. A reload
  kept the zoom.

The help does the same. The way out that I found is to pinch inside a dialog again, which takes a
button that's still in view.

### Bug: the coast vanishes when the browser resets its graphics

- **Input.** With the canvas drawn by the GPU, wait for the coast to be painted, and then restart
  the browser's GPU process, as a driver's reset does. I started Chromium with `--enable-gpu
  --use-angle=swiftshader --enable-unsafe-swiftshader --ignore-gpu-blocklist
  --enable-gpu-rasterization`, and sent the DevTools command `Browser.crashGpuProcess`.
- **Right answer.** The coast comes back, as the ball and the flag do. SPEC.md says that it's "the
  same whenever a place is revisited".
- **What it did.** The ball, the flag and the ring were drawn on plain blue sea, with no land and no
  notice, and play went on. The land was still missing after a minute, after a stroke and a
  mulligan, and after a visit to hole 2. A reload brought it back.

It doesn't happen when Chromium draws without a GPU.

### For the owner to decide

1. **"Play hole 2" can give its place to Start over too,** in the layout of the first review's bug.
   Leave a round unfinished on hole 2, finish a match on hole 1 at 568 × 320, and tap (524, 301)
   twice, half a second apart. Hole 2's round is wiped. Taps up to 0.3 seconds apart did no harm.
2. **A pinch on the course plays a stroke,** at the usual zoom too. Spreading two fingers to see a
   cove more closely struck 90 at 50%. Taking it back costs a mulligan, and so the perfect eight.
3. **A, D, M and F do nothing with a Russian keyboard layout.** A and D are the only way to turn by
   a tenth of a degree, so that player has to switch layouts.
