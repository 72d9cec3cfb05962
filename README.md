# Golf Along an Endless Coast

A golf ball 64 m across floats in the ocean, and the flag stands in a rock pool too small to see.
After each stroke the ball halves and the view closes in, so inlets open up and smooth banks sprout
bumps. After eight strokes, one continuous zoom replays the journey. There are 999 holes along one
coast, and each has its own address, such as `?hole=7`.

The aim is to end the eighth stroke in the whirlpool at the flag, or as near to it as you can.

## Start the game

The game is a web page written in Stet. Stet's pages are experimental, and this one has been tried
only in Chromium. Run this command in the project's folder, and it serves the page on port 8080.

    stet run --watch

## Play a hole

1. Open `?hole=1` on that page.
2. Press the up arrow three times. The page says "Bearing 351.0°, power 23%", and a preview shows
   the shot as far as its first bank.
3. Press Space. The ball rolls, stops and halves. The readout then says that you're in the Gulf, on
   stroke 2 of 8, with a ball of 32 m that's 181 m from the flag.
4. Play seven more strokes. These bearings and powers hole out: 30 at 68%, 324 at 39%, 1 at 69%,
   101 at 21%, 18 at 32%, 346 at 31% and 70 at 29%.

With a mouse or a finger, drag back from anywhere and let go. The keys can do all that a drag can.

| Key | What it does |
|-|-|
| Left and right arrows | They turn the aim by half a degree, or by ten with Shift. |
| A and D | They turn it by a tenth of a degree. |
| Up and down arrows | They change the power by 1%, or by 10% with Shift. |
| Space | It strikes the ball. |
| Escape | It drops the aim. |
| F | It takes a look at the flag, or comes back. |
| M | It takes a mulligan, which undoes the last stroke. |

Striped water is where the ball fits now, and a dark line closes each gap that's too narrow. Gold
dots lead to the flag, and the gold ring is a good place to end this stroke. The ball's reach halves
along with its size. A hole always takes eight strokes, and the last of them is the putt.

Once you've finished, Share copies a link to your journey. Anyone who opens it can watch, and can
press "Play against it" to start a match. This is the link for the round above:

    ?hole=1&watch=351x23_30x68_324x39_1x69_101x21_18x32_346x31_70x29_0m

## The rules that always hold

Each rule says what is proved and what is only tested. `stet prove` proves the parts marked "Proved"
for every input, and `stet test` tries the rest on examples. The names in parentheses are files in
site/src. These gaps apply to every rule:

- **What you see is only tested.** That's all that's drawn or written, such as the coast, the ball's
  size, the preview, the replay, the scorecard and the address, and where the panels go.
- **So is what each key, button or drag does,** and when the page is ready for a stroke.
- The proofs don't rule out a panic, or code that never finishes. Those about the page rest on
  Stet's model of a page, which is experimental.

### The ball and its strokes

- **The ball halves exactly once per stroke.** Proved: it starts 64 m across, each of eight strokes
  halves it, and a ninth changes nothing. A mulligan undoes one stroke and its halving. (ball,
  round, game)
- **The ball enters only gaps wider than itself.** Proved: it never passes through a narrower one,
  it rests clear of land, and each stroke starts where the last ended. Only tested: that it does go
  through a wide one, and how it slows and banks. (track, round)
- **One release or key plays one stroke at most.** Proved, and the stroke uses up the shot that was
  aimed. The only other strokes are a saved round's or a link's, played again as a hole opens. (app,
  aiming, keyboard, game)
- **A touch with two fingers on the course never plays a stroke.** The second finger drops the drag,
  and touch then aims nothing until every finger has lifted. Two fingers zoom the page, on the
  course as in a dialog, so pinching in brings it back. Proved: a finger that counts as a second one
  drops the drag and its shot, and with no drag, moving aims nothing and lifting plays nothing. Only
  tested: which fingers count, and the zoom. (aiming, fingers)
- **The shot that's struck is the one that's shown.** Proved: when the page is ready, striking plays
  the shot that's lined up. The arithmetic that turns a shot lands exactly on a tenth of a degree.
  Only tested: that the keys use it, and that the words give each of the 3,600 bearings exactly.
  (ball, aiming)
- **After a mulligan, Space alone plays the stroke that was taken back.** Its shot is handed back as
  if the keys had aimed it. Escape, a press on the course, a look at the flag, Start over or moving
  the focus drops it, and it isn't saved. With no stroke to take back, M changes no aim. Proved: a
  mulligan lines up that stroke's shot, and the same shot gives the same stroke. Only tested: that
  it stays lined up until you strike or drop it. (app, aiming, round)
- **Earlier strokes stay as they were played.** Proved: a stroke adds one to the round, a mulligan
  removes the last, and neither changes the others. (round)
- **Only the eighth stroke can hole out.** Proved: the ball is holed exactly when eight strokes leave
  its center within 37.5 cm of the flag, and no earlier stroke feels the whirlpool. Only tested:
  that the whirlpool catches a slow putt. (round)
- **A round that's "out of reach" is lost.** Proved, provided that a stroke goes no further than 9
  times the ball's width, unless it gets to the whirlpool. That limit is only tested. (round)
- **No round is lost because a button moved.** Start over doesn't ask first. So on any one screen,
  it and Mulligan each have one place, in the dock's last row, in play and in the replay. "Play
  hole" takes the place of "See the flag", and neither "Play against it" nor a dialog's Close is
  ever where Start over goes. This is only tested, on 46 sizes of screen. (buttons)

### The coast and the holes

- **The coast is the same whenever a place is revisited.** Proved: a place's height depends only on
  where it is. The land that the ball meets, and the map that the picture is painted from, both
  follow from those heights. (coast, survey, square, sounding)
- **The coast and its stripes outlast a reset of the browser's graphics.** Only tested, by
  test/graphics_reset.py, with a GPU that's drawn in software.
- **No rock is shown that isn't there.** Proved for that map, to within 0.28 of the ball's radius:
  each of its cells of land has real land that near its middle. Only tested: that the picture and
  the stripes put the map in the right place, and that real land gets painted. (shoreline)
- **Water joins the flag to the tee at the smallest size.** The way is checked each time a hole is
  laid out. Proved: it passes only if it's clear for the putt's 50 cm ball, and so for the 25 cm one
  that's left. (course)
- **No two holes are the same.** Proved for the tees: each is in its own 2,048 m of coast. Only
  tested: that four of the holes haven't moved since the first release. (architect)

That all 999 holes have a layout, and can be holed in eight strokes, is only tested, by
slow/every_hole.stet. It takes 10 to 25 minutes, so run it by hand after changing the coast, the
architect or the way the ball rolls.

### What's saved

- **A resumed round is the round that was left.** The browser keeps each hole's unfinished round,
  from the moment of each stroke or mulligan. Finishing the round or starting over forgets it, and
  taking back the putt keeps it again. If two tabs play one hole, the latest change is what's kept.
  A saved round that can't be read, or couldn't have been played, gives the tee. Proved: each stroke
  and mulligan saves the round, unless it's over or the browser refuses. What's saved reads back,
  and its shots and mulligans decide the whole round. Only tested: that each hole has a save of its
  own and opens with it, that no real round is turned down as unplayable, and what several tabs do.
  (unfinished, round, game)
- **Every finished round is recorded, and a worse one never spoils the scorecard.** The scorecard
  keeps your nearest finish on each hole, and fewer mulligans break a tie. A finish stays even if
  it's taken back. Proved: recording a round keeps the better score for its hole, and leaves other
  holes alone. A score has the round's mulligans, and is 0 cm exactly when the ball was holed. Only
  tested: that it's recorded as the putt is struck, the distance of a miss, and saving the
  scorecard. (card, game, scorecard)
- **A best finish keeps its earliest journey,** and the scorecard has a Watch link to it. A score
  from before journeys were kept has no link until it's equaled or beaten. Proved: a journey is kept
  only for a hole's first or better score, or an equal one that had no journey. Only tested: reading
  an older scorecard. (card)

### Links, matches and sound

- **A link shows exactly the round that was played.** Proved: shots that are aimed in tenths of a
  degree read back exactly, as do the hole and the mulligans, and they decide the whole round. Any
  other spelling is refused. Only tested: that every aim is in tenths, and the way from Share to the
  address to the open hole. (link, game, round)
- **A journey that's watched or played against never changes your round or your scorecard.** Proved:
  setting up its journey saves nothing, and a match starts from your own saved round. Only tested:
  that the journey is never taken for your round afterward, and that yours is there when you come
  back. (game, app, scorecard)
- **The rival has had as many strokes as you, and is the same size.** Proved for any one moment of
  the two rounds. Only tested: that the page shows both at the same moment. (contest)
- **A match goes by the scorecard's order.** Proved: the nearer score wins, to the centimeter, and
  then the one with fewer mulligans. Only equal scores tie. Only tested: that the page compares your
  score with the rival's. (contest)
- **A match's result shows why it went that way.** If its finishes differ but would read the same,
  it gives both in meters with two decimals, as in "1.30 m". Proved: the function that words a
  finish gives two of them the same words only when they're level. Only tested: that the nearer
  reads as nearer, and that the page shows those words whole, with both counts of mulligans.
  (wording)
- **Turning the sound off silences the game.** Proved: no note starts while the sound is off, though
  one that has begun plays out. (sounds, web_audio, app)

## The other rules

These are only tested, except where a rule above says that a part is proved.

### Aiming and the screen

- A drag aims in half degrees. The keys turn from wherever the aim is, and to the left of 0.0° is
  359.9°.
- A stroke that starts with the flag out of reach is headed "Adrift" instead of its waters, in play
  and in any replay. The putt's heading lasts to the end.
- A flag whose foot is off the screen or under a panel gets a pointer, which keeps clear of the
  panels, the ring and each ball.
- On a screen that's at least 480 pixels wide and at most 430 tall, the panels are two bars, which
  in play cover under a quarter of any that's 320 tall or more. The view at rest shows the ball and
  the whole ring, or for the putt the whirlpool, whenever both fit between them.
- The words of the scorecard's columns are at least 16 pixels apart on a screen that's 390 or more
  wide, and a whole row shows at 320.

### Links

- Share shows its link if the browser refuses to copy it. The link has the hole, each shot's bearing
  and power, and the count of mulligans. Tenths of a degree are written as in `15.2`. The shots are
  played again, but **the count of mulligans is taken on trust.**
- A link opens that journey's replay from the tee, paused for someone who has asked for less
  motion. There's no stroke, mulligan or Start over while you watch.
- A link is damaged if Share couldn't have written its hole and journey, even if it only has `01`
  for `1`, or `351.0` for `351`. The page then opens as it would without the journey, and says so
  until you play a stroke or leave the hole. Unknown parts of an address are ignored.

### Matches

- "Play against it" changes `watch` to `rival` in the address. If an address has both, only `watch`
  counts, even if it's damaged. Going to another hole ends the match, as does the scorecard's link
  to this one. Start over keeps the rival.
- In a match you play your own round, and Share gives your journey alone.
- The rival is a see-through ball that passes under yours and makes no sound. It plays each stroke
  in the time that yours takes, and goes back with your mulligan.

## Limits

- The coast has 19 levels of detail, from 512 m down to 4 mm, which is finer than the closest view
  shows. Each zoom leaves out bumps under an eighth of the ball's radius, though the ball still
  meets them. So it can bank short of the painted shore, or overlap it, by about a quarter of its
  radius.
- The stripes are drawn from the same cells, so they can be as far out on each side of a gap.
- "Out of reach" goes by a straight line, so a round can be lost before the page says so.
- The camera allows for panels at the browser's usual text size, so larger text can cover the ball.
  On a phone it can also push the toolbar off the screen, or over the readout.
- If the browser's storage is full or refused, an unfinished round isn't kept, and the page doesn't
  say so. Watching a journey then loses it, as going to another hole does. A finish then lasts only
  until a reload, and the page says that it couldn't be saved.
- A scorecard that can't be read looks empty, with no notice, and the next finish starts a new one.
- A link has only the shots, so a change to the coast, the architect or the way the ball rolls would
  change what old links show.
- A count of mulligans that's too long for its line of a shared journey or a match takes another,
  which crowds the dock.
- A, D, M and F go by the letter that's typed, so they need a layout that has those letters.
- Nudging or striking a shot that's handed back takes a keyboard. On a touch screen it's a guide
  for the next drag, which replaces it.
- A drag is measured on the page. If it starts while an enlarged page is still gliding from a flick
  of two fingers, the last of that glide counts as part of the pull. The preview shows the result.
- The rival has no pointer, so when it's off the screen only its figure says where it is.

## The code

    stet prove          # proves the claims
    stet test --scripts # runs the tests, and the scripts in test/, which need Python 3 and Chromium
    stet release        # writes the site to site/dist

The files are in site/src.

- **The rules** are in the files above, with `ball` and `roll`. `architect` searches a `chart` for
  nested coves, and `course` checks what it proposes. `contest` has the rules of a match.
- **The state** starts at `address`, which opens the hole and the link that the page was given.
  `game` has the mode, which says whether you're alone, in a match or watching, and it plays and
  saves your round. `aiming` has the shot that's lined up, and every stroke and mulligan starts
  there. `playback` is the clock that moves along a round's `timeline` and then runs its `replay`.
- **The view** is decided by `camera`, and `projection` turns it into pixels. `scene` draws it, over
  tiles that `tile` paints from the `shoreline` in workers and `atlas` keeps. `panels` shows the
  `wording`, `layout` has the room that the panels take, and `pointer` places the flag's pointer.
- **A journey** is a finished round's shots and mulligans. `link` writes and reads one, and
  `sharing` copies it. `unfinished` saves other rounds with `Storage` itself, since a slot can't
  change its key from hole to hole.
- **The tests' shared helpers** are in player.tests for a tab, round.tests for rounds, and
  screens.tests for sizes of screen.

The page uses Stet's look, icons, dialog, toasts, tooltips, shortcuts and data table. It leaves out
extra/zoomable and extra/gestures, since a drag aims the ball, the game moves the camera, and a
pinch is the browser's own. Only "Link copied" is a toast, since the advice and a damaged link's
notice have to stay in view for as long as they're true, without covering the course.
