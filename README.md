# Golf Along an Endless Coast

A golf ball 64 m across floats in the ocean, and the flag stands in a rock pool too small to see.
After each stroke the ball halves and the view closes in, so inlets open up and smooth banks sprout
bumps. After eight strokes, one continuous zoom replays the journey. There are 999 holes along one
coast, and each has its own address, such as `?hole=7`.

It's a web page written in Stet. Stet's pages are experimental, and this one has been tried only in
Chromium.

    stet run --watch    # serves it on port 8080
    stet release        # writes the site to site/dist

## How to play

- Drag back from anywhere, and let go. Or aim with the arrow keys, and strike with Space.
- The preview shows a shot as far as its first bank. The ball's reach halves along with its size.
- Striped water is where the ball fits now. Gold dots lead to the flag, and the gold ring is a good
  place to end this stroke.
- A hole always takes eight strokes. The last is a putt, which has to end in the whirlpool.
- A mulligan takes back a stroke. The scorecard keeps your nearest finish on each hole, and fewer
  mulligans break a tie.

## The rules that it keeps

`stet prove` proves these for every input. Like most proofs in Stet, they're about calls that
return, and don't rule out a panic.

| Rule | What's proved | In site/src |
|-|-|-|
| The ball halves exactly once per stroke. | Each of eight strokes is accepted and halves it, and a ninth changes nothing. Its size always matches the strokes played, so a mulligan undoes just one halving. | round |
| The coast is the same whenever a place is revisited. | A place's height depends only on where it is. The heights that the picture is painted from, and the search for the land nearest the ball, both agree with that one definition, whatever part of the coast is asked for. | coast, survey, square, sounding |
| The ball enters only gaps wider than itself. | If its center ever passes between two points of land, they're further apart than the ball is wide. It always rests clear of land, and each stroke starts where the last one ended. | track, round |
| Water joins the flag to the tee at the smallest size. | Every hole that's laid out has a way from tee to flag that's clear for the 50 cm ball of the last stroke, and so for the 25 cm one that's left. That's checked each time a hole is laid out, and the proof is that the check can't pass a bad one. | course |
| A worse round never spoils the scorecard. | Recording a score keeps the better of the two, and leaves other holes alone. | card |

These are only tested, by `stet test`:

- That the ball does go through a gap that's wide enough, and how it slows, banks and is caught.
- All that's drawn and written on the page, including that the painted shore is the one that the
  ball meets, and that the replay is one zoom with the ball always in view.
- The pointer, the keys, the address, and working out and saving a score.

That all 999 holes have a layout, and can be holed in eight strokes, is tested by
slow/every_hole.stet. It takes some ten minutes, so run it by hand after changing the coast, the
architect or the way the ball rolls. No test listens to the sounds.

## Limits

- The coast has 19 levels of detail, from 512 m down to 4 mm, which is finer than the closest view
  shows. Each zoom leaves out bumps under an eighth of the ball's radius, though the ball still
  meets them, so it can bank a few pixels from the painted shore.
- The stripes come from a coarse chart, and can be wrong about a gap of very nearly the ball's width.
- "Out of reach" goes by a straight line, so a round can be lost before the page says so.

## The code

The rules are in the files above, with `ball` and `roll`. `architect` searches a `chart` for nested
coves, and `course` checks what it proposes. `journey`, `replay` and `camera` say what's on the
screen at each moment. `game` and `aiming` have the state, and `scene` draws it, over tiles that
`tile` paints in workers and `atlas` keeps.

The page uses Stet's look, icons, dialog, tooltips, shortcuts and data table. It leaves out
extra/zoomable and extra/gestures, since a drag aims the ball and the game moves the camera, and
toasts, since its advice has to stay in view for as long as it's true.
