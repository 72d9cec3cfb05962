# Golf Along an Endless Coast

A golf ball 64 m across floats in the ocean, and the flag stands in a rock pool too small to see.
After each stroke the ball halves and the view closes in, so inlets open up and smooth banks sprout
bumps. After eight strokes, one continuous zoom replays the journey. There are 999 holes along one
coast, and each has its own address, such as `?hole=7`.

It's a web page written in Stet. Stet's pages are experimental, and this one has been tried only in
Chromium.

    stet run --watch    # serves it on port 8080
    stet release        # writes the site to site/dist

## How to play

- Drag back from anywhere, and let go. Or aim with the keys, and strike with Space. The shot that's
  struck is the one that's shown.
- A drag aims in half degrees. From wherever the aim is, the left and right arrows turn it by half a
  degree, or ten with Shift, and A and D by a tenth. To the left of 0.0° is 359.9°.
- The preview shows a shot as far as its first bank. The ball's reach halves along with its size.
- Striped water is where the ball fits now, and a dark line closes each gap that's too narrow. Gold
  dots lead to the flag, and the gold ring is a good place to end this stroke.
- A hole always takes eight strokes. The last is a putt, which has to end in the whirlpool.
- A mulligan takes back a stroke, and lines its shot up as if the keys had aimed it, so Space alone
  plays the same stroke again. Escape, a press on the course, a look at the flag, Start over or
  moving the focus drops it, and it isn't saved. With no stroke to take back, M changes no aim.
- The scorecard keeps your nearest finish on each hole, and fewer mulligans break a tie. A finish is
  saved as the putt is struck, and stays even if it's taken back. Its columns' words are at least 16
  pixels apart on a screen that's 390 or more wide, and a whole row shows at 320.
- The browser keeps each hole's unfinished round, from the moment of each stroke or mulligan, and
  the hole opens where it was left. Finishing the round or starting over forgets it, and taking back
  the putt keeps it again. If two tabs play one hole, the latest change is what's kept. A saved
  round that can't be read, or couldn't have been played, gives the tee.
- On a screen that's at least 480 pixels wide and at most 430 tall, the panels are two bars, which
  in play cover under a quarter of any that's 320 tall or more. The view at rest shows the ball and
  the whole ring, or for the putt the whirlpool, whenever both fit between them.
- A flag whose foot is off the screen or under a panel gets a pointer, which keeps clear of the
  panels, the ring and each ball.
- A stroke that starts with the flag out of reach is headed "Adrift" instead of its waters, in play
  and in any replay. The putt's heading lasts to the end.

## Links and matches

- A finished round's replay has a Share button, which copies a link, or shows it if the browser
  refuses. The link has the hole, each shot's bearing and power, and the count of mulligans:
  `?hole=1&watch=351x23_30x68_324x39_1x69_101x21_18x32_346x31_70x29_0m`. Tenths of a degree are
  written as in `15.2`. The shots are played again, but **the count of mulligans is taken on
  trust.**
- A link opens that journey's replay from the tee, paused for someone who has asked for less
  motion. There's no stroke, mulligan or Start over while you watch.
- A link is damaged if Share couldn't have written its hole and journey, even if it only has `01`
  for `1`, or `351.0` for `351`. The page then opens as it would without the journey, and says so
  until you play a stroke or leave the hole. Unknown parts of an address are ignored.
- "Play against it" changes `watch` to `rival` in the address. If an address has both, only `watch`
  counts, even if it's damaged. Going to another hole ends the match, as does the scorecard's link
  to this one. Start over doesn't.
- In a match you play your own round, which is resumed, kept and recorded as usual. The rival is a
  see-through ball that passes under yours and makes no sound. It plays each stroke in the time
  that yours takes, halves with yours, and goes back with your mulligan. The scorecard's order
  decides who wins, and Share gives your journey alone.
- The scorecard keeps the journey of each best finish, and has a Watch link to it. An equal score
  keeps the earlier journey. A score from before journeys were kept has no link until it's equaled
  or beaten.

## The rules that it keeps

`stet prove` proves these for every input. Like most proofs in Stet, they're about calls that
return, and don't rule out a panic.

| Rule | What's proved | Where the proof stops | In site/src |
|-|-|-|-|
| The ball halves exactly once per stroke. | It starts 64 m across. Each of eight strokes is accepted and halves it, and a ninth changes nothing. A mulligan undoes just one stroke and its halving. | The size that's drawn and written is tested. | ball, round, game |
| One release or key plays one stroke at most. | Each plays at most one, and uses up the shot that was aimed. The page has no other way to play a stroke, apart from playing the saved ones or a link's again as a hole opens. Striking plays the shot that was aimed, exactly when the page is ready for one. | Which of the browser's events count as a release or a key is tested. So are aiming, and that the page isn't ready while the ball rolls. | app, aiming, keyboard, game |
| After a mulligan, Space alone plays the stroke that was taken back. | Every mulligan that takes a stroke back lines up that stroke's shot, and ends any drag. With none to take back, the aim is unchanged. A round that's given its last shot again has the very same strokes. | That the page is then ready, that the shot stays lined up until it's struck, and what drops it, are tested. | app, aiming, round |
| The shot that's struck is the one that's shown. | Adjusting a shot turns it by just the tenths that are asked for, round the compass, and leaves it exactly on a tenth, so no rounding error adds up. Striking plays the shot that's lined up. | Each key's step is tested. So is that the words give the bearing exactly, for all 3,600. | ball, aiming |
| The coast is the same whenever a place is revisited. | A place's height depends only on where it is, and never overflows. The heights that the picture is painted from, and the search for the land nearest the ball, both follow from that one definition, whatever part of the coast is asked for. | Painting the tiles, keeping them and throwing them away are tested, as is the coast's roughness. | coast, survey, square, sounding |
| No rock is shown that isn't there. | The picture and the stripes count a cell as land only if there's real land within 2¼ cells of its middle, which is 0.28 of the radius of the ball that suits the zoom. No other cell is changed. | Turning cells into pixels is tested, and so is that real land has painted land near it. | shoreline |
| The ball enters only gaps wider than itself. | If its center ever passes between two points of land, they're further apart than the ball is wide. It always rests clear of land, and each stroke starts where the last one ended. | That it does go through a gap that's wide enough is tested. | track, round |
| Water joins the flag to the tee at the smallest size. | Every hole that's laid out has a way from tee to flag that's clear for the 50 cm ball of the last stroke, and so for the 25 cm one that's left. The caddie's last mark is the flag. | Both are checked each time a hole is laid out, and the proof is that the check can't pass a bad one. | course |
| No two holes are the same. | Each hole's tee is in its own 2,048 m of coast, east of the one before. | That a layout is found is tested, and so is that four of the holes haven't moved since the first release. | architect |
| Earlier strokes stay as they were played. | A stroke adds just the roll that its shot gives, and a mulligan removes just the last. Nothing rewrites one. | That the replay shows those rolls, as one zoom with the ball in view, is tested. | round |
| A resumed round is the round that was left. | Each stroke and mulligan hands the round over to be kept, and Start over forgets it. What's written under the hole's key reads back as its shots and mulligans, unless it's finished or the browser refuses, and then the key is cleared. Resuming plays just those shots, or gives the tee. The shots and the mulligans decide the whole round. | Which saved rounds count as playable is tested, including that every real one does. So are several tabs, that a hole opens by resuming, and what it then shows. | unfinished, round, game |
| A link shows exactly the round that was played. | The hole, shots and mulligans of any round that's aimed in tenths of a degree are written so that they read back. A link that's read is spelled just as Share would spell it. Its journey opens with those shots and mulligans, which decide the whole round. | That the pointer and the keys aim on those tenths is tested. So are putting the parts into an address, copying it, taking them out again, and laying out the link's hole. | link, game, round |
| A journey that's watched or played against never changes your round or your scorecard. | Opening one saves nothing. Watching gives you no round, and a match gives you the one that's resumed. Only your own round is kept or recorded, and where its shots end depends on nothing but the course and those shots. | That your round is put away before a link's is opened is tested, as is that it's there when you come back. | game, app, scorecard, round |
| The rival has had as many strokes as you, and is the same size. | What's shown of its journey is cut to as many strokes as yours. At any one moment of two such rounds, the balls are on the same stroke and have the same radius. | That the page shows both at the same moment is tested. So is that yours is drawn on top. | contest |
| A match goes by the scorecard's order. | Of two scores, the nearer wins, and then the one with fewer mulligans. Only equal scores tie. | Which scores the page compares, and its words, are tested. | contest |
| A best finish keeps its earliest journey. | Recording a round keeps its journey if it's the hole's first or best, or equals a best that has none. Otherwise the card is unchanged. Other holes' journeys are left alone. | The Watch links, and reading an older card, are tested. | card |
| Only the eighth stroke can hole out. | The ball is holed exactly when eight strokes leave its center within 37.5 cm of the flag. No earlier stroke feels the whirlpool. | How the ball slows, banks and is caught is tested, and so is that a putt soon ends. | round |
| A round that's "out of reach" is lost. | It's out of reach exactly when the cup's rim is further than the strokes that are left can go, at 18 radii each. Strokes of up to 18 radii can't bring it back in reach, or hole it. | That a stroke goes no further, unless it gets to the whirlpool, is tested. So is the heading "Adrift". | round |
| Every finished round is recorded, and a worse one never spoils the scorecard. | The task that watches the round records it whenever it has eight strokes. Recording a round keeps the better score for the hole that was played, and leaves other holes alone. A score is 0 cm exactly when the ball was holed, and has the round's mulligans. | That the round is over is checked on every call. That the task runs as the putt is struck is tested. So are a miss's distance, and saving and showing the card. | card, game, scorecard |
| Turning the sound off silences the game. | No note goes to the speaker while the sound is off. The compiler lets no file but the speaker's use the browser's audio, and no markup load any. | A note that has begun plays out. That the button turns the sound off is tested. | sounds, web_audio, app |

The claims about the page's handlers rest on Stet's model of a page, which is experimental. A few
assume that `game.can_strike`, `sounds.is_muted`, `round.roll_from` or `aiming.occasion` returns,
which the code calls anyway.

`stet test` runs the tests. All that's drawn and written on the page is only tested, including that
neither a panel nor the pointer hides the ball where it lies or in the replay, what a sideways phone
shows, and that the stripes are plain. So is the address.

That all 999 holes have a layout, and can be holed in eight strokes, is tested by
slow/every_hole.stet. It takes 10 to 25 minutes, so run it by hand after changing the coast, the
architect or the way the ball rolls.

## Limits

- The coast has 19 levels of detail, from 512 m down to 4 mm, which is finer than the closest view
  shows. Each zoom leaves out bumps under an eighth of the ball's radius, though the ball still
  meets them. So it can bank short of the painted shore, or overlap it, by about a quarter of its
  radius.
- The stripes are drawn from the same cells, so they can be as far out on each side of a gap.
- "Out of reach" goes by a straight line, so a round can be lost before the page says so.
- The camera allows for panels at the browser's usual text size, so larger text can cover the ball.
- If the browser's storage is full or refused, an unfinished round isn't kept, and the page doesn't
  say so. Watching a journey then loses it, as going to another hole does.
- A link has only the shots, so a change to the coast, the architect or the way the ball rolls would
  change what old links show.
- A count of mulligans that's too long for its line of a shared journey or a match is cut short.
- Nudging or striking a shot that's handed back takes a keyboard. On a touch screen it's a guide
  for the next drag, which replaces it.
- The rival has no pointer, so when it's off the screen only its figure says where it is.

## The code

The rules are in the files above, with `ball` and `roll`. `architect` searches a `chart` for nested
coves, and `course` checks what it proposes. `journey`, `replay` and `camera` say what's on the
screen at each moment, and `pointer` where the flag's pointer goes. `game` and `aiming` have the
state, and `scene` draws it, over tiles that `tile` paints from the `shoreline` in workers and
`atlas` keeps. `unfinished` saves rounds with `Storage` itself, since a slot can't change its key
from hole to hole. `link` writes and reads a journey, `sharing` copies it, and `contest` has the
rules of a match.

The page uses Stet's look, icons, dialog, toasts, tooltips, shortcuts and data table. It leaves out
extra/zoomable and extra/gestures, since a drag aims the ball and the game moves the camera. Only
"Link copied" is a toast, since the advice and a damaged link's notice have to stay in view for as
long as they're true, without covering the course.
