import browser
import site
import ./address
import ./aiming
import ./game
import ./keyboard
import ./link { Journey }
import ./round { Round }
import ./scorecard
import ./sounds { Speaker }
import ./unfinished
import ./panels { Dock, Readout }
import ./scene { Scene }
import ./sharing { BrowserClipboard, Copier, ShareNotices }
import ./toolbar { Toolbar }
import ./web_audio { WebAudio }

const config = site.Config {
  base: "./",
  wasm: ["site/src/architect", "site/src/fairway", "site/src/tile"],
}

// Only a release or a key plays a new stroke, and each of those claims to play one at most.
claim never uses Round.play except [game.play_if_ready, unfinished.resume, Journey.played_on]
claim never uses unfinished.resume except [address.open_hole]
claim never uses Journey.played_on except [address.open_hole]
claim never uses game.play_if_ready except [game.strike]
claim never uses game.strike except [aiming.strike]
claim never uses aiming.strike except [aiming.release, keyboard.press]
claim never uses Round.undo_stroke except [game.undo_and_keep]

// Every mulligan hands its shot back.
claim never uses game.undo_and_keep except [aiming.undo_and_line_up]

// Nothing else writes over what the browser keeps.
claim never uses Storage.set except [
  scorecard.record,
  sounds.toggle,
  unfinished.keep,
  unfinished.forget,
]

// Those are handed only the player's own round, and never a link's.
claim never uses scorecard.record except [game.keep_result]
claim never uses unfinished.keep except [game.play_if_ready, game.undo_and_keep]
claim never uses unfinished.forget except [game.start_over, unfinished.keep]
claim never uses game.enter except [game.leave_hole, game.begin, game.start_over]
claim never uses game.leave_hole except [address.open_hole]

// Every note goes through the function that heeds the mute button.
claim never uses Speaker.play except [sounds.tone]

with Speaker = WebAudio {}, Copier = BrowserClipboard {}

view Page() {
  <main class="dark" on.mount={panels.look_in(element)} on.keydown={keyboard.press(event)}>
    <Scene/>
    <Readout/>
    <Toolbar/>
    <Dock/>
    <ShareNotices/>
  </main>
}
