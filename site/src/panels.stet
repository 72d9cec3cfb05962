// The panels that float over the course.
import browser
import icons { Icon }
import ./address
import ./aiming
import ./ball { radius_at, strokes_per_hole }
import ./card { Score }
import ./course { putting_stage }
import ./game
import ./geometry { Box, centimeters_in, vector }
import ./playback
import ./round { Round }
import ./sharing
import ./timeline { Pose }
import ./wording { length_text }

var holder: HTMLElement? = none

pub fn look_in(element: HTMLElement) { @holder = element }

// Where the panels are now. That depends on their words and fonts, as well as on the screen.
pub fn boxes() -> List<Box> {
  (@holder?.query_selector_all(".panel") else []).map(panel => {
    rect = panel.get_bounding_client_rect()
    Box { north_west: vector(rect.left, rect.top), south_east: vector(rect.right, rect.bottom) }
  })
}

pub view Readout() {
  live stroke = min(game.stage + 1, strokes_per_hole)
  live heading =
    game.shown.map(played => wording.heading(played, game.stage)) else wording.waters_at(0)

  <header class="panel readout">
    <h1>"Golf Along an Endless Coast"</h1>
    <h2>{@heading}</h2>
    <div class="ladder" aria-hidden="true">
      for stage in 0..strokes_per_hole {
        <span
          class.played={stage < game.stage}
          class.playing={stage == game.stage}
          style.width="{26.0 * 0.8.powi(stage)}px"
        ></span>
      }
    </div>
    <dl>
      <div><dt>"Stroke"</dt><dd>"{@stroke} of {strokes_per_hole}"</dd></div>
      <div>
        <dt>"Ball"</dt><dd>{length_text(centimeters_in(F64(2 * radius_at(game.stage))))}</dd>
      </div>
      <div><dt>"To flag"</dt><dd>{distance_text(game.pose)}</dd></div>
      if game.mode is :in_match(_, _) {
        <div class="rival"><dt>"Rival"</dt><dd>{distance_text(game.rival_pose)}</dd></div>
      }
    </dl>
  </header>
}

fn distance_text(at: Pose?) -> Text {
  (some(played), some(pose)) = (game.shown, at) else return "…"
  length_text(centimeters_in((played.course.flag().vector() - pose.position).length()))
}

pub view Dock() {
  <footer
    class="panel dock"
    class.own-round={game.own is not none}
    class.in-match={game.mode is :in_match(_, _)}
    class.in-replay={playback.replay is not none}
  >
    match game.shown {
      some(played) if playback.replay is not none => {
        <Verdict played={played}/>
        if game.mode is :watching(_) {
          <button class="primary" on.click={address.play_against()}>"Play against it"</button>
        }
        <Scrubber played={played}/>
      }
      some(played) => <Advice played={played}/>
      none => <p class="advice" role="status">"Charting the coast…"</p>
    }
    if game.own is some(played) { <RoundButtons played={played}/> }
  </footer>
}

view Advice(played: Round) {
  <p
    class="advice"
    class.with-notice={game.tells_of_damage}
    class.warning={game.can_strike and played.is_out_of_reach()}
    role="status"
  >
    if game.tells_of_damage { <strong class="warning">"That link is damaged."</strong> " " }
    {advice(played)}
  </p>
}

// Play and the replay share Mulligan and Start over. They come last, where nothing else that the
// dock shows can move them.
view RoundButtons(played: Round) {
  <div class="row">
    if playback.replay is none {
      <button
        aria-pressed={game.is_scouting}
        disabled={game.is_rolling}
        on.click={game.toggle_scouting()}
      >
        <Icon name={icons.binoculars}/>"See the flag"
      </button>
    } else if address.hole < course.last_hole {
      <button class="primary" on.click={address.go_to(address.hole + 1)}>
        "Play hole {address.hole + 1}"
      </button>
    }
    <div class="undo">
      <button disabled={played.rolls.is_empty()} on.click={aiming.take_mulligan()}>
        <Icon name={icons.undo_2}/>"Mulligan"
      </button>
      <button
        disabled={played.rolls.is_empty() and played.mulligans == 0}
        on.click={game.start_over()}
      >
        <Icon name={icons.rotate_ccw}/>"Start over"
      </button>
    </div>
  </div>
}

view Verdict(played: Round) {
  <div class="verdict" class.long={game.mode is not :alone(_)} role="status">
    if game.mode is :in_match(_, rival) {
      words = wording.match_result(Score.of(played), Score.of(rival))
      <h2>{words.verdict}</h2>
      <strong>{words.outcome}</strong>
      <p>{wording.summary(played)}</p>
      <p class="rival">{words.rival}</p>
    } else {
      <h2>{wording.verdict(Score.of(played))}</h2>
      if game.mode is :watching(_) { <strong>"Shared journey"</strong> }
      <p>{wording.summary(played)}</p>
    }
  </div>
}

view Scrubber(played: Round) {
  live is_paused = playback.replay?.motion == :paused

  <div class="scrubber">
    <button
      class="icon"
      aria-label={if @is_paused { "Play the replay" } else { "Pause the replay" }}
      on.click={playback.play_or_pause()}
    >
      <Icon name={if @is_paused { icons.play } else { icons.pause }}/>
    </button>
    <small>"Ocean"</small>
    <input
      type="range"
      aria-label="Journey"
      min="0"
      max="8"
      step="0.02"
      value={playback.progress}
      on.input={playback.scrub_to(value)}
    />
    <small>"Rock pool"</small>
    <button on.click={sharing.share(played)}><Icon name={icons.link}/>"Share"</button>
  </div>
}

fn advice(played: Round) -> Text {
  if aiming.shot is some(shot) { return wording.aim_text(shot) }
  if game.is_rolling { return "The ball halves when it stops." }
  if game.is_scouting { return "This is the rock pool. Press the map to go back." }
  if played.is_out_of_reach() { return "The flag is out of reach now. Take a mulligan?" }
  if game.stage == 0 {
    return "Eight strokes to the flag. Drag back, and let go to strike."
  }

  if game.stage == putting_stage { return "Last stroke. Roll gently into the whirlpool." }
  "Half the size, half the reach. Try for the gold ring."
}
